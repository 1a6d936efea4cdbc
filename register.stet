// An array whose reorderings are put off, and combined, until its items are needed.

part of indexbits

// In the first order, which the array is in when the register is made, qubit `q` is bit `q` of an
// index. The register owns the array so that nobody can see it in an order that's out of date, and
// it's unique so that gigabytes are never copied by accident.
pub unique type Register<T: Plain> {
  values: List<T>,
  tile_bits: TileBits,

  // The mapping from the first order to the one that's in memory.
  stored: Mapping,

  // The mapping from the first order to the one that's been asked for. So qubit `q` is at
  // `layout.position_of(q)`.
  pub readonly layout: Mapping,

  // The number of passes that have been made over the array.
  pub readonly pass_count: Int,
}
  claim @stored.bit_count() == @layout.bit_count() and @values.size == 1 << @layout.bit_count()

pub fn Register.new(take items: List<T>, tile_bits: TileBits = default_tile_bits) -> Register<T>
    fails Error {
  claim fails == not (old items).size.is_power_of_two()
  claim if succeeds {
    result.layout.is_identity() and result.pending().is_identity() and result.pass_count == 0
  }

  claim if succeeds { identical(result.in_first_order(), old items) }

  claim never panics

  if not items.size.is_power_of_two() { fail :not_a_power_of_two(items.size) }
  layout = Mapping.identity(items.size.trailing_zeros())
  proof the_identity_moves_nothing(layout, items)
  Register { values: items, tile_bits, stored: layout, layout, pass_count: 0 }
}

// Asks for the items to be moved as `mapping` says, after all of the earlier requests.
pub fn Register.request(edit self, mapping: Mapping) fails Error {
  claim fails == (mapping.bit_count() != (old @layout).bit_count())
  claim @layout == if succeeds { (old @layout).then(mapping) } else { old @layout }
  claim identical(self, Register { ..old self, layout: @layout })
  claim never panics

  @check_fits(mapping)
  @layout = @layout.then(mapping)
}

// Asks for the bits at two positions to be exchanged.
pub fn Register.swap(edit self, a: Int, b: Int) fails Error {
  claim succeeds == (0 <= a < @layout.bit_count() and 0 <= b < @layout.bit_count())
  claim @layout == if succeeds { (old @layout).then_swap(a, b) } else { old @layout }
  claim identical(self, Register { ..old self, layout: @layout })
  claim never panics

  @layout.check_bit(a)
  @layout.check_bit(b)
  @layout = @layout.then_swap(a, b)
}

// Asks for the bit at a position to be inverted.
pub fn Register.flip(edit self, position: Int) fails Error {
  claim succeeds == (0 <= position < @layout.bit_count())
  claim @layout == if succeeds { (old @layout).then_flip(position) } else { old @layout }
  claim identical(self, Register { ..old self, layout: @layout })
  claim never panics

  @layout.check_bit(position)
  @layout = @layout.then_flip(position)
}

// Asks for whatever reordering leads to `layout`.
pub fn Register.move_to(edit self, layout: Mapping) fails Error {
  claim fails == (layout.bit_count() != (old @layout).bit_count())
  claim @layout == if succeeds { layout } else { old @layout }
  claim identical(self, Register { ..old self, layout: @layout })
  claim never panics

  @check_fits(layout)
  @layout = layout
}

// Asks for the first order again, which undoes flips too.
pub fn Register.restore(edit self) {
  claim @layout.is_identity()
  claim identical(self, Register { ..old self, layout: @layout })
  claim never panics

  @layout = Mapping.identity(@layout.bit_count())
}

// Runs a swap gate on two qubits, wherever they are, without touching the array. Unlike `swap`, it
// changes what `get` returns, and `restore` doesn't undo it.
pub fn Register.swap_gate(edit self, a: Int, b: Int) fails Error {
  claim succeeds == (0 <= a < @layout.bit_count() and 0 <= b < @layout.bit_count())
  claim if fails { identical(self, old self) }
  claim if succeeds {
    every index, item in @in_first_order() {
      identical(item, (old self).in_first_order()[with_bits_exchanged(index, a, b)])
    }
  }

  claim if succeeds {
    every qubit in 0..@layout.bit_count() {
      other = exchanged(qubit, a, b)
      @layout.position_of(qubit) == (old @layout).position_of(other)
        and @layout.is_flipped(qubit) == (old @layout).is_flipped(other)
    }
  }

  claim @pending() == (old self).pending()
  claim identical(self, Register { ..old self, stored: @stored, layout: @layout })
  claim run_pass never called
  claim never allocates
  claim never panics
  claim terminates

  @layout.check_bit(a)
  @layout.check_bit(b)
  proof a_swap_exchanges_bits(@layout.bit_count(), a, b)
  @renumber(Mapping.identity(@layout.bit_count()).then_swap(a, b))
}

// Runs a NOT gate on a qubit, wherever it is, without touching the array. Unlike `flip`, it changes
// what `get` returns, and `restore` doesn't undo it.
pub fn Register.not_gate(edit self, qubit: Int) fails Error {
  claim succeeds == (0 <= qubit < @layout.bit_count())
  claim if fails { identical(self, old self) }
  claim if succeeds {
    every index, item in @in_first_order() {
      identical(item, (old self).in_first_order()[index ^ (1 << qubit)])
    }
  }

  claim if succeeds {
    every other in 0..@layout.bit_count() {
      @layout.position_of(other) == (old @layout).position_of(other)
        and @layout.is_flipped(other) == ((old @layout).is_flipped(other) != (other == qubit))
    }
  }

  claim @pending() == (old self).pending()
  claim identical(self, Register { ..old self, stored: @stored, layout: @layout })
  claim run_pass never called
  claim never allocates
  claim never panics
  claim terminates

  @layout.check_bit(qubit)
  proof a_flip_inverts_a_bit(@layout.bit_count(), qubit)
  @renumber(Mapping.identity(@layout.bit_count()).then_flip(qubit))
}

// Has each index of the first order read the item that `gate.destination(index)` did. Both mappings
// change alike, so what's pending between them stays the same.
fn Register.renumber(edit self, gate: Mapping) {
  require gate.bit_count() == @layout.bit_count()
  claim gate.reorders(@in_first_order(), (old self).in_first_order())
  claim @layout == gate.then(old @layout) and @pending() == (old self).pending()

  proof a_gate_keeps_the_rest(gate, @stored, @layout)
  proof destinations_combine(gate, @stored)
  @stored = gate.then(@stored)
  @layout = gate.then(@layout)
}

// Returns the requests that haven't been carried out yet, as one mapping.
pub fn Register.pending(self) -> Mapping {
  claim result.bit_count() == @layout.bit_count() and @stored.then(result) == @layout
  claim result.is_identity() == (@layout == @stored)
  claim never panics

  proof the_rest_leads_there(@stored, @layout)
  proof equal_by_bits(@layout, @stored)
  @stored.inverse().then(@layout)
}

// Carries out the pending requests now.
pub fn Register.flush(edit self) {
  claim @layout == old @layout and @pending().is_identity()
  claim identical(@in_first_order(), (old self).in_first_order())
  claim @layout.reorders(@in_first_order(), @values)
  claim if old @layout == old @stored { run_pass never called }
  claim @pass_count == old @pass_count + (old self).pending().passes(@tile_bits).size
  claim if old @layout == old @stored { identical(@values, old @values) }
  claim never panics except ["deep recursion", pass_count_is_full]
  claim terminates

  passes = permute(edit @values, @pending(), @tile_bits) catch _ {
    panic("the array's size never changes")
  }

  proof reorderings_combine(@stored, @pending(), (old self).in_first_order(), old @values, @values)
  @pass_count = @pass_count.checked_add(passes) else pass_count_is_full()
  @stored = @layout
}

fn pass_count_is_full() -> never { panic("a register has made 2^63 passes") }

// Carries out the pending requests, and returns the array itself, to read or to change. A function
// that lends a place can't have claims, so they are in proved.stet.
pub fn Register.items(edit self) -> edit [T] {
  @flush()
  @values[..]
}

// Carries out the pending requests, and gives the array back.
pub fn Register.into_items(take self) -> List<T> {
  claim @layout.reorders(@in_first_order(), result)
  claim if @layout == @stored { run_pass never called }
  claim never panics except ["deep recursion", pass_count_is_full]

  @flush()
  take @values
}

// Returns an item by its index in the first order, wherever it is now. It makes no pass.
pub fn Register.get(self, first_index: Int) -> T? {
  claim identical(result, @in_first_order().get(first_index))
  claim never panics

  if not (0 <= first_index < @values.size) { return none }
  @values[@stored.destination(first_index)]
}

fn Register.check_fits(self, mapping: Mapping) fails Error {
  mapping.check_size(1 << @layout.bit_count())
}

// The items as they'd be after `restore`. It's only for claims, and is never compiled.
pub spec fn Register.in_first_order(self) -> [T] {
  range_list(0, @values.size).map(index => @values[@stored.destination(index)])
}

// Exchanging two bits inverts them both if they differ, and otherwise changes nothing.
pub spec fn with_bits_exchanged(index: Size, a: Bit, b: Bit) -> Bits {
  claim every bit in 0..64 {
    has_bit(u64(result), bit) == has_bit(u64(index), exchanged(bit, a, b))
  }

  if has_bit(u64(index), a) == has_bit(u64(index), b) { index } else { index ^ (1 << a) ^ (1 << b) }
}

spec fn exchanged(bit: Int, a: Int, b: Int) -> Int {
  if bit == a { b } else if bit == b { a } else { bit }
}
