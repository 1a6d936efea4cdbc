// Sets of indexes that are picked out by parities. The parity of a mask, in an index, is whether
// the index has an odd number of the mask's bits.

part of indexbits

// The indexes that come from inverting, in `first`, the bits of any choice of the steps.
type IndexSet { first: Bits, steps: List<Bits> }
  claim @steps.size <= max_bits

// Visits the indexes as if counting in binary, with the first step as the lowest bit.
type Indexes { set: IndexSet, index: Bits, count: Bits = 0 }
  claim @count <= 1 << @set.steps.size and @index == @set.first ^ chosen(@set.steps, @count)

fn IndexSet.indexes(self) -> Indexes {
  claim every index: Bits { result.times_left(index) == @times(index) }

  proof choosing_none(@steps)
  Indexes { set: self, index: @first }
}

fn Indexes.next(edit self) -> Bits? {
  claim every index: Bits {
    (old self).times_left(index) == @times_left(index) + Int(result == index)
  }

  claim if result is none {
    every index: Bits { @times_left(index) == 0 }
  }

  claim never panics

  claim result is none or @count > old @count

  if @count == 1 << @set.steps.size { return none }
  current = @index
  count = @count + 1
  carried = @set.steps.first_items(count.trailing_zeros() + 1)
  var inverted: Bits = 0
  for at, step in carried {
    invariant inverted == chosen(@set.steps[..at], @count ^ count)

    inverted ^= step
  }

  proof {
    choosing_early_steps(@set.steps, carried.size, @count ^ count)
    choosing_is_linear(@set.steps, @count, count)
    each_choice_is_one_way(@set.steps, @count)
  }

  @index ^= inverted
  @count = count
  current
}

// Returns the indexes that have an odd number of a mask's bits, or else an even number.
fn IndexSet.with_parity(self, mask: Bits, odd: Bool) -> IndexSet? {
  claim every index: Bits {
    times_in(result, index) == if parity(index, mask) == odd { @times(index) } else { 0 }
  }

  claim never panics

  has_first = is_odd_in(@first, mask) == odd
  at = @steps.find_last_where(step => is_odd_in(step, mask)) else {
    proof even_steps_keep_parity(self, mask)
    return if has_first { self } else { none }
  }

  var steps = copy @steps
  removed = steps.remove(at)
  for edit step in steps {
    if is_odd_in(step, mask) { step ^= removed }
  }

  first = if has_first { @first } else { @first ^ removed }
  prove every index: Bits {
    ways(steps, index ^ first) == if parity(index, mask) == odd { @times(index) } else { 0 }
  } by {
    evening_the_steps(@steps, steps, at, mask, index ^ first)
    a_step_keeps_the_ways(@steps, at, index ^ @first)
    inverting_in_any_order(index, @first, removed)
    parity_is_linear(index, first, mask)
    parity_is_linear(@first, removed, mask)
  }

  IndexSet { first, steps }
}

// Whether some of the indexes have an odd number of a mask's bits, and some an even number.
fn IndexSet.varies_in(self, mask: Bits) -> Bool { @steps.any(step => is_odd_in(step, mask)) }

// Returns the bits of an index whose parity decides whether moving it changes that of `mask`.
fn Mapping.parity_changers(self, mask: Bits) -> Bits {
  require mask < 1 << @bit_count()
  claim @moves_bits(result ^ mask, mask)
  claim never panics

  var sources: Bits = 0, rest = mask
  while rest != 0 {
    decreases rest

    proof moving_one_more_bit(self, sources, mask, rest)
    sources ^= 1 << @bit_at(rest.trailing_zeros())
    rest &= rest - 1
  }

  mask ^ sources
}

// Whether each index has the same parity in a mask's bits as its destination.
fn Mapping.keeps_parity(self, indexes: IndexSet, mask: Bits) -> Bool {
  require mask < 1 << @bit_count(), indexes.first < 1 << @bit_count()
  claim if result { @never_changes(indexes, mask) }
  claim never panics

  changers = @parity_changers(mask)
  if indexes.varies_in(changers) { return false }
  if is_odd_in(indexes.first, mask) != is_odd_in(@destination(indexes.first), mask) { return false }
  proof even_changers_keep_parity(self, indexes, mask, changers)
  true
}

// Whether some indexes change their parity in a mask's bits, others don't, and each kind only moves
// to its own kind.
fn Mapping.can_take_turns(self, indexes: IndexSet, mask: Bits) -> Bool {
  require mask < 1 << @bit_count(), indexes.first < 1 << @bit_count()
  claim if result { @never_changes(indexes, @parity_changers(mask)) }
  claim never panics

  changers = @parity_changers(mask)
  indexes.varies_in(changers) and @keeps_parity(indexes, changers)
}

fn is_odd_in(index: Bits, mask: Bits) -> Bool {
  claim result == parity(index, mask)

  (index & mask).count_ones() % 2 == 1
}

// The claims above are written in these terms, which are never compiled.

spec fn parity(index: Bits, mask: Bits) -> Bool {
  opaque

  (index & mask).count_ones() % 2 == 1
}

// The number of choices of the steps that give an index.
spec fn IndexSet.times(self, index: Bits) -> Int { ways(@steps, index ^ @first) }

spec fn times_in(indexes: IndexSet?, index: Bits) -> Int {
  if indexes is some(set) { set.times(index) } else { 0 }
}

// The number of visits to an index that are still to come.
spec fn Indexes.times_left(self, index: Bits) -> Int {
  ways_from(@set.steps, @count, index ^ @set.first)
}

spec fn Mapping.never_changes(self, indexes: IndexSet, mask: Bits) -> Bool {
  opaque

  every index: Bits {
    if indexes.times(index) > 0 { parity(@image(index), mask) == parity(index, mask) }
  }
}

// Leaving flips aside, the mapping moves the bits of `sources` to those of `targets`.
spec fn Mapping.moves_bits(self, sources: Bits, targets: Bits) -> Bool {
  sources < 1 << @bit_count()
    and targets < 1 << @bit_count()
    and every bit in 0..@bit_count() { is_one(targets, @position_of(bit)) == is_one(sources, bit) }
}
