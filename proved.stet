// Laws about several calls. This file is only here for its proofs, and users can't import it. A
// fact that the package's own proofs need too is proved in proofs/bits.stet, and only cited here.
import ./indexbits { Error, Mapping, Operation, Register, reorderings }

// A combined mapping sends each index where its two parts would, one after the other.
pub proof fn combining_keeps_destinations(first: Mapping, second: Mapping, index: Int) {
  require second.bit_count() == first.bit_count(), 0 <= index < 1 << first.bit_count()
  claim first.then(second).destination(index) == second.destination(first.destination(index))

  // Passes and gates rely on the same fact.
  indexbits.destinations_combine(first, second)
}

pub proof fn an_inverse_cancels(mapping: Mapping) {
  claim mapping.then(mapping.inverse()).is_identity()
  claim mapping.inverse().then(mapping).is_identity()
}

// No value is overwritten by another.
pub proof fn no_two_indexes_collide(mapping: Mapping, a: Int, b: Int) {
  require 0 <= a < 1 << mapping.bit_count(), 0 <= b < 1 << mapping.bit_count()
  claim if mapping.destination(a) == mapping.destination(b) { a == b }

  // Each of them is the preimage of their one destination.
  indexbits.preimage_undoes_image(mapping, a)
  indexbits.preimage_undoes_image(mapping, b)

  // The lemma is about images, which are destinations for both of them.
  indexbits.image_is_destination(mapping, a)
  indexbits.image_is_destination(mapping, b)
}

// Wherever an item is moved to, a qubit's value there is its bit of the item's first index.
pub proof fn a_value_follows_its_item(layout: Mapping, qubit: Int, index: Int) {
  require 0 <= qubit < layout.bit_count(), 0 <= index < 1 << layout.bit_count()
  claim layout.value_of(qubit, layout.destination(index)) == Int(has_bit(u64(index), qubit))
}

// Two requests that a register combines give the same array as making them one at a time.
pub fn combining_keeps_the_array(items: [Int], first: Mapping, second: Mapping) -> Bool
    fails Error {
  require second.bit_count() == first.bit_count(), items.size == 1 << first.bit_count()
  claim succeeds and result

  var register = Register<Int>.new(items)
  spec unmoved = register.layout
  register.request(first)
  register.request(second)
  combined = register.into_items()

  var one_at_a_time = copy items
  _ = indexbits.permute(edit one_at_a_time, first)
  spec between = one_at_a_time
  _ = indexbits.permute(edit one_at_a_time, second)

  prove every at, item in combined { item == one_at_a_time[at] } by {
    layout = unmoved.then(first).then(second)
    index = layout.preimage(at)
    indexbits.preimage_undoes_image(layout, at)
    indexbits.image_is_destination(layout, index)
    indexbits.the_identity_moves_nothing(unmoved, items)
    combining_keeps_destinations(unmoved, first, index)
    combining_keeps_destinations(unmoved.then(first), second, index)
    prove item == items[index] and item == between[first.destination(index)]
  }

  combined == one_at_a_time
}

// A request and its inverse cause no pass, whatever came before them.
pub fn undoing_causes_no_pass(edit register: Register<Int>, mapping: Mapping) -> Bool fails Error {
  require mapping.bit_count() == register.layout.bit_count()
  claim succeeds and result

  register.flush()
  passes_before = register.pass_count
  register.request(mapping)
  register.request(mapping.inverse())

  // Each qubit goes there and back.
  prove every qubit in 0..mapping.bit_count() {
    position = (old register.layout).position_of(qubit)
    mapping.bit_at(mapping.position_of(position)) == position
      and register.layout.position_of(qubit) == position
      and register.layout.is_flipped(qubit) == (old register.layout).is_flipped(qubit)
  }

  proof indexbits.equal_by_bits(register.layout, old register.layout)
  _ = register.items().size
  register.pass_count == passes_before
}

// The lent array has each item where the layout says. If the requests cancel out, it takes no pass.
pub fn reading_the_items(edit register: Register<Int>) -> List<Int> {
  claim register.layout == old register.layout and register.pending().is_identity()
  claim register.in_first_order() == (old register).in_first_order()
  claim register.layout.reorders(register.in_first_order(), result)
  claim if (old register).pending().is_identity() { indexbits.run_pass never called }
  claim if (old register).pending().is_identity() { register.pass_count == old register.pass_count }
  claim never panics except ["deep recursion", indexbits.pass_count_is_full]

  copy register.items()
}

// A change to the lent array is a change to the item that the layout puts there, and to no other.
pub fn a_change_stays_with_its_item(edit register: Register<Int>, index: Int, value: Int) {
  require 0 <= index < 1 << register.layout.bit_count()
  claim every other: Int {
    register.get(other) == if other == index { value } else { (old register).get(other) }
  }

  at = register.layout.destination(index)
  prove every other in 0..1 << register.layout.bit_count() {
    other == index or register.layout.destination(other) != at
  } by {
    no_two_indexes_collide(register.layout, other, index)
  }

  register.items()[at] = value
}

// Moving to another layout doesn't undo gates, whatever was pending when they ran.
pub fn gates_outlast_a_move(
  edit register: Register<Int>,
  a: Int,
  b: Int,
  qubit: Int,
  layout: Mapping,
) -> List<Int> fails Error {
  require layout.bit_count() == register.layout.bit_count()
  require 0 <= a < layout.bit_count(), 0 <= b < layout.bit_count(), 0 <= qubit < layout.bit_count()
  claim succeeds and every index in 0..1 << layout.bit_count() {
    result[layout.destination(index)]
      == (old register).get(indexbits.with_bits_exchanged(index, a, b) ^ (1 << qubit))
  }

  register.not_gate(qubit)
  spec inverted = register.in_first_order()
  register.swap_gate(a, b)
  spec swapped = register.in_first_order()
  register.move_to(layout)
  items = reading_the_items(edit register)

  // Follow each item back through the move and the two gates.
  prove every index in 0..1 << layout.bit_count() {
    items[layout.destination(index)]
      == (old register).get(indexbits.with_bits_exchanged(index, a, b) ^ (1 << qubit))
  } by {
    earlier = indexbits.with_bits_exchanged(index, a, b)
    prove items[layout.destination(index)] == swapped[index]
    prove swapped[index] == inverted[earlier]
    prove inverted[earlier] == (old register).in_first_order()[earlier ^ (1 << qubit)]
  }

  items
}

// A schedule never takes more reorderings than the plan of the same targets from the same layout.
pub fn a_schedule_is_no_worse_than_a_plan(
  layout: Mapping,
  operations: [Operation],
  low_count: Size,
) -> ProofOnly<Bool> fails Error {
  claim if succeeds { result }
  claim succeeds
    == every operation in operations { indexbits.can_schedule(layout, operation, low_count) }

  scheduled = indexbits.schedule(layout, operations, low_count)
  planned = indexbits.plan(layout, operations.map(operation => operation.targets), low_count)
  prove indexbits.runs_in_order(planned, operations, low_count)
  proof_only(
    reorderings(layout, scheduled.map(stage => stage.layout))
      <= reorderings(layout, planned.map(stage => stage.layout))
  )
}
