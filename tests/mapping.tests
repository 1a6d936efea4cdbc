import indexbits { BitCount, Mapping }
import random
import sim
import tasks
import ../support/requests { random_request }

test "bits move to their positions, and flips are numbered as before the move" {
  expect Mapping.of([1, 2, 0]).destination(0b001) == 0b010
  expect Mapping.of([1, 2, 0]).destination(0b100) == 0b001
  expect Mapping.of([1, 2, 0], flipped: [0]).destination(0) == 0b010
}

test "swaps and flips name positions as they are by then" {
  mapping = Mapping.identity(3).then_swap(0, 2).then_flip(2).then_swap(1, 2)
  expect mapping == Mapping.of([1, 2, 0], flipped: [0])
}

test "a list that isn't a reordering is refused" {
  expect Mapping.of([0, 2]) fails :no_such_bit(2)
  expect Mapping.of([-1, 0]) fails :no_such_bit(-1)
  expect Mapping.of([1, 0, 1]) fails :repeated_position(1)
  expect Mapping.of([1, 0], flipped: [2]) fails :no_such_bit(2)
  expect Mapping.of([1, 0], flipped: [-1]) fails :no_such_bit(-1)
  expect Mapping.of([1, 0], flipped: [1, 1]) fails :repeated_flip(1)
  expect Mapping.of(List.filled_by(57, bit => bit)) fails :too_many_bits(57)
}

test "the smallest and largest mappings work" {
  expect Mapping.of([]).destination(0) == 0
  expect Mapping.of(List.filled_by(56, bit => 55 - bit), flipped: [55]).destination(1)
    == (1 << 55) + 1
}

test "an index goes where the plain version sends it" (bit_count: BitCount, seed: u32) {
  var rng = random.new(seed)
  first = random_request(edit rng, bit_count)
  second = random_request(edit rng, bit_count)
  index = rng.below(1 << bit_count)
  moved = first.destination(index)
  expect first.mapping().destination(index) == moved
  expect first.mapping().inverse().destination(moved) == index
  expect first.mapping().then(second.mapping()).destination(index) == second.destination(moved)
}

test "a qubit's value is the index's bit at its position, inverted if it's flipped" {
  layout = Mapping.of([0, 3, 2, 1], flipped: [1])
  for index in 0..16 {
    expect layout.value_of(1, index) == if index < 8 { 1 } else { 0 }
  }

  expect layout.value_of(3, index: 2) == 1
  expect layout.value_of(3, index: 8) == 0
}

test "the qubits' values spell an item's first index" (bit_count: BitCount, seed: u32) {
  var rng = random.new(seed)
  request = random_request(edit rng, bit_count)
  index = rng.below(1 << bit_count)
  (layout, moved) = (request.mapping(), request.destination(index))
  for qubit in 0..bit_count { expect layout.value_of(qubit, moved) == (index >> qubit) & 1 }
}

test "asking for the value of a qubit or at an index that doesn't fit panics" {
  sim.allow_panics(1)
  (qubit, index) = each((-1, 0), (4, 0), (0, -1), (0, 16))
  expect tasks.isolated(() => Mapping.identity(4).value_of(qubit, index)) fails tasks.StopReport {
    ..,
  }
}
