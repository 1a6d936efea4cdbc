// Slow, obvious versions that the tests compare the package with, and random inputs for them.
import indexbits { Error, Mapping, Stage }
import random

// A mapping as a user would write it down.
pub data Request { positions: List<Int>, flipped: List<Int> }

pub fn Request.mapping(self) -> Mapping { Mapping.of(@positions, @flipped) }

pub fn Request.destination(self, index: Int) -> Int {
  var moved = 0, rest = index
  for bit, position in @positions {
    digit = if @flipped.has(bit) { 1 - rest % 2 } else { rest % 2 }
    moved += digit * 2.pow(position)
    rest /= 2
  }

  moved
}

// Ranges from a request that does nothing, through a few swaps or flips, to a full shuffle.
pub fn random_request(edit rng: random.Rng, bit_count: Size) -> Request {
  var positions = List.filled_by(bit_count, bit => bit), flipped = List<Int>()
  for _ in 0..rng.below(2 * bit_count + 1) / 2 {
    positions.swap(rng.below(bit_count), rng.below(bit_count))
  }

  if rng.below(4) == 0 { rng.shuffle(edit positions) }
  flips_in_four = rng.below(3)
  for bit in 0..bit_count {
    if rng.below(4) < flips_in_four { flipped.push(bit) }
  }

  Request { positions, flipped }
}

// Sends each bit of a cycle to the position of the next one.
pub fn around_cycles(bit_count: Size, cycles: [List<Int>], flipped: [Int]) -> Request {
  var positions = List.filled_by(bit_count, bit => bit)
  for cycle in cycles {
    for at, bit in cycle { positions[bit] = cycle[(at + 1) % cycle.size] }
  }

  Request { positions, flipped }
}

// Moves the items one at a time, into a second list.
pub fn Request.permuted<T: Plain>(self, items: [T]) -> List<T> {
  var moved = copy items
  for index, item in items { moved[@destination(index)] = item }
  moved
}

// Returns a list in which each item is its own index.
pub fn numbered(bit_count: Size) -> List<Int> { List.filled_by(1 << bit_count, index => index) }

// Plans by searching the operations again for each stage.
pub fn plan(first: Mapping, operations: [List<Int>], low_count: Size) -> List<Stage> {
  for number, qubits in operations {
    for qubit in qubits {
      if not (0 <= qubit < first.bit_count()) { fail Error.no_such_bit(qubit) }
    }

    if Set.of(qubits).size > low_count { fail Error.too_many_qubits(number) }
  }

  var stages = List<Stage>(), layout = first
  for at, qubits in operations {
    is_missed = qubits.any(qubit => layout.position_of(qubit) >= low_count)
    if is_missed { layout = bring_low(layout, operations[at..], low_count) }
    if is_missed or at == 0 { stages.push(Stage { start: at, end: at, layout }) }
    stages[stages.size - 1].end = at + 1
  }

  stages
}

fn bring_low(before: Mapping, operations: [List<Int>], low_count: Size) -> Mapping {
  next_uses = List.filled_by(before.bit_count(), qubit => {
    operations.find_where(qubits => qubits.has(qubit)) else operations.size
  })

  end = next_uses.sorted()[low_count]
  lows = List.filled_by(low_count, low => low)
  var layout = before
  for high in low_count..layout.bit_count() {
    if next_uses[layout.bit_at(high)] >= end { continue }
    furthest = lows.max_by(low => (next_uses[layout.bit_at(low)], low)) else panic("none is low")
    layout = layout.then_swap(furthest, high)
  }

  layout
}
