// Slow, obvious versions that the tests compare the package with, and random inputs for them.
import indexbits { Error, Mapping, Operation, ScheduledStage, Stage }
import random

// A mapping as a user would write it down.
pub data Request { positions: List<Int>, flipped: List<Int> }

pub fn Request.mapping(self) -> Mapping { Mapping.of(@positions, @flipped) }

pub fn Request.destination(self, index: Int) -> Int {
  var moved = 0, rest = index
  for bit, position in @positions {
    digit = if @flipped.has(bit) { 1 - rest % 2 } else { rest % 2 }
    moved += digit * 2.pow(position)
    rest /= 2
  }

  moved
}

// Ranges from a request that does nothing, through a few swaps or flips, to a full shuffle.
pub fn random_request(edit rng: random.Rng, bit_count: Size) -> Request {
  var positions = List.filled_by(bit_count, bit => bit), flipped = List<Int>()
  for _ in 0..rng.below(2 * bit_count + 1) / 2 {
    positions.swap(rng.below(bit_count), rng.below(bit_count))
  }

  if rng.below(4) == 0 { rng.shuffle(edit positions) }
  flips_in_four = rng.below(3)
  for bit in 0..bit_count {
    if rng.below(4) < flips_in_four { flipped.push(bit) }
  }

  Request { positions, flipped }
}

// Returns separate swaps, with any share of the bits flipped. They often pair the lowest bits with
// the highest, since those are the hardest to share among the cores.
pub fn random_swaps_and_flips(edit rng: random.Rng, bit_count: Size) -> Request {
  var positions = List.filled_by(bit_count, bit => bit)
  ends = rng.below(min(bit_count / 2, 6) + 1)
  var highs = copy positions[bit_count - ends..], middle = copy positions[ends..bit_count - ends]
  rng.shuffle(edit highs)
  rng.shuffle(edit middle)
  for low, high in highs { positions.swap(low, high) }
  pairs = middle.size / 2
  for pair in 0..max(rng.below(pairs + 1), rng.below(2) * pairs) {
    positions.swap(middle[2 * pair], middle[2 * pair + 1])
  }

  flips_in_four = 1 + rng.below(3)
  Request { positions, flipped: positions.filter(_ => rng.below(4) < flips_in_four) }
}

// Sends each bit of a cycle to the position of the next one.
pub fn around_cycles(bit_count: Size, cycles: [List<Int>], flipped: [Int]) -> Request {
  var positions = List.filled_by(bit_count, bit => bit)
  for cycle in cycles {
    for at, bit in cycle { positions[bit] = cycle[(at + 1) % cycle.size] }
  }

  Request { positions, flipped }
}

// Moves the items one at a time, into a second list.
pub fn Request.permuted<T: Plain>(self, items: [T]) -> List<T> {
  var moved = copy items
  for index, item in items { moved[@destination(index)] = item }
  moved
}

// Returns a list in which each item is its own index.
pub fn numbered(bit_count: Size) -> List<Int> { List.filled_by(1 << bit_count, index => index) }

// Plans by searching the operations again for each stage.
pub fn plan(first: Mapping, operations: [List<Int>], low_count: Size) -> List<Stage> {
  for number, qubits in operations {
    for qubit in qubits {
      if not (0 <= qubit < first.bit_count()) { fail Error.no_such_bit(qubit) }
    }

    if Set.of(qubits).size > low_count { fail Error.too_many_qubits(number) }
  }

  var stages = List<Stage>(), layout = first
  for at, qubits in operations {
    is_missed = qubits.any(qubit => layout.position_of(qubit) >= low_count)
    if is_missed { layout = bring_low(layout, operations[at..], low_count) }
    if is_missed or at == 0 { stages.push(Stage { start: at, end: at, layout }) }
    stages[stages.size - 1].end = at + 1
  }

  stages
}

fn bring_low(before: Mapping, operations: [List<Int>], low_count: Size) -> Mapping {
  next_uses = List.filled_by(before.bit_count(), qubit => {
    operations.find_where(qubits => qubits.has(qubit)) else operations.size
  })

  end = next_uses.sorted()[low_count]
  lows = List.filled_by(low_count, low => low)
  var layout = before
  for high in low_count..layout.bit_count() {
    if next_uses[layout.bit_at(high)] >= end { continue }
    furthest = lows.max_by(low => (next_uses[layout.bit_at(low)], low)) else panic("none is low")
    layout = layout.then_swap(furthest, high)
  }

  layout
}

pub fn are_tied(a: Operation, b: Operation) -> Bool {
  a.is_barrier
    or b.is_barrier
    or a.targets.any(qubit => b.targets.has(qubit) or b.controls.has(qubit))
    or b.targets.any(qubit => a.controls.has(qubit))
}

// Schedules operations that can all be run, by going through the remaining ones for each stage.
pub fn schedule(first: Mapping, operations: [Operation], low_count: Size) -> List<ScheduledStage> {
  groups = fill_stages(first, operations, low_count)
  var stages = List<ScheduledStage>(), layout = first
  for at, numbers in groups {
    upcoming = groups[at..].flatten()
    next_uses = List.filled_by(first.bit_count(), qubit => {
      upcoming.find_where(number => operations[number].targets.has(qubit)) else upcoming.size
    })

    for high in low_count..first.bit_count() {
      if not numbers.any(number => operations[number].targets.has(layout.bit_at(high))) { continue }
      lows = List.filled_by(low_count, low => low)
      furthest = lows.max_by(low => (next_uses[layout.bit_at(low)], low)) else panic("none is low")
      layout = layout.then_swap(furthest, high)
    }

    stages.push(ScheduledStage { operations: numbers, layout })
  }

  stages
}

fn fill_stages(first: Mapping, operations: [Operation], low_count: Size) -> List<List<Int>> {
  var groups = List<List<Int>>(), remaining = List.filled_by(operations.size, number => number)
  var is_first = true
  while not remaining.is_empty() {
    var taken = List<Int>(), left = List<Int>(), targets = Set<Int>()
    for number in remaining {
      operation = operations[number]
      fits = if is_first {
        operation.targets.all(qubit => first.position_of(qubit) < low_count)
      } else {
        targets.union(Set.of(operation.targets)).size <= low_count
      }

      if fits and not left.any(earlier => are_tied(operations[earlier], operation)) {
        taken.push(number)
        targets.extend(operation.targets)
      } else {
        left.push(number)
      }
    }

    if not taken.is_empty() { groups.push(taken) }
    (remaining, is_first) = (left, false)
  }

  groups
}
