import indexbits { Mapping, Stage, plan }
import random
import ../support/circuits { fourier_transform, qubits_of }
import ../support/requests { random_request }
import ./plain

fn low_qubits(layout: Mapping, low_count: Int) -> List<Int> {
  List.filled_by(min(low_count, layout.bit_count()), position => layout.bit_at(position))
}

// Shows each stage as its first operation and its low qubits, by position.
fn outline(qubit_count: indexbits.BitCount, operations: [List<Int>], low_count: Size) -> Text {
  stages = plan(Mapping.identity(qubit_count), operations, low_count)
  stages.map(stage => "{stage.start}: {low_qubits(stage.layout, low_count)}").join(", ")
}

test "the qubit displaced is the one whose next use is furthest away" {
  expect outline(4, [[3], [2], [0], [1]], 3) == "0: [0, 3, 2], 3: [0, 3, 1]"
  expect outline(4, [[3], [1], [2], [0]], 3) == "0: [3, 1, 2], 3: [3, 1, 0]"
}

test "a qubit that's never used again goes first, and a tie goes to the highest position" {
  expect outline(4, [[3], [1], [2]], 3) == "0: [3, 1, 2]"
  expect outline(4, [[3]], 3) == "0: [0, 1, 3]"
}

test "nothing moves until it's needed, and then one stage brings in all that fits" {
  expect outline(6, [[0, 1], [3], [4], [3, 5], [0]], 3)
    == "0: [0, 1, 2], 1: [5, 4, 3], 4: [5, 4, 0]"
}

test "odd lists are planned" {
  expect outline(3, [], 2) == ""
  expect outline(3, [[], []], 0) == "0: []"
  expect outline(3, [[2, 2, 2]], 1) == "0: [2]"
  expect outline(3, [[2, 0, 1]], 99) == "0: [0, 1, 2]"
  expect outline(0, [[]], 1) == "0: []"
}

test "an operation that can't be run is refused" {
  expect outline(3, [[0], [3]], 2) fails :no_such_bit(3)
  expect outline(3, [[-1]], 2) fails :no_such_bit(-1)
  expect outline(3, [[0], [0, 1, 2]], 2) fails :too_many_qubits(1)
  expect outline(3, [[0]], 0) fails :too_many_qubits(0)
}

test "the first operation that can't be run is the one that's reported" {
  var operations = List<List<Int>>.filled(200, [0, 1, 1, 0])
  operations[199] = [7]
  operations[70] = [0, 1, 2]
  expect outline(3, operations, 2) fails :too_many_qubits(70)
  operations[70].push(64)
  expect outline(3, operations, 2) fails :no_such_bit(64)
}

test "a Fourier transform is planned as the plain version does" {
  // An operation on one qubit lists it twice.
  operations =
    qubits_of(fourier_transform(28)).map(qubits => qubits.first_items(1) + qubits.last_items(1))
  (first, low_count) = (Mapping.identity(28), each(2, 14, 20, 28))
  expect plan(first, operations, low_count) == plain.plan(first, operations, low_count)
}

test "lists that end at the edge of a word are planned as the plain version does" {
  // Qubit 3 is only used last, and qubit 4 is never used.
  var operations: List<List<Int>> = List.filled_by(each(62, 63, 64, 127, 128), at => [at % 3])
  operations.push([3])
  expect plan(Mapping.identity(5), operations, 2) == plain.plan(Mapping.identity(5), operations, 2)
}

test "random lists are planned as the plain version does" (seed: u32) {
  var rng = random.new(seed)
  qubit_count = 1 + rng.below(indexbits.max_bits)
  low_count = rng.below(qubit_count + 2)
  first = random_request(edit rng, qubit_count).mapping()

  // The higher qubits are rare, so that some have long gaps between their uses.
  operations = List.filled_by(rng.below(300), _ => {
    List.filled_by(rng.below(min(low_count, 5) + 1), _ => rng.below(1 + rng.below(qubit_count)))
  })

  expect plan(first, operations, low_count) == plain.plan(first, operations, low_count)
}

// Tries every choice of low qubits for every operation, and counts the times that it has to change.
fn fewest_changes(layout: Mapping, operations: [List<Int>], low_count: Int) -> Int {
  choices =
    List.filled_by(1 << layout.bit_count(), set => set).filter(set => set.count_ones() == low_count)
  first = low_qubits(layout, low_count).sum(qubit => 1 << qubit)
  var costs: List<(Int, Int)> = [(first, 0)]
  for qubits in operations {
    costs = choices.filter(set => qubits.all(qubit => (set >> qubit) & 1 == 1)).map(set => {
      (set, costs.map(((before, cost)) => cost + Int(before != set)).min() else panic("no choice"))
    })
  }

  costs.map(((_, cost)) => cost).min() else panic("no choice")
}

type QubitCount = Int where 1 <= it <= 6
type OperationCount = Int where 0 <= it <= 24

test "a plan has the fewest reorderings, of one pass each, and moves only what it needs" (
  qubit_count: QubitCount,
  operation_count: OperationCount,
  seed: u32,
) {
  var rng = random.new(seed)
  low_count = 1 + rng.below(qubit_count)
  first = random_request(edit rng, qubit_count).mapping()
  operations = List.filled_by(operation_count, _ => {
    List.filled_by(rng.below(min(low_count, 3) + 1), _ => rng.below(qubit_count))
  })

  var before = first, changes = 0, done = 0
  for stage in plan(first, operations, low_count) {
    expect stage.start == done
    needed = operations[stage.start..stage.end].flatten()
    (was_low, is_low) = (low_qubits(before, low_count), low_qubits(stage.layout, low_count))
    expect needed.all(qubit => is_low.has(qubit))
    expect is_low.all(qubit => was_low.has(qubit) or needed.has(qubit))

    next_use = List.filled_by(
      qubit_count,
      qubit => operations[done..].find_where(qubits => qubits.has(qubit)) else 99,
    )
    for qubit in 0..qubit_count {
      has_moved = before.position_of(qubit) != stage.layout.position_of(qubit)
      expect has_moved == (was_low.has(qubit) != is_low.has(qubit))
      expect before.is_flipped(qubit) == stage.layout.is_flipped(qubit)
      if has_moved and was_low.has(qubit) {
        expect is_low.all(other => next_use[other] <= next_use[qubit])
      }
    }

    changes += before.inverse().then(stage.layout).passes(tile_bits: 2).size
    (before, done) = (stage.layout, stage.end)
  }

  expect done == operation_count
  expect changes == fewest_changes(first, operations, low_count)
}
