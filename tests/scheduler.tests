import indexbits { Mapping, Operation, Register, ScheduledStage, plan, schedule }
import random
import ../support/circuits { fourier_transform, neighboring_pairs, qubits_of }
import ../support/requests { random_request }
import ./plain

fn gate(targets: [Int], controls: [Int] = []) -> Operation { Operation { targets, controls } }

const barrier = Operation { is_barrier: true }

// Shows each stage of a schedule for four qubits as its operations and the qubits' positions.
fn outline(operations: [Operation], low_count: Size = 2) -> Text {
  stages = schedule(Mapping.identity(4), operations, low_count)
  stages
    .map(stage => {
      "{stage.operations} in {List.filled_by(4, qubit => stage.layout.position_of(qubit))}"
    })
    .join(", ")
}

// Returns the number of passes that a register of four qubits makes to visit some layouts.
fn passes_to_follow(layouts: [Mapping]) -> Int {
  var register = Register.new(List.filled(16, 0))
  for layout in layouts {
    register.move_to(layout)
    register.flush()
  }

  register.pass_count
}

test "operations that aren't tied run out of order, which saves passes" {
  operations = [gate([0, 1]), gate([2, 3]), gate([0, 1]), gate([2, 3])]
  expect outline(operations) == "[0, 2] in [0, 1, 2, 3], [1, 3] in [3, 2, 1, 0]"

  scheduled = schedule(Mapping.identity(4), operations, 2)
  planned = plan(Mapping.identity(4), operations.map(operation => operation.targets), 2)
  expect passes_to_follow(scheduled.map(stage => stage.layout)) == 1
  expect passes_to_follow(planned.map(stage => stage.layout)) == 3
}

test "nothing moves past a barrier, though it may share a stage" {
  expect outline([gate([0, 1]), gate([2, 3]), barrier, gate([0, 1]), gate([2, 3])])
    == "[0] in [0, 1, 2, 3], [1, 2, 4] in [3, 2, 1, 0], [3] in [0, 1, 2, 3]"
  expect outline([Operation { targets: [2], is_barrier: true }, gate([]), gate([0])])
    == "[0, 1, 2] in [0, 2, 1, 3]"
}

test "a control stays high, and sharing one doesn't tie operations" {
  expect outline([gate([2], [3]), gate([0], [3]), gate([1], [2]), gate([], [0, 3])])
    == "[1, 3] in [0, 1, 2, 3], [0, 2] in [2, 1, 0, 3]"
}

test "a target waits for an earlier operation that it controls" {
  expect outline([gate([2], [0]), gate([0])]) == "[0, 1] in [0, 2, 1, 3]"

  // The last one that it controls isn't the last to run.
  expect outline([gate([2], [0]), gate([1], [0]), gate([0])])
    == "[1] in [0, 1, 2, 3], [0, 2] in [0, 2, 1, 3]"
}

test "next uses are of targets, in the order that the schedule runs" {
  expect outline([gate([2]), gate([3, 0], [2]), gate([1], [2])])
    == "[0, 2] in [2, 1, 0, 3], [1] in [1, 2, 3, 0]"
}

test "a schedule keeps flips" {
  expect schedule(Mapping.identity(4).then_flip(1), [gate([3], [0, 1, 2])], 2)
    == [ScheduledStage { operations: [0], layout: Mapping.of([0, 3, 2, 1], flipped: [1]) }]
}

test "an operation that can't be run is refused" {
  expect outline([gate([0], [4])]) fails :no_such_bit(4)
  expect outline([gate([0]), gate([0, 1, 2])]) fails :too_many_qubits(1)
  expect outline([gate([-1])]) fails :no_such_bit(-1)
  expect outline([gate([], [64])]) fails :no_such_bit(64)
  expect outline([gate([0])], low_count: 0) fails :too_many_qubits(0)
}

test "a refusal is for the first such operation, by its given number" {
  expect outline([gate([2]), gate([1, 2, 3]), gate([0]), gate([7])]) fails :too_many_qubits(1)
  expect outline([gate([0, 1, 2], [5])]) fails :no_such_bit(5)
  expect outline([gate([6], [5])]) fails :no_such_bit(6)
}

test "a repeated qubit counts once, and one in both lists is a target" {
  expect outline([gate([0, 0, 1], [1, 2, 3])]) == "[0] in [0, 1, 2, 3]"
  expect outline([gate([2], [2, 2]), gate([], [2])]) == "[0, 1] in [0, 2, 1, 3]"
}

test "odd lists are scheduled" {
  expect outline([]) == ""
  expect outline([gate([], [0, 3])], low_count: 0) == "[0] in [0, 1, 2, 3]"
  expect outline([gate([3, 2, 1, 0]), barrier], low_count: each(4, 99)) == "[0, 1] in [0, 1, 2, 3]"
  expect schedule(Mapping.identity(0), [barrier, gate([])], 1).map(stage => stage.operations)
    == [[0, 1]]
}

// Returns the number of times that the layout changes, each of which has to take one pass.
fn count_reorderings(first: Mapping, layouts: [Mapping]) -> Int {
  var before = first, count = 0
  for layout in layouts {
    if layout == before { continue }
    expect before.inverse().then(layout).passes(tile_bits: 2).size == 1
    (before, count) = (layout, count + 1)
  }

  count
}

test "a stage takes operations by number, even where another order would save a pass" {
  operations = [gate([2]), gate([4]), gate([2, 3]), gate([4, 5])]
  stages = schedule(Mapping.identity(6), operations, low_count: 2)
  expect stages == [
    ScheduledStage { operations: [0, 1], layout: Mapping.of([4, 2, 1, 3, 0, 5]) },
    ScheduledStage { operations: [2], layout: Mapping.of([4, 2, 1, 0, 3, 5]) },
    ScheduledStage { operations: [3], layout: Mapping.of([4, 2, 3, 5, 1, 0]) },
  ]

  expect count_reorderings(Mapping.identity(6), stages.map(stage => stage.layout)) == 3
}

// Returns the reorderings of a schedule, and of a plan that brings controls low too.
fn reorderings_with_14_of_28_low(operations: [Operation]) -> (Int, Int) {
  first = Mapping.identity(28)
  scheduled = schedule(first, operations, 14)
  planned = plan(first, qubits_of(operations), 14)
  expect scheduled == plain.schedule(first, operations, 14)
  (
    count_reorderings(first, scheduled.map(stage => stage.layout)),
    count_reorderings(first, planned.map(stage => stage.layout)),
  )
}

test "a Fourier transform takes one pass" {
  expect reorderings_with_14_of_28_low(fourier_transform(28)) == (1, 23)
}

test "twenty layers of gates on neighbors take 11 passes" {
  expect reorderings_with_14_of_28_low(neighboring_pairs(28, layer_count: 20)) == (11, 78)
}

data Circuit { first: Mapping, operations: List<Operation>, low_count: Size }

// Most have few low positions, so that they take many stages.
fn random_circuit(edit rng: random.Rng) -> Circuit {
  qubit_count = 1 + rng.below(if rng.below(2) == 0 { 8 } else { indexbits.max_bits })
  low_count = rng.below(1 + rng.below(qubit_count + 2)) + Int(rng.below(8) > 0)
  barriers_in_40 = rng.below(3)
  operations = List.filled_by(rng.below(100), _ => Operation {
    targets: random_qubits(edit rng, min(low_count, 4), qubit_count),
    controls: random_qubits(edit rng, 3, qubit_count),
    is_barrier: rng.below(40) < barriers_in_40,
  })

  Circuit { first: random_request(edit rng, qubit_count).mapping(), operations, low_count }
}

// The higher qubits are rare, so that their operations can run far ahead.
fn random_qubits(edit rng: random.Rng, most: Int, qubit_count: Int) -> List<Int> {
  List.filled_by(rng.below(most + 1), _ => rng.below(1 + rng.below(qubit_count)))
}

test "random circuits are scheduled as the plain version does" (seed: u32) {
  var rng = random.new(seed)
  Circuit { first, operations, low_count } = random_circuit(edit rng)
  expect schedule(first, operations, low_count) == plain.schedule(first, operations, low_count)
}

test "a schedule keeps tied operations in order, in no more passes than a plan" (seed: u32) {
  var rng = random.new(seed)
  Circuit { first, operations, low_count } = random_circuit(edit rng)
  stages = schedule(first, operations, low_count)
  order = stages.flat_map(stage => stage.operations)
  expect order.sorted() == List.filled_by(operations.size, number => number)
  for at, number in order {
    expect order[..at].all(sooner => {
      sooner < number or not plain.are_tied(operations[sooner], operations[number])
    })
  }

  planned = plan(first, operations.map(operation => operation.targets), low_count)
  expect count_reorderings(first, stages.map(stage => stage.layout))
    <= count_reorderings(first, planned.map(stage => stage.layout))
}
