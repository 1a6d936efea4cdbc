// Chooses which stage of a schedule each operation runs in.

part of indexbits

// Returns the number of each operation's stage. Stage 0 keeps the given layout, and may be empty.
//
// Whether a stage takes an operation depends only on those with lower numbers. So in place of going
// through the operations for each stage, this goes through them once, and puts each in the first
// stage that would take it.
fn assign_stages(layout: Mapping, operations: [Operation], low_count: Size) -> List<Int> {
  proved require every operation in operations { can_schedule(layout, operation, low_count) }
  claim Staging { layout, operations, low_count, stages: result }.follows_the_rule()
  claim result.size == operations.size
  claim never panics

  // The qubits that each stage has to have low. Stage 0 is full from the start.
  var held: List<u64> = [layout.low_mask(low_count)]
  var stages = List<Int>(), ties = Ties {}
  for number, operation in operations {
    invariant stages.size == number and 1 <= held.size <= number + 1
    invariant Staging { layout, operations, low_count, stages }.is_held(held)
    invariant ties.describe(operations, stages)

    // The search starts no earlier than the last one for any of these targets ended. So all of the
    // searches together pass over a stage at most once for each qubit.
    targets = qubit_mask(operation.targets)
    earliest = ties.earliest_stage(operation)
    proof the_earliest_stage_is_tied(ties, operations, stages, earliest)
    stage = first_with_room(held, earliest, targets, low_count)
    proof {
      so_far = Staging { layout, operations, low_count, stages }
      taking_an_operation(so_far, held, earliest, stage)
      holding_more_targets(so_far, held, stage)
    }

    if stage == held.size { held.push(targets) } else { held[stage] |= targets }
    spec ties_before = ties
    ties.add(operation, stage)
    proof adding_ties(ties_before, ties, operations, stages, stage)
    stages.push(stage)
  }

  stages
}

// Returns the first stage from `earliest` on that can hold some more targets, or else a new one.
fn first_with_room(held: [u64], earliest: Int, targets: u64, low_count: Size) -> Int {
  require 0 <= earliest <= held.size
  claim is_first_with_room(held, earliest, targets, low_count, result)

  for stage in earliest..held.size {
    if (held[stage] | targets).count_ones() <= low_count { return stage }
  }

  held.size
}

// The latest stages of the operations so far, for each way that the next one could be tied to them.
type Ties {
  last_operation: Int = 0,
  last_barrier: Int = 0,

  // These are by qubit.
  last_target: [Int; max_bits] = [0; max_bits],
  last_control: [Int; max_bits] = [0; max_bits],
}

// Returns the latest stage that has an operation which this one is tied to, or 0.
fn Ties.earliest_stage(self, operation: Operation) -> Int {
  proved require are_below(operation.targets, max_bits) and are_below(operation.controls, max_bits)
  claim @allow(operation, result) and not @allow(operation, result - 1)

  if operation.is_barrier { return @last_operation }
  var earliest = @last_barrier
  for at, qubit in operation.targets {
    invariant @last_barrier <= earliest and every done in operation.targets[..at] {
      @last_target[done] <= earliest and @last_control[done] <= earliest
    }

    earliest = max(earliest, max(@last_target[qubit], @last_control[qubit]))
  }

  for qubit in operation.controls { earliest = max(earliest, @last_target[qubit]) }
  earliest
}

fn Ties.add(edit self, operation: Operation, stage: Int) {
  proved require are_below(operation.targets, max_bits) and are_below(operation.controls, max_bits)
  claim @have_added(old self, operation, stage)

  @last_operation = max(@last_operation, stage)
  if operation.is_barrier { @last_barrier = stage }
  raise(edit @last_target, operation.targets, stage)
  raise(edit @last_control, operation.controls, stage)
}

fn raise(edit last_stages: [Int], qubits: [Int], stage: Int) {
  proved require are_below(qubits, last_stages.size)
  claim is_raised(old last_stages, last_stages, qubits, stage)

  for qubit in qubits { last_stages[qubit] = max(last_stages[qubit], stage) }
}

// Returns a word with a bit for each of some qubits.
fn qubit_mask(qubits: [Int]) -> u64 {
  proved require are_below(qubits, max_bits)
  claim result == qubit_bits(qubits)

  var mask: u64 = 0
  for qubit in qubits { mask |= u64(1) << qubit }
  mask
}

// Returns a word with a bit for each qubit that's low.
fn Mapping.low_mask(self, low_count: Size) -> u64 {
  claim every qubit in 0..64 { has_bit(result, qubit) == is_low(self, qubit, low_count) }
  claim result.count_ones() == min(low_count, @bit_count())
  claim never panics

  var mask: u64 = 0
  for low in 0..min(low_count, @bit_count()) {
    invariant every qubit in 0..64 { has_bit(mask, qubit) == is_low(self, qubit, low) }
    invariant mask.count_ones() == low

    proof one_more_bit(mask, @bit_at(low))
    mask |= u64(1) << @bit_at(low)
  }

  mask
}

// The claims above are written in these terms, which are never compiled.

// What a schedule was given, and the stages of its first few operations.
spec data Staging {
  layout: Mapping,
  operations: List<Operation>,
  low_count: Size,
  stages: List<Int>,
}

// Each operation is in the first stage that would take it.
spec fn Staging.follows_the_rule(self) -> Bool {
  opaque

  @stages.size <= @operations.size and every number, stage in @stages {
    0 <= stage
      and @would_take(stage, number)
      and every sooner in 0..stage { not @would_take(sooner, number) }
  }
}

// An operation fits in a stage, and isn't tied to an earlier one that's still not taken by then.
spec fn Staging.would_take(self, stage: Int, number: Int) -> Bool {
  opaque

  0 <= number < @operations.size and @fits(stage, number) and every earlier, its_stage in @stages {
    if earlier < number and are_tied(@operations[earlier], @operations[number]) {
      its_stage <= stage
    }
  }
}

spec fn Staging.fits(self, stage: Int, number: Int) -> Bool {
  require 0 <= number < @operations.size

  targets = @operations[number].targets
  if stage == 0 { return are_low(@layout, targets, @low_count) }
  (@taken(stage, number) | qubit_bits(targets)).count_ones() <= @low_count
}

// The targets that a stage takes from the first `count` operations.
spec fn Staging.taken(self, stage: Int, count: Int) -> u64 {
  decreases count

  if count <= 0 { return 0 }
  before = @taken(stage, count - 1)
  if count > min(@operations.size, @stages.size) or @stages[count - 1] != stage { return before }
  before | qubit_bits(@operations[count - 1].targets)
}

spec fn qubit_bits(qubits: [Int]) -> u64 {
  claim every qubit in 0..64 { has_bit(result, qubit) == qubits.has(qubit) }

  last = qubits.last() else return 0
  rest = qubit_bits(qubits[..qubits.size - 1])
  if 0 <= last < 64 { rest | (u64(1) << last) } else { rest }
}
