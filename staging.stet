// Chooses which stage of a schedule each operation runs in.

part of indexbits

// Returns the number of each operation's stage. Stage 0 keeps the given layout, and may be empty.
//
// Whether a stage takes an operation depends only on those with lower numbers. So in place of going
// through the operations for each stage, this goes through them once, and puts each in the first
// stage that would take it.
fn assign_stages(layout: Mapping, operations: [Operation], low_count: Size) -> List<Size> {
  // The qubits that each stage has to have low. Stage 0 is full from the start.
  var held: List<u64> = [layout.low_mask(low_count)]
  var stage_numbers = List<Size>(), ties = Ties {}
  for operation in operations {
    targets = qubit_mask(operation.targets)

    // The search starts no earlier than the last one for any of these targets ended. So all of the
    // searches together pass over a stage at most once for each qubit.
    stage = first_with_room(held, ties.earliest_stage(operation), targets, low_count)
    if stage == held.size { held.push(targets) } else { held[stage] |= targets }
    ties.add(operation, stage)
    stage_numbers.push(stage)
  }

  stage_numbers
}

// Returns the first stage from `earliest` on that can hold some more targets, or else a new one.
fn first_with_room(held: [u64], earliest: Size, targets: u64, low_count: Size) -> Size {
  for stage in earliest..held.size {
    if (held[stage] | targets).count_ones() <= low_count { return stage }
  }

  held.size
}

// The latest stages of the operations so far, for each way that the next one could be tied to them.
type Ties {
  last_operation: Size = 0,
  last_barrier: Size = 0,

  // These are by qubit.
  last_target: [Size; max_bits] = [0; max_bits],
  last_control: [Size; max_bits] = [0; max_bits],
}

// Returns the latest stage that has an operation which this one is tied to, or 0.
fn Ties.earliest_stage(self, operation: Operation) -> Size {
  if operation.is_barrier { return @last_operation }
  var earliest = @last_barrier
  for qubit in operation.targets {
    earliest = max(earliest, max(@last_target[qubit], @last_control[qubit]))
  }

  for qubit in operation.controls { earliest = max(earliest, @last_target[qubit]) }
  earliest
}

fn Ties.add(edit self, operation: Operation, stage: Size) {
  @last_operation = max(@last_operation, stage)
  if operation.is_barrier { @last_barrier = stage }
  raise(edit @last_target, operation.targets, stage)
  raise(edit @last_control, operation.controls, stage)
}

fn raise(edit last_stages: [Size], qubits: [Int], stage: Size) {
  for qubit in qubits { last_stages[qubit] = max(last_stages[qubit], stage) }
}

// Returns a word with a bit for each of some qubits.
fn qubit_mask(qubits: [Int]) -> u64 {
  var mask: u64 = 0
  for qubit in qubits { mask |= u64(1) << qubit }
  mask
}

// Returns a word with a bit for each qubit that's low.
fn Mapping.low_mask(self, low_count: Size) -> u64 {
  var mask: u64 = 0
  for low in 0..min(low_count, @bit_count()) { mask |= u64(1) << @bit_at(low) }
  mask
}
