// Lemmas for staging.stet.

part of indexbits

proof fn one_more_bit(mask: u64, bit: Int) {
  require 0 <= bit < 64
  claim (mask | (u64(1) << bit)).count_ones() == mask.count_ones() + Int(not has_bit(mask, bit))
}

proof fn a_subset_is_smaller(part: u64, whole: u64) {
  require every k in 0..64 { not has_bit(part, k) or has_bit(whole, k) }
  claim part == whole or part.count_ones() < whole.count_ones()
}

proof fn counting_qubits(qubits: [Int]) {
  require are_below(qubits, max_bits)
  claim qubit_bits(qubits).count_ones() == qubit_set(qubits).size()

  if qubits.last() is some(last) {
    counting_qubits(qubits[..qubits.size - 1])
    one_more_bit(qubit_bits(qubits[..qubits.size - 1]), last)
  }
}

// Beside the low qubits, there's only room for those that are already low.
proof fn the_low_positions_are_full(layout: Mapping, qubits: [Int], low_count: Size) {
  require are_below(qubits, layout.bit_count())

  spec low = layout.low_mask(low_count)
  claim ((low | qubit_bits(qubits)).count_ones() <= low_count) == are_low(layout, qubits, low_count)
  claim if are_low(layout, qubits, low_count) { low | qubit_bits(qubits) == low }

  a_subset_is_smaller(low, low | qubit_bits(qubits))
  if are_low(layout, qubits, low_count) {
    a_subset_is_smaller(low | qubit_bits(qubits), low)
  } else {
    if qubits.first_where(qubit => not is_low(layout, qubit, low_count)) is some(high) {
      prove has_bit(low | qubit_bits(qubits), high) and not has_bit(low, high)
    }
  }
}

spec fn is_first_with_room(
  held: [u64],
  earliest: Int,
  targets: u64,
  low_count: Int,
  stage: Int,
) -> Bool {
  0 <= earliest <= stage <= held.size
    and (stage == held.size or (held[stage] | targets).count_ones() <= low_count)
    and every full in earliest..stage { (held[full] | targets).count_ones() > low_count }
}

// There's a word for each stage so far, with the qubits that it has to have low.
spec fn Staging.is_held(self, held: [u64]) -> Bool {
  opaque

  (every stage in @stages { 0 <= stage < held.size })
    and held.size > 0
    and every stage, mask in held {
      mask == if stage == 0 { @layout.low_mask(@low_count) } else { @taken(stage, @stages.size) }
    }
}

spec fn Staging.with_next_in(self, stage: Int) -> Staging {
  Staging { ..self, stages: @stages + [stage] }
}

proof fn a_new_stage_is_empty(staging: Staging, stage: Int, count: Int) {
  require every number, other in staging.stages { number >= count or other != stage }
  claim staging.taken(stage, count) == 0
  decreases count

  if count > 0 { a_new_stage_is_empty(staging, stage, count - 1) }
}

proof fn later_operations_take_nothing(so_far: Staging, next: Int, stage: Int, count: Int) {
  require count <= so_far.stages.size
  claim so_far.with_next_in(next).taken(stage, count) == so_far.taken(stage, count)
  decreases count

  if count > 0 {
    later_operations_take_nothing(so_far, next, stage, count - 1)
  }
}

proof fn later_operations_change_nothing(so_far: Staging, next: Int, stage: Int, number: Int) {
  require number <= so_far.stages.size
  claim so_far.with_next_in(next).would_take(stage, number) == so_far.would_take(stage, number)
}

// It's the latest stage of the operations that the next one is tied to, or 0.
spec fn is_earliest(operations: [Operation], stages: [Int], earliest: Int) -> Bool {
  stages.size < operations.size
    and 0 <= earliest
    and (every number, stage in stages {
      stage <= earliest or not are_tied(operations[number], operations[stages.size])
    })
    and (earliest == 0 or any number, stage in stages {
      stage >= earliest and are_tied(operations[number], operations[stages.size])
    })
}

proof fn taking_an_operation(so_far: Staging, held: [u64], earliest: Int, stage: Int) {
  require so_far.follows_the_rule(), so_far.is_held(held)
  require is_earliest(so_far.operations, so_far.stages, earliest)
  require can_schedule(so_far.layout, so_far.operations[so_far.stages.size], so_far.low_count)
  require is_first_with_room(
    held,
    earliest,
    qubit_bits(so_far.operations[so_far.stages.size].targets),
    so_far.low_count,
    stage,
  )
  claim so_far.with_next_in(stage).follows_the_rule()

  (after, next) = (so_far.with_next_in(stage), so_far.stages.size)
  targets = so_far.operations[next].targets
  the_low_positions_are_full(so_far.layout, targets, so_far.low_count)
  counting_qubits(targets)
  a_new_stage_is_empty(so_far, held.size, next)
  prove every sooner in 0..stage { not so_far.would_take(sooner, next) }
  prove every number, its_stage in after.stages {
    0 <= its_stage
      and after.would_take(its_stage, number)
      and every sooner in 0..its_stage { not after.would_take(sooner, number) }
  } by {
    later_operations_change_nothing(so_far, stage, its_stage, number)
    prove every sooner in 0..its_stage { not after.would_take(sooner, number) } by {
      later_operations_change_nothing(so_far, stage, sooner, number)
    }
  }
}

proof fn holding_more_targets(so_far: Staging, held: [u64], stage: Int) {
  require so_far.is_held(held), so_far.stages.size < so_far.operations.size, 0 <= stage <= held.size

  spec targets = qubit_bits(so_far.operations[so_far.stages.size].targets)

  require are_below(so_far.operations[so_far.stages.size].targets, so_far.layout.bit_count())
  require stage == held.size or (held[stage] | targets).count_ones() <= so_far.low_count

  claim so_far.with_next_in(stage).is_held(
    if stage == held.size {
      held + [targets]
    } else {
      held.with_item_at(stage, held[stage] | targets)
    }
  )

  next = so_far.stages.size
  the_low_positions_are_full(so_far.layout, so_far.operations[next].targets, so_far.low_count)
  a_new_stage_is_empty(so_far, held.size, next)
  prove every other in 0..=held.size {
    so_far.with_next_in(stage).taken(other, next + 1)
      == if other == stage {
        so_far.taken(other, next) | targets
      } else {
        so_far.taken(other, next)
      }
  } by {
    later_operations_take_nothing(so_far, stage, other, next)
  }
}

spec fn Ties.allow(self, operation: Operation, stage: Int) -> Bool {
  require are_below(operation.targets, max_bits), are_below(operation.controls, max_bits)

  if operation.is_barrier { return @last_operation <= stage }
  @last_barrier <= stage
    and (every qubit in operation.targets {
      @last_target[qubit] <= stage and @last_control[qubit] <= stage
    })
    and every qubit in operation.controls { @last_target[qubit] <= stage }
}

spec fn is_raised(before: [Int], after: [Int], qubits: [Int], stage: Int) -> Bool {
  after.size == before.size and every qubit, last in after {
    last == if qubits.has(qubit) { max(before[qubit], stage) } else { before[qubit] }
  }
}

spec fn Ties.have_added(self, before: Ties, operation: Operation, stage: Int) -> Bool {
  @last_operation == max(before.last_operation, stage)
    and @last_barrier == (if operation.is_barrier { stage } else { before.last_barrier })
    and is_raised(before.last_target, @last_target, operation.targets, stage)
    and is_raised(before.last_control, @last_control, operation.controls, stage)
}

// The kinds of operation whose latest stages are kept.
spec type Kind = anything | barrier | target(Int) | control(Int)

spec fn Kind.includes(self, operation: Operation) -> Bool {
  match self {
    :anything => true
    :barrier => operation.is_barrier
    :target(qubit) => operation.targets.has(qubit)
    :control(qubit) => operation.controls.has(qubit)
  }
}

// It's the latest stage that has an operation of some kind, or 0.
spec fn is_latest(last: Int, kind: Kind, operations: [Operation], stages: [Int]) -> Bool {
  opaque

  stages.size <= operations.size
    and 0 <= last
    and (every number, stage in stages { stage <= last or not kind.includes(operations[number]) })
    and (last == 0
      or any number, stage in stages { stage == last and kind.includes(operations[number]) })
}

spec fn Ties.describe(self, operations: [Operation], stages: [Int]) -> Bool {
  opaque

  is_latest(@last_operation, :anything, operations, stages)
    and is_latest(@last_barrier, :barrier, operations, stages)
    and (every qubit, last in @last_target { is_latest(last, :target(qubit), operations, stages) })
    and every qubit, last in @last_control { is_latest(last, :control(qubit), operations, stages) }
}

proof fn adding_ties(
  before: Ties,
  after: Ties,
  operations: [Operation],
  stages: [Int],
  stage: Int,
) {
  require stages.size < operations.size, before.describe(operations, stages)
  require after.have_added(before, operations[stages.size], stage), before.last_barrier <= stage
  claim after.describe(operations, stages + [stage])
}

proof fn the_earliest_stage_is_tied(
  ties: Ties,
  operations: [Operation],
  stages: [Int],
  earliest: Int,
) {
  require stages.size < operations.size, ties.describe(operations, stages)

  spec next = operations[stages.size]

  require are_below(next.targets, max_bits), are_below(next.controls, max_bits)
  require ties.allow(next, earliest), not ties.allow(next, earliest - 1)

  claim is_earliest(operations, stages, earliest) and ties.last_barrier <= earliest
}
