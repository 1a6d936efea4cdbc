// Schedules operations out of order, and leaves their controls where they are.

part of indexbits

// An operation's targets have to be low, and its controls may be anywhere. A diagonal gate has only
// controls. Nothing moves past a barrier, such as a measurement.
pub data Operation { targets: List<Int> = [], controls: List<Int> = [], is_barrier: Bool = false }

// The numbers of some operations, ascending, and a layout in which all of their targets are low.
pub data ScheduledStage { operations: List<Int>, layout: Mapping }

// Divides operations into stages, as `plan` does, but lets one run ahead of those that it isn't
// tied to. `layout` says where the qubits are now, and the positions below `low_count` are the low
// ones.
pub fn schedule(layout: Mapping, operations: [Operation], low_count: Size) -> List<ScheduledStage>
    fails Error {
  claim succeeds == every operation in operations { can_schedule(layout, operation, low_count) }
  claim if succeeds { has_each_once(run_order(result), operations.size) }
  claim if succeeds { keeps_tied_in_order(run_order(result), operations) }
  claim if succeeds {
    every stage in result { stage.can_run(operations, low_count) }
  }

  claim if succeeds { moves_as_a_plan_would(layout, result, operations, low_count) }
  claim if succeeds { no_plan_is_better(layout, result, operations, low_count) }
  claim never panics
  claim terminates

  for number, operation in operations { layout.check_operation(operation, number, low_count) }
  stage_numbers = assign_stages(layout, operations, low_count)
  order = sorted_by_stage(stage_numbers)

  // A stage begins with an operation that didn't fit in the one before. So a plan of the targets in
  // this order has the same stages, and it chooses their layouts.
  targets: List<List<Int>> = order.map(number => operations[number].targets)
  stages = plan(layout, targets, low_count)
  scheduled = stages.map(stage => ScheduledStage {
    operations: order[stage.start..stage.end],
    layout: stage.layout,
  })

  proof {
    staging = Staging { layout, operations, low_count, stages: stage_numbers }
    the_schedule_keeps_the_rules(Scheduling { staging, order, targets, planned: stages, scheduled })
  }

  scheduled
}

// Returns the operations' numbers, stage by stage, and ascending in each.
fn sorted_by_stage(stage_numbers: [Int]) -> List<Int> {
  claim has_each_once(result, stage_numbers.size) and is_by_stage(result, stage_numbers)
  claim never panics
  claim terminates

  var order: List<Int> = List.filled_by(stage_numbers.size, number => number)
  order.sort_by_int(number => stage_numbers[number])
  order
}

fn Mapping.check_operation(self, operation: Operation, number: Int, low_count: Size) fails Error {
  claim succeeds == can_schedule(self, operation, low_count)

  for qubit in operation.targets { @check_bit(qubit) }
  for qubit in operation.controls { @check_bit(qubit) }
  proof counting_qubits(operation.targets)
  if qubit_mask(operation.targets).count_ones() > low_count { fail :too_many_qubits(number) }
}

// The claims above are written in these terms, which are never compiled.

pub spec fn can_schedule(layout: Mapping, operation: Operation, low_count: Int) -> Bool {
  can_plan(operation.targets, layout.bit_count(), low_count)
    and are_below(operation.controls, layout.bit_count())
}

// Two operations have to keep their order. Sharing only controls doesn't tie them.
pub spec fn are_tied(a: Operation, b: Operation) -> Bool {
  a.is_barrier
    or b.is_barrier
    or (any qubit in b.targets { a.targets.has(qubit) or a.controls.has(qubit) })
    or any qubit in b.controls { a.targets.has(qubit) }
}

// The numbers of a schedule's operations, in the order that they run.
pub spec fn run_order(stages: [ScheduledStage]) -> [Int] {
  last = stages.last() else return []
  run_order(stages[..stages.size - 1]) + last.operations
}

// A list has each of the numbers below `count` once, and nothing else.
pub spec fn has_each_once(order: [Int], count: Int) -> Bool {
  order.size == count
    and are_below(order, count)
    and order.all_distinct(number => number)
    and every number in 0..count { order.has(number) }
}

pub spec fn keeps_tied_in_order(order: [Int], operations: [Operation]) -> Bool {
  are_below(order, operations.size) and every at, number in order {
    every sooner in 0..at {
      order[sooner] < number or not are_tied(operations[number], operations[order[sooner]])
    }
  }
}

// A stage isn't empty, its numbers ascend, and all of its targets are low.
pub spec fn ScheduledStage.can_run(self, operations: [Operation], low_count: Int) -> Bool {
  @operations.size > 0
    and are_below(@operations, operations.size)
    and every at, number in @operations {
      (at == 0 or @operations[at - 1] < number)
        and are_low(@layout, operations[number].targets, low_count)
    }
}

// Taken as a plan of its targets, in the order that they run, a schedule keeps all of a plan's
// rules. So it displaces the qubits whose next uses are furthest away.
pub spec fn moves_as_a_plan_would(
  first: Mapping,
  stages: [ScheduledStage],
  operations: [Operation],
  low_count: Int,
) -> Bool {
  opaque

  every number, stage in stages {
    before = if number == 0 { first } else { stages[number - 1].layout }
    start = run_order(stages[..number]).size
    stage.may_follow(before, start, targets_in(run_order(stages), operations), low_count)
  }
}

// The rules for a plan's stage, for one that runs after `start` operations.
pub spec fn ScheduledStage.may_follow(
  self,
  before: Mapping,
  start: Int,
  targets: [List<Int>],
  low_count: Int,
) -> Bool {
  opaque

  end = start + @operations.size
  0 <= start
    and end <= Int.max_value()
    and may_follow(before, Stage { start, end, layout: @layout }, targets, low_count)
}

pub spec fn targets_in(order: [Int], operations: [Operation]) -> [List<Int>] {
  order.map(number => if 0 <= number < operations.size { operations[number].targets } else { [] })
}

// No way of running the operations in their given order has fewer reorderings.
pub spec fn no_plan_is_better(
  first: Mapping,
  stages: [ScheduledStage],
  operations: [Operation],
  low_count: Int,
) -> Bool {
  opaque

  every planned: List<Stage> {
    if runs_in_order(planned, operations, low_count) {
      reorderings(first, stages.map(stage => stage.layout))
        <= reorderings(first, planned.map(stage => stage.layout))
    }
  }
}

// Some stages run every operation in its given order, with its targets low.
pub spec fn runs_in_order(stages: [Stage], operations: [Operation], low_count: Int) -> Bool {
  opaque

  cover(stages, operations.size) and every stage in stages {
    is_ready(stage, operations.map(operation => operation.targets), low_count)
  }
}

// The number of times that the layout changes, on the way from `first` through some others.
pub spec fn reorderings(first: Mapping, layouts: [Mapping]) -> Int {
  claim result >= 0

  last = layouts.last() else return 0
  earlier = layouts[..layouts.size - 1]
  reorderings(first, earlier) + Int(last != (earlier.last() else first))
}
