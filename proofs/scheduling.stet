// Lemmas for scheduler.stet.

part of indexbits

proof fn bits_that_are_taken(staging: Staging, stage: Int, count: Int) {
  require count <= staging.stages.size <= staging.operations.size
  claim every qubit in 0..64 {
    has_bit(staging.taken(stage, count), qubit) == any number in 0..count {
      staging.stages[number] == stage and staging.operations[number].targets.has(qubit)
    }
  }

  decreases count

  if count > 0 { bits_that_are_taken(staging, stage, count - 1) }
}

// What the rule says of the stage that an operation is in.
proof fn its_stage_takes_it(staging: Staging, number: Int) {
  require staging.follows_the_rule(), 0 <= number < staging.stages.size
  claim number < staging.operations.size
  claim staging.stages[number] >= 0 and staging.fits(staging.stages[number], number)
  claim every earlier in 0..number {
    staging.stages[earlier] <= staging.stages[number]
      or not are_tied(staging.operations[earlier], staging.operations[number])
  }
}

proof fn a_later_stage_fits(staging: Staging, stage: Int, count: Int) {
  require staging.follows_the_rule(), stage > 0, count <= staging.stages.size
  claim staging.taken(stage, count).count_ones() <= staging.low_count
  decreases count

  if count > 0 {
    a_later_stage_fits(staging, stage, count - 1)
    its_stage_takes_it(staging, count - 1)
  }
}

// A layout would do for what a stage takes from the first `count` operations.
spec fn Staging.could_use(self, layout: Mapping, stage: Int, count: Int) -> Bool {
  count <= @stages.size <= @operations.size
    and (stage > 0 or (stage == 0 and layout == @layout))
    and every number in 0..count {
      @stages[number] != stage or are_low(layout, @operations[number].targets, @low_count)
    }
}

// A stage doesn't pass over an operation that's free to run and could share its layout.
proof fn it_is_not_passed_over(staging: Staging, layout: Mapping, stage: Int, number: Int) {
  require staging.follows_the_rule(), 0 <= number < staging.stages.size
  require staging.could_use(layout, stage, number)
  require are_low(layout, staging.operations[number].targets, staging.low_count)
  require every earlier in 0..number {
    staging.stages[earlier] <= stage
      or not are_tied(staging.operations[earlier], staging.operations[number])
  }

  claim staging.stages[number] <= stage

  bits_that_are_taken(staging, stage, number)
  a_subset_is_smaller(
    staging.taken(stage, number) | qubit_bits(staging.operations[number].targets),
    layout.low_mask(staging.low_count),
  )
  prove staging.would_take(stage, number)
}

// The first `count` operations are in this stage or sooner, and a layout would do for it.
spec fn Staging.keeps_up(self, layout: Mapping, stage: Int, count: Int) -> Bool {
  opaque

  @could_use(layout, stage, count) and every number in 0..count { @stages[number] <= stage }
}

proof fn keeping_up_in_one_layout(
  staging: Staging,
  layout: Mapping,
  stage: Int,
  start: Int,
  end: Int,
) {
  require staging.follows_the_rule(),
    0 <= start <= end <= staging.stages.size <= staging.operations.size
  require staging.keeps_up(layout, stage, start)
  require every number in start..end {
    are_low(layout, staging.operations[number].targets, staging.low_count)
  }

  claim staging.keeps_up(layout, stage, end)
  decreases end - start

  if start < end {
    keeping_up_in_one_layout(staging, layout, stage, start, end - 1)
    it_is_not_passed_over(staging, layout, stage, end - 1)
  }
}

proof fn a_stage_is_in_range(stages: [Stage], count: Int, number: Int) {
  require cover(stages, count), 0 <= number < stages.size
  claim 0 <= stages[number].start < stages[number].end <= count
}

// What a plan has run after some reorderings is in a stage with no higher a number.
proof fn keeping_up_with_a_plan(
  staging: Staging,
  planned: [Stage],
  layouts: [Mapping],
  count: Int,
) {
  require staging.follows_the_rule(), staging.stages.size == staging.operations.size
  require runs_in_order(planned, staging.operations, staging.low_count), 0 <= count <= planned.size
  require layouts.size == planned.size, every at, stage in planned { layouts[at] == stage.layout }
  claim if count == 0 {
    staging.keeps_up(staging.layout, 0, 0)
  } else {
    staging.keeps_up(
      layouts[count - 1],
      reorderings(staging.layout, layouts[..count]),
      planned[count - 1].end,
    )
  }

  decreases count

  if count > 0 {
    keeping_up_with_a_plan(staging, planned, layouts, count - 1)
    a_stage_is_in_range(planned, staging.operations.size, count - 1)
    (last, stage) = (planned[count - 1], reorderings(staging.layout, layouts[..count]))
    keeping_up_in_one_layout(staging, last.layout, stage, last.start, last.end)
  }
}

// Numbers are in the order of their stages, and those of a stage ascend.
spec fn is_by_stage(order: [Int], stages: [Int]) -> Bool {
  opaque

  are_below(order, stages.size) and every at, number in order {
    every sooner in 0..at {
      stages[order[sooner]] < stages[number]
        or (stages[order[sooner]] == stages[number] and order[sooner] < number)
    }
  }
}

// All that `schedule` works out.
spec data Scheduling {
  staging: Staging,
  order: List<Int>,
  targets: List<List<Int>>,
  planned: List<Stage>,
  scheduled: List<ScheduledStage>,
}

spec fn Scheduling.is_done(self) -> Bool { @is_sorted() and @is_planned() and @is_numbered() }

spec fn Scheduling.is_sorted(self) -> Bool {
  @staging.follows_the_rule()
    and @staging.stages.size == @staging.operations.size
    and has_each_once(@order, @staging.stages.size)
    and is_by_stage(@order, @staging.stages)
    and @targets.size == @order.size
    and every at, number in @order { @targets[at] == @staging.operations[number].targets }
}

spec fn Scheduling.is_planned(self) -> Bool {
  cover(@planned, @order.size) and every number, stage in @planned {
    may_follow(@layout_before(number), stage, @targets, @staging.low_count)
  }
}

spec fn Scheduling.is_numbered(self) -> Bool {
  @scheduled.size == @planned.size and every number, stage in @planned {
    0 <= stage.start < stage.end <= @order.size
      and @scheduled[number].layout == stage.layout
      and @scheduled[number].operations == @order[stage.start..stage.end]
  }
}

spec fn Scheduling.layout_before(self, number: Int) -> Mapping {
  if 0 < number <= @planned.size { @planned[number - 1].layout } else { @staging.layout }
}

// The stage that was assigned to the operation at some place in the order.
spec fn Scheduling.stage_at(self, at: Int) -> Int {
  require 0 <= at < @order.size, 0 <= @order[at] < @staging.stages.size

  @staging.stages[@order[at]]
}

proof fn the_order_keeps_ties(work: Scheduling) {
  require work.is_sorted()
  claim keeps_tied_in_order(work.order, work.staging.operations)
}

// If a layout would do for a stage and what runs next, then all of that is in the stage.
proof fn one_layout_is_one_stage(
  work: Scheduling,
  layout: Mapping,
  stage: Int,
  start: Int,
  end: Int,
) {
  require work.is_sorted(), 0 <= start <= end <= work.order.size
  require stage > 0 or (stage == 0 and layout == work.staging.layout)
  require every at in 0..start { work.stage_at(at) < stage }
  require every at in start..end { are_low(layout, work.targets[at], work.staging.low_count) }
  claim every at in 0..end { work.stage_at(at) <= stage }
  decreases end - start

  if start == end { return }
  one_layout_is_one_stage(work, layout, stage, start, end - 1)
  (staging, number) = (work.staging, work.order[end - 1])
  if staging.stages[number] <= stage { return }

  // The operations that it's tied to, and those that the stage took, have all run by now.
  prove every earlier in 0..number {
    if staging.stages[earlier] <= staging.stages[number] {
      staging.stages[earlier] < stage
        or (staging.stages[earlier] == stage
          and are_low(layout, staging.operations[earlier].targets, staging.low_count))
    }
  }

  it_is_not_passed_over(staging, layout, stage, number)
}

proof fn counting_bits(mask: u64) {
  claim mask.count_ones() == range_list(0, 64).count(bit => has_bit(mask, bit))
}

proof fn a_mask_limits_the_count(
  operations: [List<Int>],
  start: Int,
  last: Int,
  qubit_count: BitCount,
  mask: u64,
) {
  require every qubit in 0..qubit_count {
    next_use(operations, qubit, start) > last or has_bit(mask, qubit)
  }

  claim count_used(operations, start, last, qubit_count) <= mask.count_ones()

  counting_bits(mask)
  prove count_used(operations, start, last, qubit_count)
    <= range_list(0, qubit_count).count(bit => has_bit(mask, bit))
}

proof fn part_of_a_stage_fits(work: Scheduling, start: Int, last: Int, qubit_count: BitCount) {
  require work.is_sorted(), 0 <= start <= last < work.order.size
  require work.stage_at(start) == work.stage_at(last), work.stage_at(start) > 0
  claim count_used(work.targets, start, last, qubit_count) <= work.staging.low_count

  (stage, count) = (work.stage_at(start), work.order.size)
  taken = work.staging.taken(stage, count)
  a_later_stage_fits(work.staging, stage, count)
  prove every qubit in 0..qubit_count {
    if next_use(work.targets, qubit, start) <= last { has_bit(taken, qubit) }
  } by {
    bits_that_are_taken(work.staging, stage, count)
    number = work.order[next_use(work.targets, qubit, start)]
    prove work.staging.stages[number] == stage
      and work.staging.operations[number].targets.has(qubit)
  }

  a_mask_limits_the_count(work.targets, start, last, qubit_count, taken)
}

// A plan's stage that starts where an assigned one does also ends where that does.
proof fn the_ends_agree(work: Scheduling, before: Mapping, planned: Stage) {
  require work.is_sorted(), 0 <= planned.start < planned.end <= work.order.size
  require may_follow(before, planned, work.targets, work.staging.low_count)

  spec stage = work.stage_at(planned.start)

  require if planned.start == 0 {
    before == work.staging.layout
  } else {
    work.stage_at(planned.start - 1) < stage
      and not are_low(before, work.targets[planned.start], work.staging.low_count)
  }

  claim stage > 0 or (stage == 0 and planned.layout == work.staging.layout)
  claim work.stage_at(planned.end - 1) == stage
  claim planned.end == work.order.size
    or (work.stage_at(planned.end) > stage
      and not are_low(planned.layout, work.targets[planned.end], work.staging.low_count))

  (start, end, low_count) = (planned.start, planned.end, work.staging.low_count)

  // Had the first operation's targets been low already, it would be in stage 0.
  if start == 0 and planned.layout == before { one_layout_is_one_stage(work, before, 0, 0, 1) }
  one_layout_is_one_stage(work, planned.layout, stage, start, end)

  // If the assigned stage went on, its next operation would have fitted in the plan's.
  if stage > 0 and end < work.order.size and work.stage_at(end) == stage {
    part_of_a_stage_fits(work, start, end, before.bit_count())
  }
}

// Each of the plan's stages is one of those that were assigned.
proof fn the_stages_agree(work: Scheduling, number: Int) {
  require work.is_done(), 0 <= number < work.planned.size

  spec planned = work.planned[number]
  spec stage = work.stage_at(planned.start)
  claim stage > 0 or (stage == 0 and planned.layout == work.staging.layout)
  claim work.stage_at(planned.end - 1) == stage
  claim planned.end == work.order.size
    or (work.stage_at(planned.end) > stage
      and not are_low(planned.layout, work.targets[planned.end], work.staging.low_count))

  decreases number

  if number > 0 { the_stages_agree(work, number - 1) }
  the_ends_agree(work, work.layout_before(number), planned)
}

proof fn the_stages_make_up_the_order(work: Scheduling, count: Int) {
  require cover(work.planned, work.order.size), work.is_numbered(), 0 <= count <= work.planned.size
  claim run_order(work.scheduled[..count])
    == work.order[..if count == 0 { 0 } else { work.planned[count - 1].end }]
  decreases count

  if count > 0 { the_stages_make_up_the_order(work, count - 1) }
}

proof fn a_stage_can_run(work: Scheduling, number: Int) {
  require work.is_done(), 0 <= number < work.planned.size
  claim work.scheduled[number].can_run(work.staging.operations, work.staging.low_count)

  the_stages_agree(work, number)
}

// A stage comes after no more reorderings than its assigned number.
proof fn counting_reorderings(work: Scheduling, layouts: [Mapping], number: Int) {
  require work.is_done(), 0 <= number < work.planned.size
  require layouts.size == work.planned.size, layouts[0] == work.planned[0].layout
  claim reorderings(work.staging.layout, layouts[..number + 1])
    <= work.stage_at(work.planned[number].start)
  decreases number

  the_stages_agree(work, max(number - 1, 0))
  if number > 0 { counting_reorderings(work, layouts, number - 1) }
}

proof fn no_plan_is_shorter(work: Scheduling, planned: [Stage]) {
  require work.is_done(), runs_in_order(planned, work.staging.operations, work.staging.low_count)

  spec ours = work.scheduled.map(stage => stage.layout)
  spec theirs = planned.map(stage => stage.layout)
  claim reorderings(work.staging.layout, ours) <= reorderings(work.staging.layout, theirs)

  if ours.size > 0 {
    counting_reorderings(work, ours, ours.size - 1)
    keeping_up_with_a_plan(work.staging, planned, theirs, planned.size)
  }
}

proof fn the_schedule_keeps_the_rules(work: Scheduling) {
  require work.is_done()

  spec first = work.staging.layout
  spec operations = work.staging.operations
  spec low_count = work.staging.low_count
  claim run_order(work.scheduled) == work.order
  claim keeps_tied_in_order(work.order, operations) by { the_order_keeps_ties(work) }
  claim every number, stage in work.scheduled { stage.can_run(operations, low_count) } by {
    a_stage_can_run(work, number)
  }

  claim moves_as_a_plan_would(first, work.scheduled, operations, low_count) by {
    prove work.targets == targets_in(work.order, operations)
    prove every number, stage in work.scheduled {
      start = run_order(work.scheduled[..number]).size
      stage.may_follow(work.layout_before(number), start, work.targets, low_count)
    }
  }

  claim no_plan_is_better(first, work.scheduled, operations, low_count) by {
    prove every planned: List<Stage> {
      if runs_in_order(planned, operations, low_count) {
        reorderings(first, work.scheduled.map(stage => stage.layout))
          <= reorderings(first, planned.map(stage => stage.layout))
      }
    } by {
      no_plan_is_shorter(work, planned)
    }
  }

  the_stages_make_up_the_order(work, work.planned.size)
}
