// Schedules operations out of order, and leaves their controls where they are.

part of indexbits

// An operation's targets have to be low, and its controls may be anywhere. A diagonal gate has only
// controls. Nothing moves past a barrier, such as a measurement.
pub data Operation { targets: List<Int> = [], controls: List<Int> = [], is_barrier: Bool = false }

// The numbers of some operations, ascending, and a layout in which all of their targets are low.
pub data ScheduledStage { operations: List<Int>, layout: Mapping }

// Divides operations into stages, as `plan` does, but lets one run ahead of those that it isn't
// tied to. `layout` says where the qubits are now, and the positions below `low_count` are the low
// ones.
pub fn schedule(layout: Mapping, operations: [Operation], low_count: Size) -> List<ScheduledStage>
    fails Error {
  for number, operation in operations { layout.check_operation(operation, number, low_count) }

  stage_numbers = assign_stages(layout, operations, low_count)
  var order = List.filled_by(operations.size, number => number)
  order.sort_by_int(number => stage_numbers[number])

  // A stage begins with an operation that didn't fit in the one before. So a plan of the targets in
  // this order has the same stages, and it chooses their layouts.
  stages = plan(layout, order.map(number => operations[number].targets), low_count)
  stages.map(stage => ScheduledStage {
    operations: order[stage.start..stage.end],
    layout: stage.layout,
  })
}

fn Mapping.check_operation(self, operation: Operation, number: Int, low_count: Size) fails Error {
  claim succeeds == can_schedule(self, operation, low_count)

  for qubit in operation.targets { @check_bit(qubit) }
  for qubit in operation.controls { @check_bit(qubit) }
  proof counting_qubits(operation.targets)
  if qubit_mask(operation.targets).count_ones() > low_count { fail :too_many_qubits(number) }
}

// The claims above are written in these terms, which are never compiled.

pub spec fn can_schedule(layout: Mapping, operation: Operation, low_count: Int) -> Bool {
  are_below(operation.targets, layout.bit_count())
    and are_below(operation.controls, layout.bit_count())
    and qubit_set(operation.targets).size() <= low_count
}

pub spec fn are_below(numbers: [Int], count: Int) -> Bool {
  every number in numbers { 0 <= number < count }
}

// Two operations have to keep their order. Sharing only controls doesn't tie them.
pub spec fn are_tied(a: Operation, b: Operation) -> Bool {
  a.is_barrier
    or b.is_barrier
    or (any qubit in b.targets { a.targets.has(qubit) or a.controls.has(qubit) })
    or any qubit in b.controls { a.targets.has(qubit) }
}
