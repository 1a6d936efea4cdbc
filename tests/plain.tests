// Slow, obvious versions of `plan` and `schedule`, which the tests compare the package with.
import indexbits { Error, Mapping, Operation, ScheduledStage, Stage }

// Plans by searching the operations again for each stage.
pub fn plan(first: Mapping, operations: [List<Int>], low_count: Size) -> List<Stage> {
  for number, qubits in operations {
    for qubit in qubits {
      if not (0 <= qubit < first.bit_count()) { fail Error.no_such_bit(qubit) }
    }

    if Set.of(qubits).size > low_count { fail Error.too_many_qubits(number) }
  }

  var stages = List<Stage>(), layout = first
  for at, qubits in operations {
    is_missed = qubits.any(qubit => layout.position_of(qubit) >= low_count)
    if is_missed { layout = bring_low(layout, operations[at..], low_count) }
    if is_missed or at == 0 { stages.push(Stage { start: at, end: at, layout }) }
    stages[stages.size - 1].end = at + 1
  }

  stages
}

fn bring_low(before: Mapping, operations: [List<Int>], low_count: Size) -> Mapping {
  next_uses = List.filled_by(before.bit_count(), qubit => {
    operations.find_where(qubits => qubits.has(qubit)) else operations.size
  })

  end = next_uses.sorted()[low_count]
  lows = List.filled_by(low_count, low => low)
  var layout = before
  for high in low_count..layout.bit_count() {
    if next_uses[layout.bit_at(high)] >= end { continue }
    furthest = lows.max_by(low => (next_uses[layout.bit_at(low)], low)) else panic("none is low")
    layout = layout.then_swap(furthest, high)
  }

  layout
}

pub fn are_tied(a: Operation, b: Operation) -> Bool {
  a.is_barrier
    or b.is_barrier
    or a.targets.any(qubit => b.targets.has(qubit) or b.controls.has(qubit))
    or b.targets.any(qubit => a.controls.has(qubit))
}

// Schedules operations that can all be run, by going through the remaining ones for each stage.
pub fn schedule(first: Mapping, operations: [Operation], low_count: Size) -> List<ScheduledStage> {
  groups = fill_stages(first, operations, low_count)
  var stages = List<ScheduledStage>(), layout = first
  for at, numbers in groups {
    upcoming = groups[at..].flatten()
    next_uses = List.filled_by(first.bit_count(), qubit => {
      upcoming.find_where(number => operations[number].targets.has(qubit)) else upcoming.size
    })

    for high in low_count..first.bit_count() {
      if not numbers.any(number => operations[number].targets.has(layout.bit_at(high))) { continue }
      lows = List.filled_by(low_count, low => low)
      furthest = lows.max_by(low => (next_uses[layout.bit_at(low)], low)) else panic("none is low")
      layout = layout.then_swap(furthest, high)
    }

    stages.push(ScheduledStage { operations: numbers, layout })
  }

  stages
}

fn fill_stages(first: Mapping, operations: [Operation], low_count: Size) -> List<List<Int>> {
  var groups = List<List<Int>>(), remaining = List.filled_by(operations.size, number => number)
  var is_first = true
  while not remaining.is_empty() {
    var taken = List<Int>(), left = List<Int>(), targets = Set<Int>()
    for number in remaining {
      operation = operations[number]
      fits = if is_first {
        operation.targets.all(qubit => first.position_of(qubit) < low_count)
      } else {
        targets.union(Set.of(operation.targets)).size <= low_count
      }

      if fits and not left.any(earlier => are_tied(operations[earlier], operation)) {
        taken.push(number)
        targets.extend(operation.targets)
      } else {
        left.push(number)
      }
    }

    if not taken.is_empty() { groups.push(taken) }
    (remaining, is_first) = (left, false)
  }

  groups
}
