// Chooses which qubits to bring low for a list of operations, and when.

part of indexbits

// The operations from `start` up to `end`, and a layout in which all of their qubits are low.
pub data Stage { start: Int, end: Int, layout: Mapping }

// Divides operations into as few stages as it can. Each operation is the list of qubits that it
// uses, `layout` says where the qubits are now, and the positions below `low_count` are the low
// ones.
//
// Nothing moves until an operation needs it. Then a stage brings in the qubits for as many
// operations as fit, since they all come for the price of one pass.
pub fn plan(layout: Mapping, operations: [List<Int>], low_count: Size) -> List<Stage> fails Error {
  claim succeeds == every qubits in operations { can_plan(qubits, layout.bit_count(), low_count) }
  claim if succeeds { cover(result, operations.size) }
  claim if succeeds {
    every number, stage in result {
      before = if number == 0 { layout } else { result[number - 1].layout }
      may_follow(before, stage, operations, low_count)
    }
  }

  claim never panics
  claim terminates

  all_uses = Uses.of(operations, layout.bit_count(), low_count)
  var stages = List<Stage>(), current = copy layout, start = 0
  var next_uses: List<Size> = List.filled_by(layout.bit_count(), qubit => all_uses.next(qubit, 0))
  while start < operations.size {
    invariant current == if stages.is_empty() { layout } else { stages[stages.size - 1].layout }

    // The table of next uses is up to date.
    invariant every qubit, at in next_uses {
      all_uses.is_first(qubit, start, at) and at == next_use(operations, qubit, start)
    }

    // Every stage so far keeps the rules.
    invariant every number, stage in stages {
      before = if number == 0 { layout } else { stages[number - 1].layout }
      may_follow(before, stage, operations, low_count)
    }

    decreases operations.size - start

    end = current.start_stage(operations, next_uses, start, low_count)
    stages.push(Stage { start, end, layout: current })
    all_uses.advance(edit next_uses, end, current, low_count, proof_only(start))
    prove every qubit, at in next_uses { at == next_use(operations, qubit, end) } by {
      first_use_is_next(all_uses, operations, qubit, end, at)
    }

    start = end
  }

  stages
}

// Changes the layout to that of the stage that begins with operation `start`, and returns its end.
inline fn Mapping.start_stage(
  edit self,
  operations: [List<Int>],
  next_uses: [Size],
  start: Int,
  low_count: Size,
) -> Int {
  require next_uses.size == @bit_count()
  proved require 0 <= start < operations.size
    and can_plan(operations[start], next_uses.size, low_count)
  proved require every qubits in operations { are_below(qubits, next_uses.size) }
  proved require every qubit, at in next_uses { at == next_use(operations, qubit, start) }
  claim start < result <= operations.size and @bit_count() == next_uses.size
  claim every qubit, at in next_uses { is_low(self, qubit, low_count) or result <= at }
  claim may_follow(old self, Stage { start, end: result, layout: self }, operations, low_count)

  if @first_miss(next_uses, low_count, operations.size) == start {
    proof an_operation_fits(operations[start], next_uses, start, low_count)
    self = @bring_low(next_uses, low_count)
  }

  end = @first_miss(next_uses, low_count, operations.size)
  prove low_count >= @bit_count() or end <= next_uses[@bit_at(low_count)] <= operations.size
  end
}

// Brings each qubit's next use up to date, at the end of a stage that had this layout.
fn Uses.advance(
  self,
  edit next_uses: [Size],
  end: Size,
  layout: Mapping,
  low_count: Size,
  start: ProofOnly<Int>,
) {
  require next_uses.size == @qubit_count,
    layout.bit_count() == @qubit_count,
    end <= @operation_count
  proved require start <= end and every qubit, at in next_uses {
    @is_first(qubit, start, at)
      and at <= @operation_count
      and (is_low(layout, qubit, low_count) or end <= at)
  }

  claim every qubit, at in next_uses { @is_first(qubit, end, at) }
  claim never panics

  // Only the low qubits can have been used, and the search for each never goes back.
  for low in 0..min(low_count, layout.bit_count()) {
    invariant every other, at in next_uses {
      if layout.position_of(other) < low {
        @is_first(other, end, at)
      } else {
        at == (old next_uses)[other]
      }
    }

    qubit = layout.bit_at(low)
    next_uses[qubit] = @next(qubit, max(next_uses[qubit], end))
  }
}

// Returns the next operation that uses a high qubit, or the number of operations.
fn Mapping.first_miss(self, next_uses: [Size], low_count: Size, operation_count: Size) -> Int {
  require next_uses.size == @bit_count()
  claim 0 <= result <= operation_count
  claim result == operation_count
    or any qubit, at in next_uses { at == result and not is_low(self, qubit, low_count) }
  claim every qubit, at in next_uses { is_low(self, qubit, low_count) or result <= at }

  var first = Int(operation_count)
  for high in low_count..@bit_count() { first = min(first, next_uses[@bit_at(high)]) }
  first
}

// Swaps in the qubits of the longest run of operations that the low positions can hold.
simd fn Mapping.bring_low(self, next_uses: [Size], low_count: Size) -> Mapping {
  require next_uses.size == @bit_count()
  claim result.bit_count() == @bit_count()
  claim are_furthest_out(self, result, next_uses, low_count)
  claim only_trades_places(self, result, low_count)
  claim every qubit, at in next_uses {
    if fits(next_uses, at, low_count) { is_low(result, qubit, low_count) }
  }

  claim every qubit, at in next_uses {
    if is_low(result, qubit, low_count) and not is_low(self, qubit, low_count) {
      fits(next_uses, at, low_count)
    }
  }

  var layout = copy self
  for high in low_count..@bit_count() {
    invariant every position in high..@bit_count() { layout.bit_at(position) == @bit_at(position) }

    // Each swap keeps the rule, since it displaces the furthest of those that are still low.
    invariant are_furthest_out(self, layout, next_uses, low_count)
    invariant only_trades_places(self, layout, low_count)
    invariant every position in low_count..high {
      not fits(next_uses, next_uses[layout.bit_at(position)], low_count)
    }

    invariant every low in 0..min(low_count, @bit_count()) {
      layout.bit_at(low) == @bit_at(low)
        or fits(next_uses, next_uses[layout.bit_at(low)], low_count)
    }

    // A qubit is in that run if it fits, along with all that are needed as soon.
    needed = next_uses[layout.bit_at(high)]
    if next_uses.count(at => at <= needed) <= low_count {
      proof some_low_qubit_can_leave(layout, next_uses, high, low_count)
      layout = layout.then_swap(layout.furthest_low(next_uses, low_count), high)
    }
  }

  layout
}

// Returns the low position whose qubit's next use is furthest away. A tie goes to the highest
// position, since a pass has longer rows if the lowest bits stay put.
fn Mapping.furthest_low(self, next_uses: [Size], low_count: Size) -> Int {
  require next_uses.size == @bit_count(), 0 < low_count <= @bit_count()
  claim 0 <= result < low_count
  claim every low in 0..low_count { next_uses[@bit_at(low)] <= next_uses[@bit_at(result)] }

  // Each is ranked by one number, so that choosing takes no branch.
  var best = 0
  for low in 0..low_count {
    invariant if low == 0 {
      best == 0
    } else {
      0 <= best % 64 < low and best / 64 == next_uses[@bit_at(best % 64)]
    }

    best = max(best, next_uses[@bit_at(low)] * 64 + low)
  }

  best % 64
}

// The claims above are written in these terms, which are never compiled.

// An operation's qubits exist, and the low positions can hold them.
pub spec fn can_plan(qubits: [Int], qubit_count: Int, low_count: Int) -> Bool {
  are_below(qubits, qubit_count) and qubit_set(qubits).size() <= low_count
}

pub spec fn are_below(numbers: [Int], count: Int) -> Bool {
  every number in numbers { 0 <= number < count }
}

// The number of the first operation from `start` on that uses a qubit. If none does, it's past them
// all.
pub spec fn next_use(operations: [List<Int>], qubit: Int, start: Int) -> Int {
  claim min(start, operations.size) <= result <= operations.size
  claim every at in max(start, 0)..result { start < 0 or not operations[at].has(qubit) }
  claim result == operations.size or (result >= 0 and operations[result].has(qubit))
  decreases operations.size - start

  if not (0 <= start < operations.size) { return operations.size }
  if operations[start].has(qubit) { start } else { next_use(operations, qubit, start + 1) }
}

// The stages take the first `count` operations once each, in order.
pub spec fn cover(stages: [Stage], count: Int) -> Bool {
  (every number, stage in stages {
    stage.start < stage.end and stage.start == if number == 0 { 0 } else { stages[number - 1].end }
  }) and count == if stages.size == 0 { 0 } else { stages[stages.size - 1].end }
}

pub spec fn is_low(layout: Mapping, qubit: Int, low_count: Int) -> Bool {
  0 <= qubit < layout.bit_count() and layout.position_of(qubit) < low_count
}

pub spec fn are_low(layout: Mapping, qubits: [Int], low_count: Int) -> Bool {
  every qubit in qubits { is_low(layout, qubit, low_count) }
}

// The rules for a stage, given the layout before it.
pub spec fn may_follow(
  before: Mapping,
  stage: Stage,
  operations: [List<Int>],
  low_count: Int,
) -> Bool {
  opaque

  is_ready(stage, operations, low_count)
    and displaces_furthest(before, stage, operations, low_count)
    and only_trades_places(before, stage.layout, low_count)
    and moves_only_for_need(before, stage, operations, low_count)
    and takes_all_that_fit(before, stage, operations, low_count)
}

// All of a stage's qubits are low.
pub spec fn is_ready(stage: Stage, operations: [List<Int>], low_count: Int) -> Bool {
  every at, qubits in operations {
    if stage.start <= at < stage.end { are_low(stage.layout, qubits, low_count) }
  }
}

// No qubit that stays low is next used later than one that the stage displaces.
pub spec fn displaces_furthest(
  before: Mapping,
  stage: Stage,
  operations: [List<Int>],
  low_count: Int,
) -> Bool {
  every displaced in 0..max_bits {
    every kept in 0..max_bits {
      if is_low(before, displaced, low_count)
          and not is_low(stage.layout, displaced, low_count)
          and is_low(before, kept, low_count)
          and is_low(stage.layout, kept, low_count) {
        next_use(operations, displaced, stage.start) >= next_use(operations, kept, stage.start)
      }
    }
  }
}

// The same rule, for a table of each qubit's next use.
spec fn are_furthest_out(
  before: Mapping,
  after: Mapping,
  next_uses: [Size],
  low_count: Int,
) -> Bool {
  every displaced, displaced_use in next_uses {
    every kept, kept_use in next_uses {
      if is_low(before, displaced, low_count)
          and not is_low(after, displaced, low_count)
          and is_low(before, kept, low_count)
          and is_low(after, kept, low_count) {
        displaced_use >= kept_use
      }
    }
  }
}

// Nothing is flipped, and the only moves are of a low qubit and a high one to each other's
// position.
pub spec fn only_trades_places(before: Mapping, after: Mapping, low_count: Int) -> Bool {
  after.bit_count() == before.bit_count() and every qubit in 0..before.bit_count() {
    (was, now) = (before.position_of(qubit), after.position_of(qubit))
    after.is_flipped(qubit) == before.is_flipped(qubit)
      and (now == was
        or ((was < low_count) != (now < low_count) and after.bit_at(was) == before.bit_at(now)))
  }
}

// Nothing moves unless the stage's first operation has a qubit that's high, and each qubit that's
// brought low is used in the stage.
pub spec fn moves_only_for_need(
  before: Mapping,
  stage: Stage,
  operations: [List<Int>],
  low_count: Int,
) -> Bool {
  (stage.layout == before or any qubit in 0..before.bit_count() {
    not is_low(before, qubit, low_count) and next_use(operations, qubit, stage.start) == stage.start
  })
    and every qubit in 0..before.bit_count() {
      if is_low(stage.layout, qubit, low_count) and not is_low(before, qubit, low_count) {
        next_use(operations, qubit, stage.start) < stage.end
      }
    }
}

// A stage only ends at an operation with a qubit that's high. If the stage moved anything, the low
// positions couldn't hold that operation's qubits along with its own.
pub spec fn takes_all_that_fit(
  before: Mapping,
  stage: Stage,
  operations: [List<Int>],
  low_count: Int,
) -> Bool {
  next = operations.get(stage.end) else return true
  not are_low(stage.layout, next, low_count)
    and (stage.layout == before
      or count_used(operations, stage.start, stage.end, before.bit_count()) > low_count)
}

// The number of qubits that are used by the operations from `start` to `last`, inclusive.
pub spec fn count_used(operations: [List<Int>], start: Int, last: Int, qubit_count: Int) -> Int {
  range_list(0, qubit_count).count(qubit => next_use(operations, qubit, start) <= last)
}

// The low positions can hold all of the qubits that are next used by operation `last`, or sooner.
spec fn fits(next_uses: [Size], last: Int, low_count: Int) -> Bool {
  next_uses.count(at => at <= last) <= low_count
}
