// Lemmas for planner.stet.

part of indexbits

// The table gives the same answer as searching the operations.
proof fn first_use_is_next(
  all_uses: Uses,
  operations: [List<Int>],
  qubit: Int,
  start: Int,
  at: Int,
) {
  require all_uses.describes(operations), 0 <= qubit < all_uses.qubit_count
  require 0 <= start, all_uses.is_first(qubit, start, at)
  claim at == next_use(operations, qubit, start)
  decreases at - start

  if start < at {
    first_use_is_next(all_uses, operations, qubit, start + 1, at)
  }
}

proof fn a_shorter_run_fits(next_uses: [Size], sooner: Int, later: Int, low_count: Int) {
  about fits(next_uses, sooner, low_count), fits(next_uses, later, low_count)
  claim if sooner <= later and fits(next_uses, later, low_count) {
    fits(next_uses, sooner, low_count)
  }
}

// The qubits that are needed now are all in one operation, which was accepted.
proof fn an_operation_fits(qubits: [Int], next_uses: [Size], now: Int, low_count: Int) {
  require every qubit, at in next_uses { at > now or qubits.has(qubit) }
  require qubit_set(qubits).size() <= low_count, next_uses.size <= max_bits
  claim fits(next_uses, now, low_count)

  pigeonhole(needed_by(next_uses, now), qubit => qubit, qubit_set(qubits).keys())
}

// If a high qubit's run fits, then that of the furthest low one doesn't. Or else the longer of the
// two would have every low qubit, and the high one too.
proof fn some_low_qubit_can_leave(layout: Mapping, next_uses: [Size], high: Int, low_count: Size) {
  require next_uses.size == layout.bit_count(), low_count <= high < layout.bit_count()
  require fits(next_uses, next_uses[layout.bit_at(high)], low_count)
  claim low_count > 0
  claim not fits(
    next_uses,
    next_uses[layout.bit_at(layout.furthest_low(next_uses, low_count))],
    low_count,
  )

  furthest = layout.bit_at(layout.furthest_low(next_uses, low_count))
  last = max(next_uses[furthest], next_uses[layout.bit_at(high)])
  qubits = layout.sources[..low_count] + [layout.sources[high]]
  pigeonhole(qubits, qubit => Int(qubit), needed_by(next_uses, last))
}

// The qubits that are next used by operation `last`, or sooner.
spec fn needed_by(next_uses: [Size], last: Int) -> [Int] {
  claim result.size == next_uses.count(at => at <= last)
  claim every qubit in result { 0 <= qubit < next_uses.size and next_uses[qubit] <= last }
  claim every qubit, at in next_uses { at > last or result.has(qubit) }
  claim result.all_distinct(qubit => qubit)

  next = next_uses.last() else return []
  earlier = needed_by(next_uses[..next_uses.size - 1], last)
  if next <= last { earlier + [next_uses.size - 1] } else { earlier }
}
