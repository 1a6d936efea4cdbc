// Lemmas about gates, which go before both of a register's mappings.

part of indexbits

proof fn a_swap_exchanges_bits(count: BitCount, a: Bit, b: Bit) {
  require a < count, b < count

  spec gate = Mapping.identity(count).then_swap(a, b)

  claim every index in 0..1 << count {
    gate.destination(index) == with_bits_exchanged(index, a, b)
  } by {
    bits_below(index, count)
    same_bits(gate.destination(index), with_bits_exchanged(index, a, b))
  }
}

proof fn a_flip_inverts_a_bit(count: BitCount, bit: Bit) {
  require bit < count

  spec gate = Mapping.identity(count).then_flip(bit)

  claim every index in 0..1 << count { gate.destination(index) == index ^ (1 << bit) } by {
    bits_below(index, count)
    same_bits(gate.destination(index), index ^ (1 << bit))
  }
}

// What's left to do between two mappings doesn't depend on what comes before them both.
proof fn a_gate_keeps_the_rest(gate: Mapping, done: Mapping, goal: Mapping) {
  require gate.bit_count() == done.bit_count(), done.bit_count() == goal.bit_count()
  claim gate.then(done).inverse().then(gate.then(goal)) == done.inverse().then(goal)

  before = done.inverse().then(goal)
  after = gate.then(done).inverse().then(gate.then(goal))
  equal_by_bits(after, before)
}
