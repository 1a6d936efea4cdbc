// Lemmas for parity.stet.

part of indexbits

proof fn parity_is_linear(a: Bits, b: Bits, mask: Bits) {
  claim parity(a ^ b, mask) == (parity(a, mask) != parity(b, mask))
  claim parity(mask, a ^ b) == (parity(mask, a) != parity(mask, b))

  counts_of_ones(a & mask, b & mask)
}

proof fn counts_of_ones(a: Bits, b: Bits) {
  claim ((a ^ b).count_ones() % 2 == 1) == ((a.count_ones() % 2 == 1) != (b.count_ones() % 2 == 1))
}

proof fn parity_ignores_other_bits(index: Bits, mask: Bits, others: Bits) {
  require mask & others == 0
  claim parity(index & ~others, mask) == parity(index, mask)
}

proof fn parity_of_one_bit(bits: Bits, bit: Int) {
  require 0 <= bit < max_bits + max_held_bits
  claim parity(bits, 1 << bit) == is_one(bits, bit) and parity(1 << bit, bits) == is_one(bits, bit)
}

// The bits that are inverted by a choice of the steps, which has a bit for each.
spec fn chosen(steps: [Bits], choice: Bits) -> Bits {
  last = steps.last() else return 0
  chosen(steps[..steps.size - 1], choice) ^ if is_one(choice, steps.size - 1) { last } else { 0 }
}

// The number of choices of the steps that invert just these bits.
spec fn ways(steps: [Bits], bits: Bits) -> Int {
  claim result >= Int(bits == 0)

  last = steps.last() else return Int(bits == 0)
  ways(steps[..steps.size - 1], bits) + ways(steps[..steps.size - 1], bits ^ last)
}

// The same, for the choices from `start` on.
spec fn ways_from(steps: [Bits], start: Int, bits: Bits) -> Int {
  require steps.size <= max_bits
  claim result >= 0
  claim if start <= 0 { result == ways(steps, bits) }
  claim if start >= 1 << steps.size { result == 0 }

  last = steps.last() else return Int(start <= 0 and bits == 0)
  others = steps[..steps.size - 1]
  ways_from(others, start, bits) + ways_from(others, start - (1 << others.size), bits ^ last)
}

proof fn choosing_none(steps: [Bits]) { claim chosen(steps, 0) == 0 }

proof fn choosing_is_linear(steps: [Bits], a: Bits, b: Bits) {
  claim chosen(steps, a ^ b) == chosen(steps, a) ^ chosen(steps, b)

  if steps.last() is some(last) {
    others = steps[..steps.size - 1]
    choosing_is_linear(others, a, b)
    prove is_one(a ^ b, others.size) == (is_one(a, others.size) != is_one(b, others.size))
    inverting_in_any_order(chosen(others, a), chosen(others, b), last)
  }
}

proof fn choosing_early_steps(steps: [Bits], count: Size, choice: Bits) {
  require count <= steps.size, every at in count..steps.size { not is_one(choice, at) }
  claim chosen(steps, choice) == chosen(steps[..count], choice)

  if steps.size > count { choosing_early_steps(steps[..steps.size - 1], count, choice) }
}

proof fn choosing_alike(steps: [Bits], a: Bits, b: Bits) {
  require every at in 0..steps.size { is_one(a, at) == is_one(b, at) }
  claim chosen(steps, a) == chosen(steps, b)
}

proof fn each_choice_is_one_way(steps: [Bits], choice: Bits) {
  require steps.size <= max_bits, choice < 1 << steps.size
  claim every bits: Bits {
    ways_from(steps, choice, bits)
      == ways_from(steps, choice + 1, bits) + Int(chosen(steps, choice) == bits)
  }

  decreases steps.size

  if steps.size > 0 {
    others = steps[..steps.size - 1]
    prove is_one(choice, others.size) == (choice >= 1 << others.size)
    if choice < 1 << others.size {
      each_choice_is_one_way(others, choice)
    } else {
      each_choice_is_one_way(others, choice - (1 << others.size))
      choosing_alike(others, choice, choice - (1 << others.size))
    }
  }
}

// With a step for each of a mask's bits, there's one way to each choice of them.
proof fn steps_of_one_bit(steps: [Bits], bits: [Bit], mask: Bits) {
  require are_bits_of(bits, mask), steps.size == bits.size
  require every at, bit in bits { steps[at] == 1 << bit }
  claim every index: Bits { ways(steps, index) == Int(index & mask == index) }
  decreases bits.size

  if bits.last() is some(last) {
    rest = mask ^ (1 << last)
    steps_of_one_bit(steps[..bits.size - 1], bits[..bits.size - 1], rest)
    prove every index: Bits { ways(steps, index) == Int(index & mask == index) } by {
      other = index ^ (1 << last)
      prove Int(index & mask == index) == Int(index & rest == index) + Int(other & rest == other)
    }
  } else {
    same_bits(mask, 0)
  }
}

proof fn even_steps_keep_parity(indexes: IndexSet, mask: Bits) {
  require every step in indexes.steps { not parity(step, mask) }
  claim every index: Bits {
    indexes.times(index) == 0 or parity(index, mask) == parity(indexes.first, mask)
  } by {
    even_steps_make_even_bits(indexes.steps, mask, index ^ indexes.first)
    parity_is_linear(index, indexes.first, mask)
  }
}

proof fn even_steps_make_even_bits(steps: [Bits], mask: Bits, bits: Bits) {
  require every step in steps { not parity(step, mask) }
  claim ways(steps, bits) == 0 or not parity(bits, mask)

  if steps.last() is some(last) {
    even_steps_make_even_bits(steps[..steps.size - 1], mask, bits)
    even_steps_make_even_bits(steps[..steps.size - 1], mask, bits ^ last)
    parity_is_linear(bits, last, mask)
  }
}

proof fn a_step_keeps_the_ways(steps: [Bits], at: Size, bits: Bits) {
  require at < steps.size
  claim ways(steps, bits ^ steps[at]) == ways(steps, bits)

  if at < steps.size - 1 {
    a_step_keeps_the_ways(steps[..steps.size - 1], at, bits)
    a_step_keeps_the_ways(steps[..steps.size - 1], at, bits ^ steps[steps.size - 1])
  }
}

// Taking out the last odd step, and adding it to the other odd ones, leaves just the even results.
proof fn evening_the_steps(steps: [Bits], evened: [Bits], at: Size, mask: Bits, bits: Bits) {
  require at < steps.size, evened.size == steps.size - 1, parity(steps[at], mask)
  require every k in 0..at {
    evened[k] == if parity(steps[k], mask) { steps[k] ^ steps[at] } else { steps[k] }
  }

  require every k in at..evened.size { evened[k] == steps[k + 1] and not parity(evened[k], mask) }
  claim ways(evened, bits) == if parity(bits, mask) { 0 } else { ways(steps, bits) }

  if at == evened.size {
    adding_an_odd_step(steps[..at], evened, steps[at], mask, bits)
  } else {
    last = evened[evened.size - 1]
    evening_the_steps(steps[..evened.size], evened[..evened.size - 1], at, mask, bits)
    evening_the_steps(steps[..evened.size], evened[..evened.size - 1], at, mask, bits ^ last)
    parity_is_linear(bits, last, mask)
  }
}

proof fn adding_an_odd_step(steps: [Bits], evened: [Bits], odd: Bits, mask: Bits, bits: Bits) {
  require evened.size == steps.size, parity(odd, mask)
  require every k, step in steps {
    evened[k] == if parity(step, mask) { step ^ odd } else { step }
  }

  claim ways(evened, bits)
    == if parity(bits, mask) { 0 } else { ways(steps, bits) + ways(steps, bits ^ odd) }

  if steps.last() is some(last) {
    count = steps.size - 1
    adding_an_odd_step(steps[..count], evened[..count], odd, mask, bits)
    adding_an_odd_step(steps[..count], evened[..count], odd, mask, bits ^ evened[count])
    parity_is_linear(last, odd, mask)
    parity_is_linear(bits, evened[count], mask)
    prove bits ^ (last ^ odd) == (bits ^ odd) ^ last and (bits ^ (last ^ odd)) ^ odd == bits ^ last
    prove (bits ^ last) ^ odd == (bits ^ odd) ^ last
  }
}

// The lowest bit of `rest` joins those of a mask that are already done.
proof fn moving_one_more_bit(mapping: Mapping, sources: Bits, mask: Bits, rest: Bits) {
  require rest != 0, rest & mask == rest, mask < 1 << mapping.bit_count()
  require mapping.moves_bits(sources, mask ^ rest)
  claim rest.trailing_zeros() < mapping.bit_count()
    and mapping.moves_bits(
      sources ^ (1 << mapping.bit_at(rest.trailing_zeros())),
      mask ^ (rest & (rest - 1)),
    )

  prove mask ^ (rest & (rest - 1)) == (mask ^ rest) ^ (1 << rest.trailing_zeros())

  inverting_a_moved_bit(mapping, sources, mask ^ rest, rest.trailing_zeros())
}

proof fn inverting_a_moved_bit(mapping: Mapping, sources: Bits, targets: Bits, position: Size) {
  require mapping.moves_bits(sources, targets), position < mapping.bit_count()
  claim mapping.moves_bits(sources ^ (1 << mapping.bit_at(position)), targets ^ (1 << position))
}

// Moving bits doesn't change how many are set, though flipping them may.
proof fn parity_of_image(mapping: Mapping, sources: Bits, targets: Bits, index: Bits) {
  require mapping.moves_bits(sources, targets)
  claim parity(mapping.image(index), targets)
    == (parity(index, sources) != parity(mapping.image(0), targets))
  decreases targets

  if targets == 0 {
    bits_below(sources, mapping.bit_count())
  } else {
    position = targets.trailing_zeros()
    bit = mapping.bit_at(position)
    inverting_a_moved_bit(mapping, sources, targets, position)
    parity_of_image(mapping, sources ^ (1 << bit), targets ^ (1 << position), index)
    parity_with_one_more_bit(index, sources, bit)
    parity_with_one_more_bit(mapping.image(index), targets, position)
    parity_with_one_more_bit(mapping.image(0), targets, position)
    bits_of_image(mapping, index)
    bits_of_image(mapping, 0)
  }
}

proof fn parity_with_one_more_bit(index: Bits, mask: Bits, bit: BitCount) {
  claim parity(index, mask ^ (1 << bit)) == (parity(index, mask) != is_one(index, bit))

  parity_is_linear(mask, 1 << bit, index)
  parity_of_one_bit(index, bit)
}

proof fn even_changers_keep_parity(
  mapping: Mapping,
  indexes: IndexSet,
  mask: Bits,
  changers: Bits,
) {
  require mapping.moves_bits(changers ^ mask, mask)
  require every step in indexes.steps { not parity(step, changers) }
  require parity(mapping.image(indexes.first), mask) == parity(indexes.first, mask)
  claim mapping.never_changes(indexes, mask)

  even_steps_keep_parity(indexes, changers)
  prove every index: Bits {
    (parity(mapping.image(index), mask) != parity(index, mask))
      == (parity(index, changers) != parity(mapping.image(0), mask))
  } by {
    parity_of_image(mapping, changers ^ mask, mask, index)
    parity_is_linear(changers, mask, index)
  }
}
