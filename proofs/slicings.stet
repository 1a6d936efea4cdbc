// Where a job's slices are in the array, and what halving, shuffling and dealing them does to that.

part of indexbits

// Slices of 2^bits items. Slice 0 starts at `first`, and each bit of a slice's number inverts the
// bits of one step.
spec data Slicing { first: Bits, steps: List<Bits>, bits: BitCount, held: Bits }

spec fn Job.slicing(self) -> Slicing {
  Slicing { first: @first_start, steps: @start_steps, bits: @slice_bits, held: @held }
}

spec fn Job.halves(self, division: Division) -> Slicing {
  Slicing { ..@slicing().halved(), steps: division.start_steps }
}

spec fn whole_slicing(bit_count: BitCount) -> Slicing {
  Slicing { first: 0, steps: unused_steps, bits: bit_count, held: unused_bits }
}

spec fn Slicing.count(self) -> Int {
  if @steps.size == max_held_bits { slice_count } else { 2 * slice_count }
}

// The bits that vary within a slice.
spec fn Slicing.within(self) -> Bits { (1 << @bits) - 1 }

spec fn Slicing.start(self, number: Bits) -> Bits {
  opaque

  @first ^ chosen(@steps, number)
}

spec fn Slicing.holds(self, index: Bits) -> Bool {
  opaque

  any number in 0..@count() { @start(number) == index & ~@within() }
}

// The slices are aligned and apart, and no parity of the held bits is the same for them all.
spec fn Slicing.is_tidy(self) -> Bool {
  opaque

  (@first | @held) & @within() == 0
    and (every step in @steps { step & @within() == 0 })
    and @are_apart()
    and every mask: Bits { not is_nonempty_subset(mask, @held) or @varies_in(mask) }
}

spec fn Slicing.are_apart(self) -> Bool {
  every a in 0..@count() {
    every b in 0..@count() { a == b or @start(a) != @start(b) }
  }
}

spec fn Slicing.varies_in(self, mask: Bits) -> Bool {
  opaque

  any step in @steps { parity(step, mask) }
}

// The low halves of the slices, and then the high ones.
spec fn Slicing.halved(self) -> Slicing {
  middle = Bits((1 << @bits) / 2)
  Slicing { first: @first, steps: @steps + [middle], bits: max(@bits - 1, 0), held: @held | middle }
}

// The first 32 halves, or the last 32.
spec fn Slicing.part(self, mask: Bits, number: Int) -> Slicing {
  require @steps.size == max_held_bits + 1

  Slicing {
    first: if number == 0 { @first } else { @first ^ @steps[max_held_bits] },
    steps: @steps[..max_held_bits],
    bits: @bits,
    held: @held & ~(1 << min(mask.trailing_zeros(), 62)),
  }
}

// The number that a half had before it was shuffled.
spec fn Division.unshuffled(self, number: Int) -> Int {
  claim if 0 <= number < 64 { 0 <= result < 64 }

  unshuffled_if(@first_step_crosses(), number)
}

spec fn unshuffled_if(crosses: Bool, number: Int) -> Int {
  match number / 16 {
    0 => 2 * number
    1 => 2 * (number - 16) + if crosses { 33 } else { 1 }
    2 => 2 * (number - 32) + if crosses { 1 } else { 32 }
    else => 2 * (number - 48) + if crosses { 32 } else { 33 }
  }
}

spec fn Division.after_shuffle(self, number: Int) -> Int {
  claim if 0 <= number < 64 { 0 <= result < 64 and @unshuffled(result) == number }

  (has_first, has_last) = (number % 2 == 1, number >= slice_count)
  quarter = if @first_step_crosses() {
    Int(has_last) + 2 * Int(has_first != has_last)
  } else {
    Int(has_first) + 2 * Int(has_last)
  }

  16 * quarter + number % slice_count / 2
}

proof fn slices_are_aligned(slicing: Slicing, number: Bits) {
  require slicing.is_tidy()
  claim slicing.start(number) & slicing.within() == 0

  choosing_aligned_steps(slicing.steps, slicing.within(), number)
}

proof fn choosing_aligned_steps(steps: [Bits], within: Bits, choice: Bits) {
  require every step in steps { step & within == 0 }
  claim chosen(steps, choice) & within == 0

  if steps.size > 0 {
    choosing_aligned_steps(steps[..steps.size - 1], within, choice)
  }
}

proof fn choosing_even_steps(steps: [Bits], mask: Bits, choice: Bits) {
  require every step in steps { not parity(step, mask) }
  claim not parity(chosen(steps, choice), mask)

  if steps.last() is some(last) {
    choosing_even_steps(steps[..steps.size - 1], mask, choice)
    parity_is_linear(chosen(steps[..steps.size - 1], choice), last, mask)
  }
}

proof fn choosing_the_last_of_six(steps: [Bits], number: SliceNumber) {
  require steps.size == max_held_bits + 1
  claim chosen(steps, number) == chosen(steps[..max_held_bits], number)
  claim chosen(steps, number + slice_count) == chosen(steps, number) ^ steps[max_held_bits]

  choosing_alike(steps[..max_held_bits], number, number + slice_count)
}

proof fn starts_of_halves(slicing: Slicing, number: SliceNumber) {
  require slicing.steps.size == max_held_bits, slicing.is_tidy(), slicing.bits > 0
  claim slicing.halved().start(number) == slicing.start(number)
  claim slicing.halved().start(number + slice_count)
    == slicing.start(number) + (1 << (slicing.bits - 1))
  claim slicing.start(number) & slicing.within() == 0

  choosing_the_last_of_six(slicing.halved().steps, number)
  slices_are_aligned(slicing, number)
  inverting_in_any_order(slicing.first, chosen(slicing.steps, number), (1 << slicing.bits) / 2)
  prove slicing.halved().start(number + slice_count)
    == slicing.start(number) ^ ((1 << slicing.bits) / 2)
}

proof fn halving_keeps_slices_tidy(slicing: Slicing) {
  require slicing.steps.size == max_held_bits, slicing.is_tidy(), slicing.bits > 0
  claim slicing.halved().is_tidy()

  halves = slicing.halved()
  middle = 1 << (slicing.bits - 1)
  prove every a in 0..64 {
    every b in 0..64 { a == b or halves.start(a) != halves.start(b) }
  } by {
    starts_of_halves(slicing, a % slice_count)
    starts_of_halves(slicing, b % slice_count)
    prove slicing.start(a % slice_count) + middle != slicing.start(b % slice_count)
    prove slicing.start(b % slice_count) + middle != slicing.start(a % slice_count)
  }

  prove every mask: Bits {
    not is_nonempty_subset(mask, halves.held) or halves.varies_in(mask)
  } by {
    parity_of_one_bit(mask, slicing.bits - 1)
  }

  prove every step in halves.steps { step & halves.within() == 0 }
}

proof fn halving_loses_no_index(slicing: Slicing, index: Bits) {
  require slicing.steps.size == max_held_bits, slicing.is_tidy(), slicing.bits > 0
  claim if slicing.holds(index) { slicing.halved().holds(index) }

  prove every number in 0..slice_count {
    slicing.start(number) != index & ~slicing.within() or slicing.halved().holds(index)
  } by {
    starts_of_halves(slicing, number)
    offset = (index & ~slicing.halved().within()) - (index & ~slicing.within())
    prove offset == 0 or offset == 1 << (slicing.bits - 1)
  }
}

proof fn starts_after_a_shuffle(job: Job, division: Division) {
  claim every number in 0..64 {
    job.halves(division.shuffled()).start(number)
      == job.halves(division).start(division.unshuffled(number))
  } by {
    choosing_of_six(division.shuffled().start_steps, number)
    shuffling_six(division, number)
  }
}

spec fn chosen_of_six(steps: [Bits; 6], choice: Bits) -> Bits {
  chosen_of(steps[0], steps[1], steps[2], steps[3], steps[4], steps[5], choice)
}

spec fn chosen_of(a: Bits, b: Bits, c: Bits, d: Bits, e: Bits, f: Bits, choice: Bits) -> Bits {
  (if is_one(choice, 0) { a } else { 0 })
    ^ (if is_one(choice, 1) { b } else { 0 })
    ^ (if is_one(choice, 2) { c } else { 0 })
    ^ (if is_one(choice, 3) { d } else { 0 })
    ^ (if is_one(choice, 4) { e } else { 0 })
    ^ (if is_one(choice, 5) { f } else { 0 })
}

proof fn choosing_of_six(steps: [Bits; 6], choice: Bits) {
  claim chosen(steps, choice) == chosen_of_six(steps, choice) by { unfold chosen(steps, choice) 7 }
}

proof fn shuffling_six(division: Division, number: Int) {
  require 0 <= number < 64
  claim chosen_of_six(division.shuffled().start_steps, number)
    == chosen_of_six(division.start_steps, division.unshuffled(number))

  [a, b, c, d, e, f] = division.start_steps
  shuffling_six_steps(a, b, c, d, e, f, number)
}

proof fn shuffling_six_steps(a: Bits, b: Bits, c: Bits, d: Bits, e: Bits, f: Bits, number: Int) {
  require 0 <= number < 64
  claim chosen_of(b, c, d, e, a ^ f, a, number)
    == chosen_of(a, b, c, d, e, f, unshuffled_if(true, number)) by bits
  claim chosen_of(b, c, d, e, a, f, number)
    == chosen_of(a, b, c, d, e, f, unshuffled_if(false, number)) by bits
}

proof fn shuffling_keeps_slices_tidy(job: Job, division: Division) {
  spec before = job.halves(division)
  spec after = job.halves(division.shuffled())

  require before.is_tidy()

  claim after.is_tidy() and every index: Bits { not before.holds(index) or after.holds(index) }

  starts_after_a_shuffle(job, division)
  prove every number in 0..64 {
    before.start(number) == after.start(division.after_shuffle(number))
  }

  prove every mask: Bits { not before.varies_in(mask) or after.varies_in(mask) } by {
    parity_is_linear(before.steps[0], before.steps[max_held_bits], mask)
  }

  prove (before.steps[0] ^ before.steps[max_held_bits]) & before.within() == 0
}

// Once the halves are sorted, each part has all of those with one parity.
proof fn starts_of_a_part(halves: Slicing, mask: Bits, part: Int, number: SliceNumber) {
  require halves.is_sorted_by(mask), 0 <= part <= 1
  claim halves.part(mask, part).start(number) == halves.start(number + part * slice_count)
  claim parity(halves.start(number + part * slice_count), mask)
    == (parity(halves.first, mask) != (part == 1))
  claim parity(halves.part(mask, part).first, mask) == (parity(halves.first, mask) != (part == 1))

  (inverted, between) = (chosen(halves.steps[..max_held_bits], number), halves.steps[max_held_bits])
  choosing_the_last_of_six(halves.steps, number)
  inverting_in_any_order(halves.first, inverted, between)
  choosing_even_steps(halves.steps[..max_held_bits], mask, number)
  prove halves.varies_in(mask) and parity(between, mask)
  parity_is_linear(halves.first, between, mask)
  parity_is_linear(halves.part(mask, part).first, inverted, mask)
}

spec fn Slicing.is_sorted_by(self, mask: Bits) -> Bool {
  @steps.size == max_held_bits + 1
    and @is_tidy()
    and is_nonempty_subset(mask, @held)
    and every at in 0..max_held_bits { not parity(@steps[at], mask) }
}

proof fn a_part_has_tidy_slices(halves: Slicing, mask: Bits, part: Int) {
  require halves.is_sorted_by(mask), 0 <= part <= 1
  claim halves.part(mask, part).is_tidy()

  slicing = halves.part(mask, part)
  prove every number in 0..slice_count {
    slicing.start(number) == halves.start(number + part * slice_count)
  } by {
    starts_of_a_part(halves, mask, part, number)
  }

  // If a second parity were the same for a whole part, its sum with the first would be for both.
  prove every other: Bits {
    not is_nonempty_subset(other, slicing.held) or slicing.varies_in(other)
  } by {
    prove is_nonempty_subset(other, halves.held) and is_nonempty_subset(other ^ mask, halves.held)
    prove halves.varies_in(mask) and halves.varies_in(other) and halves.varies_in(other ^ mask)
    prove every at in 0..max_held_bits {
      not parity(slicing.steps[at], other) and slicing.steps[at] == halves.steps[at]
    }

    prove every step in halves.steps {
      parity(step, other ^ mask) == (parity(step, other) != parity(step, mask))
    } by {
      parity_is_linear(other, mask, step)
    }
  }
}

proof fn a_part_holds_its_parity(halves: Slicing, mask: Bits, part: Int, index: Bits) {
  require halves.is_sorted_by(mask), 0 <= part <= 1, halves.holds(index)
  require parity(index, mask) == (parity(halves.first, mask) != (part == 1))
  claim halves.part(mask, part).holds(index)

  parity_ignores_other_bits(index, mask, halves.within())
  prove every number in 0..64 {
    halves.start(number) != index & ~halves.within() or halves.part(mask, part).holds(index)
  } by {
    starts_of_a_part(halves, mask, number / slice_count, number % slice_count)
  }
}
