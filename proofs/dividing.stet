// Lemmas for jobs.stet, which show that turns and parts are sound if their job is.

part of indexbits

proof fn the_whole_job_has_every_tile(job: Job, pass: Mapping) {
  spec outside = ((1 << pass.bit_count()) - 1) & ~job.tile_mask

  require job.tiles is some(tiles)
    and tiles.first == 0
    and every index: Bits { ways(tiles.steps, index) == Int(index & outside == index) }

  claim every tile: Bits { job.times(tile) == Int(pass.is_tile(job.tile_mask, tile)) } by {
    prove job.tiles is some(tiles) and job.times(tile) == ways(tiles.steps, tile)
  }
}

proof fn the_whole_job_is_sound(job: Job, pass: Mapping) {
  require pass.keeps_together(job.tile_mask), job.slicing() == whole_slicing(pass.bit_count())
  require every tile: Bits { job.times(tile) == Int(pass.is_tile(job.tile_mask, tile)) }
  claim job.is_sound(pass)

  the_whole_slicing_is_tidy(pass.bit_count())
  prove every index: Bits { not job.has(index) or job.slicing().holds(index) } by {
    if job.has(index) {
      a_tiles_items_are_in_the_array(pass, job.tile_mask, index)
      the_whole_slicing_holds(pass.bit_count(), index)
    }
  }

  prove job.tile_mask < 1 << pass.bit_count() and job.slice_bits == pass.bit_count()
  rows_are_in_the_array(job.tile_mask, pass.bit_count())
}

proof fn the_whole_slicing_holds(bit_count: BitCount, index: Bits) {
  spec slicing = whole_slicing(bit_count)

  require index < 1 << bit_count

  claim slicing.holds(index)

  prove slicing.start(0) == 0 and index & ~slicing.within() == 0
}

proof fn rows_are_in_the_array(tile_mask: Bits, bit_count: BitCount) {
  require tile_mask < 1 << bit_count
  claim (~tile_mask).trailing_zeros() <= bit_count by bits
}

proof fn the_whole_slicing_is_tidy(bit_count: BitCount) {
  spec slicing = whole_slicing(bit_count)

  claim slicing.is_tidy()
  claim every number in 0..slice_count { slicing.start(number) == number << max_bits }

  prove every number in 0..slice_count { slicing.start(number) == number << max_bits }

  prove every mask: Bits {
    not is_nonempty_subset(mask, unused_bits) or slicing.varies_in(mask)
  } by {
    bit = mask.trailing_zeros()
    prove max_bits <= bit < max_bits + max_held_bits and is_one(mask, bit)
    parity_of_one_bit(mask, bit)
  }
}

proof fn choices_are_outside_tiles(job: Job, pass: Mapping) {
  require job.is_sound(pass)
  claim pass.is_tile(job.tile_mask, job.choices()) and pass.keeps_together(job.tile_mask)
  claim if job.tiles is some(tiles) {
    job.times(tiles.first) > 0 and pass.is_tile(job.tile_mask, tiles.first)
  }
}

proof fn changers_are_outside_tiles(pass: Mapping, tile_mask: Bits, mask: Bits, changers: Bits) {
  require pass.keeps_together(tile_mask),
    pass.moves_bits(changers ^ mask, mask),
    mask & tile_mask == 0
  claim changers & tile_mask == 0

  bits_below(tile_mask, pass.bit_count())
}

proof fn a_kept_parity_keeps_tiles_together(
  job: Job,
  smaller: Job,
  pass: Mapping,
  mask: Bits,
  odd: Bool,
) {
  require job.is_sound(pass), job.keeps_parity(pass, mask), smaller.has_parity_of(job, mask, odd)
  claim smaller.keeps_its_tiles(pass)

  prove every tile: Bits {
    job.times(tile) == 0 or parity(pass.next_tile(job.tile_mask, tile), mask) == parity(tile, mask)
  } by {
    parity_ignores_other_bits(pass.image(tile), mask, job.tile_mask)
  }

  prove job.keeps_its_tiles(pass)
}

proof fn a_job_can_be_halved(job: Job, pass: Mapping, division: Division) {
  require job.is_sound(pass), (~job.tile_mask).trailing_zeros() < job.slice_bits
  require job.halves(division) == job.slicing().halved()
  require job.tiles is some(tiles)
    and (is_nonempty_subset(division.mask, job.held & unused_bits)
      or is_nonempty_subset(division.mask, job.choices())
        and pass.never_changes(tiles, division.mask))
  claim job.can_divide(pass, division)

  halving_keeps_slices_tidy(job.slicing())
  prove every index: Bits { not job.has(index) or job.halves(division).holds(index) } by {
    halving_loses_no_index(job.slicing(), index)
  }

  // No index has an unused bit.
  if is_nonempty_subset(division.mask, job.held & unused_bits) {
    prove every index: Bits {
      index >= 1 << pass.bit_count() or not parity(index, division.mask)
    } by {
      prove index & division.mask == 0
    }

    prove job.keeps_its_tiles(pass) and division.mask & job.tile_mask == 0
  }

  prove job.keeps_parity(pass, division.mask)
}

proof fn a_division_can_be_shuffled(job: Job, pass: Mapping, division: Division) {
  require job.can_divide(pass, division)
  claim job.can_divide(pass, division.shuffled())
  claim division.is_sorted() or division.shuffled().shuffles_left() < division.shuffles_left()

  shuffling_keeps_slices_tidy(job, division)
  prove job.halves(division).varies_in(division.mask)
  a_shuffle_gets_nearer(division)
}

proof fn a_shuffle_gets_nearer(division: Division) {
  require any step in division.start_steps { parity(step, division.mask) }
  claim division.is_sorted() or division.shuffled().shuffles_left() < division.shuffles_left()

  parity_is_linear(division.start_steps[0], division.start_steps[max_held_bits], division.mask)
}

spec fn Division.shuffles_left(self) -> Int {
  opaque

  claim 0 <= result <= max_shuffles

  (a, b, c, d, e) = (@crosses(0), @crosses(1), @crosses(2), @crosses(3), @crosses(4))
  if @crosses(max_held_bits) {
    // Every other step that crosses has to reach the front.
    if e { 5 } else if d { 4 } else if c { 3 } else if b { 2 } else if a { 1 } else { 0 }
  } else {
    // One has to reach the front, which leaves another at the back.
    max_held_bits + if a { 1 } else if b { 2 } else if c { 3 } else if d { 4 } else { 5 }
  }
}

// Whether a step leads to a half of the other part.
spec fn Division.crosses(self, rank: Int) -> Bool {
  require 0 <= rank <= max_held_bits

  parity(@start_steps[rank], @mask)
}

proof fn a_part_is_sound(job: Job, part: Job, pass: Mapping, division: Division, number: Int) {
  spec halves = job.halves(division)

  require job.can_divide(pass, division), division.is_sorted(), 0 <= number <= 1
  require part.slicing() == halves.part(division.mask, number)
  require part.has_parity_of(job, division.mask, parity(part.first_start, division.mask))

  claim part.is_sound(pass)
  claim parity(part.first_start, division.mask)
    == (parity(job.first_start, division.mask) != (number == 1))

  starts_of_a_part(halves, division.mask, number, 0)
  a_part_has_tidy_slices(halves, division.mask, number)
  a_kept_parity_keeps_tiles_together(
    job,
    part,
    pass,
    division.mask,
    parity(part.first_start, division.mask),
  )
  prove every index: Bits { not part.has(index) or part.slicing().holds(index) } by {
    parity_ignores_other_bits(index, division.mask, job.tile_mask)
    prove job.has(index)
    a_part_holds_its_parity(halves, division.mask, number, index)
  }

  prove job.is_sound(pass)
  held_bits_are_in_the_array(job.held, job.slice_bits, pass.bit_count(), division.mask)
}

proof fn held_bits_are_in_the_array(
  held: Bits,
  slice_bits: BitCount,
  bit_count: BitCount,
  mask: Bits,
) {
  require held & ~unused_bits < 1 << bit_count, slice_bits <= bit_count
  claim (held | ((1 << slice_bits) / 2)) & ~(1 << min(mask.trailing_zeros(), 62)) & ~unused_bits
    < 1 << bit_count
}
