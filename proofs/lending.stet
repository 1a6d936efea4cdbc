// Lemmas for slices.stet, which follow the items as slices are halved, shuffled and dealt to parts.

part of indexbits

spec fn Memory.slice(self, number: Int) -> [T] { @slices.get(number) else [] }

spec fn Job.memory<T: Exact>(self, slices: [[T]]) -> Memory<T> {
  Memory { slicing: @slicing(), slices }
}

spec fn whole_memory<T: Exact>(items: [T], bit_count: BitCount) -> Memory<T> {
  Memory {
    slicing: whole_slicing(bit_count),
    slices: range_list(0, slice_count).map(number => if number == 0 { items } else { [] }),
  }
}

spec fn Memory.halved(self) -> Memory<T> {
  slices = range_list(0, 2 * slice_count).map(number => {
    whole = @slice(number % slice_count)
    if number < slice_count { whole[..whole.size / 2] } else { whole[whole.size / 2..] }
  })

  Memory { slicing: @slicing.halved(), slices }
}

spec fn Memory.shuffled(self, job: Job, division: Division) -> Memory<T> {
  slices = range_list(0, 2 * slice_count).map(number => @slice(division.unshuffled(number)))
  Memory { slicing: job.halves(division.shuffled()), slices }
}

spec fn Memory.part(self, part: Job, which: Int) -> Memory<T> {
  part.memory(range_list(0, slice_count).map(number => @slice(number + which * slice_count)))
}

// The items of these turns have moved, and no others.
spec fn Task.has_done<T: Exact>(self, turns: [Job], first: Memory<T>, now: Memory<T>) -> Bool {
  opaque

  every index: Bits {
    has_moved = times_among(turns, index & ~@job.tile_mask) > 0
    identical(now.at(index), first.at(if has_moved { @tiling.pass.preimage(index) } else { index }))
  }
}

proof fn one_more_turn<T: Exact>(
  task: Task,
  turns: [Job],
  done: Size,
  first: Memory<T>,
  last: Memory<T>,
  now: Memory<T>,
) {
  spec (pass, mask) = (task.tiling.pass, task.job.tile_mask)

  require task.job.is_done_by(turns, pass), done < turns.size
  require task.has_done(turns[..done], first, last), turns[done].has_moved(pass, last, now)

  claim task.has_done(turns[..done + 1], first, now)

  a_job_has_whole_cycles(task.tiling, task.job)
  prove every index: Bits {
    has_moved = times_among(turns[..done + 1], index & ~mask) > 0
    identical(now.at(index), first.at(if has_moved { pass.preimage(index) } else { index }))
  } by {
    counting_one_more_turn(turns, done, index & ~mask)
    counting_one_more_turn(turns, done, pass.preimage(index) & ~mask)
    if turns[done].has(index) { a_job_has_its_sources(turns[done], pass, index) }
  }
}

proof fn counting_one_more_turn(turns: [Job], done: Size, tile: Bits) {
  require done < turns.size
  claim 0 <= times_among(turns[..done], tile)
  claim times_among(turns[..done + 1], tile)
    == times_among(turns[..done], tile) + turns[done].times(tile)
  claim times_among(turns[..done + 1], tile) <= times_among(turns, tile)
}

proof fn a_job_has_its_sources(job: Job, pass: Mapping, index: Bits) {
  require job.is_sound(pass), job.has(index)
  claim job.has(pass.preimage(index))
    and job.slicing().holds(index)
    and job.slicing().holds(pass.preimage(index))

  prove job.keeps_its_tiles(pass)
    and pass.is_tile(job.tile_mask, pass.preimage(index) & ~job.tile_mask)

  a_tiles_items_are_in_the_array(pass, job.tile_mask, index)
  preimage_undoes_image(pass, index)
  tiles_move_whole(pass, job.tile_mask, pass.preimage(index))
}

proof fn halving_keeps_the_items<T: Exact>(job: Job, pass: Mapping, memory: Memory<T>) {
  spec halves = memory.halved()

  require job.is_sound(pass), job.slice_bits > 0, job.is_given(memory, pass)

  claim halves.has_sizes_for(pass.bit_count()) by {
    prove every number, half in halves.slices {
      half.size == halves.slicing.size_of(number, pass.bit_count())
    } by {
      sizes_of_halves(job, pass, number % slice_count)
    }
  }

  claim every index: Bits { identical(halves.at(index), memory.at(index)) } by {
    prove every number in 0..slice_count { memory.keeps_in_halves(number, index) } by {
      an_item_of_a_half(job, pass, memory, number, index)
    }
  }
}

spec fn Memory.keeps_in_halves(self, number: SliceNumber, index: Bits) -> Bool {
  halves = @halved()
  if @slicing.is_in(number, index) { return identical(halves.at(index), @at(index)) }
  not halves.slicing.is_in(number, index) and not halves.slicing.is_in(number + slice_count, index)
}

proof fn sizes_of_halves(job: Job, pass: Mapping, number: SliceNumber) {
  spec (slicing, bit_count) = (job.slicing(), pass.bit_count())

  require job.is_sound(pass), job.slice_bits > 0

  claim 2 * slicing.halved().size_of(number, bit_count) == slicing.size_of(number, bit_count)
  claim 2 * slicing.halved().size_of(number + slice_count, bit_count)
    == slicing.size_of(number, bit_count)

  starts_of_halves(slicing, number)
  a_slice_is_in_or_out(slicing.start(number), slicing.bits, bit_count)
}

proof fn a_slice_is_in_or_out(start: Bits, bits: BitCount, bit_count: BitCount) {
  require 0 < bits <= bit_count, start & ((1 << bits) - 1) == 0
  claim (start + (1 << (bits - 1)) < 1 << bit_count) == (start < 1 << bit_count)
}

proof fn an_index_of_a_half(start: Bits, bits: BitCount, index: Bits) {
  spec (within, half) = ((1 << bits) - 1, 1 << (bits - 1))
  spec (is_low, is_high) = (index & ~(half - 1) == start, index & ~(half - 1) == start + half)

  require bits > 0, start & within == 0

  claim (index & ~within == start) == (is_low or is_high) and index & (half - 1) < half
  claim if is_low { index & within == index & (half - 1) }
  claim if is_high { index & within == half + (index & (half - 1)) }
}

proof fn an_item_of_a_half<T: Exact>(
  job: Job,
  pass: Mapping,
  memory: Memory<T>,
  number: SliceNumber,
  index: Bits,
) {
  require job.is_sound(pass), job.slice_bits > 0, job.is_given(memory, pass)
  claim memory.keeps_in_halves(number, index)

  halving_keeps_slices_tidy(job.slicing())
  starts_of_halves(job.slicing(), number)
  an_index_of_a_half(job.slicing().start(number), job.slice_bits, index)
  reading_a_slice(memory, number, index)
  reading_a_slice(memory.halved(), number, index)
  reading_a_slice(memory.halved(), number + slice_count, index)
  prove memory.slices[number].size == 0
    or memory.slices[number].size == 2 * (1 << (job.slice_bits - 1))
}

spec fn Memory.is_joined(self, halves: Memory<T>, number: Int) -> Bool {
  identical(@slice(number), halves.slice(number) + halves.slice(number + slice_count))
}

proof fn joining_keeps_the_moves<T: Exact>(
  job: Job,
  pass: Mapping,
  before: Memory<T>,
  halves: Memory<T>,
  after: Memory<T>,
) {
  require job.is_sound(pass), job.slice_bits > 0, job.is_given(before, pass)
  require after.slicing == before.slicing, after.slices.size == slice_count
  require every number in 0..slice_count { after.is_joined(halves, number) }
  require job.has_moved(pass, before.halved(), halves)
  claim job.has_moved(pass, before, after)

  prove every number in 0..slice_count {
    size = job.slicing().size_of(number, pass.bit_count())
    2 * halves.slice(number).size == size and 2 * halves.slice(number + slice_count).size == size
  } by {
    sizes_of_halves(job, pass, number)
  }

  prove identical(after.halved(), halves)

  halving_keeps_the_items(job, pass, before)
  halving_keeps_the_items(job, pass, after)
}

proof fn shuffling_keeps_the_items<T: Exact>(
  job: Job,
  pass: Mapping,
  division: Division,
  memory: Memory<T>,
) {
  spec shuffled = memory.shuffled(job, division)

  require job.can_divide(pass, division),
    memory.slicing == job.halves(division),
    memory.has_sizes_for(pass.bit_count())

  claim shuffled.has_sizes_for(pass.bit_count())
  claim every index: Bits { identical(shuffled.at(index), memory.at(index)) } by {
    prove every number in 0..2 * slice_count { not shuffled.slicing.is_in(number, index) } by {
      reading_a_slice(shuffled, number, index)
      reading_a_slice(memory, division.unshuffled(number), index)
    }

    prove every number in 0..2 * slice_count { not memory.slicing.is_in(number, index) } by {
      prove not shuffled.slicing.is_in(division.after_shuffle(number), index)
    }
  }

  starts_after_a_shuffle(job, division)
  shuffling_keeps_slices_tidy(job, division)
}

proof fn unshuffling_keeps_the_moves<T: Exact>(
  job: Job,
  pass: Mapping,
  division: Division,
  before: Memory<T>,
  after: Memory<T>,
) {
  require job.can_divide(pass, division),
    before.slicing == job.halves(division),
    before.has_sizes_for(pass.bit_count())
  require after.slicing == before.slicing, after.slices.size == 2 * slice_count
  require job.has_moved(pass, before.shuffled(job, division), after.shuffled(job, division))
  claim job.has_moved(pass, before, after)

  starts_after_a_shuffle(job, division)
  prove every number, slice in after.slices {
    slice.size == after.slicing.size_of(number, pass.bit_count())
  } by {
    prove slice.size == after.shuffled(job, division).slices[division.after_shuffle(number)].size
  }

  shuffling_keeps_the_items(job, pass, division, before)
  shuffling_keeps_the_items(job, pass, division, after)
}

spec fn Job.is_part_of(self, whole: Job, pass: Mapping, division: Division, which: Int) -> Bool {
  whole.can_divide(pass, division)
    and division.is_sorted()
    and 0 <= which <= 1
    and @is_sound(pass)
    and @slicing() == whole.halves(division).part(division.mask, which)
    and @has_parity_of(
      whole,
      division.mask,
      parity(whole.first_start, division.mask) != (which == 1),
    )
}

proof fn a_part_has_its_slices<T: Exact>(
  job: Job,
  pass: Mapping,
  division: Division,
  part: Job,
  which: Int,
  halves: Memory<T>,
) {
  require part.is_part_of(job, pass, division, which), halves.slicing == job.halves(division)
  claim every number in 0..slice_count {
    part.slicing().start(number) == halves.slicing.start(number + which * slice_count)
  } by {
    starts_of_a_part(halves.slicing, division.mask, which, number)
  }
}

proof fn an_item_of_a_part<T: Exact>(
  job: Job,
  pass: Mapping,
  division: Division,
  part: Job,
  which: Int,
  halves: Memory<T>,
  index: Bits,
) {
  spec memory = halves.part(part, which)

  require part.is_part_of(job, pass, division, which), halves.slicing == job.halves(division)
  require halves.slices.size == 2 * slice_count

  claim if part.slicing().holds(index) { identical(memory.at(index), halves.at(index)) } by {
    prove every number in 0..slice_count {
      not part.slicing().is_in(number, index) or identical(memory.at(index), halves.at(index))
    } by {
      reading_a_slice(memory, number, index)
      reading_a_slice(halves, number + which * slice_count, index)
    }
  }

  claim every number in which * slice_count..(which + 1) * slice_count {
    not halves.slicing.is_in(number, index) or part.slicing().holds(index)
  } by {
    prove part.slicing().is_in(number - which * slice_count, index)
  }

  a_part_has_its_slices(job, pass, division, part, which, halves)
  prove halves.slicing.is_tidy() and part.slicing().is_tidy()
}

// Within its own halves, a part moves just its own items.
proof fn a_parts_moves<T: Exact>(
  job: Job,
  pass: Mapping,
  division: Division,
  part: Job,
  which: Int,
  before: Memory<T>,
  after: Memory<T>,
  index: Bits,
) {
  require part.is_part_of(job, pass, division, which)
  require before.slicing == job.halves(division), after.slicing == before.slicing
  require before.slices.size == 2 * slice_count, after.slices.size == 2 * slice_count
  require part.has_moved(pass, before.part(part, which), after.part(part, which))
  claim if part.has(index) { identical(after.at(index), before.at(pass.preimage(index))) }
  claim every number in which * slice_count..(which + 1) * slice_count {
    if before.slicing.is_in(number, index) and not part.has(index) {
      identical(after.at(index), before.at(index))
    }
  }

  if part.has(index) { a_job_has_its_sources(part, pass, index) }
  an_item_of_a_part(job, pass, division, part, which, before, index)
  an_item_of_a_part(job, pass, division, part, which, before, pass.preimage(index))
  an_item_of_a_part(job, pass, division, part, which, after, index)
}

proof fn two_parts_make_the_job<T: Exact>(
  job: Job,
  pass: Mapping,
  division: Division,
  first: Job,
  second: Job,
  before: Memory<T>,
  after: Memory<T>,
) {
  require first.is_part_of(job, pass, division, 0), second.is_part_of(job, pass, division, 1)
  require before.slicing == job.halves(division), before.has_sizes_for(pass.bit_count())
  require after.slicing == before.slicing, after.slices.size == 2 * slice_count
  require first.has_moved(pass, before.part(first, 0), after.part(first, 0))
  require second.has_moved(pass, before.part(second, 1), after.part(second, 1))
  claim job.has_moved(pass, before, after)

  prove every number, slice in after.slices {
    slice.size == after.slicing.size_of(number, pass.bit_count())
  } by {
    part = if number < slice_count { after.part(first, 0) } else { after.part(second, 1) }
    prove slice.size == part.slices[number % slice_count].size
    a_part_has_its_slices(job, pass, division, first, 0, before)
    a_part_has_its_slices(job, pass, division, second, 1, before)
  }

  prove every index: Bits {
    identical(after.at(index), before.at(if job.has(index) { pass.preimage(index) } else { index }))
  } by {
    prove job.has(index) == (first.has(index) or second.has(index))
    a_parts_moves(job, pass, division, first, 0, before, after, index)
    a_parts_moves(job, pass, division, second, 1, before, after, index)
  }
}

proof fn the_whole_job_reorders<T: Exact>(job: Job, pass: Mapping, items: [T], after: Memory<T>) {
  spec before = whole_memory(items, pass.bit_count())

  require items.size == 1 << pass.bit_count(), job.has_moved(pass, before, after)
  require every tile: Bits { job.times(tile) == Int(pass.is_tile(job.tile_mask, tile)) }

  claim pass.reorders(items, after.slice(0))

  the_whole_slicing_is_tidy(pass.bit_count())
  prove every index, item in items { identical(after.slice(0)[pass.destination(index)], item) } by {
    moved = pass.image(index)
    image_is_destination(pass, index)
    preimage_undoes_image(pass, index)
    prove job.has(moved) and before.slicing.is_in(0, index) and before.slicing.is_in(0, moved)
    reading_a_slice(after, 0, moved)
    prove index & before.slicing.within() == index and moved & before.slicing.within() == moved
  }
}

// These two have the same lists as the calls in slices.stet.

proof fn spelling_out_halves<T: Exact>(memory: Memory<T>) {
  spec s = memory.slices

  require s.size == slice_count

  claim identical(memory.halved().slices, listed_halves(s))

  prove every number in 0..64 {
    identical(memory.halved().slices[number], listed_halves(s)[number])
  } by {
    cases number
  }
}

spec fn listed_halves<T: Exact>(s: [[T]]) -> [[T]] {
  require s.size == slice_count

  [
    low_half(s[0]),
    low_half(s[1]),
    low_half(s[2]),
    low_half(s[3]),
    low_half(s[4]),
    low_half(s[5]),
    low_half(s[6]),
    low_half(s[7]),
    low_half(s[8]),
    low_half(s[9]),
    low_half(s[10]),
    low_half(s[11]),
    low_half(s[12]),
    low_half(s[13]),
    low_half(s[14]),
    low_half(s[15]),
  ]
    + [
      low_half(s[16]),
      low_half(s[17]),
      low_half(s[18]),
      low_half(s[19]),
      low_half(s[20]),
      low_half(s[21]),
      low_half(s[22]),
      low_half(s[23]),
      low_half(s[24]),
      low_half(s[25]),
      low_half(s[26]),
      low_half(s[27]),
      low_half(s[28]),
      low_half(s[29]),
      low_half(s[30]),
      low_half(s[31]),
    ]
    + [
      high_half(s[0]),
      high_half(s[1]),
      high_half(s[2]),
      high_half(s[3]),
      high_half(s[4]),
      high_half(s[5]),
      high_half(s[6]),
      high_half(s[7]),
      high_half(s[8]),
      high_half(s[9]),
      high_half(s[10]),
      high_half(s[11]),
      high_half(s[12]),
      high_half(s[13]),
      high_half(s[14]),
      high_half(s[15]),
    ]
    + [
      high_half(s[16]),
      high_half(s[17]),
      high_half(s[18]),
      high_half(s[19]),
      high_half(s[20]),
      high_half(s[21]),
      high_half(s[22]),
      high_half(s[23]),
      high_half(s[24]),
      high_half(s[25]),
      high_half(s[26]),
      high_half(s[27]),
      high_half(s[28]),
      high_half(s[29]),
      high_half(s[30]),
      high_half(s[31]),
    ]
}

spec fn low_half<T: Exact>(items: [T]) -> [T] { items[..items.size / 2] }

spec fn high_half<T: Exact>(items: [T]) -> [T] { items[items.size / 2..] }

proof fn spelling_out_a_shuffle<T: Exact>(job: Job, division: Division, memory: Memory<T>) {
  spec h = memory.slices

  require h.size == 2 * slice_count

  claim identical(memory.shuffled(job, division).slices, listed_shuffle(division, h))
}

spec fn listed_shuffle<T: Exact>(division: Division, h: [[T]]) -> [[T]] {
  require h.size == 2 * slice_count

  [h0, h1, h2, h3, h4, h5, h6, h7, h8, h9, h10, h11, h12, h13, h14, h15] = h[0..16] else return []
  [h16, h17, h18, h19, h20, h21, h22, h23, h24, h25, h26, h27, h28, h29, h30, h31] =
    h[16..32] else return []
  [h32, h33, h34, h35, h36, h37, h38, h39, h40, h41, h42, h43, h44, h45, h46, h47] =
    h[32..48] else return []
  [h48, h49, h50, h51, h52, h53, h54, h55, h56, h57, h58, h59, h60, h61, h62, h63] =
    h[48..64] else return []
  if division.first_step_crosses() {
    [h0, h2, h4, h6, h8, h10, h12, h14, h16, h18, h20, h22, h24, h26, h28, h30]
      + [h33, h35, h37, h39, h41, h43, h45, h47, h49, h51, h53, h55, h57, h59, h61, h63]
      + [h1, h3, h5, h7, h9, h11, h13, h15, h17, h19, h21, h23, h25, h27, h29, h31]
      + [h32, h34, h36, h38, h40, h42, h44, h46, h48, h50, h52, h54, h56, h58, h60, h62]
  } else {
    [h0, h2, h4, h6, h8, h10, h12, h14, h16, h18, h20, h22, h24, h26, h28, h30]
      + [h1, h3, h5, h7, h9, h11, h13, h15, h17, h19, h21, h23, h25, h27, h29, h31]
      + [h32, h34, h36, h38, h40, h42, h44, h46, h48, h50, h52, h54, h56, h58, h60, h62]
      + [h33, h35, h37, h39, h41, h43, h45, h47, h49, h51, h53, h55, h57, h59, h61, h63]
  }
}
