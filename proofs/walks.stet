// Lemmas about the cycles that tiles move in, for tiles.stet and cycles.stet.

part of indexbits

spec fn Tiling.is_tile(self, index: Bits) -> Bool { @pass.is_tile(@tile_mask, index) }

spec fn Tiling.next(self, tile: Bits) -> Bits { @pass.next_tile(@tile_mask, tile) }

spec fn Tiling.tiles(self) -> SpecSet<Bits> {
  opaque

  claim every tile: Bits { result.has(tile) == @is_tile(tile) }

  indexes_below(1 << @pass.bit_count()).filter(index => @is_tile(index))
}

spec fn Tiling.tiles_of(self, job: Job) -> SpecSet<Bits> {
  opaque

  claim every tile: Bits { result.has(tile) == (@is_tile(tile) and job.times(tile) > 0) }

  @tiles().filter(tile => job.times(tile) > 0)
}

spec fn indexes_below(end: Bits) -> SpecSet<Bits> {
  claim every index: Bits { result.has(index) == (index < end) }

  if end == 0 { SpecSet<Bits>() } else { indexes_below(end - 1).with_key(end - 1) }
}

spec fn Tiling.has_whole_cycles(self, tiles: SpecSet<Bits>) -> Bool { @is_open_at(tiles, 0, 0) }

// The tiles would make whole cycles, along with those from `start` up to `end`. So each is followed
// by another of them, except around that gap.
spec fn Tiling.is_open_at(self, tiles: SpecSet<Bits>, start: Bits, end: Bits) -> Bool {
  opaque

  every tile: Bits {
    every next: Bits {
      if @is_step(tile, next) {
        Int(tiles.has(tile)) + Int(next == end) == Int(tiles.has(next)) + Int(next == start)
      }
    }
  }
}

spec fn Tiling.is_step(self, tile: Bits, next: Bits) -> Bool {
  opaque

  claim result == (@is_tile(tile) and next == @next(tile))

  @is_tile(tile) and next == @next(tile)
}

spec fn Tiling.share_a_cycle(self, a: Bits, b: Bits) -> Bool {
  opaque

  every tiles: SpecSet<Bits> { not @has_whole_cycles(tiles) or tiles.has(a) == tiles.has(b) }
}

// A walk around a cycle has got from `start` to `end`, and has taken the tiles that it passed out
// of `unseen`.
spec fn Tiling.is_walk(self, unseen: SpecSet<Bits>, start: Bits, end: Bits) -> Bool {
  @is_tile(start)
    and @is_tile(end)
    and if start == end {
      @has_whole_cycles(unseen)
    } else {
      @is_open_at(unseen, start, end) and @share_a_cycle(start, end) and unseen.has(end)
    }
}

spec fn Tiling.is_lowest(self, tile: Bits) -> Bool {
  opaque

  every lower in 0..tile { not (@is_tile(lower) and @share_a_cycle(tile, lower)) }
}

spec fn Tiling.leaves_alone(self, tile: Bits) -> Bool {
  @next(tile) == tile and not @rearranges_tiles
}

spec fn Tiling.leads(self, tile: Bits) -> Bool { @is_lowest(tile) and not @leaves_alone(tile) }

spec fn Sweeps.left(self) -> Int { 2 * @unsaved.size() + Int(@cycle is not none) }

// The leaders that haven't been saved are just those that are still to come.
spec fn Sweeps.is_sound(self, tiling: Tiling, job: Job) -> Bool {
  opaque

  (every tile: Bits { not @unsaved.has(tile) or job.times(tile) > 0 })
    and (every tile: Bits {
      to_come = @rest.times_left(tile) + Int(@next_leader == tile)
      to_come <= (if @next_leader is none { 0 } else { job.times(tile) })
        and (not tiling.leads(tile) or @unsaved.has(tile) == (to_come > 0))
    })
    and (if @next_leader is some(leader) {
      tiling.leads(leader) and job.times(leader) > 0
    } else {
      true
    })
    and if @cycle is some(cycle) {
      tiling.is_walk(@unsaved, cycle.leader, cycle.tile)
        and tiling.is_lowest(cycle.leader)
        and job.times(cycle.leader) > 0
        and not @unsaved.has(cycle.leader)
        and tiling.is_tile(cycle.twin)
    } else {
      tiling.has_whole_cycles(@unsaved)
    }
}

proof fn one_more_digit(tiling: Tiling, tile: Bits, digit: Size, value: Size) {
  spec done = digit * digit_bits

  require digit < tiling.target_terms.size / digit_values,
    value == (tile >> done) & (digit_values - 1)

  claim tiling.next(tile & ((1 << (done + digit_bits)) - 1))
    == tiling.next(tile & ((1 << done) - 1)) ^ tiling.target_terms[digit * digit_values + value]

  prove tile & ((1 << (done + digit_bits)) - 1) == (tile & ((1 << done) - 1)) ^ (value << done)
  targets_are_linear(tiling.pass, tiling.tile_mask, tile & ((1 << done) - 1), value << done)
}

proof fn targets_are_linear(pass: Mapping, mask: Bits, a: Bits, b: Bits) {
  claim pass.next_tile(mask, a ^ b)
    == pass.next_tile(mask, a) ^ (pass.next_tile(mask, b) ^ pass.next_tile(mask, 0))

  images_are_linear(pass, a, b)
}

proof fn a_target_has_one_source(tiling: Tiling, tile: Bits) {
  require tiling.is_tile(tile)
  claim tiling.pass.preimage(tiling.next(tile)) & ~tiling.tile_mask == tile

  tiles_move_whole(tiling.pass, tiling.tile_mask, tiling.pass.image(tile))
  preimage_undoes_image(tiling.pass, tile)
}

proof fn walking_on(tiling: Tiling, unseen: SpecSet<Bits>, start: Bits, end: Bits) {
  require tiling.is_walk(unseen, start, end), unseen.has(end)
  claim tiling.is_walk(unseen.without(end), start, tiling.next(end))

  prove every tile: Bits { not tiling.is_step(tile, tiling.next(end)) or tile == end } by {
    a_target_has_one_source(tiling, tile)
  }

  prove tiling.is_open_at(unseen.without(end), start, tiling.next(end))
  prove tiling.is_step(end, tiling.next(end))

  // So the walk is still on the cycle that it started on.
  prove tiling.share_a_cycle(start, tiling.next(end))
}

proof fn a_rising_cycle_starts_lowest(tiling: Tiling, unseen: SpecSet<Bits>, tile: Bits) {
  require tiling.has_whole_cycles(unseen), not unseen.has(tile)
  require every lower in 0..tile { not tiling.is_tile(lower) or unseen.has(lower) }
  claim tiling.is_lowest(tile)
}

proof fn a_cycle_has_one_lowest(tiling: Tiling, a: Bits, b: Bits) {
  require tiling.is_tile(a), tiling.is_tile(b), tiling.share_a_cycle(a, b), a != b
  claim not (tiling.is_lowest(a) and tiling.is_lowest(b))
}

proof fn a_job_has_whole_cycles(tiling: Tiling, job: Job) {
  require tiling.has_job(job)
  claim tiling.has_whole_cycles(tiling.tiles_of(job))
  claim every tile: Bits { job.times(tile) <= Int(tiling.is_tile(tile)) }

  prove job.keeps_its_tiles(tiling.pass)
}

proof fn the_leaders_reach_every_tile(tiling: Tiling, unsaved: SpecSet<Bits>) {
  require tiling.has_whole_cycles(unsaved)
  require every tile: Bits {
    not unsaved.has(tile) or tiling.is_tile(tile) and not tiling.leads(tile)
  }

  claim every tile: Bits { not unsaved.has(tile) or tiling.leaves_alone(tile) }

  the_leaders_reach_tiles_below(tiling, unsaved, 1 << tiling.pass.bit_count())
}

proof fn the_leaders_reach_tiles_below(tiling: Tiling, unsaved: SpecSet<Bits>, end: Bits) {
  require tiling.has_whole_cycles(unsaved),
    every tile: Bits { not (unsaved.has(tile) and tiling.leads(tile)) }
  claim every tile in 0..end { not unsaved.has(tile) or tiling.leaves_alone(tile) }
  decreases end

  if end > 0 {
    the_leaders_reach_tiles_below(tiling, unsaved, end - 1)
    if unsaved.has(end - 1) {
      prove every lower in 0..end - 1 {
        not (tiling.is_tile(lower) and tiling.share_a_cycle(end - 1, lower))
      } by {
        walking_on(tiling, unsaved, lower, lower)
      }
    }
  }
}
