// Follows each cycle of a job's tiles, and lists the sweeps that move them. Nothing here touches an
// array.

part of indexbits

// A sweep fills the target of the tile that the one before it saved.
type Sweeps {
  cycle: Cycle?,
  next_leader: Bits?,

  // The job's tiles after that leader.
  rest: Indexes,

  unsaved: ProofOnly<SpecSet<Bits>>,
}

// A cycle whose leader has been saved, and hasn't been filled yet.
type Cycle {
  leader: Bits,

  // The tile that the buffer's items are bound for.
  tile: Bits,

  // This is as far along the next cycle as the tile is along this one.
  twin: Bits,
}

fn Sweeps.new(tiling: Tiling, _job: Job, tiles: IndexSet) -> Sweeps {
  proved require tiling.has_job(_job) and _job.tiles == tiles
  claim result.is_sound(tiling, _job)
  claim result.cycle is none
    and every tile: Bits { result.unsaved.has(tile) == (_job.times(tile) > 0) }
  claim never panics

  proof a_job_has_whole_cycles(tiling, _job)
  var rest = tiles.indexes()
  next_leader = tiling.next_leader(edit rest)
  Sweeps { cycle: none, next_leader, rest, unsaved: proof_only(tiling.tiles_of(_job)) }
}

fn Sweeps.next(edit self, tiling: Tiling, job: Job) -> Sweep? {
  proved require tiling.has_job(job) and @is_sound(tiling, job)
  claim @is_sound(tiling, job)
  claim if result is some(sweep) {
    (old self).progress().leads_to(@progress(), sweep, tiling, job) and @left() < (old self).left()
  } else {
    identical(self, old self) and @progress().is_finished(tiling)
  }

  claim never panics

  proof a_job_has_whole_cycles(tiling, job)
  if @cycle is some(cycle) and cycle.tile != cycle.leader {
    proof a_cycle_has_one_lowest(tiling, cycle.leader, cycle.tile)
    return @save(tiling, job, cycle, filled: cycle.tile)
  }

  // The sweep that saves the next leader fills the last one, if it can reach both. If there's none
  // to fill, the leader gets stale items until its cycle ends.
  unfilled = @cycle?.leader
  if @next_leader is some(leader) and job.in_same_slices(unfilled else leader, leader) {
    @next_leader = tiling.next_leader(edit @rest)
    cycle = Cycle { leader, tile: leader, twin: @next_leader else leader }
    return @save(tiling, job, cycle, filled: unfilled else leader)
  }

  last = unfilled else {
    prove @progress().is_finished(tiling) by { the_leaders_reach_every_tile(tiling, @unsaved) }
    return none
  }

  @cycle = none
  Sweep { saved: last, filled: last, upcoming: last }
}

// Returns the sweep that saves a cycle's tile, and moves on to its target.
inline fn Sweeps.save(edit self, tiling: Tiling, job: Job, cycle: Cycle, filled: Bits) -> Sweep {
  proved require tiling.is_walk(@unsaved, cycle.leader, cycle.tile) and @unsaved.has(cycle.tile)
  proved require tiling.is_tile(cycle.twin)
    and tiling.is_tile(filled)
    and tiling.is_tile(@next_leader else 0)
  claim result.saved == cycle.tile and result.filled == filled
  claim identical(self, Sweeps {
    ..old self,
    cycle: @cycle,
    unsaved: (old @unsaved).without(cycle.tile),
  })

  claim @cycle is some(now)
    and now.leader == cycle.leader
    and now.tile == tiling.next(cycle.tile)
    and tiling.is_tile(now.twin)
    and tiling.is_walk(@unsaved, now.leader, now.tile)
  claim never panics

  proof walking_on(tiling, @unsaved, cycle.leader, cycle.tile)
  target = tiling.target(cycle.tile)
  following = if target == cycle.leader { @next_leader else target } else { target }
  upcoming = if job.in_same_slices(cycle.tile, following) { following } else { cycle.twin }
  @cycle = Cycle { leader: cycle.leader, tile: target, twin: tiling.target(cycle.twin) }
  @unsaved = proof_only(@unsaved.without(cycle.tile))
  Sweep { saved: cycle.tile, filled, upcoming }
}

// Whether two of a job's tiles lie in the same slices.
fn Job.in_same_slices(self, tile: Bits, other: Bits) -> Bool { (tile ^ other) >> @slice_bits == 0 }

fn Tiling.next_leader(self, edit tiles: Indexes) -> Bits? {
  proved require every tile: Bits { tiles.times_left(tile) == 0 or @is_tile(tile) }
  claim if result is some(leader) {
    @leads(leader)
  } else {
    every tile: Bits { tiles.times_left(tile) == 0 }
  }

  claim every tile: Bits {
    skipped = (old tiles).times_left(tile) - tiles.times_left(tile) - Int(result == tile)
    skipped == 0 or skipped > 0 and not @leads(tile)
  }

  claim never panics
  claim terminates

  loop {
    invariant every other: Bits {
      skipped = (old tiles).times_left(other) - tiles.times_left(other)
      skipped == 0 or skipped > 0 and not @leads(other)
    }

    decreases (1 << max_bits) - tiles.count

    tile = try tiles.next()
    if @is_leader(tile) { return tile }
  }
}

// The claims above are written in these terms, which are never compiled.

spec fn Tiling.has_job(self, job: Job) -> Bool {
  job.is_sound(@pass) and job.tile_mask == @tile_mask
}

// How far a job has got.
spec data Progress {
  // The tiles that still have their own items.
  unsaved: SpecSet<Bits>,

  // A tile that has neither those nor its new ones.
  stale: Bits?,

  // The tile that the buffer's items are bound for.
  due: Bits?,
}

spec fn Sweeps.progress(self) -> Progress {
  Progress { unsaved: @unsaved, stale: @cycle?.leader, due: @cycle?.tile }
}

// A sweep only writes over items that have been saved, and the buffer's items only leave it for the
// tile that they're bound for.
spec fn Progress.leads_to(self, after: Progress, sweep: Sweep, tiling: Tiling, job: Job) -> Bool {
  opaque

  (saved, filled) = (Bits(sweep.saved), Bits(sweep.filled))
  job.times(saved) > 0
    and job.times(filled) > 0
    and job.in_same_slices(filled, saved)
    and (every tile: Bits {
      after.unsaved.has(tile) == (@unsaved.has(tile) and tile != saved)
    })
    and if not @unsaved.has(saved) {
      // It ends a cycle.
      saved == filled
        and @due == filled
        and @stale == filled
        and after.stale is none
        and after.due is none
    } else {
      after.due == tiling.next(saved)
        and if saved != filled {
          // It ends one, and starts another.
          not @unsaved.has(filled) and @due == filled and @stale == filled and after.stale == saved
        } else if @due is none {
          // It starts one.
          @stale is none and after.stale == saved
        } else {
          @due == filled and after.stale == @stale
        }
    }
}

// The only tiles that are left are those in which nothing moves.
spec fn Progress.is_finished(self, tiling: Tiling) -> Bool {
  @stale is none and every tile: Bits { not @unsaved.has(tile) or tiling.leaves_alone(tile) }
}
