import random
import ./support/requests { random_request }

// Returns the sweeps of each job that a pass is divided into.
fn sweeps_by_job(tiling: Tiling, tile_bits: TileBits) -> List<List<Sweep>> {
  var jobs: List<Job> = [Job.whole(tiling.pass, tiling.tile_mask, tile_bits)]
  var all = List<List<Sweep>>()
  while jobs.pop() is some(job) {
    for turn in job.turns(tiling.pass) {
      if turn.useful_division(tiling.pass) is some(division) {
        jobs.append(turn.parts(tiling.pass, division))
      } else if turn.tiles is some(tiles) {
        var sweeps = Sweeps.new(tiling, turn, tiles), listed = List<Sweep>()
        while sweeps.next(tiling, turn) is some(sweep) { listed.push(sweep) }
        all.push(listed)
      }
    }
  }

  all
}

type SmallBitCount = Int where 0 <= it <= 11
type SmallTileBits = Int where 2 <= it <= 4

test "each tile that moves is in one job, and only a cycle's leader is swept twice" (
  bit_count: SmallBitCount,
  tile_bits: SmallTileBits,
  seed: u32,
) {
  var rng = random.new(seed)
  for pass in random_request(edit rng, bit_count).mapping().passes(tile_bits) {
    tiling = Tiling.new(pass, tile_bits)
    var jobs = List.filled(1 << bit_count, 0), visits = List.filled(1 << bit_count, 0)
    for sweeps in sweeps_by_job(tiling, tile_bits) {
      for sweep in sweeps { visits[sweep.saved] += 1 }
      for tile in Set.of(sweeps.map(sweep => sweep.saved)) { jobs[tile] += 1 }
    }

    for index in 0..1 << bit_count {
      (tile, moved) = (index & ~tiling.tile_mask, pass.destination(index))
      expect jobs[tile] == 1 or (jobs[tile] == 0 and moved == index)
      expect visits[tile] <= if tile <= moved { 2 } else { 1 }
    }
  }
}
