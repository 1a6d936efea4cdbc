// Checks by the clock that separate swaps and flips take about as long together as one after the
// other, on 2^28 complex doubles. It needs four idle cores, 4 GB and a few minutes:
//
//     stet build slow/flips.stet -o tmp/flips && tmp/flips
import indexbits { Mapping }
import parallel
import random
import ../support/requests { random_low_high_swaps }

const bit_count = 28
const round_count = 3

// Times on a shared machine vary by this much from one run to the next.
const max_ratio = 1.3

data Complex { re: F64, im: F64 }

// Returns each mapping's best time. They take turns, so that a busy spell slows them all alike.
fn best_seconds(edit items: [Complex], mappings: [Mapping]) -> List<F64> {
  var best = List.filled(mappings.size, F64.infinity())
  for _ in 0..round_count {
    for at, mapping in mappings {
      start = Clock.monotonic()
      _ = indexbits.permute(edit items, mapping)
      best[at] = min(best[at], (Clock.monotonic() - start).float_seconds())
    }
  }

  best
}

// Returns the positions and the flipped bits of each case.
fn cases() -> List<(List<Int>, List<Int>)> {
  bits = List.filled_by(bit_count, bit => bit)
  var all: List<(List<Int>, List<Int>)> = [
    (bits.reversed(), bits[..14]),
    (bits.reversed(), [2, 4, 5, 6, 9, 15, 16, 17, 23]),
    (bits.reversed(), bits.filter(bit => bit % 2 == 0)),
    (bits.reversed(), bits[14..]),
  ]

  var rng = random.new(1)
  for _ in 0..8 {
    all.push((bits.reversed(), bits.filter(_ => rng.below(2) == 0)))

    positions = random_low_high_swaps(edit rng, bit_count, swap_count: bit_count / 2)
    all.push((positions, bits.filter(_ => rng.below(2) == 0)))
  }

  all
}

fn main() -> u8 {
  var items = parallel.filled_by(1 << bit_count, index => Complex { re: F64(index), im: 0.0 })
  var code: u8 = 0
  for (positions, flipped) in cases() {
    parts = [Mapping.of(positions), Mapping.of(positions.sorted(), flipped)]
    seconds = best_seconds(edit items, parts + [Mapping.of(positions, flipped)])
    (apart, together) = (seconds[0] + seconds[1], seconds[2])
    Console.print("{together.to_fixed(2)} s together, and {apart.to_fixed(2)} s apart")
    if together > max_ratio * apart {
      Log.line("{positions}, flipping {flipped}, is too slow")
      code = 1
    }
  }

  code
}
