// Checks that reordering only takes a few tiles of memory for each core, beyond the array. The
// items are single bytes, since a pass's tables are then at their largest beside its tiles.
import cores
import indexbits { Mapping }
import parallel
import random
import unix { Process }

const bit_count = 28

const max_tiles_per_core = 4

// These are large enough for a few of them to stand out from the stack that dividing a pass takes.
// The default ones aren't, so they're allowed that as well.
const large_tile_bits = 19
const stack_bytes = 512 << 10

fn peak_bytes() -> Int {
  :ok(_, _, peak) = Process.resource_usage() else panic("can't read the peak memory")
  peak
}

fn around_cycles(cycles: [List<Int>], flipped: [Int]) -> Mapping {
  var positions = List.filled_by(bit_count, bit => bit)
  for cycle in cycles {
    for at, bit in cycle { positions[bit] = cycle[(at + 1) % cycle.size] }
  }

  Mapping.of(positions, flipped)
}

fn cases() -> List<(Text, Mapping)> {
  var bits = List.filled_by(bit_count, bit => bit), rng = random.new(1)

  // With the flip, it takes 840 of these to bring a tile's items back to where they began.
  uneven: List<List<Int>> = [
    [0, 4, 5],
    [1, 6, 7, 8, 9],
    [2, 10, 11, 12, 13, 14, 15],
    [3, 16, 17, 18],
  ]
  var all: List<(Text, Mapping)> = [
    ("one swap", around_cycles([[0, 27]], flipped: [])),
    ("cycles of uneven lengths", around_cycles(uneven, flipped: [3])),
    ("a reversal", Mapping.of(bits.reversed())),
    ("a rotation", around_cycles([bits], flipped: [])),
  ]

  for number in 1..=4 {
    rng.shuffle(edit bits)
    all.push(("shuffle {number}", Mapping.of(bits, flipped: bits[..number])))
  }

  all
}

fn main() -> u8 {
  // This starts the threads too.
  var items = parallel.filled_by(1 << bit_count, index => u8.wrap(index))
  before = peak_bytes()
  for (tile_bits, allowance) in [(indexbits.default_tile_bits, stack_bytes), (large_tile_bits, 0)] {
    // The tables that the cores share count as one more core.
    limit = ((max_tiles_per_core << tile_bits) + allowance) * (cores.count() + 1)
    for (name, mapping) in cases() {
      _ = indexbits.permute(edit items, mapping, tile_bits)
      extra = peak_bytes() - before
      if extra > limit {
        Log.line("{name} with tile_bits {tile_bits} took {extra} bytes beyond the array")
        return 1
      }
    }
  }

  0
}
