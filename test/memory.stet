// Checks that reordering only takes a few tiles of memory for each core, beyond the array. The
// items are single bytes, since a pass's tables are then at their largest beside its tiles.
import cores
import indexbits { Mapping }
import parallel
import random
import unix { Process }
import ../support/requests { around_cycles, uneven_cycles }

const bit_count = 28

const max_tiles_per_core = 4

// These are large enough for a few of them to stand out from the stack that dividing a pass takes.
// The default ones aren't, so they're allowed that as well.
const large_tile_bits = 19
const stack_bytes = 512 << 10

fn peak_bytes() -> Int {
  :ok(_, _, peak) = Process.resource_usage() else panic("can't read the peak memory")
  peak
}

fn cases() -> List<(Text, Mapping)> {
  var bits = List.filled_by(bit_count, bit => bit), rng = random.new(1)

  var all: List<(Text, Mapping)> = [
    ("one swap", around_cycles(bit_count, [[0, 27]], flipped: []).mapping()),
    ("cycles of uneven lengths", uneven_cycles(bit_count).mapping()),
    ("a reversal", Mapping.of(bits.reversed())),
    ("a rotation", around_cycles(bit_count, [bits], flipped: []).mapping()),
  ]

  for number in 1..=4 {
    rng.shuffle(edit bits)
    all.push(("shuffle {number}", Mapping.of(bits, flipped: bits[..number])))
  }

  all
}

fn main() -> u8 {
  // This starts the threads too.
  var items = parallel.filled_by(1 << bit_count, index => u8.wrap(index))
  before = peak_bytes()
  for (tile_bits, allowance) in [(indexbits.default_tile_bits, stack_bytes), (large_tile_bits, 0)] {
    // The tables that the cores share count as one more core.
    limit = ((max_tiles_per_core << tile_bits) + allowance) * (cores.count() + 1)
    for (name, mapping) in cases() {
      _ = indexbits.permute(edit items, mapping, tile_bits)
      extra = peak_bytes() - before
      if extra > limit {
        Log.line("{name} with tile_bits {tile_bits} took {extra} bytes beyond the array")
        return 1
      }
    }
  }

  0
}
