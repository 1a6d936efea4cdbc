// Makes passes that are divided many times. test/stack.sh runs it on a small stack. It isn't
// beside that script, since Stet would then run it as a script of its own, on a full stack.
import indexbits { Mapping }
import parallel
import random

const bit_count = 28

// With the smallest tiles, this many bits are divided as often as 32 are with the default ones.
const small_bit_count = 20

// A job's halves are far out of order at nearly every division of this pass.
fn awkward_pass() -> Mapping {
  lows: List<Int> = [8, 23, 17, 4, 3, 11, 7, 6, 0, 12, 10, 5, 9, 18]
  highs: List<Int> = [26, 22, 27, 2, 13, 24, 20, 25, 15, 1, 19, 21, 14, 16]
  Mapping.of(lows + highs, flipped: [2, 3, 4, 5, 7, 8, 11, 14, 15, 16, 19, 20, 21, 26, 27])
}

// Ranges from one swap to a full shuffle, with any share of the bits flipped.
fn random_mapping(edit rng: random.Rng, count: Size) -> Mapping {
  var positions = List.filled_by(count, bit => bit)
  for _ in 0..=rng.below(2 * count) { positions.swap(rng.below(count), rng.below(count)) }
  flips_in_four = rng.below(4)
  Mapping.of(positions, flipped: positions.filter(_ => rng.below(4) < flips_in_four))
}

fn main() {
  var items = parallel.filled_by(1 << bit_count, index => u8.wrap(index))
  _ = indexbits.permute(edit items, awkward_pass())

  var rng = random.new(1)
  for _ in 0..8 {
    _ = indexbits.permute(edit items, random_mapping(edit rng, bit_count))
  }

  for _ in 0..100 {
    mapping = random_mapping(edit rng, small_bit_count)
    _ = indexbits.permute(edit items[..1 << small_bit_count], mapping, tile_bits: 2)
  }
}
