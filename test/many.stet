// Reorders thousands of small arrays with small tiles, on real threads, and checks every value.
// That reaches far more ways of dividing a pass than the tests have time for.
import indexbits { Mapping }
import random

fn reorder_and_check(positions: [Int], flipped: [Int], tile_bits: indexbits.TileBits) {
  var items = List.filled_by(1 << positions.size, index => index)
  _ = indexbits.permute(edit items, Mapping.of(positions, flipped), tile_bits)
  flips = flipped.sum(bit => 1 << bit)
  for at, index in items {
    var moved = 0
    for bit, position in positions { moved |= (((index ^ flips) >> bit) & 1) << position }
    if moved != at {
      panic("{positions}, flipping {flipped}, is wrong with tile_bits {tile_bits}")
    }
  }
}

fn main() {
  var rng = random.new(1)
  for _ in 0..10_000 {
    bits = List.filled_by(rng.below(18), bit => bit)

    // Some of the bits are put in cycles, which are mostly short.
    var unmoved = copy bits, positions = copy bits
    rng.shuffle(edit unmoved)
    longest = 2 + rng.below(1 + rng.below(8))
    while unmoved.pop() is some(first) {
      for _ in 0..max(rng.below(longest), rng.below(longest)) {
        positions.swap(first, unmoved.pop() else break)
      }
    }

    flips_in_four = rng.below(4)
    flipped = bits.filter(_ => rng.below(4) < flips_in_four)
    reorder_and_check(positions, flipped, 2 + rng.below(1 + rng.below(12)))
  }
}
