// Reorders thousands of small arrays with small tiles, on real threads, and checks every value.
// That reaches far more ways of dividing a pass than the tests have time for.
import random
import ../support/checking { reorder_and_check }
import ../support/requests { Request }

fn main() {
  var rng = random.new(1)
  for _ in 0..10_000 {
    bits = List.filled_by(rng.below(18), bit => bit)

    // Some of the bits are put in cycles, which are mostly short.
    var unmoved = copy bits, positions = copy bits
    rng.shuffle(edit unmoved)
    longest = 2 + rng.below(1 + rng.below(8))
    while unmoved.pop() is some(first) {
      for _ in 0..max(rng.below(longest), rng.below(longest)) {
        positions.swap(first, unmoved.pop() else break)
      }
    }

    flips_in_four = rng.below(4)
    flipped = bits.filter(_ => rng.below(4) < flips_in_four)
    tile_bits = 2 + rng.below(1 + rng.below(12))
    reorder_and_check(Request { positions, flipped }, index => index, tile_bits)
  }
}
