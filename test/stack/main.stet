// Makes passes that are divided many times. test/stack.sh runs it on a small stack.
import indexbits { Mapping }
import parallel

const bit_count = 28

// A job's halves are far out of order at nearly every division of this pass.
fn awkward_pass() -> Mapping {
  lows: List<Int> = [8, 23, 17, 4, 3, 11, 7, 6, 0, 12, 10, 5, 9, 18]
  highs: List<Int> = [26, 22, 27, 2, 13, 24, 20, 25, 15, 1, 19, 21, 14, 16]
  Mapping.of(lows + highs, flipped: [2, 3, 4, 5, 7, 8, 11, 14, 15, 16, 19, 20, 21, 26, 27])
}

fn main() {
  var items = parallel.filled_by(1 << bit_count, index => u8.wrap(index))
  _ = indexbits.permute(edit items, awkward_pass())
}
