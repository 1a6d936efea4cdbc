// Reorders an array that's far larger than the caches, on real threads, and checks every value.
import indexbits { Mapping }
import parallel
import random
import ../support/requests { random_low_high_swaps }

const qubits = 24

// Both halves of a value say where it started, so one that's torn in two is noticed.
data Value { start: u64, check: u64 }

fn expect_in_place(items: [Value], positions: [Int], flips: Int) {
  parallel.each_index(items.size, index => {
    var moved = 0
    for bit, position in positions { moved |= (((index ^ flips) >> bit) & 1) << position }
    if items[moved] != value_for(index) { panic("the value from {index} isn't at {moved}") }
  })
}

fn value_for(index: Int) -> Value { Value { start: u64(index), check: ~u64(index) } }

fn reorder_and_check(positions: [Int], flipped: [Int]) {
  var items = List.filled_by(1 << qubits, value_for)
  _ = indexbits.permute(edit items, Mapping.of(positions, flipped))
  expect_in_place(items, positions, flipped.sum(bit => 1 << bit))
}

fn main() {
  bits = List.filled_by(qubits, bit => bit)
  reorder_and_check(bits, flipped: bits)
  reorder_and_check(bits.reversed(), flipped: [])
  reorder_and_check(bits.map(bit => (bit + 1) % qubits), flipped: [3])

  // Cycles of three, four and seven bits have too many placements to keep.
  reorder_and_check(
    [1, 6, 3, 7, 5, 9, 0, 8, 2, 10, 11, 12, 13, 4] + bits[14..].reversed(),
    flipped: [2],
  )

  var rng = random.new(1)
  for swaps in [1, 2, 3, 4, 6, 8, 12, 24, 48] {
    var positions = copy bits
    for _ in 0..swaps { positions.swap(rng.below(qubits), rng.below(qubits)) }
    reorder_and_check(positions, flipped: [rng.below(qubits)])
  }

  // A plan's stages swap low bits with high ones, which leaves no bit to divide the jobs at.
  for flip_count in [0, 0, 1, 6] {
    positions = random_low_high_swaps(edit rng, qubits, swap_count: qubits / 2)
    reorder_and_check(positions, flipped: positions[..flip_count])
  }
}
