// Reorders an array that's far larger than the caches, on real threads, and checks every value.
import random
import ../support/checking { reorder_and_check }
import ../support/requests { Request, random_low_high_swaps }

const qubits = 24

// Both halves of a value say where it started, so one that's torn in two is noticed.
data Value { start: u64, check: u64 }

fn value_for(index: Int) -> Value { Value { start: u64(index), check: ~u64(index) } }

fn cases() -> List<Request> {
  bits = List.filled_by(qubits, bit => bit)
  var all: List<Request> = [
    Request { positions: bits, flipped: bits },
    Request { positions: bits.reversed(), flipped: [] },
    Request { positions: bits.map(bit => (bit + 1) % qubits), flipped: [3] },

    // Cycles of three, four and seven bits have too many placements to keep.
    Request {
      positions: [1, 6, 3, 7, 5, 9, 0, 8, 2, 10, 11, 12, 13, 4] + bits[14..].reversed(),
      flipped: [2],
    },
  ]

  var rng = random.new(1)
  for swaps in [1, 2, 3, 4, 6, 8, 12, 24, 48] {
    var positions = copy bits
    for _ in 0..swaps { positions.swap(rng.below(qubits), rng.below(qubits)) }
    all.push(Request { positions, flipped: [rng.below(qubits)] })
  }

  // A plan's stages swap low bits with high ones, which leaves no bit to divide the jobs at.
  for flip_count in [0, 0, 1, 6] {
    positions = random_low_high_swaps(edit rng, qubits, swap_count: qubits / 2)
    all.push(Request { positions, flipped: positions[..flip_count] })
  }

  all
}

fn main() {
  for request in cases() { reorder_and_check(request, value_for) }
}
