// Permutes a huge power-of-two array by rearranging and flipping its index bits, in place and in
// cache-sized tiles.

pub module

part bits, mapping, passes, register, uses, planner, staging, scheduler
part parity, jobs, slices, tiles, cycles, buffer, pieces, mover, sweeps
part proofs/bits, proofs/planning, proofs/parities, proofs/slicings, proofs/dividing, proofs/walks
part proofs/places, proofs/cutting, proofs/trading, proofs/memories, proofs/moving, proofs/lending
part proofs/stagings, proofs/scheduling, proofs/gates

import parallel

// Why a request was refused.
pub type Error =
  | too_many_bits(Int)
  | no_such_bit(Int)
  | repeated_position(Int)
  | repeated_flip(Int)
  | wrong_size(SizeMismatch)
  | not_a_power_of_two(Int)
  | too_many_qubits(Int)

// The number of items that a mapping is for, and the number that the array has.
pub data SizeMismatch { expected: Int, found: Int }

Error is Shown {
  fn text(self) -> Text {
    match self {
      :too_many_bits(count) => "an index has at most {max_bits} bits, and not {count}"
      :no_such_bit(bit) => "the index has no bit {bit}"
      :repeated_position(position) => "two bits move to position {position}"
      :repeated_flip(bit) => "bit {bit} is listed twice among the flips"
      :wrong_size(sizes) => "the mapping is for {sizes.expected} items, and not {sizes.found}"
      :not_a_power_of_two(size) => "the array has {size} items, which isn't a power of two"
      :too_many_qubits(operation) =>
        "operation {operation} has more qubits than there are low positions"
    }
  }
}

// Moves the item at each index `i` to `mapping.destination(i)`, and returns the number of passes
// that it made over the array. If a pass is stopped for any reason, values may be lost, and the
// array has to be loaded again.
pub fn permute<T: Plain>(
  edit items: [T],
  mapping: Mapping,
  tile_bits: TileBits = default_tile_bits,
) -> Int fails Error {
  claim fails == (items.size != 1 << mapping.bit_count())
  claim if fails or mapping.is_identity() { run_pass never called }
  claim run_pass.calls.size <= 2
  claim if succeeds { run_pass.calls.size == result }
  claim if fails or mapping.is_identity() { identical(items, old items) }
  claim if succeeds { result == mapping.passes(tile_bits).size }
  claim if succeeds { mapping.reorders(old items, items) }
  claim never panics except ["deep recursion"]
  claim terminates

  mapping.check_size(items.size)
  passes = mapping.passes(tile_bits)
  match passes {
    [] => {
      proof the_identity_moves_nothing(mapping, items)
    }
    [only] => run_pass(edit items, only, tile_bits)
    [first, second, ..] => {
      run_pass(edit items, first, tile_bits)
      spec between = items
      run_pass(edit items, second, tile_bits)
      proof reorderings_combine(first, second, old items, between, items)
    }
  }

  passes.size
}

// Makes one pass over the array. Nothing else in the package moves items, so a claim that this is
// never called says that there's no pass.
fn run_pass<T: Plain>(edit items: [T], pass: Mapping, tile_bits: TileBits) {
  proved require items.size == 1 << pass.bit_count()
  claim pass.reorders(old items, items)
  claim never panics except ["deep recursion"]
  claim terminates

  tiling = Tiling.new(pass, tile_bits)
  run_whole_job(Task { tiling, job: Job.whole(pass, tiling.tile_mask, tile_bits) }, edit items)
}

// Each item of `before` is at its destination in `after`.
pub spec fn Mapping.reorders<T: Exact>(self, before: [T], after: [T]) -> Bool {
  before.size == 1 << @bit_count()
    and after.size == before.size
    and every index, item in before { identical(after[@destination(index)], item) }
}
