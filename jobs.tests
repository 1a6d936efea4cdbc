import random
import ./support/requests { random_low_high_swaps, random_request, random_swaps_and_flips }

// Returns a core's share of a pass with the default tiles. Six divisions are enough for 64 cores.
fn share_of(pass: Mapping, limit: Size = 6) -> Share {
  Job.whole(pass, pass.working_tile(default_tile_bits), default_tile_bits).core_share(pass, limit)
}

test "jobs are divided at bits that stay put, and at ones that are swapped or flipped" {
  same = Mapping.identity(30)
  bits = List.filled_by(30, bit => bit)
  pass = each(
    same.then_swap(0, 5),
    same.then_swap(0, 29),
    same.then_swap(0, 28).then_flip(25),
    same.then_swap(0, 29).then_swap(28, 27),
    same.then_swap(29, 28).then_swap(28, 27),
    Mapping.of(bits, flipped: bits),
  )
  expect share_of(pass).divisions == 6
}

test "a reversal is divided, though its tiles reach across the whole array" {
  expect share_of(Mapping.of(List.filled_by(30, bit => 29 - bit))).divisions == 2
}

test "a reversal with flips is shared among four cores" {
  bits = List.filled_by(28, bit => bit)
  flipped: List<Int> =
    each(bits[..14], [2, 4, 5, 6, 9, 15, 16, 17, 23], bits.filter(bit => bit % 2 == 0), bits[14..])
  for pass in Mapping.of(bits.reversed(), flipped).passes() { expect share_of(pass).divisions >= 2 }
}

test "any swaps of low bits with high ones are shared among the cores" (seed: u32) {
  var rng = random.new(seed), pass = Mapping.identity(28)
  for low, high in random_low_high_swaps(edit rng, 28, swap_count: 14)[..14] {
    if rng.below(8) > 0 { pass = pass.then_swap(low, high) }
  }

  expect share_of(pass).divisions >= 2
}

// The most time that a mapping could take on four cores, if a pass takes 4 on one.
fn time_of(mapping: Mapping) -> Int {
  mapping.passes().sum(pass => 4 >> min(share_of(pass).divisions, 2))
}

type LargeBitCount = Int where 24 <= it <= max_bits

test "separate swaps and flips take no longer together than one after the other" (
  bit_count: LargeBitCount,
  seed: u32,
) {
  var rng = random.new(seed)
  request = random_swaps_and_flips(edit rng, bit_count)
  swaps = Mapping.of(request.positions)
  flips = Mapping.of(List.filled_by(bit_count, bit => bit), request.flipped)
  both = request.mapping()
  expect time_of(both) <= time_of(swaps) + time_of(flips)

  // A second pass can only be faster if one pass would leave some cores idle.
  expect both.passes().size <= 1 or share_of(both).divisions < 2
  expect swaps.passes().size <= 1 and flips.passes().size <= 1
}

test "a core's share counts its items in every turn" {
  bits = List.filled_by(28, bit => bit)
  (flipped, sixteenths) = each((bits[..0], 4), (bits[6..7], 7), (bits[..14], 16))
  expect share_of(Mapping.of(bits.reversed(), flipped), wanted_divisions).items
    == F64(sixteenths << 24)
}

test "a small array is one job" {
  expect share_of(Mapping.identity(18).then_flip(0)).divisions == 0
}

test "a few shuffles sort the halves for any mask" {
  var division = Division { mask: each(1..64), start_steps: [1, 2, 4, 8, 16, 32] }
  for _ in 0..max_shuffles { division = division.shuffled() }
  expect division.is_sorted()
}

// This follows one line of divisions, so it reaches arrays that are too large to make.
test "a job's slices hold its tiles, and the ones that they're sent to" (
  bit_count: BitCount,
  tile_bits: TileBits,
  seed: u32,
) {
  var rng = random.new(seed)
  for pass in random_request(edit rng, bit_count).mapping().passes(tile_bits) {
    var job = Job.whole(pass, pass.working_tile(tile_bits), tile_bits)
    while job.tiles is some(tiles) {
      var index = tiles.first | (rng.below(1 << bit_count) & job.tile_mask)
      for step in tiles.steps { index ^= step * rng.below(2) }

      // These panic if no slice has the index.
      _ = job.slice_of(index)
      _ = job.slice_of(pass.destination(index))

      turns = job.turns(pass)
      turn = turns[rng.below(turns.size)]
      division = turn.division(pass) else break
      parts = turn.parts(pass, division)
      job = parts[rng.below(parts.size)]
    }
  }
}
