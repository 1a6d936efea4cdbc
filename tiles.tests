import random
import ./support/requests { around_cycles, numbered, random_request, uneven_cycles }

fn Placement.bytes(self) -> Int { 8 * (@rows.size + @lines.size + @within_line.size) }

// Tables are at their largest beside a tile when its items are single bytes. With tiny tiles, a few
// kilobytes are allowed.
fn expect_a_few_tiles(pass: Mapping, tile_bits: TileBits) {
  tiling = Tiling.new(pass, tile_bits)
  tile_bytes = max(1 << tile_bits, 4096)
  shared_bytes =
    8 * tiling.target_terms.size + tiling.placements.sum(placement => placement.bytes())
  expect shared_bytes <= 3 * tile_bytes

  // Each job has these.
  cut = Cut.new(tiling, Job.whole(pass, tiling.tile_mask, tile_bits), 0)
  expect tiling.buffer.size + tiling.buffer.placement(pass).bytes() <= 2 * tile_bytes
  expect 8 * cut.rows.size <= tile_bytes
}

test "cycles of uneven lengths only take a few tiles of memory" {
  expect_a_few_tiles(uneven_cycles(28).mapping(), 19)
}

type ModestTileBits = Int where 2 <= it <= 18

test "any pass only takes a few tiles of memory" (
  bit_count: BitCount,
  tile_bits: ModestTileBits,
  seed: u32,
) {
  var rng = random.new(seed)
  for pass in random_request(edit rng, bit_count).mapping().passes(tile_bits) {
    expect_a_few_tiles(pass, tile_bits)
  }
}

test "a pass with too many placements to keep matches the plain version" {
  request = around_cycles(11, [[0, 3], [1, 2, 4], [8, 9, 10]], flipped: each([], [0], [1, 9]))
  expect Tiling.new(request.mapping(), 5).placements.is_empty()
  var items = numbered(11)
  expect permute(edit items, request.mapping(), 5) == 1
  expect items == request.permuted(numbered(11))
}

test "swaps and flips never have to work out a placement for each sweep" {
  pass = Mapping.of(List.filled_by(30, bit => 29 - bit), flipped: [0, 1, 28])
  expect not Tiling.new(pass, each(2..=16)).placements.is_empty()
}
