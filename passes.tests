import random
import ./support/requests { random_request }

fn rotation(bit_count: BitCount) -> Mapping {
  Mapping.of(List.filled_by(bit_count, bit => (bit + 1) % bit_count))
}

test "any number of separate swaps, with flips that leave no core idle, take one pass" {
  reversal = Mapping.of(List.filled_by(30, bit => 29 - bit), flipped: [0, 7, 29])
  expect reversal.passes(each(2..=max_bits)) == [reversal]
}

test "a reversal and its flips take one pass each, alone or together" {
  bits = List.filled_by(28, bit => bit)
  (reversal, flips) = (Mapping.of(bits.reversed()), Mapping.of(bits, flipped: bits[..14]))
  expect reversal.passes() == [reversal] and flips.passes() == [flips]
  expect reversal.then(flips).passes() == [reversal, flips]
}

test "flips get a pass of their own from 21 bits on" {
  bits = List.filled_by(21, bit => bit)
  expect Mapping.of(bits.reversed(), flipped: bits[..10]).passes()
    == [Mapping.of(bits.reversed()), Mapping.of(bits, flipped: bits[11..])]

  smaller = Mapping.of(bits[..20].reversed(), flipped: bits[..10])
  expect smaller.passes() == [smaller]
}

test "flips get no pass of their own on a small array, or with other tiles" {
  (bit_count, tile_bits) = each((each(2..=20), default_tile_bits), (28, each(2, 13, 15, max_bits)))
  bits = List.filled_by(bit_count, bit => bit)
  mapping = Mapping.of(bits.reversed(), flipped: bits[..bit_count / 2])
  expect mapping.passes(tile_bits) == [mapping]
}

test "flips get no pass of their own beside a longer cycle" {
  bits = List.filled_by(28, bit => bit)
  mapping = Mapping.of(bits.reversed(), flipped: bits[..14]).then_swap(12, 13)
  expect mapping.passes() == [mapping]
}

test "a long cycle takes one pass if a tile can hold it, or doesn't need it" {
  short = Mapping.identity(30).then_swap(0, 20).then_swap(0, 29).then_swap(0, 5)
  high = Mapping.of(List.filled_by(30, bit => if bit < 10 { bit } else { 10 + (bit + 1) % 20 }))
  expect short.passes().size == 1 and high.passes().size == 1 and rotation(12).passes().size == 1
}

test "a cycle through every bit of a large array takes two passes" {
  [first, second] = rotation(30).passes() else panic("expected two passes")
  expect first.then(second) == rotation(30)
  expect first.then(first).is_identity() and second.then(second).is_identity()
}

test "every pass has tiles that fit, with long rows" (
  bit_count: BitCount,
  tile_bits: TileBits,
  seed: u32,
) {
  var rng = random.new(seed)
  for pass in random_request(edit rng, bit_count).mapping().passes(tile_bits) {
    tile = each(pass.largest_tile(tile_bits), pass.working_tile(tile_bits))
    expect not pass.is_identity()
    expect tile.count_ones() <= tile_bits
    for bit in 0..bit_count {
      is_in_tile = ((tile >> bit) & 1) == 1
      expect is_in_tile == (((tile >> pass.position_of(bit)) & 1) == 1)
      expect is_in_tile or bit >= tile_bits / 3
    }
  }
}
