import indexbits { Mapping, SizeMismatch, permute }
import random
import ../support/requests { Request, numbered, random_request }

type SmallBitCount = Int where 0 <= it <= 11
type SmallTileBits = Int where 2 <= it <= 9

fn expect_as_plain(request: Request, tile_bits: indexbits.TileBits) {
  var items = numbered(request.positions.size)
  expected = request.permuted(items)
  passes = permute(edit items, request.mapping(), tile_bits)
  expect items == expected
  expect passes <= 2 and (passes == 0) == (expected == numbered(request.positions.size))
}

test "reversing three bits gives the order of an FFT's input" {
  var items = numbered(3)
  expect permute(edit items, Mapping.of([2, 1, 0])) == 1
  expect items == [0, 4, 2, 6, 1, 5, 3, 7]
}

test "an item moves to its destination, and not from it" {
  var items = numbered(3)
  _ = permute(edit items, Mapping.of([1, 2, 0], flipped: [0]))
  expect items == [1, 5, 0, 4, 3, 7, 2, 6]
}

test "a slice is reordered, and the rest of its list stays put" {
  var items = List.filled_by(12, index => index)
  expect permute(edit items[3..=10], Mapping.of([1, 2, 0], flipped: [2])) == 1
  expect items == [0, 1, 2, 7, 3, 8, 4, 9, 5, 10, 6, 11]
}

test "every mapping of up to four bits matches the plain version" {
  bit_count = each(0..=4)
  var unused = List.filled_by(bit_count, bit => bit), positions = List<Int>()
  while not unused.is_empty() { positions.push(unused.remove(each(0..unused.size))) }
  for flips in 0..1 << bit_count {
    flipped = positions.filter(bit => (flips >> bit) & 1 == 1)
    for tile_bits in 2..=4 { expect_as_plain(Request { positions, flipped }, tile_bits) }
  }
}

test "random mappings match the plain version" (
  bit_count: SmallBitCount,
  tile_bits: SmallTileBits,
  seed: u32,
) {
  var rng = random.new(seed)
  expect_as_plain(random_request(edit rng, bit_count), tile_bits)
}

test "every way of dividing a pass into jobs matches the plain version" {
  // Each of the top five bits stays, is flipped, or is swapped with a lower one.
  var positions = List.filled_by(11, bit => bit), flipped = List<Int>()
  for bit in 6..11 {
    match each("stays", "flips", "swaps") {
      "flips" => flipped.push(bit)
      "swaps" => positions.swap(bit, bit - 6)
      else => {}
    }
  }

  expect_as_plain(Request { positions, flipped }, 2)
}

test "jobs that need all of their slices match the plain version" {
  // No job can be divided at just the top four bits, and the next ones are swapped.
  positions: List<Int> = [12, 1, 8, 7, 6, 5, 4, 3, 2, 10, 11, 9, 0]
  flipped: List<Int> = each([], [8], [0, 2, 8], [5, 7, 10])
  expect_as_plain(Request { positions, flipped }, 3)
}

test "tiles of the default size match the plain version" {
  var rng = random.new(each(0..12))
  expect_as_plain(random_request(edit rng, 16), indexbits.default_tile_bits)
}

data Complex { re: F64, im: F64 }

test "odd floats arrive unchanged" {
  odd = [-0.0, 0.0, F64.from_bits(1), F64.infinity(), -F64.infinity(), 0.0 / 0.0, F64.max_value()]
  var items = List.filled_by(64, index => Complex { re: odd[index % 7], im: odd[index / 7 % 7] })
  request = Request { positions: [1, 2, 3, 4, 5, 0], flipped: [2] }
  expected = request.permuted(items)
  expect permute(edit items, request.mapping(), tile_bits: 3) == 2
  expect items.map(z => (z.re.bits(), z.im.bits())) == expected.map(z => (z.re.bits(), z.im.bits()))
}

test "an array of the wrong size is refused, and left as it was" {
  size = each(0, 2, 3, 5, 8)
  var items = List.filled_by(size, index => index)
  expect permute(edit items, Mapping.of([1, 0])) fails :wrong_size(SizeMismatch { expected: 4, .. })
  expect items == List.filled_by(size, index => index)
}

test "the largest tile_bits matches the plain version" {
  var rng = random.new(each(0..8))
  expect_as_plain(random_request(edit rng, each(0, 1, 7)), indexbits.max_bits)
}
