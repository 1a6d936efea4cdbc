// Slow, obvious versions that the tests compare the package with, and random inputs for them.
import indexbits { Mapping }
import random

// A mapping as a user would write it down.
pub data Request { positions: List<Int>, flipped: List<Int> }

pub fn Request.mapping(self) -> Mapping { Mapping.of(@positions, @flipped) }

pub fn Request.destination(self, index: Int) -> Int {
  var moved = 0, rest = index
  for bit, position in @positions {
    digit = if @flipped.has(bit) { 1 - rest % 2 } else { rest % 2 }
    moved += digit * 2.pow(position)
    rest /= 2
  }

  moved
}

// Ranges from a request that does nothing, through a few swaps or flips, to a full shuffle.
pub fn random_request(edit rng: random.Rng, bit_count: Size) -> Request {
  var positions = List.filled_by(bit_count, bit => bit), flipped = List<Int>()
  for _ in 0..rng.below(2 * bit_count + 1) / 2 {
    positions.swap(rng.below(bit_count), rng.below(bit_count))
  }

  if rng.below(4) == 0 { rng.shuffle(edit positions) }
  flips_in_four = rng.below(3)
  for bit in 0..bit_count {
    if rng.below(4) < flips_in_four { flipped.push(bit) }
  }

  Request { positions, flipped }
}

// Moves the items one at a time, into a second list.
pub fn Request.permuted<T: Plain>(self, items: [T]) -> List<T> {
  var moved = copy items
  for index, item in items { moved[@destination(index)] = item }
  moved
}

// Returns a list in which each item is its own index.
pub fn numbered(bit_count: Size) -> List<Int> { List.filled_by(1 << bit_count, index => index) }
