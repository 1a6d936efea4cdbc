// Mappings for the tests and the scripts, with a slow, obvious version of what each one does.
import indexbits { Mapping }
import random

// A mapping as a user would write it down.
pub data Request { positions: List<Int>, flipped: List<Int> }

pub fn Request.mapping(self) -> Mapping { Mapping.of(@positions, @flipped) }

pub fn Request.destination(self, index: Int) -> Int {
  var moved = 0, rest = index
  for bit, position in @positions {
    digit = if @flipped.has(bit) { 1 - rest % 2 } else { rest % 2 }
    moved += digit * 2.pow(position)
    rest /= 2
  }

  moved
}

// Moves the items one at a time, into a second list.
pub fn Request.permuted<T: Plain>(self, items: [T]) -> List<T> {
  var moved = copy items
  for index, item in items { moved[@destination(index)] = item }
  moved
}

// Ranges from a request that does nothing, through a few swaps or flips, to a full shuffle.
pub fn random_request(edit rng: random.Rng, bit_count: Size) -> Request {
  var positions = List.filled_by(bit_count, bit => bit), flipped = List<Int>()
  for _ in 0..rng.below(2 * bit_count + 1) / 2 {
    positions.swap(rng.below(bit_count), rng.below(bit_count))
  }

  if rng.below(4) == 0 { rng.shuffle(edit positions) }
  flips_in_four = rng.below(3)
  for bit in 0..bit_count {
    if rng.below(4) < flips_in_four { flipped.push(bit) }
  }

  Request { positions, flipped }
}

// Returns the positions after the lowest bits are swapped with as many of the highest, in any
// order.
pub fn random_low_high_swaps(edit rng: random.Rng, bit_count: Size, swap_count: Size) -> List<Int> {
  var positions = List.filled_by(bit_count, bit => bit)
  var highs = copy positions[bit_count - swap_count..]
  rng.shuffle(edit highs)
  for low, high in highs { positions.swap(low, high) }
  positions
}

// Returns separate swaps, with any share of the bits flipped. They often pair the lowest bits with
// the highest, since those are the hardest to share among the cores.
pub fn random_swaps_and_flips(edit rng: random.Rng, bit_count: Size) -> Request {
  ends = rng.below(min(bit_count / 2, 6) + 1)
  var positions = random_low_high_swaps(edit rng, bit_count, swap_count: ends)
  var middle = copy positions[ends..bit_count - ends]
  rng.shuffle(edit middle)
  pairs = middle.size / 2
  for pair in 0..max(rng.below(pairs + 1), rng.below(2) * pairs) {
    positions.swap(middle[2 * pair], middle[2 * pair + 1])
  }

  flips_in_four = 1 + rng.below(3)
  Request { positions, flipped: positions.filter(_ => rng.below(4) < flips_in_four) }
}

// Sends each bit of a cycle to the position of the next one.
pub fn around_cycles(bit_count: Size, cycles: [List<Int>], flipped: [Int]) -> Request {
  var positions = List.filled_by(bit_count, bit => bit)
  for cycle in cycles {
    for at, bit in cycle { positions[bit] = cycle[(at + 1) % cycle.size] }
  }

  Request { positions, flipped }
}

// With the flip, it takes 840 of these to bring a tile's items back to where they began.
pub fn uneven_cycles(bit_count: Size) -> Request {
  cycles: List<List<Int>> = [
    [0, 4, 5],
    [1, 6, 7, 8, 9],
    [2, 10, 11, 12, 13, 14, 15],
    [3, 16, 17, 18],
  ]
  around_cycles(bit_count, cycles, flipped: [3])
}

// Returns a list in which each item is its own index.
pub fn numbered(bit_count: Size) -> List<Int> { List.filled_by(1 << bit_count, index => index) }
