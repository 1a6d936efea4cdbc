// Mappings, which say where each index goes, and how they combine. Nothing here touches an array.

part of indexbits

// No array has more than 2^56 items.
pub const max_bits = 56

pub type BitCount = Int where 0 <= it <= max_bits

// A rearrangement of an index's bits, some of which may also be flipped. Bit 0 is the lowest.
pub type Mapping { positions: List<Int>, sources: List<Int>, flips: List<Bool> }
  claim @positions.size <= max_bits
  claim @sources.size == @positions.size and @flips.size == @positions.size

  // Each bit moves to one position, and each position gets one bit.
  claim every bit, position in @positions {
    0 <= position < @positions.size and @sources[position] == bit
  }

  claim every position, bit in @sources {
    0 <= bit < @positions.size and @positions[bit] == position
  }

Mapping is Equal

// Returns the mapping that moves bit `b` to `positions[b]`, and inverts the bits in `flipped`,
// which are numbered as they were before the move.
pub fn Mapping.of(positions: [Int], flipped: [Int] = []) -> Mapping fails Error {
  claim succeeds
    == (positions.size <= max_bits
      and are_different_bits(positions, positions.size)
      and are_different_bits(flipped, positions.size))
  claim if succeeds {
    result.bit_count() == positions.size and every bit, position in positions {
      result.position_of(bit) == position and result.is_flipped(bit) == flipped.has(bit)
    }
  }

  count = positions.size
  if count > max_bits { fail :too_many_bits(count) }
  if positions.first_where(bit => not (0 <= bit < count)) is some(bit) { fail :no_such_bit(bit) }
  if flipped.first_where(bit => not (0 <= bit < count)) is some(bit) { fail :no_such_bit(bit) }

  for bit, position in positions {
    if positions.find(position) != bit { fail :repeated_position(position) }
  }

  sources = List.filled_by(count, position => {
    positions.find(position) else panic("with no repeats, every position is used")
  })

  var flips = List.filled(count, false)
  for bit in flipped {
    // That could mean one flip, or two that cancel out.
    if flips[bit] { fail :repeated_flip(bit) }
    flips[bit] = true
  }

  Mapping { positions, sources, flips }
}

spec fn are_different_bits(bits: [Int], bit_count: Int) -> Bool {
  every at, bit in bits {
    0 <= bit < bit_count and every earlier in 0..at { bits[earlier] != bit }
  }
}

// Returns the mapping that leaves every index as it is.
pub fn Mapping.identity(bit_count: BitCount) -> Mapping {
  claim result.bit_count() == bit_count and result.is_identity()

  bits = List.filled_by(bit_count, bit => bit)
  Mapping { positions: bits, sources: bits, flips: List.filled(bit_count, false) }
}

// The mapping is for arrays of 2^bit_count items.
pub fn Mapping.bit_count(self) -> BitCount { @positions.size }

// Returns the position that a bit moves to.
pub fn Mapping.position_of(self, bit: Int) -> Int {
  require 0 <= bit < @bit_count()

  @positions[bit]
}

// Returns the bit that moves to a position.
pub fn Mapping.bit_at(self, position: Int) -> Int {
  require 0 <= position < @bit_count()
  claim 0 <= result < @bit_count() and @position_of(result) == position

  @sources[position]
}

// Whether a bit, numbered as it was before the move, is inverted.
pub fn Mapping.is_flipped(self, bit: Int) -> Bool {
  require 0 <= bit < @bit_count()

  @flips[bit]
}

// Whether the mapping neither moves nor flips a bit.
fn Mapping.keeps(self, bit: Int) -> Bool {
  require 0 <= bit < @bit_count()

  @positions[bit] == bit and not @flips[bit]
}

pub fn Mapping.is_identity(self) -> Bool {
  claim result == every bit in 0..@bit_count() { @position_of(bit) == bit and not @is_flipped(bit) }

  @bit_count().all_below(bit => @keeps(bit))
}

// Returns the index that the value at `index` moves to.
pub fn Mapping.destination(self, index: Int) -> Int {
  require 0 <= index < 1 << @bit_count()
  claim 0 <= result < 1 << @bit_count()
  claim every position in 0..64 {
    has_bit(u64(result), position)
      == (position < @bit_count() and {
        bit = @bit_at(position)
        has_bit(u64(index), bit) != @is_flipped(bit)
      })
  }

  var moved: u64 = 0
  for position, bit in @sources {
    invariant moved < 1 << position
    invariant every k in 0..64 {
      has_bit(moved, k)
        == (k < position and has_bit(u64(index), @sources[k]) != @flips[@sources[k]])
    }

    is_set = (((u64(index) >> bit) & 1) == 1) != @flips[bit]
    moved |= if is_set { u64(1) << position } else { 0 }
  }

  Int(moved)
}

// Returns the mapping that does this one and then `next`.
pub fn Mapping.then(self, next: Mapping) -> Mapping {
  require next.bit_count() == @bit_count()
  claim result.bit_count() == @bit_count()
  claim every bit in 0..@bit_count() {
    result.position_of(bit) == next.position_of(@position_of(bit))
      and result.is_flipped(bit) == (@is_flipped(bit) != next.is_flipped(@position_of(bit)))
  }

  Mapping {
    positions: @positions.map(position => next.positions[position]),
    sources: next.sources.map(position => @sources[position]),
    flips: List.filled_by(@bit_count(), bit => @flips[bit] != next.flips[@positions[bit]]),
  }
}

// Returns the mapping that undoes this one.
pub fn Mapping.inverse(self) -> Mapping {
  claim result.bit_count() == @bit_count()
  claim every bit in 0..@bit_count() {
    result.position_of(bit) == @bit_at(bit) and result.is_flipped(bit) == @is_flipped(@bit_at(bit))
  }

  Mapping { positions: @sources, sources: @positions, flips: @sources.map(bit => @flips[bit]) }
}

// Returns the mapping that does this one, and then exchanges the bits at two positions.
pub fn Mapping.then_swap(self, a: Int, b: Int) -> Mapping {
  require 0 <= a < @bit_count(), 0 <= b < @bit_count()
  claim result.bit_count() == @bit_count()
  claim every bit in 0..@bit_count() {
    was = @position_of(bit)
    result.position_of(bit) == (if was == a { b } else if was == b { a } else { was })
      and result.is_flipped(bit) == @is_flipped(bit)
  }

  var positions = copy @positions, sources = copy @sources
  positions.swap(sources[a], sources[b])
  sources.swap(a, b)
  Mapping { positions, sources, flips: copy @flips }
}

// Returns the mapping that does this one, and then inverts the bit at a position.
pub fn Mapping.then_flip(self, position: Int) -> Mapping {
  require 0 <= position < @bit_count()
  claim result.bit_count() == @bit_count()
  claim every bit in 0..@bit_count() {
    result.position_of(bit) == @position_of(bit)
      and result.is_flipped(bit) == (@is_flipped(bit) != (@position_of(bit) == position))
  }

  var flips = copy @flips
  flips[@sources[position]] = not flips[@sources[position]]
  Mapping { ..copy self, flips }
}
