// Mappings, which say where each index goes, and how they combine. Nothing here touches an array.

part of indexbits

// A bit's number for each bit. It has a fixed size, so that a plan's many layouts need no memory of
// their own.
type BitTable = [u8; max_bits]

const unmoved: BitTable = bits_in_order()

fn bits_in_order() -> BitTable {
  var bits = [u8(0); max_bits]
  for bit in 0..max_bits { bits[bit] = u8(bit) }
  bits
}

// A rearrangement of an index's bits, some of which may also be flipped. Bit 0 is the lowest.
pub type Mapping { count: BitCount, positions: BitTable, sources: BitTable, flips: u64 }
  // Each bit moves to one position, and each position gets one bit.
  claim every bit in 0..@count {
    @positions[bit] < @count and @sources[@positions[bit]] == bit
  }
  claim every position in 0..@count {
    @sources[position] < @count and @positions[@sources[position]] == position
  }

  // What's past the index's bits is always the same, so equal mappings compare as equal.
  claim every bit in @count..max_bits { @positions[bit] == bit and @sources[bit] == bit }
  claim every bit in @count..64 { not has_bit(@flips, bit) }

Mapping is Equal

// Returns the mapping that moves bit `b` to `positions[b]`, and inverts the bits in `flipped`,
// which are numbered as they were before the move.
pub fn Mapping.of(positions: [Int], flipped: [Int] = []) -> Mapping fails Error {
  claim succeeds
    == (positions.size <= max_bits
      and are_different_bits(positions, positions.size)
      and are_different_bits(flipped, positions.size))
  claim if succeeds {
    result.bit_count() == positions.size and every bit, position in positions {
      result.position_of(bit) == position and result.is_flipped(bit) == flipped.has(bit)
    }
  }

  claim never panics

  count = positions.size
  if count > max_bits { fail :too_many_bits(count) }
  if positions.first_where(bit => not (0 <= bit < count)) is some(bit) { fail :no_such_bit(bit) }
  if flipped.first_where(bit => not (0 <= bit < count)) is some(bit) { fail :no_such_bit(bit) }

  for bit, position in positions {
    if positions.find(position) != bit { fail :repeated_position(position) }
  }

  proof pigeonhole_in_range(positions, position => position, 0, count)
  var targets = unmoved, sources = unmoved
  for bit, position in positions {
    invariant every k in 0..bit {
      targets[k] == positions[k] and sources[k] < count and positions[sources[k]] == k
    }

    invariant every k in bit..max_bits { targets[k] == k and sources[k] == k }

    targets[bit] = u8(position)
    sources[bit] = u8(positions.find(bit) else panic("with no repeats, every position is used"))
  }

  var flips: u64 = 0
  for at, bit in flipped {
    invariant every k in 0..64 { has_bit(flips, k) == flipped[..at].has(k) }

    // That could mean one flip, or two that cancel out.
    if is_set(flips, bit) { fail :repeated_flip(bit) }
    flips = inverted_if(true, flips, bit)
  }

  Mapping { count, positions: targets, sources, flips }
}

spec fn are_different_bits(bits: [Int], bit_count: Int) -> Bool {
  every at, bit in bits {
    0 <= bit < bit_count and every earlier in 0..at { bits[earlier] != bit }
  }
}

// Returns the mapping that leaves every index as it is.
pub fn Mapping.identity(bit_count: BitCount) -> Mapping {
  claim result.bit_count() == bit_count and result.is_identity()
  claim never panics

  Mapping { count: bit_count, positions: unmoved, sources: unmoved, flips: 0 }
}

// The mapping is for arrays of 2^bit_count items.
pub fn Mapping.bit_count(self) -> BitCount { @count }

// Returns the position that a bit moves to.
pub fn Mapping.position_of(self, bit: Int) -> Int {
  require 0 <= bit < @bit_count()
  claim never panics

  @positions[bit]
}

// Returns the bit that moves to a position.
pub fn Mapping.bit_at(self, position: Int) -> Int {
  require 0 <= position < @bit_count()
  claim 0 <= result < @bit_count() and @position_of(result) == position
  claim never panics

  @sources[position]
}

// Whether a bit, numbered as it was before the move, is inverted.
pub fn Mapping.is_flipped(self, bit: Int) -> Bool {
  require 0 <= bit < @bit_count()
  claim never panics

  is_set(@flips, bit)
}

// Whether the mapping neither moves nor flips a bit.
fn Mapping.keeps(self, bit: Bit) -> Bool { @positions[bit] == bit and not is_set(@flips, bit) }

fn Mapping.keeps_all(self, bits: [Bit]) -> Bool { bits.all(bit => @keeps(bit)) }

pub fn Mapping.is_identity(self) -> Bool {
  claim result == every bit in 0..@bit_count() { @position_of(bit) == bit and not @is_flipped(bit) }
  claim never panics

  @bit_count().all_below(bit => @keeps(bit))
}

// Returns the index that the value at `index` moves to.
pub fn Mapping.destination(self, index: Int) -> Int {
  require 0 <= index < 1 << @bit_count()
  claim 0 <= result < 1 << @bit_count()
  claim every position in 0..64 {
    has_bit(u64(result), position)
      == (position < @bit_count() and {
        bit = @bit_at(position)
        has_bit(u64(index), bit) != @is_flipped(bit)
      })
  }

  claim never panics

  var moved: u64 = 0
  for position, bit in @sources[..@count] {
    moved |= if is_set(u64(index), bit) != is_set(@flips, bit) { u64(1) << position } else { 0 }
  }

  Int(moved)
}

// Returns the value, 0 or 1, that a bit had before the move, for the item that's now at `index`.
// So a layout gives a qubit's value, wherever that qubit is and whether or not it's flipped.
pub fn Mapping.value_of(self, bit: Int, index: Int) -> Int {
  require 0 <= bit < @bit_count(), 0 <= index < 1 << @bit_count()
  claim result == Int(has_bit(u64(index), @position_of(bit)) != @is_flipped(bit))
  claim never panics

  Int(is_set(u64(index), @positions[bit]) != is_set(@flips, bit))
}

// Returns the mapping that does this one and then `next`.
pub fn Mapping.then(self, next: Mapping) -> Mapping {
  require next.bit_count() == @bit_count()
  claim result.bit_count() == @bit_count()
  claim every bit in 0..@bit_count() {
    result.position_of(bit) == next.position_of(@position_of(bit))
      and result.is_flipped(bit) == (@is_flipped(bit) != next.is_flipped(@position_of(bit)))
  }

  claim never panics

  var positions = unmoved, sources = unmoved, flips = @flips
  for bit in 0..@count {
    invariant every k in 0..max_bits {
      positions[k] == (if k < bit { next.positions[@positions[k]] } else { k })
        and sources[k] == (if k < bit { @sources[next.sources[k]] } else { k })
    }

    invariant every k in 0..64 {
      has_bit(flips, k) == (has_bit(@flips, k) != (k < bit and has_bit(next.flips, @positions[k])))
    }

    positions[bit] = next.positions[@positions[bit]]
    sources[bit] = @sources[next.sources[bit]]
    flips = inverted_if(next.is_flipped(@positions[bit]), flips, bit)
  }

  Mapping { count: @count, positions, sources, flips }
}

// Returns the mapping that undoes this one.
pub fn Mapping.inverse(self) -> Mapping {
  claim result.bit_count() == @bit_count()
  claim every bit in 0..@bit_count() {
    result.position_of(bit) == @bit_at(bit) and result.is_flipped(bit) == @is_flipped(@bit_at(bit))
  }

  claim never panics

  var flips: u64 = 0
  for position in 0..@count {
    flips = inverted_if(@is_flipped(@sources[position]), flips, position)
  }

  Mapping { count: @count, positions: @sources, sources: @positions, flips }
}

// Returns the mapping that does this one, and then exchanges the bits at two positions.
pub fn Mapping.then_swap(self, a: Int, b: Int) -> Mapping {
  require 0 <= a < @bit_count(), 0 <= b < @bit_count()
  claim result.bit_count() == @bit_count()
  claim every bit in 0..@bit_count() {
    was = @position_of(bit)
    result.position_of(bit) == (if was == a { b } else if was == b { a } else { was })
      and result.is_flipped(bit) == @is_flipped(bit)
  }

  claim never panics

  var positions = copy @positions, sources = copy @sources
  positions.swap(sources[a], sources[b])
  sources.swap(a, b)
  Mapping { ..self, positions, sources }
}

// Returns the mapping that does this one, and then inverts the bit at a position.
pub fn Mapping.then_flip(self, position: Int) -> Mapping {
  require 0 <= position < @bit_count()
  claim result.bit_count() == @bit_count()
  claim every bit in 0..@bit_count() {
    result.position_of(bit) == @position_of(bit)
      and result.is_flipped(bit) == (@is_flipped(bit) != (@position_of(bit) == position))
  }

  claim never panics

  Mapping { ..self, flips: inverted_if(true, @flips, @sources[position]) }
}

fn Mapping.check_bit(self, bit: Int) fails Error {
  if not (0 <= bit < @bit_count()) { fail :no_such_bit(bit) }
}

fn Mapping.check_size(self, size: Size) fails Error {
  expected = 1 << @bit_count()
  if size != expected { fail :wrong_size(SizeMismatch { expected, found: size }) }
}

// Mappings that treat every bit alike are equal.
internal proof fn equal_by_bits(a: Mapping, b: Mapping) {
  require a.count == b.count
  claim if every bit in 0..a.count {
    a.position_of(bit) == b.position_of(bit) and a.is_flipped(bit) == b.is_flipped(bit)
  } {
    a == b
  } by {
    prove every k in 0..max_bits { a.positions[k] == b.positions[k] }
    prove every k in 0..max_bits { a.sources[k] == b.sources[k] }
    prove every k in 0..64 { has_bit(a.flips, k) == has_bit(b.flips, k) }
  }
}

// Undoing one mapping and doing another is what's left to do after the first.
proof fn the_rest_leads_there(done: Mapping, goal: Mapping) {
  require done.bit_count() == goal.bit_count()
  claim done.then(done.inverse().then(goal)) == goal

  // The inverse takes each bit back to where it began.
  whole = done.then(done.inverse().then(goal))
  prove every bit in 0..goal.bit_count() {
    whole.position_of(bit) == goal.position_of(bit)
      and whole.is_flipped(bit) == goal.is_flipped(bit)
  } by {
    prove done.bit_at(done.position_of(bit)) == bit
  }

  equal_by_bits(whole, goal)
}
