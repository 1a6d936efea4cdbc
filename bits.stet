// The bits of an index, by number and as masks.

part of indexbits

// No array has more than 2^56 items.
pub const max_bits = 56

pub type BitCount = Int where 0 <= it <= max_bits

type Bit = Int where 0 <= it < max_bits

// An index, or some of its bits. jobs.stet uses five more than any array has.
type Bits = Int where 0 <= it < 1 << (max_bits + max_held_bits)

fn is_set(bits: u64, bit: Int) -> Bool {
  require 0 <= bit < 64
  claim result == has_bit(bits, bit)

  (bits >> bit) & 1 == 1
}

fn inverted_if(condition: Bool, bits: u64, bit: Int) -> u64 {
  require 0 <= bit < 64
  claim every k in 0..64 {
    has_bit(result, k) == (has_bit(bits, k) != (condition and k == bit))
  }

  bits ^ if condition { u64(1) << bit } else { 0 }
}

// Returns a mask's bits, in rising order.
fn bits_of(mask: Bits) -> List<Bit> {
  require mask < 1 << max_bits
  claim are_bits_of(result, mask) and are_rising(result) and result.size <= max_bits
  claim every at, bit in result { at <= bit }
  claim every at in 0..(~mask).trailing_zeros() { result.get(at) == at }

  var bits = List<Bit>()
  for bit in 0..max_bits {
    invariant every at in 0..min(bit, (~mask).trailing_zeros()) { bits.get(at) == at }
    invariant bit > (~mask).trailing_zeros() or bits.size == bit
    invariant every each in bits { each < bit and is_one(mask, each) }

    if is_set(u64(mask), bit) { bits.push(bit) }
  }

  bits
}
