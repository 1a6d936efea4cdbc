// Lemmas about the bits of an index, and where a mapping sends them.

part of indexbits

spec fn is_one(bits: Bits, bit: Int) -> Bool { has_bit(u64(bits), bit) }

// It has one or more of a mask's bits, and no others.
spec fn is_part_of(bits: Bits, mask: Bits) -> Bool { bits != 0 and bits & mask == bits }

// A list has each of a mask's bits once.
spec fn are_bits_of(bits: [Bit], mask: Bits) -> Bool {
  mask < 1 << max_bits
    and bits.all_distinct(bit => bit)
    and (every bit in bits { is_one(mask, bit) })
    and every bit in 0..max_bits { not is_one(mask, bit) or bits.has(bit) }
}

spec fn are_rising(bits: [Bit]) -> Bool {
  every at, bit in bits {
    every earlier in 0..at { bits[earlier] < bit }
  }
}

// An index's destination. It ignores any bits that the mapping doesn't have.
spec fn Mapping.image(self, index: Bits) -> Bits {
  opaque

  claim result < 1 << @bit_count()

  @destination(index & ((1 << @bit_count()) - 1))
}

proof fn bits_of_image(mapping: Mapping, index: Bits) {
  claim every position in 0..64 {
    is_one(mapping.image(index), position)
      == (position < mapping.bit_count()
        and is_one(index, mapping.bit_at(position)) != mapping.is_flipped(mapping.bit_at(position)))
  }
}

proof fn same_bits(a: Bits, b: Bits) {
  require every bit in 0..64 { is_one(a, bit) == is_one(b, bit) }
  claim a == b
}

proof fn bits_below(bits: Bits, count: BitCount) {
  claim (bits < 1 << count) == every bit in 0..64 { bit < count or not is_one(bits, bit) }
}

proof fn inverting_in_any_order(a: Bits, b: Bits, c: Bits) {
  claim (a ^ c) ^ b == (a ^ b) ^ c and a ^ (b ^ c) == (a ^ b) ^ c and (a ^ c) ^ (b ^ c) == a ^ b
}
