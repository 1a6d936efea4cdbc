// Lemmas about the bits of an index, and where a mapping sends them.

part of indexbits

spec fn is_one(bits: Bits, bit: Int) -> Bool { has_bit(u64(bits), bit) }

// It has one or more of a mask's bits, and no others.
spec fn is_nonempty_subset(bits: Bits, mask: Bits) -> Bool { bits != 0 and bits & mask == bits }

// A list has each of a mask's bits once.
spec fn are_bits_of(bits: [Bit], mask: Bits) -> Bool {
  mask < 1 << max_bits
    and bits.all_distinct(bit => bit)
    and (every bit in bits { is_one(mask, bit) })
    and every bit in 0..max_bits { not is_one(mask, bit) or bits.has(bit) }
}

spec fn are_rising(bits: [Bit]) -> Bool {
  every at, bit in bits {
    every earlier in 0..at { bits[earlier] < bit }
  }
}

// An index's destination. It ignores any bits that the mapping doesn't have.
internal spec fn Mapping.image(self, index: Bits) -> Bits {
  opaque

  claim result < 1 << @bit_count()

  @destination(index & ((1 << @bit_count()) - 1))
}

// The index whose destination this is.
internal spec fn Mapping.preimage(self, index: Bits) -> Bits {
  opaque

  claim result < 1 << @bit_count()

  @inverse().image(index)
}

internal proof fn image_is_destination(mapping: Mapping, index: Bits) {
  require index < 1 << mapping.bit_count()
  claim mapping.image(index) == mapping.destination(index)
}

proof fn bits_of_preimage(mapping: Mapping, index: Bits) {
  claim every bit in 0..64 {
    is_one(mapping.preimage(index), bit)
      == (bit < mapping.bit_count()
        and is_one(index, mapping.position_of(bit)) != mapping.is_flipped(bit))
  }
}

proof fn bits_of_image(mapping: Mapping, index: Bits) {
  claim every position in 0..64 {
    is_one(mapping.image(index), position)
      == (position < mapping.bit_count()
        and is_one(index, mapping.bit_at(position)) != mapping.is_flipped(mapping.bit_at(position)))
  }
}

proof fn same_bits(a: Bits, b: Bits) {
  require every bit in 0..64 { is_one(a, bit) == is_one(b, bit) }
  claim a == b
}

proof fn bits_below(bits: Bits, count: BitCount) {
  claim (bits < 1 << count) == every bit in 0..64 { bit < count or not is_one(bits, bit) }
}

proof fn inverting_in_any_order(a: Bits, b: Bits, c: Bits) {
  claim (a ^ c) ^ b == (a ^ b) ^ c and a ^ (b ^ c) == (a ^ b) ^ c and (a ^ c) ^ (b ^ c) == a ^ b
}

internal proof fn preimage_undoes_image(mapping: Mapping, index: Bits) {
  require index < 1 << mapping.bit_count()
  claim mapping.preimage(mapping.image(index)) == index by {
    bits_of_image(mapping, index)
    bits_of_preimage(mapping, mapping.image(index))
  }

  claim mapping.image(mapping.preimage(index)) == index by {
    bits_of_preimage(mapping, index)
    bits_of_image(mapping, mapping.preimage(index))
  }

  bits_below(index, mapping.bit_count())
}

proof fn images_are_linear(mapping: Mapping, a: Bits, b: Bits) {
  claim mapping.image(a ^ b) == mapping.image(a) ^ mapping.image(b) ^ mapping.image(0)

  bits_of_image(mapping, a)
  bits_of_image(mapping, b)
  same_bits(mapping.image(a ^ b), mapping.image(a) ^ mapping.image(b) ^ mapping.image(0))
}

proof fn tiles_move_whole(pass: Mapping, tile_mask: Bits, index: Bits) {
  require pass.keeps_together(tile_mask)
  claim pass.image(index) & ~tile_mask == pass.next_tile(tile_mask, index & ~tile_mask) by {
    bits_of_image(pass, index)
    bits_of_image(pass, index & ~tile_mask)
    same_bits(pass.image(index) & ~tile_mask, pass.image(index & ~tile_mask) & ~tile_mask)
  }

  claim pass.preimage(index) & ~tile_mask == pass.preimage(index & ~tile_mask) & ~tile_mask by {
    bits_of_preimage(pass, index)
    bits_of_preimage(pass, index & ~tile_mask)
    same_bits(pass.preimage(index) & ~tile_mask, pass.preimage(index & ~tile_mask) & ~tile_mask)
  }
}

internal proof fn the_identity_moves_nothing<T: Exact>(mapping: Mapping, items: [T]) {
  require mapping.is_identity(), items.size == 1 << mapping.bit_count()
  claim mapping.reorders(items, items)
  claim every index in 0..items.size { mapping.destination(index) == index }

  prove every index in 0..items.size { mapping.destination(index) == index } by {
    same_bits(mapping.destination(index), index)
  }
}

internal proof fn destinations_combine(first: Mapping, second: Mapping) {
  require second.bit_count() == first.bit_count()
  claim every index in 0..1 << first.bit_count() {
    first.then(second).destination(index) == second.destination(first.destination(index))
  }
}

proof fn reorderings_combine<T: Exact>(
  first: Mapping,
  second: Mapping,
  before: [T],
  between: [T],
  after: [T],
) {
  require first.bit_count() == second.bit_count(),
    first.reorders(before, between),
    second.reorders(between, after)
  claim first.then(second).reorders(before, after)

  destinations_combine(first, second)
}
