// Lemmas for buffer.stet, which show that its tables give each of a tile's items its own place.

part of indexbits

// Even all 48 strides then add up to a Size.
const max_stride = 1 << 50

spec fn is_shape(tile_mask: Bits, bits: [Bit], row_end: Int, strides: Strides, size: Int) -> Bool {
  opaque

  are_bits_of(bits, tile_mask)
    and are_rising(bits)
    and row_end <= min(bits.size, max_row_bits)
    and (every bit in 0..row_end { bits[bit] == bit and strides[bit] == 1 << bit })
    and (every stride in strides { stride <= max_stride })
    and keep_doubling(bits, strides, size)
}

// Each bit's stride is at least twice the one before, and the size at least twice the last.
spec fn keep_doubling(bits: [Bit], strides: Strides, size: Int) -> Bool {
  size > 0 and every at, bit in bits {
    0 < 2 * strides[bit] <= if at + 1 < bits.size { Int(strides[bits[at + 1]]) } else { size }
  }
}

// The number that some of an index's bits make, if they're put side by side.
spec fn gathered(index: Bits, bits: [Bit]) -> Int {
  claim 0 <= result < 1 << bits.size

  last = bits.last() else return 0
  gathered(index, bits[..bits.size - 1])
    + if is_one(index, last) { 1 << (bits.size - 1) } else { 0 }
}

spec fn Mapping.bits_at(self, positions: [Bit]) -> [Bit] {
  positions.map(position => Bit(@sources[position]))
}

spec fn is_table(table: [Size], moved: Mapping, positions: [Bit], strides: Strides) -> Bool {
  opaque

  table.size == 1 << positions.size and every index: Bits {
    table[gathered(index, positions)]
      == distance(moved.bits_at(positions), strides, moved.preimage(index))
  }
}

spec fn BufferShape.has_tables(self, placement: Placement) -> Bool {
  opaque

  is_table(placement.rows, placement.moved, @bits[@row_end..], @strides)
    and is_table(placement.lines, placement.moved, @bits[@line_end..@row_end], @strides)
    and is_table(placement.within_line, placement.moved, @bits[..@line_end], @strides)
    and placement.keeps_rows_whole == placement.moved.keeps_all(@bits[..@row_end])
}

proof fn doubling_a_table(
  before: [Size],
  after: [Size],
  moved: Mapping,
  positions: [Bit],
  strides: Strides,
) {
  require positions.size > 0, positions[positions.size - 1] < moved.bit_count()
  require is_table(before, moved, positions[..positions.size - 1], strides)
  require after.size == 2 * before.size and every at, sum in after {
    bit = moved.sources[positions[positions.size - 1]]
    is_high = at >= before.size
    sum
      == before[if is_high { at - before.size } else { at }]
        + if is_high != has_bit(moved.flips, bit) { strides[bit] } else { 0 }
  }

  claim is_table(after, moved, positions, strides)

  (others, last) = (positions[..positions.size - 1], positions[positions.size - 1])
  prove moved.bits_at(positions) == moved.bits_at(others) + [Bit(moved.sources[last])]
  prove every index: Bits {
    after[gathered(index, positions)]
      == distance(moved.bits_at(positions), strides, moved.preimage(index))
  } by {
    bits_of_preimage(moved, index)
    prove before[gathered(index, others)]
      == distance(moved.bits_at(others), strides, moved.preimage(index))
  }
}

proof fn one_pass_further(shape: BufferShape, moved: Mapping, pass: Mapping) {
  require moved.bit_count() == pass.bit_count()
  require moved.keeps_together(shape.tile_mask), pass.keeps_together(shape.tile_mask)
  claim moved.then(pass).keeps_together(shape.tile_mask)
  claim shape.follows(moved, pass, moved.then(pass)) by {
    following_by_bits(shape, moved, pass, moved.then(pass))
  }

  claim if moved.then(pass).keeps_all(shape.bits) {
    shape.follows(moved, pass, Mapping.identity(pass.bit_count()))
  } by {
    following_by_bits(shape, moved, pass, Mapping.identity(pass.bit_count()))
  }

  a_shapes_bits(shape, pass.bit_count())
}

proof fn a_shapes_bits(shape: BufferShape, bit_count: BitCount) {
  require shape.tile_mask < 1 << bit_count
  claim are_bits_of(shape.bits, shape.tile_mask) and every bit in shape.bits { bit < bit_count }

  bits_below(shape.tile_mask, bit_count)
}

proof fn following_by_bits(shape: BufferShape, before: Mapping, pass: Mapping, after: Mapping) {
  require before.bit_count() == pass.bit_count(), after.bit_count() == pass.bit_count()
  require every bit in shape.bits {
    bit < pass.bit_count()
      and after.position_of(bit) == before.then(pass).position_of(bit)
      and after.is_flipped(bit) == before.then(pass).is_flipped(bit)
  }

  claim shape.follows(before, pass, after)

  prove every index: Bits {
    shape.place(after, pass.image(index)) == shape.place(before, index)
  } by {
    bits_of_image(pass, index)
    bits_of_preimage(after, pass.image(index))
    bits_of_preimage(before, index)
    equal_distances(
      shape.bits,
      shape.strides,
      after.preimage(pass.image(index)),
      before.preimage(index),
    )
  }
}

proof fn equal_distances(bits: [Bit], strides: Strides, a: Bits, b: Bits) {
  require every bit in bits { is_one(a, bit) == is_one(b, bit) }
  claim distance(bits, strides, a) == distance(bits, strides, b)
}
