// Lemmas for buffer.stet, which show that its tables give each of a tile's items its own place.

part of indexbits

// Even all 48 strides then add up to a Size.
const max_stride = 1 << 50

spec fn is_shape(tile_mask: Bits, bits: [Bit], row_end: Int, strides: Strides, size: Int) -> Bool {
  opaque

  are_bits_of(bits, tile_mask)
    and are_rising(bits)
    and row_end <= min(bits.size, max_row_bits)
    and (every bit in 0..row_end { bits[bit] == bit and strides[bit] == 1 << bit })
    and (every stride in strides { stride <= max_stride })
    and keep_doubling(bits, strides, size)
}

// Each bit's stride is at least twice the one before, and the size at least twice the last.
spec fn keep_doubling(bits: [Bit], strides: Strides, size: Int) -> Bool {
  size > 0 and every at, bit in bits {
    0 < 2 * strides[bit] <= if at + 1 < bits.size { Int(strides[bits[at + 1]]) } else { size }
  }
}

// The number that some of an index's bits make, if they're put side by side.
spec fn gathered(index: Bits, bits: [Bit]) -> Int {
  claim 0 <= result < 1 << bits.size

  last = bits.last() else return 0
  gathered(index, bits[..bits.size - 1])
    + if is_one(index, last) { 1 << (bits.size - 1) } else { 0 }
}

spec fn Mapping.bits_at(self, positions: [Bit]) -> [Bit] {
  positions.map(position => Bit(@sources[position]))
}

spec fn is_table(table: [Size], moved: Mapping, positions: [Bit], strides: Strides) -> Bool {
  opaque

  table.size == 1 << positions.size and every index: Bits {
    table[gathered(index, positions)]
      == distance(moved.bits_at(positions), strides, moved.preimage(index))
  }
}

spec fn BufferShape.has_tables(self, placement: Placement) -> Bool {
  opaque

  is_table(placement.rows, placement.moved, @bits[@row_end..], @strides)
    and is_table(placement.lines, placement.moved, @bits[@line_end..@row_end], @strides)
    and is_table(placement.within_line, placement.moved, @bits[..@line_end], @strides)
    and placement.keeps_rows_whole == placement.moved.keeps_all(@bits[..@row_end])
}

proof fn doubling_a_table(
  before: [Size],
  after: [Size],
  moved: Mapping,
  positions: [Bit],
  strides: Strides,
) {
  require positions.size > 0, positions[positions.size - 1] < moved.bit_count()
  require is_table(before, moved, positions[..positions.size - 1], strides)
  require after.size == 2 * before.size and every at, sum in after {
    bit = moved.sources[positions[positions.size - 1]]
    is_high = at >= before.size
    sum
      == before[if is_high { at - before.size } else { at }]
        + if is_high != has_bit(moved.flips, bit) { strides[bit] } else { 0 }
  }

  claim is_table(after, moved, positions, strides)

  prove every index: Bits {
    after[gathered(index, positions)]
      == distance(moved.bits_at(positions), strides, moved.preimage(index))
  } by {
    bits_of_preimage(moved, index)
  }
}

proof fn one_pass_further(shape: BufferShape, moved: Mapping, pass: Mapping) {
  require moved.bit_count() == pass.bit_count()
  require moved.keeps_together(shape.tile_mask), pass.keeps_together(shape.tile_mask)
  claim moved.then(pass).keeps_together(shape.tile_mask)
  claim shape.follows(moved, pass, moved.then(pass))

  claim if moved.then(pass).keeps_all(shape.bits) {
    shape.follows(moved, pass, Mapping.identity(pass.bit_count()))
  } by {
    following_by_bits(shape, moved, pass, Mapping.identity(pass.bit_count()))
  }

  a_shapes_bits(shape, pass.bit_count())
}

proof fn a_shapes_bits(shape: BufferShape, bit_count: BitCount) {
  require shape.tile_mask < 1 << bit_count
  claim are_bits_of(shape.bits, shape.tile_mask) and every bit in shape.bits { bit < bit_count }
}

proof fn following_by_bits(shape: BufferShape, before: Mapping, pass: Mapping, after: Mapping) {
  require before.bit_count() == pass.bit_count(), after.bit_count() == pass.bit_count()
  require every bit in shape.bits {
    bit < pass.bit_count()
      and after.position_of(bit) == before.then(pass).position_of(bit)
      and after.is_flipped(bit) == before.then(pass).is_flipped(bit)
  }

  claim shape.follows(before, pass, after)

  prove every index: Bits {
    shape.place(after, pass.image(index)) == shape.place(before, index)
  } by {
    bits_of_image(pass, index)
    bits_of_preimage(after, pass.image(index))
    bits_of_preimage(before, index)
    equal_distances(
      shape.bits,
      shape.strides,
      after.preimage(pass.image(index)),
      before.preimage(index),
    )
  }
}

proof fn equal_distances(bits: [Bit], strides: Strides, a: Bits, b: Bits) {
  require every bit in bits { is_one(a, bit) == is_one(b, bit) }
  claim distance(bits, strides, a) == distance(bits, strides, b)
}

proof fn a_distance_in_any_order(a: [Bit], b: [Bit], strides: Strides, index: Bits) {
  require a.all_distinct(bit => bit), b.all_distinct(bit => bit)
  require (every bit in a { b.has(bit) }), every bit in b { a.has(bit) }
  claim distance(a, strides, index) == distance(b, strides, index)
  decreases a.size

  if a.last() is some(last) and b.find(last) is some(at) {
    a_distance_in_any_order(a[..a.size - 1], b.without(at), strides, index)
  }
}

proof fn the_tables_add_up(shape: BufferShape, pass: Mapping, placement: Placement, index: Bits) {
  spec (bits, line_end, row_end) = (shape.bits, shape.line_end, shape.row_end)
  spec column = index & shape.columns()

  require shape.is_placement(placement, pass)

  claim shape.has_table_sizes(placement)
    and shape.place(placement.moved, index)
      == placement.rows[gathered(index, bits[row_end..])]
        + placement.lines[column >> line_end]
        + placement.within_line[column & ((1 << line_end) - 1)]

  moved = placement.moved
  a_shapes_bits(shape, pass.bit_count())
  prove every bit in bits { moved.bits_at(bits).has(bit) } by {
    prove bits.has(moved.position_of(bit))
  }

  a_distance_in_any_order(moved.bits_at(bits), bits, shape.strides, moved.preimage(index))
  gathering_a_column(shape, index)
  reading_a_table(placement.rows, moved, bits[row_end..], shape.strides, index)
  reading_a_table(placement.lines, moved, bits[line_end..row_end], shape.strides, index)
  reading_a_table(placement.within_line, moved, bits[..line_end], shape.strides, index)

  // The three tables split the tile's bits between them.
  a_distance_in_three(
    moved.bits_at(bits[..line_end]),
    moved.bits_at(bits[line_end..row_end]),
    moved.bits_at(bits[row_end..]),
    shape.strides,
    moved.preimage(index),
  )
}

proof fn reading_a_table(
  table: [Size],
  moved: Mapping,
  bits: [Bit],
  strides: Strides,
  index: Bits,
) {
  require is_table(table, moved, bits, strides)
  claim table.size == 1 << bits.size
    and table[gathered(index, bits)]
      == distance(moved.bits_at(bits), strides, moved.preimage(index))
}

proof fn a_distance_in_three(a: [Bit], b: [Bit], c: [Bit], strides: Strides, index: Bits) {
  claim distance(a + b + c, strides, index)
    == distance(a, strides, index) + distance(b, strides, index) + distance(c, strides, index)
}

spec fn BufferShape.columns(self) -> Bits { (1 << @row_end) - 1 }

spec fn BufferShape.has_table_sizes(self, placement: Placement) -> Bool {
  placement.rows.size == 1 << (@bits.size - @row_end)
    and placement.lines.size == 1 << (@row_end - @line_end)
    and placement.within_line.size == 1 << @line_end
}

proof fn gathering_a_column(shape: BufferShape, index: Bits) {
  spec column = index & shape.columns()

  claim gathered(index, shape.bits[shape.line_end..shape.row_end]) == column >> shape.line_end
  claim gathered(index, shape.bits[..shape.line_end]) == column & ((1 << shape.line_end) - 1)

  gathering_neighbors(
    shape.bits[shape.line_end..shape.row_end],
    shape.strides,
    shape.line_end,
    index,
  )
  gathering_neighbors(shape.bits[..shape.line_end], shape.strides, 0, index)
}

proof fn gathering_neighbors(bits: [Bit], strides: Strides, first: Size, index: Bits) {
  require first + bits.size <= max_row_bits,
    every at, bit in bits { bit == first + at and strides[bit] == 1 << bit }
  claim gathered(index, bits) == (index >> first) & ((1 << bits.size) - 1)
  claim distance(bits, strides, index) == gathered(index, bits) << first

  if bits.size > 0 {
    gathering_neighbors(bits[..bits.size - 1], strides, first, index)
  }
}

proof fn a_table_of_unmoved_bits(
  table: [Size],
  moved: Mapping,
  bits: [Bit],
  strides: Strides,
  first: Size,
) {
  require first + bits.size <= min(max_row_bits, moved.bit_count()),
    every at, bit in bits { bit == first + at and strides[bit] == 1 << bit }
  require is_table(table, moved, bits, strides), moved.keeps_all(bits)
  claim every at, entry in table { entry == at << first } by {
    index = at << first
    prove at < 1 << bits.size and moved.bits_at(bits) == bits
    gathering_neighbors(bits, strides, first, index)
    prove gathered(index, bits) == at
    bits_of_preimage(moved, index)
    equal_distances(bits, strides, moved.preimage(index), index)
  }
}

proof fn unmoved_rows_are_whole(shape: BufferShape, pass: Mapping, placement: Placement) {
  require shape.is_placement(placement, pass), placement.keeps_rows_whole
  claim placement.has_whole_rows()

  (bits, line_end) = (shape.bits[..shape.row_end], shape.line_end)
  prove shape.row_end <= pass.bit_count() and placement.moved.keeps_all(bits)
  a_table_of_unmoved_bits(
    placement.lines,
    placement.moved,
    shape.bits[line_end..shape.row_end],
    shape.strides,
    line_end,
  )
  a_table_of_unmoved_bits(
    placement.within_line,
    placement.moved,
    shape.bits[..line_end],
    shape.strides,
    0,
  )
}

proof fn distances_differ(bits: [Bit], strides: Strides, size: Int, a: Bits, b: Bits) {
  require keep_doubling(bits, strides, size)
  claim 0 <= distance(bits, strides, a) < size and 0 <= distance(bits, strides, b) < size
  claim if distance(bits, strides, a) == distance(bits, strides, b) {
    every bit in bits { is_one(a, bit) == is_one(b, bit) }
  }

  if bits.last() is some(last) {
    distances_differ(bits[..bits.size - 1], strides, strides[last], a, b)
  }
}

// Two items have the same place exactly when they're at the same spot in their tiles.
proof fn places_are_apart(shape: BufferShape, moved: Mapping, a: Bits, b: Bits) {
  require moved.keeps_together(shape.tile_mask)
  claim 0 <= shape.place(moved, a) < shape.size
  claim (shape.place(moved, a) == shape.place(moved, b))
    == (a & shape.tile_mask == b & shape.tile_mask)

  a_shapes_bits(shape, moved.bit_count())
  distances_differ(shape.bits, shape.strides, shape.size, moved.preimage(a), moved.preimage(b))
  bits_of_preimage(moved, a)
  bits_of_preimage(moved, b)
  if a & shape.tile_mask == b & shape.tile_mask {
    equal_distances(shape.bits, shape.strides, moved.preimage(a), moved.preimage(b))
  }

  if shape.place(moved, a) == shape.place(moved, b) {
    prove every position in shape.bits { is_one(a, position) == is_one(b, position) } by {
      prove shape.bits.has(moved.bit_at(position))
    }

    same_bits(a & shape.tile_mask, b & shape.tile_mask)
  }
}
