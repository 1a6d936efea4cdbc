// Lemmas for pieces.stet, which show that each piece is fit to be traded.

part of indexbits

spec fn mask_of(bits: [Bit]) -> Bits {
  claim result < 1 << max_bits

  last = bits.last() else return 0
  mask_of(bits[..bits.size - 1]) | (1 << last)
}

proof fn bits_of_a_mask(bits: [Bit]) {
  claim every bit in 0..64 {
    is_one(mask_of(bits), bit) == (bit < max_bits and bits.has(bit))
  }

  if bits.size > 0 { bits_of_a_mask(bits[..bits.size - 1]) }
}

proof fn gathering_alike(a: Bits, b: Bits, bits: [Bit]) {
  require every bit in bits { is_one(a, bit) == is_one(b, bit) }
  claim gathered(a, bits) == gathered(b, bits)
}

proof fn gathering_in_two(index: Bits, bits: [Bit], middle: Size) {
  require middle <= bits.size <= max_bits
  claim gathered(index, bits)
    == gathered(index, bits[middle..]) * (1 << middle) + gathered(index, bits[..middle])
  claim 1 << bits.size == (1 << (bits.size - middle)) * (1 << middle)

  if bits.size > middle { gathering_in_two(index, bits[..bits.size - 1], middle) }
}

proof fn doubling_offsets(before: [Size], after: [Size], bits: [Bit]) {
  require bits.size > 0, bits.all_distinct(bit => bit), are_offsets(before, bits[..bits.size - 1])
  require after.size == 2 * before.size and every at, offset in after {
    offset
      == if at < before.size {
        before[at]
      } else {
        before[at - before.size] | (1 << bits[bits.size - 1])
      }
  }

  claim are_offsets(after, bits)

  (others, last) = (bits[..bits.size - 1], bits[bits.size - 1])
  prove not is_one(mask_of(others), last) by { bits_of_a_mask(others) }
  prove every at, offset in after {
    offset & mask_of(bits) == offset and gathered(offset, bits) == at
  } by {
    low = before[if at < before.size { at } else { at - before.size }]
    prove low & mask_of(others) == low and not is_one(low, last)
    gathering_alike(offset, low, others)
  }

  prove every index: Bits { after[gathered(index, bits)] == index & mask_of(bits) } by {
    masking_one_more_bit(index, mask_of(others), last)
  }
}

proof fn masking_one_more_bit(index: Bits, mask: Bits, bit: Bit) {
  claim index & (mask | (1 << bit))
    == if is_one(index, bit) { (index & mask) | (1 << bit) } else { index & mask }
}

proof fn finding_an_offset(offsets: [Size], bits: [Bit], at: Size, index: Bits) {
  require are_offsets(offsets, bits), at < offsets.size
  claim offsets[at] & mask_of(bits) == offsets[at]
  claim (gathered(index, bits) == at) == (index & mask_of(bits) == offsets[at])
}

proof fn cutting_the_bits(tiling: Tiling, job: Job, slice_end: Size) {
  spec shape = tiling.buffer

  require tiling.has_job(job),
    slice_end == (shape.bits.find_where(bit => bit >= job.slice_bits) else shape.bits.size)

  claim shape.is_cut_at(slice_end, job.slice_bits) and shape.bits.all_distinct(bit => bit)

  (bits, row_end, within) = (shape.bits, shape.row_end, job.slicing().within())
  prove row_end <= job.slice_bits and are_bits_of(bits, shape.tile_mask) and are_rising(bits)
  prove every at, bit in bits { (at < slice_end) == (bit < job.slice_bits) }
  prove every at, bit in bits { (at < row_end) == (bit < row_end) }
  prove row_end <= slice_end
  prove every bit in 0..64 {
    is_one(within, bit) == (bit < job.slice_bits)
      and is_one(shape.columns(), bit) == (bit < row_end)
  }

  prove mask_of(bits[row_end..slice_end]) == shape.tile_mask & within & ~shape.columns() by {
    bits_of_a_mask(bits[row_end..slice_end])
    same_bits(mask_of(bits[row_end..slice_end]), shape.tile_mask & within & ~shape.columns())
  }

  prove mask_of(bits[slice_end..]) == shape.tile_mask & ~within by {
    bits_of_a_mask(bits[slice_end..])
    same_bits(mask_of(bits[slice_end..]), shape.tile_mask & ~within)
  }
}

proof fn a_piece_is_in_a_slice(tiling: Tiling, job: Job, tile: Bits, piece: Bits) {
  spec within = job.slicing().within()

  require tiling.has_job(job), job.times(tile) > 0, piece & tiling.tile_mask & ~within == piece

  claim job.slicing().holds(tile | piece) and (tile | piece) & ~within == (tile & ~within) ^ piece
  claim tile | piece < 1 << tiling.pass.bit_count() and tiling.is_tile(tile)

  prove tiling.is_tile(tile)
  prove (tile | piece) & ~job.tile_mask == tile and job.has(tile | piece)
}

proof fn stepping_to_a_slice(slicing: Slicing, number: SliceNumber, step: SliceNumber) {
  claim slicing.start(number ^ step) == slicing.start(number) ^ chosen(slicing.steps, step)

  choosing_is_linear(slicing.steps, number, step)
}

proof fn the_step_between_slices(slicing: Slicing, a: SliceNumber, b: SliceNumber, piece: Bits) {
  require slicing.start(b) == slicing.start(a) ^ piece
  claim chosen(slicing.steps, b ^ a) == piece

  stepping_to_a_slice(slicing, a, b ^ a)
}

// All that decides what one sweep does.
spec type Scene { tiling: Tiling, job: Job, cut: Cut, sweep: Sweep, placement: Placement }
  claim @cut.is_sound(@tiling.buffer, @job)
    and @tiling.buffer.is_placement(@placement, @tiling.pass)
  claim @tiling.is_tile(@sweep.saved) and @tiling.is_tile(@sweep.filled)

spec fn Scene.place(self, index: Bits) -> Int { @tiling.buffer.place(@placement.moved, index) }

spec fn Scene.row_bits(self) -> [Bit] {
  @tiling.buffer.bits[@tiling.buffer.row_end..@cut.slice_end]
}

spec fn Scene.piece_bits(self) -> [Bit] { @tiling.buffer.bits[@cut.slice_end..] }

spec fn Scene.spot(self, piece: Bits, offset: Bits) -> Spot? {
  if offset & @tiling.tile_mask & @job.slicing().within() != offset { return none }
  Spot {
    row: gathered(offset, @row_bits()),
    column: offset & @tiling.buffer.columns(),
    place: @place(piece | offset),
  }
}

spec fn Scene.piece(self, number: Size) -> Piece {
  opaque

  require number < @cut.pieces.size
  claim result.item_count == 1 << @job.slice_bits
    and result.buffer_size == @tiling.buffer.size
    and result.rows == @cut.rows
    and result.sweep == @sweep.in_slice(@job)
    and result.placement == @placement
  claim (number + 1) * @cut.rows.size <= @placement.rows.size
    and result.places == @placement.rows[number * @cut.rows.size..][..@cut.rows.size]

  proof the_rows_of_a_piece(self, number, 0)

  Piece {
    item_count: 1 << @job.slice_bits,
    rows: @cut.rows,
    sweep: @sweep.in_slice(@job),
    buffer_size: @tiling.buffer.size,
    places: @placement.rows[number * @cut.rows.size..][..@cut.rows.size],
    placement: @placement,
    spots: range_list(0, 1 << @job.slice_bits).map(offset => @spot(@cut.pieces[number], offset)),
  }
}

proof fn the_rows_of_a_piece(scene: Scene, number: Size, index: Bits) {
  spec shape = scene.tiling.buffer

  require number < scene.cut.pieces.size

  claim (number + 1) * scene.cut.rows.size <= scene.placement.rows.size
  claim gathered(index, shape.bits[shape.row_end..])
    == gathered(index, scene.piece_bits()) * scene.cut.rows.size + gathered(index, scene.row_bits())

  (bits, middle) = (shape.bits[shape.row_end..], scene.cut.slice_end - shape.row_end)
  the_tables_add_up(shape, scene.tiling.pass, scene.placement, 0)
  gathering_in_two(index, bits, middle)
}

proof fn a_spot_of_a_piece(scene: Scene, number: Size, offset: Int) {
  require number < scene.cut.pieces.size
  claim scene.piece(number).spot(offset)
    == if 0 <= offset < 1 << scene.job.slice_bits {
      scene.spot(scene.cut.pieces[number], offset)
    } else {
      none
    }
}

proof fn a_piece_is_sound(scene: Scene, number: Size) {
  require number < scene.cut.pieces.size
  claim scene.piece(number).is_sound()

  (piece, shape, placement) = (scene.piece(number), scene.tiling.buffer, scene.placement)
  the_tables_add_up(shape, scene.tiling.pass, placement, 0)
  places_are_apart(shape, placement.moved, 0, 0)
  if placement.keeps_rows_whole { unmoved_rows_are_whole(shape, scene.tiling.pass, placement) }
  prove every row, offset in piece.rows {
    every line, line_place in placement.lines {
      every k, item_place in placement.within_line {
        column = placement.line_start(line) + k
        piece.spot(offset + column)
          == Spot { row, column, place: piece.places[row] + line_place + item_place }
      }
    }
  } by {
    an_item_of_a_line(scene, number, row, line, k)
  }

  prove piece.has_its_lines()
  prove every offset: Size { piece.spot_fits(offset) } by { a_spot_fits(scene, number, offset) }
  prove every offset: Size {
    if piece.spot(offset) is some(spot) { piece.owner(spot.place) == offset }
  } by {
    two_spots_are_apart(scene, number, offset, piece.owner(piece.spot(offset)?.place else 0))
  }
}

proof fn an_item_of_a_line(scene: Scene, number: Size, row: Size, line: Size, k: Size) {
  spec (piece, placement) = (scene.piece(number), scene.placement)
  spec column = placement.line_start(line) + k

  require number < scene.cut.pieces.size, row < scene.cut.rows.size
  require line < placement.lines.size, k < placement.within_line.size

  claim piece.spot(piece.rows[row] + column) == Spot {
    row,
    column,
    place: piece.places[row] + placement.lines[line] + placement.within_line[k],
  }

  (shape, cut) = (scene.tiling.buffer, scene.cut)
  prove shape.has_table_sizes(placement) by {
    the_tables_add_up(shape, scene.tiling.pass, placement, 0)
  }

  a_column_of_a_line(shape.row_end, shape.line_end, line, k, column)
  finding_an_offset(cut.rows, scene.row_bits(), row, 0)
  finding_an_offset(cut.pieces, scene.piece_bits(), number, 0)
  parts_of_an_offset(
    shape.tile_mask,
    scene.job.slicing().within(),
    shape.columns(),
    cut.pieces[number],
    cut.rows[row],
    column,
  )
  offset = Bits(cut.rows[row] + column)
  index = cut.pieces[number] | offset
  finding_an_offset(cut.rows, scene.row_bits(), row, offset)
  finding_an_offset(cut.rows, scene.row_bits(), row, index)
  finding_an_offset(cut.pieces, scene.piece_bits(), number, index)
  the_rows_of_a_piece(scene, number, index)
  prove gathered(index, shape.bits[shape.row_end..]) == number * cut.rows.size + row
  the_tables_add_up(shape, scene.tiling.pass, placement, index)
  a_spot_of_a_piece(scene, number, offset)
}

proof fn a_column_of_a_line(row_end: Size, line_end: Size, line: Size, k: Size, column: Int) {
  require row_end <= max_row_bits, line_end == if row_end < line_bits { 0 } else { line_bits }
  require line < 1 << (row_end - line_end), k < 1 << line_end
  require column == k + if line_end == 0 { line } else { line * items_per_line }
  claim column < 1 << row_end
    and column & ((1 << row_end) - 1) == column
    and column >> line_end == line
    and column & ((1 << line_end) - 1) == k
}

proof fn parts_of_an_offset(
  mask: Bits,
  within: Bits,
  columns: Bits,
  piece: Bits,
  row: Bits,
  column: Bits,
) {
  require columns & mask & within == columns, column & columns == column
  require row & (mask & within & ~columns) == row, piece & (mask & ~within) == piece
  claim row + column == row | column and row | column <= within
  claim (row | column) & mask & within == row | column
  claim (row | column) & columns == column and (piece | (row | column)) & columns == column
  claim (row | column) & (mask & within & ~columns) == row
    and (piece | (row | column)) & (mask & within & ~columns) == row
  claim (piece | (row | column)) & (mask & ~within) == piece
}

proof fn a_spot_fits(scene: Scene, number: Size, offset: Size) {
  require number < scene.cut.pieces.size
  claim scene.piece(number).spot_fits(offset)

  (piece, shape) = (scene.piece(number), scene.tiling.buffer)
  a_spot_of_a_piece(scene, number, offset)
  if piece.spot(offset) is some(spot) {
    the_tables_add_up(shape, scene.tiling.pass, scene.placement, 0)
    prove scene.placement.line_start(scene.placement.lines.size) == shape.columns() + 1
    finding_an_offset(scene.cut.rows, scene.row_bits(), spot.row, offset)
    places_are_apart(shape, scene.placement.moved, scene.cut.pieces[number] | offset, 0)
    an_offset_in_two_tiles(
      shape.tile_mask,
      scene.job.slicing().within(),
      shape.columns(),
      scene.sweep.saved,
      scene.sweep.filled,
      offset,
    )
    a_spot_of_a_piece(scene, number, piece.sweep.saved + offset - piece.sweep.filled)
  }
}

proof fn an_offset_in_two_tiles(
  mask: Bits,
  within: Bits,
  columns: Bits,
  a: Bits,
  b: Bits,
  offset: Bits,
) {
  spec other = (a & within) + offset - (b & within)

  require offset & mask & within == offset, a & mask == 0, b & mask == 0

  claim offset == (offset & (mask & within & ~columns)) + (offset & columns)
    and offset & columns <= columns
  claim (a & within) + offset <= within and (b & within) + offset <= within
  claim if 0 <= other <= within and other & mask & within == other { a & within == b & within }
}

proof fn two_spots_are_apart(scene: Scene, number: Size, a: Int, b: Int) {
  spec piece = scene.piece(number)

  require number < scene.cut.pieces.size

  claim if piece.spot(a) is some(spot) and piece.spot(b)?.place == spot.place { a == b } by {
    start = scene.cut.pieces[number]
    a_spot_of_a_piece(scene, number, a)
    a_spot_of_a_piece(scene, number, b)
    finding_an_offset(scene.cut.pieces, scene.piece_bits(), number, 0)
    places_are_apart(scene.tiling.buffer, scene.placement.moved, start | a, start | b)
    (mask, within) = (scene.tiling.tile_mask, scene.job.slicing().within())
    prove start & (mask & ~within) == start and a & mask & within == a and b & mask & within == b
    prove (start | a) & mask & within == a and (start | b) & mask & within == b
  }
}
