// Lemmas for the loops in sweeps.stet, which trade one slice's part of a tile with the buffer.

part of indexbits

// What those loops are given, and the spot of each offset from the piece's start that's in the
// tile.
spec data Piece {
  item_count: Int,
  rows: List<Size>,
  sweep: Sweep,
  buffer_size: Int,
  places: List<Size>,
  placement: Placement,
  spots: List<Spot?>,
}

// An item's row and column in a piece, and its place in the buffer.
spec data Spot { row: Int, column: Int, place: Int }

spec fn Piece.describes(
  self,
  item_count: Int,
  rows: [Size],
  sweep: Sweep,
  buffer_size: Int,
  places: [Size],
  placement: Placement,
) -> Bool {
  @item_count == item_count
    and @rows == rows
    and @sweep == sweep
    and @buffer_size == buffer_size
    and @places == places
    and @placement == placement
    and @is_sound()
}

spec fn Piece.spot(self, offset: Int) -> Spot? {
  opaque

  claim result is none or 0 <= offset < 1 << max_bits

  if 0 <= offset < min(@spots.size, 1 << max_bits) { @spots[offset] } else { none }
}

// The offset whose item has a place in the buffer, or else -1.
spec fn Piece.owner(self, place: Int) -> Int {
  opaque

  claim @spot(result) is none or @spot(result)?.place == place
  claim every offset: Size { @spot(offset)?.place != place or @spot(result) is not none }

  range_list(0, 1 << max_bits).find_where(offset => @spot(offset)?.place == place) else -1
}

spec fn Piece.is_sound(self) -> Bool {
  (lines, within) = (@placement.lines, @placement.within_line)
  @places.size == @rows.size
    and @buffer_size > 0
    and 0 < lines.size <= 1 << max_row_bits
    and (within.size == 1 or within.size == items_per_line)
    and (not @placement.keeps_rows_whole or @placement.has_whole_rows())
    and @has_its_lines()
    and @spots_fit()
    and @spots_are_apart()
}

spec fn Placement.line_start(self, line: Int) -> Int {
  if @within_line.size == 1 { line } else { line * items_per_line }
}

spec fn Placement.has_whole_rows(self) -> Bool {
  (every line, place in @lines { place == @line_start(line) })
    and every k, place in @within_line { place == k }
}

spec fn Piece.has_its_lines(self) -> Bool {
  opaque

  @places.size == @rows.size and every row, offset in @rows {
    every line, line_place in @placement.lines {
      every k, item_place in @placement.within_line {
        column = @placement.line_start(line) + k
        @spot(offset + column)
          == Spot { row, column, place: @places[row] + line_place + item_place }
      }
    }
  }
}

// Each spot is in a row, in the slice and in the buffer, and the sweep's two tiles don't overlap.
spec fn Piece.spots_fit(self) -> Bool {
  opaque

  every offset: Size { @spot_fits(offset) }
}

spec fn Piece.spot_fits(self, offset: Size) -> Bool {
  spot = @spot(offset) else return true
  0 <= spot.row < @rows.size
    and offset == @rows[spot.row] + spot.column
    and 0 <= spot.column < @placement.line_start(@placement.lines.size)
    and 0 <= spot.place < @buffer_size
    and max(@sweep.saved, @sweep.filled) + offset < @item_count
    and (@sweep.saved == @sweep.filled or @spot(@sweep.saved + offset - @sweep.filled) is none)
}

spec fn Piece.spots_are_apart(self) -> Bool {
  opaque

  every offset: Size {
    if @spot(offset) is some(spot) { @owner(spot.place) == offset }
  }
}

// The spot of an offset that comes before this row and column.
spec fn Piece.done(self, offset: Int, row: Int, column: Int) -> Spot? {
  spot = try @spot(offset)
  if spot.row < row or spot.row == row and spot.column < column { spot } else { none }
}

// Up to a row and column, the filled tile has the buffer's old items, and the buffer has the saved
// tile's. Nothing else has changed.
spec fn Piece.is_traded<T: Exact>(
  self,
  old_items: [T],
  old_buffer: [T],
  items: [T],
  buffer: [T],
  row: Int,
  column: Int,
) -> Bool {
  opaque

  items.size == old_items.size
    and items.size == @item_count
    and buffer.size == old_buffer.size
    and buffer.size == @buffer_size
    and (every at in 0..items.size {
      identical(
        items.get(at),
        if @done(at - @sweep.filled, row, column) is some(spot) {
          old_buffer.get(spot.place)
        } else {
          old_items.get(at)
        },
      )
    })
    and every place in 0..buffer.size {
      offset = @owner(place)
      identical(
        buffer.get(place),
        if @done(offset, row, column) is none {
          old_buffer.get(place)
        } else {
          old_items.get(@sweep.saved + offset)
        },
      )
    }
}

proof fn nothing_is_traded_yet<T: Exact>(piece: Piece, items: [T], buffer: [T]) {
  require piece.is_sound(), items.size == piece.item_count, buffer.size == piece.buffer_size
  claim piece.is_traded(items, buffer, items, buffer, 0, 0)
}

proof fn a_line_fits(piece: Piece, row: Size, line: Size) {
  spec within = piece.placement.within_line
  spec (saved, filled) = (piece.sweep.saved, piece.sweep.filled)

  require piece.is_sound(), row < piece.rows.size, line < piece.placement.lines.size

  claim max(saved, filled) + piece.rows[row] + piece.placement.line_start(line + 1)
    <= piece.item_count
  claim every place in within {
    piece.places[row] + piece.placement.lines[line] + place < piece.buffer_size
  }

  claim piece.places[row] + piece.placement.lines[line] + within[within.size - 1]
    < piece.buffer_size
  claim within.all_distinct(place => place)
  claim saved == filled or (saved - filled).abs() >= within.size

  spots_of_a_line(piece, row, line)
}

proof fn spots_of_a_line(piece: Piece, row: Size, line: Size) {
  spec within = piece.placement.within_line
  spec column = piece.placement.line_start(line)

  require piece.is_sound(), row < piece.rows.size, line < piece.placement.lines.size

  claim every offset in piece.rows[row] + column..piece.rows[row] + column + within.size {
    k = offset - piece.rows[row] - column
    place = piece.places[row] + piece.placement.lines[line] + within[k]
    piece.spot(offset) == Spot { row, column: column + k, place }
  }
}

proof fn one_more_line<T: Exact>(
  piece: Piece,
  old_items: [T],
  old_buffer: [T],
  items_before: [T],
  buffer_before: [T],
  items: [T],
  buffer: [T],
  row: Size,
  line: Size,
) {
  spec within = piece.placement.within_line
  spec start = piece.rows[row] + piece.placement.line_start(line)
  spec held = piece.places[row] + piece.placement.lines[line]

  require piece.is_sound(), row < piece.rows.size, line < piece.placement.lines.size
  require piece.is_traded(
    old_items,
    old_buffer,
    items_before,
    buffer_before,
    row,
    piece.placement.line_start(line),
  )
  require items.size == items_before.size, buffer.size == buffer_before.size
  require every at in 0..items.size {
    k = at - piece.sweep.filled - start
    identical(
      items.get(at),
      if 0 <= k < within.size { buffer_before.get(held + within[k]) } else { items_before.get(at) },
    )
  }

  require every k, place in within {
    identical(buffer.get(held + place), items_before.get(piece.sweep.saved + start + k))
  }

  require every place, item in buffer {
    identical(item, buffer_before[place]) or any each in within { held + each == place }
  }

  claim piece.is_traded(
    old_items,
    old_buffer,
    items,
    buffer,
    row,
    piece.placement.line_start(line + 1),
  )

  // This line's offsets are the only ones that change, and the buffer now has its old items.
  spots_of_a_line(piece, row, line)
  (column, end) = (piece.placement.line_start(line), piece.placement.line_start(line + 1))
  prove every offset: Size {
    piece.done(offset, row, end)
      == if start <= offset < start + within.size {
        piece.spot(offset)
      } else {
        piece.done(offset, row, column)
      }
  }

  prove every k, place in within {
    identical(buffer.get(held + place), old_items.get(piece.sweep.saved + start + k))
  }
}

proof fn one_more_row<T: Exact>(
  piece: Piece,
  old_items: [T],
  old_buffer: [T],
  items: [T],
  buffer: [T],
  row: Int,
) {
  require piece.is_sound()
  require piece.is_traded(
    old_items,
    old_buffer,
    items,
    buffer,
    row,
    piece.placement.line_start(piece.placement.lines.size),
  )
  claim piece.is_traded(old_items, old_buffer, items, buffer, row + 1, 0)
}
