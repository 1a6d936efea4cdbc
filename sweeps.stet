// The loops that move items between the array and the buffer.
//
// A buffer holds one tile's items. A sweep takes each of them to its destination, and puts an item
// of the next tile in its place. So the array is only read and written in whole rows, and all of
// the scattered reads and writes stay in the cache.

part of indexbits

// The processor can't guess where the next row is, so it's told this many of a slice's rows early.
const rows_ahead = 8

// The tiles that one sweep over the rows works on.
type Sweep {
  // The tile to save in the buffer.
  saved: Size,

  // The tile to overwrite. It's either the one being saved, or one that has been already.
  filled: Size,

  // A guess at the next tile to be saved from the same slices. It does no harm if it's wrong.
  upcoming: Size,
}

// Counts from the start of a slice, and not of the array.
fn Sweep.in_slice(self, job: Job) -> Sweep {
  within = (1 << job.slice_bits) - 1
  Sweep { saved: @saved & within, filled: @filled & within, upcoming: @upcoming & within }
}

// Returns where the row starts that should be prefetched while a slice's row `number` is traded.
inline fn Sweep.row_after(self, rows: [Size], number: Int) -> Int {
  ahead = number + min(rows_ahead, rows.size)
  if ahead < rows.size { @saved + rows[ahead] } else { @upcoming + rows[ahead - rows.size] }
}

// Does the part of a sweep that's in one slice.
inline fn trade<T: Plain>(
  edit items: [T],
  rows: [Size],
  sweep: Sweep,
  edit buffer: [T],
  places: [Size],
  placement: Placement,
  piece: ProofOnly<Piece>,
) {
  proved require piece.describes(items.size, rows, sweep, buffer.size, places, placement)
  claim piece.is_traded(old items, old buffer, items, buffer, rows.size, 0)
  claim never panics

  if placement.within_line.size < items_per_line {
    trade_lines<T, 1>(edit items, rows, sweep, edit buffer, places, placement, piece)
  } else if placement.keeps_rows_whole and sweep.filled != sweep.saved {
    trade_rows(edit items, rows, sweep, edit buffer, places, placement, piece)
  } else {
    trade_lines<T, items_per_line>(edit items, rows, sweep, edit buffer, places, placement, piece)
  }
}

// Trades lines of `n` items.
simd fn trade_lines<T: Plain, n>(
  edit items: [T],
  rows: [Size],
  sweep: Sweep,
  edit buffer: [T],
  places: [Size],
  placement: Placement,
  piece: ProofOnly<Piece>,
) {
  proved require piece.describes(items.size, rows, sweep, buffer.size, places, placement)
  proved require placement.within_line.size == n
  claim piece.is_traded(old items, old buffer, items, buffer, rows.size, 0)
  claim never panics

  proof nothing_is_traded_yet(piece, items, buffer)
  lines = placement.lines[..]
  var within = [Size(0); n]
  within.copy_from(placement.within_line)
  var span = 0
  for place in within { span = max(span, place + 1) }
  var entering = [buffer[0]; n]
  for number, row in rows {
    proof a_line_fits(piece, number, 0)
    soon = sweep.row_after(rows, number)
    edit held = buffer[places[number]..]
    (saved, filled) = (sweep.saved + row, sweep.filled + row)
    for line, place in lines {
      proof a_line_fits(piece, number, line)
      spec (items_before, buffer_before) = (items, buffer)
      items.prefetch(soon + line * n)
      entering.copy_from(items[saved + line * n..][..n])
      edit out = items[filled + line * n..][..n]
      edit scattered = held[place..place + span]
      for k in 0..n { out[k] = scattered[within[k]] }
      for k in 0..n { scattered[within[k]] = entering[k] }
      proof one_more_line(
        piece,
        old items,
        old buffer,
        items_before,
        buffer_before,
        items,
        buffer,
        number,
        line,
      )
    }

    proof one_more_row(piece, old items, old buffer, items, buffer, number)
  }
}

// Does the same for two different tiles, if the placement keeps their rows whole.
simd fn trade_rows<T: Plain>(
  edit items: [T],
  rows: [Size],
  sweep: Sweep,
  edit buffer: [T],
  places: [Size],
  placement: Placement,
  piece: ProofOnly<Piece>,
) {
  proved require piece.describes(items.size, rows, sweep, buffer.size, places, placement)
  proved require placement.within_line.size == items_per_line
    and placement.keeps_rows_whole
    and sweep.filled != sweep.saved
  claim piece.is_traded(old items, old buffer, items, buffer, rows.size, 0)
  claim never panics

  line_count = placement.lines.size
  for number, row in rows {
    invariant piece.is_traded(old items, old buffer, items, buffer, number, 0)

    proof a_line_fits(piece, number, line_count - 1)
    soon = sweep.row_after(rows, number)
    edit held = buffer[places[number]..][..line_count * items_per_line]
    for line in 0..line_count {
      spec (items_before, buffer_before) = (items, buffer)
      at = row + line * items_per_line
      edit traded = held.chunk(line, items_per_line)
      items.prefetch(soon + line * items_per_line)
      items[sweep.filled + at..][..items_per_line].copy_from(traded)
      traded.copy_from(items[sweep.saved + at..][..items_per_line])
      proof one_more_line(
        piece,
        old items,
        old buffer,
        items_before,
        buffer_before,
        items,
        buffer,
        number,
        line,
      )
    }

    proof one_more_row(piece, old items, old buffer, items, buffer, number)
  }
}
