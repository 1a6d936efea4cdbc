// Moves one job's items, a tile at a time.
//
// A buffer holds one tile's items. A sweep takes each of them to its destination, and puts an item
// of the next tile in its place. So the array is only read and written in whole rows, and all of
// the scattered reads and writes stay in the cache.

part of indexbits

// The processor can't guess where the next row is, so it's told this many of a slice's rows early.
const rows_ahead = 8

// The tiles that one sweep over the rows works on.
type Sweep {
  // The tile to save in the buffer.
  saved: Size,

  // The tile to overwrite. It's either the one being saved, or one that has been already.
  filled: Size,

  // A guess at the next tile to be saved from the same slices. It does no harm if it's wrong.
  upcoming: Size,
}

// Returns where the row starts that should be prefetched while a slice's row `number` is traded.
inline fn Sweep.row_after(self, rows: [Size], number: Int) -> Int {
  ahead = number + min(rows_ahead, rows.size)
  if ahead < rows.size { @saved + rows[ahead] } else { @upcoming + rows[ahead - rows.size] }
}

fn move_tiles<T: Plain>(job: Job, tiling: Tiling, with_slice: fn(SliceNumber, fn(edit [T]))) {
  proved require tiling.has_job(job)

  tiles = job.tiles else return
  first_slice = job.slice_of(tiles.first)
  within = (1 << job.slice_bits) - 1

  // A tile has the same rows in each of its slices, whose numbers differ from the first's by these.
  rows = tiling.row_offsets[..tiling.row_offsets.partition_point(offset => offset <= within)]
  slice_steps = tiling.row_offsets.chunks(rows.size)
    .map(offsets => job.slice_of(tiles.first | offsets[0]) ^ first_slice)

  var buffer = List<T>(), placer = Placer.new(tiling)
  with_slice(first_slice, (edit items) => buffer.grow_to(tiling.buffer.size, items[0]))
  var sweeps = Sweeps.new(tiling, job, tiles)
  while sweeps.next(tiling, job) is some(sweep) {
    invariant sweeps.is_sound(tiling, job)

    slice = job.slice_of(sweep.saved)
    placement = placer.current(tiling)
    in_slice = Sweep {
      saved: sweep.saved & within,
      filled: sweep.filled & within,
      upcoming: sweep.upcoming & within,
    }

    for number, step in slice_steps {
      places = placement.rows.chunk(number, rows.size)
      with_slice(slice ^ step, (edit items) => {
        if placement.within_line.size < items_per_line {
          trade_lines<T, 1>(edit items, rows, in_slice, edit buffer, places, placement)
        } else if placement.keeps_rows_whole and sweep.filled != sweep.saved {
          trade_rows(edit items, rows, in_slice, edit buffer, places, placement.lines.size)
        } else {
          trade_lines<T, items_per_line>(edit items, rows, in_slice, edit buffer, places, placement)
        }
      })
    }

    placer.advance(tiling)
  }
}

// Does the part of a sweep that's in one slice, in lines of `n` items.
simd fn trade_lines<T: Plain, n>(
  edit items: [T],
  rows: [Size],
  sweep: Sweep,
  edit buffer: [T],
  places: [Size],
  placement: Placement,
) {
  lines = placement.lines[..]
  var within = [Size(0); n]
  within.copy_from(placement.within_line)
  var span = 0
  for place in within { span = max(span, place + 1) }
  var entering = [buffer[0]; n]
  for number, row in rows {
    soon = sweep.row_after(rows, number)
    edit held = buffer[places[number]..]
    (saved, filled) = (sweep.saved + row, sweep.filled + row)
    for line, place in lines {
      items.prefetch(soon + line * n)
      entering.copy_from(items[saved + line * n..][..n])
      edit out = items[filled + line * n..][..n]
      edit scattered = held[place..place + span]
      for k in 0..n { out[k] = scattered[within[k]] }
      for k in 0..n { scattered[within[k]] = entering[k] }
    }
  }
}

// Does the same for two different tiles, if the placement keeps their rows whole.
simd fn trade_rows<T: Plain>(
  edit items: [T],
  rows: [Size],
  sweep: Sweep,
  edit buffer: [T],
  places: [Size],
  line_count: Size,
) {
  for number, row in rows {
    soon = sweep.row_after(rows, number)
    edit held = buffer[places[number]..][..line_count * items_per_line]
    for line in 0..line_count {
      at = row + line * items_per_line
      edit traded = held.chunk(line, items_per_line)
      items.prefetch(soon + line * items_per_line)
      items[sweep.filled + at..][..items_per_line].copy_from(traded)
      traded.copy_from(items[sweep.saved + at..][..items_per_line])
    }
  }
}
