// Moves one job's items, a tile at a time. They're in four slices, which are its quarters.
//
// Each tile is swapped through a buffer: its rows are copied out, and then overwritten with the
// rearranged items of the tile that was copied out before it. So the array is only read and written
// in whole rows, and all of the scattered reads stay in the cache.

part of indexbits

// Longer rows are cut up, which keeps the table of columns small.
const max_row_bits = 7

// Without a gap between a buffer's rows, each of its columns would compete for one set of the
// cache.
const row_gap = 4

// The processor can't guess where the next row is, so it's told this many rows early.
const rows_ahead = 2

// This many complex doubles fill a cache line.
const items_per_line = 4

// What all of a pass's tiles have in common. A tile is known by the index of its first item.
type Tiling {
  mapping: Mapping,

  // The index bits that say which tile an item is in.
  outer_mask: Int,

  // The two bits from here up say which quarter an item is in.
  quarter_shift: Int,

  // The rows that a tile has in each quarter, if it reaches that quarter.
  rows: List<List<Row>>,

  // The item for a row and a column is at `row.source + column_sources[column]` in a buffer.
  column_sources: List<Int>,

  buffer_size: Size,

  // Whether items move within a tile. If not, a tile that's sent to itself can be skipped.
  rearranges_tiles: Bool,
}

// A row is at `offset` from where its tile starts in the quarter, and is copied to `place` in a
// buffer.
type Row { offset: Int, place: Int, source: Int }

fn Tiling.new(mapping: Mapping, tile_bits: TileBits) -> Tiling {
  tile = mapping.tile_mask(tile_bits)
  bits = List.filled_by(mapping.bit_count(), bit => bit).filter(bit => (tile >> bit) & 1 == 1)
  outer_mask = ((1 << mapping.bit_count()) - 1) & ~tile
  quarter_shift = mapping.bit_count() - 2
  column_bits = bits[..min((~tile).trailing_zeros(), min(max_row_bits, quarter_shift))]

  // Rows that are filled from the same cache lines of the buffer are visited one after another.
  row_bits = bits[column_bits.size..].sorted_by(bit => mapping.bit_at(bit) >= 2)

  // How far a step in each bit of an index goes in a buffer.
  row_stride = (1 << column_bits.size) + row_gap
  var strides = List.filled(mapping.bit_count(), 0)
  for bit in column_bits { strides[bit] = 1 << bit }
  for rank, bit in row_bits { strides[bit] = row_stride << rank }

  offsets = sums_by_bit(row_bits.map(bit => (0, 1 << bit)))
  sources = source_table(mapping, row_bits, strides)
  var rows = List.filled(4, List<Row>())
  for number, offset in offsets {
    row = Row {
      offset: offset % (1 << quarter_shift),
      place: number * row_stride,
      source: sources[number],
    }

    for quarter in 0..4 {
      if offset >> quarter_shift == quarter & (tile >> quarter_shift) { rows[quarter].push(row) }
    }
  }

  Tiling {
    mapping,
    outer_mask,
    quarter_shift,
    rows,
    column_sources: source_table(mapping, column_bits, strides),
    buffer_size: offsets.size * row_stride,
    rearranges_tiles: not bits.all(bit => mapping.keeps(bit)),
  }
}

// For each value of some bits of a destination, returns what they add to its item's place in a
// buffer.
fn source_table(mapping: Mapping, positions: [Int], strides: [Int]) -> List<Int> {
  sums_by_bit(positions.map(position => {
    bit = mapping.bit_at(position)
    if mapping.is_flipped(bit) { (strides[bit], 0) } else { (0, strides[bit]) }
  }))
}

// Returns a sum for each number of `terms.size` bits. Each bit adds one term if it's clear, and the
// other if it's set.
fn sums_by_bit(terms: [(Int, Int)]) -> List<Int> {
  var sums: List<Int> = [0]
  for (if_clear, if_set) in terms {
    sums = sums.map(sum => sum + if_clear) + sums.map(sum => sum + if_set)
  }

  sums
}

// Returns the tile that a tile's items move to.
fn Tiling.target(self, tile: Int) -> Int { @mapping.destination(tile) & @outer_mask }

// Tiles move in cycles. Returns the first tile of the next cycle after the one that `leader`
// begins.
fn Tiling.next_leader(self, leader: Int) -> Int? {
  var tile = leader
  loop {
    // This adds one, with a carry that skips the bits inside a tile.
    tile = (tile - @outer_mask) & @outer_mask
    if tile == 0 { return none }
    if @is_leader(tile) { return tile }
  }
}

// Whether a tile is the lowest of a cycle that has anything to move.
fn Tiling.is_leader(self, tile: Int) -> Bool {
  var other = @target(tile)
  if other == tile { return @rearranges_tiles }
  while other > tile { other = @target(other) }
  other == tile
}

// Returns where a tile starts within a quarter, or none if it has no items there.
fn Tiling.start_in(self, quarter: Int, tile: Int?) -> Int? {
  index = try tile
  if index >> @quarter_shift != quarter & (@outer_mask >> @quarter_shift) { return none }
  index % (1 << @quarter_shift)
}

// The tiles that one sweep over the rows works on.
type Sweep {
  // The tile to copy out.
  saved: Int?,

  // The tile to overwrite. It's either the one being copied out, or one that has been already.
  filled: Int?,

  // The tile that the next sweep copies out.
  upcoming: Int?,
}

fn move_tiles<T: Plain>(edit a: [T], edit b: [T], edit c: [T], edit d: [T], tiling: Tiling) {
  var held = List.filled(tiling.buffer_size, a[0]), spare = copy held
  tiling.each_sweep(sweep => {
    sweep_quarter(edit a, 0, tiling, sweep, held, edit spare)
    sweep_quarter(edit b, 1, tiling, sweep, held, edit spare)
    sweep_quarter(edit c, 2, tiling, sweep, held, edit spare)
    sweep_quarter(edit d, 3, tiling, sweep, held, edit spare)
    swap(edit held, edit spare)
  })
}

// Follows each cycle of tiles. A sweep fills the target of the tile that the one before it saved.
fn Tiling.each_sweep(self, run: fn(Sweep)) {
  var leader = if @is_leader(0) { some(0) } else { @next_leader(0) }
  var saved = leader, filled: Int? = none
  while saved is some(tile) and leader is some(first) {
    target = @target(tile)
    if target == first { leader = @next_leader(first) }
    upcoming = if target == first { leader } else { some(target) }
    run(Sweep { saved, filled, upcoming })
    (saved, filled) = (upcoming, target)
  }

  run(Sweep { saved: none, filled, upcoming: none })
}

// Copies one tile to `spare`, and fills one from `held`, as far as they lie in this quarter.
simd fn sweep_quarter<T: Plain>(
  edit items: [T],
  quarter: Int,
  tiling: Tiling,
  sweep: Sweep,
  held: [T],
  edit spare: [T],
) {
  saved = tiling.start_in(quarter, sweep.saved)
  filled = tiling.start_in(quarter, sweep.filled)
  upcoming = tiling.start_in(quarter, sweep.upcoming)
  either = saved else filled else return
  rows = tiling.rows[quarter][..]
  columns = tiling.column_sources[..]
  width = columns.size
  for number, row in rows {
    edit copied = spare[row.place..][..width]
    sources = held[row.source..]

    // These are only hints, so it does no harm when they're wrong.
    ahead = number + rows_ahead
    offset_ahead = rows[ahead & (rows.size - 1)].offset
    soon_saved = offset_ahead + if ahead < rows.size { either } else { upcoming else either }
    soon_filled = offset_ahead + if ahead < rows.size { filled else either } else { either }

    if saved is some(from) and filled is some(to) and width >= items_per_line {
      // Doing all of this a line at a time keeps memory busy while the items are rearranged.
      for at in 0..width by items_per_line {
        items.prefetch(soon_saved + at)
        items.prefetch(soon_filled + at)
        for k in 0..items_per_line { copied[at + k] = items[from + row.offset + at + k] }
        for k in 0..items_per_line { items[to + row.offset + at + k] = sources[columns[at + k]] }
      }
    } else {
      for at in 0..width by items_per_line { items.prefetch(soon_saved + at) }
      if saved is some(from) { copied.copy_from(items[from + row.offset..][..width]) }
      if filled is some(to) {
        for at, column in columns { items[to + row.offset + at] = sources[column] }
      }
    }
  }
}
