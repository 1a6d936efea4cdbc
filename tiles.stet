// Moves one job's items, a tile at a time.
//
// Each tile is swapped through a buffer: its rows are copied out, and then overwritten with the
// rearranged items of the tile that was copied out before it. So the array is only read and written
// in whole rows, and all of the scattered reads stay in the cache.

part of indexbits

// Longer rows are cut up, which keeps the table of columns small.
const max_row_bits = 6

// Without a gap between a buffer's rows, each of its columns would compete for one set of the
// cache.
const row_gap = 4

// The processor can't guess where the next row is, so it's told this many items early.
const items_ahead = 256

// This many complex doubles fill a cache line.
const items_per_line = 4

// A tile is kept smaller than it could be if that lets a pass be divided this many times.
const wanted_divisions = 3

// What all of a pass's tiles have in common. A tile is known by the index of its first item.
type Tiling {
  pass: Mapping,

  // The index bits that vary within a tile.
  tile_mask: Int,

  rows: List<Row>,

  // The item for a row and a column is at `row.source + column_sources[column]` in a buffer.
  column_sources: List<Int>,

  buffer_size: Size,

  // Whether items move within a tile. If not, a tile that's sent to itself can be skipped.
  rearranges_tiles: Bool,
}

// A row is at `offset` from where its tile starts, and is copied to `place` in a buffer.
type Row { offset: Int, place: Int, source: Int }

fn Tiling.new(pass: Mapping, tile_bits: TileBits) -> Tiling {
  tile_mask = pass.working_tile(tile_bits)
  bits = List.filled_by(pass.bit_count(), bit => bit).filter(bit => (tile_mask >> bit) & 1 == 1)
  column_bits = bits[..min((~tile_mask).trailing_zeros(), max_row_bits)]

  // Rows that are filled from the same cache lines of the buffer are visited one after another.
  row_bits = bits[column_bits.size..].sorted_by(bit => pass.bit_at(bit) >= 2)

  // How far a step in each bit of an index goes in a buffer.
  row_stride = (1 << column_bits.size) + row_gap
  var strides = List.filled(pass.bit_count(), 0)
  for bit in column_bits { strides[bit] = 1 << bit }
  for rank, bit in row_bits { strides[bit] = row_stride << rank }

  offsets = sums_by_bit(row_bits.map(bit => (0, 1 << bit)))
  sources = source_table(pass, row_bits, strides)
  Tiling {
    pass,
    tile_mask,
    rows: List.filled_by(offsets.size, number => {
      Row { offset: offsets[number], place: number * row_stride, source: sources[number] }
    }),
    column_sources: source_table(pass, column_bits, strides),
    buffer_size: offsets.size * row_stride,
    rearranges_tiles: not bits.all(bit => pass.keeps(bit)),
  }
}

// Chooses the bits of the tiles that a pass is carried out in. They're smaller than `tile_bits`
// allows where the rows are long enough anyway, or where that gives more cores something to do.
fn Mapping.working_tile(self, tile_bits: TileBits) -> Int {
  var tile = 0
  for bit in 0..min(@bit_count(), tile_bits) {
    grown = tile | mask_of(@cycle_from(bit))
    limit = if bit < max(tile_bits / 3, tile_bits / 2 - 1) { tile_bits } else { tile_bits - 2 }
    if grown == tile or grown.count_ones() > limit { continue }
    if bit < tile_bits / 3 or @divisions(grown, tile_bits) >= @divisions(tile, tile_bits) {
      tile = grown
    }
  }

  tile
}

fn Mapping.divisions(self, tile_mask: Int, tile_bits: TileBits) -> Int {
  Job.whole(self, tile_mask, tile_bits).divisions(self, wanted_divisions)
}

// For each value of some bits of a destination, returns what they add to its item's place in a
// buffer.
fn source_table(mapping: Mapping, positions: [Int], strides: [Int]) -> List<Int> {
  sums_by_bit(positions.map(position => {
    bit = mapping.bit_at(position)
    if mapping.is_flipped(bit) { (strides[bit], 0) } else { (0, strides[bit]) }
  }))
}

// Returns a sum for each number of `terms.size` bits. Each bit adds one term if it's clear, and the
// other if it's set.
fn sums_by_bit(terms: [(Int, Int)]) -> List<Int> {
  var sums: List<Int> = [0]
  for (if_clear, if_set) in terms {
    sums = sums.map(sum => sum + if_clear) + sums.map(sum => sum + if_set)
  }

  sums
}

// Returns the tile that a tile's items move to.
fn Tiling.target(self, tile: Int) -> Int { @pass.destination(tile) & ~@tile_mask }

// Tiles move in cycles. Whether a tile is the lowest of a cycle that has anything to move.
fn Tiling.is_leader(self, tile: Int) -> Bool {
  var other = @target(tile)
  if other == tile { return @rearranges_tiles }
  while other > tile { other = @target(other) }
  other == tile
}

// The tiles that one sweep over the rows works on.
type Sweep {
  // The tile to copy out.
  saved: Int,

  // The tile to overwrite. It's either the one being copied out, or one that has been already.
  filled: Int,

  // The tile that the next sweep copies out.
  upcoming: Int,
}

// Follows each cycle of tiles. A sweep fills the target of the tile that the one before it saved.
fn Tiling.each_sweep(self, tiles: IndexSet, run: fn(Sweep)) {
  var saved: Int? = none, filled: Int? = none, leader = tiles.first
  for count in 0..1 << tiles.steps.size {
    if count > 0 {
      for step in tiles.steps[..=count.trailing_zeros()] { leader ^= step }
    }

    if not @is_leader(leader) { continue }
    var upcoming = leader
    loop {
      if saved is some(tile) {
        run(Sweep { saved: tile, filled: filled else tile, upcoming })
        filled = @target(tile)
      }

      saved = upcoming
      upcoming = @target(upcoming)
      if upcoming == leader { break }
    }
  }

  if saved is some(tile) {
    last = @target(tile)
    run(Sweep { saved: tile, filled: filled else tile, upcoming: last })
    run(Sweep { saved: last, filled: last, upcoming: last })
  }
}

simd fn move_tiles<T: Plain>(job: Job, tiling: Tiling, with_slice: fn(SliceNumber, fn(edit [T]))) {
  tiles = job.tiles else return
  first = job.slice_of(tiles.first)
  var held = List<T>()
  with_slice(first, (edit items) => held.grow_to(tiling.buffer_size, items[0]))
  var spare = copy held
  rows = tiling.rows[..]
  row_slices = rows.map(row => job.slice_of(tiles.first | row.offset) ^ first)
  columns = tiling.column_sources[..]
  width = columns.size
  within = (1 << job.slice_bits) - 1
  rows_ahead = min(items_ahead / width, rows.size)
  tiling.each_sweep(tiles, sweep => {
    (saved, filled, upcoming) =
      (job.slice_of(sweep.saved), job.slice_of(sweep.filled), job.slice_of(sweep.upcoming))
    for number, row in rows {
      ahead = (number + rows_ahead) & (rows.size - 1)
      (soon, soon_tile) = if ahead > number {
        (saved, sweep.saved)
      } else {
        (upcoming, sweep.upcoming)
      }

      with_slice(soon ^ row_slices[ahead], (edit items) => {
        start = (soon_tile | rows[ahead].offset) & within
        for at in 0..width by items_per_line { items.prefetch(start + at) }
      })

      with_slice(saved ^ row_slices[number], (edit items) => {
        spare[row.place..][..width].copy_from(items[(sweep.saved | row.offset) & within..][..width])
      })

      with_slice(filled ^ row_slices[number], (edit items) => {
        edit out = items[(sweep.filled | row.offset) & within..][..width]
        sources = held[row.source..]
        for at, column in columns { out[at] = sources[column] }
      })
    }

    swap(edit held, edit spare)
  })
}
