// Says where a tile's items are in the buffer, which changes with each sweep.

part of indexbits

// Longer rows are cut up, which keeps the tables small.
const max_row_bits = 6

// Without a gap between the buffer's rows, each of its columns would compete for one set of the
// cache.
const row_gap = 4

// This many complex doubles fill a cache line.
const line_bits = 2
const items_per_line = 1 << line_bits

// Swaps and flips never need more placements than this.
const placements_of_swaps = 4

// The size of an entry in a table, in bytes.
const entry_size = 8

// A list or a slice has at most 2^48 items.
const max_list_bits = 48

type Strides = [Size; max_bits]

// How the buffer holds a tile.
type BufferShape {
  tile_mask: Bits,

  // The tile's bits, in rising order. Those before `line_end` vary within a line, and those before
  // `row_end` within a row.
  bits: List<Bit>,
  line_end: Size,
  row_end: Size,

  // How far a step in each bit of an index goes in the buffer, in the first sweep.
  strides: Strides,

  size: Size,
}
  claim @row_end <= min(max_row_bits, (~@tile_mask).trailing_zeros())
    and @row_end <= @bits.size <= max_list_bits
  claim @line_end == if @row_end < line_bits { 0 } else { line_bits }
  claim is_shape(@tile_mask, @bits, @row_end, @strides, @size)

// Where a tile's items are in the buffer. An item's place is the sum of an entry for its row, one
// for its line of that row, and one for where it is in that line.
type Placement {
  // How far it is from the first sweep's.
  moved: Mapping,

  rows: List<Size>,
  lines: List<Size>,

  // If a row is too short to fill a line, each of its items counts as one.
  within_line: List<Size>,

  keeps_rows_whole: Bool,
}

fn BufferShape.new(tile_mask: Bits) -> BufferShape {
  proved require tile_mask < 1 << max_list_bits
  claim result.tile_mask == tile_mask
  claim never panics

  bits = bits_of(tile_mask)
  row_end = min((~tile_mask).trailing_zeros(), max_row_bits)
  line_end = if row_end < line_bits { 0 } else { line_bits }
  prove bits.is_empty() or bits[bits.size - 1] < max_list_bits
  prove row_end == 0 or bits.get(row_end - 1) == row_end - 1
  var strides: Strides = [0; max_bits], size: Size = 1
  for rank, bit in bits {
    invariant size <= (1 + row_gap) << rank and (rank > row_end or size == 1 << rank)
    invariant every each in 0..min(rank, row_end) { strides[each] == 1 << each }
    invariant every stride in strides { stride <= max_stride }

    if rank == row_end { size += row_gap }
    strides[bit] = size
    size *= 2
  }

  BufferShape { tile_mask, bits, line_end, row_end, strides, size }
}

// An item that enters the buffer takes the place of the one that leaves for the same spot in a
// tile. So each sweep's placement is one pass further from the first, and swaps only need two. But
// cycles of uneven lengths can need thousands, so it keeps none if they'd outgrow a tile of single
// bytes.
fn BufferShape.placements(self, pass: Mapping, tile_bits: TileBits) -> List<Placement> {
  proved require pass.keeps_together(@tile_mask)
  claim @go_around(result, pass)
  claim never panics
  claim terminates

  entries = (1 << (@bits.size - @row_end)) + (1 << (@row_end - @line_end)) + (1 << @line_end)
  room = max((1 << tile_bits) / (entries * entry_size), placements_of_swaps)
  most_sweeps = (2 << pass.bit_count()) >> @bits.size
  var placements = List<Placement>(), moved = Mapping.identity(pass.bit_count())
  for count in 0..min(room, most_sweeps) {
    invariant placements.size == count
      and moved.bit_count() == pass.bit_count()
      and moved.keeps_together(@tile_mask)
    invariant (placements.first()?.moved else moved) == Mapping.identity(pass.bit_count())
    invariant every at, placement in placements {
      @is_placement(placement, pass)
        and @follows(placement.moved, pass, placements.get(at + 1)?.moved else moved)
    }

    proof one_pass_further(self, moved, pass)
    placements.push(@placement(moved))
    moved = moved.then(pass)
    if moved.keeps_all(@bits) { return placements }
  }

  []
}

// Returns the placement that's `moved` away from the first sweep's.
fn BufferShape.placement(self, moved: Mapping) -> Placement {
  proved require moved.keeps_together(@tile_mask)
  claim result.moved == moved and @has_tables(result)
  claim never panics

  proof a_shapes_bits(self, moved.bit_count())
  Placement {
    moved,
    rows: source_table(moved, @bits[@row_end..], @strides),
    lines: source_table(moved, @bits[@line_end..@row_end], @strides),
    within_line: source_table(moved, @bits[..@line_end], @strides),
    keeps_rows_whole: moved.keeps_all(@bits[..@row_end]),
  }
}

// For each value of some bits of a destination, returns what they add to its item's place in the
// buffer.
fn source_table(moved: Mapping, positions: [Bit], strides: Strides) -> List<Size> {
  proved require positions.size <= max_list_bits
    and every stride in strides { stride <= max_stride }
  proved require every position in positions { position < moved.bit_count() }
  claim is_table(result, moved, positions, strides)
  claim never panics

  var sums = List<Size>.filled(1 << positions.size, 0)
  for rank, position in positions {
    invariant sums.size == 1 << positions.size and every sum in sums { sum <= rank * max_stride }

    bit = moved.sources[position]
    (if_clear, if_set) = if is_set(moved.flips, bit) {
      (strides[bit], 0)
    } else {
      (0, strides[bit])
    }

    half = 1 << rank
    spec before = sums
    for number in 0..half {
      invariant sums.size == before.size and every at, sum in sums {
        sum
          == if at < number {
            before[at] + if_clear
          } else if half <= at < half + number {
            before[at - half] + if_set
          } else {
            before[at]
          }
      }

      sums[half + number] = sums[number] + if_set
      sums[number] += if_clear
    }

    proof doubling_a_table(before[..half], sums[..2 * half], moved, positions[..=rank], strides)
  }

  sums
}

// The placement of a job's next sweep. It's one of the tiling's, unless that keeps none.
type Placer = kept(Size) | own(Placement)

fn Placer.new(tiling: Tiling) -> Placer {
  claim result.is_sound(tiling)
  claim never panics

  if not tiling.placements.is_empty() { return :kept(0) }
  :own(tiling.buffer.placement(Mapping.identity(tiling.pass.bit_count())))
}

fn Placer.current(self, tiling: Tiling) -> read Placement {
  proved require @is_sound(tiling)
  claim result == @placement(tiling)
  claim never panics

  match self {
    :kept(number) => tiling.placements[number]
    :own(placement) => placement
  }
}

fn Placer.advance(edit self, tiling: Tiling) {
  proved require @is_sound(tiling)
  claim @is_sound(tiling)
    and tiling.buffer.follows((old self).moved(tiling), tiling.pass, @moved(tiling))
  claim never panics

  proof one_pass_further(tiling.buffer, @moved(tiling), tiling.pass)
  self = match self {
    :kept(number) => :kept(if number + 1 < tiling.placements.size { number + 1 } else { 0 })
    :own(placement) => :own(tiling.buffer.placement(placement.moved.then(tiling.pass)))
  }
}

// The claims above are written in these terms, which are never compiled.

// The place in the buffer of the item that's bound for an index.
spec fn BufferShape.place(self, moved: Mapping, index: Bits) -> Int {
  opaque

  distance(@bits, @strides, moved.preimage(index))
}

spec fn distance(bits: [Bit], strides: Strides, index: Bits) -> Int {
  bits.sum(bit => if is_one(index, bit) { strides[bit] } else { 0 })
}

// An item that's saved under one placement is where the next expects it.
spec fn BufferShape.follows(self, before: Mapping, pass: Mapping, after: Mapping) -> Bool {
  opaque

  every index: Bits { @place(after, pass.image(index)) == @place(before, index) }
}

spec fn BufferShape.is_placement(self, placement: Placement, pass: Mapping) -> Bool {
  placement.moved.bit_count() == pass.bit_count()
    and placement.moved.keeps_together(@tile_mask)
    and @has_tables(placement)
}

spec fn BufferShape.go_around(self, placements: [Placement], pass: Mapping) -> Bool {
  opaque

  every at, placement in placements {
    next = placements[if at + 1 < placements.size { at + 1 } else { 0 }]
    @is_placement(placement, pass) and @follows(placement.moved, pass, next.moved)
  }
}

spec fn Placer.is_sound(self, tiling: Tiling) -> Bool {
  match self {
    :kept(number) => number < tiling.placements.size
    :own(placement) => tiling.buffer.is_placement(placement, tiling.pass)
  }
}

spec fn Placer.placement(self, tiling: Tiling) -> Placement {
  require @is_sound(tiling)
  claim tiling.buffer.is_placement(result, tiling.pass)

  match self {
    :kept(number) => tiling.placements[number]
    :own(placement) => placement
  }
}

spec fn Placer.moved(self, tiling: Tiling) -> Mapping {
  require @is_sound(tiling)

  @placement(tiling).moved
}
