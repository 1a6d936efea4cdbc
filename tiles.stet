// Chooses a pass's tiles, and works out the tables that moving them takes.

part of indexbits

// A tile is kept smaller than it could be if that lets a pass be divided this many times.
const wanted_divisions = 2

// A tile's target is looked up for this many bits of its index at a time.
const digit_bits = 4
const digit_values = 1 << digit_bits

// What all of a pass's tiles have in common. A tile is known by the index of its first item.
type Tiling {
  pass: Mapping,

  // The index bits that vary within a tile.
  tile_mask: Bits,

  // The target of tile 0, and the bits of it that each value of each digit of a tile's index
  // inverts.
  first_target: Bits,
  target_terms: List<Bits>,

  buffer: BufferShape,

  // Sweeps use these in turn, and then start again. It's empty if there would be too many to keep.
  placements: List<Placement>,

  // Whether items move within a tile. If not, a tile that's sent to itself can be skipped.
  rearranges_tiles: Bool,
}
  claim @pass.keeps_together(@tile_mask) and @buffer.tile_mask == @tile_mask
  claim @buffer.go_around(@placements, @pass)
  claim @rearranges_tiles or @pass.keeps_all(@buffer.bits)
  claim @first_target == @pass.next_tile(@tile_mask, 0)
  claim @pass.has_target_terms(@tile_mask, @target_terms)

fn Tiling.new(pass: Mapping, tile_bits: TileBits) -> Tiling {
  proved require pass.bit_count() <= max_list_bits
  claim result.pass == pass and result.tile_mask.count_ones() <= tile_bits

  tile_mask = pass.working_tile(tile_bits)
  buffer = BufferShape.new(tile_mask)
  Tiling {
    pass,
    tile_mask,
    first_target: pass.target(tile_mask, 0),
    target_terms: pass.target_terms(tile_mask),
    placements: buffer.placements(pass, tile_bits),
    rearranges_tiles: not pass.keeps_all(buffer.bits),
    buffer,
  }
}

// Chooses the bits of the tiles that a pass is carried out in. It takes the cycles of the lowest
// bits, which make the rows. But a small tile stays in a nearer cache, so it only takes others
// while the tile is well under its limit.
fn Mapping.working_tile(self, tile_bits: TileBits) -> Bits {
  claim @keeps_together(result) and result.count_ones() <= tile_bits
  claim never panics

  needed_row_bits = tile_bits / 3
  wanted_row_bits = max(needed_row_bits, tile_bits / 2 - 1)
  var tile: Bits = 0
  for bit in 0..@bit_count() {
    is_too_small = bit < wanted_row_bits or tile.count_ones() < 2 * tile_bits / 3
    limit = if is_too_small { tile_bits } else { tile_bits - 3 }
    if tile.count_ones() >= limit { break }
    if (tile >> bit) & 1 == 1 { continue }
    grown = @with_cycle(tile, bit)
    if grown.count_ones() > limit { continue }
    if bit < needed_row_bits or @divisions(grown, tile_bits) >= @divisions(tile, tile_bits) {
      tile = grown
    }
  }

  tile
}

fn Mapping.divisions(self, tile_mask: Bits, tile_bits: TileBits) -> Int {
  proved require @keeps_together(tile_mask)

  Job.whole(self, tile_mask, tile_bits).divisions(self, wanted_divisions)
}

// Returns the tile that a tile's items move to.
fn Mapping.target(self, tile_mask: Bits, tile: Bits) -> Bits {
  claim result == @next_tile(tile_mask, tile)

  @destination(tile & ((1 << @bit_count()) - 1)) & ~tile_mask
}

fn Mapping.target_terms(self, tile_mask: Bits) -> List<Bits> {
  claim @has_target_terms(tile_mask, result)

  first = @target(tile_mask, 0)
  List.filled_by(@bit_count().ceil_div(digit_bits) * digit_values, at => {
    @target(tile_mask, (at % digit_values) << (at / digit_values * digit_bits)) ^ first
  })
}

// Does the same as `Mapping.target`, from the table.
fn Tiling.target(self, tile: Bits) -> Bits {
  proved require tile < 1 << @pass.bit_count()
  claim result == @next(tile)
  claim never panics

  var target = @first_target
  for digit in 0..@target_terms.size / digit_values {
    invariant target == @next(tile & ((1 << (digit * digit_bits)) - 1))

    value = (tile >> (digit * digit_bits)) & (digit_values - 1)
    proof one_more_digit(self, tile, digit, value)
    target ^= @target_terms[digit * digit_values + value]
  }

  target
}

// Tiles move in cycles. Whether a tile is the lowest of a cycle that has anything to move.
fn Tiling.is_leader(self, tile: Bits) -> Bool {
  proved require @is_tile(tile)
  claim result == @leads(tile)
  claim never panics
  claim terminates

  var other = @target(tile)
  spec var unseen = @tiles().without(tile)
  proof walking_on(self, @tiles(), tile, tile)
  if other == tile {
    proof a_rising_cycle_starts_lowest(self, unseen, tile)
    return @rearranges_tiles
  }

  while other > tile {
    invariant @is_walk(unseen, tile, other) and not unseen.has(tile)
    invariant every lower in 0..tile { not @is_tile(lower) or unseen.has(lower) }
    decreases unseen.size()

    spec unseen = unseen.without(other)
    other = @target(other)
  }

  other == tile
}

// The claims above are written in these terms, which are never compiled.

spec fn Mapping.has_target_terms(self, tile_mask: Bits, terms: [Bits]) -> Bool {
  terms.size == @bit_count().ceil_div(digit_bits) * digit_values and every at, term in terms {
    term
      == @next_tile(tile_mask, (at % digit_values) << (at / digit_values * digit_bits))
        ^ @next_tile(tile_mask, 0)
  }
}
