// Works out the tables that moving a pass's tiles takes, and where each tile goes.

part of indexbits

// A tile's target is looked up for this many bits of its index at a time.
const digit_bits = 4
const digit_values = 1 << digit_bits

// What all of a pass's tiles have in common. A tile is known by the index of its first item.
type Tiling {
  pass: Mapping,

  // The index bits that vary within a tile.
  tile_mask: Bits,

  // The target of tile 0, and the bits of it that each value of each digit of a tile's index
  // inverts.
  first_target: Bits,
  target_terms: List<Bits>,

  buffer: BufferShape,

  // Sweeps use these in turn, and then start again. It's empty if there would be too many to keep.
  placements: List<Placement>,

  // Whether items move within a tile. If not, a tile that's sent to itself can be skipped.
  rearranges_tiles: Bool,
}
  claim @pass.keeps_together(@tile_mask) and @buffer.tile_mask == @tile_mask
  claim @buffer.go_around(@placements, @pass)
  claim @rearranges_tiles or @pass.keeps_all(@buffer.bits)
  claim @first_target == @pass.next_tile(@tile_mask, 0)
  claim @pass.has_target_terms(@tile_mask, @target_terms)

fn Tiling.new(pass: Mapping, tile_bits: TileBits) -> Tiling {
  proved require pass.bit_count() <= max_list_bits
  claim result.pass == pass and result.tile_mask.count_ones() <= tile_bits

  tile_mask = pass.working_tile(tile_bits)
  buffer = BufferShape.new(tile_mask)
  Tiling {
    pass,
    tile_mask,
    first_target: pass.target(tile_mask, 0),
    target_terms: pass.target_terms(tile_mask),
    placements: buffer.placements(pass, tile_bits),
    rearranges_tiles: not pass.keeps_all(buffer.bits),
    buffer,
  }
}

// Returns the tile that a tile's items move to.
fn Mapping.target(self, tile_mask: Bits, tile: Bits) -> Bits {
  claim result == @next_tile(tile_mask, tile)

  @destination(tile & ((1 << @bit_count()) - 1)) & ~tile_mask
}

fn Mapping.target_terms(self, tile_mask: Bits) -> List<Bits> {
  claim @has_target_terms(tile_mask, result)

  first = @target(tile_mask, 0)
  List.filled_by(@bit_count().ceil_div(digit_bits) * digit_values, at => {
    @target(tile_mask, (at % digit_values) << (at / digit_values * digit_bits)) ^ first
  })
}

// Does the same as `Mapping.target`, from the table.
fn Tiling.target(self, tile: Bits) -> Bits {
  proved require tile < 1 << @pass.bit_count()
  claim result == @next(tile)
  claim never panics

  var target = @first_target
  for digit in 0..@target_terms.size / digit_values {
    invariant target == @next(tile & ((1 << (digit * digit_bits)) - 1))

    value = (tile >> (digit * digit_bits)) & (digit_values - 1)
    proof one_more_digit(self, tile, digit, value)
    target ^= @target_terms[digit * digit_values + value]
  }

  target
}

// Tiles move in cycles. Whether a tile is the lowest of a cycle that has anything to move.
fn Tiling.is_leader(self, tile: Bits) -> Bool {
  proved require @is_tile(tile)
  claim result == @leads(tile)
  claim never panics
  claim terminates

  var other = @target(tile)
  spec var unseen = @tiles().without(tile)
  proof walking_on(self, @tiles(), tile, tile)
  if other == tile {
    proof a_rising_cycle_starts_lowest(self, unseen, tile)
    return @rearranges_tiles
  }

  while other > tile {
    invariant @is_walk(unseen, tile, other) and not unseen.has(tile)
    invariant every lower in 0..tile { not @is_tile(lower) or unseen.has(lower) }
    decreases unseen.size()

    spec unseen = unseen.without(other)
    other = @target(other)
  }

  other == tile
}

// The claims above are written in these terms, which are never compiled.

spec fn Mapping.has_target_terms(self, tile_mask: Bits, terms: [Bits]) -> Bool {
  terms.size == @bit_count().ceil_div(digit_bits) * digit_values and every at, term in terms {
    term
      == @next_tile(tile_mask, (at % digit_values) << (at / digit_values * digit_bits))
        ^ @next_tile(tile_mask, 0)
  }
}

// A tile is known by the index of its first item.
spec fn Mapping.is_tile(self, tile_mask: Bits, index: Bits) -> Bool {
  index < 1 << @bit_count() and index & tile_mask == 0
}

// The tile that a tile's items move to.
spec fn Mapping.next_tile(self, tile_mask: Bits, tile: Bits) -> Bits {
  opaque

  claim @is_tile(tile_mask, result)

  @image(tile) & ~tile_mask
}
