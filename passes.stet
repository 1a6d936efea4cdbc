// Breaks a mapping into passes that can be done a tile at a time, and chooses each pass's tiles.
//
// A tile is the set of items whose indexes differ only in some chosen bits. If the mapping only
// rearranges those bits among themselves, it sends each tile onto one other tile. And if they
// include the lowest bits, a tile is made of long rows, which memory is quick to deliver.

part of indexbits

// A tile has at most 2^tile_bits items. It takes two bits to hold a swap.
pub type TileBits = Int where 2 <= it <= max_bits

// That's 256 KB of complex doubles, so a tile and its buffer fit in a level 2 cache.
pub const default_tile_bits = 14

// Passes and tiles are chosen for four cores, which takes two divisions of a pass. A package can't
// ask how many cores there are.
const wanted_divisions = 2

// A pass of flips takes about half as long as one of swaps, so the two take this many times as long
// as the swaps alone. That was timed for the default tiles, and doesn't hold for larger ones.
const cost_of_flipping_apart = 1.5

// A smaller array is so quick to reorder that sharing it better doesn't pay for a second pass.
const min_bits_to_flip_apart = 21

// Returns the mappings that `permute` would make a pass over the array for, in order.
pub fn Mapping.passes(self, tile_bits: TileBits = default_tile_bits) -> List<Mapping> {
  claim result.is_empty() == @is_identity()
  claim result.size <= 2
  claim every pass in result { pass.bit_count() == @bit_count() }
  claim if result.size == 1 { result[0] == self }
  claim if result.size == 2 { result[0].then(result[1]) == self }
  claim never panics
  claim terminates

  if @is_identity() { return [] }
  first = if not @fits_one_pass(tile_bits) {
    // Turning a cycle by one step is the same as reflecting it twice, about two neighboring axes. A
    // reflection only swaps bits in pairs, so it always fits.
    @reflect_cycles()
  } else if @should_flip_apart(tile_bits) {
    @without_flips()
  } else {
    return [self]
  }

  proof the_rest_leads_there(first, self)
  [first, first.inverse().then(self)]
}

// Whether a tile could have long enough rows, and enough items, for one pass to beat two.
fn Mapping.fits_one_pass(self, tile_bits: TileBits) -> Bool {
  tile = @largest_tile(tile_bits)
  (~tile).trailing_zeros() >= min(needed_row_bits(tile_bits), @bit_count())
    and tile.count_ones() >= min(needed_tile_bits(tile_bits), @bit_count())
}

// With shorter rows or smaller tiles than these, a pass is slow.
fn needed_row_bits(tile_bits: TileBits) -> BitCount { tile_bits / 3 }

fn needed_tile_bits(tile_bits: TileBits) -> BitCount { 2 * tile_bits / 3 }

// Whether separate swaps are faster with their flips in a second pass. A swap that flips one of its
// two bits keeps no parity to divide the jobs by, so near the top it can leave cores idle.
fn Mapping.should_flip_apart(self, tile_bits: TileBits) -> Bool {
  if tile_bits != default_tile_bits or @bit_count() < min_bits_to_flip_apart { return false }
  are_separate_swaps = @positions == @sources and @positions != unmoved
  if not are_separate_swaps or @flips == 0 { return false }

  together = @core_share(@working_tile(tile_bits), tile_bits)
  if together.divisions >= wanted_divisions { return false }

  swaps = @without_flips()
  alone = swaps.core_share(swaps.working_tile(tile_bits), tile_bits)
  together.items > cost_of_flipping_apart * alone.items
}

fn Mapping.without_flips(self) -> Mapping { Mapping { ..self, flips: 0 } }

// Returns the bits of the tile that takes each cycle that still fits, starting from the lowest bit.
// No pass is carried out in it. It only shows how good a tile could be, for `fits_one_pass`.
fn Mapping.largest_tile(self, tile_bits: TileBits) -> Bits {
  var tile: Bits = 0
  for bit in 0..@bit_count() {
    grown = @with_cycle(tile, bit)
    if grown.count_ones() <= tile_bits { tile = grown }
  }

  tile
}

// Returns the bits of the tiles that a pass is carried out in, which are a Tiling's `tile_mask`. It
// takes the cycles of the lowest bits, which make the rows. But a small tile stays in a nearer
// cache, so it only takes others while the tile is well under its limit. Past the rows that it
// needs, it also leaves out any cycle that would cost the pass a core.
fn Mapping.working_tile(self, tile_bits: TileBits) -> Bits {
  claim @keeps_together(result) and result.count_ones() <= tile_bits
  claim never panics

  wanted_row_bits = max(needed_row_bits(tile_bits), tile_bits / 2 - 1)
  var tile: Bits = 0
  for bit in 0..@bit_count() {
    is_too_small = bit < wanted_row_bits or tile.count_ones() < needed_tile_bits(tile_bits)
    limit = if is_too_small { tile_bits } else { tile_bits - 3 }
    if tile.count_ones() >= limit { break }
    if (tile >> bit) & 1 == 1 { continue }
    grown = @with_cycle(tile, bit)
    if grown.count_ones() > limit { continue }
    if bit < needed_row_bits(tile_bits)
        or @core_share(grown, tile_bits).divisions >= @core_share(tile, tile_bits).divisions {
      tile = grown
    }
  }

  tile
}

// Returns one core's share of a whole pass, if it's carried out in these tiles.
fn Mapping.core_share(self, tile_mask: Bits, tile_bits: TileBits) -> Share {
  proved require @keeps_together(tile_mask)

  Job.whole(self, tile_mask, tile_bits).core_share(self, wanted_divisions)
}

// Returns the swaps that reverse each cycle about its highest bit, which stays where it is.
fn Mapping.reflect_cycles(self) -> Mapping {
  claim result.bit_count() == @bit_count()

  var reflection = Mapping.identity(@bit_count())
  for bit in 0..@bit_count() {
    invariant reflection.bit_count() == @bit_count()

    cycle = @cycle_from(bit)
    if cycle.max() != bit { continue }
    for step in 1..cycle.size.ceil_div(2) {
      reflection = reflection.then_swap(cycle[step], cycle[cycle.size - step])
    }
  }

  reflection
}

// Returns a bit, the position that it moves to, the one that that moves to, and so on.
fn Mapping.cycle_from(self, start: Int) -> List<Int> {
  require 0 <= start < @bit_count()
  claim 0 < result.size <= @bit_count() and result[0] == start
  claim every bit in result { 0 <= bit < @bit_count() }
  claim every at, bit in result { @position_of(bit) == (result.get(at + 1) else start) }

  var cycle: List<Int> = [start], bit = @position_of(start)
  while bit != start {
    invariant 0 < cycle.size <= @bit_count() and cycle[0] == start and 0 <= bit < @bit_count()
    invariant every each in cycle { 0 <= each < @bit_count() }
    invariant every at, each in cycle { @position_of(each) == (cycle.get(at + 1) else bit) }
    invariant cycle.all_distinct(each => each)
    decreases @bit_count() - cycle.size

    // Only one bit moves to each position, so the walk can't join itself partway.
    prove every at in 1..cycle.size {
      @position_of(cycle[at - 1]) == cycle[at] and cycle[at] != bit
    }

    cycle.push(bit)
    proof pigeonhole_in_range(cycle, each => each, 0, @bit_count())
    bit = @position_of(bit)
  }

  cycle
}

fn Mapping.with_cycle(self, tile_mask: Bits, start: Int) -> Bits {
  require 0 <= start < @bit_count()
  claim if @keeps_together(tile_mask) { @keeps_together(result) }

  tile_mask | @cycle_mask(start)
}

// Returns the bits of a cycle.
fn Mapping.cycle_mask(self, start: Int) -> Bits {
  require 0 <= start < @bit_count()
  claim @keeps_together(result)

  cycle = @cycle_from(start)
  var mask: Bits = 0
  for at, bit in cycle {
    invariant mask < 1 << @bit_count()
    invariant every k in 0..64 { is_one(mask, k) == cycle[..at].has(k) }

    mask |= 1 << bit
  }

  prove every at, bit in cycle {
    @bit_at(bit) == cycle[if at == 0 { cycle.size - 1 } else { at - 1 }]
  }

  prove every bit in cycle { cycle.has(@position_of(bit)) and cycle.has(@bit_at(bit)) }
  mask
}

// The claims above are written in these terms, which are never compiled.

// The mapping only rearranges a mask's bits among themselves, so they can make a tile.
spec fn Mapping.keeps_together(self, mask: Bits) -> Bool { @moves_bits(mask, mask) }
