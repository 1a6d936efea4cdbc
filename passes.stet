// Breaks a mapping into passes that can be done a tile at a time.
//
// A tile is the set of items whose indexes differ only in some chosen bits. If the mapping only
// rearranges those bits among themselves, it sends each tile onto one other tile. And if they
// include the lowest bits, a tile is made of long rows, which memory is quick to deliver.

part of indexbits

// A tile has at most 2^tile_bits items. It takes two bits to hold a swap.
pub type TileBits = Int where 2 <= it <= max_bits

// That's 256 KB of complex doubles, so a tile and its buffer fit in a level 2 cache.
pub const default_tile_bits = 14

// A smaller array is so quick to reorder that sharing it better doesn't pay for a second pass.
const min_bits_to_flip_apart = 21

// Returns the mappings that `permute` would make a pass over the array for, in order.
pub fn Mapping.passes(self, tile_bits: TileBits = default_tile_bits) -> List<Mapping> {
  claim result.is_empty() == @is_identity()
  claim result.size <= 2
  claim every pass in result { pass.bit_count() == @bit_count() }
  claim if result.size == 1 { result[0] == self }
  claim if result.size == 2 { result[0].then(result[1]) == self }
  claim never panics
  claim terminates

  if @is_identity() { return [] }
  first = if not @fits_one_pass(tile_bits) {
    // Turning a cycle by one step is the same as reflecting it twice, about two neighboring axes. A
    // reflection only swaps bits in pairs, so it always fits.
    @reflect_cycles()
  } else if @should_flip_apart(tile_bits) {
    @without_flips()
  } else {
    return [self]
  }

  proof the_rest_leads_there(first, self)
  [first, first.inverse().then(self)]
}

// Whether separate swaps are faster with their flips in a second pass. A swap that flips one of its
// two bits keeps no parity to divide the jobs by, so near the top it can leave cores idle.
//
// A pass of flips takes about half as long as one of swaps. That was timed for the default tiles,
// and doesn't hold for larger ones.
fn Mapping.should_flip_apart(self, tile_bits: TileBits) -> Bool {
  if tile_bits != default_tile_bits or @bit_count() < min_bits_to_flip_apart { return false }
  are_separate_swaps = @positions == @sources and @positions != unmoved
  if not are_separate_swaps or @flips == 0 { return false }
  together = @core_share(tile_bits)
  together.divisions < wanted_divisions
    and together.items > 1.5 * @without_flips().core_share(tile_bits).items
}

// Returns one core's share of a pass. It assumes four, since a package can't ask how many there
// are.
fn Mapping.core_share(self, tile_bits: TileBits) -> Share {
  Job.whole(self, @working_tile(tile_bits), tile_bits).share(self, wanted_divisions)
}

fn Mapping.without_flips(self) -> Mapping { Mapping { ..self, flips: 0 } }

// Whether a tile would have long enough rows, and enough items, for one pass to beat two.
fn Mapping.fits_one_pass(self, tile_bits: TileBits) -> Bool {
  tile = @tile_mask(tile_bits)
  (~tile).trailing_zeros() >= min(tile_bits / 3, @bit_count())
    and tile.count_ones() >= min(2 * tile_bits / 3, @bit_count())
}

// Returns the largest tile's bits. It takes each cycle that still fits, starting from the lowest
// bit.
fn Mapping.tile_mask(self, tile_bits: TileBits) -> Int {
  var tile: Bits = 0
  for bit in 0..@bit_count() {
    grown = @with_cycle(tile, bit)
    if grown.count_ones() <= tile_bits { tile = grown }
  }

  tile
}

// Returns the swaps that reverse each cycle about its highest bit, which stays where it is.
fn Mapping.reflect_cycles(self) -> Mapping {
  claim result.bit_count() == @bit_count()

  var reflection = Mapping.identity(@bit_count())
  for bit in 0..@bit_count() {
    invariant reflection.bit_count() == @bit_count()

    cycle = @cycle_from(bit)
    if cycle.max() != bit { continue }
    for step in 1..cycle.size.ceil_div(2) {
      reflection = reflection.then_swap(cycle[step], cycle[cycle.size - step])
    }
  }

  reflection
}

// Returns a bit, the position that it moves to, the one that that moves to, and so on.
fn Mapping.cycle_from(self, start: Int) -> List<Int> {
  require 0 <= start < @bit_count()
  claim 0 < result.size <= @bit_count() and result[0] == start
  claim every bit in result { 0 <= bit < @bit_count() }
  claim every at, bit in result { @position_of(bit) == (result.get(at + 1) else start) }

  var cycle: List<Int> = [start], bit = @position_of(start)
  while bit != start {
    invariant 0 < cycle.size <= @bit_count() and cycle[0] == start and 0 <= bit < @bit_count()
    invariant every each in cycle { 0 <= each < @bit_count() }
    invariant every at, each in cycle { @position_of(each) == (cycle.get(at + 1) else bit) }
    invariant cycle.all_distinct(each => each)
    decreases @bit_count() - cycle.size

    // Only one bit moves to each position, so the walk can't join itself partway.
    prove every at in 1..cycle.size {
      @position_of(cycle[at - 1]) == cycle[at] and cycle[at] != bit
    }

    cycle.push(bit)
    proof pigeonhole_in_range(cycle, each => each, 0, @bit_count())
    bit = @position_of(bit)
  }

  cycle
}

fn Mapping.with_cycle(self, tile_mask: Bits, start: Int) -> Bits {
  require 0 <= start < @bit_count()
  claim if @keeps_together(tile_mask) { @keeps_together(result) }

  tile_mask | @cycle_mask(start)
}

// Returns the bits of a cycle.
fn Mapping.cycle_mask(self, start: Int) -> Bits {
  require 0 <= start < @bit_count()
  claim @keeps_together(result)

  cycle = @cycle_from(start)
  var mask: Bits = 0
  for at, bit in cycle {
    invariant mask < 1 << @bit_count()
    invariant every k in 0..64 { is_one(mask, k) == cycle[..at].has(k) }

    mask |= 1 << bit
  }

  prove every at, bit in cycle {
    @bit_at(bit) == cycle[if at == 0 { cycle.size - 1 } else { at - 1 }]
  }

  prove every bit in cycle { cycle.has(@position_of(bit)) and cycle.has(@bit_at(bit)) }
  mask
}

// The mapping only rearranges a mask's bits among themselves, so they can make a tile.
spec fn Mapping.keeps_together(self, mask: Bits) -> Bool { @moves_bits(mask, mask) }

// A tile is known by the index of its first item.
spec fn Mapping.is_tile(self, tile_mask: Bits, index: Bits) -> Bool {
  index < 1 << @bit_count() and index & tile_mask == 0
}

// The tile that a tile's items move to.
spec fn Mapping.next_tile(self, tile_mask: Bits, tile: Bits) -> Bits {
  opaque

  claim @is_tile(tile_mask, result)

  @image(tile) & ~tile_mask
}
