// Breaks a mapping into passes that can be done a tile at a time.
//
// A tile is the set of items whose indexes differ only in some chosen bits. If the mapping only
// rearranges those bits among themselves, it sends each tile onto one other tile. And if they
// include the lowest bits, a tile is made of long rows, which memory is quick to deliver.

part of indexbits

// A tile has at most 2^tile_bits items. It takes two bits to hold a swap.
pub type TileBits = Int where 2 <= it <= max_bits

// That's 256 KB of complex doubles, so a tile and its buffer fit in a level 2 cache.
pub const default_tile_bits = 14

// Returns the mappings that `permute` would make a pass over the array for, in order.
pub fn Mapping.passes(self, tile_bits: TileBits = default_tile_bits) -> List<Mapping> {
  claim result.is_empty() == @is_identity()
  claim result.size <= 2
  claim every pass in result { pass.bit_count() == @bit_count() }
  claim if result.size == 1 { result[0] == self }
  claim if result.size == 2 { result[0].then(result[1]) == self }

  if @is_identity() { return [] }
  if @fits_one_pass(tile_bits) { return [self] }

  // Turning a cycle by one step is the same as reflecting it twice, about two neighboring axes. A
  // reflection only swaps bits in pairs, so it always fits.
  reflection = @reflect_cycles()
  proof equal_by_bits(reflection.then(reflection.inverse().then(self)), self)
  [reflection, reflection.inverse().then(self)]
}

// Whether a tile would have long enough rows, and enough items, for one pass to beat two.
fn Mapping.fits_one_pass(self, tile_bits: TileBits) -> Bool {
  tile = @tile_mask(tile_bits)
  (~tile).trailing_zeros() >= min(tile_bits / 3, @bit_count())
    and tile.count_ones() >= min(2 * tile_bits / 3, @bit_count())
}

// Returns the largest tile's bits. It takes each cycle that still fits, starting from the lowest
// bit.
fn Mapping.tile_mask(self, tile_bits: TileBits) -> Int {
  var tile = 0
  for bit in 0..@bit_count() {
    grown = tile | mask_of(@cycle_from(bit))
    if grown.count_ones() <= tile_bits { tile = grown }
  }

  tile
}

// Returns the swaps that reverse each cycle about its highest bit, which stays where it is.
fn Mapping.reflect_cycles(self) -> Mapping {
  claim result.bit_count() == @bit_count()

  var reflection = Mapping.identity(@bit_count())
  for bit in 0..@bit_count() {
    cycle = @cycle_from(bit)
    if cycle.max() != bit { continue }
    for step in 1..cycle.size.ceil_div(2) {
      reflection = reflection.then_swap(cycle[step], cycle[cycle.size - step])
    }
  }

  reflection
}

// Returns a bit, the position that it moves to, the one that that moves to, and so on.
fn Mapping.cycle_from(self, start: Int) -> List<Int> {
  require 0 <= start < @bit_count()

  var cycle: List<Int> = [start], bit = @position_of(start)
  while bit != start {
    cycle.push(bit)
    bit = @position_of(bit)
  }

  cycle
}

fn mask_of(bits: [Int]) -> Int {
  var mask = 0
  for bit in bits { mask |= 1 << bit }
  mask
}
