// Checks reorderings that are too large, or too many, for `Request.permuted`.
import indexbits { TileBits }
import parallel
import ./requests { Request }

// Reorders an array that has `value_for(index)` at each index, and panics unless every value
// arrives.
pub fn reorder_and_check<T: Plain + Equal>(
  request: Request,
  value_for: pure fn(Int) -> T,
  tile_bits: TileBits = indexbits.default_tile_bits,
) {
  Request { positions, flipped } = request
  var items = List.filled_by(1 << positions.size, value_for)
  _ = indexbits.permute(edit items, request.mapping(), tile_bits)

  flips = flipped.sum(bit => 1 << bit)
  parallel.each_index(items.size, index => {
    var moved = 0
    for bit, position in positions { moved |= (((index ^ flips) >> bit) & 1) << position }
    if items[moved] != value_for(index) {
      panic("{request}, with tile_bits {tile_bits}, doesn't move {index} to {moved}")
    }
  })
}
