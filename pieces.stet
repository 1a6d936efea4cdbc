// Says how a job's slices cut a tile into pieces. Nothing here touches an array.

part of indexbits

// A tile has the same rows in each of its slices.
type Cut {
  // This many of the tile's bits vary within a slice.
  slice_end: Size,

  // How far each row is from the start of its piece.
  rows: List<Size>,

  // How far each piece is from the start of its tile.
  pieces: List<Size>,

  // The bits in which each piece's slice number differs from the first's.
  slice_steps: List<SliceNumber>,
}

// Any of the job's tiles will do.
fn Cut.new(tiling: Tiling, job: Job, tile: Bits) -> Cut {
  proved require tiling.has_job(job) and job.times(tile) > 0
  claim result.is_sound(tiling.buffer, job)
  claim never panics

  (bits, row_end) = (tiling.buffer.bits[..], tiling.buffer.row_end)
  slice_end = bits.find_where(bit => bit >= job.slice_bits) else bits.size
  proof cutting_the_bits(tiling, job, slice_end)
  pieces = offsets_of(bits[slice_end..])
  proof a_piece_is_in_a_slice(tiling, job, tile, 0)
  first_slice = job.slice_of(tile)
  var slice_steps = List<SliceNumber>()
  for done, piece in pieces {
    invariant slice_steps.size == done
      and every at, step in slice_steps { chosen(job.start_steps, step) == pieces[at] }

    proof finding_an_offset(pieces, bits[slice_end..], done, 0)
    proof a_piece_is_in_a_slice(tiling, job, tile, piece)
    slice = job.slice_of(tile | piece)
    proof the_step_between_slices(job.slicing(), first_slice, slice, piece)
    slice_steps.push(slice ^ first_slice)
  }

  Cut { slice_end, rows: offsets_of(bits[row_end..slice_end]), pieces, slice_steps }
}

// Returns each index that has only these bits, in rising order.
fn offsets_of(bits: [Bit]) -> List<Size> {
  proved require bits.size <= max_list_bits and bits.all_distinct(bit => bit)
  claim are_offsets(result, bits)
  claim never panics

  var offsets = List<Size>.filled(1 << bits.size, 0)
  for rank, bit in bits {
    invariant offsets.size == 1 << bits.size and are_offsets(offsets[..1 << rank], bits[..rank])

    half = 1 << rank
    spec before = offsets[..half]
    for number in 0..half {
      invariant offsets.size == 1 << bits.size and every at in 0..half + number {
        offsets[at] == if at < half { before[at] } else { before[at - half] | (1 << bit) }
      }

      offsets[half + number] = offsets[number] | (1 << bit)
    }

    proof doubling_offsets(before, offsets[..2 * half], bits[..=rank])
  }

  offsets
}

// The claims above are written in these terms, which are never compiled.

spec fn Cut.is_sound(self, shape: BufferShape, job: Job) -> Bool {
  shape.is_cut_at(@slice_end, job.slice_bits)
    and are_offsets(@rows, shape.bits[shape.row_end..@slice_end])
    and are_offsets(@pieces, shape.bits[@slice_end..])
    and @slice_steps.size == @pieces.size
    and every at, step in @slice_steps { chosen(job.start_steps, step) == @pieces[at] }
}

spec fn BufferShape.is_cut_at(self, slice_end: Int, slice_bits: BitCount) -> Bool {
  within = Bits((1 << slice_bits) - 1)
  @row_end <= slice_end <= @bits.size
    and @columns() & @tile_mask & within == @columns()
    and mask_of(@bits[@row_end..slice_end]) == @tile_mask & within & ~@columns()
    and mask_of(@bits[slice_end..]) == @tile_mask & ~within
}

spec fn are_offsets(offsets: [Size], bits: [Bit]) -> Bool {
  opaque

  claim not result
    or offsets.size == 1 << bits.size and every offset in offsets { offset < 1 << max_bits }

  offsets.size == 1 << bits.size
    and (every at, offset in offsets {
      offset & mask_of(bits) == offset and gathered(offset, bits) == at
    })
    and every index: Bits { offsets[gathered(index, bits)] == index & mask_of(bits) }
}
