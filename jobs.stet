// Shares a pass among the processor's cores.
//
// If a pass leaves a bit alone, items that differ in that bit never meet, so they can go to
// separate jobs. A job can only be lent a fixed number of slices, and each moving bit above the
// ones that divide the jobs doubles the slices that it needs. So every job gets four, which lets it
// reach past two moving bits. From the top, an index is read as:
//
//     kept bits, any one bit, kept bits, any one bit, kept bits, the place in a slice
//
// Each run of kept bits may be empty. Together they number the job, and the two single bits choose
// one of its quarters.

part of indexbits

// Up to 64 jobs. Each has to set up its own buffers, so it gets at least 16 tiles' worth of items.
const max_job_bits = 6
const min_tiles_per_job_bits = 4

// How a pass is divided.
type Jobs {
  // The length of each run of kept bits.
  runs: [Int; 3],

  // The pass without those bits, which is what each job does to its own items.
  mapping: Mapping,
}

fn Jobs.new(pass: Mapping, tile_bits: TileBits) -> Jobs {
  var runs = [0; 3], dividing = List<Int>(), bit = pass.bit_count() - 1
  for edit run in runs {
    while bit >= tile_bits + min_tiles_per_job_bits
        and dividing.size < max_job_bits
        and pass.keeps(bit) {
      dividing.push(bit)
      run += 1
      bit -= 1
    }

    bit -= 1
  }

  Jobs { runs, mapping: pass.without(dividing) }
}

// Leaves out some bits that the mapping keeps, and renumbers the rest.
fn Mapping.without(self, kept: [Int]) -> Mapping {
  var positions = List<Int>(), flipped = List<Int>()
  for bit, position in @positions {
    if kept.has(bit) { continue }
    if @flips[bit] { flipped.push(positions.size) }
    positions.push(position - kept.count(other => other < position))
  }

  Mapping.of(positions, flipped) catch _ { panic("the other bits only move among themselves") }
}

fn run_pass<T: Plain>(edit items: [T], pass: Mapping, tile_bits: TileBits) {
  // This is the only array that has something to move and can't be cut into quarters.
  if items.size == 2 {
    if pass.is_flipped(0) { items.swap(0, 1) }
    return
  }

  jobs = Jobs.new(pass, tile_bits)
  tiling = Tiling.new(jobs.mapping, tile_bits)
  items.parallel_chunks(items.size >> jobs.runs[0], (_, edit block) => {
    half = block.size / 2
    divide_halves(edit block[..half], edit block[half..], jobs, tiling)
  })
}

fn divide_halves<T: Plain>(edit low: [T], edit high: [T], jobs: Jobs, tiling: Tiling) {
  size = low.size >> jobs.runs[1]
  parallel.each_index(1 << jobs.runs[1], job => {
    edit a = low.chunk(job, size)
    edit b = high.chunk(job, size)
    half = size / 2
    divide_quarters(edit a[..half], edit a[half..], edit b[..half], edit b[half..], jobs, tiling)
  })
}

fn divide_quarters<T: Plain>(
  edit a: [T],
  edit b: [T],
  edit c: [T],
  edit d: [T],
  jobs: Jobs,
  tiling: Tiling,
) {
  size = a.size >> jobs.runs[2]
  parallel.each_index(1 << jobs.runs[2], job => {
    move_tiles(
      edit a.chunk(job, size),
      edit b.chunk(job, size),
      edit c.chunk(job, size),
      edit d.chunk(job, size),
      tiling,
    )
  })
}
