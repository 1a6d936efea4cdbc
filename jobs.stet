// Decides how a pass is shared among the processor's cores. Nothing here touches an array.
//
// A job has some tiles to move, and up to 32 equal slices of the array that hold them. Jobs can
// only run together if their slices are apart. So a job looks at the highest bit that varies within
// a slice, and cuts every slice in two there:
//
// - If no item changes in that bit, the low halves are one job and the high halves are another.
// - If every item changes in it, and also in a higher bit, then whether the two bits are equal
//   never changes. So one job gets the halves where they're equal, and another gets the rest. The
//   same goes for any bits whose parity never changes.
// - If it's swapped with a lower bit, then some tiles change in it and the others don't. Those two
//   kinds take turns, and each is one of the cases above.
// - Otherwise the job holds on to both halves, which doubles its slices.

part of indexbits

// A job can hold this many bits. That's enough to get past four bits of a tile, and one in which it
// differs from the tile that it's swapped with.
const max_held_bits = 5
const slice_count = 1 << max_held_bits

type SliceNumber = Int where 0 <= it < slice_count

// Until a job holds that many, these stand in for the rest. A slice that starts there is empty.
const unused_bits = (slice_count - 1) << max_bits

// Each job has to set up its own buffer, so it gets at least 16 full tiles' worth of items.
const min_tiles_per_job_bits = 4

type Job {
  // The index bits that vary within a tile.
  tile_mask: Int,

  // The size of a full tile.
  tile_bits: TileBits,

  // The index of each tile's first item. The pass sends these tiles to each other.
  tiles: IndexSet?,

  // Slice 0 starts here, and each bit of a slice's number inverts the bits of one step.
  first_start: Int,
  start_steps: [Int; max_held_bits],

  // Each slice that isn't empty has 2^slice_bits items.
  slice_bits: Int,

  // Five index bits that tell the slices apart.
  held: Int,
}

// How the halves of a job's slices are dealt to two smaller jobs.
type Division {
  // The parity of these index bits says which job a half goes to.
  mask: Int,

  // Each bit of a half's number inverts the bits of one step, as for a slice.
  start_steps: [Int; max_held_bits + 1],
}

fn Job.whole(pass: Mapping, tile_mask: Int, tile_bits: TileBits) -> Job {
  var start_steps = [0; max_held_bits]
  for rank, edit step in start_steps { step = 1 << (max_bits + rank) }

  // In this order, tiles that are visited together are close in memory, and so are their targets.
  var steps: List<Bits> = List.filled_by(pass.bit_count(), bit => 1 << bit)
  steps.retain(step => step & tile_mask == 0)
  steps.sort_by(step => min(step, 1 << pass.position_of(step.trailing_zeros())))
  Job {
    tile_mask,
    tile_bits,
    tiles: IndexSet { first: 0, steps },
    first_start: 0,
    start_steps,
    slice_bits: pass.bit_count(),
    held: unused_bits,
  }
}

// The highest bit that varies within a slice, as a mask.
fn Job.next_bit(self) -> Int { 1 << (@slice_bits - 1) }

// The bits that a job could be divided by.
fn Job.choices(self) -> Int { (@held | @next_bit()) & ~unused_bits & ~@tile_mask }

// How many times a job's tiles could be halved, and still be enough for a job.
fn Job.spare_halvings(self, tiles: IndexSet) -> Int {
  tiles.steps.size + @tile_mask.count_ones() - @tile_bits - min_tiles_per_job_bits
}

// Returns jobs with the same slices, which do this one's work if they're run one after another.
fn Job.turns(self, pass: Mapping) -> List<Job> {
  tiles = @tiles else return []
  if @spare_halvings(tiles) < 2 or @kept_parity(pass, tiles) is not none { return [self] }
  mask = find_subset(@choices(), mask => pass.can_take_turns(tiles, mask)) else return [self]
  changers = pass.parity_changers(mask)
  [false, true].map(odd => Job { ..self, tiles: tiles.with_parity(changers, odd) })
}

// Returns none if the job should move its tiles itself, since holding more bits would lead nowhere.
fn Job.useful_division(self, pass: Mapping) -> Division? {
  if @divisions(pass, 1) == 0 { none } else { @division(pass) }
}

// Returns none if the job is too small to divide, or would need more slices.
fn Job.division(self, pass: Mapping) -> Division? {
  tiles = try @tiles
  if @spare_halvings(tiles) < 1 { return none }

  // A row has to stay in one slice.
  if @slice_bits <= (~@tile_mask).trailing_zeros() { return none }

  // Dividing by an unused bit gives one job both halves of every slice, and the other nothing.
  mask = try (@kept_parity(pass, tiles) else find_subset(@held & unused_bits, _ => true))
  [a, b, c, d, e] = @start_steps
  Division { mask, start_steps: [a, b, c, d, e, @next_bit()] }
}

// Returns a mask whose parity none of the tiles changes.
fn Job.kept_parity(self, pass: Mapping, tiles: IndexSet) -> Int? {
  find_subset(@choices(), mask => pass.keeps_parity(tiles, mask))
}

// Whether the first 32 halves go to the same job.
fn Division.is_sorted(self) -> Bool {
  not @start_steps[..max_held_bits].any(step => is_odd_in(step, @mask))
}

// Renumbers the halves. This is a shift register with the longest period, so repeating it sorts
// them for any mask.
fn Division.shuffled(self) -> Division {
  [a, b, c, d, e, f] = @start_steps
  Division { ..self, start_steps: [b, c, d, e, f, a ^ b] }
}

// Returns the job that gets the first 32 halves if `number` is 0, or the last 32 if it's 1.
fn Job.part(self, division: Division, number: Int) -> Job {
  [a, b, c, d, e, between] = division.start_steps
  first_start = @first_start ^ (number * between)
  Job {
    ..self,
    tiles: @tiles?.with_parity(division.mask, is_odd_in(first_start, division.mask)),
    first_start,
    start_steps: [a, b, c, d, e],
    slice_bits: @slice_bits - 1,
    held: (@held | @next_bit()) & ~(1 << division.mask.trailing_zeros()),
  }
}

// Returns the one or two parts that have tiles to move.
fn Job.parts(self, division: Division) -> List<Job> {
  var sorted = division
  while not sorted.is_sorted() { sorted = sorted.shuffled() }
  [@part(sorted, 0), @part(sorted, 1)].filter(job => job.tiles is not none)
}

// Returns how many times, up to a limit, a job is sure to be divided.
fn Job.divisions(self, pass: Mapping, limit: Int) -> Int {
  var fewest = limit
  for turn in @turns(pass) {
    if fewest == 0 { break }
    parts = turn.parts(turn.division(pass) else return 0)
    gained = parts.size - 1

    // allow(may-not-terminate): each call halves the slices.
    fewest = gained + parts[0].divisions(pass, fewest - gained)
  }

  fewest
}

// Returns the slice that an index is in.
fn Job.slice_of(self, index: Int) -> SliceNumber {
  for number in 0..slice_count {
    var start = @first_start
    for rank, step in @start_steps { start ^= step * ((number >> rank) & 1) }
    if start >> @slice_bits == index >> @slice_bits { return number }
  }

  panic("a job's tiles are in its slices")
}

// Returns the lowest choice of one or more of a mask's bits that passes a test.
fn find_subset(mask: Int, passes: fn(Int) -> Bool) -> Int? {
  var subset = 0
  while subset != mask {
    // This adds one, with a carry that skips the other bits.
    subset = (subset - mask) & mask
    if passes(subset) { return subset }
  }

  none
}
