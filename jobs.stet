// Decides how a pass is shared among the processor's cores. Nothing here touches an array.
//
// A job has some tiles to move, and up to 32 equal slices of the array that hold them. Jobs can
// only run together if their slices are apart. So a job looks at the highest bit that varies within
// a slice, and cuts every slice in two there:
//
// - If no item changes in that bit, the low halves are one job and the high halves are another.
// - If every item changes in it, and also in a higher bit, then whether the two bits are equal
//   never changes. So one job gets the halves where they're equal, and another gets the rest. The
//   same goes for any bits whose parity never changes.
// - If it's swapped with a lower bit, then some tiles change in it and the others don't. Those two
//   kinds take turns, and each is one of the cases above.
// - Otherwise the job holds on to both halves, which doubles its slices.

part of indexbits

// A job can hold this many bits. That's enough to get past four bits of a tile, and one in which it
// differs from the tile that it's swapped with.
const max_held_bits = 5
const slice_count = 1 << max_held_bits

type SliceNumber = Int where 0 <= it < slice_count

// Until a job holds that many, these stand in for the rest. A slice that starts there is empty.
const unused_bits = (slice_count - 1) << max_bits

const unused_steps: [Bits; max_held_bits] = [
  1 << max_bits,
  2 << max_bits,
  4 << max_bits,
  8 << max_bits,
  16 << max_bits,
]

// Each shuffle of a job's halves is a call that stays on the stack until the job is done, so a
// division may only take this many.
const max_shuffles = 2 * max_held_bits

// Each job has to set up its own buffer, so it gets at least 16 full tiles' worth of items.
const min_tiles_per_job_bits = 4

type Job {
  // The index bits that vary within a tile.
  tile_mask: Bits,

  // The size of a full tile.
  tile_bits: TileBits,

  // The index of each tile's first item. The pass sends these tiles to each other.
  tiles: IndexSet?,

  // Slice 0 starts here, and each bit of a slice's number inverts the bits of one step.
  first_start: Bits,
  start_steps: [Bits; max_held_bits],

  // Each slice that isn't empty has 2^slice_bits items.
  slice_bits: BitCount,

  // Five index bits that tell the slices apart.
  held: Bits,
}

// How the halves of a job's slices are dealt to two smaller jobs.
type Division {
  // The parity of these index bits says which job a half goes to.
  mask: Bits,

  // Each bit of a half's number inverts the bits of one step, as for a slice.
  start_steps: [Bits; max_held_bits + 1],
}

// What one core is left with when a job is divided.
type Share {
  // The fewest times that any of its turns was divided.
  divisions: Size,

  // The items that it has to move, in all of its turns.
  items: F64,
}

fn Job.whole(pass: Mapping, tile_mask: Bits, tile_bits: TileBits) -> Job {
  proved require pass.keeps_together(tile_mask)
  claim result.is_sound(pass) and result.is_whole(pass) and result.tile_mask == tile_mask
  claim never panics

  // In this order, tiles that are visited together are close in memory, and so are their targets.
  var bits = bits_of(((1 << pass.bit_count()) - 1) & ~tile_mask)
  bits.sort_by(bit => min(bit, pass.positions[bit]))
  steps: List<Bits> = bits.map(bit => 1 << bit)
  proof steps_of_one_bit(steps, bits, ((1 << pass.bit_count()) - 1) & ~tile_mask)
  job = Job {
    tile_mask,
    tile_bits,
    tiles: IndexSet { first: 0, steps },
    first_start: 0,
    start_steps: unused_steps,
    slice_bits: pass.bit_count(),
    held: unused_bits,
  }

  proof the_whole_job_has_every_tile(job, pass)
  proof the_whole_job_is_sound(job, pass)
  job
}

// The highest bit that varies within a slice, as a mask.
fn Job.next_bit(self) -> Bits { (1 << @slice_bits) / 2 }

// The bits that a job could be divided by.
fn Job.choices(self) -> Bits { (@held | @next_bit()) & ~unused_bits & ~@tile_mask }

// How many times a job's tiles could be halved, and still be enough for a job.
fn Job.spare_halvings(self, tiles: IndexSet) -> Int {
  tiles.steps.size + @tile_mask.count_ones() - @tile_bits - min_tiles_per_job_bits
}

// Returns jobs with the same slices, which do this one's work if they're run one after another.
fn Job.turns(self, pass: Mapping) -> List<Job> {
  proved require @is_sound(pass)
  claim @is_done_by(result, pass)
  claim never panics

  proof choices_are_outside_tiles(self, pass)
  tiles = @tiles else return []
  if @spare_halvings(tiles) < 2 or @kept_parity(pass, tiles) is not none { return [self] }
  mask = find_subset(@choices(), mask => pass.can_take_turns(tiles, mask)) else return [self]
  changers = pass.parity_changers(mask)
  proof changers_are_outside_tiles(pass, @tile_mask, mask, changers)
  [@turn(pass, changers, false), @turn(pass, changers, true)]
}

// Returns the job that has those of the tiles with one parity in a mask's bits.
fn Job.turn(self, _pass: Mapping, mask: Bits, odd: Bool) -> Job {
  proved require @is_sound(_pass) and @keeps_parity(_pass, mask)
  claim result.is_sound(_pass) and result == Job { ..self, tiles: result.tiles }
  claim result.has_parity_of(self, mask, odd)

  job = Job { ..self, tiles: @tiles?.with_parity(mask, odd) }
  proof a_kept_parity_keeps_tiles_together(self, job, _pass, mask, odd)
  job
}

// Returns none if the job should move its tiles itself, since holding more bits would lead nowhere.
fn Job.useful_division(self, pass: Mapping) -> Division? {
  proved require @is_sound(pass)

  if @core_share(pass, limit: 1).divisions == 0 { none } else { @division(pass) }
}

// Returns none if the job is too small to divide, or would need more slices.
fn Job.division(self, pass: Mapping) -> Division? {
  proved require @is_sound(pass)
  claim if result is some(division) {
    @can_divide(pass, division) and @halves(division) == @slicing().halved()
  }

  claim never panics

  proof choices_are_outside_tiles(self, pass)
  tiles = try @tiles
  if @spare_halvings(tiles) < 1 { return none }

  // A row has to stay in one slice.
  if @slice_bits <= (~@tile_mask).trailing_zeros() { return none }

  // Dividing by an unused bit gives one job both halves of every slice, and the other nothing.
  mask = try (@kept_parity(pass, tiles) else find_subset(@held & unused_bits, _ => true))
  [a, b, c, d, e] = @start_steps
  division = Division { mask, start_steps: [a, b, c, d, e, @next_bit()] }
  proof a_job_can_be_halved(self, pass, division)
  division
}

// Returns a mask whose parity none of the tiles changes.
fn Job.kept_parity(self, pass: Mapping, tiles: IndexSet) -> Bits? {
  require @choices() < 1 << pass.bit_count(), tiles.first < 1 << pass.bit_count()
  claim if result is some(mask) {
    is_nonempty_subset(mask, @choices()) and pass.never_changes(tiles, mask)
  }

  claim never panics

  find_subset(@choices(), mask => pass.keeps_parity(tiles, mask))
}

// Whether the first 32 halves go to the same job.
fn Division.is_sorted(self) -> Bool {
  not @start_steps[..max_held_bits].any(step => is_odd_in(step, @mask))
}

// Whether halves 0 and 1 go to different jobs.
fn Division.first_step_crosses(self) -> Bool { is_odd_in(@start_steps[0], @mask) }

// Renumbers the halves, by sending the first step to the back of the five. If it crosses between
// the jobs, it becomes the last step, and the two of them together go there instead. So one round
// of the five makes the last step cross, and another leaves no other that does.
fn Division.shuffled(self) -> Division {
  [a, b, c, d, e, f] = @start_steps
  if @first_step_crosses() {
    Division { ..self, start_steps: [b, c, d, e, a ^ f, a] }
  } else {
    Division { ..self, start_steps: [b, c, d, e, a, f] }
  }
}

// Returns the job that gets the first 32 halves if `number` is 0, or the last 32 if it's 1.
fn Job.part(self, _pass: Mapping, division: Division, number: Int) -> Job {
  require 0 <= number <= 1
  proved require @can_divide(_pass, division) and division.is_sorted()
  claim result.is_sound(_pass) and result.slicing() == @halves(division).part(division.mask, number)
  claim result.has_parity_of(
    self,
    division.mask,
    parity(@first_start, division.mask) != (number == 1),
  )
  claim never panics

  [a, b, c, d, e, between] = division.start_steps
  first_start = if number == 0 { @first_start } else { @first_start ^ between }
  job = Job {
    ..self,
    tiles: @tiles?.with_parity(division.mask, is_odd_in(first_start, division.mask)),
    first_start,
    start_steps: [a, b, c, d, e],
    slice_bits: @slice_bits - 1,
    held: (@held | @next_bit()) & ~(1 << division.mask.trailing_zeros()),
  }

  proof a_part_is_sound(self, job, _pass, division, number)
  job
}

// Returns the one or two parts that have tiles to move.
fn Job.parts(self, pass: Mapping, division: Division) -> List<Job> {
  proved require @can_divide(pass, division)
  claim 1 <= result.size <= 2
    and every job in result { job.is_sound(pass) and job.slice_bits < @slice_bits }
  claim every tile: Bits { times_among(result, tile) == @times(tile) }
  claim never panics

  var sorted = division
  while not sorted.is_sorted() {
    decreases sorted.shuffles_left()

    proof a_division_can_be_shuffled(self, pass, sorted)
    sorted = sorted.shuffled()
  }

  (first, second) = (@part(pass, sorted, 0), @part(pass, sorted, 1))
  if first.tiles is none {
    [second]
  } else if second.tiles is none {
    [first]
  } else {
    [first, second]
  }
}

// Follows one core through a job's turns and divisions, until it has been divided `limit` times.
// It's how passes.stet judges a pass or a tile, and how a job tells whether dividing is of any use.
fn Job.core_share(self, pass: Mapping, limit: Size) -> Share {
  proved require @is_sound(pass)
  claim result.divisions <= limit
  claim never panics
  claim terminates

  var share = Share { divisions: limit, items: 0.0 }, jobs: List<(Job, Size)> = [(self, 0)]

  // Each round halves the slices, until no job is left to divide.
  for _ in 0..=@slice_bits {
    invariant share.divisions <= limit
      and every entry in jobs { entry.0.is_sound(pass) and entry.1 <= limit }

    var smaller = List<(Job, Size)>()
    for (job, divisions) in jobs {
      if divisions == limit {
        share.add(job, divisions)
        continue
      }

      for turn in job.turns(pass) {
        if turn.division(pass) is some(division) {
          parts = turn.parts(pass, division)
          smaller.push((parts[0], divisions + parts.size - 1))
        } else {
          share.add(turn, divisions)
        }
      }
    }

    jobs = smaller
  }

  share
}

fn Share.add(edit self, job: Job, divisions: Size) {
  @divisions = min(@divisions, divisions)
  if job.tiles is some(tiles) {
    @items += (2.0).powi(tiles.steps.size + job.tile_mask.count_ones())
  }
}

// Returns the slice that an index is in.
fn Job.slice_of(self, index: Bits) -> SliceNumber {
  proved require @slicing().holds(index)
  claim @slicing().start(result) == index & ~@slicing().within()
  claim never panics

  wanted = index & ~((1 << @slice_bits) - 1)
  for number in 0..slice_count {
    if @slice_start(number) == wanted { return number }
  }

  panic("a job's tiles are in its slices")
}

inline fn Job.slice_start(self, number: SliceNumber) -> Bits {
  claim result == @slicing().start(number)

  var inverted: Bits = 0
  for rank, step in @start_steps {
    inverted ^= if is_set(u64(number), rank) { step } else { 0 }
  }

  @first_start ^ inverted
}

// Returns the lowest choice of one or more of a mask's bits that passes a test.
inline fn find_subset(mask: Bits, passes: fn(Bits) -> Bool) -> Bits? {
  var subset: Bits = 0
  while subset != mask {
    invariant subset & mask == subset
    decreases mask - subset

    // This adds one, with a carry that skips the other bits.
    subset = (subset - mask) & mask
    if passes(subset) { return subset }
  }

  none
}

// The claims above are written in these terms, which are never compiled.

// The number of times that a job has a tile.
spec fn Job.times(self, tile: Bits) -> Int { times_in(@tiles, tile) }

spec fn times_among(jobs: [Job], tile: Bits) -> Int { jobs.sum(job => job.times(tile)) }

// Whether an item is in one of a job's tiles.
spec fn Job.has(self, index: Bits) -> Bool { @times(index & ~@tile_mask) > 0 }

// A job has every tile of a pass once, and its first slice is the whole array.
spec fn Job.is_whole(self, pass: Mapping) -> Bool {
  @slicing() == whole_slicing(pass.bit_count())
    and every tile: Bits { @times(tile) == Int(pass.is_tile(@tile_mask, tile)) }
}

// A job can move its tiles without touching any other's.
spec fn Job.is_sound(self, pass: Mapping) -> Bool {
  opaque

  pass.keeps_together(@tile_mask)
    and (~@tile_mask).trailing_zeros() <= @slice_bits <= pass.bit_count()
    and @held & ~unused_bits < 1 << pass.bit_count()
    and @slicing().is_tidy()
    and @keeps_its_tiles(pass)
    and every index: Bits { not @has(index) or @slicing().holds(index) }
}

// A job has only tiles, has none twice, and the pass sends them to each other.
spec fn Job.keeps_its_tiles(self, pass: Mapping) -> Bool {
  opaque

  every tile: Bits {
    if pass.is_tile(@tile_mask, tile) {
      @times(tile) <= 1 and @times(pass.next_tile(@tile_mask, tile)) == @times(tile)
    } else {
      @times(tile) == 0
    }
  }
}

// The turns have the job's slices, and each of its tiles is in exactly one of them.
spec fn Job.is_done_by(self, turns: [Job], pass: Mapping) -> Bool {
  (every turn in turns {
    turn.is_sound(pass) and turn == Job { ..self, tiles: turn.tiles }
  }) and every tile: Bits { times_among(turns, tile) == @times(tile) }
}

// None of a job's tiles changes its parity in a mask's bits.
spec fn Job.keeps_parity(self, pass: Mapping, mask: Bits) -> Bool {
  mask & @tile_mask == 0 and @tiles is some(tiles) and pass.never_changes(tiles, mask)
}

// A job has just those of another's tiles that have one parity in a mask's bits.
spec fn Job.has_parity_of(self, whole: Job, mask: Bits, odd: Bool) -> Bool {
  @tile_mask == whole.tile_mask and every tile: Bits {
    @times(tile) == if parity(tile, mask) == odd { whole.times(tile) } else { 0 }
  }
}

spec fn Job.can_divide(self, pass: Mapping, division: Division) -> Bool {
  opaque

  @is_sound(pass)
    and (~@tile_mask).trailing_zeros() < @slice_bits
    and is_nonempty_subset(division.mask, @held | @next_bit())
    and @keeps_parity(pass, division.mask)
    and @halves(division).is_tidy()
    and every index: Bits { not @has(index) or @halves(division).holds(index) }
}
