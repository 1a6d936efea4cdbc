// Lemmas for mover.stet, which add pieces up to a sweep, and sweeps up to a job.

part of indexbits

spec data Snapshot<T: Exact> { memory: Memory<T>, buffer: List<T> }

// What a job's slices held at first, how things stood before this sweep, and what they hold now.
spec data History<T: Exact> {
  first: Memory<T>,
  progress: Progress,
  before: Snapshot<T>,
  now: Memory<T>,
}

spec fn Mover.snapshot(self) -> Snapshot<T> { Snapshot { memory: @history.now, buffer: @buffer } }

spec fn Mover.scene(self, sweep: Sweep) -> Scene {
  require @cut.is_sound(@task.tiling.buffer, @task.job), @placer.is_sound(@task.tiling)
  require @task.tiling.is_tile(sweep.saved), @task.tiling.is_tile(sweep.filled)

  Scene {
    tiling: @task.tiling,
    job: @task.job,
    cut: @cut,
    sweep,
    placement: @placer.placement(@task.tiling),
  }
}

spec fn Mover.wanted_slice(self) -> SliceNumber? {
  if @sweep is none { none } else { @first_slice ^ try @cut.slice_steps.get(@piece) }
}

spec fn Mover.left(self) -> Int {
  @sweeps.left() * (@cut.pieces.size + 1)
    + if @sweep is none { 0 } else { max(@cut.pieces.size - @piece, 0) }
}

spec fn Mover.keeps_job_of(self, other: Mover<T>) -> Bool {
  identical(@task, other.task)
    and @cut == other.cut
    and identical(@history.first, other.history.first)
}

// This always holds.
spec fn Mover.is_ready(self) -> Bool {
  (tiling, job) = (@task.tiling, @task.job)
  @cut.is_sound(tiling.buffer, job)
    and @sweeps.is_sound(tiling, job)
    and @placer.is_sound(tiling)
    and job.is_given(@history.now, tiling.pass)
    and @history.first.slicing == job.slicing()
    and (@buffer.size == 0 or @buffer.size == tiling.buffer.size)
}

spec fn Mover.is_sweeping(self, sweep: Sweep) -> Bool {
  (tiling, job) = (@task.tiling, @task.job)
  @is_ready()
    and @sweep == sweep
    and @history.progress.leads_to(@sweeps.progress(), sweep, tiling, job)
    and tiling.is_tile(sweep.saved)
    and tiling.is_tile(sweep.filled)
    and job.in_same_slices(sweep.filled, sweep.saved)
    and job.slicing().is_in(@first_slice, sweep.saved)
}

spec fn Mover.is_at(self, progress: Progress, snapshot: Snapshot<T>) -> Bool {
  @placer.is_sound(@task.tiling)
    and progress.describes(@task, @history.first, snapshot, @placer.moved(@task.tiling))
}

spec fn Mover.is_partway(self, sweep: Sweep) -> Bool {
  @is_sweeping(sweep)
    and @buffer.size == @task.tiling.buffer.size
    and @is_at(@history.progress, @history.before)
    and @scene(sweep).is_swept(@history.before, @snapshot(), @piece)
}

// This holds between trades.
spec fn Mover.is_sound(self) -> Bool {
  opaque

  claim not result or @sweep is none or @piece < @cut.slice_steps.size

  sweep = @sweep else return @task.job.has_moved(@task.tiling.pass, @history.first, @history.now)
  @is_sweeping(sweep)
    and @piece < @cut.pieces.size
    and if @piece == 0 { @is_at(@history.progress, @snapshot()) } else { @is_partway(sweep) }
}

spec fn Progress.describes<T: Exact>(
  self,
  task: Task,
  first: Memory<T>,
  now: Snapshot<T>,
  moved: Mapping,
) -> Bool {
  opaque

  every index: Bits { @describes_item(task, first, now, moved, index) }
}

// An index has its first item until its tile is saved, and its last once that's filled. If it's
// about to be filled, that item is in the buffer.
spec fn Progress.describes_item<T: Exact>(
  self,
  task: Task,
  first: Memory<T>,
  now: Snapshot<T>,
  moved: Mapping,
  index: Bits,
) -> Bool {
  opaque

  tile = Bits(index & ~task.job.tile_mask)
  last = first.at(task.tiling.pass.preimage(index))
  is_untouched = @unsaved.has(tile) or not task.job.has(index)
  (if is_untouched {
    identical(now.memory.at(index), first.at(index))
  } else {
    @stale == tile or identical(now.memory.at(index), last)
  })
    and (@due != tile
      or now.buffer.size > 0
        and identical(now.buffer.get(task.tiling.buffer.place(moved, index)), last))
}

// The first `count` pieces have been traded.
spec fn Scene.is_swept<T: Exact>(self, before: Snapshot<T>, now: Snapshot<T>, count: Int) -> Bool {
  opaque

  every index: Bits {
    @has_filled(before, now, count, index) and @has_saved(before, now, count, index)
  }
}

spec fn Scene.has_filled<T: Exact>(
  self,
  before: Snapshot<T>,
  now: Snapshot<T>,
  count: Int,
  index: Bits,
) -> Bool {
  opaque

  is_done = index & ~@tiling.tile_mask == @sweep.filled and gathered(index, @piece_bits()) < count
  identical(
    now.memory.at(index),
    if is_done { before.buffer.get(@place(index)) } else { before.memory.at(index) },
  )
}

spec fn Scene.has_saved<T: Exact>(
  self,
  before: Snapshot<T>,
  now: Snapshot<T>,
  count: Int,
  index: Bits,
) -> Bool {
  opaque

  is_done = gathered(index, @piece_bits()) < count
  index & ~@tiling.tile_mask != @sweep.saved
    or identical(
      now.buffer.get(@place(index)),
      if is_done { before.memory.at(index) } else { before.buffer.get(@place(index)) },
    )
}

proof fn nothing_has_moved_yet<T: Exact>(
  task: Task,
  progress: Progress,
  start: Snapshot<T>,
  moved: Mapping,
) {
  require progress.due is none,
    every tile: Bits { progress.unsaved.has(tile) == (task.job.times(tile) > 0) }
  claim progress.describes(task, start.memory, start, moved)
}

proof fn filling_an_empty_buffer<T: Exact>(
  task: Task,
  progress: Progress,
  first: Memory<T>,
  before: Snapshot<T>,
  after: Snapshot<T>,
  moved: Mapping,
) {
  require progress.describes(task, first, before, moved), identical(after.memory, before.memory)
  require before.buffer.size == 0 or identical(after.buffer, before.buffer)
  claim progress.describes(task, first, after, moved)

  prove every index: Bits { progress.describes_item(task, first, after, moved, index) } by {
    prove progress.describes_item(task, first, before, moved, index)
  }
}

proof fn nothing_is_swept_yet<T: Exact>(scene: Scene, now: Snapshot<T>) {
  claim scene.is_swept(now, now, 0)
}

proof fn a_sweep_has_two_tiles(task: Task, before: Progress, after: Progress, sweep: Sweep) {
  require before.leads_to(after, sweep, task.tiling, task.job)
  claim task.tiling.is_tile(sweep.saved) and task.tiling.is_tile(sweep.filled)
  claim task.job.in_same_slices(sweep.filled, sweep.saved) and task.job.slicing().holds(sweep.saved)

  a_piece_is_in_a_slice(task.tiling, task.job, sweep.saved, 0)
}

proof fn a_pieces_slice_is_full<T: Exact>(
  task: Task,
  scene: Scene,
  memory: Memory<T>,
  first: SliceNumber,
  piece: Size,
) {
  spec number = first ^ scene.cut.slice_steps[piece]

  require scene.tiling == task.tiling,
    scene.job == task.job,
    task.job.is_given(memory, task.tiling.pass)
  require piece < scene.cut.pieces.size, memory.slicing.is_in(first, scene.sweep.saved)

  claim scene.has_piece_in(memory, piece, number)
    and memory.slices[number].size == 1 << task.job.slice_bits

  prove memory.slicing.is_tidy()
  stepping_to_a_slice(memory.slicing, first, scene.cut.slice_steps[piece])
  finding_an_offset(scene.cut.pieces, scene.piece_bits(), piece, 0)
  a_piece_is_in_the_array(
    scene.sweep.saved,
    scene.cut.pieces[piece],
    task.job.tile_mask,
    memory.slicing.within(),
    task.tiling.pass.bit_count(),
  )
}

proof fn a_piece_is_in_the_array(
  tile: Bits,
  piece: Bits,
  mask: Bits,
  within: Bits,
  bit_count: BitCount,
) {
  require tile < 1 << bit_count, mask < 1 << bit_count, piece & (mask & ~within) == piece
  claim (tile & ~within) ^ piece < 1 << bit_count
}

spec fn Scene.has_piece_in<T: Exact>(
  self,
  memory: Memory<T>,
  piece: Size,
  number: SliceNumber,
) -> Bool {
  slicing = @job.slicing()
  memory.slicing == slicing
    and slicing.is_tidy()
    and memory.slices.size == slice_count
    and piece < @cut.pieces.size
    and slicing.start(number) == (@sweep.saved & ~slicing.within()) ^ @cut.pieces[piece]
}

// The pieces before this one had been traded, and now it has too, which left `items` and `buffer`.
spec fn Scene.has_traded<T: Exact>(
  self,
  before: Snapshot<T>,
  last: Snapshot<T>,
  piece: Size,
  number: SliceNumber,
  items: [T],
  buffer: [T],
) -> Bool {
  @has_piece_in(last.memory, piece, number)
    and @job.in_same_slices(@sweep.filled, @sweep.saved)
    and @is_swept(before, last, piece)
    and @piece(piece)
      .is_traded(last.memory.slices[number], last.buffer, items, buffer, @cut.rows.size, 0)
}

proof fn one_more_piece<T: Exact>(
  scene: Scene,
  before: Snapshot<T>,
  last: Snapshot<T>,
  piece: Size,
  number: SliceNumber,
  items: [T],
  buffer: [T],
) {
  spec now = Snapshot { memory: last.memory.with_slice(number, items), buffer }

  require scene.has_traded(before, last, piece, number, items, buffer)
  require last.memory.has_sizes_for(scene.tiling.pass.bit_count())

  claim scene.is_swept(before, now, piece + 1)
  claim now.memory.has_sizes_for(scene.tiling.pass.bit_count())

  prove every index: Bits { scene.has_filled(before, now, piece + 1, index) } by {
    filling_an_item(scene, before, last, piece, number, items, buffer, index)
  }

  prove every index: Bits { scene.has_saved(before, now, piece + 1, index) } by {
    saving_an_item(scene, before, last, piece, number, items, buffer, index)
  }
}

proof fn a_traded_piece<T: Exact>(
  piece: Piece,
  old_items: [T],
  old_buffer: [T],
  items: [T],
  buffer: [T],
  at: Int,
) {
  require piece.is_sound(),
    piece.is_traded(old_items, old_buffer, items, buffer, piece.rows.size, 0)
  claim identical(
    items.get(at),
    if piece.spot(at - piece.sweep.filled) is some(spot) {
      old_buffer.get(spot.place)
    } else {
      old_items.get(at)
    },
  )
  claim identical(
    buffer.get(at),
    if piece.spot(piece.owner(at)) is none {
      old_buffer.get(at)
    } else {
      old_items.get(piece.sweep.saved + piece.owner(at))
    },
  )
}

// An index is in a tile's piece exactly when it's in the piece's slice, and has a spot there.
proof fn an_index_of_a_piece(scene: Scene, piece: Size, tile: Bits, index: Bits) {
  spec (mask, within) = (scene.tiling.tile_mask, scene.job.slicing().within())
  spec offset = (index & within) - (tile & within)
  spec is_in_piece = index & ~mask == tile and gathered(index, scene.piece_bits()) == piece

  require piece < scene.cut.pieces.size, tile & mask == 0

  claim is_in_piece
    == (index & ~within == (tile & ~within) ^ scene.cut.pieces[piece]
      and scene.piece(piece).spot(offset) is not none)
  claim if is_in_piece { scene.piece(piece).spot(offset)?.place == scene.place(index) } by {
    places_are_apart(
      scene.tiling.buffer,
      scene.placement.moved,
      scene.cut.pieces[piece] | offset,
      index,
    )
  }

  finding_an_offset(scene.cut.pieces, scene.piece_bits(), piece, index)
  a_spot_of_a_piece(scene, piece, offset)
  parts_of_an_index(mask, within, scene.cut.pieces[piece], tile, index)
}

proof fn parts_of_an_index(mask: Bits, within: Bits, piece: Bits, tile: Bits, index: Bits) {
  spec offset = (index & within) - (tile & within)
  spec is_in_piece = index & ~mask == tile and index & (mask & ~within) == piece

  require tile & mask == 0, piece & (mask & ~within) == piece

  claim is_in_piece
    == (index & ~within == (tile & ~within) ^ piece
      and 0 <= offset <= within
      and offset & mask & within == offset)
  claim if is_in_piece { (piece | offset) & mask == index & mask }
}

proof fn tiles_in_same_slices(job: Job, a: Bits, b: Bits) {
  require job.in_same_slices(a, b)
  claim a & ~job.slicing().within() == b & ~job.slicing().within()
}

// The saved tile has an index that's in the same piece, and has the same place.
proof fn a_twin_in_the_saved_tile(scene: Scene, index: Bits) {
  spec mask = scene.tiling.tile_mask
  spec twin = scene.sweep.saved | (index & mask)

  claim twin & ~mask == scene.sweep.saved and scene.place(twin) == scene.place(index)
  claim gathered(twin, scene.piece_bits()) == gathered(index, scene.piece_bits())

  the_same_place_is_in_the_same_piece(scene, twin, index)
}

proof fn the_same_place_is_in_the_same_piece(scene: Scene, a: Bits, b: Bits) {
  spec mask = scene.tiling.tile_mask

  claim (scene.place(a) == scene.place(b)) == (a & mask == b & mask)
  claim if a & mask == b & mask {
    gathered(a, scene.piece_bits()) == gathered(b, scene.piece_bits())
  } by {
    within = scene.job.slicing().within()
    prove a & (mask & ~within) == b & (mask & ~within)
    finding_an_offset(scene.cut.pieces, scene.piece_bits(), gathered(a, scene.piece_bits()), b)
  }

  places_are_apart(scene.tiling.buffer, scene.placement.moved, a, b)
}

proof fn filling_an_item<T: Exact>(
  scene: Scene,
  before: Snapshot<T>,
  last: Snapshot<T>,
  piece: Size,
  number: SliceNumber,
  items: [T],
  buffer: [T],
  index: Bits,
) {
  require scene.has_traded(before, last, piece, number, items, buffer)
  claim scene.has_filled(
    before,
    Snapshot { memory: last.memory.with_slice(number, items), buffer },
    piece + 1,
    index,
  )

  a_piece_is_sound(scene, piece)
  a_traded_piece(
    scene.piece(piece),
    last.memory.slices[number],
    last.buffer,
    items,
    buffer,
    index & scene.job.slicing().within(),
  )
  reading_a_slice(last.memory, number, index)
  changing_a_slice(last.memory, number, items, index)
  tiles_in_same_slices(scene.job, scene.sweep.filled, scene.sweep.saved)
  an_index_of_a_piece(scene, piece, scene.sweep.filled, index)
  a_twin_in_the_saved_tile(scene, index)
  prove scene.has_filled(before, last, piece, index)
  prove scene.has_saved(before, last, piece, scene.sweep.saved | (index & scene.tiling.tile_mask))
}

proof fn saving_an_item<T: Exact>(
  scene: Scene,
  before: Snapshot<T>,
  last: Snapshot<T>,
  piece: Size,
  number: SliceNumber,
  items: [T],
  buffer: [T],
  index: Bits,
) {
  require scene.has_traded(before, last, piece, number, items, buffer)
  claim scene.has_saved(
    before,
    Snapshot { memory: last.memory.with_slice(number, items), buffer },
    piece + 1,
    index,
  )

  if index & ~scene.tiling.tile_mask != scene.sweep.saved { return }
  a_piece_is_sound(scene, piece)
  a_traded_piece(
    scene.piece(piece),
    last.memory.slices[number],
    last.buffer,
    items,
    buffer,
    scene.place(index),
  )
  reading_a_slice(last.memory, number, index)
  an_index_of_a_piece(scene, piece, scene.sweep.saved, index)
  the_owner_of_a_place(scene, piece, index)
  prove scene.has_filled(before, last, piece, index) and scene.has_saved(before, last, piece, index)
}

proof fn the_owner_of_a_place(scene: Scene, number: Size, index: Bits) {
  spec piece = scene.piece(number)
  spec owner = piece.owner(scene.place(index))

  require number < scene.cut.pieces.size, index & ~scene.tiling.tile_mask == scene.sweep.saved

  claim (piece.spot(owner) is not none) == (gathered(index, scene.piece_bits()) == number)
  claim piece.spot(owner) is none
    or piece.sweep.saved + owner == index & scene.job.slicing().within()

  if gathered(index, scene.piece_bits()) == number {
    a_piece_is_sound(scene, number)
    an_index_of_a_piece(scene, number, scene.sweep.saved, index)
    prove piece.spots_are_apart()
  } else if piece.spot(owner) is not none {
    (start, within) = (scene.cut.pieces[number], scene.job.slicing().within())
    a_spot_of_a_piece(scene, number, owner)
    the_same_place_is_in_the_same_piece(scene, start | owner, index)
    finding_an_offset(scene.cut.pieces, scene.piece_bits(), number, start | owner)
    prove (start | owner) & (scene.tiling.tile_mask & ~within) == start
  }
}

proof fn one_more_sweep<T: Exact>(
  task: Task,
  scene: Scene,
  history: History<T>,
  buffer: [T],
  after: Progress,
  moved: Mapping,
) {
  spec (first, before) = (history.first, history.before)
  spec now = Snapshot { memory: history.now, buffer }

  require scene.tiling == task.tiling, buffer.size > 0
  require history.progress.describes(task, first, before, scene.placement.moved)
  require history.progress.leads_to(after, scene.sweep, task.tiling, task.job)
  require scene.is_swept(before, now, scene.cut.pieces.size)
  require task.tiling.buffer.follows(scene.placement.moved, task.tiling.pass, moved)

  claim after.describes(task, first, now, moved)

  prove every index: Bits { after.describes_item(task, first, now, moved, index) } by {
    source = task.tiling.pass.preimage(index)
    an_item_of_the_next_tile(task.tiling, scene.sweep.saved, index)
    prove history.progress.describes_item(task, first, before, scene.placement.moved, index)
    prove history.progress.describes_item(task, first, before, scene.placement.moved, source)
    prove scene.has_filled(before, now, scene.cut.pieces.size, index)
    prove scene.has_saved(before, now, scene.cut.pieces.size, source)
    prove task.tiling.buffer.place(moved, task.tiling.pass.image(source)) == scene.place(source)
    prove max(gathered(index, scene.piece_bits()), gathered(source, scene.piece_bits()))
      < scene.cut.pieces.size
  }
}

proof fn an_item_of_the_next_tile(tiling: Tiling, tile: Bits, index: Bits) {
  spec source = tiling.pass.preimage(index)

  require tiling.is_tile(tile)

  claim if index & ~tiling.tile_mask == tiling.next(tile) {
    source & ~tiling.tile_mask == tile and tiling.pass.image(source) == index
  } by {
    a_tiles_items_are_in_the_array(tiling.pass, tiling.tile_mask, index)
    a_target_has_one_source(tiling, tile)
    tiles_move_whole(tiling.pass, tiling.tile_mask, index)
    preimage_undoes_image(tiling.pass, index)
  }
}

proof fn a_tiles_items_are_in_the_array(pass: Mapping, mask: Bits, index: Bits) {
  require mask < 1 << pass.bit_count(), index & ~mask < 1 << pass.bit_count()
  claim index < 1 << pass.bit_count()
}

proof fn every_tile_has_moved<T: Exact>(
  task: Task,
  progress: Progress,
  first: Memory<T>,
  now: Snapshot<T>,
  moved: Mapping,
) {
  spec pass = task.tiling.pass

  require progress.describes(task, first, now, moved), progress.is_finished(task.tiling)
  require task.job.is_given(now.memory, pass), first.slicing == now.memory.slicing

  claim task.job.has_moved(pass, first, now.memory)

  prove every index: Bits {
    identical(
      now.memory.at(index),
      first.at(if task.job.has(index) { pass.preimage(index) } else { index }),
    )
  } by {
    if task.job.has(index) and progress.unsaved.has(index & ~task.job.tile_mask) {
      an_item_is_left_alone(task.tiling, index)
    }
  }
}

proof fn an_item_is_left_alone(tiling: Tiling, index: Bits) {
  spec (mask, source) = (tiling.tile_mask, tiling.pass.preimage(index))

  require tiling.is_tile(index & ~mask), tiling.leaves_alone(index & ~mask)

  claim source == index

  an_item_of_the_next_tile(tiling, index & ~mask, index)
  prove source & mask == index & mask by {
    a_shapes_bits(tiling.buffer, tiling.pass.bit_count())
    bits_of_preimage(tiling.pass, index)
    same_bits(source & mask, index & mask)
  }
}
