// Moves one job's tiles, a piece at a time. It asks for each slice as it needs it.

part of indexbits

type Mover<T: Plain> {
  task: Task,
  cut: Cut,
  sweeps: Sweeps,
  placer: Placer,

  // It's empty until the first trade, which has an item to fill it with.
  buffer: List<T>,

  // The sweep that's under way, the slice that its tiles start in, and its next piece.
  sweep: Sweep?,
  first_slice: SliceNumber,
  piece: Size,

  history: ProofOnly<History<T>>,
}

// Returns none if the job has no tiles.
fn Mover.new(take task: Task, memory: ProofOnly<Memory<T>>) -> Mover<T>? {
  proved require task.job.is_given(memory, task.tiling.pass)
  claim if result is some(mover) {
    mover.is_sound()
      and identical(mover.task, task)
      and identical(mover.history.first, memory)
      and identical(mover.history.now, memory)
  } else {
    task.job.has_moved(task.tiling.pass, memory, memory)
  }

  claim never panics

  tiles = try task.job.tiles
  cut = Cut.new(task.tiling, task.job, tiles.first)
  sweeps = Sweeps.new(task.tiling, task.job, tiles)
  placer = Placer.new(task.tiling)
  spec start = Snapshot { memory, buffer: List<T>() }
  proof nothing_has_moved_yet(task, sweeps.progress(), start, placer.moved(task.tiling))
  history: ProofOnly<History<T>> =
    proof_only(History { first: memory, progress: sweeps.progress(), before: start, now: memory })
  var mover = Mover {
    task,
    cut,
    sweeps,
    placer,
    buffer: List<T>(),
    sweep: none,
    first_slice: 0,
    piece: 0,
    history,
  }

  mover.start_sweep()
  mover
}

// Returns the slice that the next trade needs, or none if every tile has been moved.
inline fn Mover.next_slice(self) -> SliceNumber? {
  proved require @is_sound()
  claim result == @wanted_slice()
  claim if result is none {
    @task.job.has_moved(@task.tiling.pass, @history.first, @history.now)
  }

  claim never panics

  if @sweep is none { none } else { @first_slice ^ @cut.slice_steps[@piece] }
}

// Trades the next piece, given the slice that `next_slice` asked for.
inline fn Mover.trade(edit self, edit items: [T], number: ProofOnly<SliceNumber>) {
  proved require @is_sound() and @wanted_slice() == number and @history.now.has_slice(number, items)
  claim @is_sound() and @left() < (old self).left()
  claim identical(@task, old @task) and identical(@history.first, old @history.first)
  claim identical(@history.now.slices, (old @history.now.slices).with_item_at(number, items))
  claim never panics

  sweep = @sweep else panic("a slice was asked for")
  prove @is_sweeping(sweep)
  proof a_pieces_slice_is_full(@task, @scene(sweep), @history.now, @first_slice, @piece)
  if @piece == 0 { @ready_buffer(sweep, items[0]) }
  @trade_piece(sweep, edit items, number)
  if @piece == @cut.pieces.size {
    @end_sweep(sweep)
    @start_sweep()
  }
}

inline fn Mover.start_sweep(edit self) {
  proved require @is_ready() and @piece == 0 and @is_at(@sweeps.progress(), @snapshot())
  claim @is_sound() and @left() <= (old @sweeps).left() * (@cut.pieces.size + 1)
  claim @keeps_job_of(old self) and identical(@history.now, old @history.now)
  claim never panics

  @history = proof_only(History { ..@history, progress: @sweeps.progress() })
  @sweep = @sweeps.next(@task.tiling, @task.job)
  if @sweep is some(sweep) {
    proof a_sweep_has_two_tiles(@task, @history.progress, @sweeps.progress(), sweep)
    @first_slice = @task.job.slice_of(sweep.saved)
  } else {
    proof every_tile_has_moved(
      @task,
      @sweeps.progress(),
      @history.first,
      @snapshot(),
      @placer.moved(@task.tiling),
    )
  }
}

inline fn Mover.ready_buffer(edit self, _sweep: Sweep, filler: T) {
  proved require @is_sweeping(_sweep) and @piece == 0 and @is_at(@history.progress, @snapshot())
  claim @is_partway(_sweep) and @is_sweeping(_sweep)
  claim identical(self, Mover {
    ..old self,
    buffer: @buffer,
    history: History { ..old @history, before: @history.before },
  })

  claim never panics

  if @buffer.is_empty() { @buffer = List.filled(@task.tiling.buffer.size, filler) }
  proof filling_an_empty_buffer(
    @task,
    @history.progress,
    @history.first,
    (old self).snapshot(),
    @snapshot(),
    @placer.moved(@task.tiling),
  )
  proof nothing_is_swept_yet(@scene(_sweep), @snapshot())
  @history = proof_only(History { ..@history, before: @snapshot() })
}

inline fn Mover.trade_piece(
  edit self,
  sweep: Sweep,
  edit items: [T],
  number: ProofOnly<SliceNumber>,
) {
  proved require @is_sweeping(sweep) and @is_partway(sweep) and @piece < @cut.pieces.size
  proved require number == @first_slice ^ @cut.slice_steps[@piece]
    and @history.now.has_slice(number, items)
  claim @is_sweeping(sweep) and @is_partway(sweep)
  claim identical(self, Mover {
    ..old self,
    buffer: @buffer,
    piece: old @piece + 1,
    history: @history,
  })

  claim identical(@history, History {
    ..old @history,
    now: (old @history.now).with_slice(number, items),
  })

  claim never panics

  spec (scene, snapshot) = (@scene(sweep), @snapshot())
  proof a_pieces_slice_is_full(@task, scene, @history.now, @first_slice, @piece)
  proof a_piece_is_sound(scene, @piece)
  placement = @placer.current(@task.tiling)
  places = placement.rows.chunk(@piece, @cut.rows.size)
  piece: ProofOnly<Piece> = proof_only(scene.piece(@piece))
  trade(edit items, @cut.rows, sweep.in_slice(@task.job), edit @buffer, places, placement, piece)
  proof one_more_piece(scene, @history.before, snapshot, @piece, number, items, @buffer)
  @history = proof_only(History { ..@history, now: @history.now.with_slice(number, items) })
  @piece += 1
}

inline fn Mover.end_sweep(edit self, _sweep: Sweep) {
  proved require @is_sweeping(_sweep) and @is_partway(_sweep) and @piece == @cut.pieces.size
  claim @is_ready() and @is_at(@sweeps.progress(), @snapshot())
  claim identical(self, Mover { ..old self, placer: @placer, piece: 0 })
  claim never panics

  spec scene = @scene(_sweep)
  @placer.advance(@task.tiling)
  @piece = 0
  proof one_more_sweep(
    @task,
    scene,
    @history,
    @buffer,
    @sweeps.progress(),
    @placer.moved(@task.tiling),
  )
}
