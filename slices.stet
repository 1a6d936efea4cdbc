// Lends each job its slices, as jobs.stet decides. Between the lists of arguments, that's four
// steps, whose numbers mark them below.
//
// `run_job` has 32 slices. For each of its job's turns, it does one of these:
//   1. If the turn is worth dividing, it cuts every slice in two, and calls `divide_job`.
//   2. Otherwise it starts a Mover, and hands that each slice that it asks for.
//
// `divide_job` has 64 halves, and does one of these:
//   3. If each part's halves are together, it calls `run_job` for both parts at once.
//   4. Otherwise it shuffles the halves, and calls itself.
//
// The compiler forces the long lists:
//
// - Slices that may be edited have to be separate arguments. A list or a record can't hold them,
//   they can't have defaults, and a place function can only return a part of its first. So a helper
//   for one step would need all of them listed twice more.
// - Each shuffle needs its own call, since arguments that are chosen by an `if` count as
//   overlapping. Their order has to match `Division.shuffled`, `unshuffled_if` in
//   proofs/slicings.stet, and `listed_shuffle` in proofs/lending.stet. Step 1's has to match
//   `listed_halves` there.
// - The formatter gives each item a line unless they all fit on one, so the lists in claims are cut
//   at sixteen. Those in proofs/lending.stet have to be cut alike. With pieces of eight, the proof
//   fails.
// - `run_job` states its job's rules in a Task's claim, and its slices' sizes in a plain `require`,
//   by the same sixteens. With a `proved require`, the prover can't show that a recursion which
//   runs in parallel returns. Keep the sizes in one `require`, since with two the compiler stops
//   inlining `divide_job` into itself, and a pass takes more stack.
// - `divide_job` returns its halves for the proof of step 1, which has no names for them. That
//   proof fails if it halves the slices again instead. Step 4 has names, so it drops the value,
//   which is never compiled.

part of indexbits

// A job of a tiling.
type Task { tiling: read Tiling, job: Job }
  claim @tiling.has_job(@job)

// Does a job whose first slice is the whole array, and whose others are empty.
fn run_whole_job<T: Plain>(task: Task, edit items: [T]) {
  spec pass = task.tiling.pass

  proved require items.size == 1 << pass.bit_count() and task.job.is_whole(pass)
  claim pass.reorders(old items, items)
  claim never panics except ["deep recursion"]
  claim terminates

  proof the_whole_slicing_is_tidy(pass.bit_count())
  var empty = List.filled(slice_count, List<T>())
  run_job(
    task,
    edit items,
    edit empty[1],
    edit empty[2],
    edit empty[3],
    edit empty[4],
    edit empty[5],
    edit empty[6],
    edit empty[7],
    edit empty[8],
    edit empty[9],
    edit empty[10],
    edit empty[11],
    edit empty[12],
    edit empty[13],
    edit empty[14],
    edit empty[15],
    edit empty[16],
    edit empty[17],
    edit empty[18],
    edit empty[19],
    edit empty[20],
    edit empty[21],
    edit empty[22],
    edit empty[23],
    edit empty[24],
    edit empty[25],
    edit empty[26],
    edit empty[27],
    edit empty[28],
    edit empty[29],
    edit empty[30],
    edit empty[31],
  )
  proof the_whole_job_reorders(task.job, pass, old items, whole_memory(items, pass.bit_count()))
}

// Whether these have the sizes of the job's slices from number `first` on.
fn Task.fits<T: Plain>(self, slices: [[T]; 16], first: SliceNumber) -> Bool {
  require first + slices.size <= slice_count
  claim result == every at in 0..16 {
    slices[at].size == @job.slicing().size_of(first + at, @tiling.pass.bit_count())
  }

  claim never panics

  slices.size.all_below(at => {
    is_used = @job.slice_start(first + at) < 1 << @tiling.pass.bit_count()
    slices[at].size == if is_used { 1 << @job.slice_bits } else { 0 }
  })
}

// Does a job, given its slices in order.
fn run_job<T: Plain>(
  task: Task,
  edit s0: [T],
  edit s1: [T],
  edit s2: [T],
  edit s3: [T],
  edit s4: [T],
  edit s5: [T],
  edit s6: [T],
  edit s7: [T],
  edit s8: [T],
  edit s9: [T],
  edit s10: [T],
  edit s11: [T],
  edit s12: [T],
  edit s13: [T],
  edit s14: [T],
  edit s15: [T],
  edit s16: [T],
  edit s17: [T],
  edit s18: [T],
  edit s19: [T],
  edit s20: [T],
  edit s21: [T],
  edit s22: [T],
  edit s23: [T],
  edit s24: [T],
  edit s25: [T],
  edit s26: [T],
  edit s27: [T],
  edit s28: [T],
  edit s29: [T],
  edit s30: [T],
  edit s31: [T],
) {
  spec first = task.job.memory(
    old (
      [s0, s1, s2, s3, s4, s5, s6, s7, s8, s9, s10, s11, s12, s13, s14, s15]
        + [s16, s17, s18, s19, s20, s21, s22, s23, s24, s25, s26, s27, s28, s29, s30, s31]
    )
  )

  require task.fits([s0, s1, s2, s3, s4, s5, s6, s7, s8, s9, s10, s11, s12, s13, s14, s15], 0)
    and task.fits(
      [s16, s17, s18, s19, s20, s21, s22, s23, s24, s25, s26, s27, s28, s29, s30, s31],
      16,
    )
  claim task.job.has_moved(
    task.tiling.pass,
    first,
    task.job.memory(
      [s0, s1, s2, s3, s4, s5, s6, s7, s8, s9, s10, s11, s12, s13, s14, s15]
        + [s16, s17, s18, s19, s20, s21, s22, s23, s24, s25, s26, s27, s28, s29, s30, s31]
    ),
  )
  claim never panics except ["deep recursion"]
  claim terminates
  decreases (task.job.slice_bits, max_shuffles + 1)

  tiling = task.tiling
  prove task.job.is_given(first, tiling.pass)
  spec var now = first
  turns = task.job.turns(tiling.pass)
  for done, turn in turns {
    invariant task.job.is_given(now, tiling.pass) and task.has_done(turns[..done], first, now)
    invariant identical(
      now.slices,
      [s0, s1, s2, s3, s4, s5, s6, s7, s8, s9, s10, s11, s12, s13, s14, s15]
        + [s16, s17, s18, s19, s20, s21, s22, s23, s24, s25, s26, s27, s28, s29, s30, s31],
    )

    spec last = now
    if turn.useful_division(tiling.pass) is some(division) {
      // 1. Divide the turn, with the low halves of the slices and then the high ones.
      proof halving_keeps_the_items(turn, tiling.pass, last)
      proof spelling_out_halves(last)

      // allow(deep-input): each division halves the slices, after at most `max_shuffles`.
      halves = divide_job(
        tiling,
        turn,
        division,
        edit s0[..s0.size / 2],
        edit s1[..s1.size / 2],
        edit s2[..s2.size / 2],
        edit s3[..s3.size / 2],
        edit s4[..s4.size / 2],
        edit s5[..s5.size / 2],
        edit s6[..s6.size / 2],
        edit s7[..s7.size / 2],
        edit s8[..s8.size / 2],
        edit s9[..s9.size / 2],
        edit s10[..s10.size / 2],
        edit s11[..s11.size / 2],
        edit s12[..s12.size / 2],
        edit s13[..s13.size / 2],
        edit s14[..s14.size / 2],
        edit s15[..s15.size / 2],
        edit s16[..s16.size / 2],
        edit s17[..s17.size / 2],
        edit s18[..s18.size / 2],
        edit s19[..s19.size / 2],
        edit s20[..s20.size / 2],
        edit s21[..s21.size / 2],
        edit s22[..s22.size / 2],
        edit s23[..s23.size / 2],
        edit s24[..s24.size / 2],
        edit s25[..s25.size / 2],
        edit s26[..s26.size / 2],
        edit s27[..s27.size / 2],
        edit s28[..s28.size / 2],
        edit s29[..s29.size / 2],
        edit s30[..s30.size / 2],
        edit s31[..s31.size / 2],
        edit s0[s0.size / 2..],
        edit s1[s1.size / 2..],
        edit s2[s2.size / 2..],
        edit s3[s3.size / 2..],
        edit s4[s4.size / 2..],
        edit s5[s5.size / 2..],
        edit s6[s6.size / 2..],
        edit s7[s7.size / 2..],
        edit s8[s8.size / 2..],
        edit s9[s9.size / 2..],
        edit s10[s10.size / 2..],
        edit s11[s11.size / 2..],
        edit s12[s12.size / 2..],
        edit s13[s13.size / 2..],
        edit s14[s14.size / 2..],
        edit s15[s15.size / 2..],
        edit s16[s16.size / 2..],
        edit s17[s17.size / 2..],
        edit s18[s18.size / 2..],
        edit s19[s19.size / 2..],
        edit s20[s20.size / 2..],
        edit s21[s21.size / 2..],
        edit s22[s22.size / 2..],
        edit s23[s23.size / 2..],
        edit s24[s24.size / 2..],
        edit s25[s25.size / 2..],
        edit s26[s26.size / 2..],
        edit s27[s27.size / 2..],
        edit s28[s28.size / 2..],
        edit s29[s29.size / 2..],
        edit s30[s30.size / 2..],
        edit s31[s31.size / 2..],
      )
      spec now = turn.memory(
        [s0, s1, s2, s3, s4, s5, s6, s7, s8, s9, s10, s11, s12, s13, s14, s15]
          + [s16, s17, s18, s19, s20, s21, s22, s23, s24, s25, s26, s27, s28, s29, s30, s31]
      )
      prove every number in 0..slice_count { now.is_joined(halves, number) } by { cases number }
      proof joining_keeps_the_moves(turn, tiling.pass, last, halves, now)
    } else if Mover<T>.new(Task { tiling, job: turn }, proof_only(last)) is some(started) {
      // 2. Move the turn's tiles on this core.
      var mover = started
      while mover.next_slice() is some(number) {
        invariant mover.is_sound() and identical(mover.history.first, last)
        invariant identical(mover.task, Task { tiling, job: turn })
        invariant identical(
          mover.history.now.slices,
          [s0, s1, s2, s3, s4, s5, s6, s7, s8, s9, s10, s11, s12, s13, s14, s15]
            + [s16, s17, s18, s19, s20, s21, s22, s23, s24, s25, s26, s27, s28, s29, s30, s31],
        )
        decreases mover.left()

        edit slice = match number {
          0 => s0
          1 => s1
          2 => s2
          3 => s3
          4 => s4
          5 => s5
          6 => s6
          7 => s7
          8 => s8
          9 => s9
          10 => s10
          11 => s11
          12 => s12
          13 => s13
          14 => s14
          15 => s15
          16 => s16
          17 => s17
          18 => s18
          19 => s19
          20 => s20
          21 => s21
          22 => s22
          23 => s23
          24 => s24
          25 => s25
          26 => s26
          27 => s27
          28 => s28
          29 => s29
          30 => s30
          31 => s31
        }

        spec lent = mover.history.now.slices
        mover.trade(edit slice, proof_only(number))
        spec traded = slice
        spec slices = [s0, s1, s2, s3, s4, s5, s6, s7, s8, s9, s10, s11, s12, s13, s14, s15]
          + [s16, s17, s18, s19, s20, s21, s22, s23, s24, s25, s26, s27, s28, s29, s30, s31]
        prove every at, each in slices {
          identical(each, if at == number { traded } else { lent[at] })
        } by {
          cases number
        }
      }

      spec now = mover.history.now
    }

    proof one_more_turn(task, turns, done, first, last, now)
  }
}

// Does a job in two parts, given the halves of its slices in the division's order.
fn divide_job<T: Plain>(
  tiling: Tiling,
  job: Job,
  division: Division,
  edit h0: [T],
  edit h1: [T],
  edit h2: [T],
  edit h3: [T],
  edit h4: [T],
  edit h5: [T],
  edit h6: [T],
  edit h7: [T],
  edit h8: [T],
  edit h9: [T],
  edit h10: [T],
  edit h11: [T],
  edit h12: [T],
  edit h13: [T],
  edit h14: [T],
  edit h15: [T],
  edit h16: [T],
  edit h17: [T],
  edit h18: [T],
  edit h19: [T],
  edit h20: [T],
  edit h21: [T],
  edit h22: [T],
  edit h23: [T],
  edit h24: [T],
  edit h25: [T],
  edit h26: [T],
  edit h27: [T],
  edit h28: [T],
  edit h29: [T],
  edit h30: [T],
  edit h31: [T],
  edit h32: [T],
  edit h33: [T],
  edit h34: [T],
  edit h35: [T],
  edit h36: [T],
  edit h37: [T],
  edit h38: [T],
  edit h39: [T],
  edit h40: [T],
  edit h41: [T],
  edit h42: [T],
  edit h43: [T],
  edit h44: [T],
  edit h45: [T],
  edit h46: [T],
  edit h47: [T],
  edit h48: [T],
  edit h49: [T],
  edit h50: [T],
  edit h51: [T],
  edit h52: [T],
  edit h53: [T],
  edit h54: [T],
  edit h55: [T],
  edit h56: [T],
  edit h57: [T],
  edit h58: [T],
  edit h59: [T],
  edit h60: [T],
  edit h61: [T],
  edit h62: [T],
  edit h63: [T],
) -> ProofOnly<Memory<T>> {
  spec before = Memory {
    slicing: job.halves(division),
    slices: old (
      [h0, h1, h2, h3, h4, h5, h6, h7, h8, h9, h10, h11, h12, h13, h14, h15]
        + [h16, h17, h18, h19, h20, h21, h22, h23, h24, h25, h26, h27, h28, h29, h30, h31]
        + [h32, h33, h34, h35, h36, h37, h38, h39, h40, h41, h42, h43, h44, h45, h46, h47]
        + [h48, h49, h50, h51, h52, h53, h54, h55, h56, h57, h58, h59, h60, h61, h62, h63]
    ),
  }

  proved require job.can_divide(tiling.pass, division) and job.tile_mask == tiling.tile_mask
  proved require before.has_sizes_for(tiling.pass.bit_count())
  claim identical(
    result.slices,
    [h0, h1, h2, h3, h4, h5, h6, h7, h8, h9, h10, h11, h12, h13, h14, h15]
      + [h16, h17, h18, h19, h20, h21, h22, h23, h24, h25, h26, h27, h28, h29, h30, h31]
      + [h32, h33, h34, h35, h36, h37, h38, h39, h40, h41, h42, h43, h44, h45, h46, h47]
      + [h48, h49, h50, h51, h52, h53, h54, h55, h56, h57, h58, h59, h60, h61, h62, h63],
  )
  claim job.has_moved(tiling.pass, before, result)
  claim never panics except ["deep recursion"]
  claim terminates
  decreases (job.slice_bits, division.shuffles_left())

  if division.is_sorted() {
    // 3. Run both parts at once, on the first 32 halves and on the last 32.
    first = Task { tiling, job: job.part(tiling.pass, division, 0) }
    second = Task { tiling, job: job.part(tiling.pass, division, 1) }
    proof a_part_has_its_slices(job, tiling.pass, division, first.job, 0, before)
    proof a_part_has_its_slices(job, tiling.pass, division, second.job, 1, before)
    _ = parallel.both_complete(
      () => run_job(
        first,
        edit h0,
        edit h1,
        edit h2,
        edit h3,
        edit h4,
        edit h5,
        edit h6,
        edit h7,
        edit h8,
        edit h9,
        edit h10,
        edit h11,
        edit h12,
        edit h13,
        edit h14,
        edit h15,
        edit h16,
        edit h17,
        edit h18,
        edit h19,
        edit h20,
        edit h21,
        edit h22,
        edit h23,
        edit h24,
        edit h25,
        edit h26,
        edit h27,
        edit h28,
        edit h29,
        edit h30,
        edit h31,
      ),
      () => run_job(
        second,
        edit h32,
        edit h33,
        edit h34,
        edit h35,
        edit h36,
        edit h37,
        edit h38,
        edit h39,
        edit h40,
        edit h41,
        edit h42,
        edit h43,
        edit h44,
        edit h45,
        edit h46,
        edit h47,
        edit h48,
        edit h49,
        edit h50,
        edit h51,
        edit h52,
        edit h53,
        edit h54,
        edit h55,
        edit h56,
        edit h57,
        edit h58,
        edit h59,
        edit h60,
        edit h61,
        edit h62,
        edit h63,
      ),
    )
    spec after = Memory {
      ..before,
      slices: [h0, h1, h2, h3, h4, h5, h6, h7, h8, h9, h10, h11, h12, h13, h14, h15]
        + [h16, h17, h18, h19, h20, h21, h22, h23, h24, h25, h26, h27, h28, h29, h30, h31]
        + [h32, h33, h34, h35, h36, h37, h38, h39, h40, h41, h42, h43, h44, h45, h46, h47]
        + [h48, h49, h50, h51, h52, h53, h54, h55, h56, h57, h58, h59, h60, h61, h62, h63],
    }

    proof two_parts_make_the_job(job, tiling.pass, division, first.job, second.job, before, after)
    proof_only(after)
  } else {
    // 4. Shuffle the halves, and try again.
    proof a_division_can_be_shuffled(job, tiling.pass, division)
    proof shuffling_keeps_the_items(job, tiling.pass, division, before)
    if division.first_step_crosses() {
      _ = divide_job(
        tiling,
        job,
        division.shuffled(),
        edit h0,
        edit h2,
        edit h4,
        edit h6,
        edit h8,
        edit h10,
        edit h12,
        edit h14,
        edit h16,
        edit h18,
        edit h20,
        edit h22,
        edit h24,
        edit h26,
        edit h28,
        edit h30,
        edit h33,
        edit h35,
        edit h37,
        edit h39,
        edit h41,
        edit h43,
        edit h45,
        edit h47,
        edit h49,
        edit h51,
        edit h53,
        edit h55,
        edit h57,
        edit h59,
        edit h61,
        edit h63,
        edit h1,
        edit h3,
        edit h5,
        edit h7,
        edit h9,
        edit h11,
        edit h13,
        edit h15,
        edit h17,
        edit h19,
        edit h21,
        edit h23,
        edit h25,
        edit h27,
        edit h29,
        edit h31,
        edit h32,
        edit h34,
        edit h36,
        edit h38,
        edit h40,
        edit h42,
        edit h44,
        edit h46,
        edit h48,
        edit h50,
        edit h52,
        edit h54,
        edit h56,
        edit h58,
        edit h60,
        edit h62,
      )
    } else {
      _ = divide_job(
        tiling,
        job,
        division.shuffled(),
        edit h0,
        edit h2,
        edit h4,
        edit h6,
        edit h8,
        edit h10,
        edit h12,
        edit h14,
        edit h16,
        edit h18,
        edit h20,
        edit h22,
        edit h24,
        edit h26,
        edit h28,
        edit h30,
        edit h1,
        edit h3,
        edit h5,
        edit h7,
        edit h9,
        edit h11,
        edit h13,
        edit h15,
        edit h17,
        edit h19,
        edit h21,
        edit h23,
        edit h25,
        edit h27,
        edit h29,
        edit h31,
        edit h32,
        edit h34,
        edit h36,
        edit h38,
        edit h40,
        edit h42,
        edit h44,
        edit h46,
        edit h48,
        edit h50,
        edit h52,
        edit h54,
        edit h56,
        edit h58,
        edit h60,
        edit h62,
        edit h33,
        edit h35,
        edit h37,
        edit h39,
        edit h41,
        edit h43,
        edit h45,
        edit h47,
        edit h49,
        edit h51,
        edit h53,
        edit h55,
        edit h57,
        edit h59,
        edit h61,
        edit h63,
      )
    }

    spec after = Memory {
      ..before,
      slices: [h0, h1, h2, h3, h4, h5, h6, h7, h8, h9, h10, h11, h12, h13, h14, h15]
        + [h16, h17, h18, h19, h20, h21, h22, h23, h24, h25, h26, h27, h28, h29, h30, h31]
        + [h32, h33, h34, h35, h36, h37, h38, h39, h40, h41, h42, h43, h44, h45, h46, h47]
        + [h48, h49, h50, h51, h52, h53, h54, h55, h56, h57, h58, h59, h60, h61, h62, h63],
    }

    proof spelling_out_a_shuffle(job, division, before)
    proof spelling_out_a_shuffle(job, division, after)
    proof unshuffling_keeps_the_moves(job, tiling.pass, division, before, after)
    proof_only(after)
  }
}
