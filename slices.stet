// Lends each job its slices, as jobs.stet decides. A list can't hold slices that may be edited, so
// they're all spelled out in each call.

part of indexbits

// A job of a tiling. It's a type, and not a `proved require` on `run_job`, because the prover can't
// follow one of those around a recursion that runs in parallel.
type Task { tiling: read Tiling, job: Job }
  claim @tiling.has_job(@job)

fn run_pass<T: Plain>(edit items: [T], pass: Mapping, tile_bits: TileBits) {
  require items.size == 1 << pass.bit_count()

  tiling = Tiling.new(pass, tile_bits)
  var empty = List.filled(slice_count, List<T>())
  run_job(
    Task { tiling, job: Job.whole(tiling.pass, tiling.tile_mask, tile_bits) },
    edit items,
    edit empty[1],
    edit empty[2],
    edit empty[3],
    edit empty[4],
    edit empty[5],
    edit empty[6],
    edit empty[7],
    edit empty[8],
    edit empty[9],
    edit empty[10],
    edit empty[11],
    edit empty[12],
    edit empty[13],
    edit empty[14],
    edit empty[15],
    edit empty[16],
    edit empty[17],
    edit empty[18],
    edit empty[19],
    edit empty[20],
    edit empty[21],
    edit empty[22],
    edit empty[23],
    edit empty[24],
    edit empty[25],
    edit empty[26],
    edit empty[27],
    edit empty[28],
    edit empty[29],
    edit empty[30],
    edit empty[31],
  )
}

// Does a job, given its slices in order.
fn run_job<T: Plain>(
  task: Task,
  edit s0: [T],
  edit s1: [T],
  edit s2: [T],
  edit s3: [T],
  edit s4: [T],
  edit s5: [T],
  edit s6: [T],
  edit s7: [T],
  edit s8: [T],
  edit s9: [T],
  edit s10: [T],
  edit s11: [T],
  edit s12: [T],
  edit s13: [T],
  edit s14: [T],
  edit s15: [T],
  edit s16: [T],
  edit s17: [T],
  edit s18: [T],
  edit s19: [T],
  edit s20: [T],
  edit s21: [T],
  edit s22: [T],
  edit s23: [T],
  edit s24: [T],
  edit s25: [T],
  edit s26: [T],
  edit s27: [T],
  edit s28: [T],
  edit s29: [T],
  edit s30: [T],
  edit s31: [T],
) {
  tiling = task.tiling
  for turn in task.job.turns(tiling.pass) {
    spec before = Memory {
      slicing: turn.slicing(),
      slices: [s0, s1, s2, s3, s4, s5, s6, s7, s8, s9, s10, s11, s12, s13, s14, s15]
        + [s16, s17, s18, s19, s20, s21, s22, s23, s24, s25, s26, s27, s28, s29, s30, s31],
    }

    if turn.useful_division(tiling.pass) is some(division) {
      // allow(may-not-terminate): each division halves the slices, after at most 62 shuffles.
      divide_job(
        tiling,
        turn,
        division,
        edit s0[..s0.size / 2],
        edit s1[..s1.size / 2],
        edit s2[..s2.size / 2],
        edit s3[..s3.size / 2],
        edit s4[..s4.size / 2],
        edit s5[..s5.size / 2],
        edit s6[..s6.size / 2],
        edit s7[..s7.size / 2],
        edit s8[..s8.size / 2],
        edit s9[..s9.size / 2],
        edit s10[..s10.size / 2],
        edit s11[..s11.size / 2],
        edit s12[..s12.size / 2],
        edit s13[..s13.size / 2],
        edit s14[..s14.size / 2],
        edit s15[..s15.size / 2],
        edit s16[..s16.size / 2],
        edit s17[..s17.size / 2],
        edit s18[..s18.size / 2],
        edit s19[..s19.size / 2],
        edit s20[..s20.size / 2],
        edit s21[..s21.size / 2],
        edit s22[..s22.size / 2],
        edit s23[..s23.size / 2],
        edit s24[..s24.size / 2],
        edit s25[..s25.size / 2],
        edit s26[..s26.size / 2],
        edit s27[..s27.size / 2],
        edit s28[..s28.size / 2],
        edit s29[..s29.size / 2],
        edit s30[..s30.size / 2],
        edit s31[..s31.size / 2],
        edit s0[s0.size / 2..],
        edit s1[s1.size / 2..],
        edit s2[s2.size / 2..],
        edit s3[s3.size / 2..],
        edit s4[s4.size / 2..],
        edit s5[s5.size / 2..],
        edit s6[s6.size / 2..],
        edit s7[s7.size / 2..],
        edit s8[s8.size / 2..],
        edit s9[s9.size / 2..],
        edit s10[s10.size / 2..],
        edit s11[s11.size / 2..],
        edit s12[s12.size / 2..],
        edit s13[s13.size / 2..],
        edit s14[s14.size / 2..],
        edit s15[s15.size / 2..],
        edit s16[s16.size / 2..],
        edit s17[s17.size / 2..],
        edit s18[s18.size / 2..],
        edit s19[s19.size / 2..],
        edit s20[s20.size / 2..],
        edit s21[s21.size / 2..],
        edit s22[s22.size / 2..],
        edit s23[s23.size / 2..],
        edit s24[s24.size / 2..],
        edit s25[s25.size / 2..],
        edit s26[s26.size / 2..],
        edit s27[s27.size / 2..],
        edit s28[s28.size / 2..],
        edit s29[s29.size / 2..],
        edit s30[s30.size / 2..],
        edit s31[s31.size / 2..],
      )
    } else {
      var mover = Mover<T>.new(Task { tiling, job: turn }, proof_only(before)) else continue
      while mover.next_slice() is some(number) {
        edit slice = match number {
          0 => s0
          1 => s1
          2 => s2
          3 => s3
          4 => s4
          5 => s5
          6 => s6
          7 => s7
          8 => s8
          9 => s9
          10 => s10
          11 => s11
          12 => s12
          13 => s13
          14 => s14
          15 => s15
          16 => s16
          17 => s17
          18 => s18
          19 => s19
          20 => s20
          21 => s21
          22 => s22
          23 => s23
          24 => s24
          25 => s25
          26 => s26
          27 => s27
          28 => s28
          29 => s29
          30 => s30
          31 => s31
        }

        mover.trade(edit slice, proof_only(number))
      }
    }
  }
}

// Shuffles the halves of a job's slices until each part's are together, and then runs both parts.
// The order of the last call's arguments has to match `Division.shuffled`.
fn divide_job<T: Plain>(
  tiling: Tiling,
  job: Job,
  division: Division,
  edit h0: [T],
  edit h1: [T],
  edit h2: [T],
  edit h3: [T],
  edit h4: [T],
  edit h5: [T],
  edit h6: [T],
  edit h7: [T],
  edit h8: [T],
  edit h9: [T],
  edit h10: [T],
  edit h11: [T],
  edit h12: [T],
  edit h13: [T],
  edit h14: [T],
  edit h15: [T],
  edit h16: [T],
  edit h17: [T],
  edit h18: [T],
  edit h19: [T],
  edit h20: [T],
  edit h21: [T],
  edit h22: [T],
  edit h23: [T],
  edit h24: [T],
  edit h25: [T],
  edit h26: [T],
  edit h27: [T],
  edit h28: [T],
  edit h29: [T],
  edit h30: [T],
  edit h31: [T],
  edit h32: [T],
  edit h33: [T],
  edit h34: [T],
  edit h35: [T],
  edit h36: [T],
  edit h37: [T],
  edit h38: [T],
  edit h39: [T],
  edit h40: [T],
  edit h41: [T],
  edit h42: [T],
  edit h43: [T],
  edit h44: [T],
  edit h45: [T],
  edit h46: [T],
  edit h47: [T],
  edit h48: [T],
  edit h49: [T],
  edit h50: [T],
  edit h51: [T],
  edit h52: [T],
  edit h53: [T],
  edit h54: [T],
  edit h55: [T],
  edit h56: [T],
  edit h57: [T],
  edit h58: [T],
  edit h59: [T],
  edit h60: [T],
  edit h61: [T],
  edit h62: [T],
  edit h63: [T],
) {
  proved require job.can_divide(tiling.pass, division) and job.tile_mask == tiling.tile_mask

  if division.is_sorted() {
    first = Task { tiling, job: job.part(tiling.pass, division, 0) }
    second = Task { tiling, job: job.part(tiling.pass, division, 1) }
    _ = parallel.both_complete(
      () => run_job(
        first,
        edit h0,
        edit h1,
        edit h2,
        edit h3,
        edit h4,
        edit h5,
        edit h6,
        edit h7,
        edit h8,
        edit h9,
        edit h10,
        edit h11,
        edit h12,
        edit h13,
        edit h14,
        edit h15,
        edit h16,
        edit h17,
        edit h18,
        edit h19,
        edit h20,
        edit h21,
        edit h22,
        edit h23,
        edit h24,
        edit h25,
        edit h26,
        edit h27,
        edit h28,
        edit h29,
        edit h30,
        edit h31,
      ),
      () => run_job(
        second,
        edit h32,
        edit h33,
        edit h34,
        edit h35,
        edit h36,
        edit h37,
        edit h38,
        edit h39,
        edit h40,
        edit h41,
        edit h42,
        edit h43,
        edit h44,
        edit h45,
        edit h46,
        edit h47,
        edit h48,
        edit h49,
        edit h50,
        edit h51,
        edit h52,
        edit h53,
        edit h54,
        edit h55,
        edit h56,
        edit h57,
        edit h58,
        edit h59,
        edit h60,
        edit h61,
        edit h62,
        edit h63,
      ),
    )
  } else {
    proof a_division_can_be_shuffled(job, tiling.pass, division)
    divide_job(
      tiling,
      job,
      division.shuffled(),
      edit h0,
      edit h2,
      edit h4,
      edit h6,
      edit h8,
      edit h10,
      edit h12,
      edit h14,
      edit h16,
      edit h18,
      edit h20,
      edit h22,
      edit h24,
      edit h26,
      edit h28,
      edit h30,
      edit h32,
      edit h34,
      edit h36,
      edit h38,
      edit h40,
      edit h42,
      edit h44,
      edit h46,
      edit h48,
      edit h50,
      edit h52,
      edit h54,
      edit h56,
      edit h58,
      edit h60,
      edit h62,
      edit h3,
      edit h1,
      edit h7,
      edit h5,
      edit h11,
      edit h9,
      edit h15,
      edit h13,
      edit h19,
      edit h17,
      edit h23,
      edit h21,
      edit h27,
      edit h25,
      edit h31,
      edit h29,
      edit h35,
      edit h33,
      edit h39,
      edit h37,
      edit h43,
      edit h41,
      edit h47,
      edit h45,
      edit h51,
      edit h49,
      edit h55,
      edit h53,
      edit h59,
      edit h57,
      edit h63,
      edit h61,
    )
  }
}
