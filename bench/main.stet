// Times some reorderings of 2^QUBITS complex doubles. QUBITS is the argument, and 27 by default.
import indexbits { Mapping }

// With fewer, the cases' high and low bits would overlap.
type Qubits = Int where 21 <= it <= indexbits.max_bits

data Complex { re: F64, im: F64 }

fn cases(qubits: Qubits) -> List<(Text, Mapping)> {
  bits = List.filled_by(qubits, bit => bit)
  same = Mapping.identity(qubits)
  top = qubits - 1
  var six_swaps = same
  for (low, depth) in [(0, 2), (1, 7), (3, 10), (4, 3), (7, 5), (9, 4)] {
    six_swaps = six_swaps.then_swap(low, top - depth)
  }

  [
    ("swap two low bits", same.then_swap(0, 5)),
    ("swap two high bits", same.then_swap(top - 6, top)),
    ("swap the lowest and the highest", same.then_swap(0, top)),
    ("bring six bits low", six_swaps),
    ("bring eight low, with the highest", six_swaps.then_swap(2, top).then_swap(5, top - 9)),
    ("flip every bit", Mapping.of(bits, flipped: bits)),
    ("reverse the bits", Mapping.of(bits.reversed())),
    ("flip the low half", Mapping.of(bits, flipped: bits[..qubits / 2])),
    ("reverse, and flip the low half", Mapping.of(bits.reversed(), flipped: bits[..qubits / 2])),
    ("rotate the bits by one", Mapping.of(bits.map(bit => (bit + 1) % qubits))),
  ]
}

// The least that a pass on one core could cost, since it reads and writes each item in order.
simd fn stream(edit items: [Complex]) {
  for edit item in items { item = Complex { re: item.im, im: item.re } }
}

fn time<E>(name: Str, work: fn() -> Int fails E) fails E {
  start = Clock.monotonic()
  passes = work()
  elapsed = Clock.monotonic() - start
  Console.print("{name.pad_end(36)}{elapsed.ms()} ms, {passes.with_noun("pass", "passes")}")
}

fn read_qubits() -> Qubits? {
  match Env.args() {
    [] => 27
    [argument] => Qubits.of(try argument.to_int())
    else => none
  }
}

fn main() -> u8 {
  qubits = read_qubits() else {
    Log.line("usage: bench [QUBITS], where QUBITS is from 21 to 56")
    return 2
  }

  var items = List.filled_by(1 << qubits, index => Complex { re: F64(index), im: 0.0 })
  time("a plain loop, for comparison", () => {
    stream(edit items)
    1
  })

  for (name, mapping) in cases(qubits) { time(name, () => indexbits.permute(edit items, mapping)) }

  0
}
