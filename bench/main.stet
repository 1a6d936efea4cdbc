// Times some reorderings of 2^QUBITS complex doubles. QUBITS is the argument, and 27 by default.
import indexbits { Mapping }
import ./timing { Complex, Qubits, read_qubits, time }

fn cases(qubits: Qubits) -> List<(Text, Mapping)> {
  bits = List.filled_by(qubits, bit => bit)
  same = Mapping.identity(qubits)
  top = qubits - 1
  var six_swaps = same
  for (low, depth) in [(0, 2), (1, 7), (3, 10), (4, 3), (7, 5), (9, 4)] {
    six_swaps = six_swaps.then_swap(low, top - depth)
  }

  [
    ("swap two low bits", same.then_swap(0, 5)),
    ("swap two high bits", same.then_swap(top - 6, top)),
    ("swap the lowest and the highest", same.then_swap(0, top)),
    ("bring six bits low", six_swaps),
    ("bring eight low, with the highest", six_swaps.then_swap(2, top).then_swap(5, top - 9)),
    ("flip every bit", Mapping.of(bits, flipped: bits)),
    ("reverse the bits", Mapping.of(bits.reversed())),
    ("flip the low half", Mapping.of(bits, flipped: bits[..qubits / 2])),
    ("reverse, and flip the low half", Mapping.of(bits.reversed(), flipped: bits[..qubits / 2])),
    ("rotate the bits by one", Mapping.of(bits.map(bit => (bit + 1) % qubits))),
  ]
}

// The least that a pass on one core could cost, since it reads and writes each item in order.
simd fn stream(edit items: [Complex]) {
  for edit item in items { item = Complex { re: item.im, im: item.re } }
}

fn report<E>(name: Str, work: fn() -> Int fails E) fails E {
  (passes, ms) = time(work)
  Console.print("{name.pad_end(36)}{ms} ms, {passes.with_noun("pass", "passes")}")
}

fn main() -> u8 {
  qubits = read_qubits("bench", default: 27) else return 2
  var items = List.filled_by(1 << qubits, index => Complex { re: F64(index), im: 0.0 })
  report("a plain loop, for comparison", () => {
    stream(edit items)
    1
  })

  for (name, mapping) in cases(qubits) {
    report(name, () => indexbits.permute(edit items, mapping))
  }

  0
}
