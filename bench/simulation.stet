// Times the reorderings of a simulator's run on 2^QUBITS complex doubles. QUBITS is the argument,
// and 28 by default. The answers go to standard output and the times to standard error, so that two
// builds can be compared.
import indexbits { Mapping, Register }
import parallel
import random
import ../support/circuits { fourier_transform, neighboring_pairs, qubits_of }
import ./timing { Complex, Qubits, read_qubits, time }

type Circuit = List<List<Int>>

const layer_count = 20

fn random_pairs(edit rng: random.Rng, qubits: Qubits) -> Circuit {
  var operations: Circuit = []
  for _ in 0..layer_count {
    for pair in shuffled_bits(edit rng, qubits).chunks(2) { operations.push(pair) }
  }

  operations
}

// Each has from one to three different qubits.
fn random_operations(edit rng: random.Rng, qubits: Qubits, count: Size) -> Circuit {
  List.filled_by(count, _ => {
    a = rng.below(qubits)
    var b = rng.below(qubits - 1), c = rng.below(qubits - 2)
    b += Int(b >= a)
    c += Int(c >= min(a, b))
    c += Int(c >= max(a, b))
    copy [a, b, c][..1 + rng.below(3)]
  })
}

fn shuffled_bits(edit rng: random.Rng, qubits: Qubits) -> List<Int> {
  var bits = List.filled_by(qubits, bit => bit)
  rng.shuffle(edit bits)
  bits
}

// Reads a few items from all over the array, in place of running the operations.
fn sample(items: [Complex]) -> u64 {
  var rng = random.new(0), digest: u64 = 0
  for _ in 0..256 {
    digest = digest.rotate_left(7) +% items[rng.below(items.size)].re.bits()
  }

  digest
}

fn run_circuit(edit register: Register<Complex>, circuit: Circuit, low_count: Size) -> Text {
  passes_before = register.pass_count
  stages = indexbits.plan(register.layout, circuit, low_count)
  var digest: u64 = 0
  for stage in stages {
    register.move_to(stage.layout)
    digest = digest.rotate_left(1) +% sample(register.items())
  }

  register.restore()
  digest = digest.rotate_left(1) +% sample(register.items())
  "{stages.size} stages, {register.pass_count - passes_before} passes, digest {digest}"
}

fn reorder(edit register: Register<Complex>, mapping: Mapping) -> Text {
  passes_before = register.pass_count
  register.request(mapping)
  digest = sample(register.items())
  "{(register.pass_count - passes_before).with_noun("pass", "passes")}, digest {digest}"
}

fn report<E>(name: Str, work: fn() -> Text fails E) fails E {
  (answer, ms) = time(work)
  Log.line("{ms} ms for {name}")
  Console.print("{name}: {answer}")
}

fn run_register(edit rng: random.Rng, qubits: Qubits) {
  var register =
    Register.new(parallel.filled_by(1 << qubits, index => Complex { re: F64(index), im: 0.0 }))
  circuits: List<(Text, Circuit)> = [
    ("Fourier transform", qubits_of(fourier_transform(qubits))),
    ("neighboring pairs", qubits_of(neighboring_pairs(qubits, layer_count))),
    ("random pairs", random_pairs(edit rng, qubits)),
  ]

  for (name, circuit) in circuits {
    for low_count in [14, 20] {
      report("{name}, {low_count} low", () => run_circuit(edit register, circuit, low_count))
    }
  }

  bits = List.filled_by(qubits, bit => bit)
  report("reversal", () => reorder(edit register, Mapping.of(bits.reversed())))
  report("rotation", () => reorder(edit register, Mapping.of(bits.map(bit => (bit + 1) % qubits))))
  for number in 1..=4 {
    shuffle = Mapping.of(shuffled_bits(edit rng, qubits), bits.filter(_ => rng.below(2) == 1))
    report("shuffle {number}", () => reorder(edit register, shuffle))
  }
}

fn run_planner(edit rng: random.Rng, qubits: Qubits) {
  operations = random_operations(edit rng, qubits, 2_000_000)
  for low_count in [14, 20] {
    report("planning alone, {low_count} low", () => {
      stages = indexbits.plan(Mapping.identity(qubits), operations, low_count)
      digest = stages.sum(stage => stage.end * stage.layout.bit_at(stage.start % qubits))
      "{stages.size} stages, digest {digest}"
    })
  }
}

fn main() -> u8 {
  qubits = read_qubits("simulation", default: 28) else return 2
  var rng = random.new(1)
  run_register(edit rng, qubits)
  run_planner(edit rng, qubits)
  0
}
