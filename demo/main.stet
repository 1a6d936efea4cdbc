// A tiny simulator whose gates need their targets in the low bits. It entangles 14 qubits, so that
// they're measured as all zeros or all ones.
import indexbits { Mapping, Operation, Register, ScheduledStage }

const qubit_count = 14
const low_qubit_count = 6

data Complex { re: F64, im: F64 }

// The register runs swap gates and NOT gates itself, wherever their qubits are. The others are
// scheduled, and run on the array.
type Gate = hadamard(Int) | controlled_not(Int, Int) | swap_gate(Int, Int) | not_gate(Int)

fn Gate.operation(self) -> Operation {
  match self {
    :hadamard(qubit) => Operation { targets: [qubit] }
    :controlled_not(control, target) => Operation { targets: [target], controls: [control] }
    :swap_gate(_, _) | :not_gate(_) => panic("the register runs this gate")
  }
}

// Runs a gate on the block of amplitudes that begins at index `start`, which is all that it needs
// while its target is low. A qubit's value comes from the layout, and not straight from the index,
// since the qubit may be flipped.
fn Gate.run(self, layout: Mapping, start: Int, edit block: [Complex]) {
  match self {
    :hadamard(qubit) => {
      bit = 1 << layout.position_of(qubit)
      scale = (0.5).sqrt()
      for index in 0..block.size {
        if layout.value_of(qubit, start + index) == 1 { continue }
        (a, b) = (block[index], block[index ^ bit])
        block[index] = Complex { re: (a.re + b.re) * scale, im: (a.im + b.im) * scale }
        block[index ^ bit] = Complex { re: (a.re - b.re) * scale, im: (a.im - b.im) * scale }
      }
    }
    :controlled_not(control, target) => {
      bit = 1 << layout.position_of(target)
      for index in 0..block.size {
        if layout.value_of(control, start + index) == 0 { continue }
        if layout.value_of(target, start + index) == 0 { block.swap(index, index ^ bit) }
      }
    }
    :swap_gate(_, _) | :not_gate(_) => panic("the register runs this gate")
  }
}

// Runs the gates of a stage that the register has moved to. It reads the array by the register's
// layout, since a swap gate or a NOT gate makes the stage's out of date.
fn run_stage(
  edit register: Register<Complex>,
  gates: [Gate],
  stage: ScheduledStage,
  low_count: Size,
) {
  layout = register.layout

  // A block has to hold every target. Those are always low when `run_circuit` gets here. The wider
  // blocks are for a loop of your own that gives the register a swap gate or a request after the
  // move, which may take a target high.
  var block_bits = low_count
  for qubit in stage.operations.flat_map(number => gates[number].operation().targets) {
    block_bits = max(block_bits, layout.position_of(qubit) + 1)
  }

  register.items().parallel_chunks(1 << block_bits, (start, edit block) => {
    for number in stage.operations { gates[number].run(layout, start, edit block) }
  })
}

// Schedules some gates from the register's layout, and runs them. `first` is the first one's number
// in the circuit.
fn run_scheduled(edit register: Register<Complex>, gates: [Gate], first: Int, low_count: Size) {
  for stage in indexbits.schedule(register.layout, gates.map(Gate.operation), low_count) {
    numbers = stage.operations.map(number => first + number)
    low = List.filled_by(min(low_count, stage.layout.bit_count()), at => stage.layout.bit_at(at))
    Console.print("gates {numbers} run with qubits {low} low")
    register.move_to(stage.layout)
    run_stage(edit register, gates, stage, low_count)
  }
}

// A schedule doesn't know of the register's gates, and could move another gate past one. So those
// on each side of one are scheduled separately.
fn run_circuit(edit register: Register<Complex>, circuit: [Gate], low_count: Size) {
  var start = 0
  for number, gate in circuit {
    match gate {
      :hadamard(_) | :controlled_not(_, _) => continue
      :swap_gate(a, b) => {
        run_scheduled(edit register, circuit[start..number], start, low_count)
        register.swap_gate(a, b)
      }
      :not_gate(qubit) => {
        run_scheduled(edit register, circuit[start..number], start, low_count)
        register.not_gate(qubit)
      }
    }

    start = number + 1
  }

  run_scheduled(edit register, circuit[start..], start, low_count)
}

fn main() {
  var circuit: List<Gate> = [:hadamard(0)]
  for qubit in 1..qubit_count { circuit.push(:controlled_not(qubit - 1, qubit)) }

  var amplitudes = List.filled(1 << qubit_count, Complex { re: 0.0, im: 0.0 })
  amplitudes[0].re = 1.0
  var register = Register.new(amplitudes)

  // Each stage after the first begins with a gate whose control is high.
  run_circuit(edit register, circuit, low_qubit_count)

  register.restore()
  for index, amplitude in register.items() {
    chance = amplitude.re * amplitude.re + amplitude.im * amplitude.im
    if chance > 0.0 {
      Console.print("{index.to_radix(2, qubit_count)}: {chance.to_fixed(2)}")
    }
  }

  Console.print("reordering took {register.pass_count.with_noun("pass", "passes")}")
}
