// A tiny simulator whose gates only work on the low bits. It entangles 14 qubits, so that they're
// measured as all zeros or all ones.
import indexbits { Register }

const qubit_count = 14
const low_count = 6

data Complex { re: F64, im: F64 }

type Gate = hadamard(Int) | controlled_not(Int, Int)

fn Gate.qubits(self) -> List<Int> {
  match self {
    :hadamard(qubit) => [qubit]
    :controlled_not(control, target) => [control, target]
  }
}

// Runs a gate on one block of amplitudes, which is all that it needs while its qubits are low.
fn Gate.run(self, layout: indexbits.Mapping, edit block: [Complex]) {
  match self {
    :hadamard(qubit) => {
      bit = 1 << layout.position_of(qubit)
      scale = (0.5).sqrt()
      for index in 0..block.size {
        if index & bit != 0 { continue }
        (a, b) = (block[index], block[index | bit])
        block[index] = Complex { re: (a.re + b.re) * scale, im: (a.im + b.im) * scale }
        block[index | bit] = Complex { re: (a.re - b.re) * scale, im: (a.im - b.im) * scale }
      }
    }
    :controlled_not(control, target) => {
      control_bit = 1 << layout.position_of(control)
      target_bit = 1 << layout.position_of(target)
      for index in 0..block.size {
        if index & (control_bit | target_bit) == control_bit {
          block.swap(index, index | target_bit)
        }
      }
    }
  }
}

fn main() {
  var gates: List<Gate> = [:hadamard(0)]
  for qubit in 1..qubit_count { gates.push(:controlled_not(qubit - 1, qubit)) }

  var amplitudes = List.filled(1 << qubit_count, Complex { re: 0.0, im: 0.0 })
  amplitudes[0].re = 1.0
  var register = Register.new(amplitudes)

  for stage in indexbits.plan(register.layout, gates.map(Gate.qubits), low_count) {
    low = List.filled_by(low_count, position => stage.layout.bit_at(position))
    Console.print("gates {stage.start} to {stage.end - 1} run with qubits {low} low")

    register.move_to(stage.layout)
    register.items().parallel_chunks(1 << low_count, (_, edit block) => {
      for gate in gates[stage.start..stage.end] { gate.run(stage.layout, edit block) }
    })
  }

  register.restore()
  for index, amplitude in register.items() {
    chance = amplitude.re * amplitude.re + amplitude.im * amplitude.im
    if chance > 0.0 {
      Console.print("{index.to_radix(2, qubit_count)}: {chance.to_fixed(2)}")
    }
  }

  Console.print("reordering took {register.pass_count.with_noun("pass", "passes")}")
}
