import random
import system { FakeLog, FakeStdout }

test "the demo entangles its qubits, in three passes" {
  var stdout = FakeStdout.new()
  code = with Console = edit stdout, Log = FakeLog.new() { main() }
  expect code == 0
  expect stdout.out.utf8_lossy().lines().last_items(3)
    == ["00000000000000: 0.50", "11111111111111: 0.50", "reordering took 3 passes"]
}

test "the demo runs gate 6 while its control, qubit 5, is high" {
  var stdout = FakeStdout.new()
  _ = with Console = edit stdout, Log = FakeLog.new() { main() }
  expect stdout.out.utf8_lossy().lines()[1]
    == "gates [6, 7, 8, 9, 10, 11] run with qubits [11, 10, 9, 8, 7, 6] low"
}

// Returns the amplitudes after a gate, with each qubit at its own position and none flipped.
fn Gate.run_plainly(self, amplitudes: [Complex]) -> List<Complex> {
  List.filled_by(amplitudes.size, index => match self {
    :hadamard(qubit) => {
      (a, b) = (amplitudes[index & ~(1 << qubit)], amplitudes[index | (1 << qubit)])
      sign = if (index >> qubit) & 1 == 0 { 1.0 } else { -1.0 }
      Complex { re: (a.re + sign * b.re) * (0.5).sqrt(), im: (a.im + sign * b.im) * (0.5).sqrt() }
    }
    :controlled_not(control, target) => amplitudes[index ^ (((index >> control) & 1) << target)]
    :swap_gate(a, b) => {
      others = index & ~(1 << a) & ~(1 << b)
      amplitudes[others | (((index >> a) & 1) << b) | (((index >> b) & 1) << a)]
    }
    :not_gate(qubit) => amplitudes[index ^ (1 << qubit)]
  })
}

fn random_scheduled_gate(edit rng: random.Rng, count: Size) -> Gate {
  target = rng.below(count)
  control = (target + 1 + rng.below(count - 1)) % count
  if rng.below(2) == 0 { :hadamard(target) } else { :controlled_not(control, target) }
}

fn random_amplitudes(edit rng: random.Rng, count: Size) -> List<Complex> {
  List.filled_by(1 << count, _ => Complex { re: rng.float(), im: rng.float() })
}

// Restores the first order. Gates that run in another order round differently.
fn expect_amplitudes(edit register: Register<Complex>, expected: [Complex]) {
  register.restore()
  for index, found in register.items() {
    expect (found.re - expected[index].re).abs() + (found.im - expected[index].im).abs() < 1e-12
  }
}

test "scheduled gates on flipped qubits give the same amplitudes as plain ones in order" (
  seed: u32,
) {
  var rng = random.new(seed)
  count = low_qubit_count + 3
  gates = List.filled_by(rng.below(30), _ => random_scheduled_gate(edit rng, count))
  var expected = random_amplitudes(edit rng, count)
  var register = Register.new(expected)
  for _ in 0..count {
    register.flip(rng.below(count))
    register.swap(rng.below(count), rng.below(count))
  }

  for gate in gates { expected = gate.run_plainly(expected) }
  run_scheduled(edit register, gates, first: 0, low_qubit_count)
  expect_amplitudes(edit register, expected)
}

test "a register's own gates can come before and after a schedule" {
  last = low_qubit_count
  var amplitudes = List.filled(2 << last, Complex { re: 0.0, im: 0.0 })
  amplitudes[0].re = 1.0
  var register = Register.new(amplitudes)
  first = register.layout

  // That leaves only the last qubit as 1.
  register.not_gate(0)
  register.swap_gate(0, last)

  // A schedule from the layout before those gates doesn't undo them.
  gates: List<Gate> = [:controlled_not(last, 0), :controlled_not(0, 1)]
  register.move_to(each(register.layout, first))
  run_scheduled(edit register, gates, first: 0, low_qubit_count)

  register.swap_gate(1, 2)
  register.not_gate(last)
  register.restore()
  expect register.items()[0b101].re == 1.0
}

fn register_of(reals: [Int]) -> Register<Complex> {
  Register.new(reals.map(re => Complex { re: F64(re), im: 0.0 }))
}

// Restores the first order, and compares it with a state that's worked out with unscaled Hadamards.
fn expect_state(edit register: Register<Complex>, unscaled: [Int], hadamard_count: Int) {
  register.restore()
  scale = (2.0).sqrt().powi(hadamard_count)
  found = register.items().map(amplitude => (amplitude.re * scale).to_fixed(9))
  expect found == unscaled.map(re => F64(re).to_fixed(9))
}

test "a Hadamard doesn't run ahead of a NOT gate on its qubit" {
  var register = register_of([1, 0, 0, 0])
  circuit: List<Gate> = [:hadamard(1), :not_gate(0), :hadamard(0)]
  run_circuit(edit register, circuit, low_count: 1)
  expect_state(edit register, [1, -1, 1, -1], hadamard_count: 2)
}

test "a NOT gate at the start of a circuit makes no pass" {
  var register = register_of([1, 0])
  run_circuit(edit register, [:not_gate(0), :hadamard(0)], low_count: 1)
  expect register.pass_count == 0
  expect_state(edit register, [1, -1], hadamard_count: 1)
}

test "a swap gate and a NOT gate can come together in the middle of a circuit" {
  var register = register_of([1, 2, 3, 4, 5, 6, 7, 8])
  circuit: List<Gate> = [
    :hadamard(2),
    :swap_gate(0, 2),
    :not_gate(0),
    :controlled_not(0, 1),
    :hadamard(0),
  ]
  run_circuit(edit register, circuit, low_count: 1)
  expect_state(edit register, [6, -14, 2, -10, 8, -16, 4, -12], hadamard_count: 2)
}

test "a swap gate can move a qubit that an earlier NOT gate flipped" {
  var register = register_of([1, 0, 0, 0, 0, 0, 0, 0])
  circuit: List<Gate> = [
    :not_gate(0),
    :hadamard(2),
    :swap_gate(0, 1),
    :controlled_not(2, 0),
    :hadamard(1),
  ]
  run_circuit(edit register, circuit, low_count: 1)
  expect_state(edit register, [1, 0, -1, 0, 0, 1, 0, -1], hadamard_count: 2)
}

fn random_gate(edit rng: random.Rng, count: Size) -> Gate {
  match rng.below(6) {
    0 => :swap_gate(rng.below(count), rng.below(count))
    1 => :not_gate(rng.below(count))
    else => random_scheduled_gate(edit rng, count)
  }
}

test "any circuit ends in the same state as running it in order on a plain array" (seed: u32) {
  var rng = random.new(seed)
  count = 2 + rng.below(5)
  circuit = List.filled_by(rng.below(30), _ => random_gate(edit rng, count))
  var expected = random_amplitudes(edit rng, count)
  var register = Register.new(expected)
  for gate in circuit { expected = gate.run_plainly(expected) }
  run_circuit(edit register, circuit, low_count: 1 + rng.below(count + 1))
  expect_amplitudes(edit register, expected)
}

test "swap and NOT gates bring no qubit low, and make no pass" (seed: u32) {
  var rng = random.new(seed), circuit = List<Gate>()
  (count, low_count) = (5, 2)

  // Each Hadamard is on a qubit that the swap gates before it have left low.
  var by_position = List.filled_by(count, qubit => qubit)
  for _ in 0..rng.below(10) {
    (a, b) = (rng.below(count), rng.below(count))
    circuit.push(:swap_gate(by_position[a], by_position[b]))
    by_position.swap(a, b)
    circuit.push(:not_gate(rng.below(count)))
    circuit.push(:hadamard(by_position[rng.below(low_count)]))
  }

  var register = Register.new(random_amplitudes(edit rng, count))
  run_circuit(edit register, circuit, low_count)
  expect register.pass_count == 0 and register.pending().is_identity()
}

test "the demo numbers the gates that it prints by their place in the circuit" {
  var stdout = FakeStdout.new(), register = register_of([1, 0, 0, 0])
  circuit: List<Gate> = [:hadamard(1), :not_gate(0), :hadamard(0)]
  with Console = edit stdout { run_circuit(edit register, circuit, low_count: 1) }
  expect stdout.out.utf8_lossy()
    == "gates [0] run with qubits [1] low\ngates [2] run with qubits [0] low\n"
}

test "a stage reads the array rightly after a NOT gate" {
  var register = register_of([1, 0])
  stage = ScheduledStage { operations: [0], layout: register.layout }
  register.move_to(stage.layout)
  register.not_gate(0)
  run_stage(edit register, [:hadamard(0)], stage, low_count: 1)
  expect_state(edit register, [1, -1], hadamard_count: 1)
}

test "a stage reads the array rightly whatever the register was given since its move" (seed: u32) {
  var rng = random.new(seed)
  (count, low_count) = (4, 1 + rng.below(4))
  var expected = random_amplitudes(edit rng, count)
  var register = Register.new(expected)
  gate = random_scheduled_gate(edit rng, count)
  stage = indexbits.schedule(register.layout, [gate.operation()], low_count)[0]
  register.move_to(stage.layout)
  for _ in 0..rng.below(4) {
    (a, b) = (rng.below(count), rng.below(count))
    match rng.below(4) {
      0 => {
        register.swap_gate(a, b)
        expected = Gate.swap_gate(a, b).run_plainly(expected)
      }
      1 => {
        register.not_gate(a)
        expected = Gate.not_gate(a).run_plainly(expected)
      }
      2 => register.swap(a, b)
      else => register.flip(a)
    }
  }

  run_stage(edit register, [gate], stage, low_count)
  expect_amplitudes(edit register, gate.run_plainly(expected))
}
