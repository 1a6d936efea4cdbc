import indexbits { Mapping, Register }
import random
import ../support/requests { Request, numbered, random_request }

// Returns the item at each index of the first order.
fn reads(register: Register<Int>) -> List<Int> {
  List.filled_by(1 << register.layout.bit_count(), index => {
    register.get(index) else panic("there's no item {index}")
  })
}

test "a swap gate changes what's read, and the array only moves when it's restored" {
  var register = Register.new(numbered(3))
  register.swap_gate(0, 2)
  expect register.layout == Mapping.of([2, 1, 0])
  expect reads(register) == [0, 4, 2, 6, 1, 5, 3, 7]
  expect register.items() == numbered(3) and register.pass_count == 0

  register.restore()
  expect register.items() == [0, 4, 2, 6, 1, 5, 3, 7] and register.pass_count == 1
}

test "a second swap gate acts on the state that the first left" {
  var register = Register.new(numbered(3))
  register.swap_gate(0, 1)
  register.swap_gate(1, 2)
  expect register.layout == Mapping.of([1, 2, 0])
  expect reads(register) == [0, 2, 4, 6, 1, 3, 5, 7]
}

test "a swap gate names qubits, and not positions" {
  var register = Register.new(numbered(3))
  register.swap(0, 1)
  expect register.items() == [0, 2, 1, 3, 4, 6, 5, 7] and register.pass_count == 1

  register.swap_gate(0, 2)
  expect register.layout == Mapping.of([2, 0, 1])
  expect reads(register) == [0, 4, 2, 6, 1, 5, 3, 7]
  expect register.items() == [0, 2, 1, 3, 4, 6, 5, 7] and register.pass_count == 1
}

fn is_as_new(register: Register<Int>) -> Bool {
  register.layout.is_identity()
    and register.pending().is_identity()
    and register.pass_count == 0
    and reads(register) == numbered(register.layout.bit_count())
}

test "a swap gate of a qubit with itself changes nothing" {
  var register = Register.new(numbered(3))
  register.swap_gate(1, 1)
  expect is_as_new(register)
}

test "a NOT gate flips its qubit with no pass, and a second one undoes it" {
  var register = Register.new(numbered(3))
  register.not_gate(1)
  expect register.layout == Mapping.of([0, 1, 2], flipped: [1])
  expect reads(register) == [2, 3, 0, 1, 6, 7, 4, 5]
  expect register.items() == numbered(3) and register.pass_count == 0

  register.not_gate(1)
  expect is_as_new(register)
}

test "a swap gate exchanges its qubits' flips too" {
  var register = Register.new(numbered(3))
  register.not_gate(0)
  register.swap_gate(0, 1)
  expect register.layout == Mapping.of([1, 0, 2], flipped: [1])
  expect reads(register) == [1, 3, 0, 2, 5, 7, 4, 6]
}

test "a gate is refused for its first missing qubit, and changes nothing" {
  var register = Register.new(numbered(3))
  expect register.swap_gate(0, 3) fails :no_such_bit(3)
  expect register.swap_gate(3, 3) fails :no_such_bit(3)
  expect register.swap_gate(5, -1) fails :no_such_bit(5)
  expect register.not_gate(-1) fails :no_such_bit(-1)
  expect register.not_gate(3) fails :no_such_bit(3)
  expect is_as_new(register)
}

test "a register of one item has no qubit for a gate" {
  var register = Register.new(numbered(0))
  expect register.swap_gate(0, 0) fails :no_such_bit(0)
  expect register.not_gate(0) fails :no_such_bit(0)
}

test "requests that cancel out cause no pass, even with gates between them" {
  var register = Register.new(numbered(3))
  register.swap(0, 1)
  register.flip(2)
  register.swap_gate(0, 2)
  register.not_gate(1)
  register.flip(2)
  register.swap(0, 1)
  expect register.items() == numbered(3) and register.pass_count == 0
}

// A register that keeps its items in the first order, and runs each gate on all of them.
data PlainRegister { state: List<Int>, layout: Request }

fn PlainRegister.swap_gate(edit self, a: Int, b: Int) {
  for index in 0..@state.size {
    if (index >> a) & 1 == 1 and (index >> b) & 1 == 0 {
      @state.swap(index, index - 2.pow(a) + 2.pow(b))
    }
  }

  @layout.positions.swap(a, b)
  for edit qubit in @layout.flipped {
    if qubit == a { qubit = b } else if qubit == b { qubit = a }
  }
}

fn PlainRegister.not_gate(edit self, qubit: Int) {
  for index in 0..@state.size {
    if (index >> qubit) & 1 == 0 { @state.swap(index, index + 2.pow(qubit)) }
  }

  if @layout.flipped.has(qubit) {
    @layout.flipped.retain(other => other != qubit)
  } else {
    @layout.flipped.push(qubit)
  }
}

const qubit_count = 5

type Qubit = Int where 0 <= it < qubit_count
type Index = Int where 0 <= it < 1 << qubit_count
type Step = swap_gate(Qubit, Qubit) | not_gate(Qubit) | move_to(u8) | restore | write(Index, Int)

test "gates among moves and writes act as if they were run on every item" (steps: List<Step>) {
  first = Request { positions: List.filled_by(qubit_count, qubit => qubit), flipped: [] }
  var register = Register.new(numbered(qubit_count), tile_bits: 3)
  var expected = PlainRegister { state: numbered(qubit_count), layout: first }
  for step in steps {
    before = (register.pending(), register.pass_count)
    match step {
      :swap_gate(a, b) => {
        register.swap_gate(a, b)
        expected.swap_gate(a, b)
        expect (register.pending(), register.pass_count) == before
      }
      :not_gate(qubit) => {
        register.not_gate(qubit)
        expected.not_gate(qubit)
        expect (register.pending(), register.pass_count) == before
      }
      :move_to(seed) => {
        var rng = random.new(seed)
        expected.layout = random_request(edit rng, qubit_count)
        register.move_to(expected.layout.mapping())
      }
      :restore => {
        register.restore()
        expected.layout = first
      }
      :write(index, value) => {
        register.items()[expected.layout.destination(index)] = value
        expected.state[index] = value
      }
    }

    expect register.layout == expected.layout.mapping() and reads(register) == expected.state
  }

  expect register.into_items() == expected.layout.permuted(expected.state)
}
