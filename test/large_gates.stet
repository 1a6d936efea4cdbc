// Runs swap gates and NOT gates on 28 qubits, where touching the array would take far too long.
import indexbits { Register }
import parallel
import random
import ../support/circuits { fourier_transform }

const qubit_count = 28
const low_count = 14
const round_count = 500_000

// That leaves room for a slow machine, which runs the other scripts at the same time.
const time_limit = 10s

// An item is a hash of its index, so that a byte depends on all of the qubits.
fn item_for(index: Int) -> u8 { u8((u64(index) *% 0x9e37_79b9_7f4a_7c15) >> 56) }

fn new_register() -> Register<u8> { Register.new(parallel.filled_by(1 << qubit_count, item_for)) }

fn run_a_fourier_transform() {
  var register = new_register()
  for stage in indexbits.schedule(register.layout, fourier_transform(qubit_count), low_count) {
    register.move_to(stage.layout)
    register.flush()
  }

  for qubit in 0..qubit_count / 2 { register.swap_gate(qubit, qubit_count - 1 - qubit) }
  register.flush()
  if register.pass_count != 1 {
    panic("a Fourier transform took {register.pass_count} passes")
  }

  register.restore()
  items = register.into_items()
  parallel.each_index(items.size, index => {
    reversed = Int(u64(index).reverse_bits() >> (64 - qubit_count))
    if items[index] != item_for(reversed) { panic("the item from {reversed} isn't at {index}") }
  })
}

// Follows one item through random gates.
fn time_gates() {
  var register = new_register(), rng = random.new(1), index = 0
  register.items()[index] = 1
  start = Clock.monotonic()
  for _ in 0..round_count {
    (a, b, qubit) = (rng.below(qubit_count), rng.below(qubit_count), rng.below(qubit_count))
    register.swap_gate(a, b)
    if (index >> a) & 1 != (index >> b) & 1 { index ^= (1 << a) | (1 << b) }
    register.not_gate(qubit)
    index ^= 1 << qubit

    if register.get(index) != 1 { panic("the first item isn't at {index}") }
    if Clock.monotonic() - start > time_limit { panic("the gates took over {time_limit}") }
  }

  Console.print("{2 * round_count} gates in {(Clock.monotonic() - start).ms()} ms")
  register.flush()
  if register.pass_count != 0 { panic("the gates caused {register.pass_count} passes") }
}

fn main() {
  run_a_fourier_transform()
  time_gates()
}
