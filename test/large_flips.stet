// Combines a reversal with flips on 28 qubits, where they get separate passes, and checks every
// item.
import indexbits { Mapping, Register }
import parallel

const qubit_count = 28

fn new_register() -> Register<u32> {
  Register.new(parallel.filled_by(1 << qubit_count, index => u32(index)))
}

fn expect_passes(edit register: Register<u32>, expected: Int) {
  (listed, before) = (register.pending().passes().size, register.pass_count)
  register.flush()
  counted = register.pass_count - before
  if listed != expected or counted != expected {
    panic("{listed} passes were listed and {counted} counted, and not {expected}")
  }
}

// Checks that each item's index has had the bits of `flips` inverted, and then been reversed.
fn expect_reversed(items: [u32], flips: Int) {
  parallel.each_index(items.size, index => {
    moved = Int(u64(index ^ flips).reverse_bits() >> (64 - qubit_count))
    if items[moved] != index { panic("the item from {index} isn't at {moved}") }
  })
}

fn restore_after_gates() {
  var register = new_register()
  for qubit in 0..14 { register.not_gate(qubit) }
  for qubit in 0..14 { register.swap_gate(qubit, 27 - qubit) }
  register.restore()
  expect_passes(edit register, 2)

  items = register.into_items()
  for (from, to) in [(0, 268419072), (1, 134201344), (16383, 0), (268435455, 16383)] {
    if items[to] != from { panic("the item from {from} isn't at {to}") }
  }

  expect_reversed(items, (1 << 14) - 1)
}

fn make_requests() {
  bits = List.filled_by(qubit_count, bit => bit)
  flipped: List<Int> = [2, 4, 5, 6, 9, 15, 16, 17, 23]
  both = Mapping.of(bits.reversed(), flipped)
  var register = new_register()
  register.request(both)
  register.request(both.inverse())
  expect_passes(edit register, 0)

  register.request(both)
  expect_passes(edit register, 2)
  expect_reversed(register.items(), flipped.sum(bit => 1 << bit))

  register.request(Mapping.of(bits.reversed()))
  expect_passes(edit register, 1)
  register.request(Mapping.of(bits, flipped: bits[..14]))
  expect_passes(edit register, 1)
}

fn main() {
  restore_after_gates()
  make_requests()
}
