// What the two benchmarks have in common.
import indexbits

// With fewer, main.stet's high and low bits would overlap, and simulation.stet's 20 low positions
// would hold every qubit.
pub type Qubits = Int where 21 <= it <= indexbits.max_bits

pub data Complex { re: F64, im: F64 }

// Reads the program's one optional argument. If that's wrong, it logs the usage and returns none.
pub fn read_qubits(program: Literal, default: Qubits) -> Qubits? {
  match Env.args() {
    [] => return default
    [argument] if argument.to_int() is some(count) and Qubits.of(count) is some(qubits) =>
      return qubits
    else => Log.line("usage: {program} [QUBITS], where QUBITS is from 21 to 56")
  }

  none
}

// Returns some work's answer, and the milliseconds that it took.
pub fn time<T: Owned, E>(work: fn() -> T fails E) -> (T, Int) fails E {
  start = Clock.monotonic()
  answer = work()
  (answer, (Clock.monotonic() - start).ms())
}
