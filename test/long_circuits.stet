// Schedules two million operations on 28 qubits, in the shapes that would make a scheduler slow if
// it searched the remaining operations for each stage.
import indexbits { Mapping, Operation }
import random

const qubit_count = 28
const operation_count = 2_000_000

// That leaves room for a slow machine, which runs the other scripts at the same time.
const time_limit = 10s

fn time_schedule(name: Str, low_count: Size, operation_at: fn(Int) -> Operation) {
  operations = List.filled_by(operation_count, number => operation_at(number))
  start = Clock.monotonic()
  stages = indexbits.schedule(Mapping.identity(qubit_count), operations, low_count)
  elapsed = Clock.monotonic() - start

  Console.print("{name}: {stages.size.with_noun("stage", "stages")} in {elapsed.ms()} ms")
  if elapsed > time_limit { panic("{name} took {elapsed}") }
  if stages.sum(stage => stage.operations.size) != operation_count {
    panic("{name} lost or repeated an operation")
  }
}

// With one low position, each of these takes a stage of its own.
fn back_and_forth(number: Int) -> Operation {
  Operation { targets: [number % 2], controls: [1 - number % 2] }
}

fn random_qubits(edit rng: random.Rng, most: Int) -> List<Int> {
  List.filled_by(rng.below(most + 1), _ => rng.below(qubit_count))
}

fn main() {
  var rng = random.new(1)
  for low_count in [3, 14, 28] {
    time_schedule("random gates, {low_count} low", low_count, _ => {
      Operation { targets: random_qubits(edit rng, 3), controls: random_qubits(edit rng, 2) }
    })
  }

  time_schedule("idle qubits", 1, back_and_forth)
  time_schedule("qubits that are only controls", 1, number => {
    Operation { targets: [number % 2], controls: List.filled_by(qubit_count, qubit => qubit) }
  })

  time_schedule("qubits that are seldom used", 1, number => {
    if number % 999 == 0 {
      Operation { targets: random_qubits(edit rng, 1) }
    } else {
      back_and_forth(number)
    }
  })

  time_schedule("diagonal gates that wait for the last stage", 1, number => {
    if number < operation_count / 2 {
      back_and_forth(number)
    } else {
      Operation { controls: [1, number % qubit_count] }
    }
  })

  time_schedule("barriers with repeated targets", 1, number => {
    Operation { targets: List.filled(3, number % qubit_count), is_barrier: true }
  })
}
