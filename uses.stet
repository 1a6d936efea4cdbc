// Checks a list of operations, and indexes them by qubit for the planner.

part of indexbits

// One word has a bit for each of this many operations.
const block_size = 64

// Which operations use each qubit. Each block of operations has a word for every qubit in turn.
type Uses { qubit_count: BitCount, operation_count: Size, words: List<u64> }
  claim @words.size == @operation_count.ceil_div(block_size) * @qubit_count

// Fails for the first operation that can't be run.
fn Uses.of(operations: [List<Int>], qubit_count: BitCount, low_count: Size) -> Uses fails Error {
  claim succeeds == every qubits in operations { can_plan(qubits, qubit_count, low_count) }
  claim if succeeds {
    result.qubit_count == qubit_count and result.describes(operations)
  }

  block_count = operations.size.ceil_div(block_size)
  var words = List<u64>.filled(block_count * qubit_count, 0)
  var refusals = List<Error?>.filled(block_count, none)
  parallel.each_index(block_count, block => {
    invariant every done in 0..block {
      if refusals[done] is none {
        every qubit in 0..qubit_count {
          marks(words[done * qubit_count + qubit], operations, qubit, done * block_size)
        }
      }
    }

    invariant every done in 0..block {
      (refusals[done] is none)
        == can_plan_block(operations, done * block_size, qubit_count, low_count)
    }

    refusals[block] =
      mark_uses(edit words.chunk(block, qubit_count), operations, block * block_size, low_count)
  })

  for refusal in refusals {
    if refusal is some(error) { fail error }
  }

  prove every at, qubits in operations { can_plan(qubits, qubit_count, low_count) } by {
    prove can_plan_block(operations, at / block_size * block_size, qubit_count, low_count)
  }

  prove every qubit in 0..qubit_count {
    every at in 0..block_count * block_size {
      has_bit(words[at / block_size * qubit_count + qubit], at % block_size)
        == (at < operations.size and operations[at].has(qubit))
    }
  }

  Uses { qubit_count, operation_count: operations.size, words }
}

// Fills in the words of the block that begins with operation `start`. Returns why one of its
// operations can't be run, if so.
fn mark_uses(edit words: [u64], operations: [List<Int>], start: Size, low_count: Size) -> Error? {
  require start <= operations.size
  claim (result is none) == can_plan_block(operations, start, words.size, low_count)
  claim if result is none {
    every qubit, word in words { marks(word, operations, qubit, start) }
  }

  words.fill(0)
  for at in 0..min(block_size, operations.size - start) {
    qubits = operations[start + at]
    for number, qubit in qubits {
      invariant every other, word in words {
        every k in 0..64 {
          has_bit(word, k)
            == if k == at {
              qubits[..number].has(other)
            } else {
              k < at and operations[start + k].has(other)
            }
        }
      }

      if not (0 <= qubit < words.size) { return :no_such_bit(qubit) }
      words[qubit] |= u64(1) << at
    }

    // A qubit that's listed twice counts once.
    if qubits.size > low_count and count_different(qubits) > low_count {
      return :too_many_qubits(start + at)
    }
  }

  none
}

fn count_different(qubits: [Int]) -> Size {
  claim result == qubit_set(qubits).size()

  prove qubit_set(qubits) == SpecSet.of(qubits)
  different = Set.of(qubits)
  different.size
}

// Returns the first operation from `start` on that uses a qubit, or the number of operations.
fn Uses.next(self, qubit: Size, start: Size) -> Size {
  require qubit < @qubit_count, start <= @operation_count
  claim @is_first(qubit, start, result)

  var wanted = ~u64(0) <<% (start % block_size)
  for block in start / block_size..@operation_count.ceil_div(block_size) {
    invariant every k in 0..64 { has_bit(wanted, k) == (block * block_size + k >= start) }
    invariant every at in start..block * block_size { not @has(qubit, at) }

    found = @words[block * @qubit_count + qubit] & wanted
    if found != 0 { return block * block_size + found.trailing_zeros() }
    wanted = ~u64(0)
  }

  @operation_count
}

// The claims above are written in these terms, which are never compiled.

// It's the same as `SpecSet.of`, but the prover can't use a claim with that in an importer's proof.
pub spec fn qubit_set(qubits: [Int]) -> SpecSet<Int> {
  claim every qubit in Int.min_value()..=Int.max_value() { result.has(qubit) == qubits.has(qubit) }
  claim result.size() <= qubits.size

  last = qubits.last() else return SpecSet<Int>()
  rest = qubit_set(qubits[..qubits.size - 1])
  if Int.min_value() <= last <= Int.max_value() { rest.with_key(last) } else { rest }
}

spec fn can_plan_block(
  operations: [List<Int>],
  start: Size,
  qubit_count: Int,
  low_count: Int,
) -> Bool {
  every at in start..min(start + block_size, operations.size) {
    can_plan(operations[at], qubit_count, low_count)
  }
}

// A word's bits say which operations use a qubit, from `start` on.
spec fn marks(word: u64, operations: [List<Int>], qubit: Int, start: Int) -> Bool {
  every k in 0..64 {
    has_bit(word, k) == (0 <= start + k < operations.size and operations[start + k].has(qubit))
  }
}

spec fn Uses.has(self, qubit: Int, at: Int) -> Bool {
  at >= 0
    and @words.get(at / block_size * @qubit_count + qubit) is some(word)
    and has_bit(word, at % block_size)
}

// `first` is the first operation from `start` on that uses a qubit, or else is past them all.
spec fn Uses.is_first(self, qubit: Int, start: Int, first: Int) -> Bool {
  start <= first
    and (first == @operation_count or @has(qubit, first))
    and every at in start..min(first, @operation_count) { not @has(qubit, at) }
}

spec fn Uses.describes(self, operations: [List<Int>]) -> Bool {
  @operation_count == operations.size and every qubit in 0..@qubit_count {
    every at: Size {
      @has(qubit, at) == (at < operations.size and operations[at].has(qubit))
    }
  }
}
