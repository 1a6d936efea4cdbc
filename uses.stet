// Checks a list of operations, and indexes them by qubit for the planner.

part of indexbits

// One word has a bit for each of this many operations.
const block_size = 64

// Which operations use each qubit. Each block of operations has a word for every qubit in turn.
type Uses { qubit_count: BitCount, operation_count: Size, words: List<u64> }

// Fails for the first operation that can't be run.
fn Uses.of(operations: [List<Int>], qubit_count: BitCount, low_count: Size) -> Uses fails Error {
  block_count = operations.size.ceil_div(block_size)
  var words = List<u64>.filled(block_count * qubit_count, 0)
  parallel.each_index(block_count, block => {
    mark_uses(edit words.chunk(block, qubit_count), operations, block * block_size, low_count)
  })

  Uses { qubit_count, operation_count: operations.size, words }
}

// Fills in the words of the block that begins with operation `start`.
fn mark_uses(edit words: [u64], operations: [List<Int>], start: Size, low_count: Size) fails Error {
  for at, qubits in operations[start..].first_items(block_size) {
    for qubit in qubits {
      if not (0 <= qubit < words.size) { fail :no_such_bit(qubit) }
      words[qubit] |= u64(1) << at
    }

    // A qubit that's listed twice counts once.
    if qubits.size > low_count and words.count(word => is_set(word, at)) > low_count {
      fail :too_many_qubits(start + at)
    }
  }
}

// Returns the first operation from `start` on that uses a qubit, or the number of operations.
fn Uses.next(self, qubit: Size, start: Size) -> Size {
  var wanted = ~u64(0) <<% (start % block_size)
  for block in start / block_size..@operation_count.ceil_div(block_size) {
    found = @words[block * @qubit_count + qubit] & wanted
    if found != 0 { return block * block_size + found.trailing_zeros() }
    wanted = ~u64(0)
  }

  @operation_count
}
