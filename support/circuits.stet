// Circuits for the tests, the scripts and the benchmarks.
import indexbits { Operation }

// It leaves out the closing swap gates. Its controlled phases are diagonal, so they have no
// targets.
pub fn fourier_transform(qubit_count: Size) -> List<Operation> {
  var operations = List<Operation>()
  for qubit in 0..qubit_count {
    operations.push(Operation { targets: [qubit] })
    for later in qubit + 1..qubit_count { operations.push(Operation { controls: [qubit, later] }) }
  }

  operations
}

// Each layer has a gate on every qubit, and then one on every other pair of neighbors.
pub fn neighboring_pairs(qubit_count: Size, layer_count: Size) -> List<Operation> {
  var operations = List<Operation>()
  for layer in 0..layer_count {
    for qubit in 0..qubit_count { operations.push(Operation { targets: [qubit] }) }
    for qubit in layer % 2..qubit_count - 1 by 2 {
      operations.push(Operation { targets: [qubit, qubit + 1] })
    }
  }

  operations
}

// Returns all of each operation's qubits, for a plan that brings controls low too.
pub fn qubits_of(operations: [Operation]) -> List<List<Int>> {
  operations.map(operation => operation.targets + operation.controls)
}
