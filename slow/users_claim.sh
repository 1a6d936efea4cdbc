#!/bin/sh
# Proves a program of a user's whose claims rely on this package's, with item types of its own.
# `stet add` leaves proofs/found/ behind, so every proof that it needs is searched for afresh. That
# takes a few minutes. Run it from the project's top after you change or prune a proof.
set -e
package=$PWD
folder=$(mktemp -d)
trap 'rm -rf "$folder"' EXIT
stet new "$folder/user" tool empty
cd "$folder/user"
stet add "$package" lab/indexbits
cat > src/main.stet <<'END'
import lab/indexbits { Error, Mapping, Operation, Register, ScheduledStage, Stage }

data Amplitude { re: F32, im: F32 }

fn reorder<T: Plain>(edit items: [T], mapping: Mapping) fails Error {
  claim if succeeds { mapping.reorders(old items, items) }
  claim never panics except ["deep recursion"]

  _ = indexbits.permute(edit items, mapping)
}

fn reorder_later(edit register: Register<Amplitude>, mapping: Mapping) fails Error {
  claim identical(register.in_first_order(), (old register).in_first_order())

  register.request(mapping)
  register.flush()
}

fn count_passes(edit register: Register<Amplitude>) {
  claim old register.pass_count <= register.pass_count <= old register.pass_count + 2
  claim if (old register).pending().is_identity() { register.pass_count == old register.pass_count }

  register.flush()
}

fn run_a_swap(edit register: Register<Amplitude>, a: Int, b: Int) fails Error {
  claim if succeeds {
    every index, item in register.in_first_order() {
      identical(item, (old register).in_first_order()[indexbits.with_bits_exchanged(index, a, b)])
    }
  }

  register.swap_gate(a, b)
}

fn run_a_not(edit register: Register<Amplitude>, qubit: Int) fails Error {
  claim register.pending() == (old register).pending()

  register.not_gate(qubit)
}

fn stages_for(layout: Mapping, operations: [List<Int>]) -> List<Stage> fails Error {
  claim if succeeds {
    indexbits.cover(result, operations.size)
      and every stage in result { indexbits.is_ready(stage, operations, 2) }
  }

  indexbits.plan(layout, operations, low_count: 2)
}

fn schedule_for(layout: Mapping, operations: [Operation]) -> List<ScheduledStage> fails Error {
  claim if succeeds {
    indexbits.keeps_tied_in_order(indexbits.run_order(result), operations)
      and every stage in result { stage.can_run(operations, 2) }
  }

  indexbits.schedule(layout, operations, low_count: 2)
}

fn main() {
  mapping = Mapping.of([2, 1, 0]).then_flip(0).then_swap(0, 1).inverse()
  var chances = List.filled(8, 0.125)
  reorder(edit chances, mapping)

  var register = Register.new(List.filled(8, Amplitude { re: 0.0, im: 1.0 }))
  reorder_later(edit register, mapping)
  for stage in stages_for(register.layout, [[0, 2]]) { register.move_to(stage.layout) }
  for stage in schedule_for(register.layout, [Operation { targets: [1], controls: [0] }]) {
    register.move_to(stage.layout)
  }

  count_passes(edit register)
  run_a_swap(edit register, 0, 2)
  run_a_not(edit register, 1)
  _ = register.into_items()
}
END
stet prove --thorough --fresh
stet prove deps
