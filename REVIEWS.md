# Reviews

## 2027-01-08, at 90e5668
No bug found.

### What was tried
- About 29,000 random reorderings in built programs, with `tile_bits` from 2 to 56, on complex doubles and singles, padded records and items of three bytes. Every item was checked up to 2^23 items, and every 61st on 2^26 complex doubles and on 2^33 bytes. Separate swaps always took one pass.
- A reversal of 2^24 signaling NaNs from a C caller, which kept every bit, and a reordering in a canceled task, which finished.
- 5,000 registers of 0 to 9 qubits, each with 40 random gates, requests, moves, writes and refusals, against a plain model.
- 20,000 plans and as many schedules, on 0 to 56 qubits, against a separate model of the rules in NOTES.md. All stages, layouts, ties and errors matched.
- Two million operations in 30 awkward circuits. The slowest schedule took 0.8 s on 28 qubits, and 2 s on 56.
- The README's example in a new project, the demo, slow/users_claim.sh, and a user's own claim about `items`.

### Gaps for the owner to decide
1. **A swap or NOT gate in the middle of a scheduled circuit can give a wrong state, with no warning.** The schedule doesn't know of the gate, so it moves operations past it. Take [1,0,0,0], one low position, and the circuit H(1), NOT(0), H(0), with unscaled Hadamards. It should end as [1,-1,1,-1]. Scheduling both Hadamards together, and calling `not_gate(0)` after H(1), gives [1,1,1,1], since H(0) runs first. Scheduling each side of the gate separately is right. The ticket only asks for gates before or after a schedule, but the README said that one in between "still gives the right items".
2. **A stage's layout is out of date after a gate, with no warning.** The README says so, but its example and the demo both read the array by `stage.layout`. On [1,0], moving to a stage, `not_gate(0)` and then H(0) by the stage's layout gives [1,1], where [1,-1] is right.
3. **Running out of memory leaves the array partly reordered,** as the README warns. A C caller that reversed 2^24 complex doubles with a heap of 64 KB was stopped with about a ninth of the items moved, and no way to tell which. 150 KB was enough. With `tile_bits` 56, the peak is 2.1 times the array for complex doubles, and 2.4 times for bytes.
4. **512 KB of stack isn't enough for very large items.** Built with `--stack 524288`, a reversal of 2^12 items of 64 KB each, with `tile_bits` 4, stops with "Depth" during the pass. Items of 4 KB fit. On the default stacks, in Stet and from C, items of up to 256 KB were all moved correctly.
