# Reviews

## 2027-01-08, at 90e5668
No bug found.

### What was tried
- About 29,000 random reorderings in built programs, with `tile_bits` from 2 to 56, on complex doubles and singles, padded records and items of three bytes. Every item was checked up to 2^23 items, and every 61st on 2^26 complex doubles and on 2^33 bytes. Separate swaps always took one pass.
- A reversal of 2^24 signaling NaNs from a C caller, which kept every bit, and a reordering in a canceled task, which finished.
- 5,000 registers of 0 to 9 qubits, each with 40 random gates, requests, moves, writes and refusals, against a plain model.
- 20,000 plans and as many schedules, on 0 to 56 qubits, against a separate model of the rules in NOTES.md. All stages, layouts, ties and errors matched.
- Two million operations in 30 awkward circuits. The slowest schedule took 0.8 s on 28 qubits, and 2 s on 56.
- The README's example in a new project, the demo, slow/users_claim.sh, and a user's own claim about `items`.

### Gaps for the owner to decide
1. **A swap or NOT gate in the middle of a scheduled circuit can give a wrong state, with no warning.** The schedule doesn't know of the gate, so it moves operations past it. Take [1,0,0,0], one low position, and the circuit H(1), NOT(0), H(0), with unscaled Hadamards. It should end as [1,-1,1,-1]. Scheduling both Hadamards together, and calling `not_gate(0)` after H(1), gives [1,1,1,1], since H(0) runs first. Scheduling each side of the gate separately is right. The ticket only asks for gates before or after a schedule, but the README said that one in between "still gives the right items".
2. **A stage's layout is out of date after a gate, with no warning.** The README says so, but its example and the demo both read the array by `stage.layout`. On [1,0], moving to a stage, `not_gate(0)` and then H(0) by the stage's layout gives [1,1], where [1,-1] is right.
3. **Running out of memory leaves the array partly reordered,** as the README warns. A C caller that reversed 2^24 complex doubles with a heap of 64 KB was stopped with about a ninth of the items moved, and no way to tell which. 150 KB was enough. With `tile_bits` 56, the peak is 2.1 times the array for complex doubles, and 2.4 times for bytes.
4. **512 KB of stack isn't enough for very large items.** Built with `--stack 524288`, a reversal of 2^12 items of 64 KB each, with `tile_bits` 4, stops with "Depth" during the pass. Items of 4 KB fit. On the default stacks, in Stet and from C, items of up to 256 KB were all moved correctly.

## 2027-01-08, a second review, at 4e57b95
No bug found. This one looked where the first didn't, and didn't check the README's list of what's proved.

### What was tried
- 3,600 reorderings of slices that start 0 to 8 items into a list, with Bools, variants, optionals, empty records and five more item types. Every item was right, and those outside the slice stayed put.
- Several callers at once: 32 in a parallel loop over one list, 16 tasks, eight Python threads, and a forked Python child.
- 40 tasks stopped by a limit on time or memory, many during a pass. Later reorderings were right. Ctrl-C in a Python caller left its array either as it was or fully reordered.
- 3,000 whole circuits of 80 steps in exact arithmetic, against running them in order on a plain array. They mixed operations of up to three targets, controls, barriers and requests, with swap and NOT gates between schedules.
- 20,000 mappings of 50 to 56 bits, and 500 more reorderings. Those and the circuits also ran as a user's release, as JavaScript, and without AVX-512 on one core and on three.
- A search for the slowest mapping, at eight choices of size and `tile_bits`. The worst took about four times the median. On 2^26 complex doubles with the default tiles, it took 0.36 s.
- 120,000 sets of separate swaps on 24 to 40 bits, including ones that take the top bits. In a scratch copy that only counted, each made at least four jobs, with rows of at least 16 items.
- Bit numbers such as 64, 256, 2^32 and both ends of Int, in `Mapping.of`, swaps, flips, gates, plans and schedules. Each was refused with the right number.

### More gaps for the owner to decide
5. **A C caller that cancels during a pass loses values.** The README only names running out of memory or stack as ways to lose the array. Export a function that calls `permute`, build it with `--lib c --cancelable`, and cancel a reversal of the doubles 0 to 2^26 - 1 after 20 ms. In three runs, about a fifth of the items had moved, and from 752 to 1,692 values were nowhere in the array. The call does report that it was canceled, and a C library has to be built to allow that.
6. **Flips can make a pass three times as slow.** The README warns that they may cost cores, but its table has no such case. On 2^28 complex doubles and four cores, a reversal takes 0.33 s. With bits 0 to 13 flipped too, it takes 1.1 s in its one pass, though those flips alone take 0.15 s. So combining the two requests takes twice as long as making them one at a time.
7. **A schedule can take a needless pass on just four operations,** as the README allows. With qubits 0 and 1 of six low, the targets [2], [4], [2,3] and [4,5] get the stages [0,1], [2] and [3], which take three passes. The stages [0,2] and [1,3] would take two. The answer follows the rule in NOTES.md.
