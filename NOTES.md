# Notes

## Rules that must always hold
1. A reordering that returns has put every value, bit for bit, at the index that the requested mapping gives. If a pass is stopped for any reason, including a cancel or a lack of memory or stack, values may be lost, and the array has to be loaded again.
2. Requests that are combined give the same array as making them one at a time. Those that cancel out cause no pass over the array, even with gates between them.
3. Any reordering takes at most two passes, and those that are listed and counted are those that are made. Separate swaps alone, flips alone, and each stage of a plan or a schedule take one. With the default tiles, separate swaps with flips take about as long as one after the other, or less, and only take two passes where that's faster on four cores.
4. A pass works in place, with only a few tiles of extra memory for each core. Tiles under 4 KB count as 4 KB. A thread's stack doesn't count, so long as the README gives its size.
5. A plan or a schedule runs every operation once. A plan keeps their order, and has all of an operation's qubits low. A schedule keeps tied operations in order, has an operation's targets low, and never takes more reorderings than a plan of the same targets from the same layout.
6. When a low position is needed, the qubit displaced is the one whose next use is furthest away. Uses are counted from the stage's start. In a schedule only targets are uses, in the order that the schedule runs.
7. A request or a gate that's refused changes nothing.
8. After a swap gate or a NOT gate, every item reads, bit for bit, as if the gate had been run on the whole array. The gate itself never touches the array, and takes no longer for a larger one, beyond its number of qubits.
9. With swap and NOT gates anywhere in a circuit, the demo ends in the state that running every gate in order on a plain array gives. It schedules the operations on each side of such a gate separately, and neither brings the gate's qubits low nor makes a pass for it.

## Other rules
- An array of one item is accepted, and an empty one isn't.
- A bit that's listed twice in `flipped` is refused, since it could mean one flip or two.
- Separate swaps with flips take two passes, the swaps and then the flips, if one pass would leave a core with over 1.5 times the items that the swaps alone would. That's only with the default tiles, on 2^21 items or more. Flips that are still pending when a register moves to a stage count as combined with its swaps.
- A qubit that's never used again counts as furthest away. Of qubits that tie, the one in the highest low position is displaced.
- High qubits come low in the order of their positions, lowest first.
- An operation may have no qubits, and one that's listed twice counts once. A qubit that's both a target and a control is a target.
- If `low_count` is at least the number of qubits, they're all low.
- A schedule is refused for the first operation that can't be run. A missing target is reported before a missing control, and either before too many targets.
- Scheduling two million operations on 28 qubits takes a few seconds at most, however many stages they make, and even if some qubits are idle or only ever controls.
