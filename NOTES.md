# Notes

## Open questions about the spec
- Swaps with flips may only take two passes where that's faster, but on how many cores? A package can't ask how many there are, so it chooses for four. A reversal with its low half flipped then takes 2.3 times as long as one pass would on one core, and 1.3 times on two. That's still no longer than its swaps and its flips one after the other.

## Rules that must always hold
1. A reordering that returns has put every value, bit for bit, at the index that the requested mapping gives. If a pass is stopped for any reason, including a cancel or a lack of memory or stack, values may be lost, and the array has to be loaded again.
2. Several requests that are combined give the same array as making them one at a time.
3. Requests that cancel out cause no pass over the array.
4. Any reordering takes at most two passes, in place, with only a few tiles of extra memory for each core. Tiles under 4 KB count as 4 KB. A thread's stack doesn't count, so long as the README gives its size.
5. A plan runs every operation once, in order, with all of its qubits low.
6. When a low position is needed, the qubit displaced is the one whose next use is furthest away. Uses are counted from the stage's start. In a schedule only targets are uses, in the order that the schedule runs.
7. A request or a gate that's refused changes nothing.
8. A schedule runs every operation once, with its targets low, and tied operations in their given order.
9. A schedule never takes more reorderings than a plan of the same targets from the same layout.
10. After a swap gate or a NOT gate, every item reads, bit for bit, as if the gate had been run on the whole array.
11. A gate itself never touches the array, and takes no longer for a larger one, beyond its number of qubits.
12. With swap and NOT gates anywhere in a circuit, the demo ends in the state that running every gate in order on a plain array gives. It schedules the operations on each side of such a gate separately, and neither brings the gate's qubits low nor makes a pass for it.
13. With the default tiles, separate swaps and flips take about as long together as one after the other, or less. They only take two passes where that's faster on four cores.
14. Separate swaps alone, flips alone, and each stage of a plan or a schedule take one pass. The passes that are listed and counted are those that are made.

## Other rules
- An index has from 0 to 56 bits, so an array of one item is accepted and an empty one isn't.
- A bit that's listed twice in `flipped` is refused, since it could mean one flip or two.
- `Mapping.of`, `permute`, `plan`, `schedule` and a register's requests and gates fail on bad input. A Mapping's own methods panic on a bit, an index or a second mapping that doesn't fit, as indexing a list does. A `tile_bits`, `low_count` or bit count that's outside its type panics in the caller.
- Separate swaps with flips take two passes, the swaps and then the flips, if one pass would leave a core with over 1.5 times the items that the swaps alone would. That's only with the default tiles, on 2^21 items or more. Flips that are still pending when a register moves to a stage count as combined with its swaps.
- A flip stays with its qubit as that moves. A plan or a schedule keeps earlier flips and makes none, and `restore` undoes flips as well as moves.
- Gates name qubits, and not positions. In the layout, a swap gate's qubits take each other's position and flip, and a NOT gate's qubit is flipped or unflipped where it is. Neither `restore` nor `move_to` undoes a gate.
- A gate leaves `pending()` as it was, so requests that cancel out cause no pass even with gates between them.
- A gate is refused with `no_such_bit` for the first of its qubits that doesn't exist, even if it's a swap of that qubit with itself.
- A qubit may come low early. In a plan, nothing moves until an operation needs a qubit that's high. That pass then also brings in the qubits of as many of the following operations as fit.
- A qubit that's never used again counts as furthest away. Of qubits that tie, the one in the highest low position is displaced.
- A displaced qubit takes the position of the one that displaced it. High qubits come low in the order of their positions, lowest first.
- An operation may have no qubits, and one that's listed twice counts once. A qubit that's both a target and a control is a target.
- If `low_count` is at least the number of qubits, they're all low.
- A schedule fills a stage by going through all of the remaining operations by number. It takes each that fits, unless it's tied to an earlier one that's still not taken.
- A schedule's first stage keeps the given layout, and an operation fits if its targets are already low. It's left out if it takes nothing. In a later stage, an operation fits if its targets, with those already taken, are no more qubits than there are low positions.
- A schedule is refused for the first operation that can't be run. A missing target is reported before a missing control, and either before too many targets.
- Scheduling two million operations on 28 qubits takes a few seconds at most, however many stages they make, and even if some qubits are idle or only ever controls.
