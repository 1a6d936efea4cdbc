# Notes

## Open questions about the spec
- **May a qubit be brought low before the operation that needs it?** The spec doesn't say. One pass costs about the same however many qubits it swaps, so we assume that it may. Nothing moves until an operation needs a qubit that's high. That pass then also brings in the qubits of as many of the following operations as fit, and next uses are counted from where the pass happens. This gives the fewest reorderings, but not always the fewest swapped qubits.
- **Does a thread's stack count toward rule 4's few tiles?** We assume that it doesn't, and that tiles under 4 KB count as 4 KB. Dividing a pass may take up to 512 KB of stack on each core, and the passes that we tried on 2^32 items fit in half of that. With the default tiles, 512 KB is two tiles of complex doubles, but 32 of single bytes.

## Rules that must always hold
1. Every value lands, bit for bit, at the index that the requested mapping gives.
2. Several requests that are combined give the same array as making them one at a time.
3. Requests that cancel out cause no pass over the array.
4. Any reordering takes at most two passes, in place, with only a few tiles of extra memory for each core.
5. A plan runs every operation once, in order, with all of its qubits low.
6. When a low position is needed, the qubit displaced is the one whose next use is furthest away.
7. A request that's refused changes nothing.

## Other rules
- An index has from 0 to 56 bits, so an array of one item is accepted and an empty one isn't.
- A bit that's listed twice in `flipped` is refused, since it could mean one flip or two.
- `Mapping.of`, `permute`, `plan` and a register's requests fail on bad input. A Mapping's own methods panic on a bit, an index or a second mapping that doesn't fit, as indexing a list does. A `tile_bits`, `low_count` or bit count that's outside its type panics in the caller.
- A flip stays with its qubit as that moves. A plan never flips, and `restore` undoes flips as well as moves.
- A qubit that's never used again counts as furthest away. Of qubits that tie, the one in the highest low position is displaced.
- A displaced qubit takes the position of the one that displaced it.
- An operation may have no qubits, and one that's listed twice counts once. Operations are never reordered.
- If `low_count` is at least the number of qubits, they're all low.
