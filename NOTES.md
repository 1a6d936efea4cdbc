# Notes

## Open questions about the spec
- **May a qubit be brought low before the operation that needs it?** The spec doesn't say. One pass costs about the same however many qubits it swaps, so we assume that it may. Nothing moves until an operation needs a qubit that's high. That pass then also brings in the qubits of as many of the following operations as fit, and next uses are counted from where the pass happens. This gives the fewest reorderings, but not always the fewest swapped qubits.

## Rules that must always hold
1. Every value lands, bit for bit, at the index that the requested mapping gives.
2. Several requests that are combined give the same array as making them one at a time.
3. Requests that cancel out cause no pass over the array.
4. Any reordering takes at most two passes, in place, with only a few tiles of extra memory for each core.
5. A plan runs every operation once, in order, with all of its qubits low.
6. When a low position is needed, the qubit displaced is the one whose next use is furthest away.
7. A request that's refused changes nothing.
