# indexbits

A Stet package that permutes a huge power-of-two array by rearranging and flipping its index bits, in place and in cache-sized tiles. It's made for quantum simulators, where each qubit is one bit of the index and operations run fastest on the low bits.

Add it to a program with `stet add path/to/this/folder lab/indexbits`.

```stet
import lab/indexbits { Mapping, Operation, Register }

fn main() {
  // Reorder an array now. Bit 0 moves to position 2, bit 1 stays, and bit 2 moves to position 0.
  var values: List<Int> = [0, 1, 2, 3, 4, 5, 6, 7]
  _ = indexbits.permute(edit values, Mapping.of([2, 1, 0]))
  Console.print("{values}")  // [0, 4, 2, 6, 1, 5, 3, 7]

  // Or give the array to a register, which combines requests until its items are needed.
  var register = Register.new(values)
  register.swap(0, 2)
  register.swap(2, 0)
  register.flush()
  Console.print("{register.pass_count}")  // 0

  // Have the qubits of each operation brought into the two lowest positions.
  operations: List<List<Int>> = [[0, 1], [2], [0, 2]]
  for stage in indexbits.plan(register.layout, operations, low_count: 2) {
    register.move_to(stage.layout)

    // Read the array by the register's layout. A stage's is out of date after a swap or NOT gate.
    layout = register.layout
    edit items = register.items()
    for qubits in operations[stage.start..stage.end] {
      positions = qubits.map(qubit => layout.position_of(qubit))
      Console.print("run {qubits} on bits {positions} of {items.size} items")
    }
  }

  // Or take fewer passes, by letting operations run out of order and leaving their controls high.
  nots = [Operation { targets: [1], controls: [2] }, Operation { targets: [0], controls: [2] }]
  register.restore()
  for stage in indexbits.schedule(register.layout, nots, low_count: 1) {
    Console.print("{stage.operations}")  // [1], and then [0]
    register.move_to(stage.layout)
    layout = register.layout
    edit items = register.items()
    for number in stage.operations {
      (target, control) = (nots[number].targets[0], nots[number].controls[0])
      for index in 0..items.size {
        // The layout knows a qubit's value, even if that qubit is high or flipped.
        if layout.value_of(control, index) == 0 { continue }
        if layout.value_of(target, index) == 0 {
          items.swap(index, index ^ (1 << layout.position_of(target)))
        }
      }
    }
  }

  // Swap gates and NOT gates need no pass at all.
  var state = Register<Int>.new([0, 1, 2, 3, 4, 5, 6, 7])
  state.not_gate(0)
  state.swap_gate(0, 1)
  if state.get(1) is some(item) { Console.print("{item} {state.pass_count}") }  // 3 0
}
```

The items can be of any plain type, such as your own record of two F64s. demo/main.stet is a tiny simulator to start from: `stet build demo/main.stet -o tmp/demo && tmp/demo`.

**If a pass is stopped for any reason, including a cancel or a lack of memory or stack, values may be lost, and the array has to be loaded again.** That goes for `permute`, and for a register's `items`, `into_items` and `flush`. Only a reordering that returns has put every value at its index.

| Call | What it does |
|-|-|
| `Mapping.of(positions, flipped)` | Moves bit `b` to `positions[b]`, and inverts the bits in `flipped`, numbered as before the move. |
| `Mapping.identity(n)`, `then`, `then_swap`, `then_flip`, `inverse` | Build and combine mappings. |
| `destination(index)`, `position_of(bit)`, `bit_at(position)`, `is_flipped(bit)` | Say where things go. |
| `value_of(qubit, index)` | Gives a qubit's value, 0 or 1, at an index of the reordered array. That's the bit at its position, inverted if it's flipped. |
| `permute(edit items, mapping)` | Reorders any slice now, and returns the number of passes. `mapping.passes()` lists them beforehand. |
| `Register.new(items)` | Takes over a list. Qubit `q` is bit `q` of its indexes at that time. |
| `request(mapping)`, `swap(a, b)`, `flip(position)`, `move_to(layout)`, `restore()` | Ask for a reordering, without touching the array. `layout` says where each qubit will be, and `pending()` what's still to do. |
| `swap_gate(a, b)`, `not_gate(qubit)` | Run a gate on the simulated state, without touching the array. See [Gates](#gates). |
| `items()`, `into_items()`, `flush()` | Carry out what's pending. The first lends the array, and the second gives it back. |
| `get(index)` | Reads an item by its index in the first order, with no pass. |
| `plan(layout, operations, low_count)` | Divides operations into stages, each with a layout in which its qubits are low. |
| `schedule(layout, operations, low_count)` | Does the same for `Operation`s, which may run out of order and only need their targets low. A `ScheduledStage` has a layout and its operations' numbers, ascending. |

A stage's layout is the whole layout, so moving to it undoes any swap or flip that you requested after planning or scheduling. Plan again if you make one. It keeps the flips that you requested before, so have your operations read their targets and controls with `value_of`, as the demo's do.

## Gates
A register's gates are easy to confuse with its `swap` and `flip`. A gate changes the simulated state, and is part of your circuit. `swap` and `flip` only change how that state is stored.

| | `swap_gate(a, b)`, `not_gate(qubit)` | `swap(a, b)`, `flip(position)` |
|-|-|-|
| The numbers are | Qubits | Positions |
| `get(index)` gives | What it gave for that index with bits `a` and `b` exchanged, or bit `qubit` inverted | The same item as before |
| `items()` gives | The same array as before, with no extra pass | The reordered array |
| In `layout`, two swapped qubits | Take each other's position and flip | Take each other's position, and keep their own flips |
| `restore()` and `move_to(layout)` | Don't undo it | Undo it |

A gate does change `layout`, which is how the same array comes to mean another state. A NOT gate flips its qubit there, or unflips it, so read the array with `value_of`. To have the array in the first order, call `restore`, which takes at most two passes however many gates you ran. With 14 of 28 qubits low, a Fourier transform and its closing swap gates take 1 pass before that.

Keep to one rule: **schedule the operations on each side of a swap or NOT gate separately.** Run the stages before the gate, give the register the gate, and then schedule the rest from `register.layout`. A schedule doesn't know of these gates, and may move an operation past one, which gives a wrong state with no warning. The demo's `run_circuit` follows the rule for you, and takes these gates anywhere in a circuit.

A stage's layout is only for moving to. Read the array by `register.layout`, taken each time that you call `items()`, since a gate changes it and leaves the stage's as it was. Moving to a layout from before a gate doesn't undo the gate, but may take up to two passes.

A gate fails with `no_such_bit(qubit)` for the first of its qubits that doesn't exist.

## Schedules
An `Operation` has `targets`, which have to be low, and `controls`, which may be anywhere. A diagonal gate has only controls. Set `is_barrier` on one that nothing may move past, such as a measurement.

Two operations are *tied* if either is a barrier, or a target of one is a target or control of the other. Those keep their order. Each stage goes through the remaining operations by number, and takes every one whose targets still fit in the low positions, unless it's tied to one that was passed over. The first stage keeps the layout that you gave, and is left out if nothing can run there.

With 14 of 28 qubits low, a Fourier transform takes 1 pass where a plan takes 23, and 20 layers of gates on neighbors take 11 where a plan takes 78.

A schedule fails with `no_such_bit(qubit)` for a target or control that doesn't exist, and with `too_many_qubits(number)` for an operation that has more targets than there are low positions.

## Speed
Any reordering takes one or two passes. Separate swaps take one, however many there are, and so do flips, and each stage of a plan or a schedule. A pass works on tiles of up to 2^14 items, and usually 2^11 or 2^12, with one buffer of about that size for each core. For another cache or item size, pass `tile_bits`, from 2 to 56, to `permute` or `Register.new`. A tile that's as large as the array doubles the memory used.

These are for 2^30 complex doubles (16 GB) on four cores of a shared AMD EPYC, where the program used about 4 MB beyond the array, and of a shared Intel Xeon. To time your own machine, run `stet build bench/main.stet -o tmp/bench && tmp/bench 30`.

| Reordering | Passes | Seconds on the EPYC | On the Xeon |
|-|-:|-:|-:|
| A plain loop over the array on one core, for comparison | 1 | 0.79 | 1.9 |
| Swap the lowest bit and the highest | 1 | 0.29 | 0.75 |
| Bring six bits low | 1 | 0.37 | 1.3 |
| Bring eight bits low, including three of the top four | 1 | 0.39 | 1.9 |
| Reverse the bits | 1 | 0.51 | 2.7 |
| Flip the low half of the bits | 1 | | 0.70 |
| Reverse the bits, and flip the low half | 2 | | 3.4 |
| Rotate the bits by one | 2 | 1.1 | 5.5 |

bench/simulation.stet times a simulator's whole run on 2^28 items. Its 251 passes take about 28 s on the EPYC. Planning two million operations takes under 0.1 s, and a plan takes 144 bytes for each stage. On the Xeon, scheduling as many takes about 0.3 s with 14 qubits low, and up to 1.5 s if each needs a stage of its own. A million swap and NOT gates on 28 qubits take about 0.15 s.

With the default tiles, separate swaps on a large array are shared among the cores, though a reversal only makes four jobs at a time. A pass that sends most of the top bits around longer cycles may get fewer cores, or just one.

With the default tiles, separate swaps with any flips take about as long as the swaps and the flips one after the other, or less. They usually take one pass. But swapping the top bits and flipping one of a pair can leave cores idle, and then the flips get a second pass. That choice is made for four cores, however many you have. So a reversal with its low half flipped takes 2.3 times as long as one pass would on one core, and 1.3 times as long on two. With other tiles they always take one pass, which may get just one core.

## What's proved
**Mappings**
- `Mapping.of` accepts exactly the lists that are reorderings. A mapping sends each bit of an index to the position that was asked for, flipped if that was asked for, and no two indexes collide.
- Combined mappings send every index where they would one after the other, and a mapping's inverse cancels it.
- Wherever an item is moved to, `value_of` there gives the bits of the index that it came from.
- A mapping is broken into at most two passes, which together equal it.

**Moving the array**
- `permute` puts every value, unchanged, at its destination, for any mapping and any `tile_bits`. That includes how the work is divided into jobs for the cores.
- It makes at most two passes, and none if the mapping moves nothing. It makes as many as `passes` lists, and returns that number.
- A tile has at most 2^`tile_bits` items. That's proved of the code that chooses the tiles, but not that `permute` and a register hand it your `tile_bits`.
- It refuses an array only if its size is wrong, and then leaves it as it was.

**Registers**
- `get` returns the item that had that index when the register was made, whatever has been requested or flushed since, until a gate or a write changes it. `items` and `into_items` have each item where `layout` says. Writing one item through `items` changes what `get` returns for it, and for no other.
- Combined requests give the same array as making them one at a time.
- A request doesn't touch the array, and one that's refused changes nothing. If the pending requests cancel out, `flush`, `items` and `into_items` make no pass. `pass_count` goes up by the number of passes that `pending()` is broken into.

**Gates**
- After a swap gate or a NOT gate, every item reads, unchanged, as if the gate had been run on the whole array, whatever was pending. Restoring or moving to another layout doesn't undo it.
- In the layout, a swap gate's qubits take each other's position and flip, a NOT gate's qubit is flipped or unflipped where it is, and the other qubits stay as they were.
- A gate leaves the array, `pending()` and `pass_count` as they were. It makes no pass, allocates nothing and always ends.
- A gate is refused only for a qubit that doesn't exist, and then changes nothing.

**Plans**
- A plan is refused only for a qubit that doesn't exist, or an operation with too many. Otherwise it has every operation once, in order, with all of its qubits low.
- The qubits that are displaced are those whose next uses are furthest away.
- A stage flips nothing, and moves nothing unless its first operation has a high qubit. Its only moves are of a low qubit and a high one to each other's position, and it uses every qubit that it brings low.
- A stage only ends at an operation with a high qubit. If the stage moved anything, the low positions couldn't have held that operation's qubits as well as the stage's own.

**Schedules**
- A schedule is refused only for a target or control that doesn't exist, or an operation with too many targets. Otherwise it runs every operation once, with its targets low, and tied operations in their given order. No stage is empty, and each one's numbers ascend.
- It never takes more reorderings than a plan of the same targets from the same layout. That each reordering is one pass is only tested.
- The qubits that are displaced are those whose next uses as targets are furthest away, in the order that the schedule runs.
- A stage flips nothing. Its only moves are of a low qubit and a high one to each other's position, and it brings low only its own targets.

**Panics**
- No call panics, unless a Mapping's method is given a bit, an index or a second mapping that doesn't fit, a register has made 2^63 passes, or the stack runs out. That's for numbers that fit their types: your own call panics if it passes a negative `low_count`, a `tile_bits` outside 2 to 56, or a bit count outside 0 to 56 to `Mapping.identity`.
- `permute`, `flush`, `plan` and `schedule` always end.

### Where the proofs stop
- They don't cover a call that's canceled, or that runs out of memory or stack. Dividing a pass into jobs is a recursion, which is proved to go at most a dozen calls deep for each bit of the index.
- Generic code is proved for the item types that this project uses: Int, u8, and records of two u64s or two F64s. The gates are proved for Int and u8. If a claim of yours relies on these, your own release proves them for your type, which takes a few minutes the first time. slow/users_claim.sh tries that with two more types. The gate doesn't run it, so run it after you change or prune a proof.
- Stet has no way to tell one NaN from another, so "unchanged" only says that a NaN stays a NaN.
- They take Stet's own library as given, including that jobs which run together act as they would one after the other.

The lemmas are in proofs/. To read a file without its proofs, run `stet doc FILE --code`.

## What's only tested
- That a pass takes only a few tiles of extra memory for each core. tiles.tests adds up the buffer and the tables of random passes, and test/memory.stet measures the real peak beside a 256 MB array of single bytes.
- That a pass fits in 512 KB of stack, which test/stack.sh tries on up to 2^28 single bytes. Large items need more, and ones of 64 KB don't fit in that. A Stet program has 64 MB, and a library that's called from another language has 1 MB.
- That tiles have long rows, and that separate swaps, such as a stage's, take one pass and are shared among the cores.
- That separate swaps and flips take about as long together as one after the other. jobs.tests compares how their passes are divided, and slow/flips.stet times them. The gate doesn't run that, so run it after you change how passes are chosen or divided.
- That a plan has the fewest reorderings, which is compared with trying every choice. Whole plans, including how ties are broken, are compared with a plain version.
- That a schedule has exactly the stages and layouts that its rules give, which is compared with a plain version, and the pass counts above. A schedule doesn't always have the fewest reorderings that any order could.
- That scheduling is fast however many stages there are, which test/long_circuits.stet tries on two million operations.
- That gates stay fast on a large array, and that a Fourier transform with its swap gates takes one pass. test/large_gates.stet tries both on 28 qubits.
- That the demo ends in the state that running its circuit in order on a plain array gives, with flipped qubits, and with swap and NOT gates anywhere. It makes no pass for those gates.
- That the demo and the example above read the array rightly after a gate. test/readme.sh runs the example.
- Which error a refusal gives.
- The built program, on real threads. test/large.stet checks every value of a 256 MB array, test/large_flips.stet those of a reversal with flips on 28 qubits, and test/many.stet those of 10,000 small ones.

No rule depends on a check at run time.
