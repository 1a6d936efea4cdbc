# indexbits

This Stet package reorders a huge power-of-two array by rearranging and flipping its index bits, in place and in cache-sized tiles. It's made for quantum simulators, where each qubit is one bit of the index, and operations run fastest on the lowest bits. You give it the operations that are coming, and it divides them into stages, chooses which qubits to bring low for each one, and moves the array in a few passes.

## Running a circuit
Add the package to your program with `stet add path/to/this/folder lab/indexbits`. This program schedules three controlled NOTs on a register of three qubits, runs the stages, and reads the result.

```stet
import lab/indexbits { Operation, Register }

fn main() {
  // These numbers stand in for the amplitudes.
  var register = Register<Int>.new([0, 1, 2, 3, 4, 5, 6, 7])
  circuit = [
    Operation { targets: [1], controls: [2] },
    Operation { targets: [0], controls: [2] },
    Operation { targets: [2], controls: [0] },
  ]

  // Only position 0 is low, so each target has to be brought there.
  for stage in indexbits.schedule(register.layout, circuit, low_count: 1) {
    register.move_to(stage.layout)
    layout = register.layout
    edit items = register.items()
    Console.print("run {stage.operations} with qubit {layout.bit_at(0)} low")
    for number in stage.operations {
      (target, control) = (circuit[number].targets[0], circuit[number].controls[0])
      for index in 0..items.size {
        if layout.value_of(control, index) == 1 and layout.value_of(target, index) == 0 {
          items.swap(index, index ^ (1 << layout.position_of(target)))
        }
      }
    }
  }

  // Put the qubits back in their first order, and read the state.
  register.restore()
  Console.print("{register.items()}")
}
```

Put it in src/main.stet, and `stet run` prints this:

```text
run [1] with qubit 0 low
run [0] with qubit 1 low
run [2] with qubit 2 low
[0, 6, 2, 4, 7, 1, 5, 3]
```

The *register* owns the array, and its *layout* says at which *position* of the index each qubit is, and whether it's flipped. The register combines the reorderings that you request, and only makes a *pass* over the array when you ask for the items. Those can be of any plain type, such as your own record of two F64s.

demo/main.stet is a tiny simulator to start from. To run it, use `stet build demo/main.stet -o tmp/demo && tmp/demo`.

## What to watch for
- **If a pass is stopped for any reason, including a cancel or a lack of memory or stack, values may be lost, and the array has to be loaded again.** That goes for `permute`, and for a register's `items`, `into_items` and `flush`.
- **Schedule the operations on each side of a swap or NOT gate separately.** A schedule doesn't know of the register's [gates](#gates), and may move an operation past one, which gives a wrong state with no warning. So run the stages before the gate, give the register the gate, and then schedule the rest from `register.layout`. The demo's `run_circuit` does that for you.
- **Read the array by `register.layout`,** taken each time that you call `items()`. A stage's layout is only for moving to, since a gate changes the register's and leaves the stage's as it was.
- **Read a qubit with `value_of`,** and not straight from the index, since it may be flipped. A NOT gate flips its qubit in the layout, and a stage keeps the flips that were there when you planned or scheduled.
- **Plan or schedule again if you request a swap or a flip.** A stage's layout is the whole layout, so moving to it undoes any that you requested since.

## The calls
| Call | What it does |
|-|-|
| `Mapping.of(positions, flipped)` | Makes a mapping that moves bit `b` to `positions[b]`, and inverts the bits in `flipped`, numbered as before the move. |
| `Mapping.identity(n)`, `then`, `then_swap`, `then_flip`, `inverse` | Build and combine mappings. |
| `destination(index)`, `position_of(bit)`, `bit_at(position)`, `is_flipped(bit)` | Say where things go. |
| `value_of(qubit, index)` | Gives a qubit's value, 0 or 1, at an index of the reordered array. That's the bit at its position, inverted if it's flipped. |
| `permute(edit items, mapping)` | Reorders any slice now, and returns the number of passes. `mapping.passes()` lists them beforehand. |
| `Register.new(items)` | Takes over a list. Its order at that time is the *first order*, in which qubit `q` is bit `q` of an index. |
| `request(mapping)`, `swap(a, b)`, `flip(position)`, `move_to(layout)`, `restore()` | Ask for a reordering, without touching the array. `restore` asks for the first order, which undoes flips too. `layout` says where each qubit will be, and `pending()` what's still to do. |
| `swap_gate(a, b)`, `not_gate(qubit)` | Run a gate on the simulated state, without touching the array. |
| `items()`, `into_items()`, `flush()` | Carry out what's pending. The first lends the array, and the second gives it back. |
| `get(index)` | Reads an item by its index in the first order, with no pass. |
| `plan(layout, operations, low_count)` | Divides operations into stages, each with a layout in which its qubits are low. |
| `schedule(layout, operations, low_count)` | Does the same for `Operation`s, which may run out of order and only need their targets low. A `ScheduledStage` has a layout and its operations' numbers, ascending. |

An index has from 0 to 56 bits. `Mapping.of`, `permute`, `plan`, `schedule`, `Register.new` and a register's requests and gates fail with an `Error` on bad input. A Mapping's own methods panic on a bit, an index or a second mapping that doesn't fit, as indexing a list does. Your own call panics if it passes a negative `low_count`, a `tile_bits` outside 2 to 56, or a bit count outside 0 to 56 to `Mapping.identity`.

### Schedules and plans
An `Operation` has `targets`, which have to be low, and `controls`, which may be anywhere. A diagonal gate has only controls. Set `is_barrier` on one that nothing may move past, such as a measurement.

Two operations are *tied* if either is a barrier, or a target of one is a target or control of the other. Those keep their order. Each stage goes through the remaining operations by number, and takes every one that fits, unless it's tied to one that was passed over. The first stage keeps the layout that you gave, so an operation fits if its targets are already low, and that stage is left out if it takes nothing. In a later stage, an operation fits if the low positions can hold its targets along with those already taken. So a schedule doesn't always have the fewest reorderings that any order could.

A schedule fails with `no_such_bit(qubit)` for a target or control that doesn't exist, and with `too_many_qubits(number)` for an operation that has more targets than there are low positions.

A plan keeps the operations in order, and brings all of their qubits low. Nothing moves until an operation needs a qubit that's high, and that pass also brings in the qubits of as many of the following operations as fit. With 14 of 28 qubits low, a Fourier transform takes 23 passes by a plan and 1 by a schedule, and 20 layers of gates on neighbors take 78 and 11.

### Gates
A register's gates are easy to confuse with its `swap` and `flip`. A gate changes the simulated state, and is part of your circuit. `swap` and `flip` only change how that state is stored.

| | `swap_gate(a, b)`, `not_gate(qubit)` | `swap(a, b)`, `flip(position)` |
|-|-|-|
| The numbers are | Qubits | Positions |
| `get(index)` gives | What it gave for that index with bits `a` and `b` exchanged, or bit `qubit` inverted | The same item as before |
| `items()` gives | The same array as before, with no extra pass | The reordered array |
| In `layout`, two swapped qubits | Take each other's position and flip | Take each other's position, and keep their own flips |
| `restore()` and `move_to(layout)` | Don't undo it | Undo it |

A gate changes `layout`, which is how the same array comes to mean another state, so a Fourier transform's closing swap gates add no pass. Restoring the first order, or moving to a layout from before the gates, takes up to two passes however many you ran. A gate fails with `no_such_bit(qubit)` for the first of its qubits that doesn't exist.

## Speed and memory
Any reordering takes at most two passes. Separate swaps take one, however many there are, and so do flips, and each stage of a plan or a schedule. A pass works on tiles of up to 2^14 items, and usually 2^11 or 2^12, with one buffer of about that size for each core. For another cache or item size, pass `tile_bits` to `permute` or `Register.new`. A tile that's as large as the array doubles the memory used.

These times are for 2^30 complex doubles (16 GB) on four cores of a shared AMD EPYC, where the program used about 4 MB beyond the array, and of a shared Intel Xeon. To time your own machine, run `stet build bench/main.stet -o tmp/bench && tmp/bench 30`.

| Reordering | Passes | Seconds on the EPYC | On the Xeon |
|-|-:|-:|-:|
| A plain loop over the array on one core, for comparison | 1 | 0.79 | 1.9 |
| Swap the lowest bit and the highest | 1 | 0.29 | 0.75 |
| Bring six bits low | 1 | 0.37 | 1.3 |
| Bring eight bits low, including three of the top four | 1 | 0.39 | 1.9 |
| Reverse the bits | 1 | 0.51 | 2.7 |
| Flip the low half of the bits | 1 | | 0.70 |
| Reverse the bits, and flip the low half | 2 | | 3.4 |
| Rotate the bits by one | 2 | 1.1 | 5.5 |

bench/simulation.stet times a simulator's whole run on 2^28 items. Its 251 passes take about 28 s on the EPYC. Planning two million operations takes under 0.1 s, and a plan takes 144 bytes for each stage. On the Xeon, scheduling as many takes about 0.3 s with 14 qubits low, and up to 1.5 s if each needs a stage of its own. A million swap and NOT gates on 28 qubits take about 0.15 s.

### Cores
With the default tiles, separate swaps on a large array are shared among the cores, though a reversal only makes four jobs at a time. A pass that sends most of the top bits around longer cycles may get fewer cores, or just one.

Separate swaps with flips usually take one pass. But swapping the top bits and flipping one of a pair can leave cores idle, and then the flips get a second pass. So with the default tiles, the two take about as long together as one after the other, or less. With other tiles they always take one pass, which may get just one core.

The choice of that second pass is made for four cores, since a package can't ask how many you have. On fewer it costs time. A reversal with its low half flipped takes 2.3 times as long as one pass would on one core, and 1.3 times as long on two.

### Stack
A pass over small items fits in 512 KB of stack. A Stet program has 64 MB, and a library that's called from another language has 1 MB. Large items need more, since a pass keeps a few of them on the stack. In a reversal of 2^12 items with `tile_bits` 4, items of 64 KB fit in 512 KB, and ones of 256 KB didn't. Ones of 128 KB fit with those tiles, but not with the default ones.

## What's proved
**Mappings**
- `Mapping.of` accepts exactly the lists that are reorderings. A mapping sends each bit of an index to the position that was asked for, flipped if that was asked for, and no two indexes collide.
- Combined mappings send every index where they would one after the other, and a mapping's inverse cancels it.
- Wherever an item is moved to, `value_of` there gives the bits of the index that it came from.
- A mapping is broken into at most two passes, which together equal it.

**Moving the array**
- `permute` puts every value, unchanged, at its destination, for any mapping and any `tile_bits`. That includes how the work is divided into jobs for the cores.
- It makes at most two passes, and none if the mapping moves nothing. It makes as many as `passes` lists, and returns that number.
- A tile has at most 2^`tile_bits` items. That's proved of the code that chooses the tiles, but not that `permute` and a register hand it your `tile_bits`.
- It refuses an array only if its size is wrong, and then leaves it as it was.

**Registers**
- `get` returns the item that had that index when the register was made, whatever has been requested or flushed since, until a gate or a write changes it. `items` and `into_items` have each item where `layout` says. Writing one item through `items` changes what `get` returns for it, and for no other.
- Combined requests give the same array as making them one at a time.
- A request doesn't touch the array, and one that's refused changes nothing. If the pending requests cancel out, `flush`, `items` and `into_items` make no pass. `pass_count` goes up by the number of passes that `pending()` is broken into.

**Gates**
- After a swap gate or a NOT gate, every item reads, unchanged, as if the gate had been run on the whole array, whatever was pending. Restoring or moving to another layout doesn't undo it.
- In the layout, a swap gate's qubits take each other's position and flip, a NOT gate's qubit is flipped or unflipped where it is, and the other qubits stay as they were.
- A gate leaves the array, `pending()` and `pass_count` as they were. It makes no pass, allocates nothing and always ends.
- A gate is refused only for a qubit that doesn't exist, and then changes nothing.

**Plans**
- A plan is refused only for a qubit that doesn't exist, or an operation with too many. Otherwise it has every operation once, in order, with all of its qubits low.
- The qubits that are displaced are those whose next uses are furthest away.
- A stage flips nothing, and moves nothing unless its first operation has a high qubit. Its only moves are of a low qubit and a high one to each other's position, and it uses every qubit that it brings low.
- A stage only ends at an operation with a high qubit. If the stage moved anything, the low positions couldn't have held that operation's qubits as well as the stage's own.

**Schedules**
- A schedule is refused only for a target or control that doesn't exist, or an operation with too many targets. Otherwise it runs every operation once, with its targets low, and tied operations in their given order. No stage is empty, and each one's numbers ascend.
- It never takes more reorderings than a plan of the same targets from the same layout.
- The qubits that are displaced are those whose next uses as targets are furthest away, in the order that the schedule runs.
- A stage flips nothing. Its only moves are of a low qubit and a high one to each other's position, and it brings low only its own targets.

**Panics**
- No call panics, unless a register has made 2^63 passes, the stack runs out, or an argument is one of those that [The calls](#the-calls) says will panic.
- `permute`, `flush`, `plan` and `schedule` always end.

No rule depends on a check at run time.

### Where the proofs stop
- They don't cover a call that's canceled, or that runs out of memory or stack. Dividing a pass into jobs is a recursion, which is proved to go at most a dozen calls deep for each bit of the index.
- Generic code is proved for the item types that this project uses: Int, u8, and records of two u64s or two F64s. The gates are proved for Int and u8. If a claim of yours relies on these, your own release proves them for your type, which takes a few minutes the first time.
- Stet has no way to tell one NaN from another, so "unchanged" only says that a NaN stays a NaN.
- They take Stet's own library as given, including that jobs which run together act as they would one after the other.

## What's only tested
- A pass takes only a few tiles of extra memory for each core. tiles.tests adds up the buffer and the tables of random passes, and test/memory.stet measures the real peak beside a 256 MB array of single bytes.
- A pass fits in 512 KB of stack, which test/stack.sh tries on up to 2^28 single bytes. The larger items were only measured by hand.
- Tiles have long rows. Separate swaps, such as those of a plan's or a schedule's stage, take one pass and are shared among the cores.
- Separate swaps and flips take about as long together as one after the other. jobs.tests compares how their passes are divided, and slow/flips.stet times them.
- A plan has the fewest reorderings, which is compared with trying every choice. Whole plans, including how ties are broken, are compared with a plain version.
- A schedule has exactly the stages and layouts that its rules give, which is compared with a plain version. The pass counts above are tested too.
- Scheduling is fast however many stages there are, which test/long_circuits.stet tries on two million operations.
- Gates stay fast on a large array, and a Fourier transform with its swap gates takes one pass. test/large_gates.stet tries both on 28 qubits.
- The demo ends in the state that running its circuit in order on a plain array gives, with flipped qubits, and with swap and NOT gates anywhere. It makes no pass for those gates.
- The example above prints what's shown, and both it and the demo read the array rightly after a gate. test/readme.sh runs the example.
- A refusal gives the right error, in the right words.
- The built program is right on real threads. test/large.stet checks every value of a 256 MB array, test/large_flips.stet those of a reversal with flips on 28 qubits, and test/many.stet those of 10,000 small ones.

## Where things are
| Where | What's there |
|-|-|
| indexbits.stet | `Error`, `permute`, and `run_pass`, which every pass goes through |
| bits.stet, mapping.stet, register.stet | An index's bits, mappings and registers |
| planner.stet, uses.stet, scheduler.stet, staging.stet | Plans and schedules |
| passes.stet | The choice of passes, and of their tiles |
| jobs.stet, parity.stet, slices.stet | Sharing a pass among the cores |
| mover.stet, tiles.stet, cycles.stet, pieces.stet, buffer.stet, sweeps.stet | Moving one core's tiles |
| proved.stet, proofs/ | Laws about several calls, and the lemmas. To read a file without its proofs, run `stet doc FILE --code`. |
| tests/ | Tests of the public calls. The tests of a file's private parts are beside it, as jobs.tests is. |
| test/ | Scripts that try the built code at full size, on real threads. Stet runs each one that's directly in this folder. |
| slow/ | Two scripts that take minutes, which you run by hand |
| support/ | The mappings, circuits and checks that tests, scripts and benchmarks share. The program that test/stack.sh builds with a small stack is here too, so that Stet doesn't take it for a script. |
| demo/, bench/ | The simulator and the benchmarks |

To check a change, run `stet prove --thorough`, and then `stet test --thorough --scripts`. After you change or prune a proof, also run slow/users_claim.sh, which proves a user's claims for two more item types. After you change how passes are chosen or divided, run slow/flips.stet.
