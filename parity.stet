// Sets of indexes that are picked out by parities. The parity of a mask, in an index, is whether
// the index has an odd number of the mask's bits.

part of indexbits

// The indexes that come from inverting, in `first`, the bits of any choice of the steps.
type IndexSet { first: Int, steps: List<Int> }

// Visits the indexes as if counting in binary, with the first step as the lowest bit.
type Indexes { steps: [Int], index: Int, count: Int = 0 }

fn IndexSet.indexes(self) -> Indexes { Indexes { steps: @steps, index: @first } }

fn Indexes.next(edit self) -> Int? {
  if @count == 1 << @steps.size { return none }
  index = @index
  @count += 1
  for step in @steps.first_items(@count.trailing_zeros() + 1) { @index ^= step }
  index
}

// Returns the indexes that have an odd number of a mask's bits, or else an even number.
fn IndexSet.with_parity(self, mask: Int, odd: Bool) -> IndexSet? {
  has_first = is_odd(@first & mask) == odd
  at = @steps.find_last_where(step => is_odd(step & mask)) else {
    return if has_first { self } else { none }
  }

  var steps = copy @steps
  removed = steps.remove(at)
  for edit step in steps {
    if is_odd(step & mask) { step ^= removed }
  }

  IndexSet { first: if has_first { @first } else { @first ^ removed }, steps }
}

// Whether some of the indexes have an odd number of a mask's bits, and some an even number.
fn IndexSet.varies_in(self, mask: Int) -> Bool { @steps.any(step => is_odd(step & mask)) }

// Returns the bits of an index whose parity decides whether moving it changes that of `mask`.
fn Mapping.parity_changers(self, mask: Int) -> Int {
  var changers = mask, rest = mask
  while rest != 0 {
    changers ^= 1 << @bit_at(rest.trailing_zeros())
    rest &= rest - 1
  }

  changers
}

// Whether each index has the same parity in a mask's bits as its destination.
fn Mapping.keeps_parity(self, indexes: IndexSet, mask: Int) -> Bool {
  not indexes.varies_in(@parity_changers(mask))
    and not is_odd((indexes.first ^ @destination(indexes.first)) & mask)
}

// Whether some indexes change their parity in a mask's bits, others don't, and each kind only moves
// to its own kind.
fn Mapping.can_take_turns(self, indexes: IndexSet, mask: Int) -> Bool {
  changers = @parity_changers(mask)
  indexes.varies_in(changers) and @keeps_parity(indexes, changers)
}

fn is_odd(bits: Int) -> Bool { bits.count_ones() % 2 == 1 }
