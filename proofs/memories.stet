// The part of the array that a job's slices hold, as the claims see it.

part of indexbits

spec data Memory<T: Exact> { slicing: Slicing, slices: List<List<T>> }

// The item at an index of the array, if one of the slices has it.
spec fn Memory.at(self, index: Bits) -> T? {
  opaque

  number = try @slicing.slice_with(index)
  (try @slices.get(number)).get(index & @slicing.within())
}

spec fn Slicing.slice_with(self, index: Bits) -> Int? {
  opaque

  claim if result is some(number) { @is_in(number, index) }

  range_list(0, @count()).find_where(number => @is_in(number, index))
}

spec fn Slicing.is_in(self, number: Int, index: Bits) -> Bool {
  0 <= number < @count() and @start(number) == index & ~@within()
}

spec fn Memory.has_slice(self, number: Int, items: [T]) -> Bool {
  0 <= number < @slices.size and identical(@slices[number], items)
}

spec fn Memory.with_slice(self, number: Int, items: [T]) -> Memory<T> {
  if 0 <= number < @slices.size {
    Memory { ..self, slices: @slices.with_item_at(number, items) }
  } else {
    self
  }
}

spec fn Slicing.size_of(self, number: Bits, bit_count: BitCount) -> Int {
  if @start(number) < 1 << bit_count { 1 << @bits } else { 0 }
}

spec fn Memory.has_sizes_for(self, bit_count: BitCount) -> Bool {
  opaque

  @slices.size == @slicing.count()
    and every number, slice in @slices { slice.size == @slicing.size_of(number, bit_count) }
}

spec fn Job.is_given<T: Exact>(self, memory: Memory<T>, pass: Mapping) -> Bool {
  memory.slicing == @slicing() and memory.has_sizes_for(pass.bit_count())
}

// Each item of a job's tiles has moved to its destination, and every other is where it was.
spec fn Job.has_moved<T: Exact>(self, pass: Mapping, before: Memory<T>, after: Memory<T>) -> Bool {
  opaque

  claim not result or after.slicing == before.slicing and after.has_sizes_for(pass.bit_count())

  after.slicing == before.slicing and after.has_sizes_for(pass.bit_count()) and every index: Bits {
    identical(after.at(index), before.at(if @has(index) { pass.preimage(index) } else { index }))
  }
}

proof fn reading_a_slice<T: Exact>(memory: Memory<T>, number: Int, index: Bits) {
  require memory.slicing.is_tidy(), memory.slices.size == memory.slicing.count()
  claim if memory.slicing.is_in(number, index) {
    identical(memory.at(index), memory.slices[number].get(index & memory.slicing.within()))
  }

  if memory.slicing.is_in(number, index) { only_one_slice_has_it(memory.slicing, number, index) }
}

proof fn only_one_slice_has_it(slicing: Slicing, number: Int, index: Bits) {
  require slicing.is_tidy(), slicing.is_in(number, index)
  claim slicing.slice_with(index) == number

  prove slicing.are_apart()
}

proof fn changing_a_slice<T: Exact>(memory: Memory<T>, number: Int, items: [T], index: Bits) {
  require memory.slicing.is_tidy(),
    0 <= number < memory.slices.size,
    memory.slices.size == memory.slicing.count()
  claim identical(
    memory.with_slice(number, items).at(index),
    if memory.slicing.is_in(number, index) {
      items.get(index & memory.slicing.within())
    } else {
      memory.at(index)
    },
  )

  reading_a_slice(memory.with_slice(number, items), number, index)
}
