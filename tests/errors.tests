import indexbits { Error, Mapping, Register, permute, plan }

// Returns the words that a call is refused with.
fn refusal<T>(call: fn() -> T fails Error) -> Text {
  _ = call() catch error { return "{error}" }
  panic("the call wasn't refused")
}

test "a missing bit is reported before a repeated position, and that before a repeated flip" {
  expect refusal(() => Mapping.of([0, 0], flipped: [5])) == "the index has no bit 5"
  expect refusal(() => Mapping.of([0, 0], flipped: [1, 1])) == "two bits move to position 0"
  expect refusal(() => Mapping.of([1, 0], flipped: [1, 1]))
    == "bit 1 is listed twice among the flips"
}

test "the other refusals say what's wrong, and give the numbers" {
  var three: List<Int> = [0, 1, 2]
  expect refusal(() => Mapping.of(List.filled_by(57, bit => bit)))
    == "an index has at most 56 bits, and not 57"
  expect refusal(() => permute(edit three, Mapping.identity(2)))
    == "the mapping is for 4 items, and not 3"
  expect refusal(() => Register.new(three)) == "the array has 3 items, which isn't a power of two"
  expect refusal(() => plan(Mapping.identity(3), [[0], [0, 1, 2]], low_count: 2))
    == "operation 1 has more qubits than there are low positions"
}
