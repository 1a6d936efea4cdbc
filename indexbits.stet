// Permutes a huge power-of-two array by rearranging and flipping its index bits, in place and in
// cache-sized tiles.

pub module

part mapping, passes

// Why a request was refused.
pub type Error = too_many_bits(Int) | no_such_bit(Int) | repeated_position(Int) | repeated_flip(Int)

Error is Shown {
  fn text(self) -> Text {
    match self {
      :too_many_bits(count) => "an index has at most {max_bits} bits, and not {count}"
      :no_such_bit(bit) => "the index has no bit {bit}"
      :repeated_position(position) => "two bits move to position {position}"
      :repeated_flip(bit) => "bit {bit} is listed twice among the flips"
    }
  }
}
