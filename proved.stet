// Laws about several calls. This file is only here for its proofs, and users can't import it.
import ./indexbits { Mapping }

// A combined mapping sends each index where its two parts would, one after the other.
pub proof fn combining_keeps_destinations(first: Mapping, second: Mapping, index: Int) {
  require second.bit_count() == first.bit_count(), 0 <= index < 1 << first.bit_count()
  claim first.then(second).destination(index) == second.destination(first.destination(index))
}

pub proof fn an_inverse_cancels(mapping: Mapping) {
  claim mapping.then(mapping.inverse()).is_identity()
  claim mapping.inverse().then(mapping).is_identity()
}

// No value is overwritten by another.
pub proof fn no_two_indexes_collide(mapping: Mapping, a: Int, b: Int) {
  require 0 <= a < 1 << mapping.bit_count(), 0 <= b < 1 << mapping.bit_count()
  claim if mapping.destination(a) == mapping.destination(b) { a == b }

  // The inverse takes their one destination back to each of them.
  an_inverse_undoes(mapping, a)
  an_inverse_undoes(mapping, b)
}

proof fn an_inverse_undoes(mapping: Mapping, index: Int) {
  require 0 <= index < 1 << mapping.bit_count()
  claim mapping.inverse().destination(mapping.destination(index)) == index

  no_higher_bits(u64(index), mapping.bit_count())
}

proof fn no_higher_bits(word: u64, count: Int) {
  require 0 <= count <= 56, word < 1 << count
  claim every k in 0..64 { k < count or not has_bit(word, k) } by bits
}
