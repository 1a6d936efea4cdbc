import indexbits { Mapping, Register, SizeMismatch }
import random
import ../support/requests { Request, numbered, random_request }

test "many requests are carried out together, when the items are needed" {
  var register = Register.new(numbered(3))
  register.swap(0, 1)
  register.swap(1, 2)
  register.flip(0)
  expect register.pass_count == 0 and register.layout.position_of(0) == 2
  expect register.items() == [2, 0, 6, 4, 3, 1, 7, 5]
  expect register.items().size == 8 and register.pass_count == 1
}

test "requests that cancel out cause no pass" {
  var register = Register.new(numbered(6), tile_bits: 2)
  register.swap(0, 5)
  register.flush()

  // Six rotations go all the way around, and the flipped bit is flipped back somewhere else.
  register.flip(1)
  for _ in 0..6 { register.request(Mapping.of([1, 2, 3, 4, 5, 0])) }
  register.swap(1, 4)
  register.flip(4)
  register.swap(4, 1)
  register.swap(2, 2)
  register.flush()
  expect register.pass_count == 1
}

test "a register's tile_bits changes its passes, and not its items" {
  (tile_bits, passes) = each((3, 2), (indexbits.default_tile_bits, 1))
  var register = Register.new(numbered(6), tile_bits)
  register.request(Mapping.of([1, 2, 3, 4, 5, 0]))
  expect register.items()[..6] == [0, 32, 1, 33, 2, 34]
  expect register.pass_count == passes
}

test "what's pending starts from the last flush, and the layout from the first order" {
  var register = Register.new(numbered(3))
  register.swap(0, 1)
  register.flush()
  register.swap(1, 2)
  register.flip(0)
  expect register.pending() == Mapping.of([0, 2, 1], flipped: [0])
  expect register.layout == Mapping.of([2, 0, 1], flipped: [1])
}

test "a change to an item follows it back to the first order" {
  var register = Register.new(numbered(2))
  register.swap(0, 1)
  register.flip(0)
  register.items()[0] = 20
  expect register.get(2) == 20 and register.get(4) is none and register.get(-1) is none
  register.restore()
  expect register.into_items() == [0, 1, 20, 3]
}

test "an array's size has to be a power of two" {
  size = each(0, 3, 6)
  expect Register.new(List.filled(size, 0)) fails :not_a_power_of_two(_)
  expect Register.new(numbered(0)).into_items() == [0]
}

test "a refused request changes nothing" {
  var register = Register.new(numbered(2))
  register.swap(0, 1)
  expect register.swap(0, 2) fails :no_such_bit(2)
  expect register.swap(-1, 0) fails :no_such_bit(-1)
  expect register.flip(2) fails :no_such_bit(2)
  expect register.request(Mapping.identity(3)) fails :wrong_size(SizeMismatch {
    expected: 8,
    found: 4,
  })

  expect register.move_to(Mapping.identity(1)) fails :wrong_size(SizeMismatch {
    expected: 2,
    found: 4,
  })

  expect register.into_items() == [0, 2, 1, 3]
}

type Position = Int where 0 <= it < 5
type Step = swap(Position, Position) | flip(Position) | request(u8) | move_to(u8) | restore | look

test "combined requests give the same array as making them one at a time" (steps: List<Step>) {
  bits = List.filled_by(5, bit => bit)
  var register = Register.new(numbered(5), tile_bits: 3)
  var expected = numbered(5), last_seen = numbered(5)
  for step in steps + [:look] {
    passes_before = register.pass_count
    match step {
      :swap(a, b) => {
        register.swap(a, b)
        positions = bits.map(bit => if bit == a { b } else if bit == b { a } else { bit })
        expected = Request { positions, flipped: [] }.permuted(expected)
      }
      :flip(position) => {
        register.flip(position)
        expected = Request { positions: bits, flipped: [position] }.permuted(expected)
      }
      :request(seed) => {
        register.request(request_from(seed).mapping())
        expected = request_from(seed).permuted(expected)
      }
      :move_to(seed) => {
        register.move_to(request_from(seed).mapping())
        expected = request_from(seed).permuted(numbered(5))
      }
      :restore => {
        register.restore()
        expected = numbered(5)
      }
      :look => expect register.items() == expected
    }

    passes = register.pass_count - passes_before
    expect if step == :look and expected != last_seen { 1 <= passes <= 2 } else { passes == 0 }
    expect numbered(5).all(index => register.get(index) == index)
    if step == :look { last_seen = expected }
  }
}

fn request_from(seed: u8) -> Request {
  var rng = random.new(seed)
  random_request(edit rng, 5)
}
