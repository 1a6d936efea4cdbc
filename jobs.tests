fn runs_of(pass: Mapping) -> [Int; 3] { Jobs.new(pass, default_tile_bits).runs }

test "jobs are divided at the highest bits that stay put, past up to two that don't" {
  same = Mapping.identity(30)
  expect runs_of(same.then_swap(0, 5)) == [6, 0, 0]
  expect runs_of(same.then_swap(0, 29)) == [0, 6, 0]
  expect runs_of(same.then_swap(0, 28).then_flip(25)) == [1, 2, 3]
  expect runs_of(same.then_swap(0, 29).then_swap(28, 27)) == [0, 0, 0]
}

test "a small array is one job" {
  expect runs_of(Mapping.identity(18).then_flip(0)) == [0, 0, 0]
}
