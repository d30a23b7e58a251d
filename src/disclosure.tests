import ./helpers { cell }

test "a count is small from 1 up to one below the threshold" {
  expect [0, 1, 4, 5, 6].map(count => cell([0], [0], count).is_small(5))
    == [false, true, true, false, false]
}

test "a total clashes with its part when they're 1 to 4 apart, either way round" {
  part = cell([0], [0], 40)
  for count in 30..=50 {
    total = cell([1, 0], [0], count)
    is_close = count is 36..=39 | 41..=44
    expect total.clashes_with(part, 5) == is_close and part.clashes_with(total, 5) == is_close
  }
}

test "one group has to cover the other in both districts and ages" {
  middle = cell([0, 1], [0, 1], 40)
  expect middle.clashes_with(cell([0, 1], [0, 1], 41), 5)
  expect middle.clashes_with(cell([0, 1], [0, 1, 2], 41), 5)
  expect middle.clashes_with(cell([1], [1], 39), 5)
  expect not middle.clashes_with(cell([1, 2], [0, 1], 41), 5)
  expect not middle.clashes_with(cell([0, 1, 2], [0], 41), 5)
  expect not middle.clashes_with(cell([2], [2], 41), 5)
}

test "the largest counts can be compared" {
  most = Int.max_value()
  expect cell([0], [0], most).clashes_with(cell([0], [0], most - 1), 5)
  expect not cell([0], [0], 0).clashes_with(cell([0], [0], most), most)
}

expect Group.of(Positions.of([]), Positions.of([0])) is none
expect Group.of(Positions.of([0]), Positions.of([])) is none
