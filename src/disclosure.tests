import ./helpers { cell, during }

test "a count is small from 1 up to one below the threshold" {
  expect [0, 1, 4, 5, 6].map(count => cell([0], [0], count).is_small(5))
    == [false, true, true, false, false]
}

test "a total clashes with its part when they're 1 to 4 apart, either way round" {
  part = cell([0], [0], 40)
  for count in 30..=50 {
    total = cell([1, 0], [0], count)
    is_close = count is 36..=39 | 41..=44
    expect total.clashes_with(part, 5) == is_close and part.clashes_with(total, 5) == is_close
  }
}

test "one group has to cover the other in both districts and ages" {
  middle = cell([0, 1], [0, 1], 40)
  expect middle.clashes_with(cell([0, 1], [0, 1], 41), 5)
  expect middle.clashes_with(cell([0, 1], [0, 1, 2], 41), 5)
  expect middle.clashes_with(cell([1], [1], 39), 5)
  expect not middle.clashes_with(cell([1, 2], [0, 1], 41), 5)
  expect not middle.clashes_with(cell([0, 1, 2], [0], 41), 5)
  expect not middle.clashes_with(cell([2], [2], 41), 5)
}

test "dated counts clash only if one has all of the other's days" {
  (period, is_clash) = each(
    ("2025-01", true),
    ("2025-Q1", true),
    ("2025-W02;2025-01-31", true),
    ("2025-02", false),
    ("2025-W01", false),
    ("2025-01-02..2025-12", false),
    ("2024..2025-01-14;2025-01-16..2025", false),
  )

  (january, other) = (during("2025-01", cell([0], [0], 40)), during(period, cell([0], [0], 42)))
  expect january.clashes_with(other, 5) == is_clash and other.clashes_with(january, 5) == is_clash
}

test "the count with the wider group has to have the longer period too" {
  (wide, narrow) = (cell([0, 1], [0], 42), cell([0], [0], 40))
  expect during("2025-Q1", wide).clashes_with(during("2025-01", narrow), 5)
  expect not during("2025-01", wide).clashes_with(during("2025-Q1", narrow), 5)
}

test "an undated count is compared by its group alone, whichever is the wider" {
  (districts, is_clash) = each(([0, 1, 2], true), ([0, 0, 0], true), ([0, 2, 2], false))
  undated = cell([0, 1], [0], 40)
  dated = during("2025-01", cell(districts.map(district => Size(district)), [0], 42))
  expect undated.clashes_with(dated, 5) == is_clash and dated.clashes_with(undated, 5) == is_clash
}

test "the largest counts can be compared" {
  most = Int.max_value()
  expect cell([0], [0], most).clashes_with(cell([0], [0], most - 1), 5)
  expect not cell([0], [0], 0).clashes_with(cell([0], [0], most), most)
}

expect Group.of(Positions.of([]), Positions.of([0])) is none
expect Group.of(Positions.of([0]), Positions.of([])) is none
