type Small = Size where it < 12

test "one set has all of another just when a plain set would" (whole: [Small], part: [Small]) {
  (first, second) = (whole.map(each => Size(each)), part.map(each => Size(each)))
  expect Positions.of(first).has_all(Positions.of(second)) == Set.of(first).has_all(Set.of(second))
  expect Positions.of(first + second).has_all(Positions.of(second))
}

test "a set has each position once, in whatever order they were given" (given: [Small]) {
  positions = given.map(each => Size(each))
  distinct = Set.of(positions).keys().sorted()
  expect Positions.of(positions) == Positions.of(distinct)
  expect Positions.of(positions).list() == distinct
  expect Positions.of(positions).size() == distinct.size
}

type Start = Size where it < 20
type Extra = Size where it < 4

test "runs make the set of their positions, unless they have one twice" (given: [(Start, Extra)]) {
  runs = given.map(((start, extra)) => Run { first: start, last: start + extra })
  var positions = List<Size>()
  for run in runs {
    for position in run.first..=run.last { positions.push(position) }
  }

  expect Positions.of_runs(runs)
    == if Set.of(positions).size == positions.size { Positions.of(positions) } else { none }
}
