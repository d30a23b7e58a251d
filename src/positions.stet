// A set of districts or of age bands, by their positions in the policy, or a set of days. It's kept
// as runs of neighbors, so that "all", or a century, is as small and as quick to compare as one
// district or one day.

pub data Run { first: Size, last: Size }

pub type Positions { runs: List<Run> }
  claim are_apart(@runs)

// The runs are in order, with a gap between each and the next, so a set has only one form.
spec fn are_apart(runs: [Run]) -> Bool {
  every index, run in runs {
    run.first <= run.last and every lower in runs[..index] { lower.last + 1 < run.first }
  }
}

pub spec fn Run.has(self, position: Int) -> Bool { @first <= position <= @last }

pub fn Run.has_all(self, part: Run) -> Bool { @first <= part.first and part.last <= @last }

spec fn is_in(runs: [Run], position: Int) -> Bool {
  any run in runs { run.has(position) }
}

pub spec fn Positions.has(self, position: Int) -> Bool { is_in(@runs, position) }

pub fn Positions.of(positions: [Size]) -> Positions {
  claim every position: Size { result.has(position) == positions.has(position) }
  claim result.is_empty() == positions.is_empty()

  var runs = List<Run>()
  sorted = positions.sorted()
  for done, position in sorted {
    invariant are_apart(runs) and runs.is_empty() == (done == 0)
    invariant if done > 0 { runs[runs.size - 1].last == sorted[done - 1] }
    invariant every other: Size { is_in(runs, other) == sorted[..done].has(other) }

    if edit runs.last() is some(run) and position - run.last <= 1 {
      run.last = position
    } else {
      runs.push(Run { first: position, last: position })
    }
  }

  runs.shrink_to_fit()  // Two sets are kept for every count that was ever released.
  Positions { runs }
}

// Every position from 0 up to `end`, which is left out.
pub fn Positions.below(end: Size) -> Positions {
  claim every position: Size { result.has(position) == (position < end) }

  Positions { runs: if end == 0 { [] } else { [Run { first: 0, last: end - 1 }] } }
}

// Returns none if two of the runs overlap.
pub fn Positions.of_runs(given: [Run]) -> Positions? {
  require every run in given { run.first <= run.last }
  claim if result is some(positions) {
    positions.is_empty() == given.is_empty()
      and every position: Size { positions.has(position) == is_in(given, position) }
  }

  sorted = given.sorted_by(run => run.first)
  var runs = List<Run>()
  for done, run in sorted {
    invariant are_apart(runs) and runs.is_empty() == (done == 0)
    invariant every other: Size { is_in(runs, other) == is_in(sorted[..done], other) }

    if edit runs.last() is some(previous) and run.first <= previous.last + 1 {
      if run.first <= previous.last { return none }
      previous.last = run.last
    } else {
      runs.push(run)
    }
  }

  runs.shrink_to_fit()
  Positions { runs }
}

// The shortest run that has all of the positions.
pub fn Positions.ends(self) -> Run {
  require not @is_empty()
  claim @has(result.first) and @has(result.last)
  claim every position: Size {
    if @has(position) { result.has(position) }
  }

  Run { first: @runs[0].first, last: @runs[@runs.size - 1].last }
}

pub fn Positions.is_empty(self) -> Bool {
  claim result == not any position: Size { @has(position) }

  @runs.is_empty()
}

pub fn Positions.size(self) -> Int {
  claim result == @size_for_claims()

  @runs.sum(run => run.last - run.first + 1)
}

// A position is a Size, which is far below this. Counting the positions below a bound, and not the
// runs' lengths, lets a proof compare two sets one position at a time.
const past_every_position = 1 << 62

pub spec fn Positions.size_for_claims(self) -> Int { size_below(@runs, past_every_position) }

spec fn size_below(runs: [Run], end: Int) -> Int {
  runs.sum(run => max(min(run.last + 1, end) - run.first, 0))
}

pub proof fn part_is_no_larger(part: Positions, whole: Positions) {
  claim if every position: Size {
    if part.has(position) { whole.has(position) }
  } {
    part.size_for_claims() <= whole.size_for_claims()
  }

  if every position: Size {
    if part.has(position) { whole.has(position) }
  } {
    no_larger_below(part, whole, past_every_position)
  }
}

proof fn no_larger_below(part: Positions, whole: Positions, end: Int) {
  require end >= 0
  require every position: Size {
    if part.has(position) { whole.has(position) }
  }

  claim size_below(part.runs, end) <= size_below(whole.runs, end)

  if end > 0 {
    no_larger_below(part, whole, end - 1)

    // The part gains the position `end - 1` if it has it.
    one_more(part.runs, end - 1)

    // So does the whole, which has that position if the part does.
    one_more(whole.runs, end - 1)
  }
}

proof fn one_more(runs: [Run], end: Int) {
  require are_apart(runs)
  claim size_below(runs, end + 1) == size_below(runs, end) + if is_in(runs, end) { 1 } else { 0 }

  if runs.size > 0 { one_more(runs[..runs.size - 1], end) }
}

pub fn Positions.list(self) -> List<Size> {
  claim every position: Size { result.has(position) == @has(position) }
  claim result.is_empty() == @is_empty()

  var positions = List<Size>()
  for run in @runs {
    for position in run.first..=run.last { positions.push(position) }
  }

  positions
}

pub fn Positions.has_all(self, part: Positions) -> Bool {
  claim result == every position: Size {
    if part.has(position) { @has(position) }
  }

  var at = 0
  for done, wanted in part.runs {
    // The runs that have been passed are too low for any that's still wanted.
    invariant every passed in @runs[..at] {
      every later in part.runs[done..] { passed.last < later.first }
    }

    while at < @runs.size and @runs[at].last < wanted.first { at += 1 }

    if at == @runs.size or wanted.first < @runs[at].first { return false }

    if @runs[at].last < wanted.last {
      // The position just after this run is in a gap.
      prove part.has(@runs[at].last + 1) and not @has(@runs[at].last + 1)
      return false
    }
  }

  true
}
