// A set of districts or of age bands, by their positions in the policy, or a set of days. It's kept
// as runs of neighbors, so that "all", or a century, is as small and as quick to compare as one
// district or one day.

pub data Run { first: Size, last: Size }

pub type Positions { runs: List<Run> }
  claim are_apart(@runs)

// The runs are in order, with a gap between each and the next, so a set has only one form.
spec fn are_apart(runs: [Run]) -> Bool {
  every index, run in runs {
    run.first <= run.last and every lower in runs[..index] { lower.last + 1 < run.first }
  }
}

pub spec fn Run.has(self, position: Int) -> Bool { @first <= position <= @last }

pub fn Run.has_all(self, part: Run) -> Bool { @first <= part.first and part.last <= @last }

spec fn is_in(runs: [Run], position: Int) -> Bool {
  any run in runs { run.has(position) }
}

pub spec fn Positions.has(self, position: Int) -> Bool { is_in(@runs, position) }

pub fn Positions.of(positions: [Size]) -> Positions {
  claim every position: Size { result.has(position) == positions.has(position) }
  claim result.is_empty() == positions.is_empty()

  var runs = List<Run>()
  sorted = positions.sorted()
  for done, position in sorted {
    invariant are_apart(runs) and runs.is_empty() == (done == 0)
    invariant if done > 0 { runs[runs.size - 1].last == sorted[done - 1] }
    invariant every other: Size { is_in(runs, other) == sorted[..done].has(other) }

    if edit runs.last() is some(run) and position - run.last <= 1 {
      run.last = position
    } else {
      runs.push(Run { first: position, last: position })
    }
  }

  runs.shrink_to_fit()  // Two sets are kept for every count that was ever released.
  Positions { runs }
}

// Returns none if two of the runs overlap.
pub fn Positions.of_runs(given: [Run]) -> Positions? {
  require every run in given { run.first <= run.last }
  claim if result is some(positions) {
    positions.is_empty() == given.is_empty()
      and every position: Size { positions.has(position) == is_in(given, position) }
  }

  sorted = given.sorted_by(run => run.first)
  var runs = List<Run>()
  for done, run in sorted {
    invariant are_apart(runs) and runs.is_empty() == (done == 0)
    invariant every other: Size { is_in(runs, other) == is_in(sorted[..done], other) }

    if edit runs.last() is some(previous) and run.first <= previous.last + 1 {
      if run.first <= previous.last { return none }
      previous.last = run.last
    } else {
      runs.push(run)
    }
  }

  runs.shrink_to_fit()
  Positions { runs }
}

// The shortest run that has all of the positions.
pub fn Positions.ends(self) -> Run {
  require not @is_empty()
  claim @has(result.first) and @has(result.last)
  claim every position: Size {
    if @has(position) { result.has(position) }
  }

  Run { first: @runs[0].first, last: @runs[@runs.size - 1].last }
}

pub fn Positions.is_empty(self) -> Bool {
  claim result == not any position: Size { @has(position) }

  @runs.is_empty()
}

pub fn Positions.count(self) -> Int { @runs.sum(run => run.last - run.first + 1) }

pub fn Positions.list(self) -> List<Size> {
  claim every position: Size { result.has(position) == @has(position) }
  claim result.is_empty() == @is_empty()

  var positions = List<Size>()
  for run in @runs {
    for position in run.first..=run.last { positions.push(position) }
  }

  positions
}

pub fn Positions.has_all(self, part: Positions) -> Bool {
  claim result == every position: Size {
    if part.has(position) { @has(position) }
  }

  var at = 0
  for done, wanted in part.runs {
    // The runs that have been passed are too low for any that's still wanted.
    invariant every passed in @runs[..at] {
      every later in part.runs[done..] { passed.last < later.first }
    }

    while at < @runs.size and @runs[at].last < wanted.first { at += 1 }

    if at == @runs.size or wanted.first < @runs[at].first { return false }

    if @runs[at].last < wanted.last {
      // The position just after this run is in a gap.
      prove part.has(@runs[at].last + 1) and not @has(@runs[at].last + 1)
      return false
    }
  }

  true
}
