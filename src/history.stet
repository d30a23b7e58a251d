// Everything that a folder has released, read in order and with no release left out.
import ./disclosure { Cell }
import ./periods { Period }
import ./policy { Policy }
import ./release_folder { Problem, Release, ReleaseFolder, is_policy_for }
import ./search { Place, Published }
import ./seen { Seen }
import ./tables { Row, cell_in }

// A release's analyst, its title, its first row's period and its number of rows. Tables often share
// a title, and the last two save reading each of them again to see whether it's being repeated.
type RepeatKey = (Text, Text, Text?, Size)

// It covers the releases from 1 to `size`.
pub type History {
  pub readonly size: Size = 0,
  pub readonly seen: Seen,
  numbers_by_key: Map<RepeatKey, List<Size>> = Map(),
  pub readonly policy_versions: List<Size> = [],  // the one that each release was made with
  pub readonly last_policy: Policy,  // kept since the next release most likely has the same one
  pub readonly releases: ProofOnly<List<Release>> = proof_only([]),
  pub readonly policies: ProofOnly<List<Policy>> = proof_only([]),  // each release's own
}
  claim @releases.size == @size and @policies.size == @size and @policy_versions.size == @size
  claim every index, release in @releases { @policy_versions[index] == release.policy_version() }

  // Every count in those releases is seen, with the group and the period that its row named when it
  // was released.
  claim every index, release in @releases {
    has_rows(@seen.counts, index + 1, release.rows, @policies[index])
  }

  // Nothing else is, so no blank is forced by a count that was never published.
  claim every other in @seen.counts {
    1 <= other.place.release <= @releases.size
      and is_row(other, @releases[other.place.release - 1].rows, @policies[other.place.release - 1])
  }

  // Each release is listed under its own key, and under no others.
  claim every key, numbers in @numbers_by_key {
    every number in numbers {
      1 <= number <= @releases.size and key_of(@releases[number - 1]) == key
    }
  }

  claim every index, release in @releases {
    @numbers_by_key.get(key_of(release)) is some(numbers)
      and any number in numbers { number == index + 1 }
  }

pub spec fn heading_of(release: Release) -> (Text, Text) { (release.analyst, release.title) }

fn key_of(release: Release) -> RepeatKey {
  (release.analyst, release.title, release.rows.first()?.period, release.rows.size)
}

spec fn has_rows(counts: [Published], number: Int, rows: [Row], folder_policy: Policy) -> Bool {
  every index, row in rows {
    if row.count is not none {
      any other in counts {
        other.place.release == number
          and other.place.row == index
          and cell_in(row, folder_policy) == other.cell
      }
    }
  }
}

spec fn is_row(published: Published, rows: [Row], folder_policy: Policy) -> Bool {
  published.place.row < rows.size
    and cell_in(rows[published.place.row], folder_policy) == published.cell
}

// Each of these is what reading the release with its number gave.
pub spec fn were_read(releases: [Release]) -> Bool {
  every number in 1..releases.size + 1 {
    any ReleaseFolder.read_release(_, read_number) returned saved {
      read_number == number and saved == releases[number - 1]
    }
  }
}

// Each release was read by the folder's policy for just the districts that it was made with.
pub spec fn History.has_own_policies(self) -> Bool {
  is_policy_for(@last_policy.version, @last_policy) and every index, release in @releases {
    is_policy_for(release.policy_version(), @policies[index])
  }
}

// It has the earlier history's releases, and the rest have been read since, each by its own policy.
pub spec fn History.builds_on(self, earlier: History) -> Bool {
  earlier.size <= @size
    and @releases[..earlier.size] == earlier.releases
    and identical(@policies[..earlier.size], earlier.policies)
    and is_kept_or_read(@last_policy, earlier)
    and (every number in earlier.size + 1..@size + 1 {
      any ReleaseFolder.read_release(_, read_number) returned saved {
        read_number == number and saved == @releases[number - 1]
      }
    })
    and every index in earlier.size..@size {
      @policies[index].version == @releases[index].policy_version()
        and is_kept_or_read(@policies[index], earlier)
    }
}

spec fn is_kept_or_read(given: Policy, earlier: History) -> Bool {
  identical(given, earlier.last_policy) or is_policy_for(given.version, given)
}

pub fn History.read(folder: ReleaseFolder, current: Policy, latest: Size) -> History {
  claim if succeeds {
    result.size == latest and result.seen.threshold == current.threshold
  }

  claim if succeeds { were_read(result.releases) and result.has_own_policies() }

  var history = History {
    seen: Seen.new(current.threshold, current.district_count()),
    last_policy: folder.read_policy(0),
  }

  while history.size < latest {
    // The releases so far came from the folder, and each was read by its own policy.
    invariant were_read(history.releases) and history.has_own_policies()

    history.read_next(folder)
  }

  history
}

// Adds the next release, which has to exist.
pub fn History.read_next(edit self, folder: ReleaseFolder) {
  claim @seen.threshold == old @seen.threshold
  claim if fails { identical(@seen, old @seen) }
  claim if succeeds {
    identical(@policies, old @policies + [@last_policy])
      and @last_policy.version == @releases[@size - 1].policy_version()
      and (identical(@last_policy, old @last_policy)
        or is_policy_for(@last_policy.version, @last_policy))
  }

  claim if succeeds {
    last ReleaseFolder.read_release(_, read_number) returned saved
      and read_number == @size
      and @releases == old @releases + [saved]
  }

  // Nothing that was seen is forgotten.
  claim @seen.counts.size >= old @seen.counts.size
    and @seen.counts[..old @seen.counts.size] == old @seen.counts

  number = @size + 1
  release = folder.read_release(number)

  // Its "all" leaves out any district that was added later. And one that overtakes a table may name
  // a district that the table's own policy doesn't have.
  if release.policy_version() != @last_policy.version {
    @last_policy = folder.read_policy(release.policy_version())
  }

  counts = published_in(release.rows, number, @last_policy) catch problem {
    fail Problem.damaged(folder.name_of_release(number), "{problem}")
  }

  spec added = counts
  for done, published in take counts {
    invariant @seen.counts == old @seen.counts + added[..done]

    @seen.add(published)
  }

  @releases = proof_only(@releases + [release])
  @policies = proof_only(@policies + [@last_policy])
  @numbers_by_key.get_or_insert(key_of(release), []).push(number)
  @policy_versions.push(release.policy_version())
  @size = number
}

fn published_in(rows: [Row], number: Size, folder_policy: Policy) -> List<Published> {
  claim if succeeds { has_rows(result, number, rows, folder_policy) }
  claim if succeeds {
    every other in result {
      other.place.release == number and is_row(other, rows, folder_policy)
    }
  }

  var counts = List<Published>(), typed: Text? = none, period: Period? = none
  for index, row in rows {
    invariant periods.read_optional(typed) returns known and known == period

    count = row.count else continue

    // A table's rows often share a period, which may have many parts.
    if row.period != typed {
      (typed, period) = (row.period, periods.read_optional(row.period))
    }

    counts.push(Published {
      place: Place { release: number, row: index },
      cell: Cell { group: folder_policy.read_group(row.districts, row.ages), period, count },
    })
  }

  counts
}

// Returns the numbers, in order, of the releases that have this one's analyst and title, and may
// have its labels.
pub fn History.namesakes(self, release: Release) -> List<Size> {
  claim every number in result {
    1 <= number <= @size and heading_of(@releases[number - 1]) == heading_of(release)
  }

  claim every index, earlier in @releases {
    if heading_of(earlier) == heading_of(release)
        and have_same_periods(earlier.rows, release.rows) {
      any number in result { number == index + 1 }
    }
  }

  @numbers_by_key.get(key_of(release)) else []
}

spec fn have_same_periods(a: [Row], b: [Row]) -> Bool {
  a.size == b.size and every index, row in a { row.period == b[index].period }
}
