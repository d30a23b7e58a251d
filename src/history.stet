// Everything that a folder has released, read in order and with no release left out.
import ./disclosure { Cell }
import ./release_folder { Problem, Release, ReleaseFolder }
import ./seen { Place, Published, Seen }

// It covers the releases from 1 to `size`.
pub type History {
  pub readonly size: Size = 0,
  pub readonly seen: Seen,
  numbers_by_heading: Map<(Text, Text), List<Size>> = Map(),  // by analyst and title
}

pub fn History.read(folder: ReleaseFolder, latest: Size) -> History {
  claim if succeeds {
    result.size == latest and result.seen.threshold == folder.policy.threshold
  }

  claim if succeeds { History.read_next.calls.size == latest }

  var history = History { seen: Seen.new(folder.policy.threshold) }
  while history.size < latest { history.read_next(folder) }
  history
}

// Adds the next release, which has to exist.
pub fn History.read_next(edit self, folder: ReleaseFolder) {
  claim if succeeds {
    @size == old @size + 1 and @seen.threshold == old @seen.threshold
  }

  // Nothing that was seen is forgotten, and no count in the release is passed over.
  claim @seen.counts.size >= old @seen.counts.size
    and @seen.counts[..old @seen.counts.size] == old @seen.counts
  claim if succeeds {
    last ReleaseFolder.read_release(_, read_number) returned saved
      and read_number == @size
      and every index, row in saved.rows {
        if row.count is some(count) {
          any other in @seen.counts {
            other.place.release == @size and other.place.row == index and other.cell.count == count
          }
        }
      }
  }

  number = @size + 1
  release = folder.read_release(number)
  for index, row in release.rows {
    count = row.count else continue
    group = folder.policy.read_group(row.districts, row.ages) catch problem {
      fail Problem.damaged(folder.name_of_release(number), "{problem}")
    }

    @seen.add(Published {
      place: Place { release: number, row: index },
      cell: Cell { group, count },
    })
  }

  @numbers_by_heading.get_or_insert((release.analyst, release.title), []).push(number)
  @size = number
}

// Returns the numbers of the releases that have this one's analyst and title.
pub fn History.namesakes(self, release: Release) -> List<Size> {
  @numbers_by_heading.get((release.analyst, release.title)) else []
}
