// Notices a table that has been released before, so that a command is safe to run again after a
// crash. A table gets the same blanks the second time: each later release has kept clear of the
// counts that it published, and whatever forced its blanks is still seen.
import ./history { History, heading_of }
import ./policy
import ./release_folder { Release, ReleaseFolder }
import ./tables { Row, Table, is_copy_of }

// The table would repeat this release, but "all" doesn't mean what it did then. Nobody can tell
// which is meant now. The wider one could free a blank, and the narrower one would leave a count
// for the wider one unprotected.
pub type UnclearAll { release: Size }

pub UnclearAll is Shown {
  fn text(self) -> LogLine {
    "this table matches release {@release}, whose \"all\" meant other districts. {advice}"
  }
}

const advice: LogLine =
  "Write out the districts, or change the title if the counts include the added ones"

// Releasing this table under this heading could have made the earlier release, but "all" would now
// mean other districts.
pub spec fn has_other_all(
  earlier: Release,
  heading: (Text, Text),
  table: Table,
  version: Size,
) -> Bool {
  says_all(table)
    and earlier.policy_version() != version
    and heading_of(earlier) == heading
    and is_copy_of(earlier.rows, table)
}

spec fn says_all(table: Table) -> Bool {
  any label in table.labels { policy.means_everyone(label.districts) }
}

// Returns the earliest current release that's the same as the offer. But it fails if any release,
// withdrawn or not, matches the table with another "all", and then names the earliest of those.
pub fn find_repeat(
  folder: ReleaseFolder,
  history: History,
  withdrawn: Set<Size>,
  table: Table,
  offer: Release,
) -> Size? {
  proved require is_copy_of(offer.rows, table)

  claim if fails UnclearAll { release: number } {
    last ReleaseFolder.read_release(_, read_number) returned earlier
      and read_number == number
      and says_all(table)
      and 1 <= number <= history.size
      and history.releases[number - 1].policy_version() != offer.policy_version()
      and heading_of(history.releases[number - 1]) == heading_of(offer)
      and is_copy_of(earlier.rows, table)
  }

  claim if succeeds and result is some(number) { is_repeated(number, history, withdrawn, offer) }

  // It misses neither kind of copy.
  claim if succeeds {
    every index, earlier in history.releases {
      if has_other_all(earlier, heading_of(offer), table, offer.policy_version()) {
        is_other_table(index + 1, table)
      }
    }
  }

  claim if succeeds and result is none {
    every index, namesake in history.releases {
      if heading_of(namesake) == heading_of(offer) and not withdrawn.has(index + 1) {
        namesake.rows != offer.rows or has_other_rows(index + 1, offer.rows)
      }
    }
  }

  uses_all = table.labels.any(label => policy.means_everyone(label.districts))
  namesakes = history.namesakes(offer)
  var repeat: Size? = none
  for done, number in namesakes {
    invariant every tried in namesakes[..done] {
      if uses_all and history.policy_versions[tried - 1] != offer.policy_version() {
        is_other_table(tried, table)
      }
    }

    invariant if repeat is some(found) {
      is_repeated(found, history, withdrawn, offer)
    } else {
      every tried in namesakes[..done] { withdrawn.has(tried) or has_other_rows(tried, offer.rows) }
    }

    if uses_all and history.policy_versions[number - 1] != offer.policy_version() {
      if table.could_make(folder.read_release(number).rows) { fail UnclearAll { release: number } }
    } else if repeat is none and not withdrawn.has(number) {
      if folder.read_release(number).rows == offer.rows { repeat = number }
    }
  }

  repeat
}

// The release with this number is current, and has the offer's heading and rows.
spec fn is_repeated(number: Int, history: History, withdrawn: Set<Size>, offer: Release) -> Bool {
  1 <= number <= history.size
    and heading_of(history.releases[number - 1]) == heading_of(offer)
    and not withdrawn.has(number)
    and any ReleaseFolder.read_release(_, read_number) returned earlier {
      read_number == number and earlier.rows == offer.rows
    }
}

spec fn is_other_table(number: Int, table: Table) -> Bool {
  any ReleaseFolder.read_release(_, read_number) returned earlier {
    read_number == number and not is_copy_of(earlier.rows, table)
  }
}

spec fn has_other_rows(number: Int, rows: [Row]) -> Bool {
  any ReleaseFolder.read_release(_, read_number) returned earlier {
    read_number == number and earlier.rows != rows
  }
}
