// The pair rule, which is what this program is for. It's stated here for rows as they're saved, and
// main.stet claims it of every release. disclosure.stet says when two counts leak.
import ./disclosure { Cell, is_tiny, leaks }
import ./policy { Policy }
import ./release_folder { Release, ReleaseFolder }
import ./tables { Row, cell_in }

// Its rows are safe by themselves, and beside what was read for every lower number. Each release's
// labels are taken by the policy that its own file calls for.
pub spec fn may_be_saved(offer: Release, number: Int, own: Policy) -> Bool {
  number >= 1
    and offer.policy_version() == own.version
    and is_safe_alone(offer.rows, own)
    and every lower in 1..number {
      any ReleaseFolder.read_release(_, read_number) returned earlier {
        read_number == lower
          and any ReleaseFolder.read_policy(_, _) returned theirs {
            theirs.version == earlier.policy_version()
              and is_safe_beside(offer.rows, own, earlier.rows, theirs)
          }
      }
    }
}

// No count in these rows is tiny, or leaks with another of them. This is about the rows as they're
// saved, so each count's group and period are those that a reader would take from its labels.
pub spec fn is_safe_alone(rows: [Row], folder_policy: Policy) -> Bool {
  every index, row in rows {
    if row.count is not none {
      cell_in(row, folder_policy) is some(cell)
        and not is_tiny(cell.count, folder_policy.threshold)
        and is_clear_of(cell, rows[..index], folder_policy, folder_policy.threshold)
    }
  }
}

// No count in these rows leaks with one in the earlier rows.
pub spec fn is_safe_beside(rows: [Row], own: Policy, earlier: [Row], theirs: Policy) -> Bool {
  every row in rows {
    if row.count is not none {
      cell_in(row, own) is some(cell) and is_clear_of(cell, earlier, theirs, own.threshold)
    }
  }
}

spec fn is_clear_of(cell: Cell, rows: [Row], folder_policy: Policy, threshold: Int) -> Bool {
  every row in rows {
    if row.count is not none {
      cell_in(row, folder_policy) is some(other) and not leaks(cell, other, threshold)
    }
  }
}
