// Decides which cells of a table can be published beside everything that's been seen.
import ./disclosure { Cell, is_tiny, leaks }
import ./search { Place, Published }
import ./seen { Seen }

pub type Verdict =
  | publish
  | too_small
  | near_release(Place)
  | near_row(Size)  // the index of an earlier row of the same table

// No count that these verdicts publish is tiny, or leaks with another, old or new.
pub spec fn is_safe(seen: Seen, cells: [Cell], verdicts: [Verdict]) -> Bool {
  verdicts.size == cells.size and every row in 0..cells.size {
    if verdicts[row] is :publish {
      not is_tiny(cells[row].count, seen.threshold)
        and (every other in seen.counts { not leaks(cells[row], other.cell, seen.threshold) })
        and (every above in 0..row {
          if verdicts[above] is :publish { not leaks(cells[row], cells[above], seen.threshold) }
        })
    }
  }
}

// The reason that's given for this row's blank is true, so publishing it would have been unsafe.
spec fn is_justified(seen: Seen, cells: [Cell], verdicts: [Verdict], row: Int) -> Bool {
  0 <= row < cells.size and row < verdicts.size and match verdicts[row] {
    :publish => true
    :too_small => is_tiny(cells[row].count, seen.threshold)
    :near_release(place) => any other in seen.counts {
      other.place == place and leaks(cells[row], other.cell, seen.threshold)
    }
    :near_row(above) => above < row
      and verdicts[above] is :publish
      and leaks(cells[row], cells[above], seen.threshold)
  }
}

// Every cell that these verdicts publish is in `seen`.
pub spec fn is_seen(cells: [Cell], verdicts: [Verdict], seen: Seen) -> Bool {
  verdicts.size == cells.size and every row, cell in cells {
    if verdicts[row] is :publish {
      any same in seen.counts { same.cell == cell }
    }
  }
}

// Returns a verdict for each cell. Of two cells that clash with each other, the earlier is kept.
pub fn screen(seen: Seen, cells: [Cell]) -> List<Verdict> {
  claim is_safe(seen, cells, result)
  claim every row in 0..cells.size { is_justified(seen, cells, result, row) }

  screen_and_keep(seen, cells).0
}

// Also returns the cells that are published, ready to be searched.
pub fn screen_and_keep(seen: Seen, cells: [Cell]) -> (List<Verdict>, Seen) {
  claim is_settled(seen, cells, result.0)
  claim result.1.threshold == seen.threshold and is_seen(cells, result.0, result.1)

  var verdicts = List<Verdict>(), kept = Seen.new(seen.threshold, seen.district_count)
  for row, cell in cells {
    // The rows so far are safe, and `kept` has just those of them that are published.
    invariant is_safe(seen, cells[..row], verdicts)
    invariant every other in kept.counts {
      other.place.row < row
        and verdicts[other.place.row] is :publish
        and other.cell == cells[other.place.row]
    }

    invariant every above in 0..row {
      if verdicts[above] is :publish {
        any other in kept.counts { other.cell == cells[above] }
      }
    }

    verdict: Verdict = if cell.is_small(seen.threshold) {
      :too_small
    } else if seen.find_clash(cell) is some(place) {
      :near_release(place)
    } else if kept.find_clash(cell) is some(place) {
      :near_row(place.row)
    } else {
      :publish
    }

    // This table has no number yet, and only the row is read back.
    if verdict is :publish {
      kept.add(Published { place: Place { release: 0, row }, cell })
    }

    verdicts.push(verdict)
  }

  (verdicts, kept)
}

// These verdicts are safe, and each blank has a true reason, if not the one that `screen` would
// give.
pub spec fn is_settled(seen: Seen, cells: [Cell], verdicts: [Verdict]) -> Bool {
  is_safe(seen, cells, verdicts)
    and every row in 0..cells.size { is_justified(seen, cells, verdicts, row) }
}

pub spec fn have_same_blanks(a: [Verdict], b: [Verdict]) -> Bool {
  a.size == b.size and every row in 0..a.size { (a[row] is :publish) == (b[row] is :publish) }
}

// There's only one way to blank a table, though a blank may have several true reasons.
pub proof fn blanks_are_unique(seen: Seen, cells: [Cell], a: [Verdict], b: [Verdict], rows: Int) {
  require is_settled(seen, cells, a) and is_settled(seen, cells, b) and 0 <= rows <= cells.size
  claim every row in 0..rows { (a[row] is :publish) == (b[row] is :publish) }

  if rows > 0 { blanks_are_unique(seen, cells, a, b, rows - 1) }
}

// A table that's screened again, once its published counts are seen, keeps all of its blanks,
// whatever else has been released since.
pub proof fn blanks_stay_blank(before: Seen, after: Seen, cells: [Cell]) {
  require after.threshold == before.threshold
  require every other in before.counts {
    any same in after.counts { same.cell == other.cell }
  }

  claim if screen(before, cells) returns first
      and screen(after, cells) returns second
      and is_seen(cells, first, after) {
    every row in 0..cells.size {
      if first[row] is not :publish { second[row] is not :publish }
    }
  }
}
