// A table's verdicts, kept up to date while other releases get there first. It's only screened
// again for a newcomer that could change its blanks.
import ./disclosure { Cell }
import ./screening { Verdict, have_same_blanks, is_seen, is_settled, screen }
import ./seen { Seen }
import ./tables { Row, Table, is_copy_of }

pub type Draft {
  pub readonly verdicts: List<Verdict>,
  pub readonly overtaken_by: List<Size> = [],
  // for each additional blank's row, the release that forced it
  pub readonly forced_by: Map<Size, Size> = Map(),
  first_verdicts: ProofOnly<List<Verdict>>,
  seen: ProofOnly<Seen>,
  kept: Seen? = none,  // its published cells, from the first lost race on
  has_old_reasons: Bool = false,
}
  // A release is only named for a blank that's there, and only if it got there first.
  claim every row, newcomer in @forced_by {
    row < @verdicts.size and @verdicts[row] is not :publish and @overtaken_by.has(newcomer)
  }

  // One is named for every blank that the first screening didn't have.
  claim @first_verdicts.size == @verdicts.size and every row, verdict in @verdicts {
    if @first_verdicts[row] is :publish and verdict is not :publish { @forced_by.has(row) }
  }

pub fn Draft.new(seen: Seen, cells: [Cell]) -> Draft {
  claim result.is_for(seen, cells) and result.verdicts == screen(seen, cells)

  verdicts = screen(seen, cells)
  Draft { first_verdicts: proof_only(verdicts), seen: proof_only(seen), verdicts }
}

// Its blanks are right for what's been seen. Its reasons are true, but may be out of date.
pub spec fn Draft.is_for(self, seen: Seen, cells: [Cell]) -> Bool {
  identical(@seen, seen)
    and is_settled(seen, cells, @verdicts)
    and (@has_old_reasons or @verdicts == screen(seen, cells))
    and if @kept is some(kept) {
      kept.threshold == seen.threshold and is_seen(cells, @verdicts, kept)
    }
}

// These are the table's rows, with just its blanks.
pub spec fn Draft.has_blanks_of(self, rows: [Row], table: Table) -> Bool {
  is_copy_of(rows, table)
    and rows.size == @verdicts.size
    and every index, row in rows { (row.count is not none) == (@verdicts[index] is :publish) }
}

// Takes account of a release that got there first, whose counts are those from `known` on. Returns
// true if it changed the blanks.
pub fn Draft.take_in(edit self, seen: Seen, known: Size, cells: [Cell], newcomer: Size) -> Bool {
  proved require @is_for(@seen, cells) and seen.threshold == @seen.threshold
  proved require known <= seen.counts.size and seen.counts[..known] == @seen.counts
  claim @is_for(seen, cells) and @overtaken_by == old @overtaken_by + [newcomer]
  claim result == not have_same_blanks(@verdicts, old @verdicts)

  @seen = proof_only(seen)
  if @kept is some(kept)
      and seen.counts[known..].all(other => kept.find_clash(other.cell) is none) {
    @overtaken_by.push(newcomer)
    @has_old_reasons = true
    return false
  }

  @kept = none  // So that two aren't in memory at once.
  (verdicts, now_kept) = screening.screen_and_keep(seen, cells)
  is_changed = verdicts.map(each => each is :publish) != @verdicts.map(each => each is :publish)
  @revise(verdicts, newcomer)
  (@kept, @has_old_reasons) = (now_kept, false)
  is_changed
}

// A newcomer that forced no blank may still be too close to a row that had one already, and a
// release is named ahead of a row of the same table.
pub fn Draft.update_reasons(edit self, seen: Seen, cells: [Cell]) {
  proved require @is_for(seen, cells)
  claim @verdicts == screen(seen, cells) and have_same_blanks(@verdicts, old @verdicts)

  @kept = none
  if not @has_old_reasons { return }

  verdicts = screen(seen, cells)
  proof screening.blanks_are_unique(seen, cells, verdicts, @verdicts, cells.size)
  (@verdicts, @has_old_reasons) = (verdicts, false)
}

// A newcomer can also free a row, by blanking the row that it was too close to. If the freed row
// then blanks a third, the newcomer has forced that blank too.
fn Draft.revise(edit self, take verdicts: List<Verdict>, newcomer: Size) {
  proved require verdicts.size == @verdicts.size
  claim @verdicts == old verdicts and @overtaken_by == old @overtaken_by + [newcomer]

  // A blank is put down to the release that turned it from a count into a blank.
  claim every row, verdict in @verdicts {
    if verdict is not :publish {
      if (old @verdicts)[row] is :publish {
        @forced_by.get(row) == newcomer
      } else {
        @forced_by.get(row) == (old @forced_by).get(row)
      }
    }
  }

  for row, verdict in verdicts {
    invariant every other in 0..verdicts.size {
      @forced_by.get(other)
        == if other < row and verdicts[other] is :publish {
          none
        } else if other < row and @verdicts[other] is :publish {
          newcomer
        } else {
          (old @forced_by).get(other)
        }
    }

    if verdict is :publish {
      _ = @forced_by.swap_remove(row)
    } else if @verdicts[row] is :publish {
      @forced_by[row] = newcomer
    }
  }

  @verdicts = verdicts
  @overtaken_by.push(newcomer)
}
