// Counts pooled by their age bands and by the ends of their periods, whatever their districts. A
// row for all districts can then pass over thousands of districts' counts at a time.
import ./disclosure { Cell, Count, Threshold, leaks }
import ./positions { Positions, Run }
import ./seen { Published }

// `position` is in a list of published counts. The size is kept here, to save looking up the cell.
data Entry { position: Size, count: Count }

data Pool {
  dated: Map<Run, List<Entry>> = Map(),    // by the ends of the period
  undated: Map<Int, List<Entry>> = Map(),  // by the count over the threshold
}

pub type Pools {
  pub readonly threshold: Threshold,
  by_bands: Map<Positions, Pool> = Map(),
  pub readonly end: ProofOnly<Int> = proof_only(0),  // is past every position
}
  claim every _, pool in @by_bands {
    (every _, entries in pool.dated { are_in_order(entries, @end) })
      and every _, entries in pool.undated { are_in_order(entries, @end) }
  }

spec fn are_in_order(entries: [Entry], end: Int) -> Bool {
  every at, entry in entries {
    entry.position < end and every earlier in entries[..at] { earlier.position < entry.position }
  }
}

pub fn Pools.new(threshold: Threshold) -> Pools {
  claim result.threshold == threshold and result.end == 0

  Pools { threshold }
}

pub spec fn Pools.has(self, cell: Cell, position: Int) -> Bool {
  @by_bands.get(cell.group.bands) is some(pool)
    and if cell.period is some(period) {
      pool.dated.get(period.days.ends()) is some(entries) and lists(entries, cell, position)
    } else {
      pool.undated.get(cell.count / @threshold) is some(entries) and lists(entries, cell, position)
    }
}

spec fn lists(entries: [Entry], cell: Cell, position: Int) -> Bool {
  any entry in entries { entry.position == position and entry.count == cell.count }
}

pub fn Pools.add(edit self, cell: Cell, position: Size) {
  proved require position >= @end
  claim @threshold == old @threshold and @end == position + 1 and @has(cell, position)
  claim every other: Cell {
    every at: Int {
      if (old self).has(other, at) { @has(other, at) }
    }
  }

  entry = Entry { position, count: cell.count }
  edit pool = @by_bands.get_or_insert_by(cell.group.bands, () => Pool {})
  if cell.period is some(period) {
    pool.dated.get_or_insert(period.days.ends(), []).push(entry)
  } else {
    pool.undated.get_or_insert(cell.count / @threshold, []).push(entry)
  }

  @end = proof_only(position + 1)
}

// Returns the position of a clash, or `counts.size`. No pooled count that the cell covers has an
// earlier one.
pub fn Pools.search_parts(self, counts: [Published], cell: Cell) -> Size {
  claim result <= counts.size
  claim if result < counts.size { leaks(cell, counts[result].cell, @threshold) }
  claim every position, other in counts {
    if @has(other.cell, position) and is_close_part(other.cell, cell, @threshold) {
      result <= position
    }
  }

  var earliest = counts.size
  for bands, pool in @by_bands {
    invariant every position, other in counts {
      if @has(other.cell, position)
          and is_close_part(other.cell, cell, @threshold)
          and not _rest.has(other.cell.group.bands) {
        earliest <= position
      }
    }

    if cell.group.bands.has_all(bands) {
      earliest = @search_undated(pool, counts, cell, @search_dated(pool, counts, cell, earliest))
    }
  }

  earliest
}

pub spec fn is_close_part(part: Cell, whole: Cell, threshold: Int) -> Bool {
  disclosure.covers(whole.group, part.group)
    and disclosure.may_span(whole.period, part.period)
    and leaks(whole, part, threshold)
}

// Like `search_entries`, for the counts whose periods may be within the cell's.
fn Pools.search_dated(self, pool: Pool, counts: [Published], cell: Cell, limit: Size) -> Size {
  proved require every _, entries in pool.dated { are_in_order(entries, @end) }
  claim is_limit_or_clash(result, limit, counts, cell, @threshold)
  claim every position, other in counts {
    if other.cell.period is some(period)
        and pool.dated.get(period.days.ends()) is some(entries)
        and lists(entries, other.cell, position)
        and is_close_part(other.cell, cell, @threshold) {
      result <= position
    }
  }

  var earliest = limit
  days = cell.period.map(period => period.days.ends())
  for ends, entries in pool.dated {
    invariant every position, other in counts {
      if other.cell.period is some(period)
          and not _rest.has(period.days.ends())
          and pool.dated.get(period.days.ends()) is some(passed)
          and lists(passed, other.cell, position)
          and is_close_part(other.cell, cell, @threshold) {
        earliest <= position
      }
    }

    if days is some(own) and not own.has_all(ends) { continue }
    earliest = @search_entries(entries, counts, cell, earliest)
  }

  earliest
}

// Counts that are less than a threshold apart are in the same bucket, or in neighboring ones.
fn Pools.search_undated(self, pool: Pool, counts: [Published], cell: Cell, limit: Size) -> Size {
  proved require every _, entries in pool.undated { are_in_order(entries, @end) }
  claim is_limit_or_clash(result, limit, counts, cell, @threshold)
  claim every position, other in counts {
    if pool.undated.get(other.cell.count / @threshold) is some(entries)
        and lists(entries, other.cell, position)
        and leaks(cell, other.cell, @threshold) {
      result <= position
    }
  }

  var earliest = limit
  bucket = cell.count / @threshold
  for near in [bucket - 1, bucket, bucket + 1] {
    entries = pool.undated.get(near) else continue
    earliest = @search_entries(entries, counts, cell, earliest)
  }

  earliest
}

spec fn is_limit_or_clash(
  found: Int,
  limit: Int,
  counts: [Published],
  cell: Cell,
  threshold: Int,
) -> Bool {
  found == limit
    or (0 <= found < limit and found < counts.size and leaks(cell, counts[found].cell, threshold))
}

// Returns the position of the earliest clash among these, or `limit` if that's earlier.
fn Pools.search_entries(
  self,
  entries: [Entry],
  counts: [Published],
  cell: Cell,
  limit: Size,
) -> Size {
  proved require are_in_order(entries, @end)
  claim is_limit_or_clash(result, limit, counts, cell, @threshold)
  claim every position, other in counts {
    if lists(entries, other.cell, position) and leaks(cell, other.cell, @threshold) {
      result <= position
    }
  }

  for entry in entries {
    if entry.position >= limit { break }

    gap = (entry.count - cell.count).abs()
    if (gap != 0) & (gap < @threshold)
        and cell.clashes_with(counts[entry.position].cell, @threshold) {
      return entry.position
    }
  }

  limit
}
