// Counts pooled by their age bands and by the ends of their periods, whatever their districts. A
// row for all districts can then pass over thousands of districts' counts at a time.
import ./disclosure { Cell, Threshold, covers, may_span }
import ./positions { Positions, Run }
import ./search { Entry, Search, are_in_order, bucket_of }

// The entries of one list share their periods' ends or have none, so they need no further detail.
type Entries = List<Entry<()>>

data Pool {
  dated: Map<Run, Entries> = Map(),    // by the ends of the period
  undated: Map<Int, Entries> = Map(),  // by bucket
}

pub type Pools {
  pub readonly threshold: Threshold,
  by_bands: Map<Positions, Pool> = Map(),
  pub readonly end: ProofOnly<Int> = proof_only(0),  // is past every position
}
  claim every _, pool in @by_bands { pool.is_in_order(@end) }

spec fn Pool.is_in_order(self, end: Int) -> Bool {
  (every _, entries in @dated { are_in_order(entries, end) })
    and every _, entries in @undated { are_in_order(entries, end) }
}

pub fn Pools.new(threshold: Threshold) -> Pools {
  claim result.threshold == threshold and result.end == 0

  Pools { threshold }
}

pub spec fn Pools.has(self, cell: Cell, position: Int) -> Bool {
  @by_bands.get(cell.group.bands) is some(pool) and pool.has(cell, position, @threshold)
}

spec fn Pool.has(self, cell: Cell, position: Int, threshold: Threshold) -> Bool {
  if cell.period is some(period) {
    @dated.get(period.days.ends()) is some(entries) and lists(entries, cell, position)
  } else {
    @undated.get(bucket_of(cell.count, threshold)) is some(entries)
      and lists(entries, cell, position)
  }
}

spec fn lists(entries: [Entry<()>], cell: Cell, position: Int) -> Bool {
  any entry in entries { entry.position == position and entry.count == cell.count }
}

pub fn Pools.add(edit self, cell: Cell, position: Size) {
  proved require position >= @end
  claim @threshold == old @threshold and @end == position + 1 and @has(cell, position)
  claim every other: Cell {
    every at: Int {
      if (old self).has(other, at) { @has(other, at) }
    }
  }

  entry = Entry { position, count: cell.count, detail: () }
  edit pool = @by_bands.get_or_insert_by(cell.group.bands, () => Pool {})
  if cell.period is some(period) {
    pool.dated.get_or_insert(period.days.ends(), []).push(entry)
  } else {
    pool.undated.get_or_insert(bucket_of(cell.count, @threshold), []).push(entry)
  }

  @end = proof_only(position + 1)
}

// Searches the pooled counts that the cell covers.
pub fn Pools.search_parts(self, edit search: Search) {
  proved require @threshold == search.threshold and @end <= search.counts.size
  claim search.builds_on(old search)
  claim every position, other in search.counts {
    if @has(other.cell, position) and is_part(other.cell, search.cell) {
      search.has_settled(position)
    }
  }

  for bands, pool in @by_bands {
    invariant every position, other in search.counts {
      if @has(other.cell, position)
          and is_part(other.cell, search.cell)
          and not _rest.has(other.cell.group.bands) {
        search.has_settled(position)
      }
    }

    if search.cell.group.bands.has_all(bands) { pool.search_parts(edit search) }
  }
}

pub spec fn is_part(part: Cell, whole: Cell) -> Bool {
  covers(whole.group, part.group) and may_span(whole.period, part.period)
}

fn Pool.search_parts(self, edit search: Search) {
  proved require @is_in_order(search.counts.size)
  claim search.builds_on(old search)
  claim every position, other in search.counts {
    if @has(other.cell, position, search.threshold) and is_part(other.cell, search.cell) {
      search.has_settled(position)
    }
  }

  days = search.cell.period.map(period => period.days.ends())
  for ends, entries in @dated {
    invariant every position, other in search.counts {
      if other.cell.period is some(period)
          and not _rest.has(period.days.ends())
          and @has(other.cell, position, search.threshold)
          and is_part(other.cell, search.cell) {
        search.has_settled(position)
      }
    }

    if days is some(own) and not own.has_all(ends) { continue }
    search.try_entries(entries, _ => true)
  }

  for bucket in search.buckets() {
    if @undated.get(bucket) is some(entries) { search.try_entries(entries, _ => true) }
  }
}
