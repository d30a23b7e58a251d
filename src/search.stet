// A search through the published counts for the earliest one that clashes with a cell. Each of the
// indexes in seen.stet proposes some positions, and one search is passed from each to the next.
import ./disclosure { Cell, Count, Threshold, leaks }

// Where a count was published. Releases are numbered from 1, and `row` is an index from 0.
pub data Place { release: Size, row: Size }
pub data Published { place: Place, cell: Cell }

pub type Search {
  pub readonly counts: [Published],
  pub readonly cell: read Cell,
  pub readonly threshold: Threshold,
  pub readonly earliest: Size? = none,  // the position of the earliest clash so far
}
  claim if @earliest is some(position) { @is_clash(position) }

pub fn Search.new(counts: [Published], cell: Cell, threshold: Threshold) -> Search {
  Search { counts, cell, threshold }
}

pub spec fn Search.is_clash(self, position: Int) -> Bool {
  0 <= position < @counts.size and leaks(@cell, @counts[position].cell, @threshold)
}

// The count at this position needs no further look, since it's no clash or can't be the earliest.
pub spec fn Search.has_settled(self, position: Int) -> Bool {
  if @is_clash(position) { @earliest is some(found) and found <= position }
}

// It's the same search, and has lost nothing that it had found.
pub spec fn Search.builds_on(self, before: Search) -> Bool {
  @counts == before.counts
    and @cell == before.cell
    and @threshold == before.threshold
    and if before.earliest is some(known) { @earliest is some(found) and found <= known }
}

// Only a count before this position could be an earlier clash.
fn Search.end(self) -> Size { @earliest else @counts.size }

pub fn Search.try_positions(edit self, positions: [Size]) {
  claim @builds_on(old self) and every position in positions { @has_settled(position) }

  for position in positions {
    if position < @end() and @cell.clashes_with(@counts[position].cell, @threshold) {
      @earliest = position
    }
  }
}

// ## Entries

// A position, with enough of its cell to rule most counts out without looking that up. `Detail` is
// whatever an index keeps besides the count.
pub data Entry<Detail> { position: Size, count: Count, detail: Detail }

// The entries are in the order that they were seen, and are all before `end`.
pub spec fn are_in_order<Detail: Plain>(entries: [Entry<Detail>], end: Int) -> Bool {
  every at, entry in entries {
    entry.position < end and every earlier in entries[..at] { earlier.position < entry.position }
  }
}

// Passes over the entries whose details `may_clash` rules out.
pub fn Search.try_entries<Detail: Plain>(
  edit self,
  entries: [Entry<Detail>],
  may_clash: fn(Detail) -> Bool,
) {
  proved require are_in_order(entries, @counts.size)
  claim @builds_on(old self)
  claim every entry in entries {
    if entry.count == @counts[entry.position].cell.count and may_clash(entry.detail) {
      @has_settled(entry.position)
    }
  }

  (end, count, threshold) = (@end(), @cell.count, @threshold)
  for entry in entries {
    if entry.position >= end { return }
    if not may_clash(entry.detail) { continue }

    // With `&` there's one branch, and it's easier to predict than either half.
    gap = (entry.count - count).abs()
    if (gap != 0) & (gap < threshold)
        and @cell.clashes_with(@counts[entry.position].cell, threshold) {
      @earliest = entry.position
      return
    }
  }
}

// ## Buckets

// Counts are put in buckets that are one threshold wide.
pub fn bucket_of(count: Count, threshold: Threshold) -> Int { count / threshold }

// Counts that are less than a threshold apart are in the same bucket, or in neighboring ones.
pub fn Search.buckets(self) -> [Int; 3] {
  claim every position, other in @counts {
    if @is_clash(position) { result.has(bucket_of(other.cell.count, @threshold)) }
  }

  own = bucket_of(@cell.count, @threshold)
  [own - 1, own, own + 1]
}
