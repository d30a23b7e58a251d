// The counts that the public has seen, and the search for one that a new count would clash with.
//
// Three indexes save comparing a new cell with every count. Which one finds a clash depends on
// whether each group is broad, which means that it has more than half of the districts:
//
//   The count that was seen    A new cell that's broad    Any other new cell
//   broad, undated             shelves                    shelves
//   broad, dated               series                     series
//   not broad, undated         pools                      shelves
//   not broad, dated           pools                      series
//
// The shelves narrow the search by district and by the size of the count, the series by district
// and then by period, and the pools by age bands and then by period or size.
import ./disclosure { Cell, Threshold, covers, leaks }
import ./pools { Pools }
import ./positions
import ./search { Place, Published, Search, bucket_of }
import ./series { Series }
import ./shelves { Shelves, is_broad, is_broad_among }

pub type Seen {
  pub readonly threshold: Threshold,
  pub readonly district_count: Size,  // only affects speed
  pub readonly counts: List<Published> = [],
  shelves: Shelves<Int>,  // the undated counts, in a section for each bucket
  series: Series,         // the dated counts
  pools: Pools,           // the counts that aren't broad, a second time
}
  claim @shelves.district_count == @district_count
  claim every position, other in @counts {
    if other.cell.period is none {
      @shelves.has(bucket_of(other.cell.count, @threshold), other.cell.group, position)
    }
  }

  claim @series.firsts.district_count == @district_count and @series.is_for(@counts)

  claim @pools.threshold == @threshold and @pools.end <= @counts.size
  claim every position, other in @counts {
    if not is_broad_among(other.cell.group, @district_count) { @pools.has(other.cell, position) }
  }

pub fn Seen.new(threshold: Threshold, district_count: Size) -> Seen {
  claim result.threshold == threshold and result.counts.is_empty()

  Seen {
    threshold,
    district_count,
    shelves: Shelves.new(district_count),
    series: Series.new(district_count),
    pools: Pools.new(threshold),
  }
}

pub fn Seen.add(edit self, take published: Published) {
  claim @counts == old @counts + [old published] and @threshold == old @threshold

  cell = published.cell
  if cell.period is none {
    @shelves.add(bucket_of(cell.count, @threshold), cell.group, @counts.size)
  }

  @series.add(@counts, published)
  if not is_broad(cell.group, @district_count) { @pools.add(cell, @counts.size) }
  @counts.push(published)
}

// Returns the place of the earliest count that would reveal a tiny group together with this cell.
pub fn Seen.find_clash(self, cell: Cell) -> Place? {
  claim if result is some(place) {
    any position, other in @counts {
      other.place == place
        and leaks(cell, other.cell, @threshold)
        and every earlier in @counts[..position] { not leaks(cell, earlier.cell, @threshold) }
    }
  } else {
    every other in @counts { not leaks(cell, other.cell, @threshold) }
  }

  var search = Search.new(@counts, cell, @threshold)
  for bucket in search.buckets() { @search_shelves(bucket, edit search) }
  @series.search(edit search)
  if is_broad(cell.group, @district_count) {
    // A pooled group has too few districts to cover this one, so it can only be a part of it.
    prove every other in @counts {
      if covers(other.cell.group, cell.group) { is_broad_among(other.cell.group, @district_count) }
    } by {
      positions.part_is_no_larger(cell.group.districts, other.cell.group.districts)
    }

    @pools.search_parts(edit search)
  }

  @counts[try search.earliest].place
}

// Searches this bucket's undated counts whose groups the shelves offer.
fn Seen.search_shelves(self, bucket: Int, edit search: Search) {
  proved require search.counts == @counts and search.threshold == @threshold
  claim search.builds_on(old search)
  claim every position, other in @counts {
    if other.cell.period is none
        and bucket_of(other.cell.count, @threshold) == bucket
        and @shelves.offers(other.cell.group, search.cell.group) {
      search.has_settled(position)
    }
  }

  shelves = @shelves.to_search(bucket, search.cell.group)
  for done, shelf in shelves {
    invariant search.builds_on(old search) and every tried in shelves[..done] {
      every position in tried { search.has_settled(position) }
    }

    search.try_positions(shelf)
  }
}
