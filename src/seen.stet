// The counts that the public has seen, and the search for one that a new count would clash with.
import ./disclosure { Cell, Threshold, leaks }

// Where a count was published. Releases are numbered from 1, and `row` is an index from 0.
pub data Place { release: Size, row: Size }
pub data Published { place: Place, cell: Cell }

// Positions in a list of counts, by a district and a bucket, which is the count over the threshold.
type Index = Map<(Size, Int), List<Size>>

// If one group covers another, it has every one of the other's districts, so any of those will do
// to find the pair. `by_each_district` finds the groups that may cover a new one, and
// `by_one_district` those that it may cover. The first index alone would do, but a search would
// then visit a wide group once for each shared district.
pub type Seen {
  pub readonly threshold: Threshold,
  pub readonly counts: List<Published> = [],
  by_each_district: Index = Map(),
  by_one_district: Index = Map(),
}
  claim every position, other in @counts {
    every district in other.cell.group.districts {
      is_listed(@by_each_district, district, other.cell.count / @threshold, position)
    }
  }
  claim every position, other in @counts {
    any district in other.cell.group.districts {
      is_listed(@by_one_district, district, other.cell.count / @threshold, position)
    }
  }

spec fn is_listed(index: Index, district: Size, bucket: Int, position: Int) -> Bool {
  index.get((district, bucket)) is some(positions) and any each in positions { each == position }
}

pub fn Seen.new(threshold: Threshold) -> Seen {
  claim result.threshold == threshold and result.counts.is_empty()

  Seen { threshold }
}

pub fn Seen.add(edit self, take published: Published) {
  claim @counts == old @counts + [old published] and @threshold == old @threshold

  bucket = published.cell.count / @threshold
  districts = published.cell.group.districts
  rarest = @rarest(districts, bucket)
  list_under(edit @by_each_district, districts, bucket, @counts.size)
  list_under(edit @by_one_district, [rarest], bucket, @counts.size)
  @counts.push(published)
}

// The district with the fewest counts in this bucket. One that many groups share, such as a
// capital, would have each of them compared with all the others.
fn Seen.rarest(self, districts: [Size], bucket: Int) -> Size {
  claim districts.has(result)

  districts.min_by(district => @by_each_district.get((district, bucket))?.size else 0)
    else panic("a group has a district")
}

fn list_under(edit index: Index, districts: [Size], bucket: Int, position: Size) {
  claim every district in districts { is_listed(index, district, bucket, position) }
  claim every district: Size {
    every other_bucket: Int {
      every other: Int {
        if is_listed(old index, district, other_bucket, other) {
          is_listed(index, district, other_bucket, other)
        }
      }
    }
  }

  for district in districts { index.get_or_insert((district, bucket), []).push(position) }
}

// Returns the place of the earliest count that would reveal a tiny group together with this cell.
pub fn Seen.find_clash(self, cell: Cell) -> Place? {
  claim if result is some(place) {
    any other in @counts { other.place == place and leaks(cell, other.cell, @threshold) }
  } else {
    every other in @counts { not leaks(cell, other.cell, @threshold) }
  }

  // Counts that are less than a threshold apart are in the same bucket, or in neighboring ones.
  bucket = cell.count / @threshold
  below = @search_bucket(bucket - 1, cell)
  beside = @search_bucket(bucket, cell)
  above = @search_bucket(bucket + 1, cell)
  @counts.get(min(below, min(beside, above)))?.place
}

// Returns the position of the earliest clash in this bucket, or `counts.size`.
fn Seen.search_bucket(self, bucket: Int, cell: Cell) -> Size {
  claim if result < @counts.size { leaks(cell, @counts[result].cell, @threshold) }
  claim every position, other in @counts {
    if other.cell.count / @threshold == bucket and leaks(cell, other.cell, @threshold) {
      result <= position
    }
  }

  districts = cell.group.districts
  rarest = @rarest(districts, bucket)
  var earliest = @search(@by_each_district, rarest, bucket, cell)
  for done, district in districts {
    invariant every position, other in @counts {
      if leaks(cell, other.cell, @threshold)
          and (is_listed(@by_each_district, rarest, bucket, position)
            or any tried in districts[..done] {
              is_listed(@by_one_district, tried, bucket, position)
            }) {
        earliest <= position
      }
    }

    earliest = min(earliest, @search(@by_one_district, district, bucket, cell))
  }

  earliest
}

// Returns the position of the earliest clash that's listed under this district, or `counts.size`.
fn Seen.search(self, index: Index, district: Size, bucket: Int, cell: Cell) -> Size {
  claim if result < @counts.size { leaks(cell, @counts[result].cell, @threshold) }
  claim every position, other in @counts {
    if is_listed(index, district, bucket, position) and leaks(cell, other.cell, @threshold) {
      result <= position
    }
  }

  var earliest = @counts.size
  for position in index.get((district, bucket)) else return earliest {
    if position < earliest and cell.clashes_with(@counts[position].cell, @threshold) {
      earliest = position
    }
  }

  earliest
}
