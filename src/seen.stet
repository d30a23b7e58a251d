// The counts that the public has seen, and the search for one that a new count would clash with.
import ./disclosure { Cell, Count, Group, Threshold, covers, leaks }
import ./pools { Pools }
import ./positions { Run }

// Where a count was published. Releases are numbered from 1, and `row` is an index from 0.
pub data Place { release: Size, row: Size }
pub data Published { place: Place, cell: Cell }

// If one group covers another, it has every one of the other's districts, so any of those will do
// to find the pair. But the districts of a broad group, which has more than half of them, would
// cost much and rule out little. So it finds the other groups in `pools`.
type Shelf =
  | broad_groups
  | each_district(Size)  // the other groups, by each district, for those that may cover a new one
  | one_district(Size)   // the same groups, by just one, for those that a new one may cover

// Positions in a list of counts, by a shelf and a bucket, which is the count over the threshold.
type Index = Map<(Shelf, Int), List<Size>>

// A group's dated counts make a series, since it comes up again for each period. Only the first of
// them is shelved, in this bucket, so a new count is compared with each group just once.
const series_bucket = -2

// A count's size and the ends of its period rule out most of a series, with no cell to look up.
data Member { position: Size, count: Count, days: Run }

pub type Seen {
  pub readonly threshold: Threshold,
  pub readonly district_count: Size,  // only affects speed
  pub readonly counts: List<Published> = [],
  index: Index = Map(),
  series: Map<Group, List<Member>> = Map(),
  pools: Pools,  // the counts of the groups that aren't broad
}
  claim every position, other in @counts {
    if other.cell.period is none {
      is_filed(@index, other.cell, @district_count, other.cell.count / @threshold, position)
    }
  }

  claim every position, other in @counts {
    if other.cell.period is not none {
      @series.get(other.cell.group) is some(members)
        and any member in members { member.position == position }
    }
  }

  claim every group, members in @series {
    is_series(members, group, @counts)
      and is_filed(
        @index,
        @counts[members[0].position].cell,
        @district_count,
        series_bucket,
        members[0].position,
      )
  }

  claim @pools.threshold == @threshold and @pools.end <= @counts.size
  claim every position, other in @counts {
    if not is_broad_among(other.cell, @district_count) { @pools.has(other.cell, position) }
  }

// These are dated counts of this group, in the order that they were seen.
spec fn is_series(members: [Member], group: Group, counts: [Published]) -> Bool {
  members.size > 0 and every at, member in members {
    member.position < counts.size
      and counts[member.position].cell.group == group
      and member.describes(counts[member.position].cell)
      and every earlier in members[..at] { earlier.position < member.position }
  }
}

spec fn Member.describes(self, cell: Cell) -> Bool {
  @count == cell.count and cell.period is some(period) and @days == period.days.ends()
}

spec fn is_broad_among(cell: Cell, district_count: Int) -> Bool {
  cell.group.districts.size_for_claims() > district_count / 2
}

// A broad cell searches the pools for the counts that aren't broad, and the shelves for the rest.
spec fn Seen.is_sought_on_shelves(self, other: Cell, cell: Cell) -> Bool {
  is_broad_among(other, @district_count) or not is_broad_among(cell, @district_count)
}

spec fn is_filed(
  index: Index,
  cell: Cell,
  district_count: Int,
  bucket: Int,
  position: Int,
) -> Bool {
  if is_broad_among(cell, district_count) {
    is_listed(index, :broad_groups, bucket, position)
  } else {
    is_filed_by_district(index, cell, bucket, position)
  }
}

spec fn is_filed_by_district(index: Index, cell: Cell, bucket: Int, position: Int) -> Bool {
  (every district: Size {
    if cell.group.districts.has(district) {
      is_listed(index, :each_district(district), bucket, position)
    }
  })
    and any district: Size {
      cell.group.districts.has(district)
        and is_listed(index, :one_district(district), bucket, position)
    }
}

spec fn is_listed(index: Index, shelf: Shelf, bucket: Int, position: Int) -> Bool {
  index.get((shelf, bucket)) is some(positions) and any each in positions { each == position }
}

pub fn Seen.new(threshold: Threshold, district_count: Size) -> Seen {
  claim result.threshold == threshold and result.counts.is_empty()

  Seen { threshold, district_count, pools: Pools.new(threshold) }
}

pub fn Seen.add(edit self, take published: Published) {
  claim @counts == old @counts + [old published] and @threshold == old @threshold

  (is_dated, is_broad) = (published.cell.period is not none, @is_broad(published.cell))
  if not (is_dated and @series.has(published.cell.group)) {
    bucket = if is_dated { series_bucket } else { published.cell.count / @threshold }
    shelves = @shelves_for(published.cell, bucket)
    list_under(edit @index, shelves, bucket, @counts.size)
  }

  if published.cell.period is some(period) {
    member = Member {
      position: @counts.size,
      count: published.cell.count,
      days: period.days.ends(),
    }

    @series.get_or_insert(published.cell.group, []).push(member)
  }

  if not is_broad { @pools.add(published.cell, @counts.size) }

  @counts.push(published)
}

fn list_under(edit index: Index, shelves: [Shelf], bucket: Int, position: Size) {
  claim every shelf in shelves { is_listed(index, shelf, bucket, position) }
  claim every shelf: Shelf {
    every other_bucket: Int {
      every other: Int {
        if is_listed(old index, shelf, other_bucket, other) {
          is_listed(index, shelf, other_bucket, other)
        }
      }
    }
  }

  for shelf in shelves { index.get_or_insert((shelf, bucket), []).push(position) }
}

fn Seen.shelves_for(self, cell: Cell, bucket: Int) -> List<Shelf> {
  claim if is_broad_among(cell, @district_count) {
    result.has(:broad_groups)
  } else {
    (every district: Size {
      if cell.group.districts.has(district) { result.has(:each_district(district)) }
    })
      and any district: Size {
        cell.group.districts.has(district) and result.has(:one_district(district))
      }
  }

  if @is_broad(cell) { return [:broad_groups] }

  districts = cell.group.districts.list()
  var shelves: List<Shelf> = [:one_district(@rarest(districts, bucket))]
  for district in districts { shelves.push(:each_district(district)) }
  shelves
}

fn Seen.shelves_to_search(self, cell: Cell, bucket: Int) -> List<Shelf> {
  claim result.has(:broad_groups)
  claim if not is_broad_among(cell, @district_count) {
    (every district: Size {
      if cell.group.districts.has(district) { result.has(:one_district(district)) }
    })
      and any district: Size {
        cell.group.districts.has(district) and result.has(:each_district(district))
      }
  }

  if @is_broad(cell) { return [:broad_groups] }

  districts = cell.group.districts.list()
  var shelves: List<Shelf> = [:broad_groups, :each_district(@rarest(districts, bucket))]
  for district in districts { shelves.push(:one_district(district)) }
  shelves
}

fn Seen.is_broad(self, cell: Cell) -> Bool {
  claim result == is_broad_among(cell, @district_count)

  cell.group.districts.size() > @district_count / 2
}

// The district with the fewest counts in this bucket. One that many groups share, such as a
// capital, would have each of them compared with all the others.
fn Seen.rarest(self, districts: [Size], bucket: Int) -> Size {
  claim districts.has(result)

  districts.min_by(district => @index.get((:each_district(district), bucket))?.size else 0)
    else panic("a group has a district")
}

// Returns the place of the earliest count that would reveal a tiny group together with this cell.
pub fn Seen.find_clash(self, cell: Cell) -> Place? {
  claim if result is some(place) {
    any position, other in @counts {
      other.place == place
        and leaks(cell, other.cell, @threshold)
        and every earlier in @counts[..position] { not leaks(cell, earlier.cell, @threshold) }
    }
  } else {
    every other in @counts { not leaks(cell, other.cell, @threshold) }
  }

  // Counts that are less than a threshold apart are in the same bucket, or in neighboring ones.
  bucket = cell.count / @threshold
  below = @search_bucket(bucket - 1, cell)
  beside = @search_bucket(bucket, cell)
  above = @search_bucket(bucket + 1, cell)
  dated = @search_dated(cell)
  pooled = @search_pools(cell)
  @counts.get(min(min(below, beside), min(above, min(dated, pooled))))?.place
}

// Returns the position of the earliest clash that isn't sought on the shelves, or `counts.size`.
fn Seen.search_pools(self, cell: Cell) -> Size {
  claim if result < @counts.size { leaks(cell, @counts[result].cell, @threshold) }
  claim every position, other in @counts {
    if not @is_sought_on_shelves(other.cell, cell) and leaks(cell, other.cell, @threshold) {
      result <= position
    }
  }

  if not @is_broad(cell) { return @counts.size }

  // A pooled group has too few districts to cover this one, so it can only be a part of it.
  prove every other in @counts {
    if covers(other.cell.group, cell.group) { is_broad_among(other.cell, @district_count) }
  } by {
    positions.part_is_no_larger(cell.group.districts, other.cell.group.districts)
  }

  @pools.search_parts(@counts, cell)
}

// Returns the position of the earliest clash with a dated count on the shelves, or `counts.size`.
fn Seen.search_dated(self, cell: Cell) -> Size {
  claim if result < @counts.size { leaks(cell, @counts[result].cell, @threshold) }
  claim every position, other in @counts {
    if other.cell.period is not none
        and @is_sought_on_shelves(other.cell, cell)
        and leaks(cell, other.cell, @threshold) {
      result <= position
    }
  }

  var earliest = @counts.size
  if @series.is_empty() { return earliest }
  firsts = @nested_series(cell)
  for first in firsts {
    // The series so far have been searched in full.
    invariant every done in firsts {
      if not _rest.has(done) {
        every position, other in @counts {
          if other.cell.period is not none
              and other.cell.group == @counts[done].cell.group
              and leaks(cell, other.cell, @threshold) {
            earliest <= position
          }
        }
      }
    }

    earliest = @search_series(@counts[first].cell.group, cell, earliest)
  }

  earliest
}

// Returns the first position of each series on the cell's shelves whose group covers the cell's, or
// is covered by it.
fn Seen.nested_series(self, cell: Cell) -> Set<Size> {
  claim every first in result { first < @counts.size }
  claim every position, other in @counts {
    if is_filed(@index, other.cell, @district_count, series_bucket, position)
        and @is_sought_on_shelves(other.cell, cell)
        and are_nested(cell, other.cell) {
      result.has(position)
    }
  }

  var firsts = Set<Size>()
  shelves = @shelves_to_search(cell, series_bucket)
  for done, shelf in shelves {
    invariant every position, other in @counts {
      if are_nested(cell, other.cell)
          and any tried in shelves[..done] { is_listed(@index, tried, series_bucket, position) } {
        firsts.has(position)
      }
    }

    listed = @index.get((shelf, series_bucket)) else continue
    spec before = firsts
    for at, first in listed {
      invariant every earlier in before { firsts.has(earlier) }
      invariant every passed in listed[..at] {
        passed < @counts.size and if are_nested(cell, @counts[passed].cell) { firsts.has(passed) }
      }

      group = @counts[first].cell.group
      if cell.group.includes(group) or group.includes(cell.group) { _ = firsts.add(first) }
    }
  }

  firsts
}

spec fn are_nested(a: Cell, b: Cell) -> Bool {
  covers(a.group, b.group) or covers(b.group, a.group)
}

// Returns the position of the earliest clash in this group's series, or `limit` if that's earlier.
fn Seen.search_series(self, group: Group, cell: Cell, limit: Size) -> Size {
  claim result == limit
    or (result < limit and result < @counts.size and leaks(cell, @counts[result].cell, @threshold))
  claim every position, other in @counts {
    if other.cell.period is not none
        and other.cell.group == group
        and leaks(cell, other.cell, @threshold) {
      result <= position
    }
  }

  (is_whole, is_part) = (cell.group.includes(group), group.includes(cell.group))
  days = cell.period.map(period => period.days.ends())
  for member in @series.get(group) else return limit {
    if member.position >= limit { break }
    if days is some(ends)
        and not (is_whole and ends.has_all(member.days))
        and not (is_part and member.days.has_all(ends)) {
      continue
    }

    // With `&` there's one branch, and it's easier to predict than either half.
    gap = (member.count - cell.count).abs()
    if (gap != 0) & (gap < @threshold)
        and cell.clashes_with(@counts[member.position].cell, @threshold) {
      return member.position
    }
  }

  limit
}

// Returns the position of the earliest clash with an undated count on this bucket's shelves, or
// `counts.size`.
fn Seen.search_bucket(self, bucket: Int, cell: Cell) -> Size {
  claim if result < @counts.size { leaks(cell, @counts[result].cell, @threshold) }
  claim every position, other in @counts {
    if other.cell.period is none
        and other.cell.count / @threshold == bucket
        and @is_sought_on_shelves(other.cell, cell)
        and leaks(cell, other.cell, @threshold) {
      result <= position
    }
  }

  shelves = @shelves_to_search(cell, bucket)
  var earliest = @counts.size
  for done, shelf in shelves {
    invariant every position, other in @counts {
      if leaks(cell, other.cell, @threshold)
          and any tried in shelves[..done] { is_listed(@index, tried, bucket, position) } {
        earliest <= position
      }
    }

    earliest = min(earliest, @search_shelf(shelf, bucket, cell))
  }

  earliest
}

// Returns the position of the earliest clash that's listed there, or `counts.size`.
fn Seen.search_shelf(self, shelf: Shelf, bucket: Int, cell: Cell) -> Size {
  claim if result < @counts.size { leaks(cell, @counts[result].cell, @threshold) }
  claim every position, other in @counts {
    if is_listed(@index, shelf, bucket, position) and leaks(cell, other.cell, @threshold) {
      result <= position
    }
  }

  var earliest = @counts.size
  for position in @index.get((shelf, bucket)) else return earliest {
    if position < earliest and cell.clashes_with(@counts[position].cell, @threshold) {
      earliest = position
    }
  }

  earliest
}
