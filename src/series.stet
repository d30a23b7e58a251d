// Dated counts, in one series for each group. A group comes up again for each period, so only the
// first count of a series is shelved, and a new cell is compared with each group just once.
import ./disclosure { Cell, Group }
import ./positions { Run }
import ./search { Entry, Published, Search, are_in_order }
import ./shelves { Shelves, are_nested }

pub type Series {
  by_group: Map<Group, List<Entry<Run>>> = Map(),  // with the ends of each count's period
  pub readonly firsts: Shelves<()>,                // in one section, whatever their counts
}

// It has each of the dated counts, and nothing else.
pub spec fn Series.is_for(self, counts: [Published]) -> Bool {
  (every position, other in counts {
    if other.cell.period is not none {
      @by_group.get(other.cell.group) is some(entries)
        and any entry in entries { entry.position == position }
    }
  })
    and every group, entries in @by_group {
      is_series(entries, group, counts) and @firsts.has((), group, entries[0].position)
    }
}

// These are dated counts of this group, in the order that they were seen.
spec fn is_series(entries: [Entry<Run>], group: Group, counts: [Published]) -> Bool {
  entries.size > 0 and are_in_order(entries, counts.size) and every entry in entries {
    counts[entry.position].cell.group == group
      and counts[entry.position].cell.count == entry.count
      and counts[entry.position].cell.period is some(period)
      and period.days.ends() == entry.detail
  }
}

pub fn Series.new(district_count: Size) -> Series {
  claim result.is_for([]) and result.firsts.district_count == district_count

  Series { firsts: Shelves.new(district_count) }
}

// Adds the count that comes after these, if it's dated.
pub fn Series.add(edit self, counts: [Published], next: Published) {
  proved require @is_for(counts)
  claim @is_for(counts + [next]) and @firsts.district_count == old @firsts.district_count

  period = next.cell.period else return
  edit entries = @by_group.get_or_insert(next.cell.group, [])
  if entries.is_empty() { @firsts.add((), next.cell.group, counts.size) }
  entries.push(Entry { position: counts.size, count: next.cell.count, detail: period.days.ends() })
}

// Searches the dated counts whose groups the shelves offer.
pub fn Series.search(self, edit search: Search) {
  proved require @is_for(search.counts)
  claim search.builds_on(old search)
  claim every position, other in search.counts {
    if other.cell.period is not none and @firsts.offers(other.cell.group, search.cell.group) {
      search.has_settled(position)
    }
  }

  if @by_group.is_empty() { return }
  counts = search.counts
  firsts = @nested_firsts(counts, search.cell.group)
  for first in firsts {
    // The series so far have been searched in full.
    invariant search.builds_on(old search)
    invariant every done in firsts {
      if not _rest.has(done) {
        every position, other in counts {
          if other.cell.period is not none and other.cell.group == counts[done].cell.group {
            search.has_settled(position)
          }
        }
      }
    }

    @search_group(counts[first].cell.group, edit search)
  }
}

// Returns the first position of each series that the shelves offer, and whose group covers this one
// or is covered by it.
fn Series.nested_firsts(self, counts: [Published], group: Group) -> Set<Size> {
  claim every first in result { first < counts.size }
  claim every position, other in counts {
    if @firsts.has((), other.cell.group, position)
        and @firsts.offers(other.cell.group, group)
        and are_nested(group, other.cell.group) {
      result.has(position)
    }
  }

  var firsts = Set<Size>()
  shelves = @firsts.to_search((), group)
  for done, shelf in shelves {
    invariant every tried in shelves[..done] { has_nested(firsts, tried, counts, group) }

    spec before = firsts
    for at, first in shelf {
      invariant firsts.has_all(before) and has_nested(firsts, shelf[..at], counts, group)

      other = counts[first].cell.group
      if group.includes(other) or other.includes(group) { _ = firsts.add(first) }
    }
  }

  firsts
}

spec fn has_nested(firsts: Set<Size>, shelf: [Size], counts: [Published], group: Group) -> Bool {
  every first in shelf {
    first < counts.size and if are_nested(group, counts[first].cell.group) { firsts.has(first) }
  }
}

fn Series.search_group(self, group: Group, edit search: Search) {
  proved require @is_for(search.counts)
  claim search.builds_on(old search)
  claim every position, other in search.counts {
    if other.cell.period is not none and other.cell.group == group { search.has_settled(position) }
  }

  // The count with the wider group has to have the longer period too.
  (is_whole, is_part) = (search.cell.group.includes(group), group.includes(search.cell.group))
  days = search.cell.period.map(period => period.days.ends())
  search.try_entries(@by_group.get(group) else return, other => {
    own = days else return true
    (is_whole and own.has_all(other)) or (is_part and other.has_all(own))
  })
}
