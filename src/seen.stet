// The counts that the public has seen, and the search for one that a new count would clash with.
import ./disclosure { Cell, Threshold, leaks }

// Where a count was published. Releases are numbered from 1, and `row` is an index from 0.
pub data Place { release: Size, row: Size }
pub data Published { place: Place, cell: Cell }

pub type Seen { pub readonly threshold: Threshold, pub readonly counts: List<Published> = [] }

pub fn Seen.new(threshold: Threshold) -> Seen {
  claim result.threshold == threshold and result.counts.is_empty()

  Seen { threshold }
}

pub fn Seen.add(edit self, take published: Published) {
  claim @counts == old @counts + [old published] and @threshold == old @threshold

  @counts.push(published)
}

// Returns the place of the earliest count that would reveal a tiny group together with this cell.
pub fn Seen.find_clash(self, cell: Cell) -> Place? {
  claim if result is some(place) {
    any other in @counts { other.place == place and leaks(cell, other.cell, @threshold) }
  } else {
    every other in @counts { not leaks(cell, other.cell, @threshold) }
  }

  @counts.first_where(other => cell.clashes_with(other.cell, @threshold))?.place
}
