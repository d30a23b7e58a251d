import ./disclosure { Count }
import ./helpers { cell, during }

fn seen_in_releases(cells: [Cell]) -> Seen {
  var seen = Seen.new(5, 3)
  for index, each_cell in cells {
    seen.add(Published { place: Place { release: index + 1, row: 0 }, cell: each_cell })
  }

  seen
}

test "small counts are blanked, and zero isn't" {
  expect screen(Seen.new(5, 3), [cell([0], [0], 0), cell([1], [0], 4), cell([2], [0], 5)])
    == [:publish, :too_small, :publish]
}

test "a count is blanked by the earliest release that it clashes with" {
  seen = seen_in_releases([cell([2], [0], 41), cell([0], [0], 44), cell([1], [0], 38)])
  expect screen(seen, [cell([0, 1], [0], 42)]) == [:near_release(Place { release: 2, row: 0 })]
}

test "of two rows that clash, the earlier is kept" {
  (part, total) = (cell([0], [0], 40), cell([0, 1], [0], 42))
  expect screen(Seen.new(5, 3), [part, total]) == [:publish, :near_row(0)]
  expect screen(Seen.new(5, 3), [total, part]) == [:publish, :near_row(0)]
}

test "a blanked row doesn't force another blank" {
  expect screen(Seen.new(5, 3), [cell([0], [0], 3), cell([0, 1], [0], 6)]) == [:too_small, :publish]
}

test "only pairs are checked, so a total and two parts can still reveal a third" {
  cells = [cell([0], [0], 20), cell([1], [0], 30), cell([2], [0], 2), cell([0, 1, 2], [0], 52)]
  expect screen(Seen.new(5, 3), cells) == [:publish, :publish, :too_small, :publish]
}

test "the earliest release is named, whichever groups and periods come between" {
  (north, both) = (cell([0], [0], 41), cell([0, 1], [0], 41))
  clashes = [during("2025", both), during("2025-01", north), north]
  first = each(0..3)
  harmless = [during("2024", north), during("2024", both)]
  seen =
    seen_in_releases([harmless[0], harmless[1], clashes[first], clashes[0], clashes[1], clashes[2]])
  expect screen(seen, [during("2025-Q1", cell([0], [0], 40))])
    == [:near_release(Place { release: 3, row: 0 })]
}

expect screen(Seen.new(5, 3), []).is_empty()

// The model knows nothing of groups. It lists the (district, band) pairs that a count is about, and
// its months if it's dated.
type Mask = Int where 1 <= it <= 7
type NearCount = Int where 0 <= it <= 24
data Sample { districts: Mask, bands: Mask, months: Mask?, count: NearCount }

fn positions(mask: Mask) -> List<Size> {
  all: List<Size> = [0, 1, 2]
  all.filter(position => ((mask >> position) & 1) == 1)
}

fn Sample.people(self) -> Set<(Size, Size)> {
  Set.of(
    positions(@districts).flat_map(district => positions(@bands).map(band => (district, band)))
  )
}

fn Sample.covers(self, part: Sample) -> Bool {
  @people().has_all(part.people())
    and (if @months is some(long) and part.months is some(short) {
      (long & short) == short
    } else {
      true
    })
}

fn Sample.reveals(self, other: Sample) -> Bool {
  (@covers(other) or other.covers(self)) and (@count - other.count).abs() is 1..=4
}

fn Sample.to_cell(self) -> Cell {
  undated = cell(positions(@districts), positions(@bands), @count)
  months = @months else return undated
  during(positions(months).map(month => "2025-0{month + 1}").join(";"), undated)
}

// With 3 districts in all, a group of two is broad, and with 6, none of these groups is.
type DistrictCount = Size where 3 <= it <= 6

test "a series of tables is screened as a plain model would" (
  tables: List<List<Sample>>,
  district_count: DistrictCount,
) {
  var seen = Seen.new(5, district_count), public = List<(Place, Sample)>()
  for index, samples in tables {
    release = index + 1
    cells = samples.map(each => each.to_cell())
    verdicts = screen(seen, cells)
    for row, sample in samples {
      expected: Verdict = if sample.count is 1..=4 {
        :too_small
      } else if public.first_where(((_, other)) => sample.reveals(other)) is some((place, _)) {
        if place.release == release { :near_row(place.row) } else { :near_release(place) }
      } else {
        :publish
      }

      expect verdicts[row] == expected
      if expected is :publish {
        public.push((Place { release, row }, sample))
        seen.add(Published { place: Place { release, row }, cell: cells[row] })
      }
    }
  }
}
