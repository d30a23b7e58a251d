// The work of screening has to stay in proportion to a table's text, whatever its shape. In a test,
// CPU time is a count of calls and loop passes, so these limits don't depend on the machine.
import tasks
import ./helpers { cell, during, today }
import ./policy { Policy, Terms }
import ./screening { screen }
import ./tables { Table }

// Screens a table beside a release of the same rows, and expects all of it to be published.
fn screen_within(limits: tasks.Limits, district_count: Size, rows: [Text]) {
  folder_policy = Policy.new(Terms {
    threshold: 5,
    districts: List.filled_by(district_count, district => "D{district}"),
    age_bands: List.filled_by(18, band => "{band}"),
  })

  text = "districts,ages,count\n" + rows.join("\n")
  verdicts = tasks.isolated(limits: limits, () => {
    table = Table.read(text, folder_policy, today)
    var seen = Seen.new(5, district_count)
    for row, cell in table.cells {
      seen.add(Published { place: Place { release: 1, row }, cell })
    }

    screen(seen, table.cells)
  })

  expect verdicts.size == rows.size and verdicts.all(verdict => verdict is :publish)
}

fn label(districts: [Size]) -> Text { districts.map(district => "D{district}").join(";") }

type District = Size where it < 1500
type SharedDistricts = List<District> where it.size <= 3

test "districts that every row shares don't slow screening, wherever they are in the policy" (
  shared: SharedDistricts,
) {
  rows = List.filled_by(1500, own => { "{label(Set.of(shared + [own]).keys())},0,{own % 3 * 5}" })

  screen_within(tasks.Limits { cpu: :total(20ms) }, 1500, rows)
}

test "a row about all districts takes no more memory than another" {
  rows = List.filled_by(100, row => "all,{row % 18},{1000 * row}")
  screen_within(tasks.Limits { memory: 1 << 20 }, 3000, rows)
}

type First = Size where it <= 40
type Gap = Size where 60 <= it <= 90
type Gaps = List<Gap> where it.size <= 3
type DistrictCount = Size where 150 <= it <= 3000

test "wide groups that are nearly the same cost little more than reading them" (
  first: First,
  gaps: Gaps,
  district_count: DistrictCount,
) {
  var region = List<Size>()
  for district in first..150 {
    if not gaps.any(gap => gap == district) { region.push(district) }
  }

  rest = region.map(own => "{label(region.filter(district => district != own))},0,{50 + own % 5}")
  totals = List.filled_by(100, row => "all,{row % 18},{5 * row}")
  screen_within(tasks.Limits { cpu: :total(60ms), memory: 8 << 20 }, district_count, rest + totals)
}

test "a count is compared with a group once, however many periods that group has had" {
  groups = List.filled_by(200, row => cell([row % 2], [row / 2], 5 * (row % 2)))
  var seen = Seen.new(5, 4)
  for week in 1..=52 {
    for row, group in groups {
      seen.add(Published {
        place: Place { release: week, row },
        cell: during("2024-W{week.zero_pad(2)}", group),
      })
    }
  }

  period = each("2025-W01", "1900..2025")
  cells = groups.map(group => during(period, group))
  verdicts = tasks.isolated(limits: tasks.Limits { cpu: :total(12ms) }, () => screen(seen, cells))
  expect verdicts.all(verdict => verdict is :publish)
}

table Span | period: Str {
  undated  | ""
  years    | "2020..2024"
  one_day  | "2024-01-01"
  two_ends | "2020;2024"
}

type NationalRows = by_day | to_date | all_undated
type Step = Size where it <= 7  // how far apart neighboring districts' counts are

// Only the districts' counts in a national row's own band could be part of it, and comparing it
// with all of the others as well would go far past the limit.
test "national rows aren't compared with every local count, whatever their periods and counts" (
  span: Span,
  kind: NationalRows,
  step: Step,
  in_one_table: Bool,
) {
  local = List.filled_by(100 * 36, row => {
    undated = cell([row / 36], [row % 36], 5 + row / 36 * step)
    if span is :undated { undated } else { during(span.period, undated) }
  })

  everywhere = List.filled_by(100, district => Size(district))
  national = List.filled_by(28 * 36, row => {
    undated = cell(everywhere, [row % 36], 5)
    day = "2024-01-{(row / 36 + 1).zero_pad(2)}"
    match kind {
      :by_day => during(day, undated)
      :to_date => during("2020..{day}", undated)
      :all_undated => cell(everywhere, [row % 36], 5 + row / 36 * 5)
    }
  })

  var seen = Seen.new(5, 100)
  if not in_one_table {
    for row, each_cell in local {
      seen.add(Published { place: Place { release: 1, row }, cell: each_cell })
    }
  }

  cells = if in_one_table { local + national } else { national }
  verdicts = tasks.isolated(limits: tasks.Limits { cpu: :total(40ms) }, () => screen(seen, cells))
  expect verdicts.size == cells.size
}
