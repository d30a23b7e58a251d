// The work of screening has to stay in proportion to a table's text, whatever its shape. In a test,
// CPU time is a count of calls and loop passes, so these limits don't depend on the machine.
import tasks
import ./policy { Policy, Terms }
import ./screening { screen }
import ./tables { Table }

// Screens a table beside a release of the same rows, and expects all of it to be published.
fn screen_within(limits: tasks.Limits, district_count: Size, rows: [Text]) {
  folder_policy = Policy.new(Terms {
    threshold: 5,
    districts: List.filled_by(district_count, district => "D{district}"),
    age_bands: List.filled_by(18, band => "{band}"),
  })

  text = "districts,ages,count\n" + rows.join("\n")
  verdicts = tasks.isolated(limits: limits, () => {
    table = Table.read(text, folder_policy)
    var seen = Seen.new(5)
    for row, cell in table.cells {
      seen.add(Published { place: Place { release: 1, row }, cell })
    }

    screen(seen, table.cells)
  })

  expect verdicts.size == rows.size and verdicts.all(verdict => verdict is :publish)
}

fn label(districts: [Size]) -> Text { districts.map(district => "D{district}").join(";") }

type District = Size where it < 1500
type SharedDistricts = List<District> where it.size <= 3

test "districts that every row shares don't slow screening, wherever they are in the policy" (
  shared: SharedDistricts,
) {
  rows = List.filled_by(1500, own => { "{label(Set.of(shared + [own]).keys())},0,{own % 3 * 5}" })

  screen_within(tasks.Limits { cpu: :total(20ms) }, 1500, rows)
}

test "a row about all districts takes no more memory than another" {
  rows = List.filled_by(100, row => "all,{row % 18},{1000 * row}")
  screen_within(tasks.Limits { memory: 1 << 20 }, 3000, rows)
}
