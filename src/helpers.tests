import time { Date }
import ./disclosure { Cell, Count, Group }
import ./periods { Period }
import ./policy { Policy, Terms }
import ./positions { Positions }

pub const today = Date { year: 2025, month: 6, day: 30 }

pub fn cell(districts: [Size], bands: [Size], count: Count) -> Cell {
  group = Group.of(Positions.of(districts), Positions.of(bands))
  Cell { group: group else panic("a test's group isn't empty"), count }
}

pub fn during(period: Str, undated: Cell) -> Cell {
  Cell { ..undated, period: Period.read(period) }
}

pub fn sample_policy() -> Policy {
  Policy.new(Terms {
    threshold: 5,
    districts: ["North", "South", "East"],
    age_bands: ["0-17", "18-64", "65+"],
  }) catch e {
    panic("the sample policy is valid")
  }
}
