import ./disclosure { Cell, Count, Group }

pub fn cell(districts: [Size], bands: [Size], count: Count) -> Cell {
  Cell { group: Group.of(districts, bands) else panic("a test's group isn't empty"), count }
}
