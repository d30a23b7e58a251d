// What a count, or a pair of counts, gives away.

// A threshold of 1 would protect nobody, since no count is positive and below it.
pub type Threshold = Int where it >= 2, "must be at least 2"
pub type Count = Int where it >= 0

// The people who live in any of these districts and are in any of these age bands. Each is given by
// its position in the release folder's policy.
pub type Group { pub readonly districts: List<Size>, pub readonly bands: List<Size> }
  claim @districts.size > 0 and @bands.size > 0
  claim @districts.is_sorted() and @bands.is_sorted()

pub data Cell { group: Group, count: Count }

// Returns none if the group would have nobody in it.
pub fn Group.of(districts: [Size], bands: [Size]) -> Group? {
  claim (result is none) == (districts.is_empty() or bands.is_empty())
  claim if result is some(group) {
    (every district: Size { group.districts.has(district) == districts.has(district) })
      and (every band: Size { group.bands.has(band) == bands.has(band) })
  }

  if districts.is_empty() or bands.is_empty() { return none }
  Group { districts: districts.sorted(), bands: bands.sorted() }
}

// ## The rule in the spec's words, for claims

pub spec fn is_tiny(amount: Int, threshold: Int) -> Bool { 0 < amount < threshold }

pub spec fn covers(whole: Group, part: Group) -> Bool {
  (every district in part.districts { whole.districts.has(district) })
    and (every band in part.bands { whole.bands.has(band) })
}

pub spec fn leaks(a: Cell, b: Cell, threshold: Int) -> Bool {
  (covers(a.group, b.group) or covers(b.group, a.group))
    and (is_tiny(a.count - b.count, threshold) or is_tiny(b.count - a.count, threshold))
}

// The harm, without the word "covers": if everyone whom one count is about is in another count too,
// subtracting them counts those who are left over. A pair that passes leaves none, or enough.
pub proof fn nobody_is_singled_out(whole: Cell, part: Cell, threshold: Threshold) {
  require every district in part.group.districts {
    every band in part.group.bands {
      whole.group.districts.has(district) and whole.group.bands.has(band)
    }
  }

  require not whole.clashes_with(part, threshold) or not part.clashes_with(whole, threshold)
  claim whole.count == part.count or (whole.count - part.count).abs() >= threshold
}

// ## The code that applies it

pub fn Cell.is_small(self, threshold: Threshold) -> Bool {
  claim result == is_tiny(@count, threshold)

  @count != 0 and @count < threshold
}

// Whether subtracting one of these counts from the other would reveal a tiny group.
pub fn Cell.clashes_with(self, other: Cell, threshold: Threshold) -> Bool {
  claim result == leaks(self, other, threshold)

  gap = (@count - other.count).abs()
  gap != 0 and gap < threshold and (@group.includes(other.group) or other.group.includes(@group))
}

fn Group.includes(self, part: Group) -> Bool {
  claim result == covers(self, part)

  has_all(@bands, part.bands) and has_all(@districts, part.districts)
}

fn has_all(sorted: [Size], wanted: [Size]) -> Bool {
  proved require sorted.is_sorted()
  claim result == every position in wanted { sorted.has(position) }

  wanted.all(position => sorted.get(sorted.partition_point(each => each < position)) == position)
}
