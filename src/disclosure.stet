// What a count, or a pair of counts, gives away.
import ./positions { Positions }

// A threshold of 1 would protect nobody, since no count is positive and below it.
pub type Threshold = Int where it >= 2, "must be at least 2"
pub type Count = Int where it >= 0

// The people who live in any of these districts and are in any of these age bands. Each is given by
// its position in the release folder's policy.
pub type Group { pub readonly districts: Positions, pub readonly bands: Positions }
  claim not @districts.is_empty() and not @bands.is_empty()

pub data Cell { group: Group, count: Count }

// Returns none if the group would have nobody in it.
pub fn Group.of(take districts: Positions, take bands: Positions) -> Group? {
  claim (result is none) == ((old districts).is_empty() or (old bands).is_empty())
  claim if result is some(group) {
    group.districts == old districts and group.bands == old bands
  }

  if districts.is_empty() or bands.is_empty() { return none }
  Group { districts, bands }
}

// ## The rule in the spec's words, for claims

pub spec fn is_tiny(amount: Int, threshold: Int) -> Bool { 0 < amount < threshold }

pub spec fn covers(whole: Group, part: Group) -> Bool {
  (every district: Size {
    if part.districts.has(district) { whole.districts.has(district) }
  })
    and (every band: Size {
      if part.bands.has(band) { whole.bands.has(band) }
    })
}

pub spec fn leaks(a: Cell, b: Cell, threshold: Int) -> Bool {
  (covers(a.group, b.group) or covers(b.group, a.group))
    and (is_tiny(a.count - b.count, threshold) or is_tiny(b.count - a.count, threshold))
}

// The harm, without the word "covers": if everyone whom one count is about is in another count too,
// subtracting them counts those who are left over. A pair that passes leaves none, or enough.
pub proof fn nobody_is_singled_out(whole: Cell, part: Cell, threshold: Threshold) {
  require every district: Size {
    every band: Size {
      if part.group.districts.has(district) and part.group.bands.has(band) {
        whole.group.districts.has(district) and whole.group.bands.has(band)
      }
    }
  }

  require not whole.clashes_with(part, threshold) or not part.clashes_with(whole, threshold)
  claim whole.count == part.count or (whole.count - part.count).abs() >= threshold
}

// ## The code that applies it

pub fn Cell.is_small(self, threshold: Threshold) -> Bool {
  claim result == is_tiny(@count, threshold)

  @count != 0 and @count < threshold
}

// Whether subtracting one of these counts from the other would reveal a tiny group.
pub fn Cell.clashes_with(self, other: Cell, threshold: Threshold) -> Bool {
  claim result == leaks(self, other, threshold)

  gap = (@count - other.count).abs()
  gap != 0 and gap < threshold and (@group.includes(other.group) or other.group.includes(@group))
}

fn Group.includes(self, part: Group) -> Bool {
  claim result == covers(self, part)

  @bands.has_all(part.bands) and @districts.has_all(part.districts)
}
