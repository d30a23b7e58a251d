// What a count, or a pair of counts, gives away.
import ./periods { Period }
import ./positions { Positions }

// A threshold of 1 would protect nobody, since no count is positive and below it.
pub type Threshold = Int where it >= 2, "must be at least 2"
pub type Count = Int where it >= 0

// The people who live in any of these districts and are in any of these age bands. Each is given by
// its position in the release folder's policy.
pub type Group { pub readonly districts: Positions, pub readonly bands: Positions }
  claim not @districts.is_empty() and not @bands.is_empty()

// A count with no period could be from any time.
pub data Cell { group: Group, period: Period? = none, count: Count }

// Returns none if the group would have nobody in it.
pub fn Group.of(take districts: Positions, take bands: Positions) -> Group? {
  claim (result is none) == ((old districts).is_empty() or (old bands).is_empty())
  claim if result is some(group) {
    group.districts == old districts and group.bands == old bands
  }

  if districts.is_empty() or bands.is_empty() { return none }
  Group { districts, bands }
}

// ## The rule in the spec's words, for claims

pub spec fn is_tiny(amount: Int, threshold: Int) -> Bool { 0 < amount < threshold }

pub spec fn covers(whole: Group, part: Group) -> Bool {
  (every district: Size {
    if part.districts.has(district) { whole.districts.has(district) }
  })
    and (every band: Size {
      if part.bands.has(band) { whole.bands.has(band) }
    })
}

// One period has all of the other's days, or it could have, since one of them isn't given.
pub spec fn may_span(whole: Period?, part: Period?) -> Bool {
  if whole is some(long) and part is some(short) {
    every day: Size {
      if short.days.has(day) { long.days.has(day) }
    }
  }
}

pub spec fn leaks(a: Cell, b: Cell, threshold: Int) -> Bool {
  ((covers(a.group, b.group) and may_span(a.period, b.period))
      or (covers(b.group, a.group) and may_span(b.period, a.period)))
    and (is_tiny(a.count - b.count, threshold) or is_tiny(b.count - a.count, threshold))
}

// ## The harms, without the word "covers"

// A case in this district and age band, on this day, is in the count, if the count has a period or
// was really taken over `unstated`.
spec fn Cell.takes_in(self, unstated: Period, district: Size, band: Size, day: Size) -> Bool {
  @group.districts.has(district)
    and @group.bands.has(band)
    and (@period else unstated).days.has(day)
}

spec fn is_within(part: Cell, part_time: Period, whole: Cell, whole_time: Period) -> Bool {
  every district: Size {
    every band: Size {
      every day: Size {
        if part.takes_in(part_time, district, band, day) {
          whole.takes_in(whole_time, district, band, day)
        }
      }
    }
  }
}

// If every case that one count is about is in another count too, subtracting them counts those that
// are left over. A pair that passes leaves none, or enough, whenever its undated counts were taken.
pub proof fn nobody_is_singled_out(
  whole: Cell,
  whole_time: Period,
  part: Cell,
  part_time: Period,
  threshold: Threshold,
) {
  require is_within(part, part_time, whole, whole_time)
  require not whole.clashes_with(part, threshold) or not part.clashes_with(whole, threshold)
  claim whole.count == part.count or (whole.count - part.count).abs() >= threshold
}

// If each of two dated counts has cases that the other leaves out, neither is lost to the other.
pub proof fn no_safe_count_is_lost(a: Cell, b: Cell, any_time: Period, threshold: Threshold) {
  require a.period is not none and b.period is not none
  require not is_within(a, any_time, b, any_time) and not is_within(b, any_time, a, any_time)
  claim not a.clashes_with(b, threshold)
}

// An undated count clashes with just the counts that it would if nothing had a period.
pub proof fn undated_counts_clash_by_group_alone(undated: Cell, other: Cell, threshold: Threshold) {
  require undated.period is none

  spec without_periods = undated.clashes_with(Cell { ..other, period: none }, threshold)
  claim undated.clashes_with(other, threshold) == without_periods
  claim other.clashes_with(undated, threshold) == without_periods
}

// ## The code that applies it

pub fn Cell.is_small(self, threshold: Threshold) -> Bool {
  claim result == is_tiny(@count, threshold)

  @count != 0 and @count < threshold
}

// Whether subtracting one of these counts from the other would reveal a tiny group.
pub fn Cell.clashes_with(self, other: Cell, threshold: Threshold) -> Bool {
  claim result == leaks(self, other, threshold)

  gap = (@count - other.count).abs()
  gap != 0 and gap < threshold and (@may_cover(other) or other.may_cover(self))
}

fn Cell.may_cover(self, part: Cell) -> Bool {
  claim result == (covers(@group, part.group) and may_span(@period, part.period))

  if @period is some(long) and part.period is some(short) and not long.days.has_all(short.days) {
    return false
  }

  @group.includes(part.group)
}

pub fn Group.includes(self, part: Group) -> Bool {
  claim result == covers(self, part)

  @bands.has_all(part.bands) and @districts.has_all(part.districts)
}
