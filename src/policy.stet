// A release folder's threshold, districts and age bands, which give every analyst's words one
// meaning. A group that could be named in a way that nobody recognized would escape the checks.
import json { Json }
import system { unquoted_line }
import unicode
import ./disclosure { Group, Threshold }
import ./positions { Positions }
import ./spelling { spelling_key }

// The policy as its owner wrote it.
pub data Terms { threshold: Threshold, districts: List<Text>, age_bands: List<Text> }
pub Terms is Json { is_saved = true }

pub type Policy {
  pub readonly threshold: Threshold,
  pub readonly version: Size = 0,  // starts at 0, and goes up by one with each added district
  districts: Districts,
  bands: List<Ages>,
}
  claim @districts.positions.size > 0 and @bands.size > 0
  claim are_in_step(@bands)

type Districts {
  names: List<Text> = [],              // as they were saved
  positions: Map<Text, Size> = Map(),  // by `unicode.name_key`
}
  // So "all" is the first so many districts, in the order that they were given and added.
  claim every position: Size {
    @positions.values().has(position) == (position < @positions.size)
  }

  // Every district has its saved name.
  claim @names.size == @positions.size
    and every position, name in @names { @positions.get(unicode.name_key(name)) == position }

// `last` is none if there's no upper end.
data Ages { first: Int, last: Int? }

spec fn Ages.has(self, age: Int) -> Bool {
  @first <= age and if @last is some(last) { age <= last }
}

// No band is empty, each starts right after the one before it, and no two share an age.
spec fn are_in_step(bands: [Ages]) -> Bool {
  every position, band in bands {
    band.has(band.first)
      and (if position > 0 { bands[position - 1].last == band.first - 1 })
      and every lower in bands[..position] { lower.last is some(last) and last < band.first }
  }
}

pub type Problem =
  | empty
  | bad_district_name(Text)
  | repeated_district(Text)
  | second_spelling(name: Text, saved: Text)
  | unknown_district(Text)
  | bad_ages(Text)
  | band_out_of_step(Text)
  | not_whole_bands(Text)
  | repeated_ages(Text)

pub Problem is Shown {
  fn text(self) -> LogLine {
    match self {
      :empty => "there has to be at least one district and one age band"
      :bad_district_name(name) => "{name} can't be a district's name"
      :repeated_district(name) => "the district {name} is listed twice"
      // In quotes, a name that has a quote or a backslash would be escaped, and so misspelled.
      :second_spelling(name, saved) =>
        "{name} looks like a second spelling of the district {unquoted_line(saved)}"
      :unknown_district(name) => "{name} isn't one of this folder's districts"
      :bad_ages(ages) => "{ages} isn't an age or a range, such as 0-17 or 65+"
      :band_out_of_step(ages) => "the age band {ages} doesn't start right after the one before it"
      :not_whole_bands(ages) => "{ages} isn't a run of this folder's age bands"
      :repeated_ages(ages) => "{ages} overlaps other ages in the row"
    }
  }
}

const everyone = "all"

pub fn Policy.new(terms: Terms) -> Policy {
  claim if succeeds { result.threshold == terms.threshold and result.version == 0 }

  // Each district has a position of its own, and each band has the ages that were given.
  claim if succeeds {
    every position, name in terms.districts { result.position_of(name) == position }
  }

  claim if succeeds { result.has_bands(terms.age_bands) }

  if terms.districts.is_empty() or terms.age_bands.is_empty() { fail Problem.empty }

  var districts = Districts {}
  for done, name in terms.districts {
    invariant districts.names == terms.districts[..done]

    districts.add(name)
  }

  // With no gaps and no overlaps, a range of ages is a run of bands in at most one way.
  var bands = List<Ages>()
  for text in terms.age_bands {
    band = parse_ages(text) else fail Problem.bad_ages(text)
    if bands.last() is some(previous) and previous.last != band.first - 1 {
      fail Problem.band_out_of_step(text)
    }

    bands.push(band)
  }

  Policy { threshold: terms.threshold, districts, bands }
}

// Gives the name the next position. It fails if the name is invalid or is there already.
fn Districts.add(edit self, name: Str) {
  claim if succeeds {
    not (old @positions).has(unicode.name_key(name)) and @names == old @names + [name]
  } else {
    identical(self, old self)
  }

  key = district_key(name)
  if @positions.has(key) { fail Problem.repeated_district(name) }
  @positions[key] = @names.size
  @names.push(name)
}

// What a district is looked up by. It fails for a name that a table couldn't give.
fn district_key(name: Str) -> Text {
  key = unicode.name_key(name)
  if key == "" or key == everyone or name.has(';') or name.chars.any(c => c.is_unsafe_to_print()) {
    fail Problem.bad_district_name(name)
  }

  key
}

// It fails, and changes nothing, for a name that `Policy.new` would refuse after the others.
pub fn Policy.add_district(edit self, name: Str) {
  claim if succeeds {
    (old self).position_of(name) is none
      and @builds_on(old self, 1)
      and @position_of(name) == (old self).district_count()
  } else {
    identical(self, old self)
  }

  claim if fails :repeated_district(_) { @position_of(name) is not none }

  @districts.add(name)
  @version += 1
}

// It fails for a name that no district could have.
pub fn Policy.has_district(self, name: Str) -> Bool {
  claim if succeeds { result == (@position_of(name) is not none) }

  @districts.positions.has(district_key(name))
}

// Returns the saved name of the first district that this name may be another spelling of.
pub fn Policy.find_spelling(self, name: Str) -> Text? {
  claim if result is some(saved) {
    @districts.names.has(saved) and spelling_key(saved) == spelling_key(name)
  } else {
    not @has_spelling_of(name)
  }

  key = spelling_key(name)
  @districts.names.first_where(saved => spelling_key(saved) == key)
}

pub spec fn Policy.has_spelling_of(self, name: Str) -> Bool {
  any saved in @districts.names { spelling_key(saved) == spelling_key(name) }
}

// It has this many more districts than the earlier policy, and nothing else has changed or moved.
pub spec fn Policy.builds_on(self, earlier: Policy, more: Int) -> Bool {
  @threshold == earlier.threshold
    and @bands == earlier.bands
    and @version == earlier.version + more
    and @districts.positions.size == earlier.districts.positions.size + more
    and every key, position in earlier.districts.positions {
      @districts.positions.get(key) == position
    }
}

pub fn Policy.district_count(self) -> Size { @districts.positions.size }

pub spec fn Policy.position_of(self, district: Str) -> Size? {
  @districts.positions.get(unicode.name_key(district))
}

pub spec fn Policy.has_bands(self, texts: [Text]) -> Bool {
  @bands.size == texts.size
    and every position, text in texts { parse_ages(text) == @bands[position] }
}

// The text is "all", or has the name of the district at this position.
pub spec fn Policy.names_district(self, text: Str, position: Size) -> Bool {
  if means_everyone(text) {
    @districts.positions.values().has(position)
  } else {
    any name in text.split(';') { @position_of(name) == position }
  }
}

// The text is "all", or has a range that takes in the band at this position.
pub spec fn Policy.names_band(self, text: Str, position: Size) -> Bool {
  if means_everyone(text) {
    position < @bands.size
  } else {
    any run in text.split(';') { @is_in_run(run, position) }
  }
}

spec fn Policy.is_in_run(self, run: Str, position: Size) -> Bool {
  position < @bands.size and parse_ages(run) is some(ages) and ages.has(@bands[position].first)
}

// Reads a group such as "North;South" and "0-17;65+". Either may be "all".
pub fn Policy.read_group(self, districts: Str, ages: Str) -> Group {
  claim if succeeds {
    every position: Size {
      result.districts.has(position) == @names_district(districts, position)
        and result.bands.has(position) == @names_band(ages, position)
    }
  }

  Group.of(@read_districts(districts), Positions.of(@read_bands(ages)))
    else panic("neither set is ever empty")
}

fn Policy.read_districts(self, text: Str) -> Positions {
  claim if succeeds {
    not result.is_empty()
      and every position: Size { result.has(position) == @names_district(text, position) }
  }

  if means_everyone(text) { return Positions.below(@district_count()) }

  var positions = Set<Size>()
  spec names = text.split(';').remaining()
  for done, name in text.split(';') {
    invariant done <= names.size and _rest.remaining() == names[done..]
    invariant every position: Size {
      positions.has(position) == any earlier in names[..done] { @position_of(earlier) == position }
    }

    position = @districts.positions.get(unicode.name_key(name))
      else fail Problem.unknown_district(name.trim())
    if not positions.add(position) { fail Problem.repeated_district(name.trim()) }
  }

  Positions.of(positions.keys())
}

fn Policy.read_bands(self, text: Str) -> List<Size> {
  claim if succeeds {
    result.size > 0 and every position: Size { result.has(position) == @names_band(text, position) }
  }

  if means_everyone(text) { return List.filled_by(@bands.size, position => position) }

  var positions = Set<Size>()
  spec runs = text.split(';').remaining()
  for done, run in text.split(';') {
    invariant done <= runs.size and _rest.remaining() == runs[done..]
    invariant done == 0 or positions.size > 0
    invariant every position: Size {
      positions.has(position) == any earlier in runs[..done] { @is_in_run(earlier, position) }
    }

    ages = parse_ages(run) else fail Problem.bad_ages(run.trim())
    first = @bands.find_where(band => band.first == ages.first)
    last = @bands.find_where(band => band.last == ages.last)
    (some(from), some(to)) = (first, last) else fail Problem.not_whole_bands(run.trim())
    prove from <= to
    prove every position: Size { @is_in_run(run, position) == (from <= position <= to) }
    spec before = positions
    for position in from..=to {
      invariant every other: Size {
        positions.has(other) == (before.has(other) or from <= other < position)
      }

      if not positions.add(position) { fail Problem.repeated_ages(run.trim()) }
    }
  }

  positions.keys()
}

pub fn means_everyone(text: Str) -> Bool { text.trim().equals_no_case_ascii(everyone) }

// Reads "7", "0-17" or "65+".
fn parse_ages(text: Str) -> Ages? {
  if text.trim().strip_suffix("+") is some(digits) {
    return Ages { first: try digits.parse_digits(10), last: none }
  }

  (start, end) = text.trim().cut('-')
  first = try start.parse_digits(10)
  last = try (end else start).parse_digits(10)
  if first <= last { Ages { first, last } } else { none }
}
