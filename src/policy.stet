// A release folder's threshold, districts and age bands, which give every analyst's words one
// meaning. A group that could be named in a way that nobody recognized would escape the checks.
import json { Json }
import unicode
import ./disclosure { Group, Threshold }

// The policy as its owner wrote it.
pub data Terms { threshold: Threshold, districts: List<Text>, age_bands: List<Text> }
pub Terms is Json { is_saved = true }

pub type Policy {
  pub readonly threshold: Threshold,
  district_positions: Map<Text, Size>,  // by `unicode.name_key`
  bands: List<Ages>,
}

// `last` is none if there's no upper end.
data Ages { first: Int, last: Int? }

pub type Problem =
  | empty
  | bad_district_name(Text)
  | repeated_district(Text)
  | unknown_district(Text)
  | bad_ages(Text)
  | band_out_of_step(Text)
  | not_whole_bands(Text)
  | repeated_ages(Text)

pub Problem is Shown {
  fn text(self) -> LogLine {
    match self {
      :empty => "there has to be at least one district and one age band"
      :bad_district_name(name) => "{name} can't be a district's name"
      :repeated_district(name) => "the district {name} is listed twice"
      :unknown_district(name) => "{name} isn't one of this folder's districts"
      :bad_ages(ages) => "{ages} isn't an age or a range, such as 0-17 or 65+"
      :band_out_of_step(ages) => "the age band {ages} doesn't start right after the one before it"
      :not_whole_bands(ages) => "{ages} isn't a run of this folder's age bands"
      :repeated_ages(ages) => "{ages} overlaps other ages in the row"
    }
  }
}

const everyone = "all"

pub fn Policy.new(terms: Terms) -> Policy {
  claim if succeeds { result.threshold == terms.threshold }

  if terms.districts.is_empty() or terms.age_bands.is_empty() { fail Problem.empty }

  var district_positions = Map<Text, Size>()
  for position, name in terms.districts {
    key = unicode.name_key(name)
    if key == ""
        or key == everyone
        or name.has(';')
        or name.chars.any(c => c.is_unsafe_to_print()) {
      fail Problem.bad_district_name(name)
    }

    if district_positions.has(key) { fail Problem.repeated_district(name) }
    district_positions[key] = position
  }

  // With no gaps and no overlaps, a range of ages is a run of bands in at most one way.
  var bands = List<Ages>()
  for text in terms.age_bands {
    band = parse_ages(text) else fail Problem.bad_ages(text)
    if bands.last() is some(previous) and previous.last != band.first - 1 {
      fail Problem.band_out_of_step(text)
    }

    bands.push(band)
  }

  Policy { threshold: terms.threshold, district_positions, bands }
}

// Reads a group such as "North;South" and "0-17;65+". Either may be "all".
pub fn Policy.read_group(self, districts: Str, ages: Str) -> Group {
  Group.of(@read_districts(districts), @read_bands(ages)) else panic("neither list is ever empty")
}

fn Policy.read_districts(self, text: Str) -> List<Size> {
  if means_everyone(text) { return @district_positions.values() }

  var positions = Set<Size>()
  for name in text.split(';') {
    position = @district_positions.get(unicode.name_key(name))
      else fail Problem.unknown_district(name.trim())
    if not positions.add(position) { fail Problem.repeated_district(name.trim()) }
  }

  positions.keys()
}

fn Policy.read_bands(self, text: Str) -> List<Size> {
  if means_everyone(text) { return List.filled_by(@bands.size, position => position) }

  var positions = Set<Size>()
  for run in text.split(';') {
    ages = parse_ages(run) else fail Problem.bad_ages(run.trim())
    first = @bands.find_where(band => band.first == ages.first)
    last = @bands.find_where(band => band.last == ages.last)
    (some(from), some(to)) = (first, last) else fail Problem.not_whole_bands(run.trim())
    for position in from..=to {
      if not positions.add(position) { fail Problem.repeated_ages(run.trim()) }
    }
  }

  positions.keys()
}

fn means_everyone(text: Str) -> Bool { text.trim().equals_no_case_ascii(everyone) }

// Reads "7", "0-17" or "65+".
fn parse_ages(text: Str) -> Ages? {
  if text.trim().strip_suffix("+") is some(digits) {
    return Ages { first: try digits.parse_digits(10), last: none }
  }

  (start, end) = text.trim().cut('-')
  first = try start.parse_digits(10)
  last = try (end else start).parse_digits(10)
  if first <= last { Ages { first, last } } else { none }
}
