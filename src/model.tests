// A slow, plain model of a release folder, written from SPEC.md and NOTES.md. It shares no code
// with the program, and knows nothing of groups: it lists the people that each count is about.

const districts: List<Text> = ["North", "South", "East"]
const bands: List<Text> = ["0-17", "18-64", "65+"]

type Mask = Int where 1 <= it <= 7  // a bit for each district or band
type NearCount = Int where 0 <= it <= 30

pub data Sample { districts: Mask, bands: Mask, count: NearCount }
pub type Samples = List<Sample> where 1 <= it.size <= 5

data Entry { heading: Text, samples: List<Sample>, counts: List<Int?>, is_withdrawn: Bool = false }

pub type Model { threshold: Int, entries: List<Entry> = [] }

pub fn Model.new(threshold: Int) -> Model { Model { threshold } }

pub fn Model.latest(self) -> Size { @entries.size }

fn chosen(names: [Text], mask: Mask) -> List<Text> {
  names.filter(name => names.find(name) is some(bit) and ((mask >> bit) & 1) == 1)
}

fn Sample.people(self) -> Set<Text> {
  Set.of(
    chosen(districts, @districts)
      .flat_map(district => chosen(bands, @bands).map(band => "{district} {band}"))
  )
}

fn Sample.labels(self) -> (Text, Text) {
  (chosen(districts, @districts).join(";"), chosen(bands, @bands).join(";"))
}

pub fn to_rows(samples: [Sample]) -> Text {
  samples.map(sample => "{sample.labels().0},{sample.labels().1},{sample.count}\n").join("")
}

fn Model.reveals(self, a: Sample, b: Sample) -> Bool {
  (a.people().has_all(b.people()) or b.people().has_all(a.people()))
    and 0 < (a.count - b.count).abs() < @threshold
}

// Why each row would be blanked, if it would.
fn Model.reasons(self, samples: [Sample]) -> List<Text?> {
  var public = List<(Sample, Text)>(), reasons = List<Text?>()
  for index, entry in @entries {
    note = if entry.is_withdrawn { " (withdrawn, but already seen)" } else { "" }
    for row, sample in entry.samples {
      if entry.counts[row] is not none {
        public.push((sample, "row {row + 1} of release {index + 1}{note}"))
      }
    }
  }

  for row, sample in samples {
    if 0 < sample.count < @threshold {
      reasons.push("below the threshold")
    } else if public.first_where(((other, _)) => @reveals(sample, other)) is some((_, place)) {
      reasons.push("too close to {place}")
    } else {
      reasons.push(none)
      public.push((sample, "row {row + 1} of this table"))
    }
  }

  reasons
}

// A report's lines, without its closing notes.
fn Model.report(self, opening: Str, samples: [Sample]) -> List<Text> {
  var lines = List<Text>()
  for row, reason in @reasons(samples) {
    (places, ages) = samples[row].labels()
    if reason is some(why) { lines.push("  row {row + 1} ({places}, ages {ages}): {why}") }
  }

  lines.insert(0, "{opening}: {samples.size - lines.size} published, {lines.size} blanked.")
  lines
}

pub fn Model.check(self, samples: [Sample]) -> List<Text> {
  @report("Nothing was released. As things stand", samples)
}

pub fn Model.release(edit self, heading: Str, samples: [Sample]) -> List<Text> {
  reasons = @reasons(samples)
  counts: List<Int?> = List.filled_by(samples.size, row => if reasons[row] is none {
    samples[row].count
  } else {
    none
  })

  for index, entry in @entries {
    if entry.heading == heading
        and not entry.is_withdrawn
        and entry.counts == counts
        and entry.samples.map(sample => sample.labels()) == samples.map(sample => sample.labels()) {
      return @report("Already released as number {index + 1}", samples)
    }
  }

  lines = @report("Released as number {@entries.size + 1}", samples)
  @entries.push(Entry { heading, samples: copy samples, counts })
  lines
}

// What's said to an analyst whom every release so far has overtaken. A release forced a blank if
// the row would have been published just before it, and at no time since.
pub fn Model.rechecks(self, samples: [Sample]) -> List<Text> {
  reasons_after = List.filled_by(@entries.size + 1, size => {
    Model { threshold: @threshold, entries: copy @entries[..size] }.reasons(samples)
  })

  var lines = List<Text>()
  for number in 1..=@entries.size {
    var rows = List<Text>()
    for row in 0..samples.size {
      if reasons_after.find_last_where(reasons => reasons[row] is none) == number - 1 {
        rows.push("row {row + 1}")
      }
    }

    forced = if rows.is_empty() { "no more blanks" } else { "a blank in " + rows.join(", ") }
    lines.push("Release {number} got there first, and forced {forced}.")
  }

  lines
}

// Returns false if there's no such release.
pub fn Model.withdraw(edit self, number: Int) -> Bool {
  edit entry = @entries.get(number - 1) else return false
  entry.is_withdrawn = true
  true
}

// The release's rows as CSV with no quotes, or none if it can't be shown.
pub fn Model.show(self, number: Int) -> Text? {
  entry = try @entries.get(number - 1)
  if entry.is_withdrawn { return none }

  var rows = ""
  for row, sample in entry.samples {
    (places, ages) = sample.labels()
    count = entry.counts[row].map(count => "{count}") else ""
    rows.add("{places},{ages},{count}\n")
  }

  rows
}
