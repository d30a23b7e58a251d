// A slow, plain model of a release folder, written from SPEC.md and NOTES.md. It shares no code
// with the program, and knows nothing of groups: it lists the people and days that a count is
// about.

// A folder starts with the first three, and the others may be added in turn.
const districts: List<Text> = ["North", "South", "East", "West", "Central"]
const bands: List<Text> = ["0-17", "18-64", "65+"]

type Mask = Int where 1 <= it <= 31  // a bit for each district or band
type BandMask = Int where 1 <= it <= 7
type NearCount = Int where 0 <= it <= 30

// The days are counted by hand, from January 1, 2025, and the model reads no dates.
table When     | typed: Str                 | first: Int | last: Int | skips_february: Bool {
  quarter      | "2025-Q1"                  | 1          | 90        | false
  three_months | "2025-03;2025-01..2025-02" | 1          | 90        | false
  january      | "2025-01"                  | 1          | 31        | false
  february     | "2025-02"                  | 32         | 59        | false
  odd_months   | "2025-01;2025-03"          | 1          | 90        | true
  week_five    | "2025-w05"                 | 27         | 33        | false
  to_week_five | "2025..2025-W05"           | 1          | 33        | false
  one_day      | "2025-01-31"               | 31         | 31        | false
}

fn When.days(self) -> Set<Int> {
  var days = Set<Int>()
  for day in @first..=@last {
    if not (@skips_february and day is 32..=59) { _ = days.add(day) }
  }

  days
}

// If it says all, `districts` is what its analyst meant by that.
pub data Sample { districts: Mask, says_all: Bool, bands: BandMask, when: When?, count: NearCount }
pub type Samples = List<Sample> where 1 <= it.size <= 5

data Entry { heading: Text, samples: List<Sample>, counts: List<Int?>, is_withdrawn: Bool = false }

pub type Model { threshold: Int, district_count: Size = 3, entries: List<Entry> = [] }

pub fn Model.new(threshold: Int) -> Model { Model { threshold } }

pub fn Model.latest(self) -> Size { @entries.size }

fn Model.every_district(self) -> Mask { (1 << @district_count) - 1 }

// A table about the districts that there are now. Either every row has a period or none does, so
// the first row decides.
pub fn Model.as_table(self, samples: Samples) -> List<Sample> {
  first = samples[0].when
  @as_read_now(samples.map(sample => Sample {
    ..sample,
    districts: (sample.districts - 1) % @every_district() + 1,
    when: first.map(other => sample.when else other),
  }))
}

// "all" in a new table includes every district that has been added.
pub fn Model.as_read_now(self, samples: [Sample]) -> List<Sample> {
  samples.map(sample => Sample {
    ..sample,
    districts: if sample.says_all { @every_district() } else { sample.districts },
  })
}

// Adds the next district, or the last one again. Returns its name, and whether it's new.
pub fn Model.add_district(edit self) -> (Text, Bool) {
  is_new = @district_count < districts.size
  if is_new { @district_count += 1 }
  (districts[@district_count - 1], is_new)
}

fn chosen(names: [Text], mask: Mask) -> List<Text> {
  names.filter(name => names.find(name) is some(bit) and ((mask >> bit) & 1) == 1)
}

fn Sample.people(self) -> Set<Text> {
  Set.of(
    chosen(districts, @districts)
      .flat_map(district => chosen(bands, @bands).map(band => "{district} {band}"))
  )
}

fn Sample.labels(self) -> List<Text> {
  var labels: List<Text> = [
    if @says_all { "all" } else { chosen(districts, @districts).join(";") },
    chosen(bands, @bands).join(";"),
  ]
  if @when is some(when) { labels.push(when.typed) }
  labels
}

fn header(samples: [Sample]) -> Text {
  if samples[0].when is none { "districts,ages,count\n" } else { "districts,ages,period,count\n" }
}

pub fn to_csv(samples: [Sample]) -> Text {
  header(samples) + samples.map(sample => "{sample.labels().join(",")},{sample.count}\n").join("")
}

fn Sample.covers(self, part: Sample) -> Bool {
  @people().has_all(part.people()) and match (@when, part.when) {
    (some(long), some(short)) => long.days().has_all(short.days())
    else => true
  }
}

fn Model.reveals(self, a: Sample, b: Sample) -> Bool {
  0 < (a.count - b.count).abs() < @threshold and (a.covers(b) or b.covers(a))
}

// Why each row would be blanked, if it would.
fn Model.reasons(self, samples: [Sample]) -> List<Text?> {
  var public = List<(Sample, Text)>(), reasons = List<Text?>()
  for index, entry in @entries {
    note = if entry.is_withdrawn { " (withdrawn, but already seen)" } else { "" }
    for row, sample in entry.samples {
      if entry.counts[row] is not none {
        public.push((sample, "row {row + 1} of release {index + 1}{note}"))
      }
    }
  }

  for row, sample in samples {
    if 0 < sample.count < @threshold {
      reasons.push("below the threshold")
    } else if public.first_where(((other, _)) => @reveals(sample, other)) is some((_, place)) {
      reasons.push("too close to {place}")
    } else {
      reasons.push(none)
      public.push((sample, "row {row + 1} of this table"))
    }
  }

  reasons
}

// A report's lines, without its closing notes.
fn Model.report(self, opening: Str, samples: [Sample]) -> List<Text> {
  var lines = List<Text>()
  for row, reason in @reasons(samples) {
    labels = samples[row].labels()
    label = "{labels[0]}, ages " + labels[1..].join(", ")
    if reason is some(why) { lines.push("  row {row + 1} ({label}): {why}") }
  }

  lines.insert(0, "{opening}: {samples.size - lines.size} published, {lines.size} blanked.")
  lines
}

pub fn Model.check(self, samples: [Sample]) -> List<Text> {
  @report("Nothing was released. As things stand", samples)
}

// The earliest release that gets this table refused, since nobody can tell which "all" is meant.
pub fn Model.with_other_all(self, heading: Str, samples: [Sample]) -> Int? {
  row = try samples.find_where(sample => sample.says_all)
  index = try @entries.find_where(entry => {
    entry.heading == heading
      and entry.samples.map(sample => sample.labels()) == samples.map(sample => sample.labels())
      and entry.samples[row].districts != samples[row].districts
      and List
        .filled_by(samples.size, at => at)
        .all(at => entry.counts[at] is none or entry.counts[at] == samples[at].count)
  })

  index + 1
}

pub fn Model.release(edit self, heading: Str, samples: [Sample]) -> List<Text> {
  reasons = @reasons(samples)
  counts: List<Int?> = List.filled_by(samples.size, row => if reasons[row] is none {
    samples[row].count
  } else {
    none
  })

  for index, entry in @entries {
    if entry.heading == heading
        and not entry.is_withdrawn
        and entry.counts == counts
        and entry.samples.map(sample => sample.labels()) == samples.map(sample => sample.labels()) {
      return @report("Already released as number {index + 1}", samples)
    }
  }

  lines = @report("Released as number {@entries.size + 1}", samples)
  @entries.push(Entry { heading, samples: copy samples, counts })
  lines
}

// What's said to an analyst whom every release so far has overtaken. A release forced a blank if
// the row would have been published just before it, and at no time since.
pub fn Model.rechecks(self, samples: [Sample]) -> List<Text> {
  reasons_after = List.filled_by(@entries.size + 1, size => {
    Model { threshold: @threshold, entries: copy @entries[..size] }.reasons(samples)
  })

  var lines = List<Text>()
  for number in 1..=@entries.size {
    var rows = List<Text>()
    for row in 0..samples.size {
      if reasons_after.find_last_where(reasons => reasons[row] is none) == number - 1 {
        rows.push("row {row + 1}")
      }
    }

    forced = if rows.is_empty() { "no more blanks" } else { "a blank in " + rows.join(", ") }
    lines.push("Release {number} got there first, and forced {forced}.")
  }

  lines
}

// Returns false if there's no such release.
pub fn Model.withdraw(edit self, number: Int) -> Bool {
  edit entry = @entries.get(number - 1) else return false
  entry.is_withdrawn = true
  true
}

// The release as CSV with no quotes, or none if it can't be shown.
pub fn Model.show(self, number: Int) -> Text? {
  entry = try @entries.get(number - 1)
  if entry.is_withdrawn { return none }

  var rows = header(entry.samples)
  for row, sample in entry.samples {
    count = entry.counts[row].map(count => "{count}") else ""
    rows.add("{sample.labels().join(",")},{count}\n")
  }

  rows
}
