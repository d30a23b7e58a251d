// What an analyst is told about a table. A report names rows and releases, and never a count, so
// it's given only the table's labels.
import printf
import time
import unicode
import ./disclosure { Threshold }
import ./draft { Draft }
import ./periods { Period }
import ./publishing { Outcome }
import ./release_folder { Release, Withdrawal }
import ./screening { Verdict }
import ./tables { Label, Row }

pub const caveat =
  "Only pairs of counts were checked. Three or more together may still reveal a tiny group.\n"

const privacy = "Keep this report to yourself, since its reasons narrow down the blanked counts.\n"

pub fn of_check(labels: [Label], verdicts: [Verdict], withdrawn: Set<Size>) -> Text {
  "Nothing was released. As things stand: {totals(verdicts)}.\n"
    + blanks(labels, verdicts, withdrawn)
    + caveat
}

pub fn of_release(labels: [Label], outcome: Outcome) -> Text {
  verb = if outcome.is_repeat { "Already released" } else { "Released" }
  "{verb} as number {outcome.number}: {totals(outcome.draft.verdicts)}.\n"
    + rechecks(outcome.draft)
    + blanks(labels, outcome.draft.verdicts, outcome.withdrawn)
    + caveat
}

const list_headings: List<Text> = [
  "number", "date", "analyst", "published", "blanked", "period", "title", "status",
]

const period_column = 5

pub fn list_line(number: Size, release: Release, withdrawal: Withdrawal?) -> List<Text> {
  blanked = release.rows.count(row => row.count is none)
  [
    "{number}",
    "{time.date(release.released_at)}",
    release.analyst,
    "{release.rows.size - blanked}",
    "{blanked}",
    day_range(release.rows),
    release.title,
    if withdrawal is some(notice) {
      "withdrawn by {notice.analyst}: {notice.reason}"
    } else {
      "current"
    },
  ]
}

// The earliest and the latest day of any row, or nothing if they're undated.
fn day_range(rows: [Row]) -> Text {
  var typed = rows.filter_map(row => row.period)
  typed.dedup()
  given = typed.map(text => Period.read(text))
  earliest = given.map(period => period.first_day()).min() else return ""
  latest = given.map(period => period.last_day()).max() else return ""
  "{earliest}..{latest}"
}

pub fn of_releases(threshold: Threshold, lines: List<List<Text>>) -> Text {
  var table = [list_headings] + lines
  if lines.all(line => line[period_column].is_empty()) {
    for edit line in table { _ = line.remove(period_column) }
  }

  unicode.format_table(table, []) + "The threshold is {threshold}.\n" + caveat
}

fn rechecks(draft: Draft) -> Text {
  var lines = ""
  for newcomer in draft.overtaken_by {
    rows = draft.forced_by.keys().filter(row => draft.forced_by[row] == newcomer).sorted()
    forced = if rows.is_empty() {
      "no more blanks"
    } else {
      "a blank in " + rows.map(row => "row {row + 1}").join(", ")
    }

    lines.add("Release {newcomer} got there first, and forced {forced}.\n")
  }

  lines
}

fn totals(verdicts: [Verdict]) -> Text {
  published = verdicts.count(verdict => verdict is :publish)
  "{published} published, {verdicts.size - published} blanked"
}

fn blanks(labels: [Label], verdicts: [Verdict], withdrawn: Set<Size>) -> Text {
  var lines = ""
  for row, verdict in verdicts {
    why = reason(verdict, withdrawn) else continue
    label = labels[row]
    period = label.period.map(typed => ", {typed}") else ""
    group = printf.replace_control_chars("{label.districts}, ages {label.ages}{period}")
    lines.add("  row {row + 1} ({group}): {why}\n")
  }

  if lines.is_empty() { "" } else { lines + privacy }
}

fn reason(verdict: Verdict, withdrawn: Set<Size>) -> Text? {
  match verdict {
    :publish => none
    :too_small => "below the threshold"
    :near_release(place) => {
      note = if withdrawn.has(place.release) { " (withdrawn, but already seen)" } else { "" }
      "too close to row {place.row + 1} of release {place.release}{note}"
    }
    :near_row(row) => "too close to row {row + 1} of this table"
  }
}
