// The days that a count is about, read from text such as "2025-Q1" or "2025-W02..2025-W04;2025-06".
import time { Date }
import ./positions { Positions, Run }

// Each day is given by its position, so every way to write the same days gives the same period.
pub type Period { pub readonly days: Positions }
  claim not @days.is_empty()

pub type Problem = empty | not_a_date(Text) | no_days(Text) | repeated_day | unfinished(today: Date)

pub Problem is Shown {
  fn text(self) -> LogLine {
    match self {
      :empty => "the period, or a part of it, is empty"
      :not_a_date(text) =>
        "{text} isn't a real year, quarter, month, week or day from 1900 on, written as in {forms}"
      :no_days(range) => "the range {range} has no days, since it ends before it starts"
      :repeated_day => "the period has a day twice"
      :unfinished(today) => "the period goes past today, which is {today} in UTC"
    }
  }
}

const forms: LogLine = "2025, 2025-Q1, 2025-03, 2025-W09 or 2025-03-01"
const day_zero = Date { year: 1900, month: 1, day: 1 }

// Reads a period that's being given to a count. One that isn't over would hide which days the count
// really covers.
pub fn Period.read_finished(text: Str, today: Date) -> Period {
  claim if succeeds {
    Period.read(text) returns period and result == period and result.last_day() <= today
  }

  period = Period.read(text)
  if period.last_day() > today { fail Problem.unfinished(today) }
  period
}

pub fn Period.read(text: Str) -> Period {
  // It has the days of each of its ranges, and no others.
  claim if succeeds {
    every day: Size {
      result.days.has(day) == any range in text.split(';') { is_in_range(range, day) }
    }
  }

  var runs = List<Run>()
  spec ranges = text.split(';').remaining()
  for done, range in text.split(';') {
    invariant done <= ranges.size and _rest.remaining() == ranges[done..] and runs.size == done
    invariant every index, run in runs { read_range(ranges[index]) returns named and named == run }

    runs.push(read_range(range))
  }

  Period { days: Positions.of_runs(runs) else fail Problem.repeated_day }
}

spec fn is_in_range(range: Str, day: Size) -> Bool {
  read_range(range) returns run and run.has(day)
}

// Reads the period of a row that may have none.
pub fn read_optional(text: Text?) -> Period? {
  claim if succeeds {
    if text is some(typed) {
      Period.read(typed) returns period and result == period
    } else {
      result is none
    }
  }

  Period.read(try text)
}

pub fn Period.first_day(self) -> Date { date_at(@days.ends().first) }

pub fn Period.last_day(self) -> Date { date_at(@days.ends().last) }

fn date_at(position: Size) -> Date {
  day_zero.plus_days(position) else panic("a period's days came from dates")
}

// Reads "A..B", or just "A".
fn read_range(text: Str) -> Run {
  (start, end) = text.cut_text("..")
  from = read_unit(start)
  to = read_unit(end else return from)
  if to.last < from.first { fail Problem.no_days(text.trim()) }
  Run { first: from.first, last: to.last }
}

fn read_unit(text: Str) -> Run {
  if text.is_blank() { fail Problem.empty }
  (first, last) = parse_unit(text.trim()) else fail Problem.not_a_date(text.trim())
  Run { first: time.days_between(day_zero, first), last: time.days_between(day_zero, last) }
}

// Returns the first and last days of a year, a quarter, a month, an ISO week or a day.
fn parse_unit(text: Str) -> (Date, Date)? {
  (digits, after_year) = text.cut('-')
  year = try parse_number(digits, width: 4)
  if year < day_zero.year { return none }
  rest = after_year else return months(year, 1, 12)
  match try rest.get(0) {
    'Q' | 'q' => {
      quarter = try parse_number(rest.bytes[1..], width: 1)
      months(year, 3 * quarter - 2, 3 * quarter)
    }
    'W' | 'w' => iso_week(year, try parse_number(rest.bytes[1..], width: 2))
    _ if rest.has('-') => Date.parse(text).map(day => (day, day))
    else => {
      month = try parse_number(rest, width: 2)
      months(year, month, month)
    }
  }
}

fn parse_number(digits: [u8], width: Size) -> Int? {
  if digits.size == width { digits.parse_digits(10) } else { none }
}

fn months(year: Int, first: Int, last: Int) -> (Date, Date)? {
  (try Date.of(year, first, 1), (try Date.of(year, last, 1)).year_month().last_day())
}

// Week 1 is the one that has January 4, and only some years have a week 53.
fn iso_week(year: Int, week: Int) -> (Date, Date)? {
  monday = try (try Date.of(year, 1, 4)).monday().plus_days(7 * (week - 1))
  if monday.iso_week() == (year, week) { (monday, try monday.plus_days(6)) } else { none }
}
