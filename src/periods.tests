fn span(text: Str) -> Text {
  period = Period.read(text)
  "{period.first_day()} to {period.last_day()}, {period.days.size()} days"
}

expect span("1900") == "1900-01-01 to 1900-12-31, 365 days"
expect span("2024-Q1") == "2024-01-01 to 2024-03-31, 91 days"
expect span("2025-Q4") == "2025-10-01 to 2025-12-31, 92 days"
expect span("2000-02") == "2000-02-01 to 2000-02-29, 29 days"
expect span("2025-03-01") == "2025-03-01 to 2025-03-01, 1 days"
expect span("2025-W01") == "2024-12-30 to 2025-01-05, 7 days"
expect span("2020-W53") == "2020-12-28 to 2021-01-03, 7 days"
expect span("2025-03-15..2025") == "2025-03-15 to 2025-12-31, 292 days"
expect span("2025..2025-W09") == "2025-01-01 to 2025-03-02, 61 days"
expect span("2025-03;2025-01") == "2025-01-01 to 2025-03-31, 62 days"
expect span("1900-W01..9999") == "1900-01-01 to 9999-12-31, 2958464 days"

test "every way to write the same days gives the same period" {
  text = each(
    "2025-q1",
    "2025-01..2025-03",
    "2025-01;2025-02;2025-03",
    " 2025-03 ; 2025-01-01 .. 2025-02 ",
    "2025..2025-w13;2025-03-31",
  )

  expect Period.read(text) == Period.read("2025-Q1")
}

fn expect_not_dates(texts: [Str]) {
  for text in texts {
    for period in ["{text}", "2020..{text}", "{text}..2026", "2020;{text}"] {
      expect Period.read(period) fails :not_a_date(_)
    }
  }
}

test "a form that isn't known is refused" {
  expect_not_dates(["all", "25", "02025", "+202", "2025-", "2025-3", "2025-W9", "2025-Q01"])
  expect_not_dates(["2025-3-1", "2025W09", "2025 -03", "2025-Q 1", "2025/03", "2025-W09-1"])
  expect_not_dates(["2025-03-01T00:00", "2025.2026", "2025-é", "2023..2024..2025", "2024...2025"])
}

test "a date or a week that doesn't exist is refused" {
  expect_not_dates(["1899", "1899-12-31", "2025-00", "2025-13", "2025-Q0", "2025-Q5"])
  expect_not_dates(["2025-W00", "2025-W53", "2020-W54", "9999-W52"])
  expect_not_dates(["1900-02-29", "2025-02-29", "2025-04-31", "2025-01-00"])
}

expect Period.read(each("", " ", "2025;", ";2025", "2025..", "..2025", "2024;;2025")) fails :empty
expect Period.read(each("2025..2024", "2025-03-02..2025-03-01")) fails :no_days(_)

test "a period can't have a day twice" {
  text = each("2025;2025", "2025-03-01;2025", "2025-01;2025-06;2025-W05")
  expect Period.read(text) fails :repeated_day
}

test "a new period may end today, but not tomorrow" {
  today = Date { year: 2025, month: 3, day: 30 }
  finished = each("2025-03-30", "2025-W13", "2025..2025-02")
  unfinished = each("2025-03-31", "2025-03", "2025-04;2025-01")
  expect Period.read_finished(finished, today) == Period.read(finished)
  expect Period.read_finished(unfinished, today) fails :unfinished(_)
}

type Year = Int where 1900 <= it <= 9998

test "a year's quarters, months and days make up the year" (year: Year) {
  whole = Period.read("{year}")
  days = whole.first_day().through(whole.last_day())
  expect Period.read(days.map(day => "{day}").join(";")) == whole
  expect Period.read(List.filled_by(4, index => "{year}-Q{index + 1}").join(";")) == whole
  expect Period.read(List.filled_by(12, index => "{year}-{(index + 1).zero_pad(2)}").join(";"))
    == whole
}

test "a year has a week for each of its Thursdays, from Monday to Sunday" (year: Year) {
  whole = Period.read("{year}")
  thursdays = whole.first_day().through(whole.last_day()).filter(day => day.weekday() == 4)
  for index, thursday in thursdays {
    week = Period.read("{year}-W{(index + 1).zero_pad(2)}")
    expect thursday.plus_days(-3) == week.first_day() and thursday.plus_days(3) == week.last_day()
  }

  expect Period.read("{year}-W{thursdays.size + 1}") fails :not_a_date(_)
}

test "a damaged period is read or refused, and never panics" (position: u16, new_text: Text) {
  text = "1900;2020-Q1..2020-W53;2024-02-29..9999-12"
  index = Int(position) % text.size
  _ = span(text[..index] + new_text + text[index + 1..]) catch _ {}
}
