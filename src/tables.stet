// An analyst's table as it's read from CSV, and the blanked rows that are made from it.
import csv
import json { Json }
import time { Date }
import ./disclosure { Cell, Count }
import ./periods { Period }
import ./policy { Policy }
import ./screening { Verdict }

// A row's group and period, in the analyst's own words.
pub data Label { districts: Text, ages: Text, period: Text? = none }

// A table that still has all of its counts. It has no format, so it can't be saved by mistake.
pub type Table { pub readonly labels: List<Label>, pub readonly cells: List<Cell> }
  claim @labels.size == @cells.size

// A row that the public may see. A blank has no count, and no reason either, since knowing what a
// count was close to would nearly give it away.
pub data Row { districts: Text, ages: Text, period: Text?, count: Count? }
pub Row is Json

// What a row tells anyone who reads its labels by this policy. It's none for a blank.
pub spec fn cell_in(row: Row, folder_policy: Policy) -> Cell? {
  if row.count is some(count)
      and folder_policy.read_group(row.districts, row.ages) returns group
      and periods.read_optional(row.period) returns period {
    Cell { group, period, count }
  } else {
    none
  }
}

// Each cell's group and period are the ones that its label names.
pub spec fn is_labeled(labels: [Label], cells: [Cell], folder_policy: Policy) -> Bool {
  labels.size == cells.size and every index, label in labels {
    folder_policy.read_group(label.districts, label.ages) returns group
      and group == cells[index].group
      and periods.read_optional(label.period) returns period
      and period == cells[index].period
  }
}

pub type Problem =
  | bad_csv(csv.ParseError)
  | wrong_columns
  | no_rows
  | bad_count(line: Size)
  | bad_group(line: Size, policy.Problem)
  | bad_period(line: Size, periods.Problem)
  | bad_period_option(periods.Problem)
  | column_and_option

pub Problem is Shown {
  fn text(self) -> LogLine {
    match self {
      :bad_csv(e) => "{e}"
      :wrong_columns =>
        "the columns have to be districts, ages and count, and no others except period"
      :no_rows => "the table has no rows"
      :bad_count(line) => "line {line}: the count has to be a whole number, 0 or more"
      :bad_group(line, problem) => "line {line}: {problem}"
      :bad_period(line, problem) => "line {line}: {problem}"
      :bad_period_option(problem) => "--period: {problem}"
      :column_and_option => "--period can't be given for a table that has a period column"
    }
  }
}

const columns: List<Text> = ["districts", "ages", "count"]
const dated_columns: List<Text> = ["districts", "ages", "period", "count"]

// `period_option` acts as a period column that has it in every row.
pub fn Table.read(
  text: Str,
  folder_policy: Policy,
  today: Date,
  period_option: Text? = none,
) -> Table {
  claim if succeeds { is_labeled(result.labels, result.cells, folder_policy) }

  read_rows(text, folder_policy, today, period_option) catch csv.ParseError(e) {
    fail Problem.bad_csv(e)
  }
}

fn read_rows(text: Str, folder_policy: Policy, today: Date, period_option: Text?) -> Table {
  var reader = csv.named_reader(text, ',')
  reader.rename_columns(name => name.trim().lower_ascii())

  // Another column, such as sex, would make a row's group smaller than the one that's checked.
  has_periods = reader.names.sorted() == dated_columns.sorted()
  if not has_periods and reader.names.sorted() != columns.sorted() { fail Problem.wrong_columns }

  if period_option is some(typed) {
    if has_periods { fail Problem.column_and_option }
    _ = Period.read_finished(typed, today) catch problem { fail Problem.bad_period_option(problem) }
  }

  var labels = List<Label>(), cells = List<Cell>()
  while reader.next() {
    label = Label {
      districts: field(reader, "districts"),
      ages: field(reader, "ages"),
      period: if has_periods {
        field(reader, "period")
      } else {
        period_option.map(typed => copy typed.trim())
      },
    }

    group = folder_policy.read_group(label.districts, label.ages) catch problem {
      fail Problem.bad_group(reader.line, problem)
    }

    period = label.period.map(typed => Period.read_finished(typed, today)) catch problem {
      fail Problem.bad_period(reader.line, problem)
    }

    count = field(reader, "count").parse_digits(10) else fail Problem.bad_count(reader.line)
    labels.push(label)
    cells.push(Cell { group, period, count })
  }

  if cells.is_empty() { fail Problem.no_rows }
  Table { labels, cells }
}

fn field(reader: csv.Reader, column: Str) -> Text {
  (reader.get(column) else panic("the header has every column")).trim()
}

pub fn Table.blanked(self, verdicts: [Verdict]) -> List<Row> {
  require verdicts.size == @cells.size
  claim result.size == @cells.size
  claim every index, row in result {
    row.districts == @labels[index].districts
      and row.ages == @labels[index].ages
      and row.period == @labels[index].period
      and if verdicts[index] is :publish {
        row.count == @cells[index].count
      } else {
        row.count is none
      }
  }

  List.filled_by(@cells.size, index => Row {
    districts: @labels[index].districts,
    ages: @labels[index].ages,
    period: @labels[index].period,
    count: if verdicts[index] is :publish { @cells[index].count } else { none },
  })
}

// These are the table's own rows, apart from any blanks.
pub spec fn is_copy_of(rows: [Row], table: Table) -> Bool {
  rows.size == table.cells.size and every index, row in rows {
    row.districts == table.labels[index].districts
      and row.ages == table.labels[index].ages
      and row.period == table.labels[index].period
      and (row.count is none or row.count == table.cells[index].count)
  }
}

pub fn Table.could_make(self, rows: [Row]) -> Bool {
  claim result == is_copy_of(rows, self)

  if rows.size != @cells.size { return false }
  for index, row in rows {
    if Label { districts: row.districts, ages: row.ages, period: row.period } != @labels[index]
        or (row.count is some(count) and count != @cells[index].count) {
      return false
    }
  }

  true
}

pub fn to_csv(rows: [Row]) -> Text {
  var writer = csv.Writer.for_people(',', line_ending: :lf)
  is_dated = rows.any(row => row.period is not none)
  writer.write_row(if is_dated { dated_columns } else { columns })
  for row in rows {
    count = row.count.map(number => "{number}") else ""
    if is_dated {
      writer.write_row([row.districts, row.ages, row.period else "", count])
    } else {
      writer.write_row([row.districts, row.ages, count])
    }
  }

  writer.take_text()
}
