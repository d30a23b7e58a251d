// An analyst's table as it's read from CSV, and the blanked rows that are made from it.
import csv
import json { Json }
import ./disclosure { Cell, Count }
import ./policy { Policy }
import ./screening { Verdict }

// A row's group, in the analyst's own words.
pub data Label { districts: Text, ages: Text }

// A table that still has all of its counts. It has no format, so it can't be saved by mistake.
pub type Table { pub readonly labels: List<Label>, pub readonly cells: List<Cell> }
  claim @labels.size == @cells.size

// A row that the public may see. A blank has no count, and no reason either, since knowing what a
// count was close to would nearly give it away.
pub data Row { districts: Text, ages: Text, count: Count? }
pub Row is Json

// What a row tells anyone who reads its labels by this policy. It's none for a blank.
pub spec fn cell_in(row: Row, folder_policy: Policy) -> Cell? {
  if row.count is some(count) and folder_policy.read_group(row.districts, row.ages) returns group {
    Cell { group, count }
  } else {
    none
  }
}

// Each cell's group is the one that its label names.
pub spec fn is_labeled(labels: [Label], cells: [Cell], folder_policy: Policy) -> Bool {
  labels.size == cells.size and every index, label in labels {
    folder_policy.read_group(label.districts, label.ages) returns group
      and group == cells[index].group
  }
}

pub type Problem =
  | bad_csv(csv.ParseError)
  | wrong_columns
  | no_rows
  | bad_count(line: Size)
  | bad_group(line: Size, policy.Problem)

pub Problem is Shown {
  fn text(self) -> LogLine {
    match self {
      :bad_csv(e) => "{e}"
      :wrong_columns => "the columns have to be districts, ages and count, and no others"
      :no_rows => "the table has no rows"
      :bad_count(line) => "line {line}: the count has to be a whole number, 0 or more"
      :bad_group(line, problem) => "line {line}: {problem}"
    }
  }
}

const columns: List<Text> = ["districts", "ages", "count"]

pub fn Table.read(text: Str, folder_policy: Policy) -> Table {
  claim if succeeds { is_labeled(result.labels, result.cells, folder_policy) }

  read_rows(text, folder_policy) catch csv.ParseError(e) { fail Problem.bad_csv(e) }
}

fn read_rows(text: Str, folder_policy: Policy) -> Table {
  var reader = csv.named_reader(text, ',')
  reader.rename_columns(name => name.trim().lower_ascii())

  // Another column, such as sex, would make a row's group smaller than the one that's checked.
  if reader.names.sorted() != columns.sorted() { fail Problem.wrong_columns }

  var labels = List<Label>(), cells = List<Cell>()
  while reader.next() {
    label = Label { districts: field(reader, "districts"), ages: field(reader, "ages") }
    group = folder_policy.read_group(label.districts, label.ages) catch problem {
      fail Problem.bad_group(reader.line, problem)
    }

    count = field(reader, "count").parse_digits(10) else fail Problem.bad_count(reader.line)
    labels.push(label)
    cells.push(Cell { group, count })
  }

  if cells.is_empty() { fail Problem.no_rows }
  Table { labels, cells }
}

fn field(reader: csv.Reader, column: Str) -> Text {
  (reader.get(column) else panic("the header has every column")).trim()
}

pub fn Table.blanked(self, verdicts: [Verdict]) -> List<Row> {
  require verdicts.size == @cells.size
  claim result.size == @cells.size
  claim every index, row in result {
    row.districts == @labels[index].districts
      and row.ages == @labels[index].ages
      and if verdicts[index] is :publish {
        row.count == @cells[index].count
      } else {
        row.count is none
      }
  }

  List.filled_by(@cells.size, index => Row {
    districts: @labels[index].districts,
    ages: @labels[index].ages,
    count: if verdicts[index] is :publish { @cells[index].count } else { none },
  })
}

pub fn to_csv(rows: [Row]) -> Text {
  var writer = csv.Writer.for_people(',', line_ending: :lf)
  writer.write_row(columns)
  for row in rows {
    writer.write_row([row.districts, row.ages, row.count.map(count => "{count}") else ""])
  }

  writer.take_text()
}
