import ./helpers { cell, during, sample_policy, today }

fn read_csv(text: Str) -> Table { Table.read(text, sample_policy(), today) }

fn table_of(rows: Str) -> Table { read_csv("districts,ages,count\n{rows}") }

test "a spreadsheet's export is read, whatever the order of its columns" {
  table = read_csv("\u{feff}Count, Ages ,Districts\r\n 40 ,0-64,\"North;East\"\r\n")
  expect table.labels == [Label { districts: "North;East", ages: "0-64" }]
  expect table.cells == [cell([0, 2], [0, 1], 40)]
}

test "a missing or an extra column is refused" {
  text = each("", "districts,count\nNorth,9", "districts,ages,sex,count\nNorth,all,F,9")
  expect read_csv(text) fails :wrong_columns
}

test "a period column doesn't stand in for another, or let another in" {
  expect read_csv(
    each("districts,period,count", "districts,ages,period,sex,count")
  ) fails :wrong_columns
}

test "a period is kept as it was typed, less its outer spaces" {
  table = read_csv(" Period,districts,ages,count\n 2025-q1 ; 2025-05 ,North,0-17,40\n")
  expect table.labels == [Label { districts: "North", ages: "0-17", period: "2025-q1 ; 2025-05" }]
  expect table.cells == [during("2025-01..2025-03;2025-05", cell([0], [0], 40))]
}

test "one bad period refuses the table, and gives its line" {
  period = each("", " ", "all", "2025-02-30", "2025-03..2025-02", "2024;2024-05", "2025-07-01")
  text = "districts,ages,period,count\nNorth,all,2025-06,7\n\nSouth,all,{period},1"
  expect read_csv(text) fails :bad_period(4, _)
}

test "a count has to be a whole number that isn't negative" {
  count = each("", "-1", "1.5", "<5", "9223372036854775808")
  expect table_of("North,all,7\nSouth,all,{count}") fails :bad_count(3)
}

expect table_of("") fails :no_rows
expect table_of("North,all") fails :bad_csv(_)
expect table_of("North,all,7\n\nWest,all,7") fails :bad_group(4, :unknown_district("West"))

test "a blanked row keeps its label and loses its count" {
  table = table_of("North,0-17,0\nSouth,65+,3\nNorth;South,all,42\nall,all,44")

  // The writer quotes a row that has a semicolon, which some spreadsheets take for a separator.
  expect to_csv(table.blanked([:publish, :too_small, :publish, :near_row(2)]))
    == "districts,ages,count\nNorth,0-17,0\nSouth,65+,\n\"North;South\",\"all\",\"42\"\nall,all,\n"
}

test "a damaged table is read or refused, and never panics" (position: u16, new_byte: u8?) {
  var bytes = copy "districts,ages,count\n\"North;East\",0-17;65+,40\r\nall,all,7\n".bytes
  index = Int(position) % bytes.size
  if new_byte is some(byte) { bytes[index] = byte } else { bytes.truncate(index) }
  _ = read_csv(bytes.utf8_lossy()) catch _ {}
}
