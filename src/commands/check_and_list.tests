// The commands that only report, `check` and `list`.
import time
import server/scenarios { run_command, write_file }
import ../main {
  caveat, output_of, prepare, prepare_dated, privacy, release_rows, saved_policy, with_empty_disk,
  with_folder, withdraw_first, write_release,
}

test "a check says what would be blanked, and saves nothing" with scenarios {
  with_folder(() => {
    _ = release_rows("ann", "North,all,40\n")
    _ = prepare("bob", "North,0-64,39\nSouth,all,50\n")
    expect output_of("check shared bob.csv") == """
      Nothing was released. As things stand: 1 published, 1 blanked.
        row 1 (North, ages 0-64): too close to row 1 of release 1
      {privacy}{caveat}
      """
    expect release_rows("cat", "South,all,51\n").starts_with("Released as number 2: 1 published")
  })
}

test "a check gives the reasons that a release would, for every earlier release" with scenarios {
  with_folder(() => {
    for row in ["North,all,40\n", "South,all,50\n", "East,all,60\n"] {
      _ = release_rows("ann", row)
    }

    _ = output_of("withdraw shared 2 --analyst ann --reason Miscounted")
    command = prepare("bob", "East,18+,59\nSouth,18+,49\nNorth,18+,39\nNorth,65+,9\n")
    reasons = """
      1 published, 3 blanked.
        row 1 (East, ages 18+): too close to row 1 of release 3
        row 2 (South, ages 18+): too close to row 1 of release 2 (withdrawn, but already seen)
        row 3 (North, ages 18+): too close to row 1 of release 1
      {privacy}{caveat}
      """
    expect output_of("check shared bob.csv") == "Nothing was released. As things stand: {reasons}"
    expect output_of(command) == "Released as number 4: {reasons}"
  })
}

test "a check is refused while an earlier release can't be read" with scenarios {
  with_folder(() => {
    _ = release_rows("ann", "North,all,40\n")
    _ = release_rows("bob", "South,all,50\n")
    write_file("shared/release-000002.json", "")
    outcome = run_command("check shared ann.csv")
    expect outcome.exit_code == 1 and outcome.stdout == ""
    expect outcome.stderr.starts_with(`safe-tables: "shared/release-000002.json" is damaged`)
  })
}

test "the list has a line for each release" with scenarios {
  with_folder(() => {
    _ = release_rows("ann", "North,all,40\nEast,all,1\nSouth,all,0\n")
    _ = release_rows("bob", "South,all,50\n")
    _ = output_of(withdraw_first)
    today = time.date(Clock.now())
    expect output_of("list shared") == """
      number  date        analyst  published  blanked  title  status
      1       {today}  ann      2          1        Cases  withdrawn by bob: Miscounted
      2       {today}  bob      1          0        Cases  current
      The threshold is 5.
      {caveat}
      """
  })
}

test "the list's date changes at midnight in UTC" with scenarios {
  with_folder(() => {
    (moment, date) =
      each(("2027-06-30T23:59:59Z", "2027-06-30"), ("2027-07-01T00:00:00Z", "2027-07-01"))

    write_release(1, [], analyst: "ann", released_at: moment)
    expect output_of("list shared").lines()[1].starts_with("1       {date}  ann")
  })
}

test "a label or a title can't add a line to a report" with scenarios {
  with_folder(() => {
    command = prepare("ann", "\"North;\nEast\",all,3\n").replace("Cases", "'Cases\n2'")
    expect output_of(command).lines()[1]
      == "  row 1 (North;\u{fffd}East, ages all): below the threshold"
    expect output_of("list shared").lines()[1].ends_with("Cases\u{fffd}2  current")
  })
}

// It has dated, undated and withdrawn releases, and one that was made after the West was added.
fn write_mixed_folder() {
  write_file("shared/policy.json", saved_policy)
  write_file("shared/district-000001.json", `{"name":"West"}`)
  winter: [Str] = [
    `{"districts":"North","ages":"65+","period":"2025-01","count":41}`,
    `{"districts":"South","ages":"0-17","period":"2025-02","count":70}`,
    `{"districts":"East","ages":"all","period":"2025-W01"}`,
  ]
  totals: [Str] = [
    `{"districts":"all","ages":"65+","count":43}`,
    `{"districts":"all","ages":"0-17","count":72}`,
    `{"districts":"East","ages":"18-64","count":99}`,
  ]
  west: [Str] = [
    `{"districts":"West","ages":"18-64","period":"2025-03","count":101}`,
    `{"districts":"West","ages":"0-17","period":"2025-03","count":68}`,
  ]

  write_release(1, winter, "Ann", "Winter", "2025-04-01T23:59:59Z")
  write_release(2, totals, "Bob", "Totals", "2025-04-02T00:00:00Z")
  write_release(3, west, "Cat", "West", "2025-05-06T09:30:00Z", added_districts: 1)
  write_file(
    "shared/withdrawal-000002.json",
    `{"analyst":"Bob","reason":"Too early","withdrawn_at":"2025-04-03T09:30:00Z"}`,
  )
}

test "a check and the list take in every kind of release at once" with scenarios {
  with_empty_disk(() => {
    write_mixed_folder()
    rows = """
      all,65+,2025-Q1,44
      all,65+,2025-02,44
      all,0-17,2025-03,69
      all,18-64,2025-03,103
      all,18-64,2025-04,104
      West,0-17,2025-02,71
      all,0-17,2025-02,70
      """
    _ = prepare_dated("dan", rows)
    withdrawn = "of release 2 (withdrawn, but already seen)"
    expect output_of("check shared dan.csv") == """
      Nothing was released. As things stand: 2 published, 5 blanked.
        row 1 (all, ages 65+, 2025-Q1): too close to row 1 of release 1
        row 2 (all, ages 65+, 2025-02): too close to row 1 {withdrawn}
        row 3 (all, ages 0-17, 2025-03): too close to row 2 {withdrawn}
        row 4 (all, ages 18-64, 2025-03): too close to row 3 {withdrawn}
        row 7 (all, ages 0-17, 2025-02): too close to row 2 {withdrawn}
      {privacy}{caveat}
      """
    expect output_of("list shared") == """
      number  date        analyst  published  blanked  period                  title   status
      1       2025-04-01  Ann      2          1        2024-12-30..2025-02-28  Winter  current
      2       2025-04-02  Bob      3          0                                Totals  withdrawn by Bob: Too early
      3       2025-05-06  Cat      2          0        2025-03-01..2025-03-31  West    current
      The threshold is 5.
      {caveat}
      """
  })
}
