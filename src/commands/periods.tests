// Tables whose counts have periods.
import tasks
import time
import server/scenarios { remove_file, run_command, write_file }
import ../main {
  blank_row, caveat, dated_header, north_row, output_of, prepare, prepare_dated, privacy, refusal,
  release_dated, release_rows, saved_file, with_folder, write_release,
}

const first_quarter = """
  North,all,2025-01,40
  North,all,2025-02,42
  North,all,2025-01..2025-02,82
  North,all,2025-Q1,85
  all,all,2025-03,44
  North,65+,2025-03,3
  North,all,2025-01;2025-03,43
  """

test "months don't clash with each other, but can with a period that has them" with scenarios {
  with_folder(() => {
    expect release_dated("ann", first_quarter) == """
      Released as number 1: 4 published, 3 blanked.
        row 4 (North, ages all, 2025-Q1): too close to row 3 of this table
        row 6 (North, ages 65+, 2025-03): below the threshold
        row 7 (North, ages all, 2025-01;2025-03): too close to row 1 of this table
      {privacy}{caveat}
      """
    expect output_of("show shared 1").starts_with("{dated_header}North,all,2025-01,40\n")
    expect output_of("show shared 1").contains("\nNorth,all,2025-Q1,\n")
  })
}

test "--period dates every row, and an undated table is compared with them all" with scenarios {
  with_folder(() => {
    _ = release_dated("ann", first_quarter)
    weeks = prepare("bob", "North,all,38\nSouth,all,41\n")
    expect output_of("{weeks} --period 2025-W02..2025-W04") == """
      Released as number 2: 1 published, 1 blanked.
        row 1 (North, ages all, 2025-W02..2025-W04): too close to row 1 of release 1
      {privacy}{caveat}
      """
    reasons = """
      1 published, 1 blanked.
        row 1 (North, ages all, 2025-W06..2025-W08): too close to row 2 of release 1
      {privacy}{caveat}
      """
    expect output_of("check shared bob.csv --period 2025-W06..2025-W08")
      == "Nothing was released. As things stand: {reasons}"
    expect output_of("{weeks} --period 2025-W06..2025-W08") == "Released as number 3: {reasons}"
    expect output_of("show shared 2")
      == "{dated_header}North,all,2025-W02..2025-W04,\nSouth,all,2025-W02..2025-W04,41\n"

    _ = prepare("cat", "North;East,all,80\nEast,all,60\nSouth,18+,39\n")
    expect output_of("check shared cat.csv") == """
      Nothing was released. As things stand: 1 published, 2 blanked.
        row 1 (North;East, ages all): too close to row 3 of release 1
        row 3 (South, ages 18+): too close to row 2 of release 2
      {privacy}{caveat}
      """
  })
}

test "--period gives the same table as a column would" with scenarios {
  with_folder(() => {
    _ = release_dated("ann", "North,all,2025-q1,40\nEast,all,2025-q1,1\n")
    command = prepare("ann", "North,all,40\nEast,all,1\n")
    expect output_of("{command} --period ' 2025-q1 '").starts_with("Already released as number 1:")
  })
}

test "a bad --period refuses the table, and is named" with scenarios {
  with_folder(() => {
    release_command = prepare("ann", "North,all,38\nSouth,all,41\n")
    command = each(release_command, "check shared ann.csv")
    period = each("2025..2999", "''", "' '", "all", "2025-W53", "2025..2024", "'2025;2025-01'")
    outcome = run_command("{command} --period {period}")
    expect outcome.exit_code == 1 and outcome.stdout == ""
    expect outcome.stderr.starts_with("safe-tables: --period: ")
    expect run_command("show shared 1") == refusal("there's no release 1")
  })
}

test "a table can't have both a period column and --period, even if they agree" with scenarios {
  with_folder(() => {
    release_command = prepare_dated("ann", "North,all,2025,40\n")
    command = each(release_command, "check shared ann.csv")
    expect run_command("{command} --period 2025")
      == refusal("--period can't be given for a table that has a period column")
  })
}

test "a folder of undated releases takes dated tables, and protects its own counts from them"
    with scenarios {
  with_folder(() => {
    write_release(1, [north_row, blank_row])
    write_file(
      "shared/withdrawal-000001.json",
      `{"analyst":"Ann","reason":"Wrong title","withdrawn_at":"2025-06-03T09:30:00.303209Z"}`,
    )
    command = prepare_dated(
      "bob",
      """
        all,all,2024,43
        South,all,2020,100
        South,all,2020-W02..2020-W53,98
        South,all,2020-w02..2020-12-31,97
        East,all,2024-02,20
        East,all,2024-01-15..2024-02-28,22
        East,all,2024-01-15..2024-02-14;2024-02-15..2024-03-01,24
        """,
    )
    reasons = """
      4 published, 3 blanked.
        row 1 (all, ages all, 2024): too close to row 1 of release 1 (withdrawn, but already seen)
        row 4 (South, ages all, 2020-w02..2020-12-31): too close to row 2 of this table
        row 7 (East, ages all, 2024-01-15..2024-02-14;2024-02-15..2024-03-01): too close to row 5 of this table
      {privacy}{caveat}
      """
    expect output_of("check shared bob.csv") == "Nothing was released. As things stand: {reasons}"
    expect output_of(command) == "Released as number 2: {reasons}"
  })
}

test "an undated release is saved with no field for periods or added districts" with scenarios {
  with_folder(() => {
    _ = release_rows("ann", "North,all,40\nEast,65+,3\n")
    saved = saved_file("shared/release-000001.json")
    expect not saved.contains("added_districts")
    expect saved.contains("[{north_row},{blank_row}]")
  })
}

test "a table with a week that doesn't exist takes no number" with scenarios {
  with_folder(() => {
    outcome = run_command(prepare_dated("ann", "North,all,2020-W53,40\nNorth,all,2025-W53,60\n"))
    expect outcome.exit_code == 1 and outcome.stdout == ""
    expect outcome.stderr.starts_with(`safe-tables: line 3: "2025-W53" isn't a real year`)
    expect run_command("show shared 1") == refusal("there's no release 1")
  })
}

test "a day can be given from the midnight that starts it in UTC" with scenarios {
  with_folder(() => {
    today = time.date(Clock.now())
    midnight = today.start_of_day() + 24h
    command = prepare_dated("ann", "North,all,{time.date(midnight)},40\n")
    _ = tasks.sleep(midnight - 1m - Clock.now())
    expect run_command(command)
      == refusal("line 2: the period goes past today, which is {today} in UTC")
    _ = tasks.sleep(1m)
    expect output_of(command).starts_with("Released as number 1:")
  })
}

fn change_first_release(before: Str, after: Str) {
  saved = saved_file("shared/release-000001.json")
  remove_file("shared/release-000001.json")
  write_file("shared/release-000001.json", saved.replace(before, after))
}

test "a saved period counts even if it goes past today" with scenarios {
  with_folder(() => {
    _ = release_dated("ann", "North,all,2020..2021,40\n")
    change_first_release("..2021", "..2999")
    expect output_of("list shared").contains("2020-01-01..2999-12-31")
    expect release_dated("bob", "North,all,2022,39\n").contains("too close to row 1 of release 1")
  })
}

test "nothing is released while a saved period can't be read" with scenarios {
  with_folder(() => {
    _ = release_dated("ann", "North,all,2020-Q1,40\n")
    change_first_release("2020-Q1", each("", "2020-Q5"))
    outcome = run_command(prepare_dated("bob", "South,all,2022,60\n"))
    expect outcome.exit_code == 1 and outcome.stderr.contains("is damaged, and has to be restored")
  })
}

test "the list gives each dated release's earliest and latest day" with scenarios {
  with_folder(() => {
    _ = release_rows("ann", "North,all,40\n")
    _ = release_dated(
      "bob",
      "South,all,2025-02,50\nEast,all,2025-Q3;2025-W01,1\nEast,all,2025-03,0\n",
    )
    _ = output_of("withdraw shared 2 --analyst bob --reason Early")
    today = time.date(Clock.now())
    expect output_of("list shared") == """
      number  date        analyst  published  blanked  period                  title  status
      1       {today}  ann      1          0                                Cases  current
      2       {today}  bob      2          1        2024-12-30..2025-09-30  Cases  withdrawn by bob: Early
      The threshold is 5.
      {caveat}
      """
  })
}

test "the list stops at a saved period that can't be read" with scenarios {
  with_folder(() => {
    _ = release_dated("ann", "North,all,2020-Q1,1\n")
    change_first_release("2020-Q1", "2020-Q5")
    outcome = run_command("list shared")
    expect outcome.exit_code == 1 and outcome.stdout == ""
    expect outcome.stderr.starts_with(`safe-tables: "shared/release-000001.json" is damaged`)
  })
}
