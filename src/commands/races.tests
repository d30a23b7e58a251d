// Analysts who release at the same time.
import io
import sim
import tasks
import time
import server/scenarios
import ../main {
  Rival, caveat, dated_header, header, output_of, past_last_operation, prepare, privacy,
  report_of_lost_race, with_empty_disk, with_folder,
}
import ../model { Model, Samples, to_csv }

fn report_when_overtaken(rows: Str, rivals: [Str]) -> Text {
  report_of_lost_race(header + rows, rivals.map(rival => Rival { table: header + rival }))
}

test "the loser of a race is told which release forced each additional blank" with scenarios {
  with_empty_disk(() => {
    rows = "North,all,40\nSouth,all,60\nEast,all,2\nNorth,65+,10\nSouth,65+,20\n"
    rivals: [Str] = ["South,0-64,58\n", "East,0-17,0\n", "North,0-64,37\nNorth,18+,12\n"]
    expect report_when_overtaken(rows, rivals) == """
      Released as number 4: 1 published, 4 blanked.
      Release 1 got there first, and forced a blank in row 2.
      Release 2 got there first, and forced no more blanks.
      Release 3 got there first, and forced a blank in row 1, row 4.
        row 1 (North, ages all): too close to row 1 of release 3
        row 2 (South, ages all): too close to row 1 of release 1
        row 3 (East, ages all): below the threshold
        row 4 (North, ages 65+): too close to row 2 of release 3
      {privacy}{caveat}
      """
  })
}

test "a release that frees one row is named for the blank that this causes" with scenarios {
  with_empty_disk(() => {
    rows = "North,0-17,40\nNorth,0-64,44\nNorth,all,48\n"
    expect report_when_overtaken(rows, ["North,0-17,36\n"]) == """
      Released as number 2: 1 published, 2 blanked.
      Release 1 got there first, and forced a blank in row 1, row 3.
        row 1 (North, ages 0-17): too close to row 1 of release 1
        row 3 (North, ages all): too close to row 2 of this table
      {privacy}{caveat}
      """
  })
}

test "a blank that a later release frees again isn't reported" with scenarios {
  with_empty_disk(() => {
    rows = "North,0-17,40\nNorth,0-64,44\nNorth,all,48\nNorth,0+,48\nSouth,all,70\nEast,all,80\n"
    rivals: [Str] = ["North,0-17,36\nSouth,18+,69\nEast,18+,79\n", "North,18-64,41\n"]
    expect report_when_overtaken(rows, rivals) == """
      Released as number 3: 2 published, 4 blanked.
      Release 1 got there first, and forced a blank in row 1, row 5, row 6.
      Release 2 got there first, and forced a blank in row 2.
        row 1 (North, ages 0-17): too close to row 1 of release 1
        row 2 (North, ages 0-64): too close to row 1 of release 2
        row 5 (South, ages all): too close to row 2 of release 1
        row 6 (East, ages all): too close to row 3 of release 1
      {privacy}{caveat}
      """
  })
}

test "a release that forces no blank is still named for a row that it's close to" with scenarios {
  with_empty_disk(() => {
    rivals: [Str] = ["South,all,9\n", "North,0-17,33\n", "North,18-64,34\n"]
    expect report_when_overtaken("North,all,40\nNorth,0-64,37\n", rivals) == """
      Released as number 4: 1 published, 1 blanked.
      Release 1 got there first, and forced no more blanks.
      Release 2 got there first, and forced no more blanks.
      Release 3 got there first, and forced no more blanks.
        row 2 (North, ages 0-64): too close to row 1 of release 2
      {privacy}{caveat}
      """
  })
}

fn main_within(cpu: Duration) -> u8 {
  tasks.isolated(limits: tasks.Limits { cpu: :total(cpu) }, () => main.main()) catch _ { 99 }
}

// In a test, CPU time is a count of steps. The limit allows a few screenings, and not thirteen.
test "a release isn't screened or written again for each table that forces no blank" (
  drawn: Samples,
) with scenarios {
  set_time_limit(120s)
  scenarios.run(() => main_within(6ms), autostart: false, () => {
    // No drawn count is over 30, so one can change the second row's reason, but no row's blank.
    var table = "{dated_header}all,all,2025-01,35\nall,all,2025-01,31\n"
    for year in 1900..2000 {
      table.add("North,all,{year},700100\nSouth,all,{year},700200\n")
    }

    rival_table = to_csv(Model.new(5).as_table(drawn))
    rivals = List.filled_by(12, index => Rival { analyst: "bob{index}", table: rival_table })
    report = report_of_lost_race(table, rivals)
    expect report.starts_with("Released as number 13: 201 published, 1 blanked.")
    expect report.count("got there first, and forced no more blanks") == 12

    // Each folder that was tried has had one draft of hers.
    folders = io.list_names(".").count(name => name.starts_with("race"))
    expect scenarios.count_writes_containing("700100") == folders
  })
}

test "a release that loses its number overnight isn't dated before the winner" with scenarios {
  with_folder(() => {
    (command, rival) = (prepare("ann", "North,all,40\n"), prepare("bob", "South,all,50\n"))
    midnight = time.date(Clock.now()).start_of_day() + 24h
    _ = tasks.sleep(midnight - 10s - Clock.now())
    _ = sim.pause_at_file_operation(
      each(1..=past_last_operation),
      1m,
      () => output_of(command),
      _ => {
        _ = tasks.sleep(20s)
        output_of(rival)
      },
    )

    expect output_of("list shared")
      .lines()
      .filter(line => line.contains("Cases"))
      .map(line => copy line.first_bytes(18).last_bytes(10))
      .is_sorted()
  })
}

test "three analysts at once publish only one of three counts that clash" with scenarios {
  with_folder(() => {
    commands = [
      prepare("ann", "North,0-17,40\n"),
      prepare("bob", "North,0-64,41\n"),
      prepare("cat", "North,all,42\n"),
    ]

    reports = simulate(only: [], () => tasks.map_index(3, index => output_of(commands[index])))
    expect reports.map(report => report.lines()[0]).sorted() == [
      "Released as number 1: 1 published, 0 blanked.",
      "Released as number 2: 0 published, 1 blanked.",
      "Released as number 3: 0 published, 1 blanked.",
    ]
    expect [1, 2, 3].map(number => output_of("show shared {number}").ends_with(",\n"))
      == [false, true, true]
  })
}

test "wherever a release is suspended, another goes ahead, and the later one yields"
    with scenarios {
  with_folder(() => {
    (part, total) = (prepare("ann", "North,all,40\n"), prepare("bob", "North;East,all,42\n"))
    operation = each(1..=past_last_operation)
    (_, waited) = sim.pause_at_file_operation(
      operation,
      1m,
      () => output_of(part),
      _ => {
        start = Clock.monotonic()
        _ = output_of(total)
        Clock.monotonic() - start
      },
    )

    if operation == past_last_operation { expect waited is none }
    if waited is some(time) {
      expect time < 1s
      shown = (output_of("show shared 1"), output_of("show shared 2"))
      expect shown == ("{header}North,all,40\n", "{header}\"North;East\",\"all\",\"\"\n")
        or shown == ("{header}\"North;East\",\"all\",\"42\"\n", "{header}North,all,\n")
    }
  })
}
