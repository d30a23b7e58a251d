// Helpers for running the real main on a simulated machine. The tests that use them are in
// commands/, with a file for each topic.
import sim
import server/scenarios { CommandResult, read_file, run_command, write_file }

// ## Folders and commands

pub const init_command = "init shared --threshold 5 --age-bands 0-17,18-64,65+ North South East"
pub const withdraw_first = "withdraw shared 1 --analyst bob --reason Miscounted"
pub const add_west = "add-district shared West"

pub fn with_empty_disk(scene: fn()) { scenarios.run(main, autostart: false, scene) }

pub fn with_folder(scene: fn()) {
  with_empty_disk(() => {
    expect run_command(init_command).exit_code == 0
    scene()
  })
}

pub fn output_of(command: Str) -> Text {
  outcome = run_command(command)
  expect outcome.exit_code == 0 and outcome.stderr == ""
  outcome.stdout
}

// ## Tables

pub const header = "districts,ages,count\n"
pub const dated_header = "districts,ages,period,count\n"

// Saves an analyst's table, and returns the command that releases it.
pub fn prepare_table(analyst: Str, table: Str) -> Text {
  write_file("{analyst}.csv", table)
  "release shared {analyst}.csv --analyst {analyst} --title Cases"
}

pub fn prepare(analyst: Str, rows: Str) -> Text { prepare_table(analyst, header + rows) }

pub fn prepare_dated(analyst: Str, rows: Str) -> Text {
  prepare_table(analyst, dated_header + rows)
}

pub fn release_rows(analyst: Str, rows: Str) -> Text { output_of(prepare(analyst, rows)) }

pub fn release_dated(analyst: Str, rows: Str) -> Text { output_of(prepare_dated(analyst, rows)) }

// ## What the program says

pub const caveat =
  "Only pairs of counts were checked. Three or more together may still reveal a tiny group.\n"

pub const privacy =
  "Keep this report to yourself, since its reasons narrow down the blanked counts.\n"

pub fn now_added(name: Str) -> Text { "{name} is now one of this folder's districts.\n" }

pub fn already_added(name: Str) -> Text { "{name} was already one of this folder's districts.\n" }

pub fn refusal(message: Str) -> CommandResult {
  CommandResult { exit_code: 1, stderr: "safe-tables: {message}\n" }
}

pub fn unclear_all(number: Int) -> CommandResult {
  refusal(
    "this table matches release {number}, whose \"all\" meant other districts. Write out the "
      + "districts, or change the title if the counts include the added ones"
  )
}

// ## Saved files

// These are spelled out by hand, so that a change to the saved format fails a test.
pub const saved_policy =
  `{"threshold":5,"districts":["North","South","East"],"age_bands":["0-17","18-64","65+"]}`

pub const north_row = `{"districts":"North","ages":"all","count":40}`
pub const blank_row = `{"districts":"East","ages":"65+"}`

pub fn write_release(
  number: Int,
  rows: [Str],
  analyst: Str = "Ann",
  title: Str = "Old",
  released_at: Str = "2025-06-02T09:30:00.300648Z",
  added_districts: Int = 0,
) {
  var heading = "\"analyst\":\"{analyst}\",\"title\":\"{title}\",\"released_at\":\"{released_at}\""
  if added_districts > 0 { heading.add(",\"added_districts\":{added_districts}") }
  write_file("shared/release-{number.zero_pad(6)}.json", "\{{heading},\"rows\":[{rows.join(",")}]}")
}

pub fn saved_file(path: Str) -> Text { read_file(path) else panic("the file was saved") }

// ## Races and kills

// A release in a small folder makes fewer file operations than this.
pub const past_last_operation = 60

// Kills a command just before this file operation, if it gets that far.
pub fn kill_at(operation: Int, command: Str) {
  _ = sim.pause_at_file_operation(
    operation,
    1m,
    () => run_command(command),
    caller => sim.kill(caller),
  )
}

// Kills a command as soon as it has created this file, which is before it has synced the folder.
// That moment is found by killing it a little later each time.
pub fn kill_once_created(command: Str, name: Str) {
  for operation in 1..=past_last_operation {
    kill_at(operation, command)
    if read_file("shared/{name}") is not none { return }
  }

  panic("the file was never created")
}

// The seed decides which of the changes that weren't synced are kept.
pub fn cut_power(seed: Int) { scenarios.main_host().edit_disk(disk => disk.restart(seed)) }

// Someone who may add a district, and then releases a table.
pub data Rival { district: Text? = none, analyst: Text = "bob", table: Text }

// Pauses a release just after it has checked its table, while the rivals release theirs, and
// returns its report. That moment is found by trying each of its file operations, on a new folder
// each time.
pub fn report_of_lost_race(table: Str, rivals: [Rival]) -> Text {
  for operation in 1..100 {
    folder = "race{operation}"
    _ = output_of(init_command.replace("shared", folder))
    command = prepare_table("ann", table).replace("shared", folder)
    (report, _) = sim.pause_at_file_operation(
      operation,
      1m,
      () => output_of(command),
      _ => {
        for rival in rivals {
          if rival.district is some(name) { _ = output_of("add-district {folder} {name}") }
          _ = output_of(prepare_table(rival.analyst, rival.table).replace("shared", folder))
        }
      },
    )

    if report.contains("got there first") { return report }
  }

  panic("the release was never overtaken")
}
