// These tests run the real main on a simulated machine.
import io
import sim
import tasks
import server/scenarios {
  CommandResult, check_concurrent, read_file, remove_file, run_command, write_file,
}
import ./model { Model, Samples, to_csv }

// ## Folders and commands

pub const init_command = "init shared --threshold 5 --age-bands 0-17,18-64,65+ North South East"
pub const withdraw_first = "withdraw shared 1 --analyst bob --reason Miscounted"
pub const add_west = "add-district shared West"

pub fn with_empty_disk(scene: fn()) { scenarios.run(main, autostart: false, scene) }

pub fn with_folder(scene: fn()) {
  with_empty_disk(() => {
    expect run_command(init_command).exit_code == 0
    scene()
  })
}

pub fn output_of(command: Str) -> Text {
  outcome = run_command(command)
  expect outcome.exit_code == 0 and outcome.stderr == ""
  outcome.stdout
}

// ## Tables

pub const header = "districts,ages,count\n"
pub const dated_header = "districts,ages,period,count\n"

// Saves an analyst's table, and returns the command that releases it.
pub fn prepare_table(analyst: Str, table: Str) -> Text {
  write_file("{analyst}.csv", table)
  "release shared {analyst}.csv --analyst {analyst} --title Cases"
}

pub fn prepare(analyst: Str, rows: Str) -> Text { prepare_table(analyst, header + rows) }

pub fn prepare_dated(analyst: Str, rows: Str) -> Text {
  prepare_table(analyst, dated_header + rows)
}

pub fn release_rows(analyst: Str, rows: Str) -> Text { output_of(prepare(analyst, rows)) }

pub fn release_dated(analyst: Str, rows: Str) -> Text { output_of(prepare_dated(analyst, rows)) }

// ## What the program says

pub const caveat =
  "Only pairs of counts were checked. Three or more together may still reveal a tiny group.\n"

pub const privacy =
  "Keep this report to yourself, since its reasons narrow down the blanked counts.\n"

pub fn now_added(name: Str) -> Text { "{name} is now one of this folder's districts.\n" }

pub fn already_added(name: Str) -> Text { "{name} was already one of this folder's districts.\n" }

pub fn refusal(message: Str) -> CommandResult {
  CommandResult { exit_code: 1, stderr: "safe-tables: {message}\n" }
}

pub fn unclear_all(number: Int) -> CommandResult {
  refusal(
    "this table matches release {number}, whose \"all\" meant other districts. Write out the "
      + "districts, or change the title if the counts include the added ones"
  )
}

// ## Saved files

// These are spelled out by hand, so that a change to the saved format fails a test.
const saved_policy =
  `{"threshold":5,"districts":["North","South","East"],"age_bands":["0-17","18-64","65+"]}`

pub const north_row = `{"districts":"North","ages":"all","count":40}`
pub const blank_row = `{"districts":"East","ages":"65+"}`

pub fn write_release(
  number: Int,
  rows: [Str],
  analyst: Str = "Ann",
  title: Str = "Old",
  released_at: Str = "2025-06-02T09:30:00.300648Z",
) {
  heading = "\"analyst\":\"{analyst}\",\"title\":\"{title}\",\"released_at\":\"{released_at}\""
  write_file("shared/release-{number.zero_pad(6)}.json", "\{{heading},\"rows\":[{rows.join(",")}]}")
}

pub fn saved_file(path: Str) -> Text { read_file(path) else panic("the file was saved") }

// ## Races and kills

// A release in a small folder makes fewer file operations than this.
pub const past_last_operation = 60

// Kills a command just before this file operation, if it gets that far.
pub fn kill_at(operation: Int, command: Str) {
  _ = sim.pause_at_file_operation(
    operation,
    1m,
    () => run_command(command),
    caller => sim.kill(caller),
  )
}

// Kills a command as soon as it has created this file, which is before it has synced the folder.
// That moment is found by killing it a little later each time.
pub fn kill_once_created(command: Str, name: Str) {
  for operation in 1..=past_last_operation {
    kill_at(operation, command)
    if read_file("shared/{name}") is not none { return }
  }

  panic("the file was never created")
}

// The seed decides which of the changes that weren't synced are kept.
pub fn cut_power(seed: Int) { scenarios.main_host().edit_disk(disk => disk.restart(seed)) }

// Someone who may add a district, and then releases a table.
pub data Rival { district: Text? = none, analyst: Text = "bob", table: Text }

// Pauses a release just after it has checked its table, while the rivals release theirs, and
// returns its report. That moment is found by trying each of its file operations, on a new folder
// each time.
pub fn report_of_lost_race(table: Str, rivals: [Rival]) -> Text {
  for operation in 1..100 {
    folder = "race{operation}"
    _ = output_of(init_command.replace("shared", folder))
    command = prepare_table("ann", table).replace("shared", folder)
    (report, _) = sim.pause_at_file_operation(
      operation,
      1m,
      () => output_of(command),
      _ => {
        for rival in rivals {
          if rival.district is some(name) { _ = output_of("add-district {folder} {name}") }
          _ = output_of(prepare_table(rival.analyst, rival.table).replace("shared", folder))
        }
      },
    )

    if report.contains("got there first") { return report }
  }

  panic("the release was never overtaken")
}

// ## Adding a district

test "a district is added once, and printed as it was typed" with scenarios {
  with_folder(() => {
    expect output_of("add-district shared north") == already_added("north")
    expect io.list_names("shared") == ["policy.json"]
    expect output_of("add-district shared ' West '") == now_added("West")
    expect output_of("add-district shared WEST") == already_added("WEST")
    expect io.list_names("shared") == ["district-000001.json", "policy.json"]
    expect read_file("shared/district-000001.json") == `{"name":"West"}` + "\n"
  })
}

test "a name is refused just as init refuses it, and nothing changes" with scenarios {
  with_folder(() => {
    name = each("all", "' ALL '", "''", "' '", "'West;Central'", "'North;South'", "'a\tb'")
    outcome = run_command("add-district shared {name}")
    expect outcome.exit_code == 1 and outcome.stderr.ends_with("can't be a district's name\n")
    expect outcome == run_command("init other --threshold 5 --age-bands 0+ {name}")
    expect io.list_names("shared") == ["policy.json"]
  })
}

test "a folder that isn't a release folder is refused as it is by check" with scenarios {
  with_empty_disk(() => {
    write_file("plain/notes.txt", "")
    write_file("damaged/policy.json", "")
    folder = each("absent", "plain", "plain/notes.txt", "damaged")
    outcome = run_command("add-district {folder} West")
    expect outcome.exit_code == 1 and outcome == run_command("check {folder} table.csv")
    expect not io.exists("absent") and io.list_names("plain") == ["notes.txt"]
    expect io.list_names("damaged") == ["policy.json"]
  })
}

test "only the original init still succeeds, and it removes no district" with scenarios {
  with_folder(() => {
    _ = output_of(add_west)
    expect output_of(init_command) == "The release folder is ready, with a threshold of 5.\n"
    expect run_command("{init_command} West")
      == refusal(`"shared" already has a different policy, which can't be changed`)
    expect output_of(add_west) == already_added("West")
  })
}

test "added districts whose policy is gone can't be given a new one" with scenarios {
  with_folder(() => {
    _ = output_of(add_west)
    remove_file("shared/policy.json")
    expect run_command("{init_command} West")
      == refusal(`"shared/policy.json" is missing, and has to be restored`)
  })
}

test "adding a district takes no number, and changes nothing that's shown or listed"
    with scenarios {
  with_folder(() => {
    _ = release_rows("ann", "all,all,40\nEast,65+,3\n")
    reads: List<Text> = ["list shared", "show shared 1", "show shared 2"]
    before = reads.map(command => run_command(command))
    _ = output_of(add_west)
    expect reads.map(command => run_command(command)) == before
    expect release_rows("bob", "South,all,20\n").starts_with("Released as number 2:")
  })
}

test "a folder from before takes a district, which tables can then name" with scenarios {
  with_empty_disk(() => {
    write_file("shared/policy.json", saved_policy)
    write_release(1, [north_row, blank_row])
    expect output_of("add-district shared ' West '") == now_added("West")
    rows = """
      West,all,2025-01,30
      North;west,all,2025-01,42
      West,65+,2025-02,20
      all,65+,2025-02,23
      West,0-17,2025-01,3
      North;South;East;West,18-64,2025-03,70
      """
    expect release_dated("bob", rows) == """
      Released as number 2: 3 published, 3 blanked.
        row 2 (North;west, ages all, 2025-01): too close to row 1 of release 1
        row 4 (all, ages 65+, 2025-02): too close to row 3 of this table
        row 5 (West, ages 0-17, 2025-01): below the threshold
      {privacy}{caveat}
      """
    expect output_of("add-district shared WEST") == already_added("WEST")
    expect output_of(init_command) == "The release folder is ready, with a threshold of 5.\n"
    _ = prepare("cat", "West,18+,28\nSouth;West,0-17,12\nall,18+,72\n")
    expect output_of("check shared cat.csv") == """
      Nothing was released. As things stand: 1 published, 2 blanked.
        row 1 (West, ages 18+): too close to row 1 of release 2
        row 3 (all, ages 18+): too close to row 6 of release 2
      {privacy}{caveat}
      """
    expect output_of("show shared 2") == """
      districts,ages,period,count
      West,all,2025-01,30
      "North;west","all","2025-01",""
      West,65+,2025-02,20
      all,65+,2025-02,
      West,0-17,2025-01,
      "North;South;East;West","18-64","2025-03","70"

      """
  })
}

test "a released all has just the districts that the folder had at the time" with scenarios {
  with_folder(() => {
    _ = release_rows("ann", "all,65+,100\n")
    _ = output_of(add_west)
    _ = release_rows("ann", "all,65+,200\n")
    _ = output_of("add-district shared Central")
    (row, is_blanked) = each(
      ("North;South;East,all,102", true),  // A wider "all" wouldn't be covered by this,
      ("West,65+,98", false),              // and would cover this.
      ("all,65+,102", true),
      ("North;South;East;West,all,202", true),
      ("North;South;East,all,202", false),
      ("West,65+,198", true),
      ("Central,65+,198", false),
    )

    command = prepare("bob", "{row}\n")
    expect output_of(each(command, "check shared bob.csv")).contains("1 blanked") == is_blanked
  })
}

test "nothing is checked, released or added while a district can't be read" with scenarios {
  with_folder(() => {
    _ = release_rows("ann", "North,all,40\n")
    _ = output_of(add_west) + output_of("add-district shared Central")
    remove_file("shared/district-000001.json")
    contents: Text? = each(none, "", `{"name":"all"}`, `{"name":"north"}`)
    if contents is some(text) { write_file("shared/district-000001.json", text) }

    why = if contents is none { "missing" } else { "damaged" }
    for command in [prepare("bob", "East,all,9\n"), "check shared bob.csv", add_west] {
      outcome = run_command(command)
      expect outcome.exit_code == 1
        and outcome.stderr.starts_with(`safe-tables: "shared/district-000001.json" is ` + why)
    }

    expect output_of("show shared 1") == "{header}North,all,40\n"
  })
}

test "the latest district is missed if a release was made with it" with scenarios {
  with_folder(() => {
    _ = output_of(add_west)
    _ = release_rows("ann", "all,all,40\n")
    remove_file("shared/district-000001.json")
    expect run_command(prepare("bob", "East,all,9\n"))
      == refusal(`"shared/district-000001.json" is missing, and has to be restored`)
  })
}

test "no district is added in place of a lost one that a release was made with" with scenarios {
  with_folder(() => {
    _ = output_of(add_west) + release_rows("ann", "all,all,100\n")

    // The latest release needn't be the one that shows the loss.
    write_release(2, [north_row], title: "The North")
    if each(false, true) { _ = output_of(withdraw_first) }
    remove_file("shared/district-000001.json")
    names = io.list_names("shared")
    expect run_command("add-district shared " + each("Central", "West", "North", "all"))
      == refusal(`"shared/district-000001.json" is missing, and has to be restored`)
    expect io.list_names("shared") == names
  })
}

type Event = addition | release_of_all | release_of_blank | withdrawal
type Events = List<Event> where it.size <= 6
data Loss { from_end: u8, leaves_empty_file: Bool }
type Losses = List<Loss> where 1 <= it.size <= 2

test "whichever files are lost, add-district stops just when check does" (
  events: Events,
  losses: Losses,
) with scenarios {
  with_folder(() => {
    _ = output_of(add_west) + release_rows("ann", "North,all,40\n")
    for index, event in events {
      _ = output_of(match event {
        :addition => "add-district shared New{index}"
        :release_of_all => prepare("bob{index}", "all,all,100\n")
        :release_of_blank => prepare("bob{index}", "East,all,1\n")
        :withdrawal => withdraw_first
      })
    }

    for loss in losses {
      files = io.list_names("shared").reversed()
      file = "shared/{files[Int(loss.from_end) % files.size]}"
      remove_file(file)
      if loss.leaves_empty_file { write_file(file, "") }
    }

    names = io.list_names("shared")
    checked = run_command("check shared ann.csv")
    added = run_command("add-district shared " + each("North", "Central"))
    if checked.exit_code == 0 {
      expect added.exit_code == 0
    } else {
      expect added == checked and io.list_names("shared") == names
    }
  })
}

test "of two districts that are added at once, neither is lost or doubled" with scenarios {
  with_folder(() => check_concurrent(add_west, "add-district shared " + each("Central", "WEST")))
}

test "four people at once add each of three districts once" with scenarios {
  with_folder(() => {
    names: List<Text> = ["West", "Central", "west", "Coast"]
    said =
      simulate(only: [], () => tasks.map(names, name => output_of("add-district shared {name}")))

    expect said.count(line => line.contains("is now")) == 3
    expect said[1] == now_added("Central") and said[3] == now_added("Coast")
    for name in names {
      expect output_of("add-district shared {name}") == already_added(name)
    }

    expect io.list_names("shared").size == 4
  })
}

test "a release that's overtaken by a new district's table keeps its own all" with scenarios {
  with_empty_disk(() => {
    rival = Rival { district: "West", table: "{header}West,all,98\nall,65+,52\n" }
    expect report_of_lost_race("{header}all,all,100\nNorth,65+,50\n", [rival]) == """
      Released as number 2: 1 published, 1 blanked.
      Release 1 got there first, and forced a blank in row 2.
        row 2 (North, ages 65+): too close to row 2 of release 1
      {privacy}{caveat}
      """
  })
}

test "wherever a release is suspended for an addition, its all is kept as it was screened"
    with scenarios {
  with_folder(() => {
    command = prepare("ann", "North;South;East,all,102\nall,65+,100\nall,0-17,50\n")
    operation = each(1..=past_last_operation)
    (report, said) =
      sim.pause_at_file_operation(operation, 1m, () => output_of(command), _ => output_of(add_west))

    if operation == past_last_operation { expect said is none }
    if said is none { return }

    // Her first row covers her second just if that leaves out the West.
    has_west = report.contains("0 blanked")
    if operation == 1 { expect has_west }
    expect said == now_added("West")
    expect release_rows("bob", "West,0-17,48\n").contains("row 3 of release 1") == has_west
  })
}

// ## A second spelling

fn second_spelling(name: Str, saved: Str) -> CommandResult {
  refusal("\"{name}\" looks like a second spelling of the district {saved}")
}

test "a second spelling is refused, and the saved one is given" with scenarios {
  with_empty_disk(() => {
    _ = output_of("init shared --threshold 5 --age-bands 0+ Diyarbakır León 'Saint Denis'")
    _ = output_of("add-district shared \"L'Aquila\"")
    (name, saved) = each(
      ("DİYARBAKIR", "Diyarbakır"),
      ("l’ aquila", "L'Aquila"),
      ("Saint  Denis", "Saint Denis"),
      ("Saint\u{a0}Denis", "Saint Denis"),
      ("León\u{200b}", "León"),
    )

    expect run_command("add-district shared '{name}'") == second_spelling(name, saved)
    expect io.list_names("shared") == ["district-000001.json", "policy.json"]
    expect output_of("add-district shared LEÓN") == already_added("LEÓN")
    expect output_of("add-district shared Leon") == now_added("Leon")
  })
}

// Each row is one letter or digit, whichever way it's typed.
table Letter  | ways: Str {
  i           | "i I İ ı i\u{307} I\u{307}"
  i_acute     | "í Í ı\u{301} İ\u{301}"
  i_dot_below | "ị Ị İ\u{323}"
  z           | "z Z"
  z_dot       | "ż Ż z\u{307}"
  sigma       | "σ Σ ς"
  ka          | "क"
  kaa         | "का क\u{200d}ा"
  one         | "1"
  arabic_two  | "٢"
}

// None of these is a letter, a letter's mark or a digit.
const fillers: List<Text> = [
  "",
  "",
  " ",
  "  ",
  "\u{a0}",
  "\u{200b}",
  "\u{2060}",
  "\u{3164}",
  "\u{fe0f}",
  "’",
  "-",
  ".",
  "≠",
  " \u{301}",
]

type Letters = List<Letter> where 1 <= it.size <= 3

fn some_spelling(letters: [Letter]) -> Text {
  typed = letters.map(letter => sim.one_of(fillers) + sim.one_of(letter.ways.split(' ').list()))
  (typed.join("") + sim.one_of(fillers)).trim()
}

test "however it's typed, a name is added just if it has other letters, marks or digits" (
  letters: Letters,
  changed: Letter,
) with scenarios {
  with_folder(() => {
    saved = some_spelling(letters)
    expect output_of("add-district shared -- '{saved}'") == now_added(saved)

    // A table can use just the spellings that were already there.
    name = some_spelling(letters)
    _ = prepare("ann", "{name},all,40\n")
    is_known = run_command("check shared ann.csv").exit_code == 0
    expect run_command("add-district shared -- '{name}'")
      == if is_known {
        CommandResult { stdout: already_added(name) }
      } else {
        second_spelling(name, saved)
      }

    expect io.list_names("shared") == ["district-000001.json", "policy.json"]

    others = letters[1..] + [changed]
    other = some_spelling(others)
    said = run_command("add-district shared -- '{other}'").stdout
    expect (said == now_added(other)) == (others != letters)
  })
}

test "of two spellings that are added at once, one is refused" with scenarios {
  with_folder(() => {
    check_concurrent("add-district shared Diyarbakır", "add-district shared DİYARBAKIR")
    _ = run_command("add-district shared Diyarbakır")
    _ = run_command("add-district shared DİYARBAKIR")
    expect io.list_names("shared") == ["district-000001.json", "policy.json"]
  })
}

test "a folder that has both spellings works as before" with scenarios {
  with_empty_disk(() => {
    _ = output_of("init shared --threshold 5 --age-bands 0-17,18+ Diyarbakır DİYARBAKIR 'A\"B'")
    write_file("shared/district-000001.json", `{"name":"Diyar bakır"}`)
    expect release_rows("ann", "Diyarbakır,all,40\nDİYARBAKIR,18+,38\nDiyar bakır,18+,39\n")
      .starts_with("Released as number 1: 3 published")
    expect output_of("add-district shared dİyarbakir") == already_added("dİyarbakir")
    expect run_command("add-district shared Diyarbakir")
      == second_spelling("Diyarbakir", "Diyarbakır")
    expect run_command("add-district shared AB") == second_spelling("AB", "A\"B")
    expect output_of(add_west) == now_added("West")
  })
}

// ## Against a plain model

type SmallThreshold = Int where 2 <= it <= 12
type SmallNumber = Int where 1 <= it <= 4
type Author = ann | bob
type Title = cases | deaths

// A step is about the latest table, so the same one is often checked, or released more than once.
type Step = release(Author, Title) | check | withdraw(SmallNumber) | add_district
type Steps = List<Step> where 1 <= it.size <= 4
type Work = List<(Samples, Steps)> where it.size <= 6

// Puts the closing notes after a model's lines.
fn whole_report(lines: [Text]) -> Text {
  has_blanks = lines.any(line => line.starts_with("  row"))
  lines.join("\n") + "\n" + (if has_blanks { privacy } else { "" }) + caveat
}

test "every command agrees with a plain model" (threshold: SmallThreshold, work: Work)
    with scenarios {
  with_empty_disk(() => {
    _ = output_of(init_command.replace("threshold 5", "threshold {threshold}"))
    var model = Model.new(threshold)
    for (drawn, steps) in work {
      var samples = model.as_table(drawn)
      write_file("table.csv", to_csv(samples))
      for step in steps {
        match step {
          :release(author, title) => {
            heading = "--analyst {author} --title {title}"
            outcome = run_command("release shared table.csv {heading}")
            expect outcome
              == if model.with_other_all(heading, samples) is some(number) {
                unclear_all(number)
              } else {
                CommandResult { stdout: whole_report(model.release(heading, samples)) }
              }
          }
          :check => expect output_of("check shared table.csv") == whole_report(model.check(samples))
          :withdraw(number) => {
            outcome = run_command("withdraw shared {number} --analyst cat --reason Other")
            expect outcome.exit_code == if model.withdraw(number) { 0 } else { 1 }
          }
          :add_district => {
            (name, is_new) = model.add_district()
            expect output_of("add-district shared {name}")
              == if is_new { now_added(name) } else { already_added(name) }
            samples = model.as_read_now(samples)
          }
        }
      }
    }

    for number in 1..=model.latest() + 1 {
      shown = run_command("show shared {number}")
      if model.show(number) is some(table) {
        expect shown.exit_code == 0 and shown.stdout.replace(`"`, "") == table
      } else {
        expect shown.exit_code == 1 and shown.stdout == ""
      }
    }
  })
}

data DrawnRival { adds_district: Bool, samples: Samples }
type Rivals = List<DrawnRival> where 1 <= it.size <= 3

test "the loser of any race is told what a plain model would say" (drawn: Samples, others: Rivals)
    with scenarios {
  with_empty_disk(() => {
    var model = Model.new(5), rivals = List<Rival>()
    samples = model.as_table(drawn)
    for other in others {
      district: Text? = if other.adds_district { model.add_district().0 } else { none }
      table = model.as_table(other.samples)
      analyst = if model.with_other_all("bob", table) is none { "bob" } else { "bob{rivals.size}" }
      _ = model.release(analyst, table)
      rivals.push(Rival { district, analyst, table: to_csv(table) })
    }

    rechecks = model.rechecks(samples)
    lines = model.release("ann", samples)
    expect report_of_lost_race(to_csv(samples), rivals)
      == whole_report(lines[..1] + rechecks + lines[1..])
  })
}
