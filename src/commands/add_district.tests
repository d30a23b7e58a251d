// Adding a district, and what it does to the meaning of "all".
import io
import sim
import tasks
import server/scenarios { check_concurrent, read_file, remove_file, run_command, write_file }
import ../main {
  Rival, add_west, already_added, blank_row, caveat, header, init_command, north_row, now_added,
  output_of, past_last_operation, prepare, privacy, refusal, release_dated, release_rows,
  report_of_lost_race, saved_policy, with_empty_disk, with_folder, withdraw_first, write_release,
}

test "a district is added once, and printed as it was typed" with scenarios {
  with_folder(() => {
    expect output_of("add-district shared north") == already_added("north")
    expect io.list_names("shared") == ["policy.json"]
    expect output_of("add-district shared ' West '") == now_added("West")
    expect output_of("add-district shared WEST") == already_added("WEST")
    expect io.list_names("shared") == ["district-000001.json", "policy.json"]
    expect read_file("shared/district-000001.json") == `{"name":"West"}` + "\n"
  })
}

test "a name is refused just as init refuses it, and nothing changes" with scenarios {
  with_folder(() => {
    name = each("all", "' ALL '", "''", "' '", "'West;Central'", "'North;South'", "'a\tb'")
    outcome = run_command("add-district shared {name}")
    expect outcome.exit_code == 1 and outcome.stderr.ends_with("can't be a district's name\n")
    expect outcome == run_command("init other --threshold 5 --age-bands 0+ {name}")
    expect io.list_names("shared") == ["policy.json"]
  })
}

test "a folder that isn't a release folder is refused as it is by check" with scenarios {
  with_empty_disk(() => {
    write_file("plain/notes.txt", "")
    write_file("damaged/policy.json", "")
    folder = each("absent", "plain", "plain/notes.txt", "damaged")
    outcome = run_command("add-district {folder} West")
    expect outcome.exit_code == 1 and outcome == run_command("check {folder} table.csv")
    expect not io.exists("absent") and io.list_names("plain") == ["notes.txt"]
    expect io.list_names("damaged") == ["policy.json"]
  })
}

test "only the original init still succeeds, and it removes no district" with scenarios {
  with_folder(() => {
    _ = output_of(add_west)
    expect output_of(init_command) == "The release folder is ready, with a threshold of 5.\n"
    expect run_command("{init_command} West")
      == refusal(`"shared" already has a different policy, which can't be changed`)
    expect output_of(add_west) == already_added("West")
  })
}

test "added districts whose policy is gone can't be given a new one" with scenarios {
  with_folder(() => {
    _ = output_of(add_west)
    remove_file("shared/policy.json")
    expect run_command("{init_command} West")
      == refusal(`"shared/policy.json" is missing, and has to be restored`)
  })
}

test "adding a district takes no number, and changes nothing that's shown or listed"
    with scenarios {
  with_folder(() => {
    _ = release_rows("ann", "all,all,40\nEast,65+,3\n")
    reads: List<Text> = ["list shared", "show shared 1", "show shared 2"]
    before = reads.map(command => run_command(command))
    _ = output_of(add_west)
    expect reads.map(command => run_command(command)) == before
    expect release_rows("bob", "South,all,20\n").starts_with("Released as number 2:")
  })
}

test "a folder with old releases takes a district, which tables can then name" with scenarios {
  with_empty_disk(() => {
    write_file("shared/policy.json", saved_policy)
    write_release(1, [north_row, blank_row])
    expect output_of("add-district shared ' West '") == now_added("West")
    rows = """
      West,all,2025-01,30
      North;west,all,2025-01,42
      West,65+,2025-02,20
      all,65+,2025-02,23
      West,0-17,2025-01,3
      North;South;East;West,18-64,2025-03,70
      """
    expect release_dated("bob", rows) == """
      Released as number 2: 3 published, 3 blanked.
        row 2 (North;west, ages all, 2025-01): too close to row 1 of release 1
        row 4 (all, ages 65+, 2025-02): too close to row 3 of this table
        row 5 (West, ages 0-17, 2025-01): below the threshold
      {privacy}{caveat}
      """
    expect output_of("add-district shared WEST") == already_added("WEST")
    expect output_of(init_command) == "The release folder is ready, with a threshold of 5.\n"
    _ = prepare("cat", "West,18+,28\nSouth;West,0-17,12\nall,18+,72\n")
    expect output_of("check shared cat.csv") == """
      Nothing was released. As things stand: 1 published, 2 blanked.
        row 1 (West, ages 18+): too close to row 1 of release 2
        row 3 (all, ages 18+): too close to row 6 of release 2
      {privacy}{caveat}
      """
    expect output_of("show shared 2") == """
      districts,ages,period,count
      West,all,2025-01,30
      "North;west","all","2025-01",""
      West,65+,2025-02,20
      all,65+,2025-02,
      West,0-17,2025-01,
      "North;South;East;West","18-64","2025-03","70"

      """
  })
}

test "a released all has just the districts that the folder had at the time" with scenarios {
  with_folder(() => {
    _ = release_rows("ann", "all,65+,100\n")
    _ = output_of(add_west)
    _ = release_rows("ann", "all,65+,200\n")
    _ = output_of("add-district shared Central")
    (row, is_blanked) = each(
      ("North;South;East,all,102", true),  // A wider "all" wouldn't be covered by this,
      ("West,65+,98", false),              // and would cover this.
      ("all,65+,102", true),
      ("North;South;East;West,all,202", true),
      ("North;South;East,all,202", false),
      ("West,65+,198", true),
      ("Central,65+,198", false),
    )

    command = prepare("bob", "{row}\n")
    expect output_of(each(command, "check shared bob.csv")).contains("1 blanked") == is_blanked
  })
}

test "nothing is checked, released or added while a district can't be read" with scenarios {
  with_folder(() => {
    _ = release_rows("ann", "North,all,40\n")
    _ = output_of(add_west) + output_of("add-district shared Central")
    remove_file("shared/district-000001.json")
    contents: Text? = each(none, "", `{"name":"all"}`, `{"name":"north"}`)
    if contents is some(text) { write_file("shared/district-000001.json", text) }

    why = if contents is none { "missing" } else { "damaged" }
    for command in [prepare("bob", "East,all,9\n"), "check shared bob.csv", add_west] {
      outcome = run_command(command)
      expect outcome.exit_code == 1
        and outcome.stderr.starts_with(`safe-tables: "shared/district-000001.json" is ` + why)
    }

    expect output_of("show shared 1") == "{header}North,all,40\n"
  })
}

test "the latest district is missed if a release was made with it" with scenarios {
  with_folder(() => {
    _ = output_of(add_west)
    _ = release_rows("ann", "all,all,40\n")
    remove_file("shared/district-000001.json")
    expect run_command(prepare("bob", "East,all,9\n"))
      == refusal(`"shared/district-000001.json" is missing, and has to be restored`)
  })
}

test "no district is added in place of a lost one that a release was made with" with scenarios {
  with_folder(() => {
    _ = output_of(add_west) + release_rows("ann", "all,all,100\n")

    // The latest release needn't be the one that shows the loss.
    write_release(2, [north_row], title: "The North")
    if each(false, true) { _ = output_of(withdraw_first) }
    remove_file("shared/district-000001.json")
    names = io.list_names("shared")
    expect run_command("add-district shared " + each("Central", "West", "North", "all"))
      == refusal(`"shared/district-000001.json" is missing, and has to be restored`)
    expect io.list_names("shared") == names
  })
}

type Event = addition | release_of_all | release_of_blank | withdrawal
type Events = List<Event> where it.size <= 6
data Loss { from_end: u8, leaves_empty_file: Bool }
type Losses = List<Loss> where 1 <= it.size <= 2

test "whichever files are lost, add-district stops just when check does" (
  events: Events,
  losses: Losses,
) with scenarios {
  with_folder(() => {
    _ = output_of(add_west) + release_rows("ann", "North,all,40\n")
    for index, event in events {
      _ = output_of(match event {
        :addition => "add-district shared New{index}"
        :release_of_all => prepare("bob{index}", "all,all,100\n")
        :release_of_blank => prepare("bob{index}", "East,all,1\n")
        :withdrawal => withdraw_first
      })
    }

    for loss in losses {
      files = io.list_names("shared").reversed()
      file = "shared/{files[Int(loss.from_end) % files.size]}"
      remove_file(file)
      if loss.leaves_empty_file { write_file(file, "") }
    }

    names = io.list_names("shared")
    checked = run_command("check shared ann.csv")
    added = run_command("add-district shared " + each("North", "Central"))
    if checked.exit_code == 0 {
      expect added.exit_code == 0
    } else {
      expect added == checked and io.list_names("shared") == names
    }
  })
}

test "of two districts that are added at once, neither is lost or doubled" with scenarios {
  with_folder(() => check_concurrent(add_west, "add-district shared " + each("Central", "WEST")))
}

test "four people at once add each of three districts once" with scenarios {
  with_folder(() => {
    names: List<Text> = ["West", "Central", "west", "Coast"]
    said =
      simulate(only: [], () => tasks.map(names, name => output_of("add-district shared {name}")))

    expect said.count(line => line.contains("is now")) == 3
    expect said[1] == now_added("Central") and said[3] == now_added("Coast")
    for name in names {
      expect output_of("add-district shared {name}") == already_added(name)
    }

    expect io.list_names("shared").size == 4
  })
}

test "a release that's overtaken by a new district's table keeps its own all" with scenarios {
  with_empty_disk(() => {
    rival = Rival { district: "West", table: "{header}West,all,98\nall,65+,52\n" }
    expect report_of_lost_race("{header}all,all,100\nNorth,65+,50\n", [rival]) == """
      Released as number 2: 1 published, 1 blanked.
      Release 1 got there first, and forced a blank in row 2.
        row 2 (North, ages 65+): too close to row 2 of release 1
      {privacy}{caveat}
      """
  })
}

test "wherever a release is suspended for an addition, its all is kept as it was screened"
    with scenarios {
  with_folder(() => {
    command = prepare("ann", "North;South;East,all,102\nall,65+,100\nall,0-17,50\n")
    operation = each(1..=past_last_operation)
    (report, said) =
      sim.pause_at_file_operation(operation, 1m, () => output_of(command), _ => output_of(add_west))

    if operation == past_last_operation { expect said is none }
    if said is none { return }

    // Her first row covers her second just if that leaves out the West.
    has_west = report.contains("0 blanked")
    if operation == 1 { expect has_west }
    expect said == now_added("West")
    expect release_rows("bob", "West,0-17,48\n").contains("row 3 of release 1") == has_west
  })
}
