// Releasing a table, and showing it.
import server/scenarios { read_file, remove_file, run_command, write_file }
import ../main {
  caveat, header, init_command, output_of, prepare, prepare_table, privacy, refusal, release_rows,
  saved_file, with_empty_disk, with_folder, withdraw_first,
}

test "a table is checked against itself and every earlier release" with scenarios {
  with_folder(() => {
    expect release_rows("ann", "North,all,40\nSouth,65+,0\n")
      == "Released as number 1: 2 published, 0 blanked.\n{caveat}"
    _ = release_rows("bob", "East,all,90\n")
    expect release_rows("cat", "North,0-64,37\nEast,0-17,3\nSouth,0-17,20\nSouth,0-64,24\n") == """
      Released as number 3: 1 published, 3 blanked.
        row 1 (North, ages 0-64): too close to row 1 of release 1
        row 2 (East, ages 0-17): below the threshold
        row 4 (South, ages 0-64): too close to row 3 of this table
      {privacy}{caveat}
      """
    expect output_of("show shared 3")
      == "{header}North,0-64,\nEast,0-17,\nSouth,0-17,20\nSouth,0-64,\n"
    expect run_command("show shared 4") == refusal("there's no release 4")
  })
}

test "a released count is read back as just the group that it was released for" with scenarios {
  with_folder(() => {
    _ = release_rows("ann", "East;North,65+;0-17,40\n")

    // The groups that are published would clash with hers if it were any narrower or wider.
    (group, is_blanked) = each(
      ("North,0-17", true),
      ("all,all", true),
      ("North,18-64", false),
      ("South,0-17", false),
      ("all,18+", false),
      ("East,all", false),
    )

    expect release_rows("bob", "{group},42\n").contains("row 1 of release 1") == is_blanked
  })
}

test "nothing that's printed or saved depends on the counts that were blanked" with scenarios {
  with_empty_disk(() => {
    var traces = List<List<Text>>()
    for index, (tiny, near_old, near_new) in [(1, 36, 56), (4, 44, 64)] {
      folder = "shared{index}"
      commands = [
        init_command,
        prepare("ann", "North,all,40\n"),
        "check shared bob.csv",
        prepare(
          "bob",
          "East,all,{tiny}\nNorth,18+,{near_old}\nSouth,all,60\nSouth,18+,{near_new}\n",
        ),
        "show shared 2",
        "list shared",
      ]

      printed = commands.map(command => output_of(command.replace("shared", folder)))
      saved = saved_file("{folder}/release-000002.json")
      (_, saved_rows) = saved.cut_text(`"rows"`)
      traces.push(printed + [copy saved_rows else panic("it has rows")])
    }

    expect traces[0] == traces[1]
    expect traces[0][3].starts_with("Released as number 2: 1 published, 3 blanked.")
  })
}

test "a table that's refused takes no number" with scenarios {
  with_folder(() => {
    expect run_command(prepare("ann", "North,all,40\nWest,all,9\n"))
      == refusal(`line 3: "West" isn't one of this folder's districts`)
    expect release_rows("ann", "North,all,41\n").starts_with("Released as number 1: 1 published")
  })
}

test "nothing is released while an earlier release can't be read" with scenarios {
  with_folder(() => {
    _ = release_rows("ann", "North,all,40\n")
    _ = release_rows("bob", "South,all,50\n")
    saved = saved_file("shared/release-000001.json")
    remove_file("shared/release-000001.json")
    command = prepare("cat", "North,0-64,38\n")
    expect run_command(command)
      == refusal(`"shared/release-000001.json" is missing, and has to be restored`)

    write_file(
      "shared/release-000001.json",
      each("", saved.first_bytes(70), saved.replace("North", "West"), saved.replace("count", "n")),
    )
    outcome = run_command(command)
    expect outcome.exit_code == 1 and outcome.stderr.contains("is damaged, and has to be restored")
    expect read_file("shared/release-000003.json") is none
  })
}

test "releases whose policy is gone can't be added to, or given a new one" with scenarios {
  with_folder(() => {
    _ = release_rows("ann", "North,all,40\n")
    remove_file("shared/policy.json")
    expect run_command(prepare("bob", "South,all,50\n"))
      == refusal(`"shared" isn't a release folder, since it has no policy.json`)
    expect run_command(init_command)
      == refusal(`"shared/policy.json" is missing, and has to be restored`)
  })
}

test "someone's own file isn't taken for a release or a withdrawal" with scenarios {
  with_folder(() => {
    _ = release_rows("ann", "North,all,40\n")
    write_file("shared/" + each("release-2027.json", "withdrawal-1.json"), "notes")
    expect release_rows("ann", "North,all,40\n").starts_with("Already released as number 1:")
    expect release_rows("bob", "South,all,50\n").starts_with("Released as number 2:")
  })
}

test "a table's columns can come in any order, and its labels are shown as typed" with scenarios {
  with_empty_disk(() => {
    expect output_of("init shared --threshold 10 --age-bands 0,1-17,18+ North South =X")
      == "The release folder is ready, with a threshold of 10.\n"
    table = """
      Count,Ages,Districts
      0,0,North
      9,0,South
      10,1-17,North
      10,0-17,north
      19,all,North
      20,0+,North
      30,18+,=X
      """
    expect output_of(prepare_table("ann", table)) == """
      Released as number 1: 5 published, 2 blanked.
        row 2 (South, ages 0): below the threshold
        row 5 (North, ages all): too close to row 3 of this table
      {privacy}{caveat}
      """
    expect output_of("show shared 1") == """
      districts,ages,count
      North,0,0
      South,0,
      North,1-17,10
      north,0-17,10
      North,all,
      North,0+,20
      "'=X","18+","30"

      """
    expect output_of(withdraw_first) == "Release 1 is withdrawn. Its counts still count as seen.\n"
    expect run_command("show shared 1") == refusal("release 1 was withdrawn: Miscounted")
  })
}
