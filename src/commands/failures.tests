// Kills, power cuts, failing disks and lost output.
import file_details
import io
import sim
import server/scenarios { check_all_or_nothing, power_loss, run_command, start_command }
import ../main {
  add_west, already_added, cut_power, header, init_command, kill_at, kill_once_created, output_of,
  past_last_operation, prepare, release_rows, with_empty_disk, with_folder, withdraw_first,
}

// ## Releases and withdrawals

test "whatever fails, a table is released whole and once, or not at all" with scenarios {
  with_folder(() => {
    _ = release_rows("ann", "North,all,40\n")
    command = prepare("bob", "North,0-64,39\nSouth,all,50\n")
    check_all_or_nothing(command, reads: ["show shared 1", "show shared 2", "show shared 3"])
  })
}

test "whatever fails, a withdrawal is made or not" with scenarios {
  with_folder(() => {
    _ = release_rows("ann", "North,all,40\n")
    check_all_or_nothing(withdraw_first, reads: ["show shared 1"])
  })
}

test "a table that has been shown outlasts a power cut, wherever its release was killed"
    with scenarios {
  with_folder(() => {
    command = prepare("ann", "North,all,40\n")
    kill_at(each(1..=past_last_operation), command)
    shown = run_command("show shared 1")
    power_loss()
    if shown.exit_code == 0 { expect run_command("show shared 1") == shown }
  })
}

test "a power cut doesn't keep a release and lose the one before it" with scenarios {
  with_folder(() => {
    kill_once_created(prepare("ann", "North,all,40\n"), "release-000001.json")
    kill_once_created(prepare("bob", "South,all,50\n"), "release-000002.json")
    cut_power(each(0..16))
    expect release_rows("cat", "East,all,60\n").starts_with("Released as number")
  })
}

test "after a power cut, a folder works, and has all that anyone was told of" (seed: u16)
    with scenarios {
  with_empty_disk(() => {
    writes: List<(Text, Text)> = [
      (init_command, "policy.json"),
      (prepare("ann", "North,all,40\n"), "release-000001.json"),
      (withdraw_first, "withdrawal-000001.json"),
      (prepare("bob", "South,all,50\n"), "release-000002.json"),
    ]

    // No command gets as far as its last sync, and each builds on what the one before it left.
    for (command, name) in writes[..sim.one_of([1, 2, 3, 4])] { kill_once_created(command, name) }

    // The empty command stands for nobody asking, since it doesn't open the folder.
    question = sim.one_of(["", "list shared", "show shared 1", "show shared 2"])
    answer = run_command(question)
    cut_power(seed)
    if answer.exit_code == 0 or answer.stderr.contains("was withdrawn") {
      expect run_command(question) == answer
    }

    _ = output_of(init_command)
    expect release_rows("cat", "East,all,60\n").starts_with("Released as number")
  })
}

test "wherever a release is killed, others can't read a count that wasn't published"
    with scenarios {
  with_folder(() => {
    command = prepare("ann", "North,all,70001\nNorth,0-64,70002\n")
    kill_at(each(1..=past_last_operation), command)

    // What's left doesn't get in the way of a release that makes ann's first count unsafe.
    _ = release_rows("bob", "North,18+,70000\n")
    var files_with_a_count = 0
    for entry in io.list("shared") {
      if entry.stat.kind is :folder {
        expect file_details.metadata("shared/{entry.name}", false)?.mode == 0o700
      } else {
        contents = io.read_text("shared/{entry.name}")
        expect not contents.contains(":70002")
        if contents.contains(":70000") or contents.contains(":70001") { files_with_a_count += 1 }
      }
    }

    expect files_with_a_count == 1
  })
}

test "a release whose report is lost says that it went through" with scenarios {
  with_folder(() => {
    process = start_command(prepare("ann", "North,all,40\n"))
    process.close_output()
    expect process.wait_for_exit(1m) == 3
    expect output_of("show shared 1") == "{header}North,all,40\n"
  })
}

// ## Policies and districts

test "whatever fails, a policy is saved whole or not at all" with scenarios {
  with_empty_disk(() => check_all_or_nothing(init_command))
}

test "whatever fails, a district is added once or not at all" with scenarios {
  with_folder(() => check_all_or_nothing(add_west))
}

test "a power cut doesn't keep a release and lose the district that it names" with scenarios {
  with_folder(() => {
    kill_once_created(add_west, "district-000001.json")
    kill_once_created(prepare("ann", "West,all,40\n"), "release-000001.json")
    cut_power(each(0..16))
    expect release_rows("cat", "West,all,60\n").starts_with("Released as number")
  })
}

test "a district that's said to be there already outlasts a power cut" with scenarios {
  with_folder(() => {
    kill_once_created(add_west, "district-000001.json")
    expect output_of(add_west) == already_added("West")
    cut_power(each(0..16))
    expect output_of(add_west) == already_added("West")
  })
}
