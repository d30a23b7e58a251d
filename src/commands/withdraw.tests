// Withdrawing a release.
import sim
import server/scenarios { check_concurrent, remove_file, run_command, write_file }
import ../main {
  add_west, caveat, header, now_added, output_of, past_last_operation, prepare, privacy, refusal,
  release_rows, with_folder, withdraw_first,
}

test "a withdrawn table isn't shown, but still counts as seen" with scenarios {
  with_folder(() => {
    _ = release_rows("ann", "North,all,40\n")
    expect output_of(withdraw_first) == "Release 1 is withdrawn. Its counts still count as seen.\n"
    expect output_of("withdraw shared 1 --analyst cat --reason Other")
      == "Release 1 was already withdrawn. Its counts still count as seen.\n"
    expect run_command("show shared 1") == refusal("release 1 was withdrawn: Miscounted")
    expect release_rows("ann", "North,all,41\n") == """
      Released as number 2: 0 published, 1 blanked.
        row 1 (North, ages all): too close to row 1 of release 1 (withdrawn, but already seen)
      {privacy}{caveat}
      """
  })
}

test "a number can't be withdrawn before it's released" with scenarios {
  with_folder(() => {
    expect run_command(withdraw_first) == refusal("there's no release 1")
    _ = release_rows("ann", "North,all,40\n")
    expect output_of("show shared 1") == "{header}North,all,40\n"
  })
}

test "deleting a withdrawn release doesn't make it unseen" with scenarios {
  with_folder(() => {
    _ = release_rows("ann", "North,all,40\n")
    _ = output_of(withdraw_first)
    remove_file("shared/release-000001.json")
    expect run_command(prepare("ann", "North,all,41\n"))
      == refusal(`"shared/release-000001.json" is missing, and has to be restored`)
  })
}

test "a release isn't shown while its withdrawal can't be read" with scenarios {
  with_folder(() => {
    _ = release_rows("ann", "North,all,40\n")

    // The first is an empty file, and the second makes it a folder.
    write_file("shared/withdrawal-000001.json" + each("", "/note"), "")
    outcome = run_command("show shared 1")
    expect outcome.exit_code == 1 and outcome.stdout == ""
    expect outcome.stderr.contains("withdrawal-000001.json")
  })
}

test "a lost or damaged withdrawal stops no release, and its counts are still seen" with scenarios {
  with_folder(() => {
    _ = release_rows("ann", "North,all,40\n") + output_of(withdraw_first)
    remove_file("shared/withdrawal-000001.json")
    is_lost = each(true, false)
    if not is_lost { write_file("shared/withdrawal-000001.json", "") }

    for command in ["list shared", "show shared 1"] {
      expect run_command(command).exit_code == if is_lost { 0 } else { 1 }
    }

    expect release_rows("bob", "North,18+,39\n").contains("too close to row 1 of release 1")
    expect output_of(add_west) == now_added("West")
  })
}

test "of two withdrawals at once, the first one's reason stands" with scenarios {
  with_folder(() => {
    _ = release_rows("ann", "North,all,40\n")
    other = "withdraw shared 1 --analyst cat --reason Other"
    check_concurrent(withdraw_first, other, reads: ["list shared"])
  })
}

test "a release that gets there first counts as seen, even if it's withdrawn at once"
    with scenarios {
  with_folder(() => {
    (command, rival) = (prepare("ann", "North,all,40\n"), prepare("bob", "North,18+,39\n"))
    (report, rival_report) = sim.pause_at_file_operation(
      each(1..=past_last_operation),
      1m,
      () => output_of(command),
      _ => output_of(rival) + output_of(withdraw_first),
    )

    if rival_report is some(text) and text.starts_with("Released as number 1:") {
      expect report.contains("too close to row 1 of release 1 (withdrawn, but already seen)")
      expect output_of("show shared 2") == "{header}North,all,\n"
    } else {
      expect report.starts_with("Released as number 1: 1 published")
    }
  })
}
