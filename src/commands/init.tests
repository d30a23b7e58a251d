// Setting up a folder with `init`.
import server/scenarios { CommandResult, check_concurrent, read_file, run_command, write_file }
import ../main {
  header, init_command, output_of, prepare, refusal, release_rows, saved_file, with_empty_disk,
  with_folder,
}

test "a folder's policy can be repeated but not changed" with scenarios {
  with_empty_disk(() => {
    ready = CommandResult { stdout: "The release folder is ready, with a threshold of 5.\n" }
    expect run_command(init_command) == ready
    policy_file = read_file("shared/policy.json")
    expect run_command(init_command) == ready
    (before, after) = each(
      ("threshold 5", "threshold 3"),
      ("North South", "South North"),
      ("East", "East West"),
      ("18-64,65+", "18+"),
    )

    expect run_command(init_command.replace(before, after))
      == refusal(`"shared" already has a different policy, which can't be changed`)
    expect read_file("shared/policy.json") == policy_file
  })
}

test "spaces around a district or an age band aren't part of the policy" with scenarios {
  with_folder(() => {
    spaced = "init shared --threshold 5 --age-bands '0-17, 18-64, 65+' ' North' South 'East '"
    expect output_of(spaced) == "The release folder is ready, with a threshold of 5.\n"
  })
}

test "an invalid policy isn't saved" with scenarios {
  with_empty_disk(() => {
    outcome = run_command("init shared --threshold 1 --age-bands 0+ North")
    expect outcome.exit_code == 2 and outcome.stdout == "" and outcome.stderr.contains("threshold")
    expect run_command("init shared --threshold 5 --age-bands 0-9,5+ North")
      == refusal(`the age band "5+" doesn't start right after the one before it`)
    expect read_file("shared/policy.json") is none
  })
}

test "counts and differences are held to the threshold that was set up" with scenarios {
  with_empty_disk(() => {
    threshold = each(2, 10, 1_000_000)
    expect output_of(init_command.replace("threshold 5", "threshold {threshold}"))
      == "The release folder is ready, with a threshold of {threshold}.\n"

    _ = release_rows("ann", "North,0-17,{threshold - 1}\nSouth,0-17,{threshold}\n")
    _ = release_rows("bob", "South,0-64,{2 * threshold - 1}\nSouth,all,{2 * threshold}\n")
    expect output_of("show shared 1") == "{header}North,0-17,\nSouth,0-17,{threshold}\n"
    expect output_of("show shared 2") == "{header}South,0-64,\nSouth,all,{2 * threshold}\n"
    expect output_of("list shared").contains("The threshold is {threshold}.\n")
  })
}

test "nothing is released under a policy that init would have refused" with scenarios {
  with_folder(() => {
    saved = saved_file("shared/policy.json")
    (good, bad) = each((":5,", ":1,"), (`"threshold":5,`, ""), ("South", "north"), ("18-", "19-"))
    write_file("shared/policy.json", saved.replace(good, bad))
    outcome = run_command(prepare("ann", "North,all,40\n"))
    expect outcome.exit_code == 1
      and outcome.stderr.starts_with(`safe-tables: "shared/policy.json" is damaged`)
    expect read_file("shared/release-000001.json") is none
  })
}

test "of two policies that are set at once, one wins" with scenarios {
  with_empty_disk(() => check_concurrent(init_command, "{init_command} West"))
}
