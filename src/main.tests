// These tests run the real main on a simulated machine.
import server/scenarios {
  CommandResult, check_all_or_nothing, check_concurrent, read_file, run_command,
}

const init_command = "init shared --threshold 5 --age-bands 0-17,18-64,65+ North South East"

fn with_empty_disk(scene: fn()) { scenarios.run(main, autostart: false, scene) }

fn refusal(message: Str) -> CommandResult {
  CommandResult { exit_code: 1, stderr: "safe-tables: {message}\n" }
}

// ## Setting up

test "a folder's policy can be repeated but not changed" with scenarios {
  with_empty_disk(() => {
    ready = CommandResult { stdout: "The release folder is ready, with a threshold of 5.\n" }
    expect run_command(init_command) == ready
    policy_file = read_file("shared/policy.json")
    expect run_command(init_command) == ready
    expect run_command(init_command.replace("threshold 5", "threshold 3"))
      == refusal(`"shared" already has a different policy, which can't be changed`)
    expect read_file("shared/policy.json") == policy_file
  })
}

test "an invalid policy isn't saved" with scenarios {
  with_empty_disk(() => {
    expect run_command("init shared --threshold 1 --age-bands 0+ North").exit_code == 2
    expect run_command("init shared --threshold 5 --age-bands 0-9,5+ North")
      == refusal(`the age band "5+" doesn't start right after the one before it`)
    expect read_file("shared/policy.json") is none
  })
}

test "of two policies that are set at once, one wins" with scenarios {
  with_empty_disk(() => check_concurrent(init_command, "{init_command} West"))
}

test "whatever fails, a policy is saved whole or not at all" with scenarios {
  with_empty_disk(() => check_all_or_nothing(init_command))
}
