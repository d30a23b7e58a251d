// Running a release again.
import io
import sim
import tasks
import server/scenarios { run_command, write_file }
import ../main {
  add_west, caveat, header, output_of, past_last_operation, prepare, prepare_dated, prepare_table,
  privacy, refusal, release_dated, release_rows, saved_file, unclear_all, with_folder,
  withdraw_first, write_release,
}
import ../model { Model, Sample, Samples, to_csv }

// ## With the same districts

test "the same table takes no new number, unless it was withdrawn" with scenarios {
  with_folder(() => {
    rows = "North,0-17,40\nNorth,0-64,44\nNorth,all,48\nEast,all,1\n"
    _ = release_rows("ann", rows)
    _ = release_rows("bob", "North,0-64,44\nSouth,all,9\n")
    expect release_rows("ann", rows)
      .starts_with("Already released as number 1: 2 published, 2 blanked.")
    expect release_rows("ann", rows + "South,all,9\n").starts_with("Released as number 3:")
    expect release_rows("cat", rows).starts_with("Released as number 4:")
    _ = output_of(withdraw_first)
    expect release_rows("ann", rows).starts_with("Released as number 5:")
  })
}

test "a table isn't a repeat if its title, a label or a published count differs" with scenarios {
  with_folder(() => {
    _ = release_rows("ann", "North,all,40\n")
    (title, row) = each(
      ("Deaths", "North,all,40\n"),
      ("cases", "North,all,40\n"),
      ("Cases", "South,all,40\n"),
      ("Cases", "North,0+,40\n"),
      ("Cases", "North,all,50\n"),
    )

    second = prepare("ann", row).replace("Cases", title)
    expect output_of(second).starts_with("Released as number 2:")
    expect output_of(second).starts_with("Already released as number 2:")
    expect output_of("show shared 2") == header + row
  })
}

test "the same table, released twice at once, takes one number" with scenarios {
  with_folder(() => {
    command = prepare("ann", "North,all,40\n")
    reports = simulate(only: [], () => tasks.map_index(2, _ => output_of(command)))
    expect reports.map(report => report.lines()[0]).sorted() == [
      "Already released as number 1: 1 published, 0 blanked.",
      "Released as number 1: 1 published, 0 blanked.",
    ]
    expect run_command("show shared 2") == refusal("there's no release 2")
  })
}

test "a repeat's report says that a release has been withdrawn since" with scenarios {
  with_folder(() => {
    _ = release_rows("ann", "North,all,40\n")
    _ = release_rows("bob", "North,18+,39\n")
    _ = output_of(withdraw_first)
    expect release_rows("bob", "North,18+,39\n") == """
      Already released as number 2: 0 published, 1 blanked.
        row 1 (North, ages 18+): too close to row 1 of release 1 (withdrawn, but already seen)
      {privacy}{caveat}
      """
  })
}

test "a repeat is found among other periods' tables that have its title" with scenarios {
  with_folder(() => {
    command = prepare("ann", "North,all,40\n")
    for week in 1..=3 { _ = output_of("{command} --period 2025-W0{week}") }
    week = each(1..=3)
    expect output_of("{command} --period 2025-W0{week}")
      .starts_with("Already released as number {week}:")
  })
}

test "a table is a repeat only if its periods are typed in the same way" with scenarios {
  with_folder(() => {
    rows = "North,all,2020-Q1,40\nEast,all,2020-Q2,1\n"
    _ = release_dated("ann", rows)
    expect release_dated("ann", rows.replace("Q1", "Q1 "))
      .starts_with("Already released as number 1:")
    (before, after) = each(("Q1", "q1"), ("Q1", "01..2020-03"), ("Q1", "Q3"), ("Q2", "Q3"))
    expect release_dated("ann", rows.replace(before, after)).starts_with("Released as number 2:")
    expect release_rows("ann", "North,all,40\nEast,all,1\n").starts_with("Released as number 3:")
  })
}

// ## After a district is added

test "a table that names its districts is still a repeat after an addition" with scenarios {
  with_folder(() => {
    rows = each("North,all,40\n", "North;South;East,all,40\n")
    _ = release_rows("ann", rows)
    _ = output_of(add_west)
    expect release_rows("ann", rows).starts_with("Already released as number 1:")
  })
}

test "a table that says all is refused if it's run again after an addition" with scenarios {
  with_folder(() => {
    total = prepare("ann", "all,all,100\n")
    adults = prepare("bob", "all,18+,98\nSouth,18+,30\n")
    north = prepare("cat", "North,all,40\nNorth,18+,38\n")
    for command in [total, adults, north, withdraw_first, add_west] { _ = output_of(command) }

    names = io.list_names("shared")
    expect run_command(adults) == unclear_all(2)
    expect run_command(total) == unclear_all(1)
    expect output_of(north) == """
      Already released as number 3: 1 published, 1 blanked.
        row 2 (North, ages 18+): too close to row 1 of release 3
      {privacy}{caveat}
      """
    expect io.list_names("shared") == names
    expect output_of("check shared bob.csv")
      == "Nothing was released. As things stand: 2 published, 0 blanked.\n{caveat}"
    expect output_of(total.replace("Cases", "'Total with the West'"))
      == "Released as number 4: 1 published, 0 blanked.\n{caveat}"
  })
}

test "a count for the wider all isn't taken for a repeat" with scenarios {
  with_folder(() => {
    command = prepare("ann", each("all,all,100\n", "North,65+,9\n ALL ,all,100\n"))
    _ = output_of(command) + output_of(add_west)
    expect run_command(command) == unclear_all(1)
  })
}

test "only the same heading, labels and published counts get a table refused" with scenarios {
  with_folder(() => {
    rows = "all,all,2025,100\nEast,65+,2024,3\n"
    _ = release_dated("ann", rows) + output_of(add_west)
    (before, after, is_refused) = each(
      (",3\n", ",30\n", true),
      ("100", "101", false),
      ("all,all", "ALL,all", false),
      ("East", "east", false),
      ("65+", "18+", false),
      ("2024", "2024..2024", false),
      (",3\n", ",3\nNorth,all,2023,9\n", false),
      ("Cases", "Deaths", false),
      ("analyst ann", "analyst bob", false),
    )

    command = prepare_dated("ann", rows.replace(before, after)).replace(before, after)
    if is_refused {
      expect run_command(command) == unclear_all(1)
    } else {
      expect output_of(command).starts_with("Released as number 2:")
      expect output_of(command).starts_with("Already released as number 2:")
    }
  })
}

test "the earliest release with another all is named, even beside a true repeat" with scenarios {
  with_folder(() => {
    command = prepare("ann", "all,all,100\n")
    for step in [command, withdraw_first, command, add_west] { _ = output_of(step) }

    // An older copy would have saved this.
    saved = saved_file("shared/release-000001.json")
    write_file("shared/release-000003.json", saved.replace(`"rows"`, `"added_districts":1,"rows"`))
    expect run_command(command) == unclear_all(1)
  })
}

test "a release with another all gets a table refused even if it comes after a true repeat"
    with scenarios {
  with_folder(() => {
    command = prepare("ann", "all,all,100\n")
    _ = output_of(add_west) + output_of(command)
    write_release(2, [`{"districts":"all","ages":"all","count":100}`], "ann", "Cases")
    expect run_command(command) == unclear_all(2)
  })
}

test "wherever a release is suspended, it's not saved with two meanings of all" with scenarios {
  with_folder(() => {
    _ = release_rows("bob", "all,all,100\n")
    command = prepare("ann", "all,18+,98\n")
    (first, other) = sim.pause_at_file_operation(
      each(1..=past_last_operation),
      1m,
      () => run_command(command),
      _ => {
        _ = output_of(add_west)
        run_command(command)
      },
    )

    second = other else return
    (winner, loser) = if first.stdout.starts_with("Released") {
      (first, second)
    } else {
      (second, first)
    }

    expect winner.stdout.starts_with("Released as number 2:")

    // It's a repeat only if she hadn't read her table yet.
    expect loser == unclear_all(2)
      or loser.stdout.starts_with("Already released as number 2: 1 pub")
    expect run_command("show shared 3") == refusal("there's no release 3")
  })
}

type Between = add_district | withdraw_hers | other_release(Samples)
type Betweens = List<Between> where 1 <= it.size <= 4

// Any two of its counts are equal or too close, so whether a row is blanked turns on its group.
fn close_table(model: Model, drawn: Samples) -> Text {
  to_csv(model.as_table(drawn).map(sample => Sample { ..sample, count: 10 + sample.count % 5 }))
}

test "running a release again never publishes a count that it blanked" (
  hers: Samples,
  betweens: Betweens,
) with scenarios {
  with_folder(() => {
    var model = Model.new(5), has_grown = false
    _ = release_rows("bob", each("all,all,12\n", "North;South;East,18+,12\n", "East,65+,12\n"))
    command = prepare_table("ann", close_table(model, hers))
    _ = output_of(command)
    shown = output_of("show shared 2")
    for index, between in betweens {
      _ = output_of(match between {
        :add_district => "add-district shared {model.add_district().0}"
        :withdraw_hers => "withdraw shared 2 --analyst ann --reason Early"
        :other_release(samples) => prepare_table("cat{index}", close_table(model, samples))
      })

      again = run_command(command)
      if again.stdout.strip_prefix("Released as number ") is some(rest) {
        expect output_of("show shared {rest.cut(':').0}") == shown
      }

      has_grown = has_grown or between is :add_district
      if has_grown and hers.any(sample => sample.says_all) {
        expect again == unclear_all(2)
      } else {
        expect again.exit_code == 0
      }
    }
  })
}
