// Generated commands and races, whose answers have to be those of the plain model in model.tests.
import server/scenarios { CommandResult, run_command, write_file }
import ../main {
  Rival, already_added, caveat, init_command, now_added, output_of, privacy, report_of_lost_race,
  unclear_all, with_empty_disk,
}
import ../model { Model, Samples, to_csv }

type SmallThreshold = Int where 2 <= it <= 12
type SmallNumber = Int where 1 <= it <= 4
type Author = ann | bob
type Title = cases | deaths

// A step is about the latest table, so the same one is often checked, or released more than once.
type Step = release(Author, Title) | check | withdraw(SmallNumber) | add_district
type Steps = List<Step> where 1 <= it.size <= 4
type Work = List<(Samples, Steps)> where it.size <= 6

// Puts the closing notes after a model's lines.
fn whole_report(lines: [Text]) -> Text {
  has_blanks = lines.any(line => line.starts_with("  row"))
  lines.join("\n") + "\n" + (if has_blanks { privacy } else { "" }) + caveat
}

test "every command agrees with a plain model" (threshold: SmallThreshold, work: Work)
    with scenarios {
  with_empty_disk(() => {
    _ = output_of(init_command.replace("threshold 5", "threshold {threshold}"))
    var model = Model.new(threshold)
    for (drawn, steps) in work {
      var samples = model.as_table(drawn)
      write_file("table.csv", to_csv(samples))
      for step in steps {
        match step {
          :release(author, title) => {
            heading = "--analyst {author} --title {title}"
            outcome = run_command("release shared table.csv {heading}")
            expect outcome
              == if model.with_other_all(heading, samples) is some(number) {
                unclear_all(number)
              } else {
                CommandResult { stdout: whole_report(model.release(heading, samples)) }
              }
          }
          :check => expect output_of("check shared table.csv") == whole_report(model.check(samples))
          :withdraw(number) => {
            outcome = run_command("withdraw shared {number} --analyst cat --reason Other")
            expect outcome.exit_code == if model.withdraw(number) { 0 } else { 1 }
          }
          :add_district => {
            (name, is_new) = model.add_district()
            expect output_of("add-district shared {name}")
              == if is_new { now_added(name) } else { already_added(name) }
            samples = model.as_read_now(samples)
          }
        }
      }
    }

    for number in 1..=model.latest() + 1 {
      shown = run_command("show shared {number}")
      if model.show(number) is some(table) {
        expect shown.exit_code == 0 and shown.stdout.replace(`"`, "") == table
      } else {
        expect shown.exit_code == 1 and shown.stdout == ""
      }
    }
  })
}

data DrawnRival { adds_district: Bool, samples: Samples }
type Rivals = List<DrawnRival> where 1 <= it.size <= 3

test "the loser of any race is told what a plain model would say" (drawn: Samples, others: Rivals)
    with scenarios {
  with_empty_disk(() => {
    var model = Model.new(5), rivals = List<Rival>()
    samples = model.as_table(drawn)
    for other in others {
      district: Text? = if other.adds_district { model.add_district().0 } else { none }
      table = model.as_table(other.samples)
      analyst = if model.with_other_all("bob", table) is none { "bob" } else { "bob{rivals.size}" }
      _ = model.release(analyst, table)
      rivals.push(Rival { district, analyst, table: to_csv(table) })
    }

    rechecks = model.rechecks(samples)
    lines = model.release("ann", samples)
    expect report_of_lost_race(to_csv(samples), rivals)
      == whole_report(lines[..1] + rechecks + lines[1..])
  })
}
