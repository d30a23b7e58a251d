// The command line. Each command returns the text to print, once its work is done.
import cli
import error
import io
import time
import ./adding
import ./disclosure { Threshold }
import ./history { History }
import ./pair_rule
import ./policy { Policy, Terms }
import ./publishing
import ./release_folder { Release, ReleaseFolder, Withdrawal, is_policy_for }
import ./report
import ./screening { screen }
import ./staging
import ./tables { Table }

// Every release goes through the function that requires it to be safe.
claim never uses ReleaseFolder.create_release except [publishing.Race.claim_next_number]

// A release is only saved under the folder's own policy, and once every lower number has been read
// and found to be safe beside it. No withdrawal comes into this.
claim before ReleaseFolder.create_release(folder, number, staged) {
  (any ReleaseFolder.open(_) returned opened {
    identical(opened.first_policy, folder.first_policy)
  })
    and any ReleaseFolder.read_policy(_, _) returned own {
      own.threshold == folder.first_policy.threshold
        and pair_rule.may_be_saved(staged.release, number, own)
    }
}

// A district is only saved under the number after those that were read, none of which it
// matches, even by a second spelling.
claim before ReleaseFolder.create_district(_, number, district) {
  any ReleaseFolder.read_policy(_, version) returned known {
    number == version + 1
      and known.position_of(district.name) is none
      and not known.has_spelling_of(district.name)
  }
}

// Nor is one saved until every release that's listed has been read with its own districts. So their
// files are all there, and a new district can't take the number of one of them.
claim before ReleaseFolder.create_district(_, _, _) {
  last ReleaseFolder.listing returned listed
    and last History.read returned past
    and past.size == listed.latest
    and history.were_read(past.releases)
    and past.has_own_policies()
}

// Files are written only by exclusive creation.
claim never uses files except [
  files.read,
  io.Folder.open_or_create,
  io.Folder.open_to_edit,
  io.Folder.sync,
  staging.Staged.take_name,
  staging.with_staged,
]

// A file only gets its name once all of it has been written and synced.
claim before staging.Staged.take_name(staged, _, _) { staging.was_written(staged) }

// Each of these claims which name it creates, so nothing else can pass for a release.
claim never uses staging.Staged.take_name except [
  release_folder.create_once,
  ReleaseFolder.create_release,
]

claim never uses release_folder.create_once except [
  release_folder.set_up,
  ReleaseFolder.create_district,
  ReleaseFolder.create_withdrawal,
]

// Checks count tables against all that's been released, and blanks the cells that would reveal a
// tiny group, alone or by subtracting one count from another.
type Command =
  | init(folder: cli.File, districts: List<Text>, InitOptions)  // set up a shared release folder
  | add_district(folder: cli.File, name: Text)  // add a district that overlaps none of the others
  // say what a release would blank, and save nothing
  | check(folder: cli.File, table: cli.File, CheckOptions)
  // blank a CSV table's risky cells, and release it
  | release(folder: cli.File, table: cli.File, ReleaseOptions)
  | show(folder: cli.File, number: ReleaseNumber)  // print a released table as CSV
  | list(folder: cli.File)                         // list the releases
  // stop showing a release, which still counts as seen
  | withdraw(folder: cli.File, number: ReleaseNumber, WithdrawOptions)

data InitOptions {
  threshold: Threshold,  // the smallest positive count or difference that may be seen
  age_bands: Text,       // the finest age bands, as in 0-17,18-64,65+
}

data CheckOptions {
  period: Text?,  // when every row is from, as in 2025-Q1 or 2025-W02..2025-W04
}

data ReleaseOptions {
  analyst: Text,  // who is releasing it
  title: Text,    // what the table shows
  period: Text?,  // when every row is from, as in 2025-Q1 or 2025-W02..2025-W04
}

data WithdrawOptions {
  analyst: Text,  // who is withdrawing it
  reason: Text,   // why, for the list of releases
}

type ReleaseNumber = Size where it >= 1, "must be at least 1"

Command is cli.Cli
CheckOptions is cli.Cli { period as "--period PERIOD" }

ReleaseOptions is cli.Cli {
  analyst as "--analyst NAME", title as "--title TITLE", period as "--period PERIOD"
}

WithdrawOptions is cli.Cli { analyst as "--analyst NAME", reason as "--reason TEXT" }

InitOptions is cli.Cli {
  threshold as "--threshold N", age_bands as "--age-bands BANDS"
}

fn init(path: Path, districts: [Text], options: InitOptions) -> Text {
  claim before release_folder.set_up(_, saved) { saved.threshold == options.threshold }

  terms = Terms {
    threshold: options.threshold,
    districts: districts.map(name => copy name.trim()),
    age_bands: options.age_bands.split(',').map(band => copy band.trim()),
  }

  release_folder.set_up(path, terms)
  "The release folder is ready, with a threshold of {terms.threshold}.\n"
}

fn add_district(folder: ReleaseFolder, name: Str) -> Text {
  claim if succeeds {
    last adding.add_district(_, given) returned is_new
      and given == name
      and if is_new {
        result == "{name} is now one of this folder's districts.\n"
      } else {
        result == "{name} was already one of this folder's districts.\n"
      }
  }

  claim adding.add_district.calls.size <= 1
  claim never uses files except [adding.add_district]

  if adding.add_district(folder, name) {
    "{name} is now one of this folder's districts.\n"
  } else {
    "{name} was already one of this folder's districts.\n"
  }
}

// Returns the table, and the policy that it was read by.
fn read_table(file: Path, period: Text?, folder: ReleaseFolder) -> (Table, Policy) {
  claim if succeeds { tables.is_labeled(result.0.labels, result.0.cells, result.1) }

  // That policy has every district that the folder lists.
  claim if succeeds {
    last ReleaseFolder.listing returned listed
      and is_policy_for(listed.policy_version, result.1)
      and result.1.builds_on(folder.first_policy, listed.policy_version)
  }

  text = io.read_text(file)
  current = folder.read_policy(folder.listing().policy_version)
  (Table.read(text, current, time.date(Clock.now()), period), current)
}

fn check_table(folder: ReleaseFolder, file: Path, options: CheckOptions) -> Text {
  // It screens the table as a release would, against every release that's listed.
  claim before report.of_check(labels, verdicts, withdrawn) {
    last read_table returned given
      and last ReleaseFolder.listing returned listed
      and last History.read returned past
      and past.size == listed.latest
      and past.has_own_policies()
      and past.seen.threshold == folder.first_policy.threshold
      and labels == given.0.labels
      and verdicts == screen(past.seen, given.0.cells)
      and withdrawn == listed.withdrawn
  }

  claim never uses files except [files.read]

  (table, current) = read_table(file, options.period, folder)
  listing = folder.listing()
  history = History.read(folder, current, listing.latest)
  report.of_check(table.labels, screen(history.seen, table.cells), listing.withdrawn)
}

fn release(folder: ReleaseFolder, file: Path, options: ReleaseOptions) -> Text {
  (table, current) = read_table(file, options.period, folder)
  outcome = publishing.release(folder, current, table, options.analyst, options.title)
  report.of_release(table.labels, outcome)
}

fn find_release(folder: ReleaseFolder, number: ReleaseNumber) -> Release {
  if number > folder.listing().latest { fail error.other("there's no release {number}") }
  folder.read_release(number)
}

fn show(folder: ReleaseFolder, number: ReleaseNumber) -> Text {
  // It shows that release's saved rows, only if it isn't withdrawn, and after a sync.
  claim if succeeds {
    last ReleaseFolder.read_release(_, read_number) returned saved
      and read_number == number
      and result == tables.to_csv(saved.rows)
      and last ReleaseFolder.read_withdrawal(_, asked_number) returned none
      and asked_number == number
      and io.Folder.sync returned _
  }

  rows = find_release(folder, number).rows
  withdrawal = folder.read_withdrawal(number)

  // Otherwise a power cut could make the folder forget a table or a withdrawal that has been shown.
  folder.sync()
  if withdrawal is some(notice) {
    fail error.other("release {number} was withdrawn: {notice.reason}")
  }

  tables.to_csv(rows)
}

fn list(folder: ReleaseFolder) -> Text {
  var lines = List<List<Text>>()
  for number in 1..=folder.listing().latest {
    (saved, withdrawal) = (folder.read_release(number), folder.read_withdrawal(number))
    line = report.list_line(number, saved, withdrawal) catch problem {
      fail release_folder.Problem.damaged(folder.name_of_release(number), "{problem}")
    }

    lines.push(line)
  }

  folder.sync()  // What's listed has to outlast a power cut.
  report.of_releases(folder.first_policy.threshold, lines)
}

fn withdraw(folder: ReleaseFolder, number: ReleaseNumber, options: WithdrawOptions) -> Text {
  _ = find_release(folder, number)
  withdrawal = Withdrawal {
    analyst: options.analyst,
    reason: options.reason,
    withdrawn_at: Clock.now(),
  }

  if folder.create_withdrawal(number, withdrawal) {
    return "Release {number} is withdrawn. Its counts still count as seen.\n"
  }

  folder.sync()
  "Release {number} was already withdrawn. Its counts still count as seen.\n"
}

fn run(command: Command) -> Text {
  // Every report ends by saying that only pairs were checked.
  claim if succeeds and command is :check(_, _, _) | :release(_, _, _) | :list(_) {
    result.ends_with(report.caveat)
  }

  match command {
    :init(folder, districts, options) => init(folder.path(), districts, options)
    :add_district(folder, name) => add_district(ReleaseFolder.open(folder.path()), name.trim())
    :check(folder, table, options) =>
      check_table(ReleaseFolder.open(folder.path()), table.path(), options)
    :release(folder, table, options) =>
      release(ReleaseFolder.open(folder.path()), table.path(), options)
    :show(folder, number) => show(ReleaseFolder.open(folder.path()), number)
    :list(folder) => list(ReleaseFolder.open(folder.path()))
    :withdraw(folder, number, options) =>
      withdraw(ReleaseFolder.open(folder.path()), number, options)
  }
}

fn main() -> u8 {
  command = cli.read<Command>("safe-tables") catch e { return cli.report(e) }
  output = run(command) catch e { return io.report(1, "safe-tables: {e}") }
  io.write_stdout(output) catch e {
    return io.report(3, "safe-tables: the command finished, but its output was lost: {e}")
  }

  0
}
