// Releases a table under the next free number.
//
// A table is only ever offered for number n once it's been screened against releases 1 to n - 1,
// and only one table can get that number. So of any two releases, the later has seen the earlier.
import ./history { History }
import ./release_folder { Release, ReleaseFolder }
import ./screening { Verdict, screen }
import ./tables { Table }

pub data Outcome { number: Size, verdicts: List<Verdict> }

pub fn release(folder: ReleaseFolder, table: Table, analyst: Str, title: Str) -> Outcome {
  var history = History.read(folder, folder.listing().latest)
  loop {
    verdicts = screen(history.seen, table.cells)
    number = history.size + 1
    offer = Release { analyst, title, released_at: Clock.now(), rows: table.blanked(verdicts) }
    if folder.create_release(number, offer) { return Outcome { number, verdicts } }

    // Someone else got there first.
    history.read_next(folder)
  }
}
