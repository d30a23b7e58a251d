// Releases a table under the next free number.
//
// A table is only ever offered for number n once it's been screened against releases 1 to n - 1,
// and only one table can get that number. So of any two releases, the later has seen the earlier.
import ./history { History }
import ./release_folder { Release, ReleaseFolder }
import ./screening { Verdict, screen }
import ./tables { Table }

// A table's verdicts, and how they changed as other releases got there first.
pub data Draft {
  verdicts: List<Verdict>,
  overtaken_by: List<Size> = [],
  // for each additional blank's row, the release that forced it
  forced_by: Map<Size, Size> = Map(),
}

pub data Outcome { number: Size, is_repeat: Bool, draft: Draft, withdrawn: Set<Size> }

pub fn release(folder: ReleaseFolder, table: Table, analyst: Str, title: Str) -> Outcome {
  var listing = folder.listing()
  var history = History.read(folder, listing.latest)
  var draft = Draft { verdicts: screen(history.seen, table.cells) }
  loop {
    number = history.size + 1
    offer = Release {
      analyst,
      title,
      released_at: Clock.now(),
      rows: table.blanked(draft.verdicts),
    }

    if find_repeat(folder, history, listing.withdrawn, offer) is some(earlier) {
      folder.sync()  // The run that made it may have been killed before it could.
      return Outcome { number: earlier, is_repeat: true, draft, withdrawn: listing.withdrawn }
    }

    if folder.create_release(number, offer) {
      return Outcome { number, is_repeat: false, draft, withdrawn: listing.withdrawn }
    }

    // The newcomers are taken one at a time, to see which of them forces each blank.
    listing = folder.listing()
    while history.size < max(number, listing.latest) {
      history.read_next(folder)
      draft.revise(screen(history.seen, table.cells), history.size)
    }
  }
}

// Finds a current release that's the same as the offer, so that a command is safe to run again
// after a crash. A table gets the same blanks the second time: each later release has kept clear of
// the counts that it published, and whatever forced its blanks is still seen.
fn find_repeat(
  folder: ReleaseFolder,
  history: History,
  withdrawn: Set<Size>,
  offer: Release,
) -> Size? {
  for number in history.namesakes(offer) {
    if not withdrawn.has(number) and folder.read_release(number).rows == offer.rows {
      return number
    }
  }

  none
}

// A newcomer can also free a row, by blanking the row that it was too close to. If the freed row
// then blanks a third, the newcomer has forced that blank too.
fn Draft.revise(edit self, take verdicts: List<Verdict>, newcomer: Size) {
  for row, verdict in verdicts {
    if verdict is :publish {
      _ = @forced_by.swap_remove(row)
    } else if @verdicts[row] is :publish {
      @forced_by[row] = newcomer
    }
  }

  @verdicts = verdicts
  @overtaken_by.push(newcomer)
}
