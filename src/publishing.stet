// Releases a table under the next free number.
//
// A table is only ever offered for number n once it's been screened against releases 1 to n - 1,
// and only one table can get that number. So of any two releases, the later has seen the earlier.
//
// A lost race has to cost less than a colleague's next release, or a large table would never catch
// up with a batch of small ones. So it's only written again if its blanks change, and only screened
// for each newcomer that could change them.
import time
import ./draft { Draft }
import ./history { History, heading_of, were_read }
import ./pair_rule { is_safe_alone, is_safe_beside, may_be_saved }
import ./policy { Policy }
import ./release_folder { Listing, Release, ReleaseFolder, StagedRelease }
import ./repeats { find_repeat, has_other_all }
import ./screening { screen }
import ./tables { Row, Table, is_labeled }

pub data Outcome { number: Size, is_repeat: Bool, draft: Draft, withdrawn: Set<Size> }

// `own` is the policy that the table was read by. It stays so, whatever is added in the meantime.
pub fn release(
  folder: ReleaseFolder,
  own: Policy,
  table: Table,
  analyst: Str,
  title: Str,
) -> Outcome {
  proved require is_labeled(table.labels, table.cells, own)
  claim before ReleaseFolder.create_release(into, number, staged) {
    identical(into.first_policy, folder.first_policy) and may_be_saved(staged.release, number, own)
  }

  // No table that says "all" is saved beside a release that it could have made with another "all".
  claim before ReleaseFolder.create_release(_, number, _) {
    every lower in 1..number {
      any ReleaseFolder.read_release(_, read_number) returned earlier {
        read_number == lower and not has_other_all(earlier, (analyst, title), table, own.version)
      }
    }
  }

  // The number and the verdicts that are reported are those of what was saved.
  claim if succeeds and not result.is_repeat {
    last ReleaseFolder.create_release(_, number, staged) returned true
      and number == result.number
      and staged.release.analyst == analyst
      and staged.release.title == title
      and staged.release.rows == table.blanked(result.draft.verdicts)
  }

  // However many races it lost, its blanks and reasons are those of screening it afresh.
  claim if succeeds {
    last Draft.update_reasons(_, latest, _) returned _
      and latest.threshold == own.threshold
      and result.draft.verdicts == screen(latest, table.cells)
  }

  // It takes one number at most, and none for a repeat.
  claim before ReleaseFolder.create_release(_, _, _) {
    ReleaseFolder.create_release never returned true
  }

  claim if succeeds and result.is_repeat {
    last find_repeat returned repeat
      and repeat == result.number
      and ReleaseFolder.create_release never returned true
  }

  var listing = folder.listing()
  var history = History.read(folder, own, listing.latest)
  var draft = Draft.new(history.seen, table.cells)
  loop {
    invariant draft.is_for(history.seen, table.cells)
    invariant ReleaseFolder.create_release never returned true
    invariant were_read(history.releases) and history.has_own_policies()
    invariant history.seen.threshold == own.threshold

    offer = Release.new(analyst, title, Clock.now(), own.version, table.blanked(draft.verdicts))
    if find_repeat(folder, history, listing.withdrawn, table, offer) is some(earlier) {
      folder.sync()  // The run that made it may have been killed before it could.
      draft.update_reasons(history.seen, table.cells)
      return Outcome { number: earlier, is_repeat: true, draft, withdrawn: listing.withdrawn }
    }

    proof is_safe_as_saved(offer.rows, table, own, draft, history)
    prove were_read(history.releases)
    prove may_be_saved(offer, history.size + 1, own)
    spec before = history
    is_saved = folder.with_staged(offer, staged => {
      try_numbers(folder, own, table, staged, edit listing, edit history, edit draft)
    })

    prove every number in 1..before.size + 1 {
      history.releases[number - 1] == before.releases[number - 1]
    }

    if is_saved {
      draft.update_reasons(history.seen, table.cells)
      return Outcome {
        number: history.size + 1,
        is_repeat: false,
        draft,
        withdrawn: listing.withdrawn,
      }
    }
  }
}

// Offers a staged release for one number after another. Returns false once it has to be made
// afresh.
fn try_numbers(
  folder: ReleaseFolder,
  own: Policy,
  table: Table,
  staged: StagedRelease,
  edit listing: Listing,
  edit history: History,
  edit draft: Draft,
) -> Bool {
  proved require is_labeled(table.labels, table.cells, own)
  proved require history.seen.threshold == own.threshold
  proved require draft.is_for(history.seen, table.cells)
  proved require draft.has_blanks_of(staged.release.rows, table)

  // Each release that got there first has been read, and is safe beside it.
  claim before ReleaseFolder.create_release(into, number, given) {
    identical(into.first_policy, folder.first_policy)
      and given.release == staged.release
      and number > (old history).size
      and ReleaseFolder.create_release never returned true
      and every lower in (old history).size + 1..number {
        was_cleared(lower, staged.release, table, own, (old history).last_policy)
      }
  }

  claim if succeeds {
    history.builds_on(old history)
      and history.seen.threshold == own.threshold
      and draft.is_for(history.seen, table.cells)
  }

  claim if succeeds and result {
    last ReleaseFolder.create_release(_, number, given) returned true
      and number == history.size + 1
      and given.release == staged.release
      and draft.has_blanks_of(staged.release.rows, table)
  }

  claim if succeeds and not result { ReleaseFolder.create_release never returned true }

  offer = staged.release
  searched = history.size
  loop {
    invariant history.builds_on(old history) and history.seen.threshold == own.threshold
    invariant draft.is_for(history.seen, table.cells) and draft.has_blanks_of(offer.rows, table)
    invariant ReleaseFolder.create_release never returned true
    invariant every index in searched..history.size {
      not has_other_all(history.releases[index], heading_of(offer), table, own.version)
    }

    proof is_safe_as_saved(offer.rows, table, own, draft, history)
    prove every lower in searched + 1..history.size + 1 {
      is_safe_beside(offer.rows, own, history.releases[lower - 1].rows, history.policies[lower - 1])
        and not has_other_all(history.releases[lower - 1], heading_of(offer), table, own.version)
    }

    prove every lower in searched + 1..history.size + 1 {
      was_cleared(lower, offer, table, own, (old history).last_policy)
    }

    number = history.size + 1
    if claim_next_number(
      folder,
      history,
      staged,
      proof_only(draft),
      proof_only(table),
      proof_only(own),
    ) {
      return true
    }

    // The newcomers are taken one at a time, to see which of them forces each blank.
    listing = folder.listing()
    var has_new_blanks = false
    while history.size < max(number, listing.latest) {
      invariant history.builds_on(old history) and history.seen.threshold == own.threshold
      invariant draft.is_for(history.seen, table.cells)
      invariant has_new_blanks or draft.has_blanks_of(offer.rows, table)

      known = history.seen.counts.size
      history.read_next(folder)
      if draft.take_in(history.seen, known, table.cells, history.size) { has_new_blanks = true }
    }

    // A namesake may be this same table. And after midnight, `list` would give an old date.
    if has_new_blanks
        or history.namesakes(offer).any(namesake => namesake > searched)
        or time.date(Clock.now()) != time.date(offer.released_at) {
      return false
    }
  }
}

// The release with this number was read, and nothing in it stops the offer from being saved. `kept`
// is a policy that was read before.
spec fn was_cleared(number: Int, offer: Release, table: Table, own: Policy, kept: Policy) -> Bool {
  any ReleaseFolder.read_release(_, read_number) returned earlier {
    read_number == number
      and not has_other_all(earlier, heading_of(offer), table, own.version)
      and ((kept.version == earlier.policy_version()
          and is_safe_beside(offer.rows, own, earlier.rows, kept))
        or any ReleaseFolder.read_policy(_, _) returned theirs {
          theirs.version == earlier.policy_version()
            and is_safe_beside(offer.rows, own, earlier.rows, theirs)
        })
  }
}

// What was screened as cells is safe as rows.
proof fn is_safe_as_saved(rows: [Row], table: Table, own: Policy, draft: Draft, history: History) {
  require is_labeled(table.labels, table.cells, own) and history.seen.threshold == own.threshold
  require draft.is_for(history.seen, table.cells) and draft.has_blanks_of(rows, table)
  claim is_safe_alone(rows, own)
  claim every index, earlier in history.releases {
    is_safe_beside(rows, own, earlier.rows, history.policies[index])
  }
}

// This is the only way to save a release. Returns false if someone else got there first.
fn claim_next_number(
  folder: ReleaseFolder,
  history: History,
  staged: StagedRelease,
  draft: ProofOnly<Draft>,
  table: ProofOnly<Table>,
  own: ProofOnly<Policy>,
) -> Bool {
  proved require draft.is_for(history.seen, table.cells)
  proved require draft.has_blanks_of(staged.release.rows, table)
  proved require is_safe_alone(staged.release.rows, own)
  proved require every index, earlier in history.releases {
    is_safe_beside(staged.release.rows, own, earlier.rows, history.policies[index])
  }

  claim before ReleaseFolder.create_release(into, number, given) {
    identical(into.first_policy, folder.first_policy)
      and number == history.size + 1
      and given.release == staged.release
  }

  claim if succeeds {
    last ReleaseFolder.create_release(_, number, given) returned is_created
      and number == history.size + 1
      and given.release == staged.release
      and result == is_created
  }

  claim if succeeds and not result { ReleaseFolder.create_release never returned true }

  folder.create_release(history.size + 1, staged)
}
