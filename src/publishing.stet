// Releases a table under the next free number.
//
// A table is only ever offered for number n once it's been screened against releases 1 to n - 1,
// and only one table can get that number. So of any two releases, the later has seen the earlier.
//
// A lost race has to cost less than a colleague's next release, or a large table would never catch
// up with a batch of small ones. So one written file is offered for number after number, and is
// only written again if it's out of date.
import time
import ./draft { Draft }
import ./history { History, heading_of, were_read }
import ./pair_rule { is_safe_alone, is_safe_beside, may_be_saved }
import ./policy { Policy }
import ./release_folder { Release, ReleaseFolder, StagedRelease }
import ./repeats { find_repeat, has_other_all }
import ./screening { have_same_blanks, screen }
import ./tables { Table, is_copy_of, is_labeled }

pub data Outcome { number: Size, is_repeat: Bool, draft: Draft, withdrawn: Set<Size> }

// `own` is the policy that the table was read by. It stays so, whatever is added in the meantime.
pub fn release(
  folder: ReleaseFolder,
  own: Policy,
  table: Table,
  analyst: Str,
  title: Str,
) -> Outcome {
  proved require is_labeled(table.labels, table.cells, own)
  claim before ReleaseFolder.create_release(into, number, staged) {
    identical(into.first_policy, folder.first_policy) and may_be_saved(staged.release, number, own)
  }

  // No table that says "all" is saved beside a release that it could have made with another "all".
  claim before ReleaseFolder.create_release(_, number, _) {
    every lower in 1..number {
      any ReleaseFolder.read_release(_, read_number) returned earlier {
        read_number == lower and not has_other_all(earlier, (analyst, title), table, own.version)
      }
    }
  }

  // The number and the verdicts that are reported are those of what was saved.
  claim if succeeds and not result.is_repeat {
    last ReleaseFolder.create_release(_, number, staged) returned true
      and number == result.number
      and staged.release.analyst == analyst
      and staged.release.title == title
      and staged.release.rows == table.blanked(result.draft.verdicts)
  }

  // However many races it lost, its blanks and reasons are those of screening it afresh.
  claim if succeeds {
    last Draft.update_reasons(_, latest, _) returned _
      and latest.threshold == own.threshold
      and result.draft.verdicts == screen(latest, table.cells)
  }

  // It takes one number at most, and none for a repeat.
  claim before ReleaseFolder.create_release(_, _, _) {
    ReleaseFolder.create_release never returned true
  }

  claim if succeeds and result.is_repeat {
    last find_repeat returned repeat
      and repeat == result.number
      and ReleaseFolder.create_release never returned true
  }

  // Each pass writes the table once. There's only another if that file goes out of date.
  var race = Race.start(folder, own, table)
  loop {
    invariant identical(race.own, own) and race.table == table
    invariant were_read(race.history.releases) and race.history.has_own_policies()
    invariant ReleaseFolder.create_release never returned true

    rows = table.blanked(race.draft.verdicts)
    offer = Release.new(analyst, title, Clock.now(), own.version, rows)
    if find_repeat(folder, race.history, race.withdrawn, table, offer) is some(earlier) {
      folder.sync()  // The run that made it may have been killed before it could.
      return race.finish(earlier, is_repeat: true)
    }

    if folder.with_staged(offer, staged => race.try_numbers(folder, staged)) is some(number) {
      return race.finish(number, is_repeat: false)
    }
  }
}

// A table on its way to a number, and the releases that it has been screened against so far.
type Race {
  table: read Table,
  own: read Policy,
  history: History,
  withdrawn: Set<Size>,
  draft: Draft,
}
  claim is_labeled(@table.labels, @table.cells, @own)
  claim @history.seen.threshold == @own.threshold and @draft.is_for(@history.seen, @table.cells)

fn Race.start(folder: ReleaseFolder, own: Policy, table: Table) -> Race {
  proved require is_labeled(table.labels, table.cells, own)
  claim if succeeds { identical(result.own, own) and result.table == table }
  claim if succeeds {
    were_read(result.history.releases) and result.history.has_own_policies()
  }

  listing = folder.listing()
  history = History.read(folder, own, listing.latest)
  draft = Draft.new(history.seen, table.cells)
  Race { table, own, history, withdrawn: listing.withdrawn, draft }
}

// Offers the staged release for one number after another. Returns the number that it got, or none
// if it went out of date first.
fn Race.try_numbers(edit self, folder: ReleaseFolder, staged: StagedRelease) -> Size? {
  proved require @can_offer(staged.release)
  claim if succeeds { @builds_on(old self) }
  claim if succeeds and result is some(number) {
    last ReleaseFolder.create_release(_, taken, given) returned true
      and taken == number
      and given.release == staged.release
      and @can_offer(staged.release)
  }

  claim if succeeds and result is none { ReleaseFolder.create_release never returned true }

  loop {
    invariant @builds_on(old self) and @can_offer(staged.release)
    invariant @has_no_namesake_since(old @history.size, staged.release)

    proof is_safe_as_saved(self, staged.release)
    if @claim_next_number(folder, staged) { return @history.size + 1 }
    if not @catch_up(folder, staged.release) { return none }
  }
}

// This is the only way to save a release, so whoever saves one has to prove that it's safe. Returns
// false if someone else got there first.
fn Race.claim_next_number(self, folder: ReleaseFolder, staged: StagedRelease) -> Bool {
  proved require @can_offer(staged.release) and @is_safe(staged.release)
  claim before ReleaseFolder.create_release(into, number, given) {
    identical(into.first_policy, folder.first_policy)
      and number == @history.size + 1
      and given.release == staged.release
      and ReleaseFolder.create_release never returned true
  }

  claim if succeeds {
    last ReleaseFolder.create_release(_, number, given) returned is_created
      and number == @history.size + 1
      and given.release == staged.release
      and result == is_created
  }

  claim if succeeds and not result { ReleaseFolder.create_release never returned true }

  folder.create_release(@history.size + 1, staged)
}

// Reads the releases that got there first, and returns whether the offer is still up to date.
fn Race.catch_up(edit self, folder: ReleaseFolder, offer: Release) -> Bool {
  proved require @can_offer(offer)
  claim if succeeds { @builds_on(old self) }
  claim if succeeds and result {
    @can_offer(offer) and @has_no_namesake_since(old @history.size, offer)
  }

  lost = @history.size + 1
  listing = folder.listing()
  @withdrawn = listing.withdrawn

  // The newcomers are taken one at a time, to see which of them forces each blank.
  var has_new_blanks = false
  while @history.size < max(lost, listing.latest) {
    invariant @builds_on(old self) and (has_new_blanks or @can_offer(offer))

    known = @history.seen.counts.size
    @history.read_next(folder)
    if @draft.take_in(@history.seen, known, @table.cells, @history.size) { has_new_blanks = true }
  }

  // A namesake may be this same table. And after midnight, `list` would give an old date.
  not has_new_blanks
    and @history.namesakes(offer).all(namesake => namesake < lost)
    and time.date(Clock.now()) == time.date(offer.released_at)
}

// Brings the reasons for the blanks up to date, for the report.
fn Race.finish(take self, number: Size, is_repeat: Bool) -> Outcome {
  claim result.number == number and result.is_repeat == is_repeat
  claim have_same_blanks(result.draft.verdicts, (old self).draft.verdicts)
  claim last Draft.update_reasons(_, latest, _) returned _
    and latest.threshold == (old self).own.threshold
    and result.draft.verdicts == screen(latest, (old self).table.cells)

  var draft = take @draft
  draft.update_reasons(@history.seen, @table.cells)
  Outcome { number, is_repeat, draft, withdrawn: @withdrawn }
}

// ## For the proofs

// It's the same race, and has read on from there.
spec fn Race.builds_on(self, earlier: Race) -> Bool {
  @table == earlier.table and identical(@own, earlier.own) and @history.builds_on(earlier.history)
}

// The offer has the table's rows, with just the blanks that they need now.
spec fn Race.can_offer(self, offer: Release) -> Bool { @draft.has_blanks_of(offer.rows, @table) }

// No release after the first `searched` has the offer's heading and could be the same table.
spec fn Race.has_no_namesake_since(self, searched: Size, offer: Release) -> Bool {
  every index in searched..@history.size {
    not (heading_of(@history.releases[index]) == heading_of(offer)
      and is_copy_of(@history.releases[index].rows, @table))
  }
}

// The offer keeps the pair rule, by itself and beside each release that has been read.
spec fn Race.is_safe(self, offer: Release) -> Bool {
  is_safe_alone(offer.rows, @own) and every index, earlier in @history.releases {
    is_safe_beside(offer.rows, @own, earlier.rows, @history.policies[index])
  }
}

// What was screened as cells is safe as rows.
proof fn is_safe_as_saved(race: Race, offer: Release) {
  require race.can_offer(offer)
  claim race.is_safe(offer)
}
