# Notes

## Open questions
None.

## Rules that must always hold
1. No published count is positive and below the threshold.
2. No two published counts, where one covers the other, differ by a positive amount below the
   threshold. That holds within a table, across tables, and for tables released at the same time. To
   cover a count is to have all of its districts, age bands and days, however they're written.
3. A withdrawn table still counts as seen.
4. A release number belongs to one table for good. A release is there whole or not at all, and if an
   earlier one can't be read, nothing more is released. A power cut leaves no gap, and undoes
   nothing that `release`, `withdraw`, `add-district`, `show` or `list` has reported.
5. Nobody else gets to see a count that was blanked, in the folder, in a report or in a draft that
   lost its number.
6. A count is blanked only if publishing it would break rule 1 or 2, and the report says which
   release or row forced it.
7. Every report says that only pairs were checked.
8. A count with no period is compared with every count, dated or not, by districts and ages alone.
9. Two dated counts, where neither covers the other, never force a blank on each other.
10. A district that's reported as added is never lost, and is there only once, even if others add or
    release at the same moment.
11. Adding a district takes no release number, and changes nothing that `show` or `list` prints.
12. A released count keeps its meaning. Its `all` is the districts that the folder had when its
    table was read, and never takes in one that's added later. Rules 2 and 6 depend on this.
13. Running the same release again never publishes a count that it blanked, even after a district is
    added.
14. An added district never takes the place of one that a release was made with.
15. A lost race, or a quicker search, never changes a blank or a reason from what screening the
    table against every earlier release gives.

## Other rules
- Zero is published, and so are equal counts. A group covers itself, so a revised count that's
  close to the released one is blanked.
- A count that was blanked hasn't been seen, and forces no other blank.
- A table is refused whole, and takes no number, if it has no rows, an extra column, an empty count,
  an unknown district, part of an age band, or a district or band twice in one row.
- A table is refused in the same way if it has both a `period` column and `--period`, or if a period
  is empty, is in an unknown form, names a date or week that doesn't exist, has a range with no days
  or a day twice, or goes past today in UTC. Today itself is allowed, and saved releases aren't held
  to that last rule. An error about `--period` names it, in place of a line.
- A year has four digits, and a month, week or day has two, so `2025-3` is refused. Spaces may stand
  around `;` and `..`, but not inside a date.
- Only a range's own days have to be over, so `2025..2025-03` is accepted from March 31, 2025.
- If an option is given twice, the last one stands.
- A period is saved and printed as typed, less its outer spaces.
- A table whose counts are all blanked is still released, and takes a number.
- Districts match whatever their case, surrounding spaces or way of typing accents, apart from the
  Turkish letters in README.md. A name can't be "all", or have a semicolon or a control character.
- `add-district` refuses a name that `init` would, before it looks for a match. `init` is compared
  with the original one alone, so an `init` that lists an added district is refused.
- In looking for a second spelling, Unicode says what's a letter, a mark or a digit. So `ʼ` (U+02BC)
  is a letter, and `²` and `Ⅱ` aren't digits. Invisible characters are always dropped, and so is a
  mark that isn't on a letter. Two names that have nothing left match. If several districts match,
  the first is given.
- A release that's under way when a district is added keeps the `all` that its table was read with,
  even if it then loses its number to a table that names the new district.
- `check`, `release` and `add-district` stop if an added district's file is missing or can't be
  read. `show`, `list` and `withdraw` don't need those files. `add-district` looks for a lost or
  damaged district or release before it looks at the name.
- Age bands are given in order, with no gaps or overlaps. The threshold is at least 2.
- Reports count rows from 1, without the header. Errors give the file's line number.
- If a count clashes with several releases, the report names the earliest.
- A release that gets there first can blank one row and so free another. If the freed row then
  blanks a third, that release is named for it too.
- A table with the same analyst, title, labels, periods as typed and published counts as a current
  release is reported as already released, and takes no new number. It doesn't matter whether its
  periods came from the column or the option. The refusal of a table whose `all` has changed comes
  first, even if a later release is a true repeat.
- If a release is withdrawn twice, the first reason stands. `show` refuses a withdrawn table, though
  its file stays readable. A withdrawal can't be undone, but the table can be released again.
- `show` puts a `'` before a district that a spreadsheet would run as a formula, such as `=X`.
- Analysts' names, titles and reasons are saved as given.
- A release that lost a race may keep the time of its first try, but only within the same UTC day.
- Other files in the folder are ignored. Only a name of the program's own form counts, so a release
  has to be restored as `release-000003.json`, and not as `release-3.json`.
- Dates in `list` are in UTC. It has a `period` column if any release is dated, even a withdrawn
  one, with each release's earliest and latest day, blanked rows included. It stops at a saved
  period that can't be read.
