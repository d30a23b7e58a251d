# Notes

## Rules that must always hold
1. No published count is positive and below the threshold.
2. No two published counts, where one covers the other, differ by a positive amount below the
   threshold. That holds within a table and across tables, even if they're withdrawn or are released
   at the same time. To cover a count is to have all of its districts, age bands and days, however
   they're written. If either count has no period, only districts and age bands are compared.
3. A count is blanked only if publishing it would break rule 1 or 2, and the report says which
   release or row forced it. Blanks and reasons are always those of comparing the table with every
   earlier release, whatever races it lost and however the search is sped up.
4. Nobody else gets to see a count that was blanked, whether in the folder, in a report or in a
   draft that lost its number. Running the same release again never publishes it, even after a
   district is added.
5. A released count keeps its meaning. Its `all` is the districts that the folder had when its table
   was read, even if it then lost its number to a table that names a newer one. An added district
   never takes the place of one that a release was made with.
6. A release number belongs to one table for good. A release is there whole or not at all, and if an
   earlier one can't be read, nothing more is released.
7. A district that's reported as added is never lost, and is there only once, even if others add or
   release at the same moment. Adding it takes no release number, and changes nothing that `show` or
   `list` prints.
8. A power cut leaves no gap in the numbers, and undoes nothing that `release`, `withdraw`,
   `add-district`, `show` or `list` has reported.
9. Every report says that only pairs were checked.

## Other rules
These are the rules that neither SPEC.md nor README.md gives.

### Tables
- A table is refused whole, and takes no number, if it has no rows, an extra column, an empty count,
  an unknown district, part of an age band, a district or band twice in one row, a bad period, or
  both a `period` column and `--period`. An error gives the file's line number, or names `--period`.
- A period is bad if it names a date or week that doesn't exist, or has a range with no days. A year
  has four digits, and a month, week or day has two, so `2025-3` is bad. Spaces can't stand inside a
  date, and those around the whole period aren't saved.
- A saved period counts even if it goes past today.

### Blanks and reports
- Zero is published, and so are equal counts. A group covers itself, so a revised count that's
  close to the released one is blanked.
- A count that was blanked hasn't been seen, and forces no other blank.
- A table whose counts are all blanked is still released, and takes a number.
- Reports count rows from 1, without the header. If a count clashes with several releases, the
  report names the earliest.
- A release that gets there first can blank one row and so free another. If the freed row then
  blanks a third, that release is named for it too.

### Releases
- A table with the same analyst, title, labels, periods as typed and published counts as a current
  release is reported as already released, and takes no new number. It doesn't matter whether its
  periods came from the column or the option. The refusal of a table whose `all` has changed comes
  first, even if a later release is a true repeat.
- A release that lost a race may keep the time of its first try, but only within the same UTC day.
- If a release is withdrawn twice, the first reason stands. `show` refuses a withdrawn table, though
  its file stays readable. A withdrawal can't be undone, but the table can be released again.
- Analysts' names, titles and reasons are saved as given.
- `show` puts a `'` before a district that a spreadsheet would run as a formula, such as `=X`.
- Dates in `list` are in UTC. Its `period` column takes in withdrawn releases and blanked rows.

### Districts and the folder
- Apart from some Turkish letters, districts match whatever their case, surrounding spaces or way of
  typing accents. A name can't be empty or "all", or have a semicolon or a control character.
- `add-district` reports a fault in the folder ahead of an invalid name, and an invalid name ahead
  of a match.
- In looking for a second spelling, Unicode says what's a letter, a mark or a digit. So `ʼ` (U+02BC)
  is a letter, and `²` and `Ⅱ` aren't digits. Invisible characters are always dropped, and so is a
  mark that isn't on a letter. Two names that have nothing left match. If several districts match,
  the first is given.
- An `init` that lists an added district is refused, since it's compared with the original alone.
- `show`, `list` and `withdraw` don't need the added districts' files.
- Other files in the folder are ignored. Only a name of the program's own form counts, so a release
  has to be restored as `release-000003.json`, and not as `release-3.json`.
