# Notes

## Open questions
- **Does a table have a period or a disease?** The spec's only dimensions are districts and age
  bands, so one release folder is taken to be about one set of cases. Nothing is compared across
  folders, so overlapping periods, such as "January" and "January to February", need the same one.
- **Should a blank be protected from sums?** The spec asks for pairs only. A published total less
  two published parts can still give away a blanked third. No more cells are blanked to stop that,
  and every report says so.
- **What if counts contradict each other,** so that a total is below its part, or one group has two
  counts? The data may have been revised, so the table is accepted. The difference is taken without
  its sign, which is the safer reading.
- **Is it acceptable that a blank narrows down its own count?** Only risky counts are blanked, so a
  reader knows that each is below the threshold or close to a published one. At a threshold of 2, a
  blank with no related count is exactly 1. Hiding that would take blanking safe counts too, or a
  higher least threshold.
- **Does the folder need protecting from its own analysts?** An author, or the folder's owner, can
  delete the latest release. Nothing notices, its counts are no longer seen, and a table that
  reveals a tiny group beside them is then released. Stopping that would take a separate account
  that owns the files, or a record kept elsewhere.
- **Are Turkish or Azerbaijani names needed in both cases?** `DİYARBAKIR` doesn't match
  `Diyarbakır`, and is refused as unknown. Taking i, ı, İ and I for one letter would match them, but
  would merge names that differ only by those.

## Rules that must always hold
1. No published count is positive and below the threshold.
2. No two published counts, where one's group covers the other's, differ by a positive amount below
   the threshold. That holds within a table, across tables, and for tables released at the same time.
3. A withdrawn table still counts as seen.
4. A release number belongs to one table for good. A release is there whole or not at all, and if an
   earlier one can't be read, nothing more is released. A power cut leaves no gap, and undoes nothing
   that `release`, `withdraw`, `show` or `list` has reported.
5. Nobody else gets to see a count that was blanked, in the folder, in a report or in a draft that
   lost its number.
6. A count is blanked only if publishing it would break rule 1 or 2, and the report says which
   release or row forced it.
7. Every report says that only pairs were checked.

## Other rules
- Zero is published, and so are equal counts. A group covers itself, so a revised count that's
  close to the released one is blanked.
- A count that was blanked hasn't been seen, and forces no other blank.
- A table is refused whole, and takes no number, if it has no rows, an extra column, an empty count,
  an unknown district, part of an age band, or a district or band twice in one row.
- A table whose counts are all blanked is still released, and takes a number.
- Districts match whatever their case, surrounding spaces or way of typing accents, apart from the
  Turkish letters above. A name can't be "all", or have a semicolon or a control character.
- Age bands are given in order, with no gaps or overlaps. The threshold is at least 2.
- Reports count rows from 1, without the header. Errors give the file's line number.
- If a count clashes with several releases, the report names the earliest.
- A release that gets there first can blank one row and so free another. If the freed row then
  blanks a third, that release is named for it too.
- A table with the same analyst, title, labels and published counts as a current release is
  reported as already released, and takes no new number.
- Anyone who can write to the folder can withdraw any release, and the first reason stands. `show`
  refuses a withdrawn table, though its file stays readable. A withdrawal can't be undone, but the
  table can be released again.
- `show` puts a `'` before a district that a spreadsheet would run as a formula, such as `=X`.
- Analysts' names, titles and reasons are saved as given, and aren't checked for counts.
- Other files in the folder are ignored. Only a name of the program's own form counts, so a release
  has to be restored as `release-000003.json`, and not as `release-3.json`.
- Dates in `list` are in UTC.
