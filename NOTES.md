# Notes

## Open questions
- **Does a table have a period or a disease?** The spec's only dimensions are districts and age
  bands, so one release folder is taken to be about one set of cases. Nothing is compared across
  folders, so overlapping periods, such as "January" and "January to February", need the same one.
- **Should a blank be protected from sums?** The spec asks for pairs only. A published total less
  two published parts can still give away a blanked third. No more cells are blanked to stop that,
  and every report says so.
- **What if counts contradict each other,** so that a total is below its part, or one group has two
  counts? The data may have been revised, so the table is accepted. The difference is taken without
  its sign, which is the safer reading.

## Rules that must always hold
1. No published count is positive and below the threshold.
2. No two published counts, where one's group covers the other's, differ by a positive amount below
   the threshold. That holds within a table, across tables, and for tables released at the same time.
3. A withdrawn table still counts as seen.
4. A release number belongs to one table for good. A release is there whole or not at all, and if an
   earlier one can't be read, nothing more is released.
5. Nobody else gets to see a count that was blanked, in the folder, in a report or in a draft that
   lost its number.
6. A count is blanked only if publishing it would break rule 1 or 2, and the report says which
   release or row forced it.
7. Every report says that only pairs were checked.
