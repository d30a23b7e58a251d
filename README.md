# safe-tables

Releases tables of case counts, by district, age band and period, so that no count, and no
difference between two counts where one covers the other, is positive and below a threshold. Each
table is checked against everything in a shared folder, withdrawn tables included, and its risky
cells are blanked. Any number of analysts can release at once.

**Only pairs of counts are checked.** Three or more together, such as a total and two of its parts,
may still reveal a tiny group.

## Using it
Build it on Linux with `stet release -o out/safe-tables`. Then:

    PATH="$PWD/out:$PATH"; cd "$(mktemp -d)"

    safe-tables init shared --threshold 5 --age-bands 0-17,18-64,65+ North South East

    printf '%s\n' districts,ages,count 'North;South,all,120' 'East,65+,3' > ann.csv
    safe-tables release shared ann.csv --analyst Ann --title "Cases by region"

    printf '%s\n' districts,ages,count 'North;South,18+,118' 'East,all,45' > bob.csv
    safe-tables check shared bob.csv
    safe-tables release shared bob.csv --analyst Bob --title "Adults, and the East"

    safe-tables show shared 2
    safe-tables withdraw shared 1 --analyst Ann --reason "Wrong title"
    safe-tables list shared

`check` is a dry run. Publish what `show` prints, which is the table as CSV with its blanks left
empty. Bob's release reports:

    Released as number 2: 1 published, 1 blanked.
      row 1 (North;South, ages 18+): too close to row 1 of release 1
    Keep this report to yourself, since its reasons narrow down the blanked counts.
    Only pairs of counts were checked. Three or more together may still reveal a tiny group.

Had Ann taken his number after his table was checked, it would have been checked again, and the
report would also say `Release 1 got there first, and forced a blank in row 1.`

A table has the columns `districts`, `ages` and `count`. Districts are names from `init` or
`add-district`, and ages are runs of whole bands, such as `0-64` or `18+`. Join several with `;`, or
write `all`. If two rows clash, the earlier is kept, so put those that matter most first.

The exit code is 0 for success, with or without blanks, 1 for a refusal or a failure, 2 for a wrong
command line, and 3 if the work was done but its output was lost. A command that failed or was
killed may have taken effect, and is safe to run again.

## Periods
A table may have a fourth column, `period`. Or give `check` or `release` the option `--period P`,
which acts as that column with P in every row:

    printf '%s\n' districts,ages,count 'North,65+,20' > month.csv
    safe-tables release shared month.csv --analyst Ann --title January --period 2025-01

| Write | For |
|-|-|
| `2025`, `2025-Q1`, `2025-03`, `2025-03-01` | A year from 1900 on, a quarter, a month or a day |
| `2025-W09` | An ISO week, from Monday to Sunday |
| `2025-01..2025-W09` | From the first day of one to the last day of the other |
| `2025-01;2025-03..2025-Q2` | Several of those together |

Letter case, and spaces around the parts, don't matter. A period can't be empty, have a day twice or
go past today in UTC, so write the year to date as `2025..2025-03`.

One count covers another only if it has all of its districts, age bands and days. So January and
February never clash, nor do periods that merely overlap, but January and the first quarter can. A
count with no period could be from any time, so it's compared with every count, dated or not, by
districts and ages alone.

Reports and `show` print a period as it was typed. If any release is dated, `list` gives each one's
earliest and latest day. A folder from before periods takes dated tables as it is. Update every
analyst's copy first, since an older one calls a dated release damaged, and releases nothing more.

## Adding a district
Anyone who can release to a folder can add a district whose cases it has never counted:

    safe-tables add-district shared West

Tables can then name it, and `all` in a new table includes it. If the name matches a district that's
there already, nothing changes, so the command is safe to run again. It takes no release number. The
threshold and the age bands stay as they are, and the folder's original `init` still succeeds.
Like `check`, it stops and names the file to restore if a release is missing or unreadable, or was
made with a district whose file is missing.

Any other name is refused, with the district's saved spelling, if it matches one once everything but
letters, their marks and digits is dropped, and `I`, `İ`, `ı` and `i` count as one letter. So
`DİYARBAKIR` can't be added beside `Diyarbakır`, nor `L’Aquila` beside `L'Aquila`, but `Leon` can
beside `León`. **Other misspellings aren't noticed,** and `init` doesn't look for second spellings.

`all` in an earlier release goes on meaning the districts that there were then, though `show` still
prints it as `all`. So if a table was counted without the West and is released after it's added,
write `North;South;East` in place of `all`.

`release` refuses a table that says `all` for its districts if a release whose `all` meant other
districts, withdrawn or not, has the same analyst, title, labels and periods, and the same count in
every row that it published. It names the earliest. Write out the districts, or change the title if
the counts include the added ones. `check` doesn't look for this. **An old table under a new title
isn't noticed,** nor is one with another analyst, label or published count. Its `all` then takes in
the added districts, and a count that was blanked before may be published.

An existing folder needs no conversion. Update every analyst's copy first. One from before
`add-district` goes on releasing, with no warning, and leaves the new district out of `all`. It only
stops once a newer copy has released after the addition, and calls that release damaged.

## Limits
- A new district mustn't overlap the others, which the program can't check.
- A district can't be removed, renamed or split, and no command lists them. A mistyped one is part
  of `all` for good, so a row that writes out the real districts no longer covers `all`, and a count
  that's close to it may be published.
- A folder is for one disease. Nothing is compared across folders.
- Only pairs are checked, so sums, over periods too, may reveal a blank. A quarter less two of its
  months gives the third.
- Contradictory counts, such as a total that's below its part, are accepted, and differences have no
  sign.
- A blank may narrow down its own count, since only risky counts are blanked. Don't use a threshold
  of 2, at which a blank with no related count is exactly 1.
- Analysts are trusted not to delete releases. If the latest is deleted, nothing notices, and its
  counts are no longer seen. It's the same if the folder is swapped for a copy during a `release`,
  which reports success but saves into the old folder.
- A lost withdrawal isn't noticed. `list` calls its table current again, and `show` prints it. A
  damaged one stops `list` and that table's `show`, but no release. Its counts stay seen either way.
- Analysts' names, titles and reasons aren't checked for counts, so a title can give away a blank.
  Anyone who can write to the folder can withdraw any release, under any name.
- If an option is given twice, the last one stands, with no warning. So with two of `--period`, the
  counts are only protected for the second. To give two months, write `--period '2025-01;2025-02'`.
- In a table, Turkish letters match by Unicode's default rules, which pair `i` with `I`. So
  `DİYARBAKIR` doesn't match `Diyarbakır`, and is refused.

## The shared folder
It holds policy.json, and a read-only file for each release, withdrawal and added district. Each is
written in a private draft folder, synced, and then renamed to a name that has to be free. There are
no locks.

- The threshold given to `init` is at least 2, its age bands are in order, with no gaps or overlaps,
  and its districts mustn't overlap. The policy can't be changed afterward, except by adding a
  district.
- The folder's permissions decide who has access. `chgrp analysts shared; chmod 3770 shared` lets a
  group in, and stops its members, apart from the folder's owner, from deleting each other's files.
- Never edit or delete those files. A gap among the releases or districts, or a policy, release or
  district that can't be read, stops all releases and additions. But a well-formed edit can't be
  noticed, nor can the loss of a withdrawal, of the latest releases, or of the latest districts if
  no release was made with them. A command may also miss a file that's lost while it's running.
- A killed run may leave a private `tmp-…~` folder, which can be deleted when no command is running.
- The disk has to support hard links or exclusive renames, which Linux's own file systems do.

## What's proved, and what's tested
### Proved, for all inputs
- **The pair rule.** No count in a saved release is positive and below the threshold in policy.json.
  Nor is its difference from a count that covers it or that it covers, in the same release or an
  earlier one, withdrawn or not. That holds after a lost race too. The rule goes by what the saved
  labels name, and `all` names the districts that the folder had when that table was read. So an
  `all` from before a district was added doesn't cover an `all` from after, though they look alike.
- **Periods.** A period has just the days of the parts that `;` joins. Two dated counts clash only
  if one has all of the other's districts, age bands and days. If either count has no period, only
  their districts and age bands are compared.
- **Groups.** The threshold given to `init` is the one that's saved, and a folder is opened with its
  saved policy. A row is about just the districts and age bands that its labels name.
- **Added districts.** `add-district` saves one district at most, and no other file. It saves it
  only if it matches none of those that it finds in the folder, even as a second spelling, and only
  once it has read every listed release and the districts that each was made with. It changes no
  other district, age band or threshold. It says "is now" only if it saved that name, and "was
  already" only if it found it and synced the folder. A new table is read with every district that
  the folder lists.
- **Running a release again.** A table that says `all` isn't saved, even after a lost race, if an
  earlier release with another `all` has its analyst, title, labels, periods and the same count in
  every published row. And the same cells, screened again once those that were published are seen,
  keep all of their blanks. That a second run never publishes a blank rests on these two, and as a
  whole is only tested. So is the refusal itself, and that it names the earliest release.
- **Blanks.** A release saves the table's own labels, periods and counts, and saves no count for a
  blank. A count is blanked only if it's below the threshold or clashes with a published one, and
  the reason that's found for it is true.
- **Files.** A saved release, policy or district reads back as it was written. A file gets its name
  only once it and the folder are synced, and never replaces another. A file with any other name
  isn't taken for a release, a withdrawal or a district.
- **Numbers.** Releasing a table takes at most one number. The number and the blanks that it gives
  back for the report are the ones that were saved.
- **Lost races.** A table that lost a race has the blanks and reasons that screening it afresh would
  give. Each additional blank is put down to some release, and no published row is. That every
  release that got there first is reported, and that the right one is named for each blank, is only
  tested.
- **Repeats.** The search for a repeat finds one exactly when a release that isn't known to be
  withdrawn has the same analyst, title, labels and published counts. A table that's found to be
  "already released" has taken no number. That `release` always heeds the search, so that a second
  run takes no second number, is only tested.
- **`check`** screens a table as `release` does, against every release that the folder lists, and
  its report is told of every listed withdrawal. It writes nothing.
- **`show`** uses the saved rows of the release that was asked for, and only if that has no
  withdrawal file.
- **Reports** from `check`, `release` and `list` end with the note about pairs.

### Where the proofs stop
The proofs say that a command does nothing wrong, and not that it succeeds, so a program that
refused everything would meet most of them. They assume that no file in the folder is lost or
changed, and that the system lets only one rename have a name. These are only tested:
- That valid tables are accepted, and invalid ones refused. Generated runs of `check`, `release`,
  `withdraw`, `add-district` and `show`, dated and undated, at thresholds from 2 to 12, are compared
  with a plain model in src/model.tests, and so are generated races.
- Reading the command line and CSV, reading one range of ages or the word `all`, and matching a
  district's spelling or second spelling. Also the files' names, and that they're all in the one
  folder. The claims use the program's own code for these.
- Which days a year, quarter, month, week, day or `A..B` stands for, since the claims use the
  program's own code for that too. Also that a bad or unfinished period is refused, that `--period`
  reaches every row, and the days in `list`.
- That only one analyst gets each number, and that kills, power cuts and failing disks leave a
  release whole or absent, its draft private and the numbers without a gap. These run in a
  simulation, and 40 real processes also race, all as one user on a local disk.
- That a district is neither lost nor doubled by races, kills, power cuts or failing disks, which
  run in the same simulation. Another 40 real processes add and release at once. Also which names
  are refused, and that `show` and `list` print the same after an addition.
- That `add-district` stops as `check` does when files are lost or damaged, so that a new district
  doesn't take a lost one's place.
- The text of reports, of the note about pairs and of `show`, and that it doesn't depend on a
  blanked count, beyond the reason for the blank.
- That a blank's reason names the earliest release, and that `release` takes account of withdrawals
  in its report and its search for a repeat.
- Speed. A table of 54,000 rows takes about half a second and 110 MB, with nine like it released.
  One that gives the rest of the country for each of 3,000 districts takes about a second. Large
  groups that are nearly the same compare fastest if `init` lists each region's districts together.
  After five years of weekly tables, of 3,000 rows each, the next takes under a second and about
  200 MB, whether its period is a week or a century. Five years of days for `all` districts, in
  32,886 rows, take about a quarter of a second after a table of 54,000 rows by district. A release
  of 54,000 rows takes about half a second while colleagues release small tables without a pause, if
  those force no blanks in it. Each one that does has it screened and written again, so a batch of
  those can keep it waiting. `add-district` reads every release, and takes about as long as `check`.

### Checked at run time
A saved file is refused if its fields are wrong, its policy is invalid or it has a negative count.
`check`, `release` and `add-district` also stop at an earlier count whose labels the policy can't
place, or whose period can't be read, and at an added district whose name is invalid or repeated.
`list` stops at any saved period that can't be read.
