# safe-tables

safe-tables is a Linux command for analysts who publish tables of case counts, by district, age band
and period. Two tables can each look safe and still reveal a tiny group. If one gives 120 cases and
another gives 118 among adults, a reader learns that 2 children were ill.

So the analysts release their tables through one shared folder. The program checks each table
against everything that's been released there, even if it was later withdrawn. It blanks any count
that's positive and below a threshold, or that differs by such an amount from a count that covers it
or that it covers. Any number of analysts can release at once.

**Only pairs of counts are checked.** Read the [limits](#limits) before you publish real counts.

## Releasing a table
Build the program with `stet release -o out/safe-tables`. Then run this in the same folder:

    PATH="$PWD/out:$PATH"; cd "$(mktemp -d)"

    safe-tables init shared --threshold 5 --age-bands 0-17,18-64,65+ North South East

    printf '%s\n' districts,ages,count 'North;South,all,120' 'East,65+,3' > ann.csv
    safe-tables release shared ann.csv --analyst Ann --title "Cases by region"

    printf '%s\n' districts,ages,count 'North;South,18+,118' 'East,all,45' > bob.csv
    safe-tables check shared bob.csv
    safe-tables release shared bob.csv --analyst Bob --title "Adults, and the East"

    safe-tables show shared 2
    safe-tables withdraw shared 1 --analyst Ann --reason "Wrong title"
    safe-tables list shared

`init` sets up the folder. Its threshold has to be at least 2, and its age bands have to be in
order, with no gaps or overlaps. `check` is a dry run of `release`. Bob's release reports:

    Released as number 2: 1 published, 1 blanked.
      row 1 (North;South, ages 18+): too close to row 1 of release 1
    Keep this report to yourself, since its reasons narrow down the blanked counts.
    Only pairs of counts were checked. Three or more together may still reveal a tiny group.

Had Ann taken his number after his table was checked, it would have been checked again, and the
report would also say `Release 1 got there first, and forced a blank in row 1.` What he publishes is
the output of `show`, which leaves the blanks empty:

    districts,ages,count
    "North;South","18+",""
    East,all,45

A table is a CSV file with the columns `districts`, `ages` and `count`. Districts are names from
`init` or `add-district`, and ages are runs of whole bands, such as `0-64` or `18+`. Join several
with `;`, or write `all`. If two rows clash, the earlier is kept, so put the important ones first.

The exit code is 0 for success, with or without blanks, 1 for a refusal or a failure, 2 for a wrong
command line, and 3 if the work was done but its output was lost. A command that failed or was
killed may have taken effect, and is safe to run again.

## Periods
A table may have a fourth column, `period`. Or give `check` or `release` the option `--period P`,
which acts as that column with P in every row:

    printf '%s\n' districts,ages,count 'North,65+,20' > month.csv
    safe-tables release shared month.csv --analyst Ann --title January --period 2025-01

| Write | For |
|-|-|
| `2025`, `2025-Q1`, `2025-03`, `2025-03-01` | A year from 1900 on, a quarter, a month or a day |
| `2025-W09` | An ISO week, from Monday to Sunday |
| `2025-01..2025-W09` | From the first day of one to the last day of the other |
| `2025-01;2025-03..2025-Q2` | Several of those together |

Letter case, and spaces around the parts, don't matter. A period can't be empty, have a day twice or
go past today in UTC. Only a range's own days have to be over, so write a year to date as
`2025..2025-03`. Reports and `show` print a period as it was typed. If any release is dated, `list`
gives each one's earliest and latest day.

One count covers another only if it has all of its districts, age bands and days. So January and
February never clash, nor do periods that merely overlap, but January and the first quarter can. A
count with no period could be from any time, so it's compared with every count, dated or not, by
districts and ages alone.

## Adding a district
Anyone who can release to a folder can add a district whose cases it has never counted:

    safe-tables add-district shared West

Tables can then name it, and `all` in a new table includes it. The command takes no release number,
and does nothing if the name matches a district that's there already. The folder's original `init`
still succeeds afterward.

A second spelling is refused, and the message gives the saved one. Two names count as spellings of
one district if they match once everything but letters, their marks and digits is dropped, with `I`,
`İ`, `ı` and `i` as one letter. So `DİYARBAKIR` can't be added beside `Diyarbakır`, nor `L’Aquila`
beside `L'Aquila`, but `Leon` can beside `León`.

`all` in an earlier release goes on meaning the districts that there were then, though `show` still
prints it as `all`. So if a table was counted without the West and is released after it's added,
write `North;South;East` in place of `all`.

For that reason, `release` refuses a table that says `all` for its districts if it matches a release
whose `all` meant other districts, withdrawn or not, and names the earliest. They match if they have
the same analyst, title, labels and periods, and the same count in every row that was published.
Write out the districts, or change the title if the counts include the added ones.

## The shared folder
The folder holds policy.json, and a read-only file for each release, withdrawal and added district.
Each is written in a private draft folder, synced, and then renamed to a name that has to be free,
so there are no locks. A killed run may leave a private `tmp-…~` folder, which you can delete when
no command is running.

The folder's permissions decide who has access. `chgrp analysts shared; chmod 3770 shared` lets a
group in, and stops its members, apart from the folder's owner, from deleting each other's files.

Never edit or delete those files. `check`, `release` and `add-district` stop and name the file to
restore if there's a gap among the releases or districts, if a release was made with a district
whose file is missing, or if the policy, a release or a district is damaged. A file counts as
damaged if it has the wrong fields, an invalid policy, a negative count, an invalid or repeated
district, or a count whose labels or period can't be read. `list` stops at any unreadable period.

## Limits
### What can still be revealed
- Three or more counts may reveal a blank. For example, a total less two of its three parts gives
  the third, and so does a quarter less two of its months.
- A blank may narrow down its own count, since only risky counts are blanked. Don't use a threshold
  of 2, at which a blank with no related count is exactly 1.
- A folder is for one disease, and nothing is compared across folders.
- Contradictory counts, such as a total that's below its part, are accepted, and differences have no
  sign.
- Analysts' names, titles and reasons aren't checked for counts, so a title can give away a blank.
- If an option is given twice, the last one stands, with no warning. So with two of `--period`, the
  counts are only protected for the second. To give two months, write `--period '2025-01;2025-02'`.
- After a district is added, **an old table under a new title isn't noticed,** nor is one with
  another analyst, label or published count. Its `all` then takes in the added districts, and a
  count that was blanked before may be published. `check` doesn't look for old tables at all.

### Districts
- Districts mustn't overlap, which the program can't check.
- The threshold and the age bands can't be changed. A district can't be removed, renamed or split,
  and no command lists them.
- `add-district` notices no misspelling but a second spelling, and `init` doesn't look even for
  those. **A mistyped district is part of `all` for good.** A row that writes out the real districts
  then no longer covers `all`, and a count that's close to it may be published.
- In a table, Turkish letters match by Unicode's default rules, which pair `i` with `I`. So
  `DİYARBAKIR` doesn't match `Diyarbakır`, and is refused.

### The folder
- Analysts are trusted. Anyone who can write to the folder can withdraw any release, under any name.
- Nothing notices a well-formed edit, the loss of the latest districts if no release was made with
  them, or the loss of the latest releases, whose counts are then no longer seen. A command may also
  miss a file that's lost while it's running.
- If the folder is swapped for a copy during a `release`, that run reports success but saves into
  the old folder, so its counts aren't seen.
- A lost withdrawal isn't noticed, so `list` calls its table current again and `show` prints it. A
  damaged one stops `list` and that table's `show`, but no release. Its counts stay seen either way.
- The disk has to support hard links or exclusive renames, which Linux's own file systems do.
- An older folder needs no conversion, but update every analyst's copy of the program before you use
  periods or add a district. A copy from before periods calls a dated release damaged, and releases
  nothing more. One from before `add-district` silently leaves a new district out of `all`, and only
  stops, in the same way, once a newer copy has released after the addition.

### Speed
A large release is screened and written again for each colleague's release that gets there first and
forces a blank in it, so a batch of those can keep it waiting. Large groups that are nearly the same
compare fastest if `init` lists each region's districts together. `add-district` reads every
release, and so takes about as long as `check`. These times were measured, and aren't proved:

| Table | It takes about |
|-|-|
| 54,000 rows, after nine tables like it | 0.5 s and 110 MB |
| 54,000 rows, during a stream of small releases that force no blank | 0.5 s |
| The rest of the country, for each of 3,000 districts | 1 s |
| 3,000 rows, after five years of such weekly tables | 1 s and 200 MB |
| Five years of days for `all` districts, after 54,000 rows by district | 0.25 s |

## What's proved, and what's only tested
The proofs hold for all inputs. They assume that no file in the folder is lost or changed, and that
the system lets only one rename have a name. They show that a command does nothing wrong, and not
that it succeeds, so a program that refused everything would meet most of them.

### Proved
- **No saved release breaks the pair rule,** even after a lost race. None of its counts is positive
  and below the folder's threshold, nor is the difference from a count that covers it or that it
  covers, in the same release or an earlier one, withdrawn or not. The rule goes by what the saved
  labels name, so an `all` from before a district was added doesn't cover an `all` from after.
- **Every blank has a true reason.** A count is blanked only if it's below the threshold or clashes
  with a published one. A release saves the table's own labels, periods and counts, with no count
  for a blank. `check` screens in the same way, and writes nothing.
- **A lost race ends in the blanks and reasons of screening afresh,** and each additional blank is
  put down to some release. A run takes at most one number, and none if its outcome is "already
  released". Otherwise its report is given the number and the blanks that were saved.
- **An old table isn't saved with a new meaning of `all`** if it matches its earlier release as
  described above. A table that's screened again, once its published counts are seen, keeps all of
  its blanks.
- **`add-district` saves at most one district,** and only if the name matches none that it found,
  even as a second spelling. It first reads every listed release and the districts of each.
- **A file gets its name only once it's synced,** and never replaces another. A saved release,
  policy or district reads back as it was written.
- **`show` only prints a table that has no withdrawal file,** and uses its saved rows. The reports
  from `check`, `release` and `list` end with the note about pairs.

### Only tested
- The proofs rely on the program's own reading of the command line, CSV, age ranges, dates, file
  names, the word `all` and districts' spellings. Tests check that reading, and that valid tables
  and names are accepted and invalid ones refused.
- Tests check the wording of reports and of `show`, and that it depends on no blanked count beyond
  the reason for the blank. They also check that a report names the earliest clash, every release
  that got there first, the right one for each blank, and which releases are withdrawn.
- Tests check that running a release again takes no second number and never publishes a blank, and
  that a table with a new meaning of `all` is refused with the right message.
- Simulated races, kills, power cuts and failing disks check that each number goes to one table,
  with no gaps, that a release is whole or absent, that its draft stays private, and that no
  district is lost or doubled. Forty real processes also race, as one user on a local disk.
- Tests check that commands stop at lost or damaged files, and that adding a district changes
  nothing that `show` or `list` prints.
- Generated commands and races are compared with a plain model of the whole program.

## Working on it
`stet prove --thorough` checks the proofs, and `stet test --thorough --scripts` runs the tests.
NOTES.md lists the rules that have to be kept. In src/, start with pair_rule.stet for the rule,
main.stet for the commands, publishing.stet for the race for a number, and seen.stet for the search
for a clash. The tests in src/commands/ run whole commands on a simulated machine, and the scripts
in test/ run the built program.
