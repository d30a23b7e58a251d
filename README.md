# safe-tables

Releases tables of case counts, by district and age band, so that no count, and no difference
between two counts where one covers the other, is positive and below a threshold. Each table is
checked against everything in a shared folder, withdrawn tables included, and its risky cells are
blanked. Any number of analysts can release at once.

**Only pairs of counts are checked.** Three or more together, such as a total and two of its parts,
may still reveal a tiny group.

## Using it
Build it on Linux with `stet release -o out/safe-tables`. Then:

    PATH="$PWD/out:$PATH"; cd "$(mktemp -d)"

    safe-tables init shared --threshold 5 --age-bands 0-17,18-64,65+ North South East

    printf '%s\n' districts,ages,count 'North;South,all,120' 'East,65+,3' > ann.csv
    safe-tables release shared ann.csv --analyst Ann --title "Cases by region"

    printf '%s\n' districts,ages,count 'North;South,18+,118' 'East,all,45' > bob.csv
    safe-tables check shared bob.csv
    safe-tables release shared bob.csv --analyst Bob --title "Adults, and the East"

    safe-tables show shared 2
    safe-tables withdraw shared 1 --analyst Ann --reason "Wrong title"
    safe-tables list shared

`check` is a dry run. Publish what `show` prints, which is the table as CSV with its blanks left
empty. Bob's release reports:

    Released as number 2: 1 published, 1 blanked.
      row 1 (North;South, ages 18+): too close to row 1 of release 1
    Keep this report to yourself, since its reasons narrow down the blanked counts.
    Only pairs of counts were checked. Three or more together may still reveal a tiny group.

Had Ann taken his number after his table was checked, it would have been checked again, and the
report would also say `Release 1 got there first, and forced a blank in row 1.`

A table has the columns `districts`, `ages` and `count`. Districts are names from `init`, and ages
are runs of whole bands, such as `0-64` or `18+`. Join several with `;`, or write `all`. If two rows
clash, the earlier is kept, so put those that matter most first.

The exit code is 0 for success, with or without blanks, 1 for a refusal or a failure, 2 for a wrong
command line, and 3 if the work was done but its output was lost. A command that failed or was
killed may have taken effect, and is safe to run again.

## The shared folder
It holds policy.json, and a read-only file for each release and withdrawal. Each is written in a
private draft folder, synced, and then renamed to a name that has to be free. There are no locks.

- The districts given to `init` mustn't overlap. The policy can't be changed afterward.
- The folder's permissions decide who has access. `chgrp analysts shared; chmod 3770 shared` lets a
  group in, and stops its members from deleting each other's files.
- Never edit or delete those files. A gap or a file that can't be read stops all releases, but a
  well-formed edit, or the loss of the latest releases, can't be noticed.
- A killed run may leave a private `tmp-…~` folder, which can be deleted when no command is running.
- The disk has to support hard links or exclusive renames, which Linux's own file systems do.

## What's proved, and what's tested
Proved, for all inputs:
- No count in a saved release is positive and below the threshold. Nor is its difference from a
  count that covers it or that it covers, in the same table or among those read from the folder.
  That holds after a lost race too, and the index that speeds up the search misses no such pair.
- A table is offered only for the number after the last release that it was checked against. When a
  release is read, none of its counts is skipped.
- Screening blanks a cell only if it's below the threshold or clashes with a published count, and
  the reason that it gives is true. Blanking a row removes its count.

Only tested:
- Reading CSV, saved JSON, and the names of districts and ages, on which the proofs rely to know each
  count's group. Also that withdrawn tables are read like any other.
- That only one analyst gets each number, and that kills, power cuts and failing disks leave a
  release whole or absent and its draft private. These run in a simulation, and 40 real processes
  also race, all as one user on a local disk.
- The text of reports and of `show`, and which release is named for each additional blank.
- Speed. A table of 54,000 rows takes about half a second and 80 MB, with nine like it released.
