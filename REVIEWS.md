# Reviews

## 2027-01-07, at d699711
Two bugs were found. Unless it says otherwise, each example starts from

    safe-tables init f --threshold 5 --age-bands 0-17,18-64,65+ North South East

and leaves out a table's header, and `--analyst` and `--title`.

### Bug 1. `add-district` hides the loss of a district, and a difference of 2 is then published
1. `add-district f West`
2. Release `all,all,100`.
3. Lose the latest district's file, as a partial restore might: `mv f/district-000001.json .`
4. `add-district f Central`, and then `add-district f West`
5. Release `North;South;East;West,18+,98`.

**Right answer.** Step 4 stops with exit code 1, says that district-000001.json has to be restored,
and changes nothing. NOTES.md says that `add-district` stops if an added district's file is missing,
and README.md excuses only the loss of a district "that no release was made with". The 98 is never
published (rules 2 and 12). Without step 3, it's blanked.

**What it did.** Both additions succeed, and step 5 prints `Released as number 2: 1 published, 0
blanked.` `show` gives 100 and 98, which reveals 2 children. Release 1's `all` now has Central in
place of West, and nothing warns of it.

If step 2 releases `West,all,100` instead, `check` after step 4 calls the intact release-000001.json
damaged. Restoring the lost file then overwrites Central, and `check` calls district-000002.json
damaged, since West is listed twice.

### Bug 2. A national daily table takes from 40 seconds to minutes after a table by district
This script, as gen.py, writes 54,000 rows by district and age, and 32,886 national rows by day and
age:

    from datetime import date, timedelta
    bands = [f"{5*i}-{5*i+4}" for i in range(17)] + ["85+"]
    def save(name, rows): open(name, "w").write("districts,ages,period,count\n" + "".join(rows))
    save("local.csv", (f"d{d},{b},2020..2024,{1000+d}\n" for d in range(1, 3001) for b in bands))
    save("daily.csv", (f"all,{b},{date(2020,1,1)+timedelta(n)},{5000+n}\n"
                       for n in range(1827) for b in bands))
    print(",".join(bands))

Run `init f --threshold 5 --age-bands $(python3 gen.py) $(seq -f d%g 3000)`, release local.csv, and
then check or release daily.csv.

**Right answer.** About a second, as README.md gives for tables of this size. In the other order,
the same two tables take 0.1 s and 0.2 s.

**What it did.** `check` took 41 s. `release` took 208 s when three one-row tables got there first,
while another job was using the machine. With 101 single-year bands, and two tables by district
released, one year of national days was stopped unfinished after 150 s. The answers that came were
right. These times are from `stet build`.

### For the owner to decide
README.md or NOTES.md names each of these gaps. Each was tried, and could hurt someone.
1. **Running a release again after `add-district` can publish what it blanked.** Release
   `all,all,100`, and then `all,18+,98`, which is blanked. Add West, and run the second command
   again. It takes number 3 and publishes the 98, with no warning. `show` prints both as `all`, so a
   reader subtracts them and gets 2. The same goes for any table that was counted before the
   addition. README.md warns of this, but also calls a killed command "safe to run again". Should
   the program warn, or refuse? This is the gap that's likeliest to be met.
2. **A count for the wider `all` can be taken for a repeat** (NOTES.md, question 1). Release
   `all,all,100`, add West, and release the same table, now meant to include the West. It's `Already
   released`, so only the narrower count is protected, and `North;South;West,all,98` is published.
3. **A second spelling becomes a second district, for good.** In a folder with `Diyarbakır`, a table
   that says `DİYARBAKIR` is refused, but `add-district` accepts that name. Then
   `Diyarbakır,all,40` and `DİYARBAKIR,18+,38` are both published. It also accepts `L’Aquila` beside
   `L'Aquila`, `Saint Denis` with a doubled or no-break space, and `North` with a zero-width space.
   No command lists a folder's districts, to look at first.
4. **A mistyped district weakens `all`, for good.** After adding `Wset` and then `West`, both
   `North;South;East;West,all,100` and `all,18+,98` are published.
5. **The loss of the latest release isn't noticed.** Delete a release of `North,all,40`, and
   `North,18+,38` is published under the same number. If the folder is swapped for a copy during a
   `release`, that run reports success, but saves into the old folder, with the same effect.
6. **Sums reveal blanks.** A total of 43 and parts of 20 and 20 give the blanked 3, by district or
   by month. At a threshold of 2, a lone blank is exactly 1. The spec asks only for pairs.
7. **Free text isn't checked.** The title "1 case in the North" is saved and listed though its count
   was blanked. Anyone can withdraw any release, under any name.

### What was tried, and was right
- 22,853 random rows in 150 folders agreed with a separate Python model, in their blanks, reasons,
  `show` and repeats. They had every form of period, withdrawals, racing additions and 1,064 lost
  races, whose forced blanks were compared too.
- CSV with a byte-order mark, CR LF, blank lines, quoted line breaks, short and long rows, repeated
  columns, Latin-1, a second header and the largest count. About 40 periods at the edges, such as
  week 53, leap days, 1900, today and tomorrow.
- Names, titles and reasons with formulas, quotes, control characters and bytes that aren't UTF-8.
- Linked folders and tables, pipes, `show` piped into `check`, one folder inside another, a release
  that's cut short or is a link, a gap among the districts, and closed or full output.
- Other large tables: 540,000 daily rows took 5 s, and 1.4 million took 19 s.

Several Unix users, network disks and real power cuts weren't tried.

### What README.md called proved
Two sentences said more than their claims, and are corrected there. In a scratch copy, all 131
claims still proved with both of these slips: `release` ignoring a repeat that the search found, and
`release` naming a number that doesn't exist for a lost race's blanks.

## 2027-01-07, second review, at 195b25e
One more bug was found, and no wrong blank or lost data. The code hasn't changed since the review
above, so its bugs and gaps stand, and weren't tried again. This one used the program from
`stet release`.

### Bug 3. A release takes two minutes, not 0.2 s, while a colleague releases a batch
Bob releases an 18-row table for each district, one after another. Meanwhile Ann releases one table
of 54,000 rows, for another year, so none of his counts can clash with hers. In bash:

    safe-tables init f --threshold 5 --age-bands $(seq -s, 0 17) $(seq -f d%g 3000)
    table() {
      echo districts,ages,count
      for d; do for a in $(seq 0 17); do echo d$d,$a,$((RANDOM % 30)); done; done
    }
    table $(seq 3000) > year.csv
    for d in $(seq 3000); do table $d > d$d.csv; done
    for d in $(seq 3000); do
      safe-tables release f d$d.csv --analyst Bob --title d$d --period 2025-01 > /dev/null
    done &
    sleep 1
    time safe-tables release f year.csv --analyst Ann --title Year --period 2024 > report

**Right answer.** A few seconds at most. README.md says that any number of analysts can release at
once, and gives half a second for a table of this size. Her table takes 0.2 s if it's started when
all 3,000 of his are there.

**What it did.** It took 121 s, and 108 s in a second trial, with no output in the meantime. It got
no number until his whole batch was over, and then ran for another 56 s with nobody else in the
folder. Her blanks came after 2,687 lines like `Release 314 got there first, and forced no more
blanks.`

A slower batch does the same to a larger table. Five years of days, for 16 districts and 18 bands
(526,176 rows), take 1.1 s alone. With one of Bob's tables every half second for a minute, they took
83 s, and lost to every one that came after they began. So the wait lasts as long as the batch does.
Unlike in bug 2, these tables are all quick to check.

### For the owner to decide
These follow on from the seven above, and each was tried.

8. **A lost withdrawal isn't noticed.** Withdraw release 1, and delete withdrawal-000001.json.
   `list` calls the table current, and `show` prints it. README.md forbids deleting files, but
   doesn't give this among the losses that can't be noticed. It also says that a file that can't be
   read stops all releases, yet a withdrawal that's cut short only stops `list` and that `show`. The
   counts are still seen in both cases.
9. **`--period` given twice drops the first, with no warning** (NOTES.md). Release `North,all,42`
   with `--period 2025-01 --period 2025-02`, meaning both months. It's saved as February's, so
   January's `North,all,40` is then published, and anyone who knows what was meant gets 2. The
   report on a table with no blanks doesn't give its period. Should the repeat be refused?
10. **An older copy releases after `add-district`, with no warning** (README.md). Add West, and
    release `all,all,100`, meant to include it, with the program from daf9ed8. The current one then
    publishes `North;South;West,all,98`. Only after that does the older copy stop.

### What was tried, and was right
- 5,368 runs of all seven commands under strace, each with one system call failed or with a kill or
  Ctrl-C at it. The folder was always as before or as after, drafts were private, a success gave the
  right output, and a second run finished the job. Only a refusal of random bytes gave a panic.
- 30 real processes raced with exclusive renames refused, as on some network disks. They lost 391
  races, took 30 numbers and published no close pair.
- The first and last days of all 8,786 years, quarters, months and ISO weeks from 1900 to 2026
  agreed with Python's. Today is the same in time zones on both sides of UTC.
- 12,000 tables with random cuts and stray characters. The 612 that were accepted were saved as
  Python reads them, except that a no-break or other Unicode space stays around a district's label.
- The programs from before periods and from before `add-district`, sharing a folder with this one.
- Empty, repeated and misplaced options, values that start with a dash, folders named `.` or with
  `..`, sticky and setgid folders, a limit on file size, pipes that stall for 70 s, and names in
  Greek, German and Persian.
- 20 tables of 54,000 rows at once took 4 s. One such table with a period of 52 parts took 0.3 s.
  A check took 0.2 s after 400 additions, each followed by a release.

Several Unix users, real network disks and real power cuts still weren't tried.
