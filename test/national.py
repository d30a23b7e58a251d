#!/usr/bin/env python3
# Checks and releases five years of national days, by age band, after a table of 3,000 districts.
# Each takes under a second, and would take half a minute if a day were compared with every district.
import datetime, os, subprocess, time

program = os.environ["PROGRAM"]
BANDS = [f"{5 * band}-{5 * band + 4}" for band in range(17)] + ["85+"]
DISTRICTS = [f"d{district}" for district in range(1, 3001)]
DAYS = [datetime.date(2020, 1, 1) + datetime.timedelta(day) for day in range(1827)]


def run(*args):
    start = time.monotonic()
    done = subprocess.run([program, *args], check=True, capture_output=True, text=True, timeout=10)
    print(f"{args[0]} {args[1]}: {time.monotonic() - start:.2f} s")
    return done.stdout.splitlines()[0]


def save(name, rows):
    with open(name, "w") as file:
        file.write("districts,ages,period,count\n" + "".join(rows))


def try_both(folder, local_count, daily_count):
    run("init", folder, "--threshold", "5", "--age-bands", ",".join(BANDS), *DISTRICTS)
    save("local.csv", (f"{d},{b},2020..2024,{local_count(n)}\n" for n, d in enumerate(DISTRICTS) for b in BANDS))
    save("daily.csv", (f"all,{b},{day},{daily_count(n)}\n" for n, day in enumerate(DAYS) for b in BANDS))
    run("release", folder, "local.csv", "--analyst", "ann", "--title", "Local")
    totals = "32886 published, 0 blanked."
    assert run("check", folder, "daily.csv").endswith(totals)
    assert run("release", folder, "daily.csv", "--analyst", "ann", "--title", "Daily").endswith(totals)


try_both("common", lambda n: 1001 + n, lambda n: 5000 + n)

# A rare disease's counts are all close, so only their periods keep them apart.
try_both("rare", lambda n: 5 + n % 3, lambda n: 5 + n % 4)
