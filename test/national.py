#!/usr/bin/env python3
# Checks and releases five years of national days, by age band, after a table of 3,000 districts.
# Each takes under a second, and would take 30 s if a day were compared with every district.
import datetime, os, subprocess, time

program = os.environ["PROGRAM"]
BANDS = [f"{5 * band}-{5 * band + 4}" for band in range(17)] + ["85+"]
DISTRICTS = [f"d{district}" for district in range(1, 3001)]
DAYS = [datetime.date(2020, 1, 1) + datetime.timedelta(day) for day in range(1827)]


def run(*args):
    start = time.monotonic()
    done = subprocess.run([program, *args], check=True, capture_output=True, text=True, timeout=10)
    print(f"{args[0]} {args[1]}: {time.monotonic() - start:.2f} s")
    return done.stdout.splitlines()[0]


def save(name, places_and_periods, count):
    with open(name, "w") as file:
        file.write("districts,ages,period,count\n")
        for n, (place, period) in enumerate(places_and_periods):
            file.writelines(f"{place},{band},{period},{count(n)}\n" for band in BANDS)


def try_both(folder, local_count, daily_count):
    run("init", folder, "--threshold", "5", "--age-bands", ",".join(BANDS), *DISTRICTS)
    save("local.csv", [(district, "2020..2024") for district in DISTRICTS], local_count)
    save("daily.csv", [("all", day) for day in DAYS], daily_count)
    heading = ["--analyst", "ann", "--title", "Cases"]
    run("release", folder, "local.csv", *heading)
    totals = "32886 published, 0 blanked."
    assert run("check", folder, "daily.csv").endswith(totals)
    assert run("release", folder, "daily.csv", *heading).endswith(totals)


try_both("common", lambda n: 1001 + n, lambda n: 5000 + n)

# A rare disease's counts are all close, so only their periods keep them apart.
try_both("rare", lambda n: 5 + n % 3, lambda n: 5 + n % 4)
