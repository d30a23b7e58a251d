#!/usr/bin/env python3
# Checks and releases five years of national days, by age band, after a table of 3,000 districts.
# Each takes under a second, and would take 30 s if a day were compared with every district.
import datetime, time
from tool import FIVE_YEAR_BANDS, district_names, init, release_command, run, write_table

DISTRICTS = district_names(3000)
DAYS = [datetime.date(2020, 1, 1) + datetime.timedelta(day) for day in range(1827)]
TIMEOUT = 10


def timed_summary(*args):
    start = time.monotonic()
    report = run(*args, timeout=TIMEOUT)
    print(f"{args[0]} {args[1]}: {time.monotonic() - start:.2f} s")
    return report.splitlines()[0]


def in_each_band(places_and_periods, count):
    return [
        (place, band, period, count(n))
        for n, (place, period) in enumerate(places_and_periods)
        for band in FIVE_YEAR_BANDS
    ]


def try_both(folder, local_count, daily_count):
    init(folder, DISTRICTS, FIVE_YEAR_BANDS, timeout=TIMEOUT)
    write_table("local.csv", in_each_band([(d, "2020..2024") for d in DISTRICTS], local_count))
    write_table("daily.csv", in_each_band([("all", day) for day in DAYS], daily_count))
    timed_summary(*release_command(folder, "local.csv"))
    totals = "32886 published, 0 blanked."
    assert timed_summary("check", folder, "daily.csv").endswith(totals)
    assert timed_summary(*release_command(folder, "daily.csv")).endswith(totals)


try_both("common", lambda n: 1001 + n, lambda n: 5000 + n)

# A rare disease's counts are all close, so only their periods keep them apart.
try_both("rare", lambda n: 5 + n % 3, lambda n: 5 + n % 4)
