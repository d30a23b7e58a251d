#!/usr/bin/env python3
# Real analysts' processes race for one folder, and some are killed. Every pair of counts that came
# out is then compared, by a check that shares nothing with the program.
import csv, itertools, random, re
from tool import init, race, release_command, run, write_table

THRESHOLD = 5
DISTRICTS = ["A", "B", "C", "D", "E", "F"]
BANDS = ["0-17", "18-64", "65+"]
# Each period's months, by hand. A table with no period is really about all three.
PERIODS = {
    "2025-01": {1},
    "2025-02-01..2025-02-28": {2},
    "2025..2025-02": {1, 2},
    "2025-03;2025-01": {1, 3},
    "2025-02..2025-Q1": {2, 3},
    "2025-q1": {1, 2, 3},
}
rng = random.Random(1)
cases = {
    each: rng.choice([0, 0, 1, 2, 3, 9]) for each in itertools.product(DISTRICTS, BANDS, [1, 2, 3])
}


def people(row):
    return set(itertools.product(row["districts"].split(";"), row["ages"].split(";")))


def months(row):
    return PERIODS[row.get("period", "2025-q1")]


def true_count(row):
    return sum(cases[d, b, month] for d, b in people(row) for month in months(row))


def random_row(is_dated):
    row = {
        "districts": ";".join(rng.sample(DISTRICTS, rng.randint(1, 6))),
        "ages": ";".join(rng.sample(BANDS, rng.randint(1, 3))),
    }
    if is_dated:
        row["period"] = rng.choice(list(PERIODS))
    return (*row.values(), true_count(row))


init("shared", DISTRICTS, BANDS, THRESHOLD)
commands = []
for n in range(40):
    write_table(f"{n}.csv", [random_row(is_dated=n % 3 > 0) for _ in range(12)])
    commands.append(release_command("shared", f"{n}.csv", analyst=f"a{n}"))

victims = range(3, len(commands), 4)
reports = race(commands, victims)
for n in victims:
    reports[n] = run(*commands[n])

numbers = [int(re.search(r"as number (\d+)", report)[1]) for report in reports]
assert sorted(numbers) == list(range(1, len(commands) + 1)), numbers
assert all("Only pairs of counts were checked" in report for report in reports)

published, blanked = [], []
for number in sorted(numbers):
    for row in csv.DictReader(run("show", "shared", str(number)).splitlines()):
        count = true_count(row)
        assert row["count"] in ("", str(count)), row
        (published if row["count"] else blanked).append((row, count))


def covers(whole, part):
    are_dated = "period" in whole and "period" in part
    return people(part) <= people(whole) and (not are_dated or months(part) <= months(whole))


def is_risky(row, count):
    return 0 < count < THRESHOLD or any(
        0 < abs(count - other_count) < THRESHOLD and (covers(row, other) or covers(other, row))
        for other, other_count in published
    )


assert published and blanked
assert not any(is_risky(*cell) for cell in published), "a tiny group was revealed"
assert all(is_risky(*cell) for cell in blanked), "a safe count was blanked"
print(sum("got there first" in report for report in reports), "analysts were overtaken")
