#!/usr/bin/env python3
# Real analysts' processes race for one folder, and some are killed. Every pair of counts that came
# out is then compared, by a check that shares nothing with the program.
import csv, itertools, os, random, re, subprocess, time

THRESHOLD = 5
DISTRICTS = ["A", "B", "C", "D", "E", "F"]
BANDS = ["0-17", "18-64", "65+"]
# Each period's months, by hand. A table with no period is really about all three.
PERIODS = {
    "2025-01": {1},
    "2025-02-01..2025-02-28": {2},
    "2025..2025-02": {1, 2},
    "2025-03;2025-01": {1, 3},
    "2025-02..2025-Q1": {2, 3},
    "2025-q1": {1, 2, 3},
}
program = os.environ["PROGRAM"]
rng = random.Random(1)
cases = {
    each: rng.choice([0, 0, 1, 2, 3, 9]) for each in itertools.product(DISTRICTS, BANDS, [1, 2, 3])
}


def run(*args):
    return subprocess.run([program, *args], check=True, capture_output=True, text=True).stdout


def people(row):
    return set(itertools.product(row["districts"].split(";"), row["ages"].split(";")))


def months(row):
    return PERIODS[row.get("period", "2025-q1")]


def true_count(row):
    return sum(cases[d, b, month] for d, b in people(row) for month in months(row))


def write_table(name, is_dated):
    with open(name, "w", newline="") as file:
        writer = csv.DictWriter(file, ["districts", "ages", "count"] + ["period"] * is_dated)
        writer.writeheader()
        for _ in range(12):
            row = {
                "districts": ";".join(rng.sample(DISTRICTS, rng.randint(1, 6))),
                "ages": ";".join(rng.sample(BANDS, rng.randint(1, 3))),
            }
            if is_dated:
                row["period"] = rng.choice(list(PERIODS))
            writer.writerow({**row, "count": true_count(row)})


run("init", "shared", "--threshold", str(THRESHOLD), "--age-bands", ",".join(BANDS), *DISTRICTS)
commands = []
for n in range(40):
    write_table(f"{n}.csv", is_dated=n % 3 > 0)
    commands.append(["release", "shared", f"{n}.csv", "--analyst", f"a{n}", "--title", "Cases"])

analysts = [subprocess.Popen([program, *c], stdout=subprocess.PIPE, text=True) for c in commands]
victims = range(3, len(commands), 4)
for n in reversed(victims):
    analysts[n].kill()
    time.sleep(0.002)

reports = [analyst.communicate()[0] for analyst in analysts]
for n, analyst in enumerate(analysts):
    if n in victims:
        reports[n] = run(*commands[n])
    else:
        assert analyst.returncode == 0, f"analyst {n} exited with {analyst.returncode}"

numbers = [int(re.search(r"as number (\d+)", report)[1]) for report in reports]
assert sorted(numbers) == list(range(1, len(commands) + 1)), numbers
assert all("Only pairs of counts were checked" in report for report in reports)

published, blanked = [], []
for number in sorted(numbers):
    for row in csv.DictReader(run("show", "shared", str(number)).splitlines()):
        count = true_count(row)
        assert row["count"] in ("", str(count)), row
        (published if row["count"] else blanked).append((row, count))


def covers(whole, part):
    are_dated = "period" in whole and "period" in part
    return people(part) <= people(whole) and (not are_dated or months(part) <= months(whole))


def is_risky(row, count):
    return 0 < count < THRESHOLD or any(
        0 < abs(count - other_count) < THRESHOLD and (covers(row, other) or covers(other, row))
        for other, other_count in published
    )


assert published and blanked
assert not any(is_risky(*cell) for cell in published), "a tiny group was revealed"
assert all(is_risky(*cell) for cell in blanked), "a safe count was blanked"
print(sum("got there first" in report for report in reports), "analysts were overtaken")
