#!/usr/bin/env python3
# Real analysts' processes race for one folder, and some are killed. Every pair of counts that came
# out is then compared, by a check that shares nothing with the program.
import csv, itertools, os, random, re, subprocess, time

THRESHOLD = 5
DISTRICTS = ["A", "B", "C", "D", "E", "F"]
BANDS = ["0-17", "18-64", "65+"]
program = os.environ["PROGRAM"]
rng = random.Random(1)
cases = {(d, b): rng.choice([0, 1, 2, 3, 9, 20]) for d in DISTRICTS for b in BANDS}


def run(*args):
    return subprocess.run([program, *args], check=True, capture_output=True, text=True).stdout


def people(row):
    return set(itertools.product(row["districts"].split(";"), row["ages"].split(";")))


def write_table(name):
    with open(name, "w", newline="") as file:
        writer = csv.DictWriter(file, ["districts", "ages", "count"])
        writer.writeheader()
        for _ in range(12):
            row = {
                "districts": ";".join(rng.sample(DISTRICTS, rng.randint(1, 6))),
                "ages": ";".join(rng.sample(BANDS, rng.randint(1, 3))),
            }
            writer.writerow({**row, "count": sum(cases[each] for each in people(row))})


run("init", "shared", "--threshold", str(THRESHOLD), "--age-bands", ",".join(BANDS), *DISTRICTS)
commands = []
for n in range(40):
    write_table(f"{n}.csv")
    commands.append(["release", "shared", f"{n}.csv", "--analyst", f"a{n}", "--title", "Cases"])

analysts = [subprocess.Popen([program, *c], stdout=subprocess.PIPE, text=True) for c in commands]
victims = range(3, len(commands), 4)
for n in reversed(victims):
    analysts[n].kill()
    time.sleep(0.002)

reports = [analyst.communicate()[0] for analyst in analysts]
for n, analyst in enumerate(analysts):
    if n in victims:
        reports[n] = run(*commands[n])
    else:
        assert analyst.returncode == 0, f"analyst {n} exited with {analyst.returncode}"

numbers = [int(re.search(r"as number (\d+)", report)[1]) for report in reports]
assert sorted(numbers) == list(range(1, len(commands) + 1)), numbers
assert all("Only pairs of counts were checked" in report for report in reports)

published, blanked = [], []
for number in sorted(numbers):
    for row in csv.DictReader(run("show", "shared", str(number)).splitlines()):
        count = sum(cases[each] for each in people(row))
        assert row["count"] in ("", str(count)), row
        (published if row["count"] else blanked).append((people(row), count))


def is_risky(group, count):
    return 0 < count < THRESHOLD or any(
        (group <= other or other <= group) and 0 < abs(count - other_count) < THRESHOLD
        for other, other_count in published
    )


assert published and blanked
assert not any(is_risky(*cell) for cell in published), "a tiny group was revealed"
assert all(is_risky(*cell) for cell in blanked), "a safe count was blanked"
print(sum("got there first" in report for report in reports), "analysts were overtaken")
