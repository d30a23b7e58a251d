#!/usr/bin/env python3
# Releases large tables of a rare disease, whose counts are close and whose groups overlap a lot.
# Each takes about a second, and would take minutes if every pair of groups were compared in full.
import os, random, subprocess

program = os.environ["PROGRAM"]
rng = random.Random(1)


def release_twice(folder, district_count, band_count, rows):
    names = [f"D{district}" for district in range(district_count)]
    bands = ",".join(map(str, range(band_count)))
    init = ["init", folder, "--threshold", "5", "--age-bands", bands, *names]
    subprocess.run([program, *init], check=True, capture_output=True)
    with open("table.csv", "w") as file:
        file.write("districts,ages,count\n")
        for districts, ages, count in rows:
            file.write(f"{';'.join(names[each] for each in districts)},{ages},{count}\n")

    for number in (1, 2):
        release = ["release", folder, "table.csv", "--analyst", "ann", "--title", str(number)]
        run = subprocess.run([program, *release], check=True, capture_output=True, timeout=20)
        totals = f"Released as number {number}: {len(rows)} published, 0 blanked.\n"
        assert run.stdout.decode().startswith(totals), run.stdout[:200]


# Each district is pooled with the capital.
rows = [([0, d], b, rng.choice([0, 0, 0, 5, 6, 7, 9])) for d in range(1, 3000) for b in range(18)]
release_twice("pooled", 3000, 18, rows)

# Each district's row is about the rest of the country.
cases = [rng.choice([0, 0, 1, 2, 3, 8]) for _ in range(2000)]
rows = [([e for e in range(2000) if e != d], 0, sum(cases) - cases[d]) for d in range(2000)]
release_twice("rest", 2000, 1, rows)
