#!/usr/bin/env python3
# Releases large tables of a rare disease, whose counts are close and whose groups overlap a lot.
# Each takes about a second, and would take minutes if every pair of groups were compared in full.
import random
from tool import district_names, init, release_command, run, write_table

rng = random.Random(1)


def release_twice(folder, district_count, band_count, rows):
    names = district_names(district_count)
    init(folder, names, range(band_count))
    write_table("table.csv", [(";".join(names[d] for d in group), *rest) for group, *rest in rows])
    for number in (1, 2):
        report = run(*release_command(folder, "table.csv", title=str(number)), timeout=20)
        totals = f"Released as number {number}: {len(rows)} published, 0 blanked.\n"
        assert report.startswith(totals), report[:200]


# Each district is pooled with the capital.
rows = [([0, d], b, rng.choice([0, 0, 0, 5, 6, 7, 9])) for d in range(1, 3000) for b in range(18)]
release_twice("pooled", 3000, 18, rows)

# Each district's row is about the rest of the country.
cases = [rng.choice([0, 0, 1, 2, 3, 8]) for _ in range(2000)]
rows = [([e for e in range(2000) if e != d], 0, sum(cases) - cases[d]) for d in range(2000)]
release_twice("rest", 2000, 1, rows)
