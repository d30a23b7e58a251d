#!/usr/bin/env python3
# Releases five tables of 3,000 districts by 18 age bands. After the first, which has each district
# alone, each row is about a pair of districts. Then it adds 50 districts, and checks another.
from tool import FIVE_YEAR_BANDS, district_names, init, release_command, run, write_table

DISTRICTS = district_names(3000)
TIMEOUT = 20  # Comparing every pair would take minutes in all.


def rows_for(step):
    rows = []
    for first in range(len(DISTRICTS)):
        group = [first, (first + step) % len(DISTRICTS)] if step > 0 else [first]
        label = ";".join(DISTRICTS[d] for d in group)
        for b, band in enumerate(FIVE_YEAR_BANDS, start=1):
            rows.append((label, band, sum((d * d + 7 * b) % 31 for d in group)))
    return rows


init("shared", DISTRICTS, FIVE_YEAR_BANDS)
for step in range(5):
    write_table("table.csv", rows_for(step))
    report = run(*release_command("shared", "table.csv", title=f"Step {step}"), timeout=TIMEOUT)
    assert report.startswith(f"Released as number {step + 1}:"), report[:200]

for n in range(1, 51):
    run("add-district", "shared", f"New{n}")
write_table("table.csv", rows_for(4) + [("New50", "all", 40)])
assert run("check", "shared", "table.csv", timeout=TIMEOUT).startswith("Nothing was released")
assert run("show", "shared", "5").count("\n") == 54001
run("withdraw", "shared", "5", "--analyst", "ann", "--reason", "Trial")
assert "withdrawn by ann" in run("list", "shared")
