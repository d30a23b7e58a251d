#!/usr/bin/env python3
# Releases the next table after five years of weekly ones, of about 3,000 rows each. That takes
# under a second, and would take several if a count were compared with every week's in full.
import datetime, time
from tool import district_names, init, release_command, run, write_table


def week(index):
    return (datetime.date(2021, 1, 4) + datetime.timedelta(weeks=index)).strftime("%G-W%V")


def release(folder, period):
    start = time.monotonic()
    report = run(*release_command(folder, "table.csv", title="Weekly"), "--period", period)
    print(f"{folder}, {period}: {time.monotonic() - start:.2f} s")
    assert time.monotonic() - start < 20
    return report.splitlines()[0]


def try_five_years(folder, district_count, groups):
    init(folder, district_names(district_count), range(18))

    def rows_with(extra):
        return [(*group, 5 + row % 3 * 5 + extra) for row, group in enumerate(groups)]

    # The later weeks are copies of the first, since releasing each would take a minute in all.
    write_table("table.csv", rows_with(0))
    release(folder, week(0))
    with open(f"{folder}/release-000001.json") as file:
        first = file.read()
    for index in range(1, 260):
        with open(f"{folder}/release-{index + 1:06}.json", "w") as file:
            file.write(first.replace(week(0), week(index)))

    # Every count is close to an earlier week's, which only matters to a period that has that week.
    write_table("table.csv", rows_with(1))
    rows = len(groups)
    assert release(folder, week(260)) == f"Released as number 261: {rows} published, 0 blanked."
    assert release(folder, "1900..2025") == f"Released as number 262: 0 published, {rows} blanked."
    assert "1900-01-01..2025-12-31" in run("list", folder)


try_five_years("districts", 167, [(f"D{d}", band) for d in range(167) for band in range(18)])

# Districts, regions and the whole country, for every range of ages.
regions = [";".join(f"D{d}" for d in range(first, first + 3)) for first in range(0, 12, 3)]
places = [f"D{d}" for d in range(12)] + regions + [regions[0] + ";" + regions[1], "all"]
ranges = [f"{first}-{last}" for first in range(18) for last in range(first, 18)]
try_five_years("regions", 12, [(place, ages) for place in places for ages in ranges])
