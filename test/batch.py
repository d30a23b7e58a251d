#!/usr/bin/env python3
# Ann releases 54,000 rows while Bob releases a small table for each district, one after another.
# Hers takes under a second, and would wait out his whole batch if each lost race cost a new draft.
import random, re, threading, time
from tool import district_names, init, release_command, run, write_table

DISTRICTS = district_names(3000)
TIMEOUT = 15
rng = random.Random(1)


def save(name, districts):
    write_table(name, [(d, band, rng.randrange(30)) for d in districts for band in range(18)])


def release(table, analyst, title, period):
    return run(*release_command("f", table, analyst, title), "--period", period, timeout=TIMEOUT)


def release_batch():
    for district in DISTRICTS:
        save("small.csv", [district])
        release("small.csv", "Bob", district, "2025-01")
        has_begun.set()
        if is_over.is_set():
            return


init("f", DISTRICTS, range(18), timeout=TIMEOUT)
save("year.csv", DISTRICTS)
checked = run("check", "f", "year.csv", "--period", "2024", timeout=TIMEOUT).splitlines()

has_begun, is_over = threading.Event(), threading.Event()
bob = threading.Thread(target=release_batch)
bob.start()
try:
    assert has_begun.wait(TIMEOUT)
    start = time.monotonic()
    report = release("year.csv", "Ann", "Year", "2024")
    print(f"{time.monotonic() - start:.2f} s")
    assert bob.is_alive(), "his batch was over"
finally:
    is_over.set()
    bob.join()

# Every release that got there first is reported, and her blanks and reasons are as they were.
lines = report.splitlines()
number = int(re.match(r"Released as number (\d+):", lines[0])[1])
overtaken = sum("got there first" in line for line in lines)
assert lines[1 : 1 + overtaken] == [
    f"Release {each} got there first, and forced no more blanks."
    for each in range(number - overtaken, number)
]
assert lines[1 + overtaken :] == checked[1:]
print(overtaken, "releases got there first")
