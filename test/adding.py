#!/usr/bin/env python3
# Real processes add districts, each under three spellings, while others release. Some are killed.
import glob, json, re
from tool import init, race, release_command, run, write_table

NAMES = [f"New{n}" for n in range(10)]


def release(name, rows):
    write_table(f"{name}.csv", [(districts, "all", count) for districts, count in rows])
    return release_command("shared", f"{name}.csv", analyst=name)


init("shared", ["North", "South"], ["0+"])
commands = []
for n, name in enumerate(NAMES):
    commands += [["add-district", "shared", each] for each in (name, name.upper(), name.lower())]
    commands.append(release(f"a{n}", [("all", 100 * (n + 1))]))

said = race(commands, victims=range(0, len(commands), 8))

# Each name is there once, and at most one process was told that it had added it.
saved = [json.load(open(path))["name"] for path in glob.glob("shared/district-*.json")]
assert sorted(name.lower() for name in saved) == [name.lower() for name in NAMES], saved
added = [text.split()[0] for text in said if " is now " in text]
assert len(added) == len(set(added)) and set(added) <= set(saved), added

numbers = [int(re.match(r"Released as number (\d+): 1 published", text)[1]) for text in said[3::4]]
assert sorted(numbers) == list(range(1, len(NAMES) + 1)), numbers
report = run(*release("last", [(name, 20) for name in NAMES]))
assert report.startswith("Released as number 11: 10 published"), report
