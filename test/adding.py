#!/usr/bin/env python3
# Real processes add districts, each under three spellings, while others release. Some are killed.
import glob, json, os, re, subprocess, time

program = os.environ["PROGRAM"]
NAMES = [f"New{n}" for n in range(10)]


def run(*args):
    return subprocess.run([program, *args], check=True, capture_output=True, text=True).stdout


def release(name, rows):
    with open(f"{name}.csv", "w") as file:
        file.write("districts,ages,count\n" + "".join(f"{d},all,{count}\n" for d, count in rows))
    return ["release", "shared", f"{name}.csv", "--analyst", name, "--title", "Cases"]


run("init", "shared", "--threshold", "5", "--age-bands", "0+", "North", "South")
commands = []
for n, name in enumerate(NAMES):
    commands += [["add-district", "shared", each] for each in (name, name.upper(), name.lower())]
    commands.append(release(f"a{n}", [("all", 100 * (n + 1))]))

processes = [subprocess.Popen([program, *c], stdout=subprocess.PIPE, text=True) for c in commands]
victims = range(0, len(commands), 8)
for n in reversed(victims):
    processes[n].kill()
    time.sleep(0.002)

said = [process.communicate()[0] for process in processes]
assert all(process.returncode == 0 for n, process in enumerate(processes) if n not in victims)

# Each name is there once, and at most one process was told that it had added it.
saved = [json.load(open(path))["name"] for path in glob.glob("shared/district-*.json")]
assert sorted(name.lower() for name in saved) == [name.lower() for name in NAMES], saved
added = [text.split()[0] for text in said if " is now " in text]
assert len(added) == len(set(added)) and set(added) <= set(saved), added

numbers = [int(re.match(r"Released as number (\d+): 1 published", text)[1]) for text in said[3::4]]
assert sorted(numbers) == list(range(1, len(NAMES) + 1)), numbers
report = run(*release("last", [(name, 20) for name in NAMES]))
assert report.startswith("Released as number 11: 10 published"), report
