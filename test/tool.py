# What the scripts share. Each starts in an empty folder, with the built program's path in PROGRAM.
import os, subprocess, time

PROGRAM = os.environ["PROGRAM"]
FIVE_YEAR_BANDS = [f"{5 * band}-{5 * band + 4}" for band in range(17)] + ["85+"]


def run(*args, timeout=None):
    """Runs a command that has to succeed, and returns its output."""
    done = subprocess.run([PROGRAM, *args], capture_output=True, text=True, timeout=timeout)
    assert done.returncode == 0, f"{args[0]} exited with {done.returncode}: {done.stderr}"
    return done.stdout


def init(folder, districts, bands, threshold=5, timeout=None):
    options = ["--threshold", str(threshold), "--age-bands", ",".join(map(str, bands))]
    run("init", folder, *options, *districts, timeout=timeout)


def district_names(how_many):
    return [f"D{district}" for district in range(how_many)]


def write_table(name, rows):
    """Each row is (districts, ages, count), or else (districts, ages, period, count)."""
    header = "districts,ages,count" if len(rows[0]) == 3 else "districts,ages,period,count"
    with open(name, "w") as file:
        file.write(header + "\n")
        file.writelines(",".join(map(str, row)) + "\n" for row in rows)


def release_command(folder, table, analyst="ann", title="Cases"):
    return ["release", folder, table, "--analyst", analyst, "--title", title]


def race(commands, victims):
    """Starts the commands at once, and kills those at the victims' positions. The rest have to
    succeed. Returns what each one printed."""
    processes = [
        subprocess.Popen([PROGRAM, *args], stdout=subprocess.PIPE, text=True) for args in commands
    ]
    for n in reversed(victims):
        processes[n].kill()
        time.sleep(0.002)

    outputs = [process.communicate()[0] for process in processes]
    for n, process in enumerate(processes):
        assert n in victims or process.returncode == 0, f"{commands[n]} gave {process.returncode}"
    return outputs
