#!/usr/bin/env python3
# Saved files are readable by every analyst and writable by none, whatever their author's umask, and
# no draft is left beside them. This also checks that the built program prints its help.
import os, stat
from tool import init, run


def mode_of(path):
    return stat.S_IMODE(os.stat(path).st_mode)


os.umask(0o077)
init("shared", ["North", "South", "East"], ["0-17", "18-64", "65+"])
assert mode_of("shared/policy.json") == 0o444
assert os.listdir("shared") == ["policy.json"]
run("add-district", "shared", "West")
assert mode_of("shared/district-000001.json") == 0o444

assert "usage" in run("--help")
