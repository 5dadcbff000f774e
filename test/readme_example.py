#!/usr/bin/env python3
"""Checks that README.md's example prints what README.md says, and would on a slow computer."""
import re
import subprocess
import sys
import textwrap
from pathlib import Path

project = Path(__file__).resolve().parent.parent

# Stet's unit of work stands for roughly a nanosecond. This allows for a computer ten times slower.
slow_seconds_per_unit = 10e-9

# It's what `stet eval` gives a line when there's no --for.
default_seconds = 15


def read_example():
    """Returns the command, and what it's said to print."""
    readme = (project / "README.md").read_text()
    found = re.search(r"^((?: {4}.*\n)+)\nIt prints:\n\n((?: {4}.*\n)+)", readme, re.MULTILINE)
    if not found:
        sys.exit('README.md has no example that is followed by "It prints:".')
    return textwrap.dedent(found[1]), textwrap.dedent(found[2])


def paste(command, folder=project):
    ended = subprocess.run(["sh"], input=command, cwd=folder, capture_output=True, text=True)
    if ended.returncode != 0:
        sys.exit(f"{command}\nfailed:\n\n{ended.stdout}{ended.stderr}")
    return ended.stdout


def expect_prints(command, promised, folder=project):
    printed = paste(command, folder)
    if printed != promised:
        sys.exit(f"{command}\nprinted:\n\n{printed}\nin place of:\n\n{promised}")


def expect_time_to_spare(command):
    """Goes by counted work and not by the clock, so a fast computer can't hide a tight limit."""
    limit = re.search(r" --for (\d+)([smh])\b", command)
    allowed = int(limit[1]) * {"s": 1, "m": 60, "h": 3600}[limit[2]] if limit else default_seconds

    unlimited = command.replace(limit[0], "") if limit else command
    report = paste(unlimited.replace("stet eval", "stet eval --cost --for 1h"))
    needed = int(re.search(r"(\d+) units of work", report)[1]) * slow_seconds_per_unit
    if needed > allowed:
        sys.exit(f"The example is given {allowed} s, and a slow computer needs {needed:.0f} s.")


if __name__ == "__main__":
    command, promised = read_example()
    expect_time_to_spare(command)
    expect_prints(command, promised)
