#!/usr/bin/env python3
"""Tries README.md's example as newcomers do. It takes a few minutes, so the gate leaves it out."""
import os
import shutil
import subprocess
import sys
import tempfile
from pathlib import Path

sys.dont_write_bytecode = True
sys.path.insert(0, str(Path(__file__).resolve().parent.parent / "test"))
from readme_example import expect_prints, project, read_example

command, promised = read_example()


def five_times_in_a_fresh_copy():
    with tempfile.TemporaryDirectory() as folder:
        copy = Path(folder) / "cave"
        shutil.copytree(project, copy, ignore=shutil.ignore_patterns(".git", "tmp", "out", "dist"))
        for _ in range(5):
            expect_prints(command, promised, copy)


def while_every_core_is_busy():
    # Each stops by itself in the end, in case this script is killed.
    spin = "import time\nend = time.time() + 900\nwhile time.time() < end: pass"
    others = [subprocess.Popen([sys.executable, "-c", spin]) for _ in range(2 * os.cpu_count())]
    try:
        expect_prints(command, promised)
    finally:
        for other in others:
            other.kill()
            other.wait()


def in_another_cave(number, figures):
    call = f"left_alone({number})"
    expect_prints(
        command.replace("left_alone(1)", call), f"{call} => some(Homecoming {{ {figures} }})\n"
    )


in_another_cave(219, "time: 111.64167, moths: 12, percent_charted: 61")
in_another_cave(18, "time: 79.81667, moths: 14, percent_charted: 58")
while_every_core_is_busy()
five_times_in_a_fresh_copy()
print("The example printed the right figures every time.")
