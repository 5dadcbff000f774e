#!/usr/bin/env python3
"""Pastes README.md's example into a shell, and checks that it prints what README.md says."""
import re
import subprocess
import sys
import textwrap
from pathlib import Path

project = Path(__file__).resolve().parent.parent


def read_example():
    """Returns the command, and what it's said to print."""
    readme = (project / "README.md").read_text()
    found = re.search(r"^((?: {4}.*\n)+)\nIt prints:\n\n((?: {4}.*\n)+)", readme, re.MULTILINE)
    if not found:
        sys.exit('README.md has no example that is followed by "It prints:".')
    return textwrap.dedent(found[1]), textwrap.dedent(found[2])


def paste(command, folder=project):
    ended = subprocess.run(["sh"], input=command, cwd=folder, capture_output=True, text=True)
    if ended.returncode != 0:
        sys.exit(f"{command}\nfailed:\n\n{ended.stdout}{ended.stderr}")
    return ended.stdout


def expect_prints(command, promised, folder=project):
    printed = paste(command, folder)
    if printed != promised:
        sys.exit(f"{command}\nprinted:\n\n{printed}\nin place of:\n\n{promised}")


if __name__ == "__main__":
    expect_prints(*read_example())
