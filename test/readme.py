#!/usr/bin/env python3
"""Runs each `$` command in README.md, in order, and expects the output that's shown below it."""
import os
import pathlib
import re
import subprocess
import textwrap

from program import PROGRAM

readme = (pathlib.Path(__file__).parent.parent / "README.md").read_text(encoding="utf-8")
examples = re.findall(r"^    \$ (.*)\n((?:    [^$].*\n)*)", readme, re.MULTILINE)
assert examples

os.symlink(PROGRAM, "cars")
for command, shown in examples:
    printed = subprocess.run(command, shell=True, stdout=subprocess.PIPE, text=True, check=True).stdout
    assert printed == textwrap.dedent(shown), f"{command} printed:\n{printed}"
