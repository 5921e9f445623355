#!/usr/bin/env python3
"""Runs each example in README.md with the built program, $PROGRAM, and checks what it prints."""

import os
import re
import subprocess
from pathlib import Path

PROJECT = Path(__file__).parent.parent

# An example is an indented line that begins with $, and then its output.
EXAMPLE = re.compile(r"^    \$ (.*)\n((?:\n*    (?!\$ ).*\n)*)", re.M)

os.mkdir("tmp")
os.symlink(os.environ["PROGRAM"], "tmp/main")
os.symlink((PROJECT / "sample").resolve(), "sample")

examples = EXAMPLE.findall((PROJECT / "README.md").read_text(encoding="utf-8"))
assert examples, "README.md has no examples"
for command, shown in examples:
    run = subprocess.run(command, shell=True, capture_output=True, encoding="utf-8")
    printed = run.stdout + run.stderr
    assert printed == re.sub(r"^    ", "", shown, flags=re.M), (command, printed)
