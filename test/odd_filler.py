#!/usr/bin/env python3
"""Runs a copy of the built program, $PROGRAM, with another filler in place of legacy/filler.py."""

import os
import shutil
import subprocess
from pathlib import Path

TABLES = Path(__file__).parent.parent / "sample" / "tables"

# This filler runs a template as Python, so that each row says what it does.
FILLER = """
import sys

def throw(error):
    raise error

def fill(template, values):
    return eval(template)
"""

shutil.copy(os.environ["PROGRAM"], "main")
shutil.copytree(os.environ["PROGRAM"] + ".foreign", "main.foreign", symlinks=True)
[built_in] = Path("main.foreign").glob("*/project/filler.py")
shutil.rmtree(built_in.parent / "__pycache__", ignore_errors=True)
built_in.unlink()
built_in.write_text(FILLER)


def check_not_compared(template):
    """Checks that the filler's failure on this template costs just that one message."""
    rows = ["name,template", "first,str(1)", f'odd,"{template}"', "last,str(2)"]
    Path("templates.csv").write_text("\n".join(rows))
    Path("amounts.txt").write_text("20")
    command = ["./main", "compare", TABLES, "templates.csv", "amounts.txt"]
    run = subprocess.run(command, capture_output=True, encoding="utf-8")
    assert run.stderr == "endings: 1 message couldn't be compared\n", (template, run.stderr)
    assert run.returncode == 1, (template, run.returncode)

    compared, failed = run.stdout.split("\nThe old filler failed:\n")
    assert compared.startswith("3 messages: 2 changed, 0 unchanged, 1 not compared\n"), template
    assert failed.endswith(f": 1 message (odd)\n    smallest: 20 in odd\n    new: {template}\n")


# A call can end with a value of any type, a str that isn't valid Unicode, or any exception.
values = ["None", "True", "20", "0.5", "b'x'", "bytearray(1)", "['x']", "dict()", "str", "object()"]
broken_texts = ["chr(0xD800)", "'x' + chr(0xDCFF)"]
errors = "BaseException GeneratorExit KeyboardInterrupt ValueError StopIteration MemoryError"
raises = [f"throw({error}())" for error in errors.split()]
for template in values + broken_texts + raises + ["sys.exit(0)", "sys.exit('bad amount')"]:
    check_not_compared(template)
