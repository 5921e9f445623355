#!/usr/bin/env python3
"""Runs the built program, $PROGRAM, on many messages and on very long amounts."""

import os
import re
import subprocess
from pathlib import Path

TABLES = Path(__file__).parent.parent / "sample" / "tables"
LONG_AMOUNT = "123456789" * 100_000 + "20"
LONG_ARGUMENT = LONG_AMOUNT[-120_000:]  # An argument can't be much longer than this.


def compare(amounts):
    Path("templates.csv").write_text("name,template\nfrom,{n:ablative}\n")
    Path("amounts.txt").write_text("\n".join(amounts))
    command = [os.environ["PROGRAM"], "compare", TABLES, "templates.csv", "amounts.txt"]
    return subprocess.run(command, capture_output=True, encoding="utf-8")


def fill(limit, template, value):
    command = [os.environ["PROGRAM"], "fill", "--max", str(limit), TABLES, template, f"n={value}"]
    return subprocess.run(command, capture_output=True, encoding="utf-8", check=True).stdout


def test_compare_many_numbers():
    # Of the numbers up to 100,000, those that end in 0 change, unless their last word is 90's. That
    # leaves 8 in each hundred, and the 1,000 round hundreds, of which 100 are round thousands.
    run = compare(f"{number:,}" for number in range(100_000, 0, -1))
    assert run.returncode == 0, run.stderr
    totals = "100,000 messages: 9,000 changed, 91,000 unchanged, 0 not compared\n"
    assert run.stdout.startswith(totals)

    groups = re.findall(r"^  (\S+): ([\d,]+) messages .*\n    smallest: (\S+)", run.stdout, re.M)
    tens = "арав хорь гуч дөч тавь жар дал ная".split()
    expected = [(word, "1,000", f"{at}0") for at, word in enumerate(tens, 1)]
    assert groups == expected + [("зуу", "900", "100"), ("мянга", "100", "1,000")], groups


def test_compare_many_amounts_with_units():
    # The old filler gives доллар its аас after 3, 5 and 8, and төгрөг its өөс after 4 and 9. It
    # fails on a unit that comes last.
    run = compare(form.format(n) for n in range(30_000, 0, -1) for form in ["${:,}", "₮ -{}", "{}%"])
    assert run.returncode == 1, run.stderr
    assert run.stdout.startswith("90,000 messages: 45,000 changed, 15,000 unchanged, 30,000 not")


def test_compare_a_long_amount():
    run = compare([LONG_AMOUNT])
    assert run.returncode == 0, run.stderr
    assert run.stdout.endswith(f"    new: {LONG_AMOUNT}-оос\n")


def test_compare_a_long_unit():
    unit = "төг" * 300_000
    run = compare([f"{unit} {LONG_AMOUNT}"])
    assert run.returncode == 1, run.stderr
    assert f"no word for the unit {unit}: 1 message" in run.stdout


def test_shorten_long_amounts():
    # The message has 12 million characters.
    amount = LONG_ARGUMENT
    template, part = "{n:ablative} " * 100, f"{amount}-оос "
    assert fill(100 * len(part), template, amount) == part * 100 + "\n"
    assert fill(99 * len(part) + len(amount) + 1, template, amount) == part * 99 + amount + "…\n"
    assert fill(99 * len(part) + len(amount), template, amount) == part * 99 + "…\n"
    assert fill(70, template, amount) == "…\n"


def test_shorten_a_number_made_of_many_slots():
    # These slots make one number of 12 million digits, and then one with 6 million letters.
    assert fill(100 * len(LONG_ARGUMENT), "ө " + "{n}" * 100, LONG_ARGUMENT) == "ө …\n"
    assert fill(6_000_000, "ө 5 " + "{n}" * 100, "ө" * 60_000) == "ө …\n"


def test_shorten_a_chain_of_amounts():
    # Each number runs into the next slot's amount, so no cut is left but the first.
    assert fill(119_999, "{n} " * 30_000 + ".", "$55") == "…\n"


for name, test in list(globals().items()):
    if name.startswith("test_"):
        test()
