#!/usr/bin/env python3
"""Retypes the apostrophe in every kind of name, in each style, and checks that the built program's
report stays the same. The styles come from Unicode's names, which the program doesn't have."""

import csv
import os
import subprocess
import unicodedata
from datetime import date, timedelta

MARKS = [char for char in map(chr, range(0x110000)) if unicodedata.category(char)[0] in "PS"]

# These are typed for an apostrophe too: accents, primes, Hebrew's two marks and two letters.
LOOKALIKES = "`\u00b4\u1fef\u1ffd\u2032\u2033\u05f3\u05f4\u02bb\u02bc"


def is_apostrophe(mark):
    name = unicodedata.name(mark)
    is_quote = unicodedata.category(mark) in ("Pi", "Pf")
    return "APOSTROPHE" in name or "QUOTATION MARK" in name or is_quote or mark in LOOKALIKES


def write(path, headings, rows):
    with open(path, "w", encoding="utf-8", newline="") as file:
        csv.writer(file).writerows([headings.split(","), *rows])


def report(lines, rates):
    write("budget.csv", "person,department,job,kind,start,weeks,weekly_pay,union", lines)
    write("rates.csv", "charge,percent,ceiling,per,rentals,union,from", rates)
    command = [os.environ["PROGRAM"], "budget.csv", "rates.csv", "--flat", "20", "--by-charge"]
    return subprocess.run(command, stdout=subprocess.PIPE, encoding="utf-8", timeout=60).stdout


def report_with(mark):
    """The second row of each file has the mark, and names are shown as the first spells them."""
    lines, rates = [], []
    for week, typed in enumerate(["'", mark]):
        start, union = date(2027, 3, 1) + timedelta(weeks=week), f"Actors{typed} Guild"
        lines.append([f"O{typed}Neil", f"Writers{typed} room", "", "wages", start, 1, 1000, union])
        charge = f"Workers{typed} comp"
        rates.append([charge, 8 + week, 1500, "production", "excluded", union, start])
    return report(lines, rates)


plain = report_with("'")
assert "Workers' comp  125.00  125.00" in plain
styles = sorted({*filter(is_apostrophe, MARKS), *LOOKALIKES})
missed = [f"U+{ord(mark):04X}" for mark in styles if report_with(mark) != plain]
assert not missed, f"these change the report: {' '.join(missed)}"

# No other mark is taken for an apostrophe, so the only pay that's O'Neil's is the first line's.
marks = ["'"] + [mark for mark in MARKS if not is_apostrophe(mark)]
lines = [[f"O{mark}Neil", "Art", "", "wages", "2027-03-01", 1, 1, ""] for mark in marks]
rows = [row.split()[:2] for row in report(lines, []).split("\n")]
assert ["O'Neil", "1.00"] in rows
