#!/usr/bin/env python3
"""Runs the built program on a budget far larger than a film's, and checks every person's charges."""

import os
import random
import re
import subprocess
from collections import Counter, defaultdict
from datetime import date, timedelta

LINES = 50_000

# Each is a name, a rate in hundredths of a percent, a ceiling in cents, its period, and rentals.
RATES = [
    ("Pension", 850, 3_000_00, "week", "excluded"),
    ("Health", 1125, 9_500_50, "week", "included"),
    ("Social", 620, 168_600_00, "production", "excluded"),
    ("Unemployment", 60, 7_000_00, "production", "excluded"),
    ("Accident", 317, None, "", "included"),
]


def hundredths(number):
    return "" if number is None else f"{number // 100}.{number % 100:02}"


def write_rates():
    with open("rates.csv", "w") as file:
        print("charge,percent,ceiling,per,rentals", file=file)
        for name, rate, ceiling, period, rentals in RATES:
            print(name, hundredths(rate), hundredths(ceiling), period, rentals, sep=",", file=file)


def write_budget():
    """Returns each person's pay, by kind and week."""
    draw = random.Random(1)
    pay = defaultdict(lambda: {"wages": Counter(), "rental": Counter()})
    with open("budget.csv", "w") as file:
        print("person,department,job,kind,start,weeks,weekly_pay", file=file)
        for number in range(LINES):
            # One person has a tenth of the lines, and the first of them has a mistyped year.
            person = "P0" if number % 10 == 0 else f"P{draw.randrange(5000)}"
            first = 365_000 if number == 0 else draw.randrange(100)
            weeks, cents = draw.randint(1, 20), draw.randrange(4000_00)
            kind = "rental" if draw.random() < 0.2 else "wages"
            start = date(2027, 3, 1) + timedelta(weeks=first, days=draw.randrange(7))
            cells = [person, f"D{draw.randrange(40)}", "Crew", kind, start, weeks, hundredths(cents)]
            print(*cells, sep=",", file=file)
            for week in range(first, first + weeks):
                pay[person][kind][week] += cents
    return pay


def owed(pay):
    total = 0
    for _, rate, ceiling, period, rentals in RATES:
        by_week = pay["wages"] + pay["rental"] if rentals == "included" else pay["wages"]
        for cents in by_week.values() if period == "week" else [sum(by_week.values())]:
            total += (min(cents, ceiling or cents) * rate + 5000) // 10_000
    return total


def charges_column(section):
    rows = [re.split(" {2,}", line) for line in section.splitlines()[2:]]
    return {row[0]: int(re.sub("[,.]", "", row[3])) for row in rows}


write_rates()
expected = {person: owed(pay) for person, pay in write_budget().items()}
command = [os.environ["PROGRAM"], "budget.csv", "rates.csv", "--flat", "22"]
report = subprocess.run(command, check=True, stdout=subprocess.PIPE, text=True, timeout=60).stdout
against_flat, against_old, people = map(charges_column, report.split("\n\n")[:3])

total = sum(expected.values())
assert people == {**expected, "Film total": total}
assert against_flat == against_old
assert against_flat.pop("Film total") == sum(against_flat.values()) == total
