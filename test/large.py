#!/usr/bin/env python3
"""Runs the built program on a budget far larger than a film's, and checks every person's charges,
and each charge's in each tax year. Then checks the same report in whole units."""

import os
import random
import re
import subprocess
from collections import Counter, defaultdict
from datetime import date, timedelta
from functools import cache

LINES = 50_000

MONDAY = date(2027, 3, 1)
YEAR_STARTS = (4, 6)

# Each is a name, a period, rentals and rows. A row is the week that it starts in, a rate in
# hundredths of a percent, and a ceiling in cents.
RATES = [
    ("Pension", "week", "excluded", [(None, 850, 3_000_00)]),
    ("Health", "week", "included", [(None, 1125, 9_500_50)]),
    ("Social", "production", "excluded", [(None, 620, 168_600_00)]),
    ("Unemployment", "production", "excluded", [(None, 60, 7_000_00)]),
    ("Accident", "", "included", [(None, 317, None)]),
    ("Tax", "year", "excluded", [(57, 575, 42_000_00), (None, 620, 30_000_00), (30, 1, 9_000_00)]),
    ("Fund", "production", "included", [(80, 333, 150_000_00), (12, 250, 20_000_00)]),
    ("Dues", "week", "excluded", [(week, 100 + week, 2_000_00 + week) for week in range(3, 100)]),
]


def hundredths(number):
    return "" if number is None else f"{number // 100}.{number % 100:02}"


def write_rates():
    with open("rates.csv", "w") as file:
        print("charge,percent,ceiling,per,rentals,from", file=file)
        for name, period, rentals, rows in RATES:
            for week, rate, ceiling in rows:
                start = "" if week is None else MONDAY + timedelta(weeks=week, days=week % 7)
                cells = [name, hundredths(rate), hundredths(ceiling), period, rentals, start]
                print(*cells, sep=",", file=file)


def write_budget():
    """Returns each person's pay, by kind and week."""
    draw = random.Random(1)
    pay = defaultdict(lambda: {"wages": Counter(), "rental": Counter()})
    with open("budget.csv", "w") as file:
        print("person,department,job,kind,start,weeks,weekly_pay", file=file)
        for number in range(LINES):
            # One person has a tenth of the lines, and the first of them has a mistyped year.
            person = "P0" if number % 10 == 0 else f"P{draw.randrange(5000)}"
            first = 365_000 if number == 0 else draw.randrange(100)
            weeks, cents = draw.randint(1, 20), draw.randrange(4000_00)
            kind = "rental" if draw.random() < 0.2 else "wages"
            start = MONDAY + timedelta(weeks=first, days=draw.randrange(7))
            cells = [person, f"D{draw.randrange(40)}", "Crew", kind, start, weeks, hundredths(cents)]
            print(*cells, sep=",", file=file)
            for week in range(first, first + weeks):
                pay[person][kind][week] += cents
    return pay


@cache
def tax_year(week):
    sunday = MONDAY + timedelta(weeks=week, days=6)
    return sunday.year - (sunday < date(sunday.year, *YEAR_STARTS))


@cache
def terms(number, week):
    rows = [(-1 if first is None else first, *rest) for first, *rest in RATES[number][3]]
    return max((row for row in rows if row[0] <= week), default=None)


def owed(pay):
    """Returns what one person owes, by charge and tax year."""
    found = Counter()
    for number, (name, period, rentals, _) in enumerate(RATES):
        by_week = pay["wages"] + pay["rental"] if rentals == "included" else pay["wages"]
        paid, exact = Counter(), Counter()
        for week in sorted(week for week in by_week if terms(number, week)):
            _, rate, ceiling = terms(number, week)
            span = {"week": week, "year": tax_year(week)}.get(period)
            cents, billed = by_week[week], (exact[span] + 5000) // 10_000
            exact[span] += rate * (min(cents, max(ceiling - paid[span], 0)) if ceiling else cents)
            paid[span] += cents
            found[name, tax_year(week)] += (exact[span] + 5000) // 10_000 - billed
    return found


def sections_from(command):
    run = subprocess.run(command, check=True, stdout=subprocess.PIPE, text=True, timeout=60)
    return run.stdout.split("\n\n")


def cells_of(section):
    return [re.split(" {2,}", line) for line in section.splitlines()[1:]]


def cents_in(cell):
    return int(re.sub("[,.]", "", cell))


def charges_column(section):
    return {row[0]: cents_in(row[3]) for row in cells_of(section)[1:]}


write_rates()
owed_by = {person: owed(pay) for person, pay in write_budget().items()}
command = [os.environ["PROGRAM"], "budget.csv", "rates.csv", "--flat", "22", "--by-charge"]
command += ["--year-starts", "{:02}-{:02}".format(*YEAR_STARTS)]
sections = sections_from(command)
against_flat, against_old, people = map(charges_column, sections[:3])

expected = {person: found.total() for person, found in owed_by.items()}
total = sum(expected.values())
assert people == {**expected, "Film total": total}
assert against_flat == against_old
assert against_flat.pop("Film total") == sum(against_flat.values()) == total

by_charge = sum(owed_by.values(), Counter())
years = sorted({year for _, year in by_charge})
table = [[by_charge[name, year] for year in years] for name, *_ in RATES]
table.append([sum(column) for column in zip(*table)])
headings, *rows = cells_of(sections[3])
assert headings == ["Charge", *map(str, years), "Total"]
assert [row[0] for row in rows] == [name for name, *_ in RATES] + ["Film total"]
assert [list(map(cents_in, row[1:])) for row in rows] == [[*row, sum(row)] for row in table]

whole_sections = sections_from(command + ["--whole"])
assert whole_sections[4:] == sections[4:]
for number in range(4):
    is_by_charge = number == 3
    columns = slice(1, None if is_by_charge else 5)
    rows = cells_of(whole_sections[number])[1:]
    units = [[int(cell.replace(",", "")) for cell in row[columns]] for row in rows]
    assert units[-1] == [sum(column) for column in zip(*units[:-1])]
    assert units[-1][-1 if is_by_charge else 2] == (total + 50) // 100
    for row, amounts, exact in zip(rows, units, cells_of(sections[number])[1:], strict=True):
        assert row[0] == exact[0]
        for amount, cell in zip(amounts, exact[columns], strict=True):
            assert abs(100 * amount - cents_in(cell)) < 100
        if is_by_charge:
            assert amounts[-1] == sum(amounts[:-1])
        else:
            excess = amounts[3] - amounts[2]
            word = "overcharged" if excess > 0 else "undercharged"
            assert row[5] == (f"{word} by {abs(excess):,}" if excess else "exact")
