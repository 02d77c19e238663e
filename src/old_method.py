"""The Python side of old_method.stet, which puts each line in the form that fringes.py takes."""

from bisect import bisect_right
from functools import cache

from fringes import line_fringes
from stet import Kind, Period


def start_of(rate):
    return -1 if rate.first_week is None else rate.first_week


def rates_in(week, charges):
    """Returns the union and the rate of each charge that's in force in the week."""
    found = []
    for charge in charges:
        started = [rate for rate in charge.rates if start_of(rate) <= week]
        if started:
            found.append((charge.union, as_rate(charge, max(started, key=start_of))))
    return found


def as_rate(charge, rate):
    return dict(
        percent=rate.percent,
        ceiling=rate.ceiling,
        is_weekly=charge.per == Period.week,
        on_rentals=charge.includes_rentals,
    )


def line_charges(lines, charges):
    changes = sorted({-1, *(start_of(rate) for charge in charges for rate in charge.rates)})
    rates_from = cache(lambda change: rates_in(change, charges))

    def rates_for(line):
        latest_change = changes[bisect_right(changes, line.first_week) - 1]
        return [rate for union, rate in rates_from(latest_change) if union in (None, line.union)]

    return [
        line_fringes(
            line.weekly_pay,
            line.last_week - line.first_week + 1,
            line.kind == Kind.rental,
            rates_for(line),
        )
        for line in lines
    ]
