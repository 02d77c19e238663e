"""The Python side of old_method.stet, which puts each line in the form that fringes.py takes."""

from fringes import line_fringes
from stet import Ceiling, Kind


def as_rate(charge):
    match charge.ceiling:
        case Ceiling.weekly(amount):
            ceiling, is_weekly = amount, True
        case Ceiling.production(amount):
            ceiling, is_weekly = amount, False
        case _:
            ceiling, is_weekly = None, False
    return dict(
        percent=charge.percent,
        ceiling=ceiling,
        is_weekly=is_weekly,
        on_rentals=charge.includes_rentals,
    )


def line_charges(lines, charges):
    rates = [(charge.union, as_rate(charge)) for charge in charges]
    return [
        line_fringes(
            line.weekly_pay,
            line.last_week - line.first_week + 1,
            line.kind == Kind.rental,
            [rate for union, rate in rates if union in (None, line.union)],
        )
        for line in lines
    ]
