"""The accountant's older way to work out employer charges, known in film budgets as fringes.

It looks at one budget line at a time, so every ceiling starts again on every line. That fault is
what the command measures. Don't mend it here.
"""

from decimal import ROUND_HALF_UP, Decimal

CENT = Decimal("0.01")


def line_fringes(weekly_pay, weeks, is_rental, rates):
    """Returns the charges on one budget line.

    Each rate is a dict with a `percent`, a `ceiling` on wages or None, `is_weekly` if that ceiling
    is for each week, and `on_rentals` if equipment rentals are charged too.

    >>> rates = [dict(percent=Decimal(6), ceiling=Decimal(7000), is_weekly=False, on_rentals=False)]
    >>> line_fringes(Decimal(2000), 10, False, rates)
    Decimal('420.00')

    The same ten weeks, written as two lines, are charged twice:

    >>> line_fringes(Decimal(2000), 4, False, rates) + line_fringes(Decimal(2000), 6, False, rates)
    Decimal('840.00')

    A weekly ceiling applies to each of the line's weeks, and a rental may be left out:

    >>> rates = [dict(percent=Decimal(10), ceiling=Decimal(1500), is_weekly=True, on_rentals=False)]
    >>> line_fringes(Decimal(2000), 3, False, rates)
    Decimal('450.00')
    >>> line_fringes(Decimal(2000), 3, True, rates)
    Decimal('0.00')
    """
    total = Decimal("0.00")
    for rate in rates:
        if is_rental and not rate["on_rentals"]:
            continue
        if rate["is_weekly"]:
            total += capped_charge(weekly_pay, rate) * weeks
        else:
            total += capped_charge(weekly_pay * weeks, rate)
    return total


def capped_charge(pay, rate):
    if rate["ceiling"] is not None:
        pay = min(pay, rate["ceiling"])
    return (pay * rate["percent"] / 100).quantize(CENT, ROUND_HALF_UP)
