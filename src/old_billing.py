"""Puts a history into the form that each old function expects. No billing is done here.

An old function may print, exit with or return a real customer's data. So its only ways out are a
list of amounts and an ordinary exception, whose text src/agreement can withhold.
"""

import calendar
import functools
import os
from datetime import date
from decimal import Decimal

from stet import History

# Output is discarded for good, and not just during a call, since a buffer, a thread or an exit
# handler could write later.
with open(os.dup(2), "wb") as real_stderr, open(os.devnull, "wb") as nowhere:
    os.dup2(nowhere.fileno(), 1)
    os.dup2(nowhere.fileno(), 2)
    try:
        from alder import monthly_bills
        from birch import charges
    except BaseException:
        # The build loads this file too, and has to be able to say why it can't.
        os.dup2(real_stderr.fileno(), 2)
        raise


def contained(operation):
    """The runtime would itself print an exit's message, or a bill that isn't an amount."""

    @functools.wraps(operation)
    def call(history):
        try:
            return [Decimal(bill) for bill in operation(history)]
        except Exception:
            raise
        except BaseException as stop:
            raise RuntimeError(f"stopped by {stop!r}") from None

    return call


def dated_prices(history):
    return [
        (date(month.period.year, month.period.month, request.day), request.plan.price)
        for month in history.months
        for request in month.requests
    ]


@contained
def alder(history: History) -> list[Decimal]:
    year, month = history.months[0].period
    return monthly_bills(
        year, month, len(history.months), history.first_plan.price, dated_prices(history)
    )


@contained
def birch(history: History) -> list[Decimal]:
    first, last = history.months[0].period, history.months[-1].period
    first_day = date(first.year, first.month, 1)
    last_day = date(last.year, last.month, calendar.monthrange(last.year, last.month)[1])

    requests = {}
    for when, price in dated_prices(history):
        requests.setdefault(when, []).append(int(price * 100))

    totals = charges(first_day, last_day, int(history.first_plan.price * 100), requests)
    return [Decimal(cents).scaleb(-2) for cents in totals]
