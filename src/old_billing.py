"""Puts a history into the form that each old function expects. No billing is done here."""

import calendar
from datetime import date
from decimal import Decimal

from alder import monthly_bills
from birch import charges
from stet import History


def dated_prices(history):
    return [
        (date(month.period.year, month.period.month, request.day), request.plan.price)
        for month in history.months
        for request in month.requests
    ]


def alder(history: History) -> list[Decimal]:
    year, month = history.months[0].period
    return monthly_bills(
        year, month, len(history.months), history.first_plan.price, dated_prices(history)
    )


def birch(history: History) -> list[Decimal]:
    first, last = history.months[0].period, history.months[-1].period
    first_day = date(first.year, first.month, 1)
    last_day = date(last.year, last.month, calendar.monthrange(last.year, last.month)[1])

    requests = {}
    for when, price in dated_prices(history):
        requests.setdefault(when, []).append(int(price * 100))

    totals = charges(first_day, last_day, int(history.first_plan.price * 100), requests)
    return [Decimal(cents).scaleb(-2) for cents in totals]
