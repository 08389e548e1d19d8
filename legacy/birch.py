"""Birch's proration: real days, with downgrades postponed to the next month."""

import calendar
from datetime import timedelta


def charges(first_day, last_day, cents, requests):
    """Returns the cents that are charged in each month from `first_day` to `last_day`.

    `cents` is the monthly price of the first plan, and `requests` maps a date to the monthly
    prices of the plans that were asked for on it, in order. An upgrade starts at once, and costs
    the difference between the daily rates for the rest of the month. Nothing is ever refunded.
    """
    totals = []
    postponed = None
    for offset in range((last_day - first_day).days + 1):
        today = first_day + timedelta(days=offset)
        if today.day == 1:
            if postponed is not None:
                cents, postponed = postponed, None
            totals.append(cents)

        for wanted in requests.get(today, []):
            if wanted < cents:
                postponed = wanted
                continue

            days = calendar.monthrange(today.year, today.month)[1]
            totals[-1] += (wanted // days - cents // days) * (days - today.day + 1)
            cents, postponed = wanted, None
    return totals
