"""Alder's proration: thirty-day months, with credit for unused time."""

from decimal import ROUND_HALF_UP, Decimal

CENT = Decimal("0.01")


def monthly_bills(year, month, month_count, price, changes):
    """Returns the bill in dollars for each of `month_count` months, starting with the given one.

    `price` is the monthly price of the first plan, and `changes` is a list of (date, new price),
    oldest first. A change takes effect at once. The customer is credited for what's left of the
    old plan and charged for as much of the new one, each on its own line of the invoice.
    """
    bills = []
    for _ in range(month_count):
        lines = [price]
        for when, new_price in changes:
            if (when.year, when.month) != (year, month):
                continue

            # The 31st counts as the 30th, and February has a 29th and a 30th.
            unused_days = 30 - min(when.day, 30) + 1
            lines.append(-(price * unused_days / 30).quantize(CENT, ROUND_HALF_UP))
            lines.append((new_price * unused_days / 30).quantize(CENT, ROUND_HALF_UP))
            price = new_price

        bills.append(sum(lines))
        year, month = (year + 1, 1) if month == 12 else (year, month + 1)
    return bills
