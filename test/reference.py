#!/usr/bin/env python3
"""Checks what the built program prints against exact fractions, on random deals and a very large one."""
import math
import os
import random
import re
import subprocess
import sys
from collections import namedtuple
from decimal import Decimal
from fractions import Fraction
from pathlib import Path

sys.dont_write_bytecode = True
sys.path.insert(0, str(Path(__file__).resolve().parent.parent / "analysts"))

import three_passes

Row = namedtuple("Row", "kind shares exercise_price face_value", defaults=["", ""])


def number(text):
    return Fraction(text.replace(",", "") or 0)


def terms(row, price):
    """Returns a row's outcome at a price, and what it's due as some shares plus some cash."""
    if row.kind == "options":
        strike = number(row.exercise_price)
        return ("exercised", row.shares, -row.shares * strike) if price > strike else ("lapsed", 0, 0)
    if row.kind == "bond":
        face = number(row.face_value)
        return ("converted", row.shares, 0) if row.shares * price > face else ("repaid", 0, face)
    return "sold", row.shares, 0


def exact(rows, offer):
    """Uses Newton's method, which sorts nothing, and lands exactly because the total is piecewise linear."""
    debt = sum(number(row.face_value) for row in rows)
    if offer < debt:
        outcomes = {"shares": "sold", "options": "lapsed", "bond": "part repaid"}
        return 0, [(outcomes[row.kind], offer * number(row.face_value) / debt) for row in rows]

    price = offer
    while True:
        chosen = [terms(row, price) for row in rows]
        better = (offer - sum(cash for _, _, cash in chosen)) / sum(shares for _, shares, _ in chosen)
        if better == price:
            return price, [(outcome, shares * price + cash) for outcome, shares, cash in chosen]
        price = better


def in_cents(amounts, offer):
    cents = [math.floor(amount * 100) for amount in amounts]
    by_loss = sorted(range(len(cents)), key=lambda i: cents[i] - amounts[i] * 100)
    for i in by_loss[: int(offer * 100) - sum(cents)]:
        cents[i] += 1
    return cents


def old_payments(rows, offer):
    holdings = [
        {**row._asdict(), "exercise_price": float(row.exercise_price or 0), "face_value": float(row.face_value or 0)}
        for row in rows
    ]
    return three_passes.allocate(float(offer), holdings)[1]


def verdict(excess):
    side = "much" if excess > 0 else "little"
    return f"{Decimal(int(abs(excess) * 100)).scaleb(-2):,} too {side}" if excess else "none"


def check_offer(rows, offer, printed):
    heading, _, *lines, total = printed.split("\n")
    price, dues = exact(rows, offer)
    shown = re.search(r"exact price (\S+?)(?: \((\S+) / (\S+)\))?, old", heading)
    assert abs(number(shown[1]) - price) <= Fraction(1, 2_000_000), heading
    assert price == (number(shown[2]) / number(shown[3]) if shown[2] else 0), heading

    cents = in_cents([amount for _, amount in dues], offer)
    for line, (outcome, _), paid, old in zip(lines, dues, cents, old_payments(rows, offer), strict=True):
        cells = re.split(r"  +", line)
        assert (cells[2], number(cells[3]) * 100) == (outcome, paid), line
        assert (cells[4], number(cells[5])) == (old[0], Fraction(repr(old[1]))), line
        assert cells[6] == verdict(number(cells[5]) - number(cells[3])), line
    assert number(total.split()[1]) == offer, total


def check(rows, offers):
    lines = [",".join(map(str, [f"Holder {i}", *row])) for i, row in enumerate(rows)]
    Path("deal.csv").write_text("\n".join(["holder,kind,shares,exercise_price,face_value", *lines]))
    printed = subprocess.check_output([os.environ["PROGRAM"], "deal.csv", *offers], text=True)
    *sections, _summary = printed.split("\n\n")
    for offer, section in zip(offers, sections, strict=True):
        check_offer(rows, number(offer), section)


def decimal_below(limit, places):
    return f"{Decimal(random.randrange(limit)).scaleb(-places):f}"


def random_deal(size, limit):
    rows = [Row("shares", random.randrange(1, limit))]
    for kind in random.choices(["shares", "options", "bond"], [1, 4, 2], k=size - 1):
        exercise_price = decimal_below(limit, random.choice([2, 6])) if kind == "options" else ""
        face_value = decimal_below(limit, 2) if kind == "bond" else ""
        rows.append(Row(kind, random.randrange(1, limit), exercise_price, face_value))
    random.shuffle(rows)
    return rows


random.seed(1)

# Small numbers make thresholds tie, and large ones go past what a float can hold.
for limit in [4, 1000, 10**7, 9 * 10**14] * 6:
    offers = [decimal_below(2**bits, 2) for bits in range(1, 64, 2)]
    check(random_deal(random.randrange(1, 15), limit), offers)

most = 2**63 - 1
extremes = [
    Row("shares", 1),
    Row("options", most, "9223372036854.775807"),
    Row("bond", most, "", "92233720368547758.07"),
]
check(extremes, ["92233720368547758.07", "92233720368547758.06"])
check(extremes[:2], ["92233720368547758.07"])

check(random_deal(100_000, 10_000), ["5000000000"])
