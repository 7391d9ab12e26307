#!/usr/bin/env python3
"""Checks every figure that the built program prints against exact fractions, on random deals and a very large one."""
import functools
import math
import os
import random
import re
import subprocess
import sys
from collections import namedtuple
from decimal import Decimal
from fractions import Fraction
from pathlib import Path

sys.dont_write_bytecode = True
sys.path.insert(0, str(Path(__file__).resolve().parent.parent / "analysts"))

import three_passes

Row = namedtuple("Row", "holder kind shares exercise_price face_value preference rank cap", defaults=[""] * 5)


@functools.cache
def number(text):
    return Fraction(text.replace(",", "") or 0)


def terms(row, price):
    """Returns a row's outcome at a price, and what it's due as some shares plus some cash."""
    if row.kind == "options":
        strike = number(row.exercise_price)
        return ("exercised", row.shares, -row.shares * strike) if price > strike else ("lapsed", 0, 0)
    if row.kind == "bond":
        face = number(row.face_value)
        return ("converted", row.shares, 0) if row.shares * price > face else ("repaid", 0, face)
    if row.kind == "preferred":
        preference = number(row.preference)
        return ("converted", row.shares, 0) if row.shares * price > preference else ("preference", 0, preference)
    if row.kind == "participating":
        preference, cap = number(row.preference), number(row.cap) if row.cap else math.inf
        if row.shares * price > cap:
            return "converted", row.shares, 0
        return ("capped", 0, cap) if preference + row.shares * price > cap else ("participated", row.shares, preference)
    return "sold", row.shares, 0


def owed(row):
    return number(row.face_value or row.preference)


def rank(row):
    return row.rank or 0


def waterfall(rows, offer):
    """Pays the bonds and then each rank in turn, at a price of 0."""
    by_rank = {}
    for i, row in enumerate(rows):
        if row.kind not in ["shares", "options"]:
            by_rank.setdefault(rank(row), []).append(i)

    dues, left = [(terms(row, 0)[0], 0) for row in rows], offer
    for turn, own in sorted(by_rank.items()):
        total = sum(owed(rows[i]) for i in own)
        for i in own:
            if left >= total:
                dues[i] = dues[i][0], owed(rows[i])
            else:
                dues[i] = "part preference" if turn else "part repaid", left * owed(rows[i]) / total if left > 0 else 0
        left -= total
    return dues


def exact(rows, offer):
    """Uses Newton's method, which sorts nothing, and lands exactly because the total is piecewise linear."""
    if offer <= sum(owed(row) for row in rows):
        return 0, waterfall(rows, offer)

    low, price, high = 0, offer, offer
    while True:
        chosen = [terms(row, price) for row in rows]
        better = (offer - sum(cash for _, _, cash in chosen)) / sum(shares for _, shares, _ in chosen)
        if better == price:
            return price, [(outcome, shares * price + cash) for outcome, shares, cash in chosen]

        # Caps could send it round in a circle, so it bisects when a step leaves the range that's still open.
        low, high = (price, high) if better > price else (low, price)
        price = better if low < better < high else (low + high) / 2


def in_cents(amounts, total):
    cents = [math.floor(amount * 100) for amount in amounts]
    by_loss = sorted(range(len(cents)), key=lambda i: cents[i] - amounts[i] * 100)
    for i in by_loss[: total - sum(cents)]:
        cents[i] += 1
    return cents


def nearest_cent(amount):
    return math.floor(amount * 100 + Fraction(1, 2))


def at_price(rows, price):
    """Returns the offer that a price makes, and each row's outcome and what it's due."""
    dues = [(outcome, shares * price + cash) for outcome, shares, cash in (terms(row, price) for row in rows)]
    return Fraction(nearest_cent(sum(due for _, due in dues)), 100), dues


def in_nearest_cents(amounts, total):
    """If the nearest cents don't add up, moves those that were rounded furthest, in favor of the first listed."""
    cents = [nearest_cent(amount) for amount in amounts]
    by_loss = sorted(range(len(cents)), key=lambda i: cents[i] - amounts[i] * 100)
    missing = total - sum(cents)
    for i in (by_loss if missing > 0 else by_loss[::-1])[: abs(missing)]:
        cents[i] += 1 if missing > 0 else -1
    return cents


def old_answer(rows, offer):
    """Returns the old price, and each row's old outcome and payment in cents."""
    holdings = [
        {**row._asdict(), "exercise_price": float(row.exercise_price or 0), "face_value": float(row.face_value or 0)}
        if not row.preference
        else {"kind": "shares", "shares": row.shares}
        for row in rows
    ]
    price, payments = three_passes.allocate(float(offer), holdings)
    return price, [(outcome, int(Fraction(repr(paid)) * 100)) for outcome, paid in payments]


def fixed(units, places):
    whole, fraction = divmod(int(units), 10**places)
    return f"{whole:,}.{fraction:0{places}}"


def money(cents):
    return fixed(cents, 2)


def per_share(price):
    return fixed(math.floor(Fraction(price) * 10**6 + Fraction(1, 2)), 6)


def verdict(excess):
    return f"{money(abs(excess))} too {'much' if excess > 0 else 'little'}" if excess else "none"


def describe(row):
    count = f"{row.shares:,} {'option' if row.kind == 'options' else 'share'}{'' if row.shares == 1 else 's'}"
    if row.kind == "options":
        return f"{count} at {Decimal(row.exercise_price).normalize():,f}"
    if row.preference:
        preference = f"preference of {money(number(row.preference) * 100)} (rank {row.rank})"
        cap = f", cap {money(number(row.cap) * 100)}" if row.cap else ""
        return f"{preference} {'or' if row.kind == 'preferred' else 'and'} {count}{cap}"
    return f"bond of {money(number(row.face_value) * 100)} or {count}" if row.kind == "bond" else count


def furthest_off(errors):
    """Takes each holder's name and error in one direction. `max` returns the first of a tie."""
    name, error = max(errors, key=lambda pair: pair[1])
    return f"{name} ({money(error)})" if error > 0 else "nobody"


def expected(rows, bid, is_price):
    """Returns the exact price, and the cells of a bid's table and of its row in the summary."""
    if is_price:
        price, (offer, dues) = bid, at_price(rows, bid)
    else:
        offer, (price, dues) = bid, exact(rows, bid)
    old_price, old = old_answer(rows, offer)

    by_holder = {}
    for i, row in enumerate(rows):
        by_holder.setdefault(row.holder.lower(), []).append(i)

    round_totals = in_nearest_cents if is_price else in_cents
    totals = round_totals([sum(dues[i][1] for i in own) for own in by_holder.values()], int(offer * 100))

    table, excesses = [], []
    for own, total in zip(by_holder.values(), totals):
        due = dict(zip(own, in_cents([dues[i][1] for i in own], total)))
        name = rows[own[0]].holder
        for i in own:
            old_outcome, assigned = old[i]
            payments = [dues[i][0], money(due[i]), old_outcome, money(assigned)]
            table.append([name, describe(rows[i]), *payments, verdict(assigned - due[i])])
        all_due, all_assigned = sum(due[i] for i in own), sum(old[i][1] for i in own)
        if len(own) > 1:
            table.append([name, "in all", money(all_due), money(all_assigned), verdict(all_assigned - all_due)])
        excesses.append((name, all_assigned - all_due))

    old_total = sum(assigned for _, assigned in old)
    table.append(["Total", money(offer * 100), money(old_total), verdict(old_total - offer * 100)])

    return price, table, [
        money(offer * 100),
        per_share(price),
        per_share(old_price),
        money(sum(excess for _, excess in excesses if excess > 0)),
        money(sum(-excess for _, excess in excesses if excess < 0)),
        furthest_off(excesses),
        furthest_off([(name, -excess) for name, excess in excesses]),
    ]


def expect_cells(line, cells):
    assert re.split(r"  +", line.strip()) == cells, f"printed {line!r}, and expected {cells}"


def check_bid(rows, bid, is_price, section, summary_line):
    price, table, summary = expected(rows, bid, is_price)
    heading, _, *lines = section.split("\n")
    shown = re.fullmatch(r"Offer (\S+): exact price (\S+)(?: \((\S+) / (\S+)\))?, old price (\S+)", heading)
    assert [shown[1], shown[2], shown[5]] == summary[:3], f"printed {heading!r}, and expected {summary[:3]}"
    if is_price:
        assert price == number(shown[2]) and not shown[3], heading
    else:
        assert price == (number(shown[3]) / number(shown[4]) if shown[3] else 0), heading
    assert not shown[4] or number(shown[4]) == sum(terms(row, price)[1] for row in rows), heading

    for line, cells in zip(lines, table, strict=True):
        expect_cells(line, cells)
    expect_cells(summary_line, summary)


def check(rows, bids, is_price=False):
    width = 8 if any(row.preference for row in rows) else 5
    Path("deal.csv").write_text("\n".join(",".join(map(str, row[:width])) for row in [Row._fields, *rows]))
    options = ["--per-share"] if is_price else []
    printed = subprocess.check_output([os.environ["PROGRAM"], *options, "deal.csv", *bids], text=True)
    *sections, summary = printed.split("\n\n")
    for bid, section, summary_line in zip(bids, sections, summary.splitlines()[1:], strict=True):
        check_bid(rows, number(bid), is_price, section, summary_line)


def check_prices(rows, prices):
    """Checks the tables of the prices whose offers fit, and that the lowest of the others stops them all."""
    fits = {price: at_price(rows, number(price))[0] * 100 < 2**63 for price in prices}
    accepted = [price for price in prices if fits[price]]
    check(rows, accepted, is_price=True)

    if too_high := [price for price in prices if not fits[price]]:
        command = [os.environ["PROGRAM"], "--per-share", "deal.csv", *accepted, min(too_high, key=number)]
        run = subprocess.run(command, capture_output=True, text=True)
        assert (run.returncode, run.stdout) == (2, "") and "too large" in run.stderr, run


def decimal_below(limit, places):
    return f"{Decimal(random.randrange(limit)).scaleb(-places):f}"


def random_holder(count):
    return f"{random.choice(['Holder', 'HOLDER', 'holder'])} {random.randrange(count)}"


def random_deal(size, limit):
    """With as many names to choose from as rows, some holders get one row and some get several."""
    rows = [Row(random_holder(size), "shares", random.randrange(1, limit))]
    for kind in random.choices(["shares", "options", "bond"], [1, 4, 2], k=size - 1):
        exercise_price = decimal_below(limit, random.choice([2, 6])) if kind == "options" else ""
        face_value = decimal_below(limit, 2) if kind == "bond" else ""
        rows.append(Row(random_holder(size), kind, random.randrange(1, limit), exercise_price, face_value))
    random.shuffle(rows)
    return rows


def with_preferred_rows(deal, size, limit, ranks):
    rows = list(deal)
    for kind in random.choices(["preferred", "participating"], [1, 2], k=size):
        preference = decimal_below(limit, 2)
        has_cap = kind == "participating" and random.random() < 0.7
        cap = f"{Decimal(preference) + Decimal(decimal_below(limit, 2)):f}" if has_cap else ""
        shares = random.randrange(1, limit)
        rows.append(Row(random_holder(size), kind, shares, "", "", preference, random.choice(ranks), cap))
    random.shuffle(rows)
    return rows


def thresholds(rows):
    """Returns the prices at which a row's outcome changes."""
    prices = [number(row.exercise_price) + number(row.face_value) / row.shares for row in rows]
    for row in rows:
        preference, cap = number(row.preference), number(row.cap)
        prices += [amount / row.shares for amount in [preference, cap, cap - preference] if amount > 0]
    return prices


def prices_at_thresholds(rows):
    micros = {math.floor(price * 10**6) + step for price in thresholds(rows) for step in [-1, 0, 1]}
    return [fixed(units, 6).replace(",", "") for units in sorted(micros) if 0 <= units < 2**63]


def offers_at_thresholds(rows):
    """Returns the offers within a cent or two of where a row's outcome changes."""
    prices = thresholds(rows)
    totals = [sum(shares * price + cash for _, shares, cash in (terms(row, price) for row in rows)) for price in prices]
    totals += [sum(owed(other) for other in rows if rank(other) <= rank(row)) for row in rows]
    offers = {math.floor(total * 100) + step for total in totals for step in [-1, 0, 1, 2]}
    return [money(cents).replace(",", "") for cents in sorted(offers) if 0 <= cents < 2**63]


random.seed(1)

# Small numbers make thresholds tie, and large ones go past what a float can hold.
for limit in [4, 1000, 10**7, 9 * 10**14] * 6:
    offers = [decimal_below(2**bits, 2) for bits in range(1, 64, 2)]
    deal = random_deal(random.randrange(1, 15), limit)
    check(deal, offers + offers_at_thresholds(deal))

most = 2**63 - 1
extremes = [
    Row("Ann", "shares", 1),
    Row("Bo", "options", most, "9223372036854.775807"),
    Row("Fund", "bond", most, "", "92233720368547758.07"),
]
check(extremes, ["92233720368547758.07", "92233720368547758.06"])
check(extremes[:2], ["92233720368547758.07"])

# The old function's total is too large for 64 bits here, and so is the total of one holder.
check([*extremes, extremes[2]], ["0", "1", "92233720368547758.07"])

# Pairs of holders have the same error, and the summary has to name the first of each.
twins = [Row(name, "shares", 500) for name in ["Zed", "Ann"]]
twins += [Row(name, "options", 1500, "10") for name in ["Yan", "Bo"]]
check(twins, ["20000"])
check(twins[::-1], ["20000"])

# Half a cent a row would add up to dollars here, for shares and for bonds that aren't covered.
check([Row(name, "shares", 1) for name in ["Ann", "Bo"] for _ in range(1000)], ["20012", "20008"])
check([twins[0], *(Row(name, "bond", 1, "", "20") for name in ["Bo", "Cy"] for _ in range(1000))], ["20012"])

check(random_deal(100_000, 10_000), ["5000000000"])

# Preferred shares, where small numbers also give ranks that are owed nothing, and caps that equal the preference.
for limit in [3, 4, 1000, 10**7, 9 * 10**14] * 6:
    offers = [decimal_below(2**bits, 2) for bits in range(1, 64, 2)]
    deal = with_preferred_rows(random_deal(random.randrange(1, 6), limit), random.randrange(1, 9), limit, [1, 2, 5, most])
    check(deal, offers + offers_at_thresholds(deal))

largest = "92233720368547758.07"
senior = Row("Fund", "participating", most, "", "", largest, most, largest)
check([extremes[0], senior, senior], ["0", "1", largest])
check([extremes[0], senior._replace(preference="0.01"), Row("Bo", "preferred", most, "", "", "1", 1)], ["1", largest])

# The first offer runs out among tens of thousands of ranks, and the second covers them all.
check(with_preferred_rows(random_deal(20_000, 10_000), 80_000, 10_000, range(1, most)), ["2000000", "10000000"])

# Prices per share. Those in tenths of a cent leave halves and ties, whose nearest cents often don't add up.
for limit in [3, 4, 1000, 10**7, 9 * 10**14] * 4:
    prices = [decimal_below(2**bits, 6) for bits in range(1, 64, 2)] + [decimal_below(100, 3) for _ in range(20)]
    deal = with_preferred_rows(random_deal(random.randrange(1, 9), limit), random.randrange(1, 9), limit, [1, 2, most])
    check_prices(deal, prices + prices_at_thresholds(deal))

highest = "9223372036854.775807"
check_prices(extremes[:2], ["0", highest])
check_prices(extremes, ["0", "0.004999", "0.005", highest])

# Each holder's nearest cent would come to 10.00 more than the first offer, and 8.00 less than the second.
check_prices([Row(f"Holder {i}", "shares", 1) for i in range(2000)], ["1.005", "1.004"])

check_prices(with_preferred_rows(random_deal(50_000, 10_000), 50_000, 10_000, range(1, most)), ["0.012345"])
