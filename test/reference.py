#!/usr/bin/env python3
"""Checks every figure that the built program prints against exact fractions, on random deals and a very large one."""
import functools
import math
import os
import random
import re
import subprocess
import sys
import unittest
from collections import namedtuple
from decimal import Decimal
from fractions import Fraction
from pathlib import Path

sys.dont_write_bytecode = True
sys.path.insert(0, str(Path(__file__).resolve().parent.parent / "analysts"))

import three_passes

Row = namedtuple("Row", "holder kind shares exercise_price face_value preference rank cap", defaults=[""] * 5)

MOST = 2**63 - 1
LARGEST_AMOUNT = "92233720368547758.07"
HIGHEST_PRICE = "9223372036854.775807"


# The solution, in exact fractions. It shares nothing with the program.


@functools.cache
def number(text):
    return Fraction(text.replace(",", "") or 0)


def terms(row, price):
    """Returns a row's outcome at a price, and what it's due as some shares plus some cash."""
    if row.kind == "options":
        strike = number(row.exercise_price)
        return ("exercised", row.shares, -row.shares * strike) if price > strike else ("lapsed", 0, 0)
    if row.kind == "bond":
        face = number(row.face_value)
        return ("converted", row.shares, 0) if row.shares * price > face else ("repaid", 0, face)
    if row.kind == "preferred":
        preference = number(row.preference)
        return ("converted", row.shares, 0) if row.shares * price > preference else ("preference", 0, preference)
    if row.kind == "participating":
        preference, cap = number(row.preference), number(row.cap) if row.cap else math.inf
        if row.shares * price > cap:
            return "converted", row.shares, 0
        return ("capped", 0, cap) if preference + row.shares * price > cap else ("participated", row.shares, preference)
    return "sold", row.shares, 0


def owed(row):
    return number(row.face_value or row.preference)


def rank(row):
    return row.rank or 0


def waterfall(rows, offer):
    """Pays the bonds and then each rank in turn, at a price of 0."""
    by_rank = {}
    for i, row in enumerate(rows):
        if row.kind not in ["shares", "options"]:
            by_rank.setdefault(rank(row), []).append(i)

    dues, left = [(terms(row, 0)[0], 0) for row in rows], offer
    for turn, own in sorted(by_rank.items()):
        total = sum(owed(rows[i]) for i in own)
        for i in own:
            if left >= total:
                dues[i] = dues[i][0], owed(rows[i])
            else:
                dues[i] = "part preference" if turn else "part repaid", left * owed(rows[i]) / total if left > 0 else 0
        left -= total
    return dues


def exact(rows, offer):
    """Uses Newton's method, which sorts nothing, and lands exactly because the total is piecewise linear."""
    if offer <= sum(owed(row) for row in rows):
        return 0, waterfall(rows, offer)

    low, price, high = 0, offer, offer
    while True:
        chosen = [terms(row, price) for row in rows]
        better = (offer - sum(cash for _, _, cash in chosen)) / sum(shares for _, shares, _ in chosen)
        if better == price:
            return price, [(outcome, shares * price + cash) for outcome, shares, cash in chosen]

        # Caps could send it round in a circle, so it bisects when a step leaves the range that's still open.
        low, high = (price, high) if better > price else (low, price)
        price = better if low < better < high else (low + high) / 2


def in_cents(amounts, total):
    cents = [math.floor(amount * 100) for amount in amounts]
    by_loss = sorted(range(len(cents)), key=lambda i: cents[i] - amounts[i] * 100)
    for i in by_loss[: total - sum(cents)]:
        cents[i] += 1
    return cents


def nearest_cent(amount):
    return math.floor(amount * 100 + Fraction(1, 2))


def at_price(rows, price):
    """Returns the offer that a price makes, and each row's outcome and what it's due."""
    dues = [(outcome, shares * price + cash) for outcome, shares, cash in (terms(row, price) for row in rows)]
    return Fraction(nearest_cent(sum(due for _, due in dues)), 100), dues


def in_nearest_cents(amounts, total):
    """If the nearest cents don't add up, moves those that were rounded furthest, in favor of the first listed."""
    cents = [nearest_cent(amount) for amount in amounts]
    by_loss = sorted(range(len(cents)), key=lambda i: cents[i] - amounts[i] * 100)
    missing = total - sum(cents)
    for i in (by_loss if missing > 0 else by_loss[::-1])[: abs(missing)]:
        cents[i] += 1 if missing > 0 else -1
    return cents


class Offer:
    """A number on the command line that's the total for all holders."""

    options = []
    round_totals = staticmethod(in_cents)

    def __init__(self, text):
        self.text = text

    def solve(self, rows):
        """Returns the offer, the exact price, and each row's outcome and what it's due."""
        return number(self.text), *exact(rows, number(self.text))

    def fraction(self, rows, price):
        """Returns the money and the shares that are shown after the price, if any are."""
        shares = sum(terms(row, price)[1] for row in rows)
        return [price * shares, shares] if price else []


class Price:
    """A number on the command line that's a price per share."""

    options = ["--per-share"]
    round_totals = staticmethod(in_nearest_cents)

    def __init__(self, text):
        self.text = text

    def solve(self, rows):
        offer, dues = at_price(rows, number(self.text))
        return offer, number(self.text), dues

    def fraction(self, rows, price):
        return []


def old_answer(rows, offer):
    """Returns the old price, and each row's old outcome and payment in cents."""
    holdings = [
        {**row._asdict(), "exercise_price": float(row.exercise_price or 0), "face_value": float(row.face_value or 0)}
        if not row.preference
        else {"kind": "shares", "shares": row.shares}
        for row in rows
    ]
    price, payments = three_passes.allocate(float(offer), holdings)
    return price, [(outcome, int(Fraction(repr(paid)) * 100)) for outcome, paid in payments]


# What the program should print, and the checks that it does.


def fixed(units, places):
    whole, fraction = divmod(int(units), 10**places)
    return f"{whole:,}.{fraction:0{places}}"


def money(cents):
    return fixed(cents, 2)


def per_share(price):
    return fixed(math.floor(Fraction(price) * 10**6 + Fraction(1, 2)), 6)


def verdict(excess):
    return f"{money(abs(excess))} too {'much' if excess > 0 else 'little'}" if excess else "none"


def describe(row):
    count = f"{row.shares:,} {'option' if row.kind == 'options' else 'share'}{'' if row.shares == 1 else 's'}"
    if row.kind == "options":
        return f"{count} at {Decimal(row.exercise_price).normalize():,f}"
    if row.preference:
        preference = f"preference of {money(number(row.preference) * 100)} (rank {row.rank})"
        cap = f", cap {money(number(row.cap) * 100)}" if row.cap else ""
        return f"{preference} {'or' if row.kind == 'preferred' else 'and'} {count}{cap}"
    return f"bond of {money(number(row.face_value) * 100)} or {count}" if row.kind == "bond" else count


def furthest_off(errors):
    """Takes each holder's name and error in one direction. `max` returns the first of a tie."""
    name, error = max(errors, key=lambda pair: pair[1])
    return f"{name} ({money(error)})" if error > 0 else "nobody"


def expected(rows, bid):
    """Returns the exact price, and the cells of a bid's table and of its row in the summary."""
    offer, price, dues = bid.solve(rows)
    old_price, old = old_answer(rows, offer)

    by_holder = {}
    for i, row in enumerate(rows):
        by_holder.setdefault(row.holder.lower(), []).append(i)

    totals = bid.round_totals([sum(dues[i][1] for i in own) for own in by_holder.values()], int(offer * 100))

    table, excesses = [], []
    for own, total in zip(by_holder.values(), totals):
        due = dict(zip(own, in_cents([dues[i][1] for i in own], total)))
        name = rows[own[0]].holder
        for i in own:
            old_outcome, assigned = old[i]
            payments = [dues[i][0], money(due[i]), old_outcome, money(assigned)]
            table.append([name, describe(rows[i]), *payments, verdict(assigned - due[i])])
        all_due, all_assigned = sum(due[i] for i in own), sum(old[i][1] for i in own)
        if len(own) > 1:
            table.append([name, "in all", money(all_due), money(all_assigned), verdict(all_assigned - all_due)])
        excesses.append((name, all_assigned - all_due))

    old_total = sum(assigned for _, assigned in old)
    table.append(["Total", money(offer * 100), money(old_total), verdict(old_total - offer * 100)])

    return price, table, [
        money(offer * 100),
        per_share(price),
        per_share(old_price),
        money(sum(excess for _, excess in excesses if excess > 0)),
        money(sum(-excess for _, excess in excesses if excess < 0)),
        furthest_off(excesses),
        furthest_off([(name, -excess) for name, excess in excesses]),
    ]


def expect_cells(line, cells):
    assert re.split(r"  +", line.strip()) == cells, f"printed {line!r}, and expected {cells}"


def check_bid(rows, bid, section, summary_line):
    price, table, summary = expected(rows, bid)
    heading, _, *lines = section.split("\n")
    shown = re.fullmatch(r"Offer (\S+): exact price (\S+)(?: \((\S+) / (\S+)\))?, old price (\S+)", heading)
    assert [shown[1], shown[2], shown[5]] == summary[:3], f"printed {heading!r}, and expected {summary[:3]}"
    assert [number(part) for part in shown.group(3, 4) if part] == bid.fraction(rows, price), heading

    for line, cells in zip(lines, table, strict=True):
        expect_cells(line, cells)
    expect_cells(summary_line, summary)


def run(rows, bids):
    """The bids are all offers or all prices."""
    width = 8 if any(row.preference for row in rows) else 5
    Path("deal.csv").write_text("\n".join(",".join(map(str, row[:width])) for row in [Row._fields, *rows]))
    command = [os.environ["PROGRAM"], *bids[0].options, "deal.csv", *(bid.text for bid in bids)]
    return subprocess.run(command, capture_output=True, text=True)


def check(rows, bids):
    printed = run(rows, bids)
    assert printed.returncode == 0, printed.stderr
    *sections, summary = printed.stdout.split("\n\n")
    for bid, section, summary_line in zip(bids, sections, summary.splitlines()[1:], strict=True):
        check_bid(rows, bid, section, summary_line)


def check_offers(rows, offers):
    check(rows, [Offer(offer) for offer in offers])


def check_prices(rows, prices):
    """Checks the tables of the prices whose offers fit, and that the lowest of the others stops them all."""
    fits = {price: at_price(rows, number(price))[0] * 100 <= MOST for price in prices}
    accepted = [Price(price) for price in prices if fits[price]]
    check(rows, accepted)

    if too_high := [price for price in prices if not fits[price]]:
        refused = run(rows, [*accepted, Price(min(too_high, key=number))])
        assert (refused.returncode, refused.stdout) == (2, "") and "too large" in refused.stderr, refused


# The deals, offers and prices to try.


def decimal_below(limit, places):
    return f"{Decimal(random.randrange(limit)).scaleb(-places):f}"


def of_every_size(places):
    return [decimal_below(2**bits, places) for bits in range(1, 64, 2)]


def random_row(kind, names, limit, ranks):
    holder = f"{random.choice(['Holder', 'HOLDER', 'holder'])} {random.randrange(names)}"
    row = Row(holder, kind, random.randrange(1, limit))
    if kind == "shares":
        return row
    if kind == "options":
        return row._replace(exercise_price=decimal_below(limit, random.choice([2, 6])))
    if kind == "bond":
        return row._replace(face_value=decimal_below(limit, 2))

    row = row._replace(preference=decimal_below(limit, 2), rank=random.choice(ranks))
    if kind == "participating" and random.random() < 0.7:
        return row._replace(cap=f"{Decimal(row.preference) + Decimal(decimal_below(limit, 2)):f}")
    return row


def random_deal(limit, plain, preferred=0, ranks=()):
    """Has `plain` rows of shares, options and bonds, and `preferred` rows of the other two kinds."""
    kinds = [
        "shares",
        *random.choices(["shares", "options", "bond"], [1, 4, 2], k=plain - 1),
        *random.choices(["preferred", "participating"], [1, 2], k=preferred),
    ]
    random.shuffle(kinds)

    # With about as many names to choose from as rows, some holders get one row and some get several.
    return [random_row(kind, max(plain, preferred), limit, ranks) for kind in kinds]


def thresholds(rows):
    """Returns the prices at which a row's outcome changes."""
    prices = [number(row.exercise_price) + number(row.face_value) / row.shares for row in rows]
    for row in rows:
        preference, cap = number(row.preference), number(row.cap)
        prices += [amount / row.shares for amount in [preference, cap, cap - preference] if amount > 0]
    return prices


def prices_at_thresholds(rows):
    micros = {math.floor(price * 10**6) + step for price in thresholds(rows) for step in [-1, 0, 1]}
    return [fixed(units, 6).replace(",", "") for units in sorted(micros) if 0 <= units <= MOST]


def offers_at_thresholds(rows):
    """Returns the offers within a cent or two of where a row's outcome changes."""
    prices = thresholds(rows)
    totals = [sum(shares * price + cash for _, shares, cash in (terms(row, price) for row in rows)) for price in prices]
    totals += [sum(owed(other) for other in rows if rank(other) <= rank(row)) for row in rows]
    offers = {math.floor(total * 100) + step for total in totals for step in [-1, 0, 1, 2]}
    return [money(cents).replace(",", "") for cents in sorted(offers) if 0 <= cents <= MOST]


ONE_SHARE = Row("Ann", "shares", 1)
LARGEST_OPTIONS = Row("Bo", "options", MOST, HIGHEST_PRICE)
LARGEST_BOND = Row("Fund", "bond", MOST, face_value=LARGEST_AMOUNT)
LARGEST_CAPPED = Row("Fund", "participating", MOST, preference=LARGEST_AMOUNT, rank=MOST, cap=LARGEST_AMOUNT)

# Small numbers make thresholds tie, and large ones go past what a float can hold.
LIMITS = [4, 1000, 10**7, 9 * 10**14]

# The smallest also give ranks that are owed nothing, and caps that equal the preference.
PREFERRED_LIMITS = [3, *LIMITS]


class Seeded(unittest.TestCase):
    def setUp(self):
        """Each test draws the same deals, whichever others are run."""
        random.seed(self._testMethodName)


class Offers(Seeded):
    def test_random_shares_options_and_bonds(self):
        for limit in LIMITS * 6:
            deal = random_deal(limit, plain=random.randrange(1, 15))
            with self.subTest(deal=deal):
                check_offers(deal, of_every_size(2) + offers_at_thresholds(deal))

    def test_random_preferred_shares(self):
        for limit in PREFERRED_LIMITS * 6:
            deal = random_deal(limit, random.randrange(1, 6), preferred=random.randrange(1, 9), ranks=[1, 2, 5, MOST])
            with self.subTest(deal=deal):
                check_offers(deal, of_every_size(2) + offers_at_thresholds(deal))

    def test_the_largest_options_and_bond(self):
        check_offers([ONE_SHARE, LARGEST_OPTIONS, LARGEST_BOND], [LARGEST_AMOUNT, "92233720368547758.06"])
        check_offers([ONE_SHARE, LARGEST_OPTIONS], [LARGEST_AMOUNT])

    def test_the_largest_preferences_caps_and_ranks(self):
        check_offers([ONE_SHARE, LARGEST_CAPPED, LARGEST_CAPPED], ["0", "1", LARGEST_AMOUNT])
        senior = Row("Bo", "preferred", MOST, preference="1", rank=1)
        check_offers([ONE_SHARE, LARGEST_CAPPED._replace(preference="0.01"), senior], ["1", LARGEST_AMOUNT])

    def test_old_totals_too_large_for_64_bits(self):
        check_offers([ONE_SHARE, LARGEST_OPTIONS, LARGEST_BOND, LARGEST_BOND], ["0", "1", LARGEST_AMOUNT])

    def test_the_summary_names_the_first_of_holders_with_the_same_error(self):
        twins = [Row(name, "shares", 500) for name in ["Zed", "Ann"]]
        twins += [Row(name, "options", 1500, "10") for name in ["Yan", "Bo"]]
        check_offers(twins, ["20000"])
        check_offers(twins[::-1], ["20000"])

    def test_half_cents_on_many_rows_of_shares_do_not_add_up(self):
        check_offers([Row(name, "shares", 1) for name in ["Ann", "Bo"] for _ in range(1000)], ["20012", "20008"])

    def test_half_cents_on_many_part_repaid_bonds_do_not_add_up(self):
        bonds = [Row(name, "bond", 1, face_value="20") for name in ["Bo", "Cy"] for _ in range(1000)]
        check_offers([Row("Zed", "shares", 500), *bonds], ["20012"])

    def test_100_000_rows_of_shares_options_and_bonds(self):
        check_offers(random_deal(10_000, plain=100_000), ["5000000000"])

    def test_100_000_rows_with_preferred_shares(self):
        # The first offer runs out among tens of thousands of ranks, and the second covers them all.
        deal = random_deal(10_000, plain=20_000, preferred=80_000, ranks=range(1, MOST))
        check_offers(deal, ["2000000", "10000000"])


class Prices(Seeded):
    def test_random_deals_of_every_kind(self):
        for limit in PREFERRED_LIMITS * 4:
            deal = random_deal(limit, random.randrange(1, 9), preferred=random.randrange(1, 9), ranks=[1, 2, MOST])

            # Tenths of a cent leave halves and ties, whose nearest cents often don't add up.
            tenths = [decimal_below(100, 3) for _ in range(20)]
            with self.subTest(deal=deal):
                check_prices(deal, of_every_size(6) + tenths + prices_at_thresholds(deal))

    def test_the_highest_price_and_the_largest_offer(self):
        check_prices([ONE_SHARE, LARGEST_OPTIONS], ["0", HIGHEST_PRICE])
        check_prices([ONE_SHARE, LARGEST_OPTIONS, LARGEST_BOND], ["0", "0.004999", "0.005", HIGHEST_PRICE])

    def test_nearest_cents_that_do_not_add_up(self):
        # They'd come to 10.00 more than the first offer, and 8.00 less than the second.
        check_prices([Row(f"Holder {i}", "shares", 1) for i in range(2000)], ["1.005", "1.004"])

    def test_100_000_rows_of_every_kind(self):
        check_prices(random_deal(10_000, plain=50_000, preferred=50_000, ranks=range(1, MOST)), ["0.012345"])


if __name__ == "__main__":
    unittest.main()
