#!/usr/bin/env python3
"""Pins the analysts' function to cases that were worked by hand, faults included."""
import sys
import unittest
from pathlib import Path

sys.dont_write_bytecode = True
sys.path.insert(0, str(Path(__file__).resolve().parent.parent / "analysts"))

from three_passes import allocate

SHARES = {"kind": "shares", "shares": 1000}


def options(shares, exercise_price):
    return {"kind": "options", "shares": shares, "exercise_price": exercise_price}


def bond(shares, face_value):
    return {"kind": "bond", "shares": shares, "face_value": face_value}


class ThreePasses(unittest.TestCase):
    def test_shares_alone_need_no_guessing(self):
        self.assertEqual(allocate(20_000, [SHARES]), (20, [("sold", 20_000)]))

    def test_it_stops_before_the_price_settles(self):
        # It guesses 20, 16, 16.842 and 16.623. The answer is 16.667.
        price, payments = allocate(20_000, [SHARES, options(500, 10)])
        self.assertAlmostEqual(price, 20_000 / 1203.125)
        self.assertEqual(payments, [("sold", 16_623.38), ("exercised", 3_376.62)])

    def test_it_can_exercise_an_option_below_its_exercise_price(self):
        # It guesses 20, 8, 20 and 8.
        self.assertEqual(
            allocate(20_000, [SHARES, options(3000, 10)]),
            (8, [("sold", 8_000), ("exercised", 12_000)]),
        )

    def test_a_bond_converts_only_above_its_conversion_price(self):
        holdings = [SHARES, bond(250, 5_000)]
        self.assertEqual(allocate(15_000, holdings), (10, [("sold", 10_000), ("repaid", 5_000)]))
        self.assertEqual(allocate(50_000, holdings), (40, [("sold", 40_000), ("converted", 10_000)]))

    def test_it_repays_a_bond_with_money_that_is_not_there(self):
        self.assertEqual(
            allocate(3_000, [SHARES, bond(250, 5_000)]),
            (0, [("sold", 0), ("repaid", 5_000)]),
        )


if __name__ == "__main__":
    unittest.main()
