"""The analysts' older way to price a takeover.

The price per share depends on the share count, and the share count depends on the price. This
guesses a price, counts the shares at that guess, and divides again. After three passes it stops,
whether or not the price has settled.

It's kept to be compared with, so its faults are left in.
"""

PASSES = 3


def allocate(offer, holdings):
    """Returns the price per share, and a (status, payment) for each holding.

    A holding is a dict with "kind" and "shares". The kind is "shares", "options" (which also has
    "exercise_price") or "bond" (which also has "face_value", and converts into its "shares").
    """
    price = offer / sum(holding["shares"] for holding in holdings if holding["kind"] == "shares")

    for _ in range(PASSES):
        counted = [count(holding, price) for holding in holdings]
        diluted_shares = sum(shares for _, shares, _ in counted)
        repayments = sum(cash for _, _, cash in counted)
        price = max(offer - repayments, 0.0) / diluted_shares

    return price, [(status, round(shares * price + cash, 2)) for status, shares, cash in counted]


def count(holding, price):
    """Returns a holding's status at a guessed price, the shares it adds, and the cash it's owed."""
    shares = holding["shares"]

    if holding["kind"] == "options":
        if price > holding["exercise_price"]:
            # The treasury stock method: the exercise money buys shares back at the guessed price.
            return "exercised", shares * (1 - holding["exercise_price"] / price), 0.0
        return "lapsed", 0, 0.0

    if holding["kind"] == "bond":
        if shares * price > holding["face_value"]:
            return "converted", shares, 0.0
        return "repaid", 0, holding["face_value"]

    return "sold", shares, 0.0
