"""The Python side of old_method.stet. It only converts to and from the analysts' dicts and floats."""
from decimal import Decimal

import three_passes

from stet import Assigned, Estimate, Outcome, Security


def to_holding(security):
    match security:
        case Security.shares(count):
            return {"kind": "shares", "shares": count}
        case Security.options(count, exercise_price):
            return {"kind": "options", "shares": count, "exercise_price": float(exercise_price)}
        case Security.bond(converts_into, face_value):
            return {"kind": "bond", "shares": converts_into, "face_value": float(face_value)}
        case Security.preferred(count, _) | Security.participating(count, _) | Security.participating_to_cap(count, _):
            # The old function knows nothing of preferences, and the comparison shows what that costs.
            return {"kind": "shares", "shares": count}


def to_cents(amount):
    """Goes by the digits that the analysts would have seen printed."""
    return round(Decimal(repr(amount)) * 100)


def allocate(securities, offer):
    holdings = [to_holding(security) for security in securities]
    price, payments = three_passes.allocate(float(offer), holdings)
    return Estimate(price, [Assigned(Outcome(status), to_cents(paid)) for status, paid in payments])
