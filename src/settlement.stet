// Shares an offer out: what becomes of each security, and what its holder is paid.
part proofs/settlement

import ./cents { holders_get_nearest, nearest_cent }
import ./deal_terms {
  cents_paid, is_fair_to_preferred, is_paid_in_full, is_paid_short, is_rounded_in_full,
  is_rounded_short, total_at, worth,
}
import ./in_full { pay_in_full }
import ./partition { is_partition }
import ./price { Price }
import ./ranks { shortfall_of, total_owed }
import ./securities { Amount, Payment, Security }
import ./short { pay_short }
import ./solver { exact_price }

// There's a payment for each security, in the same order.
pub data Settlement { price: Price, payments: List<Payment> }

// `holders` has the positions of each holder's securities, and only affects the spare cents.
pub fn settle(securities: [Security], holders: [List<Int>], offer: Amount) -> Settlement {
  require not securities.is_empty()
  proved require is_partition(holders, securities.size)

  claim never panics except ["deep recursion"]  // The big library recurses, on huge numbers.
  claim result.payments.size == securities.size
  claim result.payments.sum(payment => payment.amount.units) == offer.units

  // The price is exact: before any rounding, what everyone is due at it comes to the offer.
  claim if offer.units >= total_owed(securities) {
    securities.sum(security => worth(security, result.price)) == offer.units * result.price.cent()
      and every i, security in securities {
        is_paid_in_full(security, result.payments[i], result.price)
      }
  } else {
    result.price.micros.value() == 0 and every i, security in securities {
      is_paid_short(security, result.payments[i], securities, offer.units)
    }
  }

  claim match shortfall_of(securities, offer) {
    none => is_rounded_in_full(securities, holders, result.payments, result.price)
    some(shortfall) => is_rounded_short(securities, holders, result.payments, shortfall)
  }

  // Nobody is paid while a holder who ranks ahead of them is out of pocket.
  claim every i, senior in securities {
    every j, junior in securities {
      if result.payments[i].amount < senior.owed()
          and (junior is :shares(_) | :options(_, _) or junior.rank() > senior.rank()) {
        result.payments[j].amount == 0
      }
    }
  }

  // Preferred shares are never worse off than ordinary ones, and are never paid both ways.
  claim if offer.units >= total_owed(securities) {
    every i, security in securities {
      is_fair_to_preferred(security, result.payments[i], result.price)
    }
  }

  price = exact_price(securities, offer)
  payments = match shortfall_of(securities, offer) {
    none => pay_in_full(securities, holders, offer, price)
    some(shortfall) => pay_short(securities, holders, offer, shortfall)
  }

  Settlement { price, payments }
}

// Starts from the price, where `offer` is its `offer_at`. The holders share that offer, so each
// gets their nearest cent unless the payments then wouldn't add up to it.
pub fn settle_at(
  securities: [Security],
  holders: [List<Int>],
  offer: Amount,
  price: Price,
) -> Settlement {
  proved require is_partition(holders, securities.size)
  proved require offer.units == total_at(securities, price)

  claim never panics except ["deep recursion"]
  claim result.price == price and result.payments.size == securities.size
  claim result.payments.sum(payment => payment.amount.units) == offer.units
  claim every i, security in securities { is_paid_in_full(security, result.payments[i], price) }
  claim is_rounded_in_full(securities, holders, result.payments, price)

  // Each holder gets their nearest cent, whenever those add up to the offer.
  claim if holders.sum(rows => total_at(rows.map(row => securities[row]), price)) == offer.units {
    every rows in holders {
      rows.sum(row => result.payments[row].amount.units)
        == total_at(rows.map(row => securities[row]), price)
    }
  }

  // However low the price, no bond or preference is short.
  claim offer.units >= total_owed(securities)
  claim every i, security in securities {
    result.payments[i].amount >= security.owed()
      and is_fair_to_preferred(security, result.payments[i], price)
  }

  payments = pay_in_full(securities, holders, offer, price)
  proof nearest_if_they_add_up(securities, holders, payments, price)
  Settlement { price, payments }
}
