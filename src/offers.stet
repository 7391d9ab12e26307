// Works out the offer that each number on the command line makes.
import ./deal_terms { total_at }
import ./in_full { offer_at }
import ./price { Price }
import ./securities { Amount, BidPrice, Security }

// A bid is for the whole deal, or for each share.
pub type Bid = total(Amount) | per_share(BidPrice)

// The total that a bid makes for one cap table.
pub type Offer { pub readonly bid: Bid, pub readonly amount: Amount }

pub data TooLarge { price: BidPrice }

pub TooLarge is Shown {
  fn text(self) -> Text {
    "at a price of {@price.text().with_commas().without_trailing_zeros()}, the offer would be too large"
  }
}

// The offer that a bid makes, in cents.
pub spec fn cents_bid(securities: [Security], bid: Bid) -> Int {
  match bid {
    :total(offer) => offer.units
    :per_share(price) => total_at(securities, Price.given(price))
  }
}

pub fn offer_of(securities: [Security], bid: Bid) -> Offer {
  claim fails == (cents_bid(securities, bid) > Int.max_value())
  claim if succeeds {
    result.bid == bid and result.amount.units == cents_bid(securities, bid)
  }

  amount = match bid {
    :total(given) => given
    :per_share(price) => offer_at(securities, Price.given(price)) else fail TooLarge { price }
  }

  Offer { bid, amount }
}
