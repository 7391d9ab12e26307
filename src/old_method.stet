// Calls the analysts' older function, analysts/three_passes.py. old_method.py answers the port.
import glue
import ./securities { Amount, Outcome, Security }

// What the function assigned to one security. A float can round the largest Amount up out of range,
// so this has a wider type.
pub data Assigned { outcome: Outcome, cents: i128 }

// The payments needn't add up to the offer.
pub data Estimate { price: F64, payments: List<Assigned> }

pub port ThreePasses {
  allocate(securities: [Security], offer: Amount) readonly -> Estimate fails glue.LibraryError
}

pub type Failure = raised(message: Text) | wrong_count

pub Failure is Shown {
  fn text(self) -> Text {
    match self {
      :raised(message) => "the old function failed: {message}"
      :wrong_count => "the old function didn't give one payment for each row"
    }
  }
}

// Returns a payment for each security, in the same order.
pub fn estimate(securities: [Security], offer: Amount) -> Estimate {
  claim if succeeds { result.payments.size == securities.size }
  claim succeeds
    == any ThreePasses.allocate(_, _) returned given { given.payments.size == securities.size }
  claim if succeeds {
    every ThreePasses.allocate(_, _) returned given { identical(result, given) }
  }

  answer = ThreePasses.allocate(securities, offer) catch e { fail Failure.raised(e.message) }
  if answer.payments.size != securities.size { fail Failure.wrong_count }
  answer
}
