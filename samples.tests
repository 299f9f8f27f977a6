// Values that the tests of several modules share.

import ./trips { Leg, Money, Offer }

pub fn leg(number: Size) -> Leg {
  Leg { carrier: "BA", number, origin: "LHR", destination: "JFK", departs: Moment.epoch() }
}

// Returns an offer for a direct flight.
pub fn offer(number: Size, price: Money) -> Offer {
  Offer { legs: [leg(number)], price, reference: "BA{number} at {price}" }
}
