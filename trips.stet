// What suppliers offer, and how to tell when two of them mean the same trip.

import unicode

// The code of a carrier or a place, such as "BA" or "LHR". The case of ASCII letters is ignored,
// and so is any Unicode white space around it.
pub type Code = Text where not it.is_blank()

// An amount in the currency's smallest unit, such as cents.
pub type Money = Int where it >= 0

// One flight. For a codeshare, give the carrier and the number that operate it.
pub data Leg { carrier: Code, number: Size, origin: Code, destination: Code, departs: Moment }

// A supplier's price for an itinerary. The reference is whatever the frontend needs to book it.
pub data Offer { legs: List<Leg>, price: Money, reference: Text }
  where not legs.is_empty(), "an offer needs at least one leg"

// Whether these legs are the offer's: the same carriers, numbers, places and departure times, in
// the same order, with each code in capitals and without white space around it.
pub spec fn Offer.is_for(self, legs: [Leg]) -> Bool { spells(legs, @legs) }

spec fn spells(standard: [Leg], legs: [Leg]) -> Bool {
  opaque
  standard.size == legs.size and every at, leg in legs {
    standard[at].carrier == in_capitals(leg.carrier)
      and standard[at].number == leg.number
      and standard[at].origin == in_capitals(leg.origin)
      and standard[at].destination == in_capitals(leg.destination)
      and standard[at].departs == leg.departs
  }
}

spec fn in_capitals(code: Str) -> [u8] { unicode.trim(code).bytes.map(byte => byte.upper_ascii()) }

// An offer is for just one itinerary.
pub proof fn one_spelling(offer: Offer, a: [Leg], b: [Leg]) {
  about spells(a, offer.legs), spells(b, offer.legs)
  claim if offer.is_for(a) and offer.is_for(b) { a == b }
}

pub fn standard_code(code: Code) -> Code {
  claim result == in_capitals(code)

  unicode.trim(code).upper_ascii()
}

// Spells an itinerary in one standard way, so that identical ones are equal.
pub fn standard_legs(legs: [Leg]) -> List<Leg> {
  claim spells(result, legs)

  legs.map(leg => Leg {
    ..leg,
    carrier: standard_code(leg.carrier),
    origin: standard_code(leg.origin),
    destination: standard_code(leg.destination),
  })
}
