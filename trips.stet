// What suppliers offer, and how to tell when two of them mean the same trip.

// The code of a carrier or a place, such as "BA" or "LHR". Case and surrounding spaces are ignored.
pub type Code = Text where not it.is_blank()

// An amount in the currency's smallest unit, such as cents.
pub type Money = Int where it >= 0

// One flight. For a codeshare, give the carrier and the number that operate it.
pub data Leg { carrier: Code, number: Size, origin: Code, destination: Code, departs: Moment }

// A supplier's price for an itinerary. The reference is whatever the frontend needs to book it.
pub data Offer { legs: List<Leg>, price: Money, reference: Text }
  where not legs.is_empty(), "an offer needs at least one leg"

pub fn standard_code(code: Code) -> Code { code.trim().upper_ascii() }

// Spells an itinerary in one standard way, so that identical ones are equal.
pub fn standard_legs(legs: [Leg]) -> List<Leg> {
  legs.map(leg => Leg {
    ..leg,
    carrier: standard_code(leg.carrier),
    origin: standard_code(leg.origin),
    destination: standard_code(leg.destination),
  })
}
