// Keeps the best offer for each itinerary that a search has heard of.

import ./trips { Leg, Money, Offer, standard_legs }

// Names an itinerary for as long as its search lasts.
pub type RowId = Size

// An itinerary with the best offer for it.
pub data Row { id: RowId, legs: List<Leg>, price: Money, supplier: Text, reference: Text }

pub data Quote { price: Money, supplier: Text, reference: Text }

// Nothing is ever removed, so an itinerary's position in the map serves as its id.
pub type Catalog { pub readonly quotes: Map<List<Leg>, Quote> = Map() }

pub fn Catalog.new() -> Catalog { Catalog {} }

// Whether the catalog has the offer's itinerary, at its price or lower.
pub spec fn Catalog.covers(self, offer: Offer) -> Bool {
  any legs, quote in @quotes { offer.is_for(legs) and quote.price <= offer.price }
}

pub spec fn Quote.is_from(self, supplier: Str, offer: Offer) -> Bool {
  @price == offer.price and @supplier == supplier and @reference == offer.reference
}

// Whether the catalog is `before` with these offers recorded. None is left out, nothing is made up,
// and a quote only gives way to a cheaper one.
pub spec fn Catalog.has_added(self, before: Catalog, supplier: Str, offers: [Offer]) -> Bool {
  every offer in offers { @covers(offer) }
    and every legs, quote in @quotes {
      before.quotes.get(legs) == quote
        or any offer in offers { offer.is_for(legs) and quote.is_from(supplier, offer) }
    }
    and every legs, was in before.quotes {
      @quotes.get(legs) is some(quote) and (quote == was or quote.price < was.price)
    }
}

pub fn Catalog.add_all(edit self, supplier: Str, offers: [Offer]) {
  claim @has_added(old self, supplier, offers)

  for done, offer in offers {
    invariant @has_added(old self, supplier, offers[..done])

    @add(supplier, offer)
  }
}

// On a tie the earlier offer stays, so that a row doesn't change its supplier for nothing.
pub fn Catalog.add(edit self, supplier: Str, offer: Offer) {
  // An id keeps its meaning.
  claim @quotes.size >= old @quotes.size
  claim every id in 0..old @quotes.size { @quotes.key_at(id) == (old @quotes).key_at(id) }

  // Rule 6. This itinerary gets the lower of its two prices, and the others keep theirs.
  spec key = standard_legs(offer.legs)
  claim @quotes.get(key) is some(quote)
    and quote.price == min(offer.price, (old @quotes).get(key)?.price else offer.price)

  claim every other: List<Leg> {
    other == key or @quotes.get(other) == (old @quotes).get(other)
  }

  claim @has_added(old self, supplier, [offer])

  legs = standard_legs(offer.legs)
  if @quotes.get(legs) is some(best) and best.price <= offer.price { return }
  @quotes[legs] = Quote { price: offer.price, supplier, reference: offer.reference }
}

pub fn Catalog.price(self, id: RowId) -> Money { @quotes.value_at(id).price }

pub fn Catalog.row(self, id: RowId) -> Row {
  Quote { price, supplier, reference } = @quotes.value_at(id)
  Row { id, legs: @quotes.key_at(id), price, supplier, reference }
}

// A number of rows to show. One that's worked out from a page size may be too large for a Size.
pub type Length = Int where it >= 0

// Returns up to `count` itineraries, cheapest first. Equal prices are in the order they were found.
pub fn Catalog.cheapest(self, count: Length) -> List<RowId> {
  claim result.all_distinct(id => id)
  claim every id in result { id < @quotes.size }
  claim result.size == min(count, @quotes.size)
  claim every at in 1..result.size { @price(result[at - 1]) <= @price(result[at]) }
  claim every other in 0..@quotes.size {
    result.has(other)
      or (result.size == count and every id in result { @price(id) <= @price(other) })
  }

  var ids: List<RowId> = List.filled_by(@quotes.size, id => id)
  ids.sort_by_int(id => @price(id))
  ids.truncate(count)
  ids
}
