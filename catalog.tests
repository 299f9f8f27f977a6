import ./samples { leg, offer }

fn catalog_of(itineraries: [List<Leg>]) -> Catalog {
  var catalog = Catalog.new()
  for legs in itineraries {
    catalog.add("air", Offer { legs, price: 100, reference: "" })
  }

  catalog
}

test "an itinerary keeps its cheapest offer, and the first of equal ones" {
  var catalog = Catalog.new()
  catalog.add("dear", offer(1, 300))
  catalog.add("cheap", offer(1, 200))
  catalog.add("equal", offer(1, 200))
  catalog.add("worse", offer(1, 250))

  expect catalog.cheapest(10) == [0]
  expect catalog.row(0)
    == Row { id: 0, legs: [leg(1)], price: 200, supplier: "cheap", reference: "BA1 at 200" }
}

test "the spelling of a code doesn't make a new itinerary" {
  sloppy = Leg { ..leg(1), carrier: " ba", origin: "lhr ", destination: "Jfk" }
  catalog = catalog_of([[sloppy], [leg(1)]])
  expect catalog.cheapest(10) == [0] and catalog.row(0).legs == [leg(1)]
}

test "any difference in legs, other than spelling, makes a new itinerary" {
  catalog = catalog_of([
    [leg(1)],
    [leg(2)],
    [leg(1), leg(2)],
    [leg(2), leg(1)],
    [Leg { ..leg(1), carrier: "VS" }],
    [Leg { ..leg(1), origin: "LGW" }],
    [Leg { ..leg(1), destination: "EWR" }],
    [Leg { ..leg(1), departs: Moment.epoch() + 24h }],
  ])

  expect catalog.cheapest(10).size == 8
}

test "the cheapest come first, and ties are in the order they were found" {
  var catalog = Catalog.new()
  for number, price in [300, 100, 200, 100] { catalog.add("air", offer(number, price)) }
  expect catalog.cheapest(3) == [1, 3, 2]
  expect Catalog.new().cheapest(3) == []
}
