// Chooses which suppliers to ask for a trip, and when to publish a page of their offers.

import ./forecast { Forecast }
import ./roster { Supplier }
import ./search { Request, Search }
import ./settings { Settings }

pub data DuplicateSupplier { name: Text }

pub DuplicateSupplier is Shown {
  fn text(self) -> Text { "supplier {@name} is listed twice" }
}

// Starts searches. A frontend needs only one.
pub type Planner { suppliers: List<Supplier>, settings: Settings }

export fn Planner.new(suppliers: [Supplier], settings: Settings) -> Planner
    fails DuplicateSupplier {
  var names = Set<Text>()
  for supplier in suppliers {
    if names.has(supplier.name) { fail DuplicateSupplier { name: supplier.name } }
    names.add(supplier.name)
  }

  Planner { suppliers, settings }
}

// Plans a search. Report a tick to it at once, to get its first wave.
export fn Planner.start(self, request: Request) -> Search {
  forecasts = @suppliers.map(supplier => Forecast { supplier, share: 1.0, timings: [] })
  Search.new(request, @settings, forecasts)
}
