// Chooses which suppliers to ask for a trip, and when to publish a page of their offers.

import ./history { History, Route, UnknownSupplier }
import ./lesson { Lesson }
import ./messages { Request }
import ./plan { plan }
import ./roster { Supplier }
import ./search { Search }
import ./settings { Settings }

pub data DuplicateSupplier { name: Text }

pub DuplicateSupplier is Shown {
  fn text(self) -> Text { "supplier {@name} is listed twice" }
}

// Starts searches, and learns from them. A frontend needs only one, which its goroutines can share.
pub type Planner { history: History, settings: Settings }
  claim @history.listed().all_distinct(supplier => supplier.name)

pub spec fn Planner.suppliers(self) -> [Supplier] { @history.listed() }
pub spec fn Planner.retry_window(self) -> Duration { @settings.retry_window }

export fn Planner.new(suppliers: [Supplier], settings: Settings) -> Planner
    fails DuplicateSupplier {
  claim succeeds == suppliers.all_distinct(supplier => supplier.name)
  claim if succeeds {
    result.suppliers() == suppliers and result.retry_window() == settings.retry_window
  }

  var names = Set<Text>()
  for done, supplier in suppliers {
    invariant every name in names {
      any each in suppliers[..done] { each.name == name }
    }

    if names.has(supplier.name) { fail DuplicateSupplier { name: supplier.name } }
    names.add(supplier.name)
  }

  Planner { history: History.new(suppliers, settings.max_routes), settings }
}

// Returns how many rows a search can usually fill. It's thin while it has fewer than half of them.
pub fn Planner.usual_count(self, request: Request) -> Size {
  min(@history.most_found(Route.new(request.origin, request.destination)), request.page_size)
}

pub spec fn Planner.is_stranger(self, request: Request, supplier: Supplier) -> Bool {
  @history.is_stranger(Route.new(request.origin, request.destination), supplier)
}

// Plans a search. Report a tick to it at once, to get its first wave.
export fn Planner.start(self, request: Request) -> Search {
  claim result.is_new(request, @usual_count(request)) and result.retry_window() == @retry_window()

  // The search has each of the planner's suppliers once, at the fee that the planner was given.
  claim is_permutation(result.suppliers(), @suppliers())
  claim every supplier: Supplier {
    result.strangers().has(supplier) == @is_stranger(request, supplier)
  }

  candidates = @history.candidates(Route.new(request.origin, request.destination))
  Search.new(request, @settings, plan(candidates, request, @settings), @usual_count(request))
}

// Takes in the lesson of a search's step, for the sake of later searches.
export fn Planner.learn(edit self, finished: Lesson) fails UnknownSupplier {
  claim @suppliers() == (old self).suppliers() and @retry_window() == (old self).retry_window()

  // Rule 11. A search in which nobody answered leaves its route's usual count as it was.
  claim if not finished.showings.any(showing => showing.timing.is_answer) {
    every request: Request {
      if request.origin == finished.origin and request.destination == finished.destination {
        @usual_count(request) == (old self).usual_count(request)
      }
    }
  }

  @history.learn(
    Route.new(finished.origin, finished.destination),
    finished.showings,
    finished.found,
  )
}
