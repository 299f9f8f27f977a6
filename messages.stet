// What a frontend says to a search, and what it's told.

import ./catalog { Row, RowId }
import ./lesson { Lesson }
import ./roster { Budget, Supplier }
import ./settings { Count, Settings }
import ./trips { Code, Offer }

// What a traveler is looking for. Both times are measured from the start of the search.
pub data Request {
  origin: Code,
  destination: Code,
  budget: Budget,

  // How many of the cheapest itineraries to show at first, and how far each more goes past the
  // page. Updates never drop a row, so they can be longer.
  page_size: Count,

  // When the first page has to be out.
  deadline: Duration,

  // When to stop waiting for answers altogether. It starts again at a more that leaves the search
  // short of itineraries.
  time_limit: Duration,

  // The part of the budget that's held back until the traveler asks for more.
  reserve: Budget = Budget { queries: 0, fees: 0 },
}
  where 0s < deadline <= time_limit, "the deadline has to be positive and within the time limit",
    reserve.queries <= budget.queries and reserve.fees <= budget.fees,
    "the reserve has to be within the budget"

// Returns what a search may spend until the traveler asks for more.
pub fn Request.opening_budget(self) -> Budget {
  Budget { queries: @budget.queries - @reserve.queries, fees: @budget.fees - @reserve.fees }
}

pub fn first_page_due(request: Request, settings: Settings) -> Duration {
  request.deadline - settings.timer_margin
}

// All of a supplier's offers, which may be none.
pub data Answer { supplier: Text, offers: List<Offer> }

// The traveler has seen this row of this version of the page, and so the rows above it.
pub data View { version: Count, row: RowId }

pub type Event =
  // The search has just started, or its timer has fired.
  | tick
  | answered(Answer)
  // The question to this supplier failed. Within the retry window, the step may ask it again.
  | failed(Text)
  | viewed(View)
  // The traveler wants the page sorted afresh. No supplier is asked again.
  | refresh
  // End the search now and for good, as when the traveler has left.
  | stop
  // The traveler is at the bottom of the latest page, and wants more rows. This may reopen a
  // search that's over. Before the first page, it's only a tick.
  | more

// The whole page, which replaces any with a lower version.
pub data Page {
  version: Count,
  rows: List<Row>,

  // Whether a supplier is missing, or the page is empty and some supplier wasn't asked.
  is_incomplete: Bool,

  // The suppliers that were asked and haven't answered, or that failed.
  missing: List<Text>,

  // Whether a cheaper row is below a dearer one, which a refresh would put right.
  is_out_of_order: Bool,

  // Whether the search is over, so that only a refresh or a more can bring another page.
  is_final: Bool,

  // Whether an itinerary that has been found isn't on the page, or there has been no stop and the
  // budget, with its reserve, can pay for a supplier that hasn't been asked.
  has_more: Bool,
}

// What the frontend has to do now.
pub data Step {
  ask: List<Supplier>,
  cancel: List<Supplier>,
  publish: Page?,

  // When to report a tick, in place of any earlier timer. There's none while the search is over.
  wake_at: Duration?,

  // What to pass to the planner. It's given once, as the search first ends, unless it has asked
  // nobody or is stopped before the deadline.
  lesson: Lesson?,
}

// A report that can't be true, which the search refuses without changing.
pub type BadReport = not_asked(Text) | already_reported(Text) | not_published(View)

pub BadReport is Shown {
  fn text(self) -> Text {
    match self {
      :not_asked(name) => "supplier {name} wasn't asked"
      :already_reported(name) => "supplier {name} has already answered or failed"
      :not_published(view) => "row {view.row} of page {view.version} hasn't been published"
    }
  }
}
