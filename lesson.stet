// What a finished search has to teach about its suppliers.

import ./catalog { Catalog }
import ./forecast { Timing }
import ./roster { Roster }
import ./trips { Code }

// The share is the part of the final ranking that the supplier won, and `offers` is how many it
// made.
pub data Showing { supplier: Text, timing: Timing, share: F64, offers: Size = 0 }
  where 0.0 <= share <= 1.0, "a share has to be from 0 to 1"

pub data Lesson {
  origin: Code,
  destination: Code,

  // How many distinct itineraries the search found, including those that weren't on its page.
  found: Size,
  showings: List<Showing>,
}

// Says how each supplier did. One that was canceled has failed if it had been silent for as long as
// `timeout`. Otherwise it's left out, since nothing is known of it.
pub fn showings(
  roster: Roster,
  catalog: Catalog,
  contributors: Map<Text, Size>,
  page_size: Size,
  timeout: Duration?,
) -> List<Showing> {
  // Travelers look mostly at the top of a page, so row n counts for 1/n.
  var total = 0.0, won = Map<Text, F64>()
  for at, id in catalog.cheapest(page_size) {
    weight = 1.0 / F64(at + 1)
    total += weight
    won.get_or_insert(catalog.row(id).supplier, 0.0) += weight
  }

  roster.seats.filter_map(seat => {
    :ended(outcome, took) = seat.standing else return none
    if outcome is :canceled and not (timeout is some(limit) and took >= limit) { return none }
    name = seat.supplier.name
    share = if won.get(name) is some(weight) { weight / total } else { 0.0 }
    showing(
      name,
      Timing { is_answer: outcome is :answered, took, dropped_after: seat.dropped_after else 0s },
      share,
      contributors.get(name) else 0,
    )
  })
}

// The share's range isn't proved. This is apart so that `Search.report` can let off just that
// check.
pub fn showing(supplier: Str, timing: Timing, share: F64, offers: Size) -> Showing {
  Showing { supplier, timing, share, offers }
}
