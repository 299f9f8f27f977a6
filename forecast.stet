// Estimates how much a page would gain from asking more suppliers, or from waiting for them.
//
// A *share* is the part of a page that a supplier wins, and a *gain* is the part that's expected to
// change. The estimates are only guesses, so no rule that must always hold depends on them. Who may
// be asked at all is such a rule, and turns.stet decides that.

import ./catalog { Length }
import ./roster { Roster, Seat, Supplier }

// How long an earlier question took to be answered, or else to fail or time out.
pub data Timing {
  is_answer: Bool,
  took: Duration,

  // If the supplier was asked again, the part of `took` that went on its first question.
  dropped_after: Duration = 0s,
}

// A first question may yet be dropped, so it's compared with the whole of an earlier time. A second
// can't be, so it's compared with just the last question of that time.
fn Timing.took_for(self, is_second: Bool) -> Duration {
  if is_second { @took - @dropped_after } else { @took }
}

// What a route knows of a supplier.
pub type Footing =
  // It has had an offer there.
  | regular
  // It hasn't yet, but hasn't had all of its chances either.
  | newcomer
  // It has had its chances there, and has never had an offer.
  | stranger

// What's expected of a supplier in one search.
pub data Forecast {
  supplier: Supplier,
  footing: Footing,

  // The share that it wins when it answers.
  share: F64,
  timings: List<Timing>,

  // The most offers in any of its last five answers on the route, if it has answered there.
  usual_offers: Size? = none,

  // Whether to ask it however little is expected, so as to learn about it.
  is_probe: Bool = false,

  // Whether to hear it out if it's asked. A canceled question teaches nothing, so without this an
  // overrated supplier could be paid for and canceled in every search.
  is_stale: Bool = false,
} where share > 0.0

// Returns the chance that a question which has been open for `waited` is answered within `more`.
pub fn Forecast.answer_chance(
  self,
  waited: Duration,
  more: Duration,
  is_second: Bool = false,
) -> F64 {
  if more <= 0s { return 0.0 }
  latest = waited + more
  var as_slow = 0, in_time = 0
  for timing in @timings {
    took = timing.took_for(is_second)
    if took < waited { continue }
    as_slow += 1
    if timing.is_answer and took <= latest { in_time += 1 }
  }

  // This is Laplace's rule, which gives even odds when there's nothing to go by.
  (F64(in_time) + 1.0) / (F64(as_slow) + 2.0)
}

// Returns the chance that a seat's open question is answered by `until`, or none if it has none.
fn Forecast.open_chance(self, seat: Seat, now: Duration, until: Duration) -> F64? {
  :waiting(since) = seat.standing else return none
  @answer_chance(now - since, until - now, is_second: seat.dropped_after is not none)
}

// Returns how many of `wanted` itineraries an answer may bring. It hopes for the best, since a
// search that's disappointed can ask again, and a fee can't be taken back.
fn Forecast.may_bring(self, wanted: Length) -> Length { min(@usual_offers else wanted, wanted) }

// Whether the open questions are likely to bring `wanted` more itineraries by `until`. One that has
// outlasted all of its supplier's timings has even odds, so it doesn't count.
pub fn is_enough_coming(
  forecasts: [Forecast],
  roster: Roster,
  wanted: Length,
  now: Duration,
  until: Duration,
) -> Bool {
  var lacking = wanted
  for at, forecast in forecasts {
    chance = forecast.open_chance(roster.seats[at], now, until) else continue
    if chance > 0.5 { lacking -= forecast.may_bring(lacking) }
  }

  lacking == 0
}

// Whether one of the `askable` suppliers is likely to have `wanted` itineraries within `time_left`.
pub fn has_backup(
  forecasts: [Forecast],
  askable: [Size],
  wanted: Length,
  time_left: Duration,
) -> Bool {
  askable.any(at => {
    forecast = forecasts[at]
    forecast.may_bring(wanted) == wanted and forecast.answer_chance(0s, time_left) > 0.5
  })
}

pub data Gains { by_waiting: F64, by_asking: F64 }

// Estimates the gains between `now` and `until`. There's a forecast for each of the roster's seats,
// `askable` has the positions of those that may be asked now, and `contributors` are the suppliers
// that have made an offer.
pub fn gains(
  forecasts: [Forecast],
  roster: Roster,
  askable: [Size],
  contributors: Map<Text, Size>,
  now: Duration,
  until: Duration,
) -> Gains {
  // A supplier competes only with those that have offers, so when a favorite fails or has nothing,
  // the others count for more.
  held = forecasts.sum(each => if contributors.has(each.supplier.name) { each.share } else { 0.0 })

  var by_waiting = 0.0, coming = 0.0
  var risk_of_empty_page = if contributors.is_empty() { 1.0 } else { 0.0 }
  for at, forecast in forecasts {
    chance = forecast.open_chance(roster.seats[at], now, until) else continue
    by_waiting += chance * forecast.share / (held + forecast.share)
    coming += chance * forecast.share
    risk_of_empty_page *= 1.0 - chance
  }

  var by_asking = 0.0, best_chance = 0.0
  for at in askable {
    forecast = forecasts[at]
    chance = forecast.answer_chance(0s, until - now)
    by_asking += chance * forecast.share / (held + coming + forecast.share)
    best_chance = max(best_chance, chance)
  }

  // If nobody else answers, even the poorest supplier wins the whole page.
  Gains { by_waiting, by_asking: max(by_asking, risk_of_empty_page * best_chance) }
}
