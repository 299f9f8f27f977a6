// Guesses whether it's worth asking more suppliers, or waiting for those that have been asked.

part of search

fn Search.gains_by(self, until: Duration, askable: [Size]) -> Gains {
  gains(@forecasts, @roster, askable, @contributors, @now, until)
}

// While it has found fewer itineraries than this, a search is *thin*, or after a more, *short*. Its
// length is at least its usual count, so by then a thin search is short too.
fn Search.enough(self) -> Length {
  if @is_extended { @length } else { @usual_count.ceil_div(2) }
}

// Whether the page would be empty, thin or short, so that it's too soon to settle for it.
fn Search.has_too_little(self) -> Bool {
  @contributors.is_empty() or @catalog.quotes.size < @enough()
}

// Whether a thin or short search should ask more without waiting for its open questions. The gains
// can't tell, since a supplier that's always dearer has no share, however many flights it has.
fn Search.needs_backup(self, askable: [Size]) -> Bool {
  shortfall = Length.of(@enough() - @catalog.quotes.size) else return false
  limit = @ends_at
  if not is_enough_coming(@forecasts, @roster, shortfall, @now, limit) {
    // While the page is empty, the gains already say whether a long shot is worth its fee.
    return not @contributors.is_empty() or has_backup(@forecasts, askable, @enough(), limit - @now)
  }

  // The final page is likely to be fine, so only pay for a supplier that would fill the first one.
  due = first_page_due(@request, @settings)
  @version == 0
    and not is_enough_coming(@forecasts, @roster, shortfall, @now, due)
    and has_backup(@forecasts, askable, @enough(), due - @now)
}

// A slow favorite is good for the final page but not for the first, so both are considered.
fn Search.wants_more_suppliers(self, askable: [Size]) -> Bool {
  if @has_too_little() and not @roster.is_waiting() { return true }
  if @needs_backup(askable) { return true }
  if @gains_by(@ends_at, askable).by_asking > @settings.tolerance { return true }
  due = first_page_due(@request, @settings)
  @version == 0 and @gains_by(due, askable).by_asking > @settings.tolerance
}

// Whether there's enough to show, which is unlikely to improve before `until`.
fn Search.is_settled(self, until: Duration) -> Bool {
  claim never panics

  if @has_too_little() { return false }
  Gains { by_waiting, by_asking } = @gains_by(until, turns.askable(@forecasts, @roster))
  max(by_waiting, by_asking) <= @settings.tolerance
}

// This follows `ask_wave`, so if no question is open then none is worth asking.
fn Search.is_done(self) -> Bool {
  claim if @roster.is_waiting() { not (result and @has_too_little()) } else { result }
  claim if result {
    every seat in @roster.seats {
      if seat.stage() is :waiting { not @asked_since_offers.has(seat.supplier) }
    }
  }

  if not @roster.is_waiting() { return true }
  for at, forecast in @forecasts {
    if forecast.is_probe and @roster.can_ask(at) { return false }
    seat = @roster.seats[at]
    if seat.standing is not :waiting(_) { continue }
    if forecast.is_probe or forecast.is_stale or @asked_since_offers.has(seat.supplier) {
      return false
    }
  }

  @is_settled(@ends_at)
}
