// What `Search.report` claims, with a function for each subject, in the order of its claims. In
// each, `before` is the search as it was, and self is the search after a report that it accepted.
//
// These speak of a search's own accounts. proofs/search.stet proves from them the rules in
// rules.stet, which only speak of what a frontend says and is told. None of this is built.

part of search

// Whether a report has to be accepted, by the search that it's made to. A reply's question has to
// be open or canceled. A view is only refused if its page is yet to come, or is current and doesn't
// have the row.
spec fn Search.accepts(self, event: Event) -> Bool {
  match event {
    :answered(answer) => @roster.may_reply(answer.supplier)
    :failed(name) => @roster.may_reply(name)
    :viewed(view) =>
      view.version < @refreshed_version or (view.version <= @version and @board.order.has(view.row))
    :tick | :refresh | :stop | :more => true
  }
}

// The budget, the deadline and the suppliers are always the ones that the search started with.
spec fn Search.keeps_its_setup(self, before: Search) -> Bool {
  @request == before.request
    and @suppliers() == before.suppliers()
    and @usual_count == before.usual_count
    and @retry_window() == before.retry_window()
    and identical(@forecasts, before.forecasts)
}

// Time never goes back, a stop is for good, and only a more that leaves the search short restarts
// its time limit.
spec fn Search.tracks_time(self, before: Search, elapsed: Duration, event: Event) -> Bool {
  @now == max(before.now, elapsed)
    and @is_stopped == (before.is_stopped or event is :stop)
    and @ends_at
      == if before.is_left_short_by(event) { @now + @request.time_limit } else { before.ends_at }
}

// Those who count as asked or canceled are the ones that the steps have named, and those who count
// as having replied are the ones that were reported. A step only asks the search's own suppliers,
// and names none of them twice.
spec fn Search.tracks_questions(self, before: Search, event: Event, step: Step) -> Bool {
  @roster.seats.size == before.roster.seats.size
    and every at, seat in before.roster.seats {
      @roster.seats[at].stage() == next_stage(seat.stage(), seat.supplier, event, step)
    }
    and every at, seat in before.roster.seats {
      keeps_count(seat, @roster.seats[at], step.ask.has(seat.supplier), @now)
    }
    and step.ask.all_distinct(supplier => supplier.name)
    and every supplier in step.ask {
      any seat in before.roster.seats { seat.supplier == supplier }
    }
}

// The rows and the version are those of the page that the traveler has. A refresh of a page always
// brings a new one.
spec fn Search.tracks_pages(self, before: Search, event: Event, step: Step) -> Bool {
  is_refresh = before.is_refresh(event)
  @refreshed_version == (if is_refresh { before.version + 1 } else { before.refreshed_version })
    and if step.publish is some(page) {
      @version == before.version + 1 and page.version == @version and @rows == page.rows
    } else {
      @version == before.version and @rows == before.rows and not is_refresh
    }
}

// Rule 1. Until the first page is out, the timer is set for the deadline or earlier, and a report
// at that point publishes it.
spec fn Search.keeps_deadline(self, elapsed: Duration, step: Step) -> Bool {
  @version > 0
    or (elapsed < @request.deadline and step.wake_at is some(at) and at <= @request.deadline)
}

// Rule 2. Only a final page can be unmarked, and a more that asks again replaces it, so no later
// question can make that untrue.
spec fn Search.marks_what_is_missing(self, step: Step) -> Bool {
  page = step.publish else return true
  is_marked_by(page, @roster) and (page.is_final or page.is_incomplete)
}

// Rule 3. Every question that goes out is paid for. The claims on Search and Roster keep the
// reserve unspent until a more.
spec fn Search.keeps_budget(self, before: Search, step: Step) -> Bool {
  spent = @roster.spent
  spent.queries == before.roster.spent.queries + step.ask.size
    and spent.fees == before.roster.spent.fees + step.ask.sum(supplier => supplier.fee)
    and spent.queries <= @request.budget.queries
    and spent.fees <= @request.budget.fees
}

// Rule 4. Without a refresh, rows are only added, and not above any that has been seen. A view
// counts unless a refresh has replaced its page, and a row's id always names the same itinerary.
spec fn Search.keeps_order(self, before: Search, event: Event) -> Bool {
  is_view_counted = if event is :viewed(view) and view.version >= before.refreshed_version {
    @board.order[..@board.seen].has(view.row)
  } else {
    true
  }

  (event is :refresh or only_adds_to(@board, before.board))
    and is_view_counted
    and every row in before.rows {
      row.id < @catalog.quotes.size and row.legs == @catalog.quotes.key_at(row.id)
    }
}

// Rule 6. Every offer is recorded, and no page goes out with a price that has since been bettered.
spec fn Search.shows_lowest_prices(self, before: Search, event: Event, step: Step) -> Bool {
  if not @has_recorded(before, event) { return false }
  page = step.publish else return true
  has_latest_prices(page.rows, @catalog)
}

// Rule 7. Unless it's stopped or out of time, a search doesn't end with an empty, thin or short
// page until it has heard from everyone that it can afford.
spec fn Search.does_not_give_up(self, before: Search, step: Step) -> Bool {
  page = step.publish else return true
  ends_by_choice = page.is_final and not (before.is_over or @is_stopped or @now >= @ends_at)
  not (ends_by_choice and @lacks_rows(page))
    or (step.cancel.is_empty() and @roster.is_exhausted(@roster.budget))
}

// Rule 8. A page has more exactly when there's an itinerary to add, or someone to ask.
spec fn Search.offers_more_truly(self, step: Step) -> Bool {
  page = step.publish else return true
  page.has_more == (page.rows.size < @catalog.quotes.size or @has_anyone_to_ask())
}

// Rule 9. A supplier is asked again exactly when this report is that it has dropped its first
// question, and there's time and budget left.
spec fn Search.retries_truly(self, before: Search, event: Event, asked: [Supplier]) -> Bool {
  every seat in before.roster.seats {
    if seat.standing is not :unasked {
      asked.has(seat.supplier)
        == (is_dropped(seat, event, @now, @retry_window())
          and not @is_stopped
          and @now < @ends_at
          and before.roster.can_afford(seat.supplier))
    }
  }
}

// Rule 10. Apart from the probe, strangers only get what nobody else could be paid with.
spec fn Search.keeps_strangers_last(self, event: Event, step: Step) -> Bool {
  @had_no_choice(turned_to(step.ask, event, @strangers(), @probe()))
}

// Rule 11. A lesson is of this route, and only has an answer if there was one.
spec fn Search.invents_no_answer(self, step: Step) -> Bool {
  taught = step.lesson else return true
  taught.origin == @request.origin
    and taught.destination == @request.destination
    and (not taught.showings.any(showing => showing.timing.is_answer)
      or any seat in @roster.seats { seat.stage() is :answered })
}

// Every page has the cheapest itineraries. The first has just those, in order, as does a refresh's.
spec fn Search.shows_the_cheapest(self, before: Search, event: Event, step: Step) -> Bool {
  if step.publish is none { return true }
  cheapest = @catalog.cheapest(@length)
  if before.rows.is_empty() or before.is_refresh(event) { return @board.order == cheapest }
  every id in cheapest { @board.order.has(id) }
}

// A thin first page only goes out as the final one, or once it's due.
spec fn Search.holds_back_thin_page(self, before: Search, step: Step) -> Bool {
  page = step.publish else return true
  if before.version > 0 or not is_thin(page, @usual_count) { return true }
  page.is_final or @now >= @request.deadline - @settings.timer_margin
}

// A more that follows a page publishes at once, with that page's rows at the top, and asks someone
// if it reopens the search. Nothing else changes the length, opens the reserve or reopens it.
spec fn Search.carries_out_more(self, before: Search, event: Event, step: Step) -> Bool {
  is_more = before.is_more(event)
  reopens = before.is_reopened_by(event)
  @length == (if is_more { before.rows.size + @request.page_size } else { before.length })
    and @is_extended == (before.is_extended or is_more)
    and @is_reopened == (before.is_reopened or reopens)
    and (not is_more or (step.publish is not none and @board.seen == before.rows.size))
    and (not (reopens and @now < @ends_at) or not (@is_over or step.ask.is_empty()))
}

// A search goes on with a timer and an open question, and no further than its time limit or a stop.
// It ends with a final page and no open question, and then asks nobody unless it's reopened.
spec fn Search.ends_cleanly(
  self,
  before: Search,
  elapsed: Duration,
  event: Event,
  step: Step,
) -> Bool {
  stays_over = before.is_over and not before.is_reopened_by(event)
  must_be_over = stays_over or @is_stopped or elapsed >= @ends_at
  is_announced = if step.publish is some(page) {
    page.is_final == @is_over
  } else {
    @is_over == before.is_over
  }

  is_announced
    and (not must_be_over or (@is_over and step.ask.is_empty()))
    and if @is_over {
      step.wake_at is none and every seat in @roster.seats { seat.stage() is not :waiting }
    } else {
      step.wake_at is some(at)
        and at <= @ends_at
        and @now < @ends_at
        and @roster.seats.any(seat => seat.stage() is :waiting)
    }
}

// Only open questions are canceled, and only as a search ends. No fee is thrown away on one that's
// canceled in the step that asks it. Nor is one canceled before more offers have come in, unless
// that's by a stop or the time limit.
spec fn Search.cancels_with_cause(self, before: Search, event: Event, step: Step) -> Bool {
  earlier = if brings_offers(event, before.roster) { [] } else { before.asked_since_offers }
  is_ending = @is_over and not before.is_over
  is_cut_short = @is_stopped or @now >= @ends_at
  @asked_since_offers == earlier + step.ask
    and (step.cancel.is_empty() or (is_ending and step.ask.is_empty()))
    and (is_cut_short or every supplier in step.cancel { not @asked_since_offers.has(supplier) })
    and were_open(step.cancel, before.roster, event)
}

// A search gives one lesson, as it first ends, unless it has asked nobody or is stopped before its
// deadline.
spec fn Search.teaches_once(self, before: Search, step: Step) -> Bool {
  (step.lesson is not none)
    == (@is_over
      and not before.is_over
      and not @is_reopened
      and @roster.spent.queries > 0
      and (not @is_stopped or @now >= @request.deadline))
}
