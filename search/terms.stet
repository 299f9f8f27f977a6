// The smaller terms that a search's claims are made of. None of this is built.

part of search

// Whether a search is for this request, and has asked nobody and published nothing yet.
pub spec fn Search.is_new(self, request: Request, usual_count: Size) -> Bool {
  @request == request
    and @usual_count == usual_count
    and @roster.spent == Budget { queries: 0, fees: 0 }
    and @asked_since_offers.is_empty()
    and @now == 0s
    and @ends_at == request.time_limit
    and @length == request.page_size
    and not (@is_extended or @is_stopped or @is_reopened)
    and @version == 0
    and @refreshed_version == 0
    and @rows.is_empty()
    and @catalog.quotes.is_empty()
    and @roster.seats.all(seat => seat.standing is :unasked)
}

pub spec fn Search.suppliers(self) -> [Supplier] { @roster.suppliers() }
pub spec fn Search.retry_window(self) -> Duration { @settings.retry_window }
pub spec fn Search.strangers(self) -> [Supplier] { strangers_of(@forecasts) }

spec fn Search.probe(self) -> Supplier? { probe_of(@forecasts) }

spec fn Search.is_short(self) -> Bool { @is_extended and @catalog.quotes.size < @length }

spec fn Search.lacks_rows(self, page: Page) -> Bool {
  page.rows.is_empty() or is_thin(page, @usual_count) or @is_short()
}

spec fn Search.has_anyone_to_ask(self) -> Bool {
  not @is_stopped and not @roster.is_exhausted(@request.budget)
}

// Before the first page, a more or a refresh is only a tick.
spec fn Search.is_more(self, event: Event) -> Bool { event is :more and @version > 0 }
spec fn Search.is_refresh(self, event: Event) -> Bool { event is :refresh and @version > 0 }

spec fn Search.is_left_short_by(self, event: Event) -> Bool {
  @is_more(event) and @catalog.quotes.size < @rows.size + @request.page_size
}

spec fn Search.is_reopened_by(self, event: Event) -> Bool {
  @is_left_short_by(event) and @is_over and @has_anyone_to_ask()
}

// Where a supplier stands after a report, going only by what the frontend said and was told.
spec fn next_stage(before: Stage, supplier: Supplier, event: Event, step: Step) -> Stage {
  if step.ask.has(supplier) { return :waiting }
  if step.cancel.has(supplier) { :canceled } else { stage_after_reply(before, supplier, event) }
}

spec fn stage_after_reply(before: Stage, supplier: Supplier, event: Event) -> Stage {
  match event {
    :answered(answer) if before is :waiting and answer.supplier == supplier.name => :answered
    :failed(name) if before is :waiting and name == supplier.name => :failed
    else => before
  }
}

// Whether each of these suppliers had a question open before a report, and still has after it.
spec fn were_open(suppliers: [Supplier], before: Roster, event: Event) -> Bool {
  every supplier in suppliers {
    any seat in before.seats {
      seat.supplier == supplier and stage_after_reply(seat.stage(), supplier, event) is :waiting
    }
  }
}

// Whether a report is that a supplier's first question has failed, within the window.
spec fn is_dropped(seat: Seat, event: Event, now: Duration, window: Duration) -> Bool {
  event is :failed(name)
    and name == seat.supplier.name
    and seat.questions() == 1
    and seat.standing is :waiting(since)
    and now - since < window
}

// Whether a seat has one more question exactly if it was asked, and times an open one from then.
spec fn keeps_count(before: Seat, after: Seat, is_asked: Bool, now: Duration) -> Bool {
  if is_asked {
    return after.questions() == before.questions() + 1 and after.standing == :waiting(now)
  }

  after.questions() == before.questions()
    and (after.stage() is not :waiting or after.standing == before.standing)
}

spec fn brings_offers(event: Event, before: Roster) -> Bool {
  event is :answered(answer)
    and before.is_waiting_for(answer.supplier)
    and not answer.offers.is_empty()
}

// Whether the catalog has gained all the offers of an answer to an open question, and nothing else.
spec fn Search.has_recorded(self, before: Search, event: Event) -> Bool {
  if event is :answered(answer) and before.roster.is_waiting_for(answer.supplier) {
    @catalog.has_added(before.catalog, answer.supplier, answer.offers)
  } else {
    identical(@catalog, before.catalog)
  }
}

// Whether each row has the best price, with the supplier and the reference that came with it.
spec fn has_latest_prices(rows: [Row], catalog: Catalog) -> Bool {
  every row in rows {
    catalog.quotes.get(row.legs)
      == Quote { price: row.price, supplier: row.supplier, reference: row.reference }
  }
}

// Whether a page names just those who were asked and haven't answered, and is marked if there are
// any. An empty page is marked unless all the suppliers have answered.
spec fn is_marked_by(page: Page, roster: Roster) -> Bool {
  missing = roster.seats.filter(seat => seat.stage() is not :unasked | :answered)
  page.missing == missing.map(seat => seat.supplier.name)
    and page.is_incomplete == any seat in roster.seats {
      seat.standing is not :ended(:answered, _)
        and (seat.standing is not :unasked or page.rows.is_empty())
    }
}

// Whether all of the earlier rows stay, in the same order, and nothing has come above or between
// those that have been seen.
spec fn only_adds_to(board: Board, before: Board) -> Bool {
  board.order.filter(id => before.order.has(id)) == before.order
    and before.seen <= board.seen <= before.order.size
    and board.order[..board.seen] == before.order[..board.seen]
}

// Whether, even without the fees of the strangers that were turned to, the budget couldn't pay for
// anyone else who is still unasked.
spec fn Search.had_no_choice(self, turned: [Supplier]) -> Bool {
  fees_left = @roster.budget.fees - @roster.spent.fees + turned.sum(each => each.fee)
  turned.is_empty() or every at, seat in @roster.seats {
    @forecasts[at].footing is :stranger
      or seat.standing is not :unasked
      or seat.supplier.fee > fees_left
  }
}

// Whether all that has changed in a roster is that these suppliers were asked, once each.
spec fn has_asked(asked: [Supplier], before: Roster, after: Roster, now: Duration) -> Bool {
  after.suppliers() == before.suppliers()
    and after.spent.queries == before.spent.queries + asked.size
    and after.spent.fees == before.spent.fees + asked.sum(supplier => supplier.fee)
    and asked.all_distinct(supplier => supplier.name)
    and every supplier in asked {
      any seat in before.seats { seat.supplier == supplier }
    }
    and every at, seat in before.seats {
      after.seats[at].stage() == if asked.has(seat.supplier) { :waiting } else { seat.stage() }
        and keeps_count(seat, after.seats[at], asked.has(seat.supplier), now)
    }
}

// The same, where each was asked for the first time.
spec fn is_wave(wave: [Supplier], before: Roster, after: Roster, now: Duration) -> Bool {
  has_asked(wave, before, after, now) and every supplier in wave {
    any seat in before.seats { seat.supplier == supplier and seat.standing is :unasked }
  }
}

// Whether a report that has been recorded was of a first question's failure, within the window.
spec fn has_just_dropped(seat: Seat, event: Event, window: Duration) -> Bool {
  event is :failed(name)
    and name == seat.supplier.name
    and seat.questions() == 1
    and seat.standing is :ended(:failed, took)
    and took < window
}
