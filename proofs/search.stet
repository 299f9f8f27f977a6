// Proves that a search keeps the rules in rules.stet, from its start and whatever is reported to
// it. A `Watched` makes the same calls that a frontend does, and keeps a transcript of them.

part of search

import /fanout { Planner }
import /rules { Transcript, has_no_repeats, ids, is_last_word }
import /trips { Leg, one_spelling }

// The claims tie each of the search's own accounts to the transcript.
pub type Watched { search: Search, transcript: ProofOnly<Transcript> }
  claim @search.request == @transcript.request and @search.usual_count == @transcript.usual_count
  claim @search.retry_window() == @transcript.retry_window
  claim @search.strangers() == @transcript.strangers and @search.probe() == @transcript.probe
  claim @search.is_over == @transcript.has_ended()
  claim @search.is_over or @search.is_reopened or @transcript.canceled.is_empty()
  claim @search.asked_since_offers == @transcript.asked_since_offers
  claim @search.now == @transcript.now and @search.ends_at == @transcript.ends_at()
  claim @search.is_stopped == @transcript.is_stopped
  claim @search.is_over or (@search.now < @search.ends_at and not @search.is_stopped)
  claim @search.is_extended == (@transcript.length is not none)
  claim @search.length == (@transcript.length else @transcript.request.page_size)
  claim if @search.is_over { has_latest_prices(@search.rows, @search.catalog) }
  claim if @transcript.pages.last() is some(page) and is_last_word(page) {
    @search.rows.size == @search.catalog.quotes.size and not @search.has_anyone_to_ask()
  }

  claim roster_agrees(@search.roster, @transcript)
  claim every seat in @search.roster.seats { times_agree(seat, @transcript) }
  claim pages_agree(@search, @transcript)
  claim catalog_agrees(@search.catalog, @transcript)

pub fn Watched.start(planner: Planner, request: Request) -> Watched {
  claim result.transcript == blank_transcript(planner, request, result.search)
  claim every supplier: Supplier {
    result.transcript.strangers.has(supplier) == planner.is_stranger(request, supplier)
  }

  search = planner.start(request)
  Watched { search, transcript: proof_only(blank_transcript(planner, request, search)) }
}

// A frontend isn't told who the probe is, so the rules only ask that it's the same one throughout.
spec fn blank_transcript(planner: Planner, request: Request, search: Search) -> Transcript {
  Transcript {
    suppliers: planner.suppliers(),
    retry_window: planner.retry_window(),
    request,
    usual_count: planner.usual_count(request),
    strangers: search.strangers(),
    probe: search.probe(),
  }
}

// No search calls this. Its claims are the rules, and it only exists to have them proved.
pub fn Watched.report(edit self, elapsed: Duration, event: Event) -> Step fails BadReport {
  claim if (old @transcript).allows(event) { succeeds }
  claim @transcript
    == if succeeds { (old @transcript).after(elapsed, event, result) } else { old @transcript }

  claim @transcript.keeps_budget() and @transcript.keeps_reserve()
  claim @transcript.pesters_nobody()
  claim if succeeds { (old @transcript).retries_truly(elapsed, event, result) }
  claim if succeeds { @transcript.keeps_strangers_last(event, result) }
  claim if succeeds { @transcript.invents_no_answer(result) }
  claim if succeeds and @transcript.is_stopped { result.ask.is_empty() }
  claim if succeeds and not @transcript.is_cut_short(elapsed, event) {
    @transcript.has_no_hasty_cancel(result)
  }

  claim if succeeds { @transcript.keeps_deadline(elapsed, result) }
  claim if succeeds and result.publish is some(page) {
    @transcript.is_marked_truly(page) and @transcript.names_the_missing(page)
  }

  claim if succeeds and result.publish is some(page) and event is not :refresh {
    (old @transcript).keeps_order(page)
  }

  claim if succeeds and result.publish is some(page) {
    has_no_repeats(page)
      and @transcript.has_lowest_prices(page)
      and @transcript.hides_no_bargain(page)
  }

  claim if succeeds
      and result.publish is some(page)
      and page.is_final
      and not ((old @transcript).has_ended() or @transcript.is_cut_short(elapsed, event)) {
    @transcript.may_end_with(result, page)
  }

  claim if (old @transcript).is_more(event) {
    succeeds and result.publish is some(page) and (old @transcript).only_adds_below(page)
  }

  claim if succeeds and result.publish is some(page) { @transcript.offers_more_truly(page) }
  claim if succeeds { (old @transcript).keeps_last_word(event, result) }

  step = @search.report(elapsed, event)
  @transcript = proof_only(@transcript.after(elapsed, event, step))

  // Each seat still agrees with the transcript, whether it was asked, asked again or left alone.
  prove every at, _ in old @search.roster.seats {
    seat_agrees(@search.roster.seats[at], @transcript)
      and times_agree(@search.roster.seats[at], @transcript)
  } by {
    seat_follows(
      old @search.roster,
      at,
      @search.roster.seats[at],
      old @transcript,
      elapsed,
      event,
      step,
    )
  }

  prove roster_agrees(@search.roster, @transcript)
  prove every seat in old @search.roster.seats {
    is_dropped(seat, event, @search.now, @search.retry_window())
      == (old @transcript).is_drop(seat.supplier.name, @search.now, event)
  } by {
    drop_agrees(seat, old @transcript, event, @search.now)
  }

  prove (old @transcript).retries_truly(elapsed, event, step)
  proof strangers_agree(@search, @transcript, event, step)
  prove catalog_agrees(@search.catalog, @transcript)
  proof if step.publish is some(page) {
    page_agrees(@search.roster, @transcript, page)
    prices_agree(@search.catalog, @transcript, page)
    cheapest_are_shown(@search, @search.catalog.cheapest(@search.length))
    bargains_agree(@search.catalog, @transcript, page)
    rows_fit(@search)
    all_shown_agrees(@search, @transcript, page)
  }

  step
}

spec fn roster_agrees(roster: Roster, transcript: Transcript) -> Bool {
  roster.spent.queries == transcript.asked.size
    and roster.spent.fees == transcript.asked.sum(supplier => supplier.fee)
    and every supplier in transcript.suppliers {
      any seat in roster.seats { seat.supplier == supplier }
    }
    and every supplier in transcript.asked {
      any seat in roster.seats { seat.supplier == supplier }
    }
    and every seat in roster.seats {
      transcript.suppliers.has(seat.supplier) and seat_agrees(seat, transcript)
    }
}

spec fn seat_agrees(seat: Seat, transcript: Transcript) -> Bool {
  name = seat.supplier.name
  transcript.was_asked(name) == (seat.stage() is not :unasked)
    and transcript.has_answered(name) == (seat.stage() is :answered)
    and transcript.times_asked(name) == seat.questions()
    and transcript.times_failed(name)
      == seat.questions() - if seat.stage() is :unasked | :failed { 0 } else { 1 }
    and transcript.was_canceled(name) == (seat.stage() is :canceled)
}

// An open first question is timed from when the frontend was told to ask it.
spec fn times_agree(seat: Seat, transcript: Transcript) -> Bool {
  name = seat.supplier.name
  match seat.standing {
    :unasked => every each in transcript.questions { each.supplier != name }
    :waiting(since) if seat.questions() == 1 => any each in transcript.questions {
      each.supplier == name
    }
      and every each in transcript.questions {
        if each.supplier == name { each.asked_at == since }
      }
    else => true
  }
}

// The transcript's pages are just those whose views still count, and the latest is the board's.
spec fn pages_agree(search: Search, transcript: Transcript) -> Bool {
  pages = transcript.pages
  board = search.board
  (search.version == 0) == pages.is_empty()
    and search.rows == (if pages.last() is some(page) { page.rows } else { [] })
    and if pages.first() is some(page) {
      page.version <= max(search.refreshed_version, 1)
    } else {
      search.refreshed_version == 0
    }
    and every page in pages {
      search.refreshed_version <= page.version <= search.version
        and every id in ids(page) { board.order.has(id) }
    }
    and every id in transcript.seen { board.order[..board.seen].has(id) }
}

// Every offer has been recorded, and every quote comes from one.
spec fn catalog_agrees(catalog: Catalog, transcript: Transcript) -> Bool {
  every answer in transcript.answers {
    every offer in answer.offers { catalog.covers(offer) }
  }
    and every legs, quote in catalog.quotes {
      transcript.was_offered(legs, quote.price, quote.supplier, quote.reference)
    }
}

proof fn drop_agrees(seat: Seat, transcript: Transcript, event: Event, now: Duration) {
  require seat_agrees(seat, transcript), times_agree(seat, transcript)
  claim is_dropped(seat, event, now, transcript.retry_window)
    == transcript.is_drop(seat.supplier.name, now, event)
}

proof fn counts_once(suppliers: [Supplier], supplier: Supplier) {
  require suppliers.all_distinct(each => each.name)
  require every each in suppliers {
    if each.name == supplier.name { each == supplier }
  }

  claim suppliers.count(each => each.name == supplier.name) == Int(suppliers.has(supplier))
}

// `next` is what a report has made of the seat at `at`, and is required to be as that claims.
proof fn seat_follows(
  roster: Roster,
  at: Size,
  next: Seat,
  transcript: Transcript,
  elapsed: Duration,
  event: Event,
  step: Step,
) {
  require at < roster.seats.size

  spec seat = roster.seats[at]
  spec now = max(transcript.now, elapsed)
  spec later = transcript.after(elapsed, event, step)

  require seat_agrees(seat, transcript), times_agree(seat, transcript)
  require next.supplier == seat.supplier
  require next.stage() == next_stage(seat.stage(), seat.supplier, event, step)
  require keeps_count(seat, next, step.ask.has(seat.supplier), now)
  require step.ask.all_distinct(each => each.name)
  require every supplier in step.ask {
    any each in roster.seats { each.supplier == supplier }
  }

  require every supplier in step.cancel {
    any each in roster.seats {
      each.supplier == supplier and stage_after_reply(each.stage(), supplier, event) is :waiting
    }
  }

  require step.ask.is_empty() or step.cancel.is_empty()
  require if step.ask.has(seat.supplier) {
    seat.standing is :unasked or is_dropped(seat, event, now, transcript.retry_window)
  }

  claim seat_agrees(next, later)
  claim times_agree(next, later)

  counts_once(step.ask, seat.supplier)
}

proof fn page_agrees(roster: Roster, transcript: Transcript, page: Page) {
  require roster_agrees(roster, transcript)
  require is_marked_by(page, roster)
  claim transcript.is_marked_truly(page)
  claim transcript.names_the_missing(page)
}

proof fn strangers_agree(search: Search, transcript: Transcript, event: Event, step: Step) {
  require roster_agrees(search.roster, transcript)
  require search.strangers() == transcript.strangers and search.probe() == transcript.probe
  require search.roster.budget.fees == transcript.request.budget.fees - transcript.held_back().fees
  require search.keeps_strangers_last(event, step)
  claim transcript.keeps_strangers_last(event, step)
}

proof fn prices_agree(catalog: Catalog, transcript: Transcript, page: Page) {
  require catalog_agrees(catalog, transcript)
  require has_latest_prices(page.rows, catalog)
  claim transcript.has_lowest_prices(page)
}

// Whether the rows have an itinerary, or else `count` others that cost no more.
spec fn has_or_beats(rows: [Row], legs: [Leg], price: Int, count: Int) -> Bool {
  rows.any(row => row.legs == legs) or rows.count(row => row.price <= price) >= count
}

// `best` is what `Catalog.cheapest` returns, and is required to be as that claims.
proof fn cheapest_are_shown(search: Search, best: [RowId]) {
  spec quotes = search.catalog.quotes

  require best.all_distinct(id => id),
    every id in best { search.board.order.has(id) and id < quotes.size }
  require every row in search.rows { quotes.get(row.legs)?.price == row.price }
  require every other in 0..quotes.size {
    best.has(other)
      or (best.size == search.length
        and every id in best { quotes.value_at(id).price <= quotes.value_at(other).price })
  }

  claim every legs, quote in quotes { has_or_beats(search.rows, legs, quote.price, search.length) }

  prove every id in 0..quotes.size {
    has_or_beats(search.rows, quotes.key_at(id), quotes.value_at(id).price, search.length)
  } by {
    if not best.has(id) { enough_rows(search.rows, best, quotes.value_at(id).price) }
  }
}

proof fn enough_rows(rows: [Row], best: [RowId], price: Int) {
  require best.all_distinct(id => id)
  require every id in best {
    any row in rows { row.id == id and row.price <= price }
  }

  claim rows.count(row => row.price <= price) >= best.size

  pigeonhole(best, id => id, rows.filter(row => row.price <= price).map(row => row.id))
}

proof fn bargains_agree(catalog: Catalog, transcript: Transcript, page: Page) {
  require catalog_agrees(catalog, transcript)
  require every legs, quote in catalog.quotes {
    has_or_beats(page.rows, legs, quote.price, transcript.length else transcript.request.page_size)
  }

  claim transcript.hides_no_bargain(page)
}

// The board has every itinerary exactly when it has as many rows as there are itineraries.
proof fn rows_fit(search: Search) {
  spec order = search.board.order
  spec found = search.catalog.quotes.size

  claim order.size <= found
  claim (order.size == found) == every id in 0..found { order.has(id) }

  pigeonhole_in_range(order, id => id, 0, found)
  if every id in 0..found { order.has(id) } {
    pigeonhole(range_list(0, found), id => id, order.map(id => Int(id)))
  }
}

proof fn all_shown_agrees(search: Search, transcript: Transcript, page: Page) {
  spec quotes = search.catalog.quotes

  require catalog_agrees(search.catalog, transcript) and page.rows == search.rows

  claim transcript.shows_every_offer(page) == (page.rows.size == quotes.size)

  rows_fit(search)
  prove (page.rows.size == quotes.size)
    == every legs, _ in quotes { page.rows.any(row => row.legs == legs) }
}

proof fn wave_grows(
  wave: [Supplier],
  next: Supplier,
  first: Roster,
  earlier: Roster,
  later: Roster,
  now: Duration,
) {
  require is_wave(wave, first, earlier, now), is_wave([next], earlier, later, now)
  claim is_wave(wave + [next], first, later, now)

  prove not wave.has(next)
}

proof fn one_more_turn(wave: [Supplier], forecasts: [Forecast], at: Size) {
  require at < forecasts.size and has_one_probe_at_most(forecasts)
  require forecasts.all_distinct(each => each.supplier.name)

  spec next = forecasts[at]
  spec before = strangers_in(wave, strangers_of(forecasts), probe_of(forecasts))

  claim strangers_in(wave + [next.supplier], strangers_of(forecasts), probe_of(forecasts))
    == if next.footing is :stranger and not next.is_probe {
      before + [next.supplier]
    } else {
      before
    }
}

// Leaving a second question out can only leave fewer strangers, and less in fees.
proof fn fewer_turns(asked: [Supplier], event: Event, strangers: [Supplier], probe: Supplier?) {
  spec some_of = turned_to(asked, event, strangers, probe)
  spec all_of = strangers_in(asked, strangers, probe)

  claim some_of.size <= all_of.size
    and some_of.sum(each => each.fee) <= all_of.sum(each => each.fee)
}
