// One search, from its first question to its last page. It has no clock and no connections: the
// frontend reports each event, and carries out the step that comes back.

part proofs/search

import ./board { Board }
import ./catalog { Catalog, Length, Quote, Row, RowId }
import ./forecast {
  Forecast, Gains, gains, has_backup, has_one_probe_at_most, is_down_to_strangers, is_enough_coming,
  probe_of, strangers_of,
}
import ./lesson { Lesson, showing, showings }
import ./messages { BadReport, Event, Page, Request, Step, first_page_due }
import ./roster { Budget, Outcome, Roster, Seat, Stage, Supplier }
import ./rules { is_thin, turned_to }
import ./settings { Settings }
import ./trips { standard_code }

pub type Search {
  request: Request,
  settings: Settings,

  // How many rows the route usually fills, or 0 if nothing is known of it.
  usual_count: Size,

  // How many of the cheapest itineraries to show. It's the page size until a more.
  length: Length,

  // Whether a more has followed a page.
  is_extended: Bool = false,

  // These are in the order to ask them, as are the roster's seats.
  forecasts: List<Forecast>,
  roster: Roster,

  // The suppliers that have made an offer, and how many each made.
  contributors: Map<Text, Size> = Map(),

  // Those that were asked after the latest offers came in. They're still worth their fees.
  asked_since_offers: List<Supplier> = [],

  catalog: Catalog,
  board: Board,
  now: Duration = 0s,
  is_over: Bool = false,
  is_stopped: Bool = false,

  // Whether it has ever been reopened, in which case it's too late for a lesson.
  is_reopened: Bool = false,

  // When the time limit is reached.
  ends_at: Duration,
  next_wave_at: Duration = 0s,

  // The latest page's version, which is 0 before the first, and its rows.
  version: Size = 0,
  rows: List<Row> = [],

  // The version that the latest refresh published. Views of earlier ones no longer count.
  refreshed_version: Size = 0,
  next_update_at: Duration = 0s,

  // Whether an answer has arrived that the page hasn't been checked against.
  has_news: Bool = false,
}
  // There's a forecast for each seat, in the same order.
  claim @forecasts.map(forecast => forecast.supplier) == @roster.suppliers()
  claim has_one_probe_at_most(@forecasts)

  // **Budget.** The roster's own claim keeps what's spent within this.
  claim @roster.budget == if @is_extended { @request.budget } else { @request.opening_budget() }

  // There's something to show exactly when a supplier has made an offer.
  claim @contributors.is_empty() == @catalog.quotes.is_empty()

  // A full page is never thin.
  claim @usual_count <= @request.page_size <= @length

  // **Deadline.** A search can't end without a page.
  claim if @is_over { @version > 0 }

  // Nor can it end with a question open, so a reopened one starts afresh.
  claim if @is_over { not @roster.is_waiting() }

  // **Order.** The rows are the board's, and each is the itinerary that its id names.
  claim @rows.map(row => row.id) == @board.order
  claim every row in @rows {
    row.id < @catalog.quotes.size and row.legs == @catalog.quotes.key_at(row.id)
  }

// Whether a search is for this request, and has asked nobody and published nothing yet.
pub spec fn Search.is_new(self, request: Request, usual_count: Size) -> Bool {
  @request == request
    and @usual_count == usual_count
    and @roster.spent == Budget { queries: 0, fees: 0 }
    and @asked_since_offers.is_empty()
    and @now == 0s
    and @ends_at == request.time_limit
    and @length == request.page_size
    and not (@is_extended or @is_stopped or @is_reopened)
    and @version == 0
    and @refreshed_version == 0
    and @rows.is_empty()
    and @catalog.quotes.is_empty()
    and @roster.seats.all(seat => seat.standing is :unasked)
}

pub spec fn Search.suppliers(self) -> [Supplier] { @roster.suppliers() }
pub spec fn Search.retry_window(self) -> Duration { @settings.retry_window }
pub spec fn Search.strangers(self) -> [Supplier] { strangers_of(@forecasts) }

spec fn Search.probe(self) -> Supplier? { probe_of(@forecasts) }

spec fn Search.is_short(self) -> Bool { @is_extended and @catalog.quotes.size < @length }

spec fn Search.has_anyone_to_ask(self) -> Bool {
  not @is_stopped and not @roster.is_exhausted(@request.budget)
}

pub fn Search.new(
  request: Request,
  settings: Settings,
  take forecasts: List<Forecast>,
  usual_count: Size = 0,
) -> Search {
  proved require forecasts.all_distinct(forecast => forecast.supplier.name)
  proved require usual_count <= request.page_size and has_one_probe_at_most(forecasts)
  claim result.strangers() == strangers_of(forecasts)
  claim result.is_new(request, usual_count) and result.retry_window() == settings.retry_window
  claim result.suppliers() == forecasts.map(forecast => forecast.supplier)

  roster = Roster.new(forecasts.map(forecast => forecast.supplier), request.opening_budget())
  Search {
    request,
    settings,
    usual_count,
    length: request.page_size,
    forecasts,
    roster,
    catalog: Catalog.new(),
    board: Board.new(),
    ends_at: request.time_limit,
  }
}

// Where a supplier stands after a report, going only by what the frontend said and was told.
spec fn next_stage(before: Stage, supplier: Supplier, event: Event, step: Step) -> Stage {
  if step.ask.has(supplier) { return :waiting }
  if step.cancel.has(supplier) { :canceled } else { stage_after_reply(before, supplier, event) }
}

spec fn stage_after_reply(before: Stage, supplier: Supplier, event: Event) -> Stage {
  match event {
    :answered(answer) if before is :waiting and answer.supplier == supplier.name => :answered
    :failed(name) if before is :waiting and name == supplier.name => :failed
    else => before
  }
}

// Whether a report is that a supplier's first question has failed, within the window.
spec fn is_dropped(seat: Seat, event: Event, now: Duration, window: Duration) -> Bool {
  event is :failed(name)
    and name == seat.supplier.name
    and seat.questions() == 1
    and seat.standing is :waiting(since)
    and now - since < window
}

// Whether a seat has one more question exactly if it was asked, and times an open one from then.
spec fn keeps_count(before: Seat, after: Seat, is_asked: Bool, now: Duration) -> Bool {
  if is_asked {
    return after.questions() == before.questions() + 1 and after.standing == :waiting(now)
  }

  after.questions() == before.questions()
    and (after.stage() is not :waiting or after.standing == before.standing)
}

spec fn brings_offers(event: Event, before: Roster) -> Bool {
  event is :answered(answer)
    and before.is_waiting_for(answer.supplier)
    and not answer.offers.is_empty()
}

// Whether, even without the fees of the strangers that were turned to, the budget couldn't pay for
// anyone else who is still unasked.
spec fn Search.had_no_choice(self, asked: [Supplier], event: Event) -> Bool {
  turned = turned_to(asked, event, @strangers(), @probe())
  fees_left = @roster.budget.fees - @roster.spent.fees + turned.sum(each => each.fee)
  turned.is_empty() or every at, seat in @roster.seats {
    @forecasts[at].is_stranger or seat.standing is not :unasked or seat.supplier.fee > fees_left
  }
}

// Reports an event that happened `elapsed` after the search started. Begin with a tick. A time
// that's before an earlier report's counts as that one, since goroutines can overtake each other.
export fn Search.report(edit self, elapsed: Duration, event: Event) -> Step fails BadReport {
  // A panic would cost the traveler their page. These three checks are left to run time: that a
  // share is from 0 to 1, that a code's standard spelling isn't blank, and that a version fits in a
  // Size.
  claim never panics except [showing, standard_code, next_version]

  claim if fails { identical(self, old self) }
  claim if event is :tick | :refresh | :stop | :more { succeeds }

  // A reply is accepted exactly when its question is open or was canceled.
  claim if event is :answered(answer) { succeeds == (old @roster).may_reply(answer.supplier) }
  claim if event is :failed(name) { succeeds == (old @roster).may_reply(name) }

  // A view is only refused if its page is yet to come, or is current and doesn't have the row.
  claim if event is :viewed(view) {
    succeeds
      == (view.version < old @refreshed_version
        or (view.version <= old @version and (old @board.order).has(view.row)))
  }

  // The budget, the deadline and the suppliers are always the ones that the search started with.
  claim @request == old @request and @suppliers() == (old self).suppliers()
  claim @usual_count == old @usual_count and @retry_window() == (old self).retry_window()

  // **More.** One that follows a page publishes at once, with that page's rows at the top. Only
  // such a more changes the length, opens the reserve or, if the search is short, restarts its time
  // limit.
  spec is_more = event is :more and old @version > 0
  spec leaves_short = is_more and old @catalog.quotes.size < old @rows.size + old @request.page_size
  claim if is_more {
    succeeds and result.publish is not none and @board.seen == old @rows.size
  }

  claim @length == if is_more { old @rows.size + @request.page_size } else { old @length }
  claim @is_extended == (old @is_extended or is_more)
  claim @ends_at == if leaves_short { @now + @request.time_limit } else { old @ends_at }
  claim @is_stopped == (old @is_stopped or event is :stop)

  // It reopens a short search that hasn't been stopped and can pay for someone, who is then asked.
  spec reopens = leaves_short and old @is_over and (old self).has_anyone_to_ask()
  claim @is_reopened == (old @is_reopened or reopens)
  claim if succeeds and reopens and @now < @ends_at { not @is_over and not result.ask.is_empty() }
  claim if succeeds and result.publish is some(page) {
    page.has_more == (page.rows.size < @catalog.quotes.size or @has_anyone_to_ask())
  }

  // **Budget.** Every question that goes out is paid for.
  claim if succeeds {
    @roster.spent.queries == old @roster.spent.queries + result.ask.size
      and @roster.spent.fees == old @roster.spent.fees + result.ask.sum(supplier => supplier.fee)
  }

  claim @roster.spent.queries <= @request.budget.queries
  claim @roster.spent.fees <= @request.budget.fees

  // No fee is thrown away on a question that's canceled in the same step, or before more offers
  // have come in, unless that's by a stop or the time limit.
  claim if succeeds { result.ask.is_empty() or result.cancel.is_empty() }
  claim if succeeds {
    @asked_since_offers
      == (if brings_offers(event, old @roster) { [] } else { old @asked_since_offers }) + result.ask
  }

  claim if succeeds and not @is_stopped and @now < @ends_at {
    every supplier in result.cancel { not @asked_since_offers.has(supplier) }
  }

  // **Deadline.** Until the first page is out, the timer is set for the deadline or earlier, and a
  // report at that point publishes it.
  claim if succeeds {
    @version == old @version + if result.publish is none { 0 } else { 1 }
  }

  claim if succeeds and @version == 0 { result.wake_at is some(at) and at <= @request.deadline }
  claim if succeeds and elapsed >= @request.deadline { @version > 0 }

  // A search ends by its time limit or a stop, with a final page, and from then on it asks nobody
  // unless it's reopened.
  claim if succeeds { (result.wake_at is none) == @is_over }
  claim if succeeds {
    @now == max(old @now, elapsed) and (@is_over or @now < @ends_at)
  }

  claim if succeeds and result.wake_at is some(at) { at <= @ends_at }
  claim if succeeds and ((old @is_over and not reopens) or @is_stopped or elapsed >= @ends_at) {
    @is_over and result.ask.is_empty()
  }

  claim if succeeds {
    if result.publish is some(page) { page.is_final == @is_over } else { @is_over == old @is_over }
  }

  // It leaves no question open, and only cancels those that are, as it ends.
  claim if succeeds and (old @is_over or not @is_over) { result.cancel.is_empty() }
  claim if succeeds and @is_over and not old @is_over {
    every seat in @roster.seats { seat.stage() is not :waiting }
  }

  claim if succeeds {
    every supplier in result.cancel {
      any seat in old @roster.seats {
        seat.supplier == supplier and stage_after_reply(seat.stage(), supplier, event) is :waiting
      }
    }
  }

  // A search only goes on while a question is open. It doesn't give up on an empty, thin or short
  // page until it has heard from everyone that it can afford.
  claim if succeeds and not @is_over { @roster.seats.any(seat => seat.stage() is :waiting) }
  claim if succeeds
      and result.publish is some(page)
      and page.is_final
      and (page.rows.is_empty() or is_thin(page, @usual_count) or @is_short())
      and not (old @is_over or @is_stopped or @now >= @ends_at) {
    result.cancel.is_empty() and @roster.is_exhausted(@roster.budget)
  }

  // Nor does a thin page go out early.
  claim if succeeds
      and old @version == 0
      and result.publish is some(page)
      and is_thin(page, @usual_count) {
    page.is_final or @now >= @request.deadline - @settings.timer_margin
  }

  // A search gives one lesson, as it first ends, unless it has asked nobody or is stopped before
  // its deadline.
  claim if succeeds {
    (result.lesson is not none)
      == (@is_over
        and not old @is_over
        and not @is_reopened
        and @roster.spent.queries > 0
        and (not @is_stopped or @now >= @request.deadline))
  }

  // The lesson is of this route, and only has an answer if there was one.
  claim if succeeds and result.lesson is some(taught) {
    taught.origin == @request.origin and taught.destination == @request.destination
  }

  claim if succeeds and result.lesson is some(taught) {
    if taught.showings.any(showing => showing.timing.is_answer) {
      any seat in @roster.seats { seat.stage() is :answered }
    }
  }

  // **Incomplete.** Only a final page can be unmarked, and a more that asks again replaces it, so
  // no later question can make that untrue.
  claim if succeeds and result.publish is some(page) { page.is_final or page.is_incomplete }

  // A page with rows is complete exactly when everyone who was asked has answered, and an empty
  // one when all the suppliers have.
  claim if succeeds and result.publish is some(page) {
    page.is_incomplete == any seat in @roster.seats {
      seat.standing is not :ended(:answered, _)
        and (seat.standing is not :unasked or page.rows.is_empty())
    }
  }

  claim if succeeds and result.publish is some(page) {
    page.missing == @roster.seats
      .filter(seat => seat.stage() is not :unasked | :answered)
      .map(seat => seat.supplier.name)
  }

  // Those who count as asked or canceled are the ones that the steps have named, and those who
  // count as having replied are the ones that were reported.
  claim @roster.seats.size == old @roster.seats.size
  claim if succeeds {
    every at, seat in old @roster.seats {
      @roster.seats[at].stage() == next_stage(seat.stage(), seat.supplier, event, result)
    }
  }

  claim if succeeds {
    every at, seat in old @roster.seats {
      keeps_count(seat, @roster.seats[at], result.ask.has(seat.supplier), @now)
    }
  }

  // A step only asks the search's own suppliers, and names none of them twice.
  claim if succeeds {
    result.ask.all_distinct(supplier => supplier.name) and every supplier in result.ask {
      any seat in old @roster.seats { seat.supplier == supplier }
    }
  }

  // **Second try.** A supplier is asked again exactly when this report is that it has dropped its
  // first question, and there's time and budget left.
  claim if succeeds {
    every seat in old @roster.seats {
      if seat.standing is not :unasked {
        result.ask.has(seat.supplier)
          == (is_dropped(seat, event, @now, @retry_window())
            and not @is_stopped
            and @now < @ends_at
            and (old @roster).can_afford(seat.supplier))
      }
    }
  }

  // **Strangers.** Apart from the probe, they only get what nobody else could be paid with.
  claim identical(@forecasts, old @forecasts)
  claim if succeeds { @had_no_choice(result.ask, event) }

  // A supplier only counts as having answered once its answer is reported.
  claim every at, seat in @roster.seats {
    if seat.standing is :ended(:answered, _) {
      (old @roster.seats)[at].standing is :ended(:answered, _)
        or (event is :answered(answer) and answer.supplier == seat.supplier.name)
    }
  }

  // **Order.** `rows` is what the traveler has. Without a refresh, its rows all stay, in the same
  // order, and nothing comes above or between those that have been seen.
  claim if succeeds {
    @rows == if result.publish is some(page) { page.rows } else { old @rows }
  }

  claim if event is not :refresh {
    @board.order.filter(id => (old @board.order).has(id)) == old @board.order
  }

  claim if event is not :refresh {
    old @board.seen <= @board.seen <= old @rows.size
      and @board.order[..@board.seen] == (old @board.order)[..@board.seen]
  }

  // A view counts unless a refresh has replaced its page.
  claim @refreshed_version
    == if event is :refresh and old @version > 0 {
      old @version + 1
    } else {
      old @refreshed_version
    }

  claim if event is :refresh and old @version > 0 { succeeds and result.publish is not none }
  claim if succeeds and result.publish is some(page) { page.version == @version }
  claim if succeeds and event is :viewed(view) and view.version >= old @refreshed_version {
    @board.order[..@board.seen].has(view.row)
  }

  claim every row in old @rows { row.legs == @catalog.quotes.key_at(row.id) }

  // **Once.** No two rows have the same legs.
  claim @rows.all_distinct(row => row.legs)

  // **Price.** All the offers in an answer to an open question are recorded, and nothing else is.
  claim if succeeds
      and event is :answered(answer)
      and (old @roster).is_waiting_for(answer.supplier) {
    @catalog.has_added(old @catalog, answer.supplier, answer.offers)
  } else {
    identical(@catalog, old @catalog)
  }

  // No page goes out with a price that has since been bettered, and each row has the supplier and
  // the reference that came with its price.
  claim if succeeds and result.publish is some(page) {
    every row in page.rows {
      @catalog.quotes.get(row.legs)
        == Quote { price: row.price, supplier: row.supplier, reference: row.reference }
    }
  }

  // Every page has the cheapest itineraries. The first has just those, in order, as does a
  // refresh's.
  claim if succeeds and result.publish is not none {
    every id in @catalog.cheapest(@length) { @board.order.has(id) }
  }

  claim if succeeds
      and result.publish is not none
      and ((old @rows).is_empty() or (event is :refresh and old @version > 0)) {
    @board.order == @catalog.cheapest(@length)
  }

  now = max(@now, elapsed)
  @record(event, now)
  @now = now

  // Without these steps, the proofs of when a search is over and of what a more marks as seen need
  // the prover's longest search.
  prove @is_over == (old @is_over and not reopens)
  prove if is_more { @board.seen == old @rows.size }

  must_end = @is_stopped or now >= @ends_at
  ask = if @is_over or must_end { [] } else { @ask(event) }
  @asked_since_offers.extend(ask)

  prove every supplier in ask {
    @asked_since_offers.has(supplier)
      and any seat in @roster.seats { seat.supplier == supplier and seat.stage() is :waiting }
  }

  is_ending = not @is_over and (must_end or @is_done())
  prove ask.is_empty() or not is_ending
  cancel = if is_ending { @roster.cancel_all(now) } else { [] }
  publish = @next_page(is_ending, event)

  lesson = if is_ending and not @is_reopened { @lesson() } else { none }
  Step { ask, cancel, publish, wake_at: @wake_at(), lesson }
}

fn Search.record(edit self, event: Event, now: Duration) fails BadReport {
  claim @suppliers() == (old self).suppliers()
  claim if succeeds {
    every at, seat in old @roster.seats {
      @roster.seats[at].stage() == stage_after_reply(seat.stage(), seat.supplier, event)
        and keeps_count(seat, @roster.seats[at], false, now)
    }
  }

  claim if succeeds {
    every at, seat in old @roster.seats {
      has_just_dropped(@roster.seats[at], event, @retry_window())
        == is_dropped(seat, event, now, @retry_window())
    }
  }

  claim if succeeds
      and event is :answered(answer)
      and (old @roster).is_waiting_for(answer.supplier) {
    @catalog.has_added(old @catalog, answer.supplier, answer.offers)
  } else {
    identical(@catalog, old @catalog)
  }

  claim if succeeds {
    @asked_since_offers
      == if brings_offers(event, old @roster) { [] } else { old @asked_since_offers }
  }

  claim @board.order == old @board.order and @board.seen >= old @board.seen
  claim if succeeds and event is :viewed(view) and view.version >= old @refreshed_version {
    @board.order[..@board.seen].has(view.row)
  }

  match event {
    :answered(answer) => if end_question(edit @roster, answer.supplier, :answered, now) {
      @catalog.add_all(answer.supplier, answer.offers)
      @has_news = true
      if not answer.offers.is_empty() {
        @contributors[answer.supplier] = answer.offers.size
        @asked_since_offers.clear()
      }
    }
    :failed(supplier) => _ = end_question(edit @roster, supplier, :failed, now)
    :viewed(view) => {
      if view.version < @refreshed_version { return }
      if view.version > @version or not @board.mark_seen(view.row) { fail :not_published(view) }
    }
    :more => if @version > 0 { @extend(now) }
    :stop => @is_stopped = true
    :tick | :refresh => {}
  }
}

// Takes in a more that follows a page.
fn Search.extend(edit self, now: Duration) {
  @board.mark_all_seen()
  @length = @rows.size + @request.page_size
  @roster.raise_budget(@request.budget)
  @is_extended = true
  if @catalog.quotes.size >= @length { return }

  @ends_at = now + @request.time_limit
  if @is_over and @could_ask_further() { (@is_over, @is_reopened) = (false, true) }
}

// Whether there's anyone left to ask, if the reserve is counted.
fn Search.could_ask_further(self) -> Bool {
  not @is_stopped and @roster.can_pay_for_another(@request.budget)
}

// Returns false if the question was canceled. A reply can cross with that, so it's no mistake.
fn end_question(edit roster: Roster, name: Str, outcome: Outcome, now: Duration) -> Bool
    fails BadReport {
  at = roster.find(name) else fail :not_asked(name)
  match roster.seats[at].standing {
    :unasked => fail :not_asked(name)
    :ended(:answered | :failed, _) => fail :already_reported(name)
    :waiting(_) | :ended(:canceled, _) => roster.end(at, outcome, now)
  }
}

// Whether all that has changed in a roster is that these suppliers were asked, once each.
spec fn has_asked(asked: [Supplier], before: Roster, after: Roster, now: Duration) -> Bool {
  after.suppliers() == before.suppliers()
    and after.spent.queries == before.spent.queries + asked.size
    and after.spent.fees == before.spent.fees + asked.sum(supplier => supplier.fee)
    and asked.all_distinct(supplier => supplier.name)
    and every supplier in asked {
      any seat in before.seats { seat.supplier == supplier }
    }
    and every at, seat in before.seats {
      after.seats[at].stage() == if asked.has(seat.supplier) { :waiting } else { seat.stage() }
        and keeps_count(seat, after.seats[at], asked.has(seat.supplier), now)
    }
}

// The same, where each was asked for the first time.
spec fn is_wave(wave: [Supplier], before: Roster, after: Roster, now: Duration) -> Bool {
  has_asked(wave, before, after, now) and every supplier in wave {
    any seat in before.seats { seat.supplier == supplier and seat.standing is :unasked }
  }
}

// Whether a report that has been recorded was of a first question's failure, within the window.
spec fn has_just_dropped(seat: Seat, event: Event, window: Duration) -> Bool {
  event is :failed(name)
    and name == seat.supplier.name
    and seat.questions() == 1
    and seat.standing is :ended(:failed, took)
    and took < window
}

// Returns whom to ask after a report. A second question goes first, and is no part of a wave.
fn Search.ask(edit self, event: Event) -> List<Supplier> {
  proved require not @is_over
  claim has_asked(result, old @roster, @roster, @now) and @had_no_choice(result, event)
  claim every seat in old @roster.seats {
    if seat.standing is not :unasked {
      result.has(seat.supplier)
        == (has_just_dropped(seat, event, @retry_window())
          and (old @roster).can_afford(seat.supplier))
    }
  }

  claim @roster.is_waiting() == ((old @roster).is_waiting() or not result.is_empty())
  claim if @has_too_little() and not @roster.is_waiting() { @roster.is_exhausted(@roster.budget) }

  if event is :failed(name)
      and @roster.retry(name, @now, @settings.retry_window) is some(supplier) {
    prove has_asked([supplier], old @roster, @roster, @now)
    wave = @ask_wave()
    proof fewer_turns(wave, event, @strangers(), @probe())
    return [supplier] + wave
  }

  @ask_wave()
}

// Asks more suppliers, once the earlier ones have replied or had their time.
fn Search.ask_wave(edit self) -> List<Supplier> {
  proved require not @is_over
  claim is_wave(result, old @roster, @roster, @now)
  claim @had_no_choice(result, :tick)
  claim @roster.is_waiting() == ((old @roster).is_waiting() or not result.is_empty())
  claim if @has_too_little() and not @roster.is_waiting() { @roster.is_exhausted(@roster.budget) }

  var wave = List<Supplier>()
  if @now < @next_wave_at and @roster.is_waiting() { return wave }

  var wants_more = @wants_more_suppliers()
  var takes_strangers = is_down_to_strangers(@forecasts, @roster)
  for at in 0..@roster.seats.size {
    // So far, all that has happened is that the wave's suppliers were asked.
    invariant is_wave(wave, old @roster, @roster, @now)
    invariant @had_no_choice(wave, :tick)
    invariant @roster.seats[at..] == (old @roster.seats)[at..]
    invariant takes_strangers == every n, forecast in @forecasts {
      forecast.is_stranger or @roster.is_out_of_reach(@roster.seats[n], @roster.budget)
    }

    invariant if @has_too_little() and not @roster.is_waiting() {
      wave.is_empty() and wants_more and every n in 0..at {
        @forecasts[n].is_held_back(takes_strangers)
          or @roster.is_out_of_reach(@roster.seats[n], @roster.budget)
      }
    }

    if wave.size >= @settings.wave_size { break }
    if not wants_more and not @forecasts[at].is_probe { continue }

    // The plan's order isn't enough, since a more can bring others within reach.
    if @forecasts[at].is_held_back(takes_strangers) { continue }
    spec earlier = wave
    wave.push(@roster.ask(at, @now) else continue)
    proof one_more_turn(earlier, @forecasts, at)
    wants_more = @wants_more_suppliers()
    takes_strangers = is_down_to_strangers(@forecasts, @roster)
  }

  // Hopes fade as time passes, so it's worth looking again even if nobody was asked.
  @next_wave_at = @now + @settings.wave_gap
  wave
}

fn Search.gains_by(self, until: Duration) -> Gains {
  gains(@forecasts, @roster, @contributors, @now, until)
}

// While it has found fewer itineraries than this, a search is *thin*, or after a more, *short*. Its
// length is at least its usual count, so by then a thin search is short too.
fn Search.enough(self) -> Length {
  if @is_extended { @length } else { @usual_count.ceil_div(2) }
}

// Whether the page would be empty, thin or short, so that it's too soon to settle for it.
fn Search.has_too_little(self) -> Bool {
  @contributors.is_empty() or @catalog.quotes.size < @enough()
}

// Whether a thin or short search should ask more without waiting for its open questions. The gains
// can't tell, since a supplier that's always dearer has no share, however many flights it has.
fn Search.needs_backup(self) -> Bool {
  shortfall = Length.of(@enough() - @catalog.quotes.size) else return false
  limit = @ends_at
  if not is_enough_coming(@forecasts, @roster, shortfall, @now, limit) {
    // While the page is empty, the gains already say whether a long shot is worth its fee.
    return not @contributors.is_empty() or has_backup(@forecasts, @roster, @enough(), limit - @now)
  }

  // The final page is likely to be fine, so only pay for a supplier that would fill the first one.
  due = first_page_due(@request, @settings)
  @version == 0
    and not is_enough_coming(@forecasts, @roster, shortfall, @now, due)
    and has_backup(@forecasts, @roster, @enough(), due - @now)
}

// A slow favorite is good for the final page but not for the first, so both are considered.
fn Search.wants_more_suppliers(self) -> Bool {
  if @has_too_little() and not @roster.is_waiting() { return true }
  if @needs_backup() { return true }
  if @gains_by(@ends_at).by_asking > @settings.tolerance { return true }
  @version == 0 and @gains_by(first_page_due(@request, @settings)).by_asking > @settings.tolerance
}

// Whether there's enough to show, which is unlikely to improve before `until`.
fn Search.is_settled(self, until: Duration) -> Bool {
  Gains { by_waiting, by_asking } = @gains_by(until)
  not @has_too_little() and max(by_waiting, by_asking) <= @settings.tolerance
}

// This follows `ask_wave`, so if no question is open then none is worth asking.
fn Search.is_done(self) -> Bool {
  claim if @roster.is_waiting() { not (result and @has_too_little()) } else { result }
  claim if result {
    every seat in @roster.seats {
      if seat.stage() is :waiting { not @asked_since_offers.has(seat.supplier) }
    }
  }

  if not @roster.is_waiting() { return true }
  for at, forecast in @forecasts {
    if forecast.is_probe and @roster.can_ask(at) { return false }
    seat = @roster.seats[at]
    if seat.standing is not :waiting(_) { continue }
    if forecast.is_probe or forecast.is_stale or @asked_since_offers.has(seat.supplier) {
      return false
    }
  }

  @is_settled(@ends_at)
}

// Returns the page to publish now, if there is one.
fn Search.next_page(edit self, is_ending: Bool, event: Event) -> Page? {
  proved require if is_ending { not @roster.is_waiting() }
  claim @is_over == (old @is_over or is_ending)
  claim if @now >= @request.deadline { @version > 0 }
  claim if result is some(page) {
    page.is_incomplete == any seat in @roster.seats {
      seat.standing is not :ended(:answered, _)
        and (seat.standing is not :unasked or page.rows.is_empty())
    }
  }

  claim if result is some(page) and page.rows.is_empty() { @contributors.is_empty() }
  claim if result is some(page) { page.rows.size >= min(@length, @catalog.quotes.size) }

  claim if event is not :refresh {
    @board.order.filter(id => (old @board.order).has(id)) == old @board.order
  }

  claim if event is not :refresh {
    @board.seen == old @board.seen
      and @board.order[..@board.seen] == (old @board.order)[..@board.seen]
  }

  if @version == 0 {
    due = first_page_due(@request, @settings)
    if not is_ending and @now < due and not @is_settled(due) { return none }
    _ = @update_rows(false)
    return @publish(is_ending)
  }

  must_publish = is_ending or event is :refresh | :more
  if not must_publish and (not @has_news or @now < @next_update_at) { return none }
  has_changed = @update_rows(event is :refresh)
  if must_publish or has_changed { @publish(is_ending) } else { none }
}

// Returns whether they changed.
fn Search.update_rows(edit self, is_refresh: Bool) -> Bool {
  if is_refresh {
    @board = Board.new()
    @refreshed_version = next_version(@version)
  }

  @has_news = false
  @board.admit(@catalog, @length)
  before = replace(edit @rows, @board.order.map(id => @catalog.row(id)))
  @rows != before
}

fn next_version(version: Size) -> Size { version + 1 }

fn Search.publish(edit self, is_ending: Bool) -> Page {
  proved require if is_ending { not @roster.is_waiting() }

  @version = next_version(@version)
  if is_ending { @is_over = true }

  // An empty page has nothing that could jump, so its update needn't wait.
  @next_update_at = if @rows.is_empty() { @now } else { @now + @settings.update_gap }

  missing = @roster.seats.filter(seat => seat.is_missing()).map(seat => seat.supplier.name)
  has_unasked = @roster.seats.any(seat => seat.standing is :unasked)
  Page {
    version: @version,
    is_incomplete: not missing.is_empty() or (@rows.is_empty() and has_unasked),
    missing,
    is_out_of_order: not @rows.map(row => row.price).is_sorted(),
    is_final: @is_over,
    has_more: @rows.size < @catalog.quotes.size or @could_ask_further(),
    rows: @rows,
  }
}

fn Search.lesson(self) -> Lesson? {
  // Finding nothing without asking says nothing of the route, and would lower its usual count.
  if @roster.spent.queries == 0 { return none }

  // An early stop cuts off the slower suppliers, which would make the quick ones look too good.
  if @is_stopped and @now < @request.deadline { return none }

  timeout: Duration? = if @is_stopped {
    @request.deadline
  } else if @now >= @ends_at {
    0s
  } else {
    none
  }

  Lesson {
    origin: @request.origin,
    destination: @request.destination,
    found: @catalog.quotes.size,
    showings: showings(@roster, @catalog, @contributors, @request.page_size, timeout),
  }
}

// The most that Go's time.Duration holds, which is 292 years. A frontend may give that as a time
// limit to mean "never", and restarting it mustn't lead to a timer that can't be returned.
const latest_timer = 1us * (Int.max_value() / 1000)

fn Search.wake_at(self) -> Duration? {
  if @is_over { return none }
  wake_at = min(min(@next_wave_at, @ends_at), latest_timer)
  if @version == 0 { return min(wake_at, first_page_due(@request, @settings)) }
  if @has_news { min(wake_at, @next_update_at) } else { wake_at }
}
