// One search, from its first question to its last page. It has no clock and no connections: the
// frontend reports each event, and carries out the step that comes back. This file has the state,
// and the order in which a report is handled. Each stage of that has a part in search/.

part search/recording, search/asking, search/guesses, search/publishing, search/teaching
part search/terms, proofs/search

import ./board { Board }
import ./catalog { Catalog, Length, Quote, Row, RowId }
import ./forecast { Forecast, Gains, gains, has_backup, is_enough_coming }
import ./lesson { Lesson, showing, showings }
import ./messages { BadReport, Event, Page, Request, Step, first_page_due }
import ./roster { Budget, Outcome, Roster, Seat, Stage, Supplier }
import ./rules { is_thin, turned_to }
import ./settings { Settings }
import ./trips { standard_code }
import ./turns { has_one_probe_at_most, may_ask, probe_of, strangers_in, strangers_of }

pub type Search {
  request: Request,
  settings: Settings,

  // How many rows the route usually fills, or 0 if nothing is known of it.
  usual_count: Size,

  // How many of the cheapest itineraries to show. It's the page size until a more.
  length: Length,

  // Whether a more has followed a page.
  is_extended: Bool = false,

  // These are in the order to ask them, as are the roster's seats.
  forecasts: List<Forecast>,
  roster: Roster,

  // The suppliers that have made an offer, and how many each made.
  contributors: Map<Text, Size> = Map(),

  // Those that were asked after the latest offers came in. They're still worth their fees.
  asked_since_offers: List<Supplier> = [],

  catalog: Catalog,
  board: Board,
  now: Duration = 0s,
  is_over: Bool = false,
  is_stopped: Bool = false,

  // Whether it has ever been reopened, in which case it's too late for a lesson.
  is_reopened: Bool = false,

  // When the time limit is reached.
  ends_at: Duration,
  next_wave_at: Duration = 0s,

  // The latest page's version, which is 0 before the first, and its rows.
  version: Size = 0,
  rows: List<Row> = [],

  // The version that the latest refresh published. Views of earlier ones no longer count.
  refreshed_version: Size = 0,
  next_update_at: Duration = 0s,

  // Whether an answer has arrived that the page hasn't been checked against.
  has_news: Bool = false,
}
  // There's a forecast for each seat, in the same order.
  claim @forecasts.map(forecast => forecast.supplier) == @roster.suppliers()
  claim has_one_probe_at_most(@forecasts)

  // **Budget.** The roster's own claim keeps what's spent within this.
  claim @roster.budget == if @is_extended { @request.budget } else { @request.opening_budget() }

  // There's something to show exactly when a supplier has made an offer.
  claim @contributors.is_empty() == @catalog.quotes.is_empty()

  // A full page is never thin.
  claim @usual_count <= @request.page_size <= @length

  // **Deadline.** A search can't end without a page.
  claim if @is_over { @version > 0 }

  // Nor can it end with a question open, so a reopened one starts afresh.
  claim if @is_over { not @roster.is_waiting() }

  // **Order.** The rows are the board's, and each is the itinerary that its id names.
  claim @rows.map(row => row.id) == @board.order
  claim every row in @rows {
    row.id < @catalog.quotes.size and row.legs == @catalog.quotes.key_at(row.id)
  }

pub fn Search.new(
  request: Request,
  settings: Settings,
  take forecasts: List<Forecast>,
  usual_count: Size,
) -> Search {
  proved require forecasts.all_distinct(forecast => forecast.supplier.name)
  proved require usual_count <= request.page_size and has_one_probe_at_most(forecasts)
  claim result.strangers() == strangers_of(forecasts)
  claim result.is_new(request, usual_count) and result.retry_window() == settings.retry_window
  claim result.suppliers() == forecasts.map(forecast => forecast.supplier)

  roster = Roster.new(forecasts.map(forecast => forecast.supplier), request.opening_budget())
  Search {
    request,
    settings,
    usual_count,
    length: request.page_size,
    forecasts,
    roster,
    catalog: Catalog.new(),
    board: Board.new(),
    ends_at: request.time_limit,
  }
}

// Reports an event that happened `elapsed` after the search started. Begin with a tick. A time
// that's before an earlier report's counts as that one, since goroutines can overtake each other.
export fn Search.report(edit self, elapsed: Duration, event: Event) -> Step fails BadReport {
  // A panic would cost the traveler their page. These three checks are left to run time: that a
  // share is from 0 to 1, that a code's standard spelling isn't blank, and that a version fits in a
  // Size.
  claim never panics except [showing, standard_code, next_version]

  claim if fails { identical(self, old self) }
  claim if event is :tick | :refresh | :stop | :more { succeeds }

  // A reply is accepted exactly when its question is open or was canceled.
  claim if event is :answered(answer) { succeeds == (old @roster).may_reply(answer.supplier) }
  claim if event is :failed(name) { succeeds == (old @roster).may_reply(name) }

  // A view is only refused if its page is yet to come, or is current and doesn't have the row.
  claim if event is :viewed(view) {
    succeeds
      == (view.version < old @refreshed_version
        or (view.version <= old @version and (old @board.order).has(view.row)))
  }

  // The budget, the deadline and the suppliers are always the ones that the search started with.
  claim @request == old @request and @suppliers() == (old self).suppliers()
  claim @usual_count == old @usual_count and @retry_window() == (old self).retry_window()

  // **More.** One that follows a page publishes at once, with that page's rows at the top. Only
  // such a more changes the length, opens the reserve or, if the search is short, restarts its time
  // limit.
  spec is_more = event is :more and old @version > 0
  spec leaves_short = is_more and old @catalog.quotes.size < old @rows.size + old @request.page_size
  claim if is_more {
    succeeds and result.publish is not none and @board.seen == old @rows.size
  }

  claim @length == if is_more { old @rows.size + @request.page_size } else { old @length }
  claim @is_extended == (old @is_extended or is_more)
  claim @ends_at == if leaves_short { @now + @request.time_limit } else { old @ends_at }
  claim @is_stopped == (old @is_stopped or event is :stop)

  // It reopens a short search that hasn't been stopped and can pay for someone, who is then asked.
  spec reopens = leaves_short and old @is_over and (old self).has_anyone_to_ask()
  claim @is_reopened == (old @is_reopened or reopens)
  claim if succeeds and reopens and @now < @ends_at { not @is_over and not result.ask.is_empty() }
  claim if succeeds and result.publish is some(page) {
    page.has_more == (page.rows.size < @catalog.quotes.size or @has_anyone_to_ask())
  }

  // **Budget.** Every question that goes out is paid for.
  claim if succeeds {
    @roster.spent.queries == old @roster.spent.queries + result.ask.size
      and @roster.spent.fees == old @roster.spent.fees + result.ask.sum(supplier => supplier.fee)
  }

  claim @roster.spent.queries <= @request.budget.queries
  claim @roster.spent.fees <= @request.budget.fees

  // No fee is thrown away on a question that's canceled in the same step, or before more offers
  // have come in, unless that's by a stop or the time limit.
  claim if succeeds { result.ask.is_empty() or result.cancel.is_empty() }
  claim if succeeds {
    @asked_since_offers
      == (if brings_offers(event, old @roster) { [] } else { old @asked_since_offers }) + result.ask
  }

  claim if succeeds and not @is_stopped and @now < @ends_at {
    every supplier in result.cancel { not @asked_since_offers.has(supplier) }
  }

  // **Deadline.** Until the first page is out, the timer is set for the deadline or earlier, and a
  // report at that point publishes it.
  claim if succeeds {
    @version == old @version + if result.publish is none { 0 } else { 1 }
  }

  claim if succeeds and @version == 0 { result.wake_at is some(at) and at <= @request.deadline }
  claim if succeeds and elapsed >= @request.deadline { @version > 0 }

  // A search ends by its time limit or a stop, with a final page, and from then on it asks nobody
  // unless it's reopened.
  claim if succeeds { (result.wake_at is none) == @is_over }
  claim if succeeds {
    @now == max(old @now, elapsed) and (@is_over or @now < @ends_at)
  }

  claim if succeeds and result.wake_at is some(at) { at <= @ends_at }
  claim if succeeds and ((old @is_over and not reopens) or @is_stopped or elapsed >= @ends_at) {
    @is_over and result.ask.is_empty()
  }

  claim if succeeds {
    if result.publish is some(page) { page.is_final == @is_over } else { @is_over == old @is_over }
  }

  // It leaves no question open, and only cancels those that are, as it ends.
  claim if succeeds and (old @is_over or not @is_over) { result.cancel.is_empty() }
  claim if succeeds and @is_over and not old @is_over {
    every seat in @roster.seats { seat.stage() is not :waiting }
  }

  claim if succeeds {
    every supplier in result.cancel {
      any seat in old @roster.seats {
        seat.supplier == supplier and stage_after_reply(seat.stage(), supplier, event) is :waiting
      }
    }
  }

  // A search only goes on while a question is open. It doesn't give up on an empty, thin or short
  // page until it has heard from everyone that it can afford.
  claim if succeeds and not @is_over { @roster.seats.any(seat => seat.stage() is :waiting) }
  claim if succeeds
      and result.publish is some(page)
      and page.is_final
      and (page.rows.is_empty() or is_thin(page, @usual_count) or @is_short())
      and not (old @is_over or @is_stopped or @now >= @ends_at) {
    result.cancel.is_empty() and @roster.is_exhausted(@roster.budget)
  }

  // Nor does a thin page go out early.
  claim if succeeds
      and old @version == 0
      and result.publish is some(page)
      and is_thin(page, @usual_count) {
    page.is_final or @now >= @request.deadline - @settings.timer_margin
  }

  // A search gives one lesson, as it first ends, unless it has asked nobody or is stopped before
  // its deadline.
  claim if succeeds {
    (result.lesson is not none)
      == (@is_over
        and not old @is_over
        and not @is_reopened
        and @roster.spent.queries > 0
        and (not @is_stopped or @now >= @request.deadline))
  }

  // The lesson is of this route, and only has an answer if there was one.
  claim if succeeds and result.lesson is some(taught) {
    taught.origin == @request.origin and taught.destination == @request.destination
  }

  claim if succeeds and result.lesson is some(taught) {
    if taught.showings.any(showing => showing.timing.is_answer) {
      any seat in @roster.seats { seat.stage() is :answered }
    }
  }

  // **Incomplete.** Only a final page can be unmarked, and a more that asks again replaces it, so
  // no later question can make that untrue.
  claim if succeeds and result.publish is some(page) { page.is_final or page.is_incomplete }

  claim if succeeds and result.publish is some(page) { is_marked_by(page, @roster) }

  // Those who count as asked or canceled are the ones that the steps have named, and those who
  // count as having replied are the ones that were reported.
  claim if succeeds {
    every at, seat in old @roster.seats {
      @roster.seats[at].stage() == next_stage(seat.stage(), seat.supplier, event, result)
    }
  }

  claim if succeeds {
    every at, seat in old @roster.seats {
      keeps_count(seat, @roster.seats[at], result.ask.has(seat.supplier), @now)
    }
  }

  // A step only asks the search's own suppliers, and names none of them twice.
  claim if succeeds {
    result.ask.all_distinct(supplier => supplier.name) and every supplier in result.ask {
      any seat in old @roster.seats { seat.supplier == supplier }
    }
  }

  // **Second try.** A supplier is asked again exactly when this report is that it has dropped its
  // first question, and there's time and budget left.
  claim if succeeds {
    every seat in old @roster.seats {
      if seat.standing is not :unasked {
        result.ask.has(seat.supplier)
          == (is_dropped(seat, event, @now, @retry_window())
            and not @is_stopped
            and @now < @ends_at
            and (old @roster).can_afford(seat.supplier))
      }
    }
  }

  // **Strangers.** Apart from the probe, they only get what nobody else could be paid with.
  claim identical(@forecasts, old @forecasts)
  claim if succeeds {
    @had_no_choice(turned_to(result.ask, event, @strangers(), @probe()))
  }

  // **Order.** `rows` is what the traveler has. Without a refresh, its rows all stay, in the same
  // order, and nothing comes above or between those that have been seen.
  claim if succeeds {
    @rows == if result.publish is some(page) { page.rows } else { old @rows }
  }

  claim if event is not :refresh { only_adds_to(@board, old @board) }

  // A view counts unless a refresh has replaced its page.
  claim @refreshed_version
    == if event is :refresh and old @version > 0 {
      old @version + 1
    } else {
      old @refreshed_version
    }

  claim if event is :refresh and old @version > 0 { succeeds and result.publish is not none }
  claim if succeeds and result.publish is some(page) { page.version == @version }
  claim if succeeds and event is :viewed(view) and view.version >= old @refreshed_version {
    @board.order[..@board.seen].has(view.row)
  }

  claim every row in old @rows { row.legs == @catalog.quotes.key_at(row.id) }

  // **Once.** No two rows have the same legs.
  claim @rows.all_distinct(row => row.legs)

  // **Price.** All the offers in an answer to an open question are recorded, and nothing else is.
  claim if succeeds { @has_recorded(old self, event) }

  // No page goes out with a price that has since been bettered, and each row has the supplier and
  // the reference that came with its price.
  claim if succeeds and result.publish is some(page) { has_latest_prices(page.rows, @catalog) }

  // Every page has the cheapest itineraries. The first has just those, in order, as does a
  // refresh's.
  claim if succeeds and result.publish is not none {
    every id in @catalog.cheapest(@length) { @board.order.has(id) }
  }

  claim if succeeds
      and result.publish is not none
      and ((old @rows).is_empty() or (event is :refresh and old @version > 0)) {
    @board.order == @catalog.cheapest(@length)
  }

  now = max(@now, elapsed)
  @record(event, now)
  @now = now

  // Without these steps, the proofs of when a search is over and of what a more marks as seen need
  // the prover's longest search.
  prove @is_over == (old @is_over and not reopens)
  prove if is_more { @board.seen == old @rows.size }

  must_end = @is_stopped or now >= @ends_at
  ask = if @is_over or must_end { [] } else { @ask(event) }
  @asked_since_offers.extend(ask)

  prove every supplier in ask {
    @asked_since_offers.has(supplier)
      and any seat in @roster.seats { seat.supplier == supplier and seat.stage() is :waiting }
  }

  is_ending = not @is_over and (must_end or @is_done())
  prove ask.is_empty() or not is_ending
  cancel = if is_ending { @roster.cancel_all(now) } else { [] }
  publish = @next_page(is_ending, event)

  lesson = if is_ending and not @is_reopened { @lesson() } else { none }
  Step { ask, cancel, publish, wake_at: @wake_at(), lesson }
}

// The most that Go's time.Duration holds, which is 292 years. A frontend may give that as a time
// limit to mean "never", and restarting it mustn't lead to a timer that can't be returned.
const latest_timer = 1us * (Int.max_value() / 1000)

fn Search.wake_at(self) -> Duration? {
  if @is_over { return none }
  wake_at = min(min(@next_wave_at, @ends_at), latest_timer)
  if @version == 0 { return min(wake_at, first_page_due(@request, @settings)) }
  if @has_news { min(wake_at, @next_update_at) } else { wake_at }
}
