// One search, from its first question to its last page. It has no clock and no connections: the
// frontend reports each event, and carries out the step that comes back. This file has the state,
// and the order in which a report is handled. Each stage of that has a part in search/.

part search/recording, search/asking, search/guesses, search/publishing, search/teaching
part search/claims, search/terms, proofs/search

import ./board { Board }
import ./catalog { Catalog, Length, Quote, Row, RowId }
import ./forecast { Forecast, Gains, gains, has_backup, is_enough_coming }
import ./lesson { Lesson, showing, showings }
import ./messages { BadReport, Event, Page, Request, Step, first_page_due }
import ./roster { Budget, Outcome, Roster, Seat, Stage, Supplier }
import ./rules { is_thin, turned_to }
import ./settings { Settings }
import ./trips { standard_code }
import ./turns { has_one_probe_at_most, may_ask, probe_of, strangers_in, strangers_of }

pub type Search {
  request: Request,
  settings: Settings,

  // How many rows the route usually fills, or 0 if nothing is known of it.
  usual_count: Size,

  // How many of the cheapest itineraries to show. It's the page size until a more.
  length: Length,

  // Whether a more has followed a page.
  is_extended: Bool = false,

  // These are in the order to ask them, as are the roster's seats.
  forecasts: List<Forecast>,
  roster: Roster,

  // The suppliers that have made an offer, and how many each made.
  contributors: Map<Text, Size> = Map(),

  // Those that were asked after the latest offers came in. They're still worth their fees.
  asked_since_offers: List<Supplier> = [],

  catalog: Catalog,
  board: Board,
  now: Duration = 0s,
  is_over: Bool = false,
  is_stopped: Bool = false,

  // Whether it has ever been reopened, in which case it's too late for a lesson.
  is_reopened: Bool = false,

  // When the time limit is reached.
  ends_at: Duration,
  next_wave_at: Duration = 0s,

  // The latest page's version, which is 0 before the first, and its rows.
  version: Size = 0,
  rows: List<Row> = [],

  // The version that the latest refresh published. Views of earlier ones no longer count.
  refreshed_version: Size = 0,
  next_update_at: Duration = 0s,

  // Whether an answer has arrived that the page hasn't been checked against.
  has_news: Bool = false,
}
  // There's a forecast for each seat, in the same order.
  claim @forecasts.map(forecast => forecast.supplier) == @roster.suppliers()
  claim has_one_probe_at_most(@forecasts)

  // Rule 3. The roster's own claim keeps what's spent within this.
  claim @roster.budget == if @is_extended { @request.budget } else { @request.opening_budget() }

  // There's something to show exactly when a supplier has made an offer.
  claim @contributors.is_empty() == @catalog.quotes.is_empty()

  // A full page is never thin.
  claim @usual_count <= @request.page_size <= @length

  // Rule 1. A search can't end without a page.
  claim if @is_over { @version > 0 }

  // Nor can it end with a question open, so a reopened one starts afresh.
  claim if @is_over { not @roster.is_waiting() }

  // Rule 4. The rows are the board's, and each is the itinerary that its id names.
  claim @rows.map(row => row.id) == @board.order
  claim every row in @rows {
    row.id < @catalog.quotes.size and row.legs == @catalog.quotes.key_at(row.id)
  }

pub fn Search.new(
  request: Request,
  settings: Settings,
  take forecasts: List<Forecast>,
  usual_count: Size,
) -> Search {
  proved require forecasts.all_distinct(forecast => forecast.supplier.name)
  proved require usual_count <= request.page_size and has_one_probe_at_most(forecasts)
  claim result.strangers() == strangers_of(forecasts)
  claim result.is_new(request, usual_count) and result.retry_window() == settings.retry_window
  claim result.suppliers() == forecasts.map(forecast => forecast.supplier)

  roster = Roster.new(forecasts.map(forecast => forecast.supplier), request.opening_budget())
  Search {
    request,
    settings,
    usual_count,
    length: request.page_size,
    forecasts,
    roster,
    catalog: Catalog.new(),
    board: Board.new(),
    ends_at: request.time_limit,
  }
}

// Reports an event that happened `elapsed` after the search started. Begin with a tick. A time
// that's before an earlier report's counts as that one, since goroutines can overtake each other.
export fn Search.report(edit self, elapsed: Duration, event: Event) -> Step fails BadReport {
  // A panic would cost the traveler their page. These three checks are left to run time: that a
  // share is from 0 to 1, that a code's standard spelling isn't blank, and that a version fits in a
  // Size.
  claim never panics except [showing, standard_code, next_version]

  // The words in the claims below are defined in search/claims.stet.
  claim succeeds == (old self).accepts(event)
  claim if fails { identical(self, old self) }

  // The search's own accounts follow what was reported, and what its steps have said.
  claim @keeps_its_setup(old self)
  claim if succeeds { @tracks_time(old self, elapsed, event) }
  claim if succeeds { @tracks_questions(old self, event, result) }
  claim if succeeds { @tracks_pages(old self, event, result) }

  // These carry the rules in NOTES.md.
  claim if succeeds { @keeps_deadline(elapsed, result) }               // Rule 1
  claim if succeeds { @marks_what_is_missing(result) }                 // Rule 2
  claim if succeeds { @keeps_budget(old self, result) }                // Rule 3
  claim if succeeds { @keeps_order(old self, event) }                  // Rule 4
  claim @rows.all_distinct(row => row.legs)                            // Rule 5
  claim if succeeds { @shows_lowest_prices(old self, event, result) }  // Rule 6
  claim if succeeds { @does_not_give_up(old self, result) }            // Rule 7
  claim if succeeds { @offers_more_truly(result) }                     // Rule 8
  claim if succeeds { @retries_truly(old self, event, result.ask) }    // Rule 9
  claim if succeeds { @keeps_strangers_last(event, result) }           // Rule 10
  claim if succeeds { @invents_no_answer(result) }                     // Rule 11

  // These carry the rest of what README.md calls proved.
  claim if succeeds { @shows_the_cheapest(old self, event, result) }
  claim if succeeds { @holds_back_thin_page(old self, result) }
  claim if succeeds { @carries_out_more(old self, event, result) }
  claim if succeeds { @ends_cleanly(old self, elapsed, event, result) }
  claim if succeeds { @cancels_with_cause(old self, event, result) }
  claim if succeeds { @teaches_once(old self, result) }

  now = max(@now, elapsed)
  @record(event, now)
  @now = now

  must_end = @is_stopped or now >= @ends_at
  ask = if @is_over or must_end { [] } else { @ask(event) }
  @asked_since_offers.extend(ask)

  prove every supplier in ask {
    @asked_since_offers.has(supplier)
      and any seat in @roster.seats { seat.supplier == supplier and seat.stage() is :waiting }
  }

  prove @retries_truly(old self, event, ask)

  is_ending = not @is_over and (must_end or @is_done())
  prove ask.is_empty() or not is_ending
  prove if is_ending and not must_end and @has_too_little() {
    not @roster.is_waiting() and @roster.is_exhausted(@roster.budget)
  }

  cancel = if is_ending { @roster.cancel_all(now) } else { [] }
  prove were_open(cancel, old @roster, event)
  publish = @next_page(is_ending, event)
  lesson = if is_ending and not @is_reopened { @lesson() } else { none }
  Step { ask, cancel, publish, wake_at: @wake_at(), lesson }
}

// The most that Go's time.Duration holds, which is 292 years. A frontend may give that as a time
// limit to mean "never", and restarting it mustn't lead to a timer that can't be returned.
const latest_timer = 1us * (Int.max_value() / 1000)

fn Search.wake_at(self) -> Duration? {
  if @is_over { return none }
  wake_at = min(min(@next_wave_at, @ends_at), latest_timer)
  if @version == 0 { return min(wake_at, first_page_due(@request, @settings)) }
  if @has_news { min(wake_at, @next_update_at) } else { wake_at }
}
