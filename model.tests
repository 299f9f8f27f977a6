// Runs whole searches on generated events, and checks the rules in NOTES.md from the outside, with
// only what a frontend can see.

import random
import ./fanout { Planner }
import ./messages { Answer, Event, Page, Request, Step, View }
import ./roster { Budget, Supplier }
import ./samples { flights, leg, request }
import ./settings { Settings }
import ./trips { Leg, Offer }

// Small numbers make the events overlap.
type Few = Int where 0 <= it <= 5
type Fare { flight: Few, price: Few, is_sloppy: Bool }
type Pause = Int where 0 <= it <= 400

// The first number of a reply picks one of the suppliers that have been asked.
type Action =
  | sleep
  | answer(Few, List<Fare>)
  | break_down(Few)
  | view(Few, Few)
  | refresh
  | stop
  | more

type Bid { price: Int, supplier: Text, reference: Text }

type Frontend {
  suppliers: List<Supplier>,
  settings: Settings,
  wanted: Request,

  // How many flights each of the route's learned searches found, oldest first, if anyone answered.
  found_before: List<Int>,

  // There's an entry for each question.
  asked: List<Supplier> = [],

  // When each supplier was first asked, and how long after that its last question ended.
  asked_at: Map<Text, Duration> = Map(),
  took: Map<Text, Duration> = Map(),

  // How long after that it was asked again, if it was.
  dropped_after: Map<Text, Duration> = Map(),

  // Those whose latest question has had its reply.
  replied: Set<Text> = Set(),
  answered: Set<Text> = Set(),
  canceled: Set<Text> = Set(),
  best_offers: Map<Int, Bid> = Map(),

  // The pages since the latest refresh, and how many rows of them have been seen.
  pages: List<Page> = [],
  seen: Int = 0,
  published_at: Duration = 0s,
  wake_at: Duration? = 0s,

  // The length that the latest more set.
  length: Int? = none,

  // When the time limit last started.
  restarted_at: Duration = 0s,
  is_stopped: Bool = false,
  has_ever_ended: Bool = false,
}

// Returns the event for an action, or a tick if the action isn't possible now.
fn Frontend.act(edit self, action: Action) -> Event {
  match action {
    :sleep => :tick
    :answer(pick, fares) => {
      supplier = @take_reply(pick) else return :tick
      if not @canceled.has(supplier) {
        @answered.add(supplier)
        for at, fare in fares {
          if @best_offers.get(fare.flight) is some(best) and best.price <= fare.price { continue }
          @best_offers[fare.flight] = Bid {
            price: fare.price,
            supplier,
            reference: "{supplier}/{at}",
          }
        }
      }

      offers = List.filled_by(fares.size, at => {
        fare = fares[at]
        carrier = if fare.is_sloppy { "ba " } else { "BA" }
        Offer {
          legs: [Leg { ..leg(fare.flight), carrier }],
          price: fare.price,
          reference: "{supplier}/{at}",
        }
      })

      :answered(Answer { supplier, offers })
    }
    :break_down(pick) => :failed(@take_reply(pick) else return :tick)
    :view(age, at) => {
      // The report may be about a page that has since been replaced.
      latest = @pages.last() else return :tick
      page = @pages[@pages.size - 1 - age % @pages.size]
      row = page.rows.get(at) else return :tick
      position = latest.rows.find_where(each => each.id == row.id) else panic("a row has gone")
      @seen = max(@seen, position + 1)
      :viewed(View { version: page.version, row: row.id })
    }
    :refresh => :refresh
    :stop => {
      @is_stopped = true
      :stop
    }
    :more => {
      latest = @pages.last() else return :more
      @seen = latest.rows.size
      @length = latest.rows.size + @wanted.page_size
      :more
    }
  }
}

fn Frontend.ends_at(self) -> Duration { @restarted_at + @wanted.time_limit }
fn Frontend.is_short(self) -> Bool { @length is some(length) and @best_offers.size < length }
fn Frontend.rows_wanted(self) -> Int { @length else @wanted.page_size }

fn Frontend.open_budget(self) -> Budget {
  Request { budget, reserve, .. } = @wanted
  if @length is not none { return budget }
  Budget { queries: budget.queries - reserve.queries, fees: budget.fees - reserve.fees }
}

fn Frontend.can_pay_for_another(self, budget: Budget) -> Bool {
  fees_left = budget.fees - @asked.sum(each => each.fee)
  @asked.size < budget.queries
    and @suppliers.any(each => not @asked.has(each) and each.fee <= fees_left)
}

fn Frontend.could_ask_further(self) -> Bool {
  not @is_stopped and @can_pay_for_another(@wanted.budget)
}

fn Frontend.take_reply(edit self, pick: Int) -> Text? {
  open = @asked_at.keys().filter(name => not @replied.has(name))
  if open.is_empty() { return none }
  name = open[pick % open.size]
  @replied.add(name)
  name
}

// Returns the supplier that this report has to bring a second question to.
fn Frontend.retry_due(self, now: Duration, event: Event) -> Supplier? {
  :failed(name) = event else return none
  [supplier] = @asked.filter(each => each.name == name) else return none
  is_quick = now - @asked_at[name] < @settings.retry_window
  is_affordable = @asked.size + 1 <= @open_budget().queries
    and @asked.sum(each => each.fee) + supplier.fee <= @open_budget().fees
  if is_quick and is_affordable and not @canceled.has(name) and now < @ends_at() {
    supplier
  } else {
    none
  }
}

fn Frontend.check_step(edit self, now: Duration, event: Event, step: Step) {
  is_more = event is :more and not @pages.is_empty()
  if is_more and @is_short() { @restarted_at = now }

  if @wake_at is none {
    reopens = is_more and @is_short() and @could_ask_further()
    expect (step.wake_at is not none) == reopens and step.ask.is_empty() == not reopens
  }

  if event is :answered(Answer { supplier: name, .. }) | :failed(name) {
    @took[name] = now - @asked_at[name]
  }

  var wave = copy step.ask
  if @retry_due(now, event) is some(supplier) {
    expect wave.remove(0) == supplier
    @asked.push(supplier)
    @dropped_after[supplier.name] = now - @asked_at[supplier.name]
    _ = @replied.swap_remove(supplier.name)
  }

  for supplier in wave {
    expect @suppliers.has(supplier) and not @asked.has(supplier)
    @asked.push(supplier)
    @asked_at[supplier.name] = now
  }

  expect wave.size <= @settings.wave_size
  expect @asked.size <= @open_budget().queries
  expect @asked.sum(each => each.fee) <= @open_budget().fees

  for supplier in step.cancel {
    expect not step.ask.has(supplier)
    expect @asked.has(supplier) and not @replied.has(supplier.name)
    expect not @canceled.has(supplier.name)
    @canceled.add(supplier.name)
    @took[supplier.name] = now - @asked_at[supplier.name]
  }

  if (@is_thin() or @is_short()) and step.publish is some(page) {
    @check_thin_page(now, event, step, page)
  }

  if event is :refresh and not @pages.is_empty() { (@pages, @seen) = ([], 0) }
  if is_more { expect step.publish is not none }
  if step.publish is some(page) {
    if not page.is_final and not is_more and @update_due() is some(due) { expect now >= due }
    expect page.is_final == (step.wake_at is none)
    @check_page(page)
    @published_at = now
  }

  // A better offer only waits for the gap between updates.
  if @pages.last() is some(page) and not @is_up_to_date(page) {
    expect step.wake_at is some(at) and @update_due() is some(due) and at <= due
  }

  if @pages.is_empty() { expect step.wake_at is some(at) and at <= @wanted.deadline }

  @check_lesson(now, event, step)
  @wake_at = step.wake_at
  if step.wake_at is some(at) {
    expect now < at <= @ends_at()
  } else {
    // No connection is left open, and the last page is up to date.
    expect @asked.all(each => @replied.has(each.name) or @canceled.has(each.name))
    expect @pages.last() is some(page) and page.is_final
    @has_ever_ended = true
  }
}

fn Frontend.is_thin(self) -> Bool {
  most = @found_before.last_items(5).max() else return false
  F64(@best_offers.size) < F64(min(most, @wanted.page_size)) / 2.0
}

// A thin page has to be forced out, by the traveler, the clock or the budget. So has the end of a
// short search.
fn Frontend.check_thin_page(self, now: Duration, event: Event, step: Step, page: Page) {
  if not page.is_final {
    // A search that ended early may be reopened before its deadline.
    expect now >= @wanted.deadline - @settings.timer_margin or not @is_thin() or @has_ever_ended
  } else if @wake_at is not none and event is not :stop and now < @ends_at() {
    expect step.cancel.is_empty() and (@canceled.is_empty() or @has_ever_ended)
    expect not @can_pay_for_another(@open_budget())
  }
}

// A search has a lesson as it first ends, unless it has asked nobody or the traveler left before
// the deadline. It has each reply, and each silence that went on for long enough to count as a
// failure.
fn Frontend.check_lesson(self, now: Duration, event: Event, step: Step) {
  is_ending = not @has_ever_ended and step.wake_at is none
  has_left_early = event is :stop and now < @wanted.deadline
  expect (step.lesson is not none) == (is_ending and not has_left_early and not @asked.is_empty())

  lesson = step.lesson else return
  timed_out = @canceled.keys().filter(name => {
    if event is :stop { now - @asked_at[name] >= @wanted.deadline } else { now >= @ends_at() }
  })

  expect Set.of(lesson.showings.map(each => each.supplier)) == @replied.union(Set.of(timed_out))
  expect lesson.showings.size == @replied.size + timed_out.size
  expect lesson.found == @best_offers.size
  for showing in lesson.showings {
    name = showing.supplier
    expect showing.timing.is_answer == @answered.has(name)
    expect showing.timing.took == @took[name]
    expect showing.timing.dropped_after == (@dropped_after.get(name) else 0s)
  }
}

// Returns the earliest time for an update, if there are rows for it to disturb.
fn Frontend.update_due(self) -> Duration? {
  page = try @pages.last()
  if page.rows.is_empty() { none } else { @published_at + @settings.update_gap }
}

// Whether a page has the cheapest flights, and the best offer for each of its rows.
fn Frontend.is_up_to_date(self, page: Page) -> Bool {
  bids =
    page.rows.map(row => Bid { price: row.price, supplier: row.supplier, reference: row.reference })
  prices = bids.map(bid => bid.price).sorted()
  cheapest = @best_offers.values().map(bid => bid.price).sorted()
  bids == flights(page).map(flight => @best_offers[flight])
    and prices.first_items(@rows_wanted()) == cheapest.first_items(@rows_wanted())
}

fn Frontend.check_page(edit self, page: Page) {
  missing = @asked_at.keys().filter(name => not @answered.has(name))
  expect page.missing.sorted() == missing.sorted()
  if not missing.is_empty() { expect page.is_incomplete }
  if missing.is_empty() and not page.rows.is_empty() { expect not page.is_incomplete }
  if page.rows.is_empty() {
    expect page.is_incomplete == (@answered.size < @suppliers.size)
  }

  shown = flights(page)
  expect Set.of(shown).size == shown.size
  expect @is_up_to_date(page)
  is_any_left_off = @best_offers.any((flight, _) => not shown.has(flight))
  expect page.has_more == (is_any_left_off or @could_ask_further())
  prices = page.rows.map(row => Int(row.price))
  expect page.is_out_of_order == (prices != prices.sorted())

  if @pages.last() is some(previous) {
    before = flights(previous)
    expect shown.filter(flight => before.has(flight)) == before
    expect shown[..@seen] == before[..@seen]
    expect page.version == previous.version + 1

    // Only the cheapest come in.
    for row in page.rows.filter(row => not before.has(row.legs[0].number)) {
      expect @best_offers.values().count(bid => bid.price < row.price) < @rows_wanted()
    }
  } else {
    expect prices.is_sorted() and prices.size <= @rows_wanted()
  }

  @pages.push(page)
}

type Setup {
  fees: [Few; 6],
  queries: Few,
  max_fees: Few,
  page_size: Few,
  wave_size: Few,
  spare_queries: Few,
  spare_fees: Few,
  retry_window: Few,
}

fn without_has_more(step: Step) -> Step {
  Step { ..step, publish: step.publish.map(page => Page { ..page, has_more: false }) }
}

// Returns how many flights it found, if it was learned and somebody answered.
fn run_search(edit planner: Planner, take frontend: Frontend, actions: [(Pause, Action)]) -> Int? {
  var search = planner.start(frontend.wanted), now = 0s, done = 0, found: Int? = none

  // Until a more, it has to act as this one does, whose budget is smaller by the reserve. Only
  // `has_more` tells them apart.
  no_reserve = Budget { queries: 0, fees: 0 }
  var smaller = planner.start(Request {
    ..frontend.wanted,
    budget: frontend.open_budget(),
    reserve: no_reserve,
  })

  while done < actions.size or frontend.wake_at is not none {
    (pause, action) = actions.get(done) else (400, Action.sleep)

    // The timer fires on time, even if that's ahead of the next action.
    var event = Event.tick
    if frontend.wake_at is some(at) and at <= now + pause * 1ms / 2 {
      now = at
    } else {
      now += pause * 1ms / 2
      event = frontend.act(action)
      done += 1
    }

    // A refresh asks nobody, though a wave that's due goes out with any report.
    if event is :refresh {
      var ticked = copy search, refreshed = copy search
      expect refreshed.report(now, :refresh).ask == ticked.report(now, :tick).ask
    }

    if event is :more and frontend.pages.is_empty() {
      var ticked = copy search, hurried = copy search
      expect hurried.report(now, :more) == ticked.report(now, :tick)
    }

    step = search.report(now, event)
    if frontend.length is none {
      expect without_has_more(smaller.report(now, event)) == without_has_more(step)
    }

    frontend.check_step(now, event, step)

    // A final page has more exactly when asking for it would bring a row or a question.
    if step.publish is some(page) and page.is_final {
      var pressed = copy search
      next = pressed.report(now, :more)
      expect page.has_more == (next.publish?.rows != page.rows or not next.ask.is_empty())
    }

    if step.lesson is some(lesson) {
      planner.learn(lesson)
      if not frontend.answered.is_empty() { found = frontend.best_offers.size }
    }
  }

  found
}

fn run_searches(setup: Setup, searches: [List<(Pause, Action)>]) {
  suppliers = List.filled_by(6, at => Supplier { name: "s{at}", fee: setup.fees[at] })
  settings = Settings {
    wave_size: setup.wave_size + 1,
    update_gap: 100ms,
    probe_after: 2,
    retry_window: setup.retry_window * 100ms,
  }

  var planner = Planner.new(suppliers, settings)
  reserve = Budget { queries: setup.spare_queries, fees: setup.spare_fees * 2 }
  budget = Budget {
    queries: setup.queries + 1 + reserve.queries,
    fees: setup.max_fees * 5 + reserve.fees,
  }

  wanted = Request { ..request(), budget, reserve, page_size: setup.page_size + 1, deadline: 300ms }
  var found_before = List<Int>()
  for actions in searches {
    frontend = Frontend { suppliers, settings, wanted, found_before }
    if run_search(edit planner, frontend, actions) is some(found) { found_before.push(found) }
    most = found_before.last_items(5).max() else 0
    expect planner.usual_count(wanted) == min(most, wanted.page_size)
  }
}

test "every search keeps the rules" (setup: Setup, searches: List<List<(Pause, Action)>>) {
  run_searches(setup, searches)
}

fn busy_action(edit rng: random.Rng) -> Action {
  match rng.below(20) {
    0..=6 => :answer(
      rng.below(6),
      List.filled_by(rng.below(4), _ => {
        Fare { flight: rng.below(6), price: rng.below(6), is_sloppy: rng.chance(0.5) }
      }),
    )
    7..=12 => :view(rng.below(6), rng.below(3))
    13..=15 => :break_down(rng.below(6))
    16 => :refresh
    17..=18 => :more
    else => if rng.chance(0.25) { :stop } else { :sleep }
  }
}

// Generated searches seldom get as far as a view and then a cheaper answer, and these often do.
test "every busy search keeps the rules" (
  seed: u32,
  page_size: Few,
  wave_size: Few,
  reserved: Few,
  retry_window: Few,
) {
  var rng = random.new(seed)
  searches =
    List.filled_by(8, _ => List.filled_by(20, _ => (Pause(rng.below(400)), busy_action(edit rng))))
  run_searches(
    Setup {
      fees: [0, 1, 2, 3, 4, 5],
      queries: 5 - reserved,
      max_fees: 3,
      page_size,
      wave_size,
      spare_queries: reserved,
      spare_fees: 0,
      retry_window,
    },
    searches,
  )
}
