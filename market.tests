// Runs one search after another against scripted suppliers, to see what a planner makes of them.

import ./fanout { Planner }
import ./lesson { Lesson }
import ./roster { Budget, Supplier }
import ./samples { answer, names_of, prices, request }
import ./search { Event, Page, Request, Step }
import ./settings { Settings }
import ./trips { Money }

// What a supplier does when it's asked. It fails if it has no list of flights and prices.
pub data Script {
  flights: List<(Int, Int)>?,
  takes: Duration = 100ms,
  fee: Money = 1,

  // How soon its first question in each search fails, if that's dropped.
  drops_after: Duration? = none,
}

pub fn errs(after: Duration = 50ms) -> Script { Script { flights: none, takes: after } }

pub const hangs = errs(after: 1h)
pub const has_nothing = Script { flights: List() }

// Returns suppliers called e0, e1 and so on, which always answer empty.
pub fn empties(count: Size) -> List<(Text, Script)> {
  List.filled_by(count, at => ("e{at}", has_nothing))
}

pub fn dropping(script: Script, after: Duration = 50ms) -> Script {
  Script { ..script, drops_after: after }
}

// Offers flights 0 to `count - 1`, each at `price` plus its number.
pub fn offers(count: Size, price: Int, takes: Duration = 100ms) -> Script {
  Script { flights: List.filled_by(count, number => (number, price + number)), takes }
}

// Offers flights `first` to `last`, each at `price` plus its number.
pub fn offers_from(first: Size, last: Size, price: Int, takes: Duration = 100ms) -> Script {
  Script { flights: span(first, last).map(number => (number, price + number)), takes }
}

pub fn span(first: Size, last: Size) -> List<Int> {
  List.filled_by(last + 1 - first, at => first + at)
}

pub data Market {
  planner: Planner,
  scripts: Map<Text, Script>,
  wanted: Request = Request { ..request(), page_size: 10 },

  // When each traveler leaves, if the search isn't over by then.
  leaves_at: Duration? = none,

  // What each traveler reports, and when. The search may be over by then.
  actions: List<(Duration, Event)> = [],

  // Whether to leave the count of itineraries out of each lesson, so that no search is ever thin.
  hides_counts: Bool = false,
}

pub fn Market.new(scripts: [(Text, Script)], settings: Settings = Settings {}) -> Market {
  suppliers = scripts.map(((name, script)) => Supplier { name, fee: script.fee })
  Market { planner: Planner.new(suppliers, settings), scripts: Map.of_pairs(scripts) }
}

// Returns a market whose searches can pay for ten questions, at the usual fee.
pub fn tight_market(scripts: [(Text, Script)], settings: Settings = Settings {}) -> Market {
  var market = Market.new(scripts, settings)
  market.wanted.budget = Budget { queries: 10, fees: 10 }
  market
}

// How a search went.
pub data Trial {
  asked: List<Text> = [],
  pages: List<Page> = [],
  published_at: List<Duration> = [],
  steps: List<(Duration, Step)> = [],
}

pub fn Trial.last_page(self) -> Page { @pages.last() else panic("nothing was published") }

// Whether the last page has flights 0 to 9, each at `price` plus its number.
pub fn Trial.ends_with(self, price: Size) -> Bool { prices(@last_page()) == span(price, price + 9) }

// Returns who was asked, and when.
pub fn questions(trial: Trial) -> List<(Duration, Text)> {
  trial.steps.flat_map(((at, step)) => step.ask.map(supplier => (at, supplier.name)))
}

pub fn lessons(trial: Trial) -> List<Lesson> { trial.steps.filter_map(((_, step)) => step.lesson) }

pub fn steps_from(trial: Trial, start: Duration) -> List<Step> {
  trial.steps.filter(((at, _)) => at >= start).map(((_, step)) => step)
}

// Runs a search, and learns its lesson.
pub fn Market.search(edit self) -> Trial {
  var search = @planner.start(@wanted), trial = Trial {}
  var coming = copy @actions, now = 0s, event = Event.tick
  loop {
    step = search.report(now, event)
    trial.steps.push((now, step))
    for name in names_of(step.ask) {
      Script { flights, takes, drops_after, fee: _ } = @scripts[name]
      reply = if flights is some(all) { answer(name, all) } else { Event.failed(name) }
      if drops_after is some(delay) and not trial.asked.has(name) {
        coming.push((now + delay, :failed(name)))
      } else {
        coming.push((now + takes, reply))
      }

      trial.asked.push(name)
    }

    if step.publish is some(page) {
      trial.pages.push(page)
      trial.published_at.push(now)
    }

    if step.lesson is some(lesson) {
      @planner.learn(if @hides_counts { Lesson { ..lesson, found: 0 } } else { lesson })
    }

    wake_at = (step.wake_at else @actions.map(action => action.0).max()) else return trial
    (now, event) = if coming.find_min_by(each => each.0) is some(at) and coming[at].0 <= wake_at {
      coming.remove(at)
    } else if step.wake_at is none {
      return trial
    } else {
      (wake_at, Event.tick)
    }

    if @leaves_at is some(at) and at <= now { (now, event) = (at, Event.stop) }
  }
}

pub fn Market.searches(edit self, count: Size) -> List<Trial> {
  List.filled_by(count, _ => @search())
}

// Returns a new market in which A, B and C have the same ten flights, and A wins them all.
pub fn abc_market(settings: Settings = Settings {}) -> Market {
  tight_market([("A", offers(10, 100)), ("B", offers(10, 200)), ("C", offers(10, 200))], settings)
}

// Returns that market after 50 searches, by when its planner only asks A.
pub fn usual_market(settings: Settings = Settings {}) -> Market {
  var market = abc_market(settings)
  _ = market.searches(50)
  market
}

test "when the favorite has one flight of the usual ten, others fill the first page" {
  var market = usual_market()
  market.scripts["A"] = offers(1, 100)
  expect prices(market.search().pages[0]) == [100, 201, 202, 203, 204, 205, 206, 207, 208, 209]
}

test "four flights of the usual ten are too few" {
  var market = usual_market()
  market.scripts["A"] = offers(4, 100)
  expect market.search().last_page().rows.size == 10
}

test "five are enough" {
  var market = usual_market()
  market.scripts["A"] = offers(5, 100)
  trial = market.search()
  expect trial.asked == ["A"] and trial.published_at == [100ms]
  expect trial.last_page().rows.size == 5 and not trial.last_page().is_incomplete
}

test "when everyone has one flight, a search asks all that it can pay for, and isn't marked" {
  var market = usual_market()
  for name, price in Map.of_pairs([("A", 100), ("B", 200), ("C", 200)]) {
    market.scripts[name] = offers(1, price)
  }

  (budget, questions) = each(
    (market.wanted.budget, 3),
    (Budget { queries: 2, fees: 100 }, 2),
    (Budget { queries: 100, fees: 2 }, 2),
  )

  market.wanted.budget = budget
  trial = market.search()
  expect trial.asked.size == questions and trial.pages.size == 1
  expect prices(trial.last_page()) == [100] and not trial.last_page().is_incomplete
}

test "the usual count is the most that the route's last five searches found" {
  var market = usual_market()
  for name in ["B", "C"] { market.scripts[name] = offers(1, 200) }
  market.scripts["A"] = offers(1, 100)
  expect market.searches(7).map(trial => trial.asked.size) == [3, 3, 3, 3, 3, 1, 1]
}

test "searches that ask nobody don't lower it" {
  var market = usual_market()
  usual = market.wanted
  market.wanted = each(
    Request { ..usual, reserve: usual.budget },
    Request { ..usual, budget: Budget { queries: 0, fees: 10 } },
    Request { ..usual, budget: Budget { queries: 10, fees: 0 } },
  )

  for trial in market.searches(5) { expect trial.steps.all(((_, step)) => step.lesson is none) }
  market.wanted = usual
  market.scripts["A"] = offers(1, 100)
  expect market.search().last_page().rows.size == 10
}

test "it's no more than this search's page size, whatever the size of earlier pages" {
  var market = usual_market()
  market.wanted.page_size = 2
  _ = market.searches(5)

  market.scripts["A"] = offers(3, 100)
  (page_size, rows) = each((6, 3), (7, 7))
  market.wanted.page_size = page_size
  expect market.search().last_page().rows.size == rows
}

test "a thin page still goes out by the deadline, and is filled later" {
  var market = usual_market()
  market.scripts["A"] = offers(1, 100)
  for name in ["B", "C"] { market.scripts[name] = offers(10, 200, takes: 3s) }
  trial = market.search()
  expect trial.published_at[0] == 980ms and prices(trial.pages[0]) == [100]
  expect trial.pages[0].is_incomplete and trial.last_page().rows.size == 10
}

test "a route that always has three flights needs about one question a search" {
  names: List<Text> = ["A", "B", "C", "D", "E", "F"]
  var market = Market.new(names.map(name => (name, offers(3, if name == "A" { 100 } else { 200 }))))
  _ = market.searches(100)
  expect market.searches(200).sum(trial => trial.asked.size) <= 210
}

test "a route that always has few flights costs no more than if searches were never thin" {
  favorite = offers(each(1, 2, 3), 100, takes: each(100ms, 700ms, 2s))
  rival = each(has_nothing, offers(3, 200), offers(3, 200, takes: 2s), errs(after: 100ms))
  names: List<Text> = ["A", "B", "C", "D", "E", "F"]
  var market = Market.new(names.map(name => (name, if name == "A" { favorite } else { rival })))
  var never_thin = Market { ..market, hides_counts: true }
  expect market.searches(120).sum(trial => trial.asked.size)
    <= never_thin.searches(120).sum(trial => trial.asked.size)
}

test "a thin search gets past suppliers that don't serve the route in time for its first page" {
  var market = Market.new([("A", offers(10, 100))] + empties(20) + [("Z", offers(10, 200))])
  _ = market.searches(50)
  market.scripts["A"] = offers(1, 100)
  expect market.search().pages[0].rows.size == 10
}

test "white space around a request's codes doesn't make a new route" {
  var market = usual_market()
  market.wanted = Request { ..market.wanted, origin: "\u{2003}LHR", destination: "JFK\u{a0}" }

  // A new route would get a probe.
  expect market.search().asked == ["A"]
}

test "a hung supplier is soon left out, though travelers always leave before the time limit" {
  var market = Market.new([
    ("A", Script { ..offers(10, 100), fee: 0 }),
    ("B", Script { ..offers(10, 200), fee: 0 }),
    ("H", hangs),
  ])

  market.leaves_at = 3s
  expect market.searches(200).count(trial => trial.asked.has("H")) <= 25
}

test "a winner is back for good once it answers after an outage" {
  names: List<Text> = ["A", "B", "C", "D", "E", "F"]
  var market = Market.new(List.filled_by(6, at => (names[at], offers(10, 100 + 50 * at))))
  _ = market.searches(100)
  market.scripts["A"] = errs()
  _ = market.searches(30)
  market.scripts["A"] = offers(10, 100)

  was_asked = market.searches(1000).map(trial => trial.asked.has("A"))
  expect was_asked.count(each => not each) <= 110
  expect was_asked.find(true) is some(first) and was_asked[first..].all(each => each)
}
