// Runs one search after another against scripted suppliers, to see what a planner makes of them.
// This is only the harness. The tests that use it are in the files named for their subjects.

import ./fanout { Planner }
import ./lesson { Lesson }
import ./messages { Event, Page, Request, Step }
import ./roster { Budget, Supplier }
import ./samples { answer, names_of, prices, request }
import ./settings { Settings }
import ./trips { Money }

// What a supplier does when it's asked. It fails if it has no list of flights and prices.
pub data Script {
  flights: List<(Int, Int)>?,
  takes: Duration = 100ms,
  fee: Money = 1,

  // How soon its first question in each search fails, if that's dropped.
  drops_after: Duration? = none,
}

pub fn errs(after: Duration = 50ms) -> Script { Script { flights: none, takes: after } }

pub const hangs = errs(after: 1h)
pub const has_nothing = Script { flights: List() }

// Returns suppliers called e0, e1 and so on, which always answer empty.
pub fn empties(count: Size) -> List<(Text, Script)> {
  List.filled_by(count, at => ("e{at}", has_nothing))
}

pub fn dropping(script: Script, after: Duration = 50ms) -> Script {
  Script { ..script, drops_after: after }
}

// Offers flights 0 to `count - 1`, each at `price` plus its number.
pub fn offers(count: Size, price: Int, takes: Duration = 100ms) -> Script {
  Script { flights: List.filled_by(count, number => (number, price + number)), takes }
}

// Offers flights `first` to `last`, each at `price` plus its number.
pub fn offers_from(first: Size, last: Size, price: Int, takes: Duration = 100ms) -> Script {
  Script { flights: span(first, last).map(number => (number, price + number)), takes }
}

pub fn span(first: Size, last: Size) -> List<Int> {
  List.filled_by(last + 1 - first, at => first + at)
}

pub data Market {
  planner: Planner,
  scripts: Map<Text, Script>,
  wanted: Request = Request { ..request(), page_size: 10 },

  // When each traveler leaves, if the search isn't over by then.
  leaves_at: Duration? = none,

  // What each traveler reports, and when. The search may be over by then.
  actions: List<(Duration, Event)> = [],

  // Whether to leave the count of itineraries out of each lesson, so that no search is ever thin.
  hides_counts: Bool = false,
}

pub fn Market.new(scripts: [(Text, Script)], settings: Settings = Settings {}) -> Market {
  suppliers = scripts.map(((name, script)) => Supplier { name, fee: script.fee })
  Market { planner: Planner.new(suppliers, settings), scripts: Map.of_pairs(scripts) }
}

// Returns a market whose searches can pay for ten questions, at the usual fee.
pub fn tight_market(scripts: [(Text, Script)], settings: Settings = Settings {}) -> Market {
  var market = Market.new(scripts, settings)
  market.wanted.budget = Budget { queries: 10, fees: 10 }
  market
}

// How a search went.
pub data Trial {
  asked: List<Text> = [],
  pages: List<Page> = [],
  published_at: List<Duration> = [],
  steps: List<(Duration, Step)> = [],
}

pub fn Trial.last_page(self) -> Page { @pages.last() else panic("nothing was published") }

// Whether the last page has flights 0 to 9, each at `price` plus its number.
pub fn Trial.ends_with(self, price: Size) -> Bool { prices(@last_page()) == span(price, price + 9) }

// Returns who was asked, and when.
pub fn questions(trial: Trial) -> List<(Duration, Text)> {
  trial.steps.flat_map(((at, step)) => step.ask.map(supplier => (at, supplier.name)))
}

pub fn lessons(trial: Trial) -> List<Lesson> { trial.steps.filter_map(((_, step)) => step.lesson) }

pub fn steps_from(trial: Trial, start: Duration) -> List<Step> {
  trial.steps.filter(((at, _)) => at >= start).map(((_, step)) => step)
}

// Runs a search, and learns its lesson.
pub fn Market.search(edit self) -> Trial {
  var search = @planner.start(@wanted), trial = Trial {}
  var coming = copy @actions, now = 0s, event = Event.tick
  loop {
    step = search.report(now, event)
    trial.steps.push((now, step))
    for name in names_of(step.ask) {
      Script { flights, takes, drops_after, fee: _ } = @scripts[name]
      reply = if flights is some(all) { answer(name, all) } else { Event.failed(name) }
      if drops_after is some(delay) and not trial.asked.has(name) {
        coming.push((now + delay, :failed(name)))
      } else {
        coming.push((now + takes, reply))
      }

      trial.asked.push(name)
    }

    if step.publish is some(page) {
      trial.pages.push(page)
      trial.published_at.push(now)
    }

    if step.lesson is some(lesson) {
      @planner.learn(if @hides_counts { Lesson { ..lesson, found: 0 } } else { lesson })
    }

    wake_at = (step.wake_at else @actions.map(action => action.0).max()) else return trial
    (now, event) = if coming.find_min_by(each => each.0) is some(at) and coming[at].0 <= wake_at {
      coming.remove(at)
    } else if step.wake_at is none {
      return trial
    } else {
      (wake_at, Event.tick)
    }

    if @leaves_at is some(at) and at <= now { (now, event) = (at, Event.stop) }
  }
}

pub fn Market.searches(edit self, count: Size) -> List<Trial> {
  List.filled_by(count, _ => @search())
}

// Returns a new market in which A, B and C have the same ten flights, and A wins them all.
pub fn abc_market(settings: Settings = Settings {}) -> Market {
  tight_market([("A", offers(10, 100)), ("B", offers(10, 200)), ("C", offers(10, 200))], settings)
}

// Returns that market after 50 searches, by when its planner only asks A.
pub fn usual_market(settings: Settings = Settings {}) -> Market {
  var market = abc_market(settings)
  _ = market.searches(50)
  market
}
