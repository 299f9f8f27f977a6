import ./samples { free_suppliers }

fn won(supplier: Str, share: F64) -> Showing {
  Showing { supplier, timing: Timing { is_answer: true, took: 100ms }, share }
}

fn to(destination: Code) -> Route { Route.new("LHR", destination) }

fn new_history(max_routes: Count = 10) -> History {
  History.new(free_suppliers(["a", "b"]), max_routes)
}

// Learns a search whose count of itineraries doesn't matter to the test.
fn History.learn_showings(edit self, route: Route, showings: [Showing]) {
  @learn(route, showings, found: 0)
}

fn History.shares(self, route: Route) -> List<F64> {
  @candidates(route).map(each => each.forecast.share)
}

test "each route has its own winners, and a new one starts from the others" {
  var history = new_history()
  expect history.shares(to("JFK")) == [0.5, 0.5]
  for _ in 0..30 {
    history.learn_showings(to("JFK"), [won("a", 1.0), won("b", 0.0)])
  }

  for _ in 0..10 {
    history.learn_showings(to("CDG"), [won("a", 0.0), won("b", 1.0)])
  }

  expect history.shares(Route.new("lhr", " jfk"))[0] > 0.95 and history.shares(to("JFK"))[1] < 0.05
  expect history.shares(to("CDG"))[0] < 0.05 and history.shares(to("CDG"))[1] > 0.95
  expect 0.7 < history.shares(to("SIN"))[0] < 0.8
}

test "a route is told from another by its origin and by its direction" {
  var history = new_history()
  history.learn_showings(Route.new("LHR", "JFK"), [won("a", 1.0)])
  other = each(Route.new("CDG", "JFK"), Route.new("JFK", "LHR"))
  expect history.candidates(other)[0].unheard_for is none
}

test "each route has its own count of itineraries, and a new one has none" {
  var history = new_history()
  history.learn(to("JFK"), [won("a", 1.0)], found: 10)
  for _ in 0..5 { history.learn(to("CDG"), [won("a", 1.0)], found: 3) }
  expect history.most_found(to("JFK")) == 10 and history.most_found(to("CDG")) == 3
  expect history.most_found(to("SIN")) == 0
}

test "a long record gives way to recent results" {
  var history = new_history()
  for _ in 0..1000 {
    history.learn_showings(to("JFK"), [won("a", 1.0), won("b", 0.0)])
  }

  for _ in 0..20 {
    history.learn_showings(to("JFK"), [won("a", 0.0), won("b", 1.0)])
  }

  expect history.shares(to("JFK"))[1] > history.shares(to("JFK"))[0]
  expect history.candidates(to("JFK"))[0].forecast.timings.size == 32
}

test "a failure is a timing, and leaves the share alone" {
  var history = new_history()
  failure = Timing { is_answer: false, took: 1s }
  history.learn_showings(to("JFK"), [Showing { supplier: "a", timing: failure, share: 0.0 }])
  history.learn_showings(to("JFK"), [])

  candidates = history.candidates(to("JFK"))
  expect candidates[0].forecast.share == 0.5 and candidates[0].forecast.timings == [failure]
  expect candidates[0].unheard_for == 1 and candidates[1].unheard_for is none
}

test "the route that was searched longest ago is forgotten first" {
  var history = new_history(max_routes: 2)
  for place in ["JFK", "CDG", "JFK", "SIN"] { history.learn_showings(to(place), [won("a", 1.0)]) }
  expect history.candidates(to("CDG"))[0].unheard_for is none
  expect history.candidates(to("JFK"))[0].unheard_for == 0
}

test "a lesson about an unknown supplier teaches nothing" {
  var history = new_history()
  expect history.learn_showings(to("JFK"), [won("a", 1.0), won("z", 0.0)]) fails UnknownSupplier {
    name: "z",
  }

  expect history.shares(to("JFK")) == [0.5, 0.5]
}

type Percent = Int where 0 <= it <= 100
type Place = Int where 0 <= it <= 39

test "a route's own results settle its forecasts, whatever was learned on other routes" (
  elsewhere: List<(Place, Percent)>,
  rivals: Place,
  winner: Place,
) {
  names = List.filled_by(rivals + 1, at => "s{at}")
  var history = History.new(free_suppliers(names), 10)
  for (at, percent) in elsewhere {
    history.learn_showings(to("CDG"), [won(names[at % names.size], F64(percent) / 100.0)])
  }

  truth = List.filled_by(names.size, at => if at == winner % names.size { 1.0 } else { 0.0 })
  results = List.filled_by(names.size, at => won(names[at], truth[at]))
  for _ in 0..30 { history.learn_showings(to("JFK"), results) }

  // A search adds up what it expects of everyone, so it's the sum of the errors that has to be
  // small.
  shares = history.shares(to("JFK"))
  expect List.filled_by(names.size, at => (shares[at] - truth[at]).abs()).sum() < 0.01
}

test "no run of losses rules a supplier out" {
  var history = new_history()
  for _ in 0..20_000 {
    history.learn_showings(to("JFK"), [won("a", 1.0), won("b", 0.0)])
  }

  expect history.shares(to("JFK"))[1] > 0.0
}

type Run = Int where 0 <= it <= 45

fn History.learn_timing(edit self, at: Int, timing: Timing) {
  @learn_showings(to("place {at % 3}"), [Showing { supplier: "a", timing, share: 0.0 }])
}

// Each run of failures ends with an answer, apart from the last.
test "a supplier is judged on its latest timings, without any outage that it has come back from" (
  runs: List<Run>,
  last_run: Run,
) {
  var history = new_history(), counted = List<Timing>(), clock = 0
  for at, run in runs + [last_run] {
    failures = List.filled_by(run, n => Timing { is_answer: false, took: (clock + n) * 1ms })
    clock += run
    for n, failure in failures { history.learn_timing(n, failure) }
    if at == runs.size {
      counted.extend(failures)
    } else {
      answer = Timing { is_answer: true, took: clock * 1ms }
      history.learn_timing(at, answer)
      counted.extend(if run >= 10 { [answer] } else { failures + [answer] })
    }

    expect history.candidates(to("JFK"))[0].forecast.timings == counted.last_items(32)
  }
}

fn History.learn_failures(edit self, route: Route, count: Size) {
  failure = Showing { supplier: "a", timing: Timing { is_answer: false, took: 50ms }, share: 0.0 }
  for _ in 0..count { @learn_showings(route, [failure]) }
}

fn History.is_a_stranger(self, route: Route) -> Bool {
  @candidates(route)[0].forecast.footing is :stranger
}

test "three answers or ten failures make a stranger on one route, until its first offer there" {
  var history = new_history()
  for _ in 0..2 { history.learn_showings(to("JFK"), [won("a", 0.0)]) }
  history.learn_failures(to("JFK"), 9)
  expect not history.is_a_stranger(to("JFK"))

  if each(false, true) {
    history.learn_showings(to("JFK"), [won("a", 0.0)])
  } else {
    history.learn_failures(to("JFK"), 1)
  }

  expect history.is_a_stranger(to("JFK")) and not history.is_a_stranger(to("CDG"))

  // The offer needn't win anything, and no later run of results undoes it.
  history.learn_showings(to("JFK"), [Showing { ..won("a", 0.0), offers: 1 }])
  for _ in 0..50 { history.learn_showings(to("JFK"), [won("a", 0.0)]) }
  history.learn_failures(to("JFK"), 50)
  expect not history.is_a_stranger(to("JFK"))
}

type Town = Int where 0 <= it <= 2
type Reply = failures(Run) | nothing | offer

// A timing, and whether its supplier had had an offer on its route when it was learned.
type Learned { timing: Timing, had_offers: Bool }

test "where a supplier has had offers, only failures on routes where it hadn't are left out" (
  replies: List<(Town, Reply)>,
) {
  var history = new_history(), learned = List<Learned>(), flown = Set<Int>(), clock = 0, run = 0
  for (town, reply) in replies {
    is_answer = reply is not :failures(_)
    offers = if reply is :offer { 1 } else { 0 }
    for _ in 0..if reply is :failures(count) { count } else { 1 } {
      clock += 1
      timing = Timing { is_answer, took: clock * 1ms }
      history.learn_showings(to("town {town}"), [
        Showing { supplier: "a", timing, share: 0.0, offers },
      ])

      // An outage is ten failures in a row, on any routes.
      if is_answer and run >= 10 { learned.truncate(learned.size - run) }
      run = if is_answer { 0 } else { run + 1 }
      learned.push(Learned { timing, had_offers: flown.has(town) })
    }

    if reply is :offer { flown.add(town) }
    for at in 0..3 {
      counted =
        learned.filter(each => each.timing.is_answer or each.had_offers or not flown.has(at))
      expect history.candidates(to("town {at}"))[0].forecast.timings
        == counted.last_items(32).map(each => each.timing)
    }
  }
}
