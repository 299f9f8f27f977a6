import ./market { usual_market }
import ./roster { Budget }
import ./samples { answer, free_suppliers, names_of, request }

test "a supplier can't be listed twice" {
  expect Planner.new(free_suppliers(["a", "b", "a"]), Settings {}) fails DuplicateSupplier {
    name: "a",
  }
}

// Runs a search in which everyone answers at once with the same flight, and one is the cheapest.
// Returns who was asked.
fn Planner.search_won_by(
  edit self,
  winner: Str,
  queries: Size,
  destination: Str = "JFK",
) -> List<Text> {
  var search = @start(Request { ..request(), destination, budget: Budget { queries, fees: 0 } })
  var step = search.report(0s, :tick), asked = names_of(step.ask), answered = 0
  while step.lesson is none {
    name = asked[answered]
    step = search.report(10ms, answer(name, [(1, if name == winner { 100 } else { 200 })]))
    asked.append(names_of(step.ask))
    answered += 1
  }

  @learn(step.lesson else panic("the loop waits for a lesson"))
  asked
}

const six: [Str; 6] = ["a", "b", "c", "d", "e", "f"]

test "a planner comes to ask only the winner, even one that the budget first left out" {
  var planner = Planner.new(free_suppliers(six), Settings {})
  expect planner.search_won_by("f", 2) == ["a", "b"]
  for _ in 0..150 { _ = planner.search_won_by("f", 2) }
  expect planner.search_won_by("f", 2) == ["f"]
}

test "a planner finds out when a loser starts to win" {
  var planner = Planner.new(free_suppliers(six), Settings {})
  for _ in 0..300 { _ = planner.search_won_by("a", 6) }
  for _ in 0..200 { _ = planner.search_won_by("d", 6) }
  asked = List.filled_by(100, _ => planner.search_won_by("d", 6))
  expect asked.all(names => names[0] == "d") and asked.sum(names => names.size) < 120
}

test "a planner asks few of a route's losers, even if each of them wins on another route" {
  market = List.filled_by(20, at => Supplier { name: "s{at}", fee: 0 })
  var planner = Planner.new(market, Settings {})
  for _ in 0..40 {
    for winner in market {
      _ = planner.search_won_by(winner.name, 16, "home of {winner.name}")
    }
  }

  var questions = 0
  for winner in market {
    asked = planner.search_won_by(winner.name, 16, "home of {winner.name}")
    expect asked[0] == winner.name
    questions += asked.size
  }

  expect questions < 3 * market.size
}

// Fails every question until the search is over, and returns whom it asked.
fn Planner.asked_in_vain(self, budget: Budget) -> List<Supplier> {
  var search = @start(Request { ..request(), budget })
  var asked = search.report(0s, :tick).ask, failed = 0
  while failed < asked.size {
    asked.append(search.report(10ms, :failed(asked[failed].name)).ask)
    failed += 1
  }

  asked
}

test "a search can ask all of a large market, and pays the fees that the planner was given" {
  market = List.filled_by(100, at => Supplier { name: "s{at}", fee: (at + 1) * 1000 })
  planner = Planner.new(market, Settings {})
  expect planner.asked_in_vain(Budget { queries: 100, fees: 5_050_000 }) == market
  expect planner.asked_in_vain(Budget { queries: 100, fees: 5_049_999 }) == market[..99]
  expect planner.asked_in_vain(Budget { queries: 40, fees: 5_050_000 }) == market[..40]
}

test "white space around a request's codes doesn't make a new route" {
  var market = usual_market()
  market.wanted = Request { ..market.wanted, origin: "\u{2003}LHR", destination: "JFK\u{a0}" }

  // A new route would get a probe.
  expect market.search().asked == ["A"]
}
