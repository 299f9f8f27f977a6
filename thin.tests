// What a search does when it has found too few flights, and what counts as too few on a route.

import ./market { Market, Script, empties, errs, hangs, has_nothing, lessons, offers, usual_market }
import ./messages { Request }
import ./roster { Budget }
import ./samples { prices }

test "when the favorite has one flight of the usual ten, others fill the first page" {
  var market = usual_market()
  market.scripts["A"] = offers(1, 100)
  expect prices(market.search().pages[0]) == [100, 201, 202, 203, 204, 205, 206, 207, 208, 209]
}

test "a search asks further when its favorite has four flights of the usual ten" {
  var market = usual_market()
  market.scripts["A"] = offers(4, 100)
  expect market.search().last_page().rows.size == 10
}

test "a search settles for its favorite's five flights of the usual ten" {
  var market = usual_market()
  market.scripts["A"] = offers(5, 100)
  trial = market.search()
  expect trial.asked == ["A"] and trial.published_at == [100ms]
  expect trial.last_page().rows.size == 5 and not trial.last_page().is_incomplete
}

test "when everyone has one flight, a search asks all that it can pay for, and isn't marked" {
  var market = usual_market()
  for name, price in Map.of_pairs([("A", 100), ("B", 200), ("C", 200)]) {
    market.scripts[name] = offers(1, price)
  }

  (budget, questions) = each(
    (market.wanted.budget, 3),
    (Budget { queries: 2, fees: 100 }, 2),
    (Budget { queries: 100, fees: 2 }, 2),
  )

  market.wanted.budget = budget
  trial = market.search()
  expect trial.asked.size == questions and trial.pages.size == 1
  expect prices(trial.last_page()) == [100] and not trial.last_page().is_incomplete
}

test "the usual count is the most that the route's last five searches found" {
  var market = usual_market()
  for name in ["B", "C"] { market.scripts[name] = offers(1, 200) }
  market.scripts["A"] = offers(1, 100)
  expect market.searches(7).map(trial => trial.asked.size) == [3, 3, 3, 3, 3, 1, 1]
}

test "searches that ask nobody don't lower the usual count" {
  var market = usual_market()
  usual = market.wanted
  market.wanted = each(
    Request { ..usual, reserve: usual.budget },
    Request { ..usual, budget: Budget { queries: 0, fees: 10 } },
    Request { ..usual, budget: Budget { queries: 10, fees: 0 } },
  )

  for trial in market.searches(5) { expect trial.steps.all(((_, step)) => step.lesson is none) }
  market.wanted = usual
  market.scripts["A"] = offers(1, 100)
  expect market.search().last_page().rows.size == 10
}

test "the usual count is no more than this search's page size, whatever the size of earlier pages" {
  var market = usual_market()
  market.wanted.page_size = 2
  _ = market.searches(5)

  market.scripts["A"] = offers(3, 100)
  (page_size, rows) = each((6, 3), (7, 7))
  market.wanted.page_size = page_size
  expect market.search().last_page().rows.size == rows
}

// Returns a market that has had 50 good searches, and then these, in which everyone did the same.
fn market_after(script: Script, searches: Size) -> Market {
  var market = usual_market()
  usual = copy market.scripts
  for name in usual.keys() { market.scripts[name] = script }
  expect market.searches(searches).all(trial => lessons(trial).size == 1)
  market.scripts = usual
  market
}

test "after everyone has been down, a search doesn't settle for the favorite's one flight" {
  (script, searches) = each((errs(), 5), (errs(), 30), (hangs, 5))
  var market = market_after(script, searches)
  market.scripts["A"] = offers(1, 100)
  expect market.searches(20).count(trial => trial.last_page().rows.size == 10) == 20
}

test "empty answers lower the usual count" {
  market = market_after(has_nothing, 5)
  expect market.planner.usual_count(market.wanted) == 0
}

test "a thin page still goes out by the deadline, and is filled later" {
  var market = usual_market()
  market.scripts["A"] = offers(1, 100)
  for name in ["B", "C"] { market.scripts[name] = offers(10, 200, takes: 3s) }
  trial = market.search()
  expect trial.published_at[0] == 980ms and prices(trial.pages[0]) == [100]
  expect trial.pages[0].is_incomplete and trial.last_page().rows.size == 10
}

test "a route that always has three flights needs about one question a search" {
  names: List<Text> = ["A", "B", "C", "D", "E", "F"]
  var market = Market.new(names.map(name => (name, offers(3, if name == "A" { 100 } else { 200 }))))
  _ = market.searches(100)
  expect market.searches(200).sum(trial => trial.asked.size) <= 210
}

test "a route that always has few flights costs no more than if searches were never thin" {
  favorite = offers(each(1, 2, 3), 100, takes: each(100ms, 700ms, 2s))
  rival = each(has_nothing, offers(3, 200), offers(3, 200, takes: 2s), errs(after: 100ms))
  names: List<Text> = ["A", "B", "C", "D", "E", "F"]
  var market = Market.new(names.map(name => (name, if name == "A" { favorite } else { rival })))
  var never_thin = Market { ..market, hides_counts: true }
  expect market.searches(120).sum(trial => trial.asked.size)
    <= never_thin.searches(120).sum(trial => trial.asked.size)
}

test "a thin search gets past suppliers that don't serve the route in time for its first page" {
  var market = Market.new([("A", offers(10, 100))] + empties(20) + [("Z", offers(10, 200))])
  _ = market.searches(50)
  market.scripts["A"] = offers(1, 100)
  expect market.search().pages[0].rows.size == 10
}
