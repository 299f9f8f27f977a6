// What happens on a route that some suppliers don't fly.

import ./market { Script, flights, offers, span, tight_market }
import ./roster { Budget }

const empty = offers(0, 0)
const slow_winner = offers(10, 100, takes: 2s)

fn empties(count: Size) -> List<(Text, Script)> { List.filled_by(count, at => ("e{at}", empty)) }

test "a slow winner's first page comes from the one other supplier that has flights" {
  var market = tight_market([("A", slow_winner), ("B", offers(10, 200))] + empties(38))
  trials = market.searches(1000)
  expect trials.count(trial => trial.pages[0].rows.size == 10) == 1000
  expect trials.count(trial => trial.ends_with(100)) == 1000
  expect trials.sum(trial => trial.asked.size) < 4000

  // A probe finds one that starts to fly the route.
  market.scripts["e37"] = offers(10, 50)
  expect market.searches(150).any(trial => trial.ends_with(50))
}

test "so it does if that supplier is listed last, once it has been heard from" {
  var market = tight_market([("A", slow_winner)] + empties(38) + [("B", offers(10, 200))])
  trials = market.searches(1000)
  heard_in = trials.find_where(trial => trial.asked.has("B")) else panic("B was never asked")
  expect trials[heard_in + 1..].count(trial => trial.pages[0].rows.size != 10) == 0
}

const quick_winner = offers(10, 100, takes: 110ms)

test "a more goes to the supplier that has further flights" {
  var market = tight_market([("A", quick_winner), ("B", offers(30, 200))] + empties(38))
  market.wanted.reserve = Budget { queries: 4, fees: 4 }
  market.actions = [(3s, :more)]
  _ = market.searches(500)
  expect market.searches(500).count(trial => flights(trial.last_page()) == span(0, 19)) == 500
}

test "so does the backup for a winner that seldom fails" {
  var market = tight_market([("A", quick_winner), ("B", offers(30, 200))] + empties(38))
  for _ in 0..10 {
    market.scripts["A"] = quick_winner
    _ = market.searches(499)
    market.scripts["A"] = Script { flights: none, takes: 110ms }
    expect market.search().ends_with(200)
  }
}

test "a quick supplier with no flights doesn't shut out the only one that has them" {
  (fee, queries) = each((10, 10), (1, 1))
  var scripts = [("A", Script { ..slow_winner, fee })] + empties(1)
  if each(false, true) { scripts.reverse() }
  var market = tight_market(scripts)
  market.wanted.budget.queries = queries

  trials = market.searches(1000)
  ended_empty = trials.count(trial => trial.last_page().rows.is_empty())
  expect ended_empty <= 3
  expect trials.count(trial => trial.ends_with(100)) == 1000 - ended_empty
}

test "a winner that has been sold out for a while is still asked" {
  var market =
    tight_market([("A", offers(10, 100)), ("B", offers(10, 200)), ("C", offers(10, 200))])
  _ = market.searches(50)

  // On the second route it's sold out from the start.
  (destination, sold_out_for) = each(("JFK", 5), ("CDG", 1))
  market.wanted.destination = destination
  market.scripts["A"] = empty
  _ = market.searches(sold_out_for)
  market.scripts["A"] = offers(10, 100)
  expect market.searches(200).count(trial => trial.ends_with(100)) == 200
}

test "ordinary searches need few questions, though half of the suppliers have nothing" {
  losers = List.filled_by(19, at => ("b{at}", offers(10, 200)))
  var market = tight_market([("A", offers(10, 100))] + losers + empties(20))
  var questions = 0
  for at in 0..1000 {
    market.wanted.destination = "place {at % 5}"
    questions += market.search().asked.size
  }

  expect questions <= 1500
}
