// What failures teach, and where that counts.

import ./market {
  Market, Script, abc_market, errs, hangs, has_nothing, lessons, offers, usual_market,
}

test "errors on routes that a supplier doesn't fly don't cost it the one that it wins" {
  var market = abc_market(), won = 0, filled = 0, asked_in_vain = 0
  for round in 0..300 {
    market.wanted.destination = "JFK"
    market.scripts["A"] = offers(10, 100)
    if market.search().ends_with(100) { won += 1 }

    market.scripts["A"] = errs()
    for at in 0..50 {
      market.wanted.destination = "place {(50 * round + at) % 200}"
      trial = market.search()
      if trial.last_page().rows.size == 10 { filled += 1 }
      if trial.asked.has("A") { asked_in_vain += 1 }
    }
  }

  expect won == 300
  expect filled == 15_000 and asked_in_vain < 3000
}

test "an outage on one route that it flies carries over to another" {
  var market = abc_market()
  for destination in ["CDG", "JFK"] {
    market.wanted.destination = destination
    _ = market.searches(50)
  }

  market.scripts["A"] = errs()
  _ = market.searches(40)
  market.wanted.destination = "CDG"
  expect market.search().asked[0] != "A"
}

// Returns a market that has had 50 good searches, and then these, in which everyone did the same.
fn market_after(script: Script, searches: Size) -> Market {
  var market = usual_market()
  usual = copy market.scripts
  for name in usual.keys() { market.scripts[name] = script }
  expect market.searches(searches).all(trial => lessons(trial).size == 1)
  market.scripts = usual
  market
}

test "after everyone has been down, a search doesn't settle for the favorite's one flight" {
  (script, searches) = each((errs(), 5), (errs(), 30), (hangs, 5))
  var market = market_after(script, searches)
  market.scripts["A"] = offers(1, 100)
  expect market.searches(20).count(trial => trial.last_page().rows.size == 10) == 20
}

test "empty answers do lower the usual count" {
  market = market_after(has_nothing, 5)
  expect market.planner.usual_count(market.wanted) == 0
}
