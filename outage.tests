// What failures teach, and where that counts.

import ./market { Market, Script, abc_market, errs, hangs, offers }

test "errors on routes that a supplier doesn't fly don't cost it the one that it wins" {
  var market = abc_market(), won = 0, filled = 0, asked_in_vain = 0
  for round in 0..300 {
    market.wanted.destination = "JFK"
    market.scripts["A"] = offers(10, 100)
    if market.search().ends_with(100) { won += 1 }

    market.scripts["A"] = errs()
    for at in 0..50 {
      market.wanted.destination = "place {(50 * round + at) % 200}"
      trial = market.search()
      if trial.last_page().rows.size == 10 { filled += 1 }
      if trial.asked.has("A") { asked_in_vain += 1 }
    }
  }

  expect won == 300
  expect filled == 15_000 and asked_in_vain < 3000
}

test "an outage on one route that it flies carries over to another" {
  var market = abc_market()
  for destination in ["CDG", "JFK"] {
    market.wanted.destination = destination
    _ = market.searches(50)
  }

  market.scripts["A"] = errs()
  _ = market.searches(40)
  market.wanted.destination = "CDG"
  expect market.search().asked[0] != "A"
}

test "a hung supplier is soon left out, though travelers always leave before the time limit" {
  var market = Market.new([
    ("A", Script { ..offers(10, 100), fee: 0 }),
    ("B", Script { ..offers(10, 200), fee: 0 }),
    ("H", hangs),
  ])

  market.leaves_at = 3s
  expect market.searches(200).count(trial => trial.asked.has("H")) <= 25
}

test "a winner is back for good once it answers after an outage" {
  names: List<Text> = ["A", "B", "C", "D", "E", "F"]
  var market = Market.new(List.filled_by(6, at => (names[at], offers(10, 100 + 50 * at))))
  _ = market.searches(100)
  market.scripts["A"] = errs()
  _ = market.searches(30)
  market.scripts["A"] = offers(10, 100)

  was_asked = market.searches(1000).map(trial => trial.asked.has("A"))
  expect was_asked.count(each => not each) <= 110
  expect was_asked.find(true) is some(first) and was_asked[first..].all(each => each)
}
