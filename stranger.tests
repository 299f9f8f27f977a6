// What happens on a route that some suppliers don't fly.

import ./market {
  Script, Trial, dropping, empties, errs, hangs, has_nothing, lessons, offers, questions, span,
  tight_market, usual_market,
}
import ./messages { Request }
import ./roster { Budget }
import ./samples { flights }
import ./settings { Settings }

const slow_winner = offers(10, 100, takes: 2s)

test "a slow winner's first page comes from the one other supplier that has flights" {
  var market = tight_market([("A", slow_winner), ("B", offers(10, 200))] + empties(38))
  trials = market.searches(1000)
  expect trials.count(trial => trial.pages[0].rows.size == 10) == 1000
  expect trials.count(trial => trial.ends_with(100)) == 1000
  expect trials.sum(trial => trial.asked.size) < 4000

  // A probe finds one that starts to fly the route.
  market.scripts["e37"] = offers(10, 50)
  expect market.searches(150).any(trial => trial.ends_with(50))
}

test "a supplier that's listed after 38 empty ones fills every first page once it has been heard from" {
  var market = tight_market([("A", slow_winner)] + empties(38) + [("B", offers(10, 200))])
  trials = market.searches(1000)
  heard_in = trials.find_where(trial => trial.asked.has("B")) else panic("B was never asked")
  expect trials[heard_in + 1..].count(trial => trial.pages[0].rows.size != 10) == 0
}

const quick_winner = offers(10, 100, takes: 110ms)

test "a more goes to the supplier that has further flights" {
  var market = tight_market([("A", quick_winner), ("B", offers(30, 200))] + empties(38))
  market.wanted.reserve = Budget { queries: 4, fees: 4 }
  market.actions = [(3s, :more)]
  _ = market.searches(500)
  expect market.searches(500).count(trial => flights(trial.last_page()) == span(0, 19)) == 500
}

test "the backup for a winner that seldom fails is the supplier that has flights" {
  var market = tight_market([("A", quick_winner), ("B", offers(30, 200))] + empties(38))
  for _ in 0..10 {
    market.scripts["A"] = quick_winner
    _ = market.searches(499)
    market.scripts["A"] = errs(after: 110ms)
    expect market.search().ends_with(200)
  }
}

test "a quick supplier with no flights doesn't shut out the only one that has them" {
  (fee, queries) = each((10, 10), (1, 1))
  var scripts = [("A", Script { ..slow_winner, fee })] + empties(1)
  if each(false, true) { scripts.reverse() }
  var market = tight_market(scripts)
  market.wanted.budget.queries = queries

  trials = market.searches(1000)
  ended_empty = trials.count(trial => trial.last_page().rows.is_empty())
  expect ended_empty <= 3
  expect trials.count(trial => trial.ends_with(100)) == 1000 - ended_empty
}

// This is a limit, which README.md gives.
test "a supplier that stops flying a route can take the budget, and one that never flew it can't" {
  has_flown = each(true, false)
  var market =
    tight_market([("A", slow_winner), ("B", if has_flown { offers(10, 200) } else { has_nothing })])
  _ = market.searches(20)
  market.scripts["B"] = has_nothing
  market.wanted.budget.queries = 1
  for trial in market.searches(100) {
    if has_flown {
      expect trial.asked == ["B"] and trial.last_page().rows == []
    } else {
      expect trial.asked == ["A"] and trial.ends_with(100)
    }
  }
}

test "a winner that has been sold out for a while is still asked" {
  var market = usual_market()

  // On the second route it's sold out from the start.
  (destination, sold_out_for) = each(("JFK", 5), ("CDG", 1))
  market.wanted.destination = destination
  market.scripts["A"] = has_nothing
  _ = market.searches(sold_out_for)
  market.scripts["A"] = offers(10, 100)
  expect market.searches(200).count(trial => trial.ends_with(100)) == 200
}

test "ordinary searches need few questions, though half of the suppliers have nothing" {
  losers = List.filled_by(19, at => ("b{at}", offers(10, 200)))
  var market = tight_market([("A", offers(10, 100))] + losers + empties(20))
  var questions = 0
  for at in 0..1000 {
    market.wanted.destination = "place {at % 5}"
    questions += market.search().asked.size
  }

  expect questions <= 1500
}

type Few = Int where 0 <= it <= 5
type Habit = flies | flies_slowly | has_nothing | errs | stalls | drops_and_has_nothing

// A supplier has a habit on each of two routes, and a third on both once the market has changed.
type Seller { habits: [Habit; 3], price: Few, flights: Few, fee: Few }

fn Seller.script(self, habit: Habit) -> Script {
  flying = offers(2 * @flights + 1, 100 * @price)
  script = match habit {
    :flies => flying
    :flies_slowly => Script { ..flying, takes: 2s }
    :has_nothing => has_nothing
    :errs => errs()
    :stalls => hangs
    :drops_and_has_nothing => dropping(has_nothing)
  }

  Script { ..script, fee: @fee }
}

// What the lessons have said of one supplier on one route.
type Record { offers: Int = 0, answers: Int = 0, failures: Int = 0, unheard_for: Int = 0 }

fn Record.is_stranger(self) -> Bool { @offers == 0 and (@answers >= 3 or @failures >= 10) }

// Returns the strangers that a search turned to while it could pay for someone else.
fn out_of_turn(
  trial: Trial,
  wanted: Request,
  more_at: Duration,
  fees: Map<Text, Int>,
  records: Map<Text, Record>,
) -> List<Text> {
  var asked = List<Text>(), found = List<Text>()
  for (at, name) in questions(trial) {
    held_back = if at < more_at { wanted.reserve.fees } else { 0 }
    left = wanted.budget.fees - held_back - asked.sum(each => fees[each])
    has_choice = records.any((other, record) => {
      not record.is_stranger() and not asked.has(other) and fees[other] <= left
    })

    if has_choice and records[name].is_stranger() and not asked.has(name) { found.push(name) }
    asked.push(name)
  }

  found
}

type Limits { queries: Few, fees: Few, spare: Few, wave_size: Few, tolerance: Few }

test "only a probe goes to a stranger while someone else can be paid for" (
  sellers: [Seller; 6],
  limits: Limits,
) {
  names = List.filled_by(6, at => "s{at}")
  settings = Settings {
    wave_size: limits.wave_size + 1,
    tolerance: F64(limits.tolerance) / 20.0,
    probe_after: 8,
    retry_window: 200ms,
  }

  scripts = List.filled_by(6, at => (names[at], sellers[at].script(:flies)))
  fees = Map.of(scripts, ((name, script)) => (name, Int(script.fee)))
  var market = tight_market(scripts, settings)
  spare = limits.spare
  market.wanted.budget = Budget {
    queries: limits.queries + 1 + spare,
    fees: 3 * limits.fees + spare,
  }

  market.wanted.reserve = Budget { queries: spare, fees: spare }

  // No tick or reply comes at just this time.
  more_at = 3001ms
  market.actions = [(more_at, :more)]

  var routes = List.filled(2, Map.of(names, name => (name, Record {})))
  for round in 0..80 {
    route = round % 2
    market.wanted.destination = "place {route}"
    for at, seller in sellers {
      market.scripts[names[at]] = seller.script(seller.habits[if round < 50 { route } else { 2 }])
    }

    trial = market.search()
    edit records = routes[route]
    probes = out_of_turn(trial, market.wanted, more_at, fees, records)
    expect probes.size <= 1 and probes.all(name => records[name].unheard_for >= 8)

    for lesson in lessons(trial) {
      for name in names { records[name].unheard_for += 1 }
      for showing in lesson.showings {
        edit record = records[showing.supplier]
        record.unheard_for = 0
        record.offers += showing.offers
        if showing.timing.is_answer { record.answers += 1 } else { record.failures += 1 }
      }
    }
  }
}
