// What happens when the traveler asks for more.

import ./forecast { Timing }
import ./market {
  Market, Script, hangs, lessons, offers, offers_from, questions, span, steps_from, usual_market,
}
import ./messages { Event, Request, View }
import ./roster { Budget }
import ./samples { flights, names_of, prices }

test "each more adds a page's worth of what was found, and a refresh keeps them" {
  var market = Market.new([("A", offers(25, 100))])
  market.actions = [(2s, :more), (3s, :refresh), (4s, :more), (5s, :more)]
  trial = market.search()
  expect trial.published_at == [100ms, 2s, 3s, 4s, 5s]
  expect trial.pages.map(flights)
    == [span(0, 9), span(0, 19), span(0, 19), span(0, 24), span(0, 24)]
  expect trial.pages.all(page => page.is_final)
  expect trial.pages.map(page => page.has_more) == [true, true, true, false, false]
  for step in steps_from(trial, 2s) {
    expect step.ask == [] and step.wake_at is none and step.lesson is none
  }
}

test "a more publishes at once, and later bargains go below the page that it followed" {
  var market = Market.new([("A", offers(15, 200)), ("B", offers_from(20, 22, 30, takes: 1.5s))])
  var plain = copy market
  market.actions = [(500ms, :more), (1.2s, :more)]
  trial = market.search()
  expect trial.steps[0].1.ask.size == 2 and trial.published_at == [980ms, 1.2s, 1.5s]
  expect trial.pages.map(flights)
    == [span(0, 9), span(0, 14), span(0, 9) + span(20, 22) + span(10, 14)]
  expect trial.pages[1].missing == ["B"] and trial.pages[2].is_final

  // The lesson goes by the page size.
  [taught] = lessons(trial) else panic("there's one lesson")
  expect taught.showings[1].supplier == "B" and taught.showings[1].share.to_fixed(3) == "0.626"
  expect lessons(plain.search()) == [taught]
}

test "a more counts from the rows that the page has, which updates may have added to" {
  var market = Market.new([("A", offers(6, 200)), ("B", offers_from(20, 21, 30, takes: 1.5s))])
  market.wanted.page_size = 2
  market.actions = [(2s, :more)]
  pages = market.search().pages
  expect pages.map(flights) == [[0, 1], [20, 21, 0, 1], [20, 21, 0, 1, 2, 3]]
  expect pages[1].is_final and pages[1].has_more and pages[2].has_more
}

test "a more opens the reserve to a search that's still going, but not before its first page" {
  var market = Market.new([("A", offers(30, 200)), ("H", hangs), ("B", offers(30, 100))])
  market.wanted.budget = Budget { queries: 3, fees: 3 }
  market.wanted.reserve = each(Budget { queries: 1, fees: 0 }, Budget { queries: 0, fees: 1 })
  market.actions = [(500ms, :more), (2s, :more)]

  // A question is open, so the new one goes with the next wave.
  expect questions(market.search()) == [(0s, "A"), (0s, "H"), (2.1s, "B")]
}

test "a short search asks those that it wouldn't have, until it has enough" {
  scripts: List<(Text, Script)> = [
    ("A", offers(10, 100)),
    ("slow", offers_from(10, 11, 50, takes: 3s)),
    ("B", offers_from(20, 39, 200)),
    ("C", offers_from(40, 59, 200)),
  ]

  var market = Market.new(scripts)
  _ = market.searches(50)
  expect market.search().asked.sorted() == ["A", "slow"]

  market.actions = [(1s, :more)]
  trial = market.search()
  expect trial.asked[2..] == ["B"]

  // B fills the length, and the slow supplier's bargains come on top of that.
  expect flights(trial.last_page()) == span(0, 11) + span(20, 29)
}

test "a more only restarts the time limit if it leaves the search short" {
  (found, ends_at) = each((19, 7s), (20, 5s))
  var market = Market.new([("A", offers(found, 100)), ("H", hangs)])
  market.actions = [(2s, :more)]
  trial = market.search()
  expect trial.published_at == [980ms, 2s, ends_at] and trial.last_page().is_final

  // It's that limit which makes a silence a failure.
  [taught] = lessons(trial) else panic("there's one lesson")
  expect taught.showings[1].timing == Timing { is_answer: false, took: ends_at }
}

// Returns a market in which only the reserve can pay for B, and the traveler asks for more at 8 s.
fn market_with_a_reserve() -> Market {
  var market = Market.new([("A", offers(6, 200)), ("B", offers_from(4, 9, 100))])
  market.wanted.budget = Budget { queries: 2, fees: 2 }
  market.wanted.reserve = Budget { queries: 1, fees: 1 }
  market.actions = [(8s, :more)]
  market
}

test "a more reopens a search that's over, which teaches nothing further" {
  var market = market_with_a_reserve()
  market.actions.push((9s, :refresh))
  trial = market.search()
  expect questions(trial) == [(0s, "A"), (8s, "B")]
  expect trial.published_at == [100ms, 8s, 8.1s, 9s]
  expect lessons(trial).size == 1 and steps_from(trial, 100ms)[0].lesson is not none

  [first, reopened, last, refreshed] = trial.pages else panic("there are four pages")
  expect flights(first) == span(0, 5) and first.is_final and not first.is_incomplete
  expect reopened.rows == first.rows and not reopened.is_final
  expect reopened.is_incomplete and reopened.missing == ["B"]
  expect flights(last) == span(0, 9) and prices(last) == span(200, 203) + span(104, 109)
  expect last.is_final and last.is_out_of_order and not last.is_incomplete
  expect flights(refreshed) == span(4, 9) + span(0, 3)
  expect first.has_more and not last.has_more
}

test "a reopened search ends at its new time limit or a stop, and asks nobody again" {
  var market = market_with_a_reserve()
  market.scripts["B"] = offers_from(4, 9, 100, takes: 6s)
  (ends_at, event) = each((13s, Event.viewed(View { version: 1, row: 0 })), (10s, Event.stop))
  market.actions.extend([(10s, event), (15s, :more)])
  trial = market.search()
  expect questions(trial) == [(0s, "A"), (8s, "B")] and lessons(trial).size == 1
  expect trial.published_at == [100ms, 8s, ends_at, 15s]
  expect names_of(steps_from(trial, ends_at)[0].cancel) == ["B"]

  // B's answer came at 14 s.
  expect trial.steps.any(((at, _)) => at == 14s)
  for page in trial.pages[2..] {
    expect page.rows == trial.pages[0].rows and page.is_final and not page.has_more
    expect page.is_incomplete and page.missing == ["B"]
  }
}

test "a stop is for good, even once the search is over" {
  var market = market_with_a_reserve()
  market.actions.push((3s, :stop))
  trial = market.search()
  expect trial.asked == ["A"] and trial.published_at == [100ms, 8s]
  page = trial.last_page()
  expect flights(page) == span(0, 5) and page.is_final and not page.is_incomplete
  expect not page.has_more
}

test "a search that has spent its whole budget stays over" {
  var market = market_with_a_reserve()
  market.wanted.reserve = Budget { queries: 0, fees: 0 }
  market.wanted.budget.queries = 1
  trial = market.search()
  expect trial.asked == ["A"] and trial.published_at == [100ms, 8s]
  expect trial.pages.all(page => page.is_final and not page.has_more)
}

test "even a thin search leaves the reserve for a more" {
  var market = usual_market()
  market.wanted.budget = Budget { queries: 3, fees: 3 }
  market.wanted.reserve = Budget { queries: 2, fees: 0 }
  market.scripts["A"] = offers(1, 100)
  market.actions = [(2s, :more)]
  trial = market.search()
  expect questions(trial) == [(0s, "A"), (2s, "B"), (2.1s, "C")]
  expect trial.published_at[0] == 100ms and trial.pages[0].is_final
  expect prices(trial.pages[0]) == [100] and trial.pages[0].has_more
  expect flights(trial.last_page()) == span(0, 9) and trial.last_page().is_final
  expect prices(trial.last_page()) == [100] + span(201, 209) and not trial.last_page().has_more
}

fn market_with_fees(reserve: Budget) -> Market {
  var market = Market.new([
    ("A", Script { ..offers(6, 200), fee: 2 }),
    ("B", Script { ..offers_from(4, 9, 100), fee: 3 }),
  ])

  market.wanted = Request { ..market.wanted, budget: Budget { queries: 2, fees: 5 }, reserve }
  market.actions = [(2s, :more)]
  market
}

test "a reserve may be only of fees" {
  var market = market_with_fees(Budget { queries: 0, fees: 3 })
  expect questions(market.search()) == [(0s, "A"), (2s, "B")]
}

test "a reserve may be the whole budget" {
  var market = market_with_fees(Budget { queries: 2, fees: 5 })
  trial = market.search()
  first = trial.pages[0]
  expect trial.published_at[0] == 0s and first.rows == [] and first.is_final and first.is_incomplete
  expect first.has_more
  expect questions(trial) == [(2s, "A"), (2s, "B")] and trial.last_page().rows.size == 10
}

test "a search that has asked nobody when it first ends gives no lesson, then or later" {
  var market = Market.new([("A", offers(10, 100))])
  market.wanted.reserve = market.wanted.budget
  market.actions = [(2s, :more)]
  trial = market.search()
  expect questions(trial) == [(2s, "A")] and trial.published_at == [0s, 2s, 2.1s]
  first = trial.pages[0]
  expect first.rows == [] and first.is_final and first.is_incomplete and first.has_more
  expect prices(trial.last_page()) == span(100, 109) and trial.last_page().is_final
  expect lessons(trial) == []
}
