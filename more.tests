// What happens when the traveler asks for more.

import ./forecast { Timing }
import ./market { Market, Script, Trial, hangs, offers }
import ./roster { Budget }
import ./search { Event, Page, Step }

// Offers flights `first` to `last`, each at `price` plus its number.
fn offers_from(first: Size, last: Size, price: Int, takes: Duration = 100ms) -> Script {
  Script { flights: span(first, last).map(number => (number, price + number)), takes }
}

fn span(first: Size, last: Size) -> List<Int> { List.filled_by(last + 1 - first, at => first + at) }
fn flights(page: Page) -> List<Int> { page.rows.map(row => Int(row.legs[0].number)) }

// Returns who was asked, and when.
fn questions(trial: Trial) -> List<(Duration, Text)> {
  trial.steps.flat_map(((at, step)) => step.ask.map(supplier => (at, supplier.name)))
}

fn steps_from(trial: Trial, start: Duration) -> List<Step> {
  trial.steps.filter(((at, _)) => at >= start).map(((_, step)) => step)
}

test "each more adds a page's worth of what was found, and a refresh keeps them" {
  var market = Market.new([("A", offers(25, 100))])
  market.actions = [(2s, :more), (3s, :refresh), (4s, :more), (5s, :more)]
  trial = market.search()
  expect trial.published_at == [100ms, 2s, 3s, 4s, 5s]
  expect trial.pages.map(flights)
    == [span(0, 9), span(0, 19), span(0, 19), span(0, 24), span(0, 24)]
  expect trial.pages.all(page => page.is_final)
  for step in steps_from(trial, 2s) {
    expect step.ask == [] and step.wake_at is none and step.lesson is none
  }
}

test "a more publishes at once, and later bargains go below the page that it followed" {
  var market = Market.new([("A", offers(15, 200)), ("B", offers_from(20, 22, 30, takes: 1.5s))])
  var plain = copy market
  market.actions = [(500ms, :more), (1.2s, :more)]
  trial = market.search()
  expect trial.steps[0].1.ask.size == 2 and trial.published_at == [980ms, 1.2s, 1.5s]
  expect trial.pages.map(flights)
    == [span(0, 9), span(0, 14), span(0, 9) + span(20, 22) + span(10, 14)]
  expect trial.pages[1].missing == ["B"] and trial.pages[2].is_final

  // The lesson goes by the page size.
  [lesson] = trial.steps.filter_map(((_, step)) => step.lesson) else panic("there's one lesson")
  expect lesson.showings[1].supplier == "B" and lesson.showings[1].share.to_fixed(3) == "0.626"
  expect plain.search().steps.filter_map(((_, step)) => step.lesson) == [lesson]
}

test "a more counts from the rows that the page has, which updates may have added to" {
  var market = Market.new([("A", offers(6, 200)), ("B", offers_from(20, 21, 30, takes: 1.5s))])
  market.wanted.page_size = 2
  market.actions = [(2s, :more)]
  pages = market.search().pages
  expect pages.map(flights) == [[0, 1], [20, 21, 0, 1], [20, 21, 0, 1, 2, 3]]
  expect pages[1].is_final
}

test "a more opens the reserve to a search that's still going, but not before its first page" {
  var market = Market.new([("A", offers(30, 200)), ("H", hangs), ("B", offers(30, 100))])
  market.wanted.budget = Budget { queries: 3, fees: 3 }
  market.wanted.reserve = each(Budget { queries: 1, fees: 0 }, Budget { queries: 0, fees: 1 })
  market.actions = [(500ms, :more), (2s, :more)]

  // A question is open, so the new one goes with the next wave.
  expect questions(market.search()) == [(0s, "A"), (0s, "H"), (2.1s, "B")]
}

test "a short search asks those that it wouldn't have, until it has enough" {
  scripts: List<(Text, Script)> = [
    ("A", offers(10, 100)),
    ("slow", offers_from(10, 11, 50, takes: 3s)),
    ("B", offers_from(20, 39, 200)),
    ("C", offers_from(40, 59, 200)),
  ]

  var market = Market.new(scripts)
  _ = market.searches(50)
  expect market.search().asked.sorted() == ["A", "slow"]

  market.actions = [(1s, :more)]
  trial = market.search()
  expect trial.asked[2..] == ["B"]

  // B fills the length, and the slow supplier's bargains come on top of that.
  expect flights(trial.last_page()) == span(0, 11) + span(20, 29)
}

test "a more only restarts the time limit if it leaves the search short" {
  (found, ends_at) = each((19, 7s), (20, 5s))
  var market = Market.new([("A", offers(found, 100)), ("H", hangs)])
  market.actions = [(2s, :more)]
  trial = market.search()
  expect trial.published_at == [980ms, 2s, ends_at] and trial.last_page().is_final

  // It's that limit which makes a silence a failure.
  [lesson] = trial.steps.filter_map(((_, step)) => step.lesson) else panic("there's one lesson")
  expect lesson.showings[1].timing == Timing { is_answer: false, took: ends_at }
}
