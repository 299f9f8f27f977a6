// What happens when a supplier drops a question.

import ./forecast { Timing }
import ./lesson { Showing }
import ./market {
  Script, Trial, dropping, hangs, has_nothing, lessons, offers, offers_from, questions, span,
  tight_market,
}
import ./messages { Event }
import ./roster { Budget }
import ./samples { answer, flights, names_of, new_search, prices, unknown, usually }
import ./settings { Settings }

const retrying = Settings { retry_window: 200ms }

fn showings(trial: Trial) -> List<Showing> { lessons(trial).flat_map(each => each.showings) }

// Returns the showing of a supplier that dropped its first question at 50 ms, and then failed.
fn failure(supplier: Str, took: Duration) -> Showing {
  Showing { supplier, timing: Timing { is_answer: false, took, dropped_after: 50ms }, share: 0.0 }
}

test "a dropped question is asked again at once, and its answer is the supplier's" {
  var market = tight_market([("A", dropping(offers(10, 100)))], retrying)
  trial = market.search()
  expect questions(trial) == [(0s, "A"), (50ms, "A")] and trial.published_at == [150ms]
  page = trial.last_page()
  expect flights(page) == span(0, 9) and prices(page) == span(100, 109)
  expect page.is_final and not page.is_incomplete and page.missing == []
  timing = Timing { is_answer: true, took: 150ms, dropped_after: 50ms }
  expect showings(trial) == [Showing { supplier: "A", timing, share: 1.0, offers: 10 }]
}

test "a supplier isn't asked a third time, however quickly its second question fails" {
  var search = new_search(unknown(["A"]), retrying)
  _ = search.report(0s, :tick)
  expect names_of(search.report(50ms, :failed("A")).ask) == ["A"]
  at = each(50ms, 100ms)
  step = search.report(at, :failed("A"))
  expect step.ask == [] and step.lesson?.showings == [failure("A", at)]
  page = step.publish else panic("the search is over")
  expect page.rows == [] and page.is_final and page.is_incomplete and not page.has_more
  expect page.missing == ["A"]
  expect search.report(120ms, each(Event.failed("A"), answer("A", []))) fails :already_reported("A")
}

test "a failure just within the window brings a second question" {
  var market = tight_market([("A", dropping(offers(10, 100), after: 199ms))], retrying)
  expect questions(market.search()) == [(0s, "A"), (199ms, "A")]
}

test "there's no second question after a slow failure or an empty answer, or by default" {
  (script, settings, ends_at) = each(
    (dropping(offers(10, 100), after: 200ms), retrying, 200ms),
    (Script { ..has_nothing, takes: 50ms }, retrying, 50ms),
    (dropping(offers(10, 100), after: 0s), Settings {}, 0s),
  )

  var market = tight_market([("A", script)], settings)
  trial = market.search()
  expect trial.asked == ["A"] and trial.published_at == [ends_at] and trial.last_page().is_final
}

test "there's no second question after a failure at the time limit" {
  var market = tight_market([("A", dropping(offers(10, 100), after: 100ms))], retrying)
  market.wanted.deadline = 100ms
  market.wanted.time_limit = 100ms
  trial = market.search()
  expect trial.asked == ["A"] and trial.published_at.last() == 100ms and trial.last_page().is_final
  expect trial.steps.all(((_, step)) => step.cancel == [])
}

test "a supplier is missing until its second question is answered" {
  var market = tight_market(
    [("A", dropping(offers(10, 100, takes: 1450ms))), ("B", offers(10, 200, takes: 20ms))],
    retrying,
  )

  trial = market.search()
  expect questions(trial) == [(0s, "A"), (0s, "B"), (50ms, "A")]
  expect trial.published_at == [980ms, 1.5s]
  [first, last] = trial.pages else panic("there are two pages")
  expect prices(first) == span(200, 209) and first.is_incomplete and first.missing == ["A"]
  expect flights(last) == flights(first) and prices(last) == span(100, 109)
  expect last.is_final and not last.is_incomplete
}

test "a second question that hangs is canceled once, and is timed from the first asking" {
  var market = tight_market([("A", dropping(hangs))], retrying)
  (leaves_at, ends_at) = each((1h, 5s), (1s, 1s))
  market.leaves_at = leaves_at
  trial = market.search()
  expect trial.steps.flat_map(((at, step)) => step.cancel.map(each => (at, each.name)))
    == [(ends_at, "A")]
  expect showings(trial) == [failure("A", ends_at)]
}

test "a canceled question gets no second try, whether it's the first or the second" {
  var search = new_search(unknown(["A"]), retrying)
  _ = search.report(0s, :tick)
  if each(false, true) {
    expect names_of(search.report(50ms, :failed("A")).ask) == ["A"]
  }

  stop = search.report(100ms, :stop)
  expect names_of(stop.cancel) == ["A"] and stop.lesson is none
  late = search.report(120ms, :failed("A"))
  expect late.ask == [] and late.publish is none and late.wake_at is none
}

test "a reopened search tries again too, with the window running from its own question" {
  var market =
    tight_market([("A", offers(6, 200)), ("B", dropping(offers_from(4, 9, 100)))], retrying)
  market.wanted.reserve = Budget { queries: 9, fees: 0 }
  market.actions = [(8s, :more)]
  trial = market.search()
  expect questions(trial) == [(0s, "A"), (8s, "B"), (8.05s, "B")]
  expect trial.published_at == [100ms, 8s, 8.15s] and lessons(trial).size == 1
  page = trial.last_page()
  expect flights(page) == span(0, 9) and prices(page) == span(200, 203) + span(104, 109)
  expect page.is_final and not page.is_incomplete
}

test "a second question has to fit the budget, and leaves the reserve alone even after a more" {
  var market = tight_market([("A", dropping(Script { ..offers(10, 100), fee: 3 }))], retrying)
  (queries, fees) = (each(1, 2), each(5, 6))
  spare = each(0, 4)
  market.wanted.budget = Budget { queries: queries + spare, fees: fees + spare }
  market.wanted.reserve = Budget { queries: spare, fees: spare }
  market.actions = [(60ms, :more)]
  expect market.search().asked.size == if queries == 2 and fees == 6 { 2 } else { 1 }
}

test "a second question doesn't wait for the wave gap, restart it or fill a wave" {
  var search = new_search(unknown(["A", "B", "C"]), Settings { ..retrying, wave_size: 1 })
  _ = search.report(0s, :tick)
  var late = copy search
  expect names_of(search.report(50ms, :failed("A")).ask) == ["A"]
  expect search.report(149ms, :tick).ask == []
  expect names_of(search.report(150ms, :tick).ask) == ["B"]

  expect names_of(late.report(160ms, :failed("A")).ask) == ["A", "B"]
}

test "a second question is paid for ahead of a wave that's due" {
  var market = tight_market(
    [("A", dropping(offers(10, 100), after: 150ms)), ("B", offers(10, 200))],
    Settings { ..retrying, wave_size: 1 },
  )

  market.wanted.budget.queries = 2
  expect questions(market.search()) == [(0s, "A"), (150ms, "A")]
}

test "a second question gets as long as any other before a backup is asked" {
  forecasts = [usually("best", 0.99, 100ms), usually("poor", 0.001, 100ms)]
  var search = new_search(forecasts, retrying)
  expect names_of(search.report(0s, :tick).ask) == ["best"]
  expect names_of(search.report(90ms, :failed("best")).ask) == ["best"]
  expect search.report(150ms, :tick).ask == []
  expect names_of(search.report(300ms, :tick).ask) == ["poor"]
}

test "a second question that doesn't matter is only canceled once more offers have come in" {
  straggler = usually("straggler", 0.02, 500ms)
  forecasts = [straggler, usually("best", 0.6, 100ms), usually("good", 0.38, 120ms)]
  var search = new_search(forecasts, retrying)
  expect search.report(0s, :tick).ask.size == 3
  _ = search.report(100ms, answer("best", [(1, 100)]))
  expect names_of(search.report(110ms, :failed("straggler")).ask) == ["straggler"]

  var empty_handed = copy search
  expect empty_handed.report(120ms, answer("good", [])).cancel == []

  step = search.report(120ms, answer("good", [(2, 100)]))
  expect names_of(step.cancel) == ["straggler"] and step.publish?.missing == ["straggler"]
  expect step.lesson is some(taught)
    and taught.showings.map(each => each.supplier) == ["best", "good"]
}

test "a second question that always answers in time is waited for" {
  var market = tight_market(
    [("A", dropping(offers(10, 100, takes: 750ms), after: 150ms)), ("B", offers(10, 200))],
    retrying,
  )

  market.wanted.time_limit = each(5s, 1s)
  for trial in market.searches(1000) {
    expect trial.published_at[0] == 900ms and prices(trial.pages[0]) == span(100, 109)
    expect trial.steps.all(((_, step)) => not names_of(step.cancel).has("A"))
  }
}

test "a second question is waited for if it takes as long as its supplier's answered first ones" {
  var market = tight_market([("A", hangs), ("B", offers(10, 200))], retrying)
  for at in 0..100 {
    market.scripts["A"] = if at % 4 == 0 { hangs } else { offers(10, 100) }
    _ = market.search()
  }

  market.scripts["A"] = dropping(offers(10, 100), after: 150ms)
  market.scripts["B"] = offers(10, 200, takes: 20ms)
  trial = market.search()
  expect trial.published_at[0] == 250ms and prices(trial.pages[0]) == span(100, 109)
  expect trial.steps.all(((_, step)) => not names_of(step.cancel).has("A"))
}

test "a second question that's too late for the first page gets a backup, and doesn't hold it up" {
  winner = offers(10, 100, takes: 900ms)
  var market = tight_market([("A", winner), ("B", offers(10, 200))], retrying)
  _ = market.searches(50)
  market.scripts["A"] = dropping(winner, after: 150ms)
  trial = market.search()
  expect trial.published_at == [250ms, 1050ms] and trial.ends_with(100)
  expect prices(trial.pages[0]) == span(200, 209)
}

type Millis = Int where 1 <= it <= 780
type DropTime = Int where 0 <= it <= 199

// The drops repeat, so that the planner has plenty to learn from.
test "a winner that's always in time fills every first page, whenever it drops its questions" (
  drops: [DropTime?; 4],
  takes: Millis,
  has_time_to_spare: Bool,
) {
  winner = offers(10, 100, takes: takes * 1ms)
  var market = tight_market([("A", winner), ("B", offers(10, 200))], retrying)
  market.wanted.time_limit = if has_time_to_spare { 5s } else { 1s }
  for at in 0..60 {
    market.scripts["A"] = Script { ..winner, drops_after: drops[at % 4].map(ms => ms * 1ms) }
    expect prices(market.search().pages[0]) == span(100, 109)
  }
}
