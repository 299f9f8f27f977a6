// Whole searches at the edges: with no suppliers or no time, with reports that come out of order or
// late, and with a planner that has to forget. Each starts from a planner, as a frontend would.

import ./forecast { Timing }
import ./lesson { Showing }
import ./market { abc_market, errs, has_nothing, lessons, questions, tight_market, usual_market }
import ./samples { answer, flights, names_of, page_of, showings_of }
import ./search { Search }
import ./settings { Settings }

// Returns a new planner's first search, for a test that makes the reports itself.
fn first_search(names: [Text], deadline: Duration = 1s) -> Search {
  var market = tight_market(names.map(name => (name, has_nothing)))
  market.wanted.deadline = deadline
  market.planner.start(market.wanted)
}

test "with no suppliers, the first tick ends a search with an empty page that isn't marked" {
  var search = first_search([])
  step = search.report(0s, :tick)
  page = page_of(step)
  expect page.rows == [] and page.is_final and not page.is_incomplete and not page.has_more
  expect step.wake_at is none and step.lesson is none
}

test "a deadline within the timer margin brings an empty page at once, and then the first row" {
  var search = first_search(["A", "B"], deadline: 15ms)
  step = search.report(0s, :tick)
  first = page_of(step)
  expect names_of(step.ask) == ["A", "B"] and first.rows == [] and not first.is_final
  expect first.is_incomplete and first.missing == ["A", "B"]

  second = page_of(search.report(10ms, answer("A", [(1, 100)])))
  expect flights(second) == [1] and second.is_incomplete and second.missing == ["B"]
}

test "an answer with an earlier time than the last report's counts as coming at that one" {
  var search = first_search(["A"])
  for at in [0s, 500ms] { _ = search.report(at, :tick) }
  step = search.report(200ms, answer("A", [(1, 100)]))
  expect page_of(step).is_final and not page_of(step).is_incomplete
  expect showings_of(step).map(each => each.timing) == [Timing { is_answer: true, took: 500ms }]
}

test "an answer at just the time limit is on the final page, and a silence then is a failure" {
  var search = first_search(["A", "B"])
  for at in [0s, 980ms] { _ = search.report(at, :tick) }
  step = search.report(5s, answer("A", [(1, 100)]))
  page = page_of(step)
  expect names_of(step.cancel) == ["B"] and page.is_final
  expect flights(page) == [1] and page.is_incomplete and page.missing == ["B"]
  expect showings_of(step) == [
    Showing { supplier: "A", timing: Timing { is_answer: true, took: 5s }, share: 1.0, offers: 1 },
    Showing { supplier: "B", timing: Timing { is_answer: false, took: 5s }, share: 0.0 },
  ]
}

test "a new planner that learns another's lessons searches just as that one does" {
  var first = abc_market(), second = abc_market()
  expect abc_market().search().asked == ["A", "B", "C"]
  for lesson in first.searches(50).flat_map(lessons) { second.planner.learn(lesson) }
  trial = second.search()
  expect trial.steps == first.search().steps
  expect trial.asked == ["A"] and trial.published_at == [100ms] and trial.last_page().is_final
}

test "a search in which nobody answered can push another route out of memory" {
  max_routes = each(1, 2)
  var market = usual_market(Settings { max_routes })
  usual = copy market.scripts
  market.wanted.destination = "CDG"
  for name in usual.keys() { market.scripts[name] = errs() }
  _ = market.search()

  market.wanted.destination = "JFK"
  market.scripts = usual
  expect market.planner.usual_count(market.wanted) == if max_routes == 1 { 0 } else { 10 }
  expect questions(market.search())
    == if max_routes == 1 { [(0s, "A"), (0s, "B")] } else { [(0s, "A")] }
}
