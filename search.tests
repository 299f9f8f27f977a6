import ./forecast { Timing }
import ./lesson { Showing }
import ./messages { Answer, View }
import ./samples {
  answer, flights, leg, names_of, new_search, page_of, request, showings_of, unknown, usually,
}
import ./trips { Leg, Offer }

// Returns a search that has asked a, b and c, and published a's three flights at its deadline.
fn search_with_a_page() -> Search {
  var search = new_search(unknown(["a", "b", "c"]))
  _ = search.report(0s, :tick)
  _ = search.report(100ms, answer("a", [(1, 100), (2, 200), (3, 300)]))
  _ = search.report(980ms, :tick)
  search
}

test "the next wave goes when the last has replied, or has had its time" {
  var search = new_search(unknown(["a", "b", "c", "d", "e"]), Settings { wave_size: 2 })
  first = search.report(0s, :tick)
  expect names_of(first.ask) == ["a", "b"] and first.wake_at == 150ms
  expect search.report(10ms, :failed("a")).ask == []
  expect names_of(search.report(20ms, answer("b", [])).ask) == ["c", "d"]
  expect search.report(169ms, :tick).ask == []
  expect names_of(search.report(170ms, :tick).ask) == ["e"]
}

test "when everyone has answered, the page is complete and the search is over" {
  var search = new_search(unknown(["a", "b"]))
  _ = search.report(0s, :tick)
  expect search.report(10ms, answer("a", [(1, 300), (2, 200)])).publish is none
  step = search.report(20ms, answer("b", [(1, 100)]))
  expect flights(page_of(step)) == [1, 2] and page_of(step).rows[0].supplier == "b"
  expect page_of(step).is_final and not page_of(step).is_incomplete and step.wake_at is none
}

test "the first page goes out just before the deadline, and names who is missing" {
  var search = new_search(unknown(["a", "b", "c"]))
  _ = search.report(0s, :tick)
  _ = search.report(10ms, :failed("a"))
  early = search.report(979ms, :tick)
  expect early.publish is none and early.wake_at == 980ms
  page = page_of(search.report(980ms, :tick))
  expect page.is_incomplete and page.missing == ["a", "b", "c"] and not page.is_final

  // The page was empty, so the first offers go straight out.
  expect flights(page_of(search.report(990ms, answer("b", [(1, 100)])))) == [1]
}

test "the last offers of a large answer count as much as the first" {
  var search = new_search(unknown(["a", "b"]))
  _ = search.report(0s, :tick)
  _ = search.report(10ms, answer("a", List.filled_by(3000, n => (n, 9000 - n))))
  one_bargain = List.filled_by(3000, n => (n, if n == 2998 { 50 } else { 9999 }))
  rows = page_of(search.report(20ms, answer("b", one_bargain))).rows
  expect rows.map(row => "{row.supplier}: {row.reference}")
    == ["b: BA2998 at 50", "a: BA2999 at 6001", "a: BA2997 at 6003"]
}

test "a flight has one row, whatever white space is around its codes" {
  var search = new_search(unknown(["A", "B"]))
  _ = search.report(0s, :tick)
  _ = search.report(100ms, answer("A", [(117, 500)]))
  padded = Leg { ..leg(117), carrier: "BA\u{a0}", origin: "\u{3000}LHR" }
  offers: List<Offer> = [Offer { legs: [padded], price: 450, reference: "padded" }]
  expect page_of(search.report(100ms, :answered(Answer { supplier: "B", offers }))).rows
    == [Row { id: 0, legs: [leg(117)], price: 450, supplier: "B", reference: "padded" }]
}

test "an empty page is only complete if every supplier had nothing" {
  var penniless = new_search(unknown(["a"]), wanted: Request {
    ..request(),
    budget: Budget { queries: 0, fees: 0 },
  })

  expect page_of(penniless.report(0s, :tick)).is_incomplete

  var overslept = new_search(unknown(["a"]))
  step = overslept.report(1h, :tick)
  expect step.ask == [] and page_of(step).is_incomplete

  var sold_out = new_search(unknown(["a"]))
  _ = sold_out.report(0s, :tick)
  expect not page_of(sold_out.report(10ms, answer("a", []))).is_incomplete
}

test "open questions are canceled at the time limit or a stop, and late replies are ignored" {
  var search = search_with_a_page()
  (at, event) = each((5s, Event.tick), (2s, Event.stop))
  step = search.report(at, event)
  expect names_of(step.cancel) == ["b", "c"] and step.wake_at is none
  expect page_of(step).is_final and page_of(step).missing == ["b", "c"]

  expect search.report(6s, answer("b", [(9, 1)])).publish is none
  expect search.report(6s, :failed("c")).publish is none
  expect flights(page_of(search.report(7s, :refresh))) == [1, 2, 3]
}

test "updates are spaced out" {
  var search = search_with_a_page()
  expect search.report(1s, answer("b", [(4, 50)])).publish is none
  early = search.report(1700ms, :tick)
  expect early.publish is none and early.wake_at == 1730ms
  expect flights(page_of(search.report(1730ms, :tick))) == [4, 1, 2, 3]
}

test "an answer that changes no row brings no update" {
  var search = search_with_a_page()
  expect search.report(2s, answer("b", [(1, 100), (4, 400)])).publish is none
}

test "seen rows stay put until a refresh" {
  var search = search_with_a_page()
  _ = search.report(1s, :viewed(View { version: 1, row: 1 }))
  update = search.report(2s, answer("b", [(4, 50), (2, 70)]))
  expect flights(page_of(update)) == [1, 2, 4, 3] and page_of(update).rows[1].price == 70
  expect page_of(update).is_out_of_order

  refreshed = search.report(2100ms, :refresh)
  expect flights(page_of(refreshed)) == [4, 2, 1] and not page_of(refreshed).is_out_of_order
  expect refreshed.ask == []

  // A view of the old page says nothing about the new one.
  _ = search.report(2200ms, :viewed(View { version: 2, row: 0 }))
  expect flights(page_of(search.report(3s, answer("c", [(5, 10)])))) == [5, 4, 2, 1]
}

test "a view of the page that a refresh brings counts" {
  var search = search_with_a_page()
  refreshed = page_of(search.report(1s, :refresh))
  _ = search.report(1100ms, :viewed(View { version: refreshed.version, row: 1 }))
  expect flights(page_of(search.report(2s, answer("b", [(4, 50)])))) == [1, 2, 4, 3]
}

test "a refresh doesn't hurry the first page" {
  var search = new_search(unknown(["a"]))
  _ = search.report(0s, :tick)
  expect search.report(10ms, :refresh).publish is none
}

test "a more that gets in ahead of a late timer still restarts the time limit" {
  var search = search_with_a_page()
  step = search.report(6s, :more)
  expect step.cancel == [] and step.lesson is none and not page_of(step).is_final
  expect search.report(10_999ms, :tick).wake_at == 11s
  expect names_of(search.report(11s, :tick).cancel) == ["b", "c"]
}

test "a report that can't be true is refused" {
  var search = search_with_a_page()
  expect search.report(2s, :failed("z")) fails :not_asked("z")
  expect search.report(2s, answer("a", [])) fails :already_reported("a")
  expect search.report(2s, :viewed(View { version: 2, row: 0 })) fails :not_published(_)
  expect search.report(2s, :viewed(View { version: 1, row: 3 })) fails :not_published(_)
  expect new_search(unknown(["a"])).report(0s, answer("a", [])) fails :not_asked("a")
}

test "a supplier that rarely wins isn't asked, and isn't missing" {
  var search = new_search([usually("best", 0.98, 100ms), usually("poor", 0.02, 100ms)])
  expect names_of(search.report(0s, :tick).ask) == ["best"]
  step = search.report(100ms, answer("best", [(1, 100)]))
  expect step.ask == [] and page_of(step).is_final and not page_of(step).is_incomplete
}

test "a supplier that rarely wins is asked if the favorite fails or has nothing" {
  var search = new_search([usually("best", 0.98, 100ms), usually("poor", 0.02, 100ms)])
  _ = search.report(0s, :tick)
  step = search.report(100ms, each(Event.failed("best"), answer("best", [])))
  expect names_of(step.ask) == ["poor"] and step.publish is none
}

test "with no tolerance, even the poorest supplier is asked and waited for" {
  var search = new_search(
    [usually("best", 0.6, 100ms), usually("good", 0.4, 100ms), usually("poor", 1e-9, 2s)],
    Settings { tolerance: 0.0 },
  )

  expect names_of(search.report(0s, :tick).ask) == ["best", "good", "poor"]
  _ = search.report(90ms, answer("good", [(1, 200)]))
  expect search.report(100ms, answer("best", [(1, 100)])).publish is none
  expect page_of(search.report(980ms, :tick)).missing == ["poor"]
  expect flights(page_of(search.report(2s, answer("poor", [(2, 50)])))) == [2, 1]
}

test "the first page doesn't wait for a favorite that's never in time, but the search does" {
  var search = new_search([usually("slow", 0.98, 3s), usually("quick", 0.02, 100ms)])
  expect names_of(search.report(0s, :tick).ask) == ["slow", "quick"]
  first = search.report(100ms, answer("quick", [(1, 100)]))
  expect page_of(first).missing == ["slow"] and first.cancel == []
  expect flights(page_of(search.report(3s, answer("slow", [(2, 50)])))) == [2, 1]
}

test "the first page waits for a favorite that's usually in time" {
  var search = new_search([usually("best", 0.7, 800ms), usually("quick", 0.3, 100ms)])
  _ = search.report(0s, :tick)
  expect search.report(100ms, answer("quick", [(1, 100)])).publish is none
  expect flights(page_of(search.report(800ms, answer("best", [(2, 50)])))) == [2, 1]
}

test "a straggler that's unlikely to matter is canceled, unless there's something to learn" {
  (is_probe, is_stale) = (each(false, true), each(false, true))
  is_heard_out = is_probe or is_stale
  straggler = Forecast { ..usually("straggler", 0.02, 500ms), is_probe, is_stale }
  var search = new_search([straggler, usually("best", 0.98, 100ms)])
  _ = search.report(0s, :tick)
  step = search.report(100ms, answer("best", [(1, 100)]))
  expect page_of(step).missing == ["straggler"] and page_of(step).is_final == not is_heard_out
  expect step.cancel.size == if is_heard_out { 0 } else { 1 }
}

test "a probe is asked however little is expected of it" {
  probe = Forecast { ..usually("probe", 0.001, 100ms), is_probe: true }
  var search = new_search([usually("best", 0.98, 100ms), usually("poor", 0.01, 100ms), probe])
  expect names_of(search.report(0s, :tick).ask) == ["best", "probe"]
}

test "while there's nothing to show, even a long shot is asked and waited for" {
  var search = new_search([usually("tardy", 0.5, 1h)])
  expect names_of(search.report(0s, :tick).ask) == ["tardy"]
  expect search.report(500ms, :tick).publish is none
  expect not page_of(search.report(4s, :tick)).is_final
}

fn stranger(name: Str, share: F64) -> Forecast {
  Forecast { ..usually(name, share, 100ms), footing: :stranger }
}

test "nobody is paid for the sake of a stranger's share, which it has from other routes" {
  var search =
    new_search([usually("best", 0.98, 100ms), usually("poor", 0.01, 100ms), stranger("x", 0.9)])
  expect names_of(search.report(0s, :tick).ask) == ["best"]
  expect page_of(search.report(100ms, answer("best", [(1, 100)]))).is_final
}

test "a stranger is asked once there's nobody else, and gets its second try" {
  var search = new_search([usually("best", 0.98, 100ms), stranger("x", 0.001)], Settings {
    retry_window: 200ms,
  })

  expect names_of(search.report(0s, :tick).ask) == ["best"]
  expect names_of(search.report(100ms, answer("best", [])).ask) == ["x"]
  expect names_of(search.report(150ms, :failed("x")).ask) == ["x"]
}

test "a stranger that led the plan gives way to a supplier that a more can pay for" {
  dear = Forecast { ..usually("dear", 0.5, 100ms), supplier: Supplier { name: "dear", fee: 1 } }
  budget = Budget { queries: 1, fees: 1 }
  wanted = Request { ..request(), budget, reserve: budget }
  var search = new_search([stranger("x", 0.5), dear], wanted: wanted)
  expect page_of(search.report(0s, :tick)).is_final
  expect names_of(search.report(1s, :more).ask) == ["dear"]
}

test "a lesson credits the cheapest offers, whatever order the page was in" {
  var search = search_with_a_page()
  _ = search.report(1s, :viewed(View { version: 1, row: 2 }))
  expect search.report(2s, answer("b", [(4, 50), (1, 100)])).lesson is none

  total = 1.0 + 1.0 / 2.0 + 1.0 / 3.0
  expect showings_of(search.report(5s, :tick)) == [
    Showing {
      supplier: "a",
      timing: Timing { is_answer: true, took: 100ms },
      share: (1.0 / 2.0 + 1.0 / 3.0) / total,
      offers: 3,
    },
    Showing {
      supplier: "b",
      timing: Timing { is_answer: true, took: 2s },
      share: 1.0 / total,
      offers: 2,
    },
    Showing { supplier: "c", timing: Timing { is_answer: false, took: 5s }, share: 0.0 },
  ]

  expect search.report(6s, :refresh).lesson is none
}

test "nothing is learned from a question that was canceled early, or a search that was stopped early" {
  var search = new_search([usually("straggler", 0.02, 500ms), usually("best", 0.98, 100ms)])
  _ = search.report(0s, :tick)
  expect showings_of(search.report(100ms, answer("best", [(1, 100)]))).map(each => each.supplier)
    == ["best"]

  var stopped = search_with_a_page()
  expect stopped.report(990ms, :stop).lesson is none
}

test "nothing is learned from a search that ran out of time, or was stopped, before it could ask" {
  var search = new_search(unknown(["a"]))
  (at, event) = each((5s, Event.tick), (2s, Event.stop))
  step = search.report(at, event)
  expect page_of(step).is_final and step.lesson is none
}

test "a stop at or past the time limit teaches what the limit would have" {
  var search = search_with_a_page()
  _ = search.report(2s, answer("b", [(4, 50)]))

  var timed_out = copy search
  at = each(5s, 6s)
  expect search.report(at, :stop).lesson == timed_out.report(at, :tick).lesson
}

test "a favorite that hangs gets a backup, however poor, in time for the first page" {
  var search = new_search([usually("best", 0.99, 100ms), usually("poor", 0.001, 100ms)])
  expect names_of(search.report(0s, :tick).ask) == ["best"]
  expect names_of(search.report(150ms, :tick).ask) == ["poor"]
  _ = search.report(250ms, answer("poor", [(1, 100)]))
  expect flights(page_of(search.report(980ms, :tick))) == [1]
}

test "a backup isn't paid for and canceled in one step" {
  var search = new_search([
    usually("best", 0.5, 100ms),
    usually("good", 0.46, 100ms),
    usually("backup", 0.02, 100ms),
    usually("spare", 0.02, 100ms),
  ])

  expect names_of(search.report(0s, :tick).ask) == ["best", "good"]
  _ = search.report(90ms, answer("best", [(1, 100)]))

  // Together the last two are worth asking, though neither is by itself.
  step = search.report(100ms, :failed("good"))
  expect names_of(step.ask) == ["backup"] and step.cancel == []
  expect page_of(search.report(200ms, answer("backup", [(1, 50)]))).rows[0].supplier == "backup"
}

test "a backup isn't canceled by a report that brings no offers" {
  var search = new_search([
    usually("best", 0.5, 100ms),
    usually("good", 0.46, 100ms),
    usually("backup", 0.02, 200ms),
    usually("spare", 0.02, 200ms),
  ])

  _ = search.report(0s, :tick)
  _ = search.report(90ms, answer("best", [(1, 100)]))
  expect names_of(search.report(100ms, :failed("good")).ask) == ["backup"]

  event = each(Event.viewed(View { version: 1, row: 0 }), Event.refresh, Event.tick)
  expect search.report(101ms, event).cancel == []
  expect search.report(250ms, :tick).cancel == []
  expect page_of(search.report(300ms, answer("backup", [(1, 50)]))).rows[0].supplier == "backup"
}

// Returns the forecast for a supplier that never wins, and usually has this many flights.
fn loser(name: Str, usual_offers: Size, took: Duration = 100ms) -> Forecast {
  Forecast { ..usually(name, 1e-6, took), usual_offers }
}

// Returns a search on a route that usually has ten flights, which has just asked its favorite.
fn search_for_ten(others: [Forecast], settings: Settings = Settings {}) -> Search {
  forecasts = [usually("best", 0.99, 100ms)] + others
  var search =
    new_search(forecasts, settings, Request { ..request(), page_size: 10 }, usual_count: 10)
  expect names_of(search.report(0s, :tick).ask) == ["best"]
  search
}

test "a thin search asks one backup if that's likely to be enough, and another when it hangs" {
  names = List.filled_by(10, at => "s{at}")
  settings = Settings { tolerance: each(0.05, 1.0) }
  var search = search_for_ten(names.map(name => loser(name, 10)), settings)
  expect names_of(search.report(100ms, answer("best", [(1, 100)])).ask) == ["s0"]
  for at in 1..10 {
    step = search.report(100ms + at * 150ms, :tick)
    expect names_of(step.ask) == [names[at]] and step.cancel == []
  }
}

test "a thin search asks a whole wave of suppliers that usually have too few flights" {
  others = [
    loser("a", 0),
    loser("b", 0),
    loser("c", 1),
    loser("d", 2),
    loser("e", 2),
    loser("f", 9),
  ]
  var search = search_for_ten(others, Settings { wave_size: 3 })
  expect names_of(search.report(100ms, answer("best", [(1, 100)])).ask) == ["a", "b", "c"]
  for name in ["a", "b"] { expect search.report(200ms, answer(name, [])).ask == [] }
  expect names_of(search.report(200ms, answer("c", [(1, 200)])).ask) == ["d", "e"]
}

test "a thin search only backs up a slow question with a supplier that could fill the first page" {
  (spare, asked) = each((loser("spare", 5), 2), (loser("spare", 4), 1), (loser("spare", 5, 2s), 1))
  var search = search_for_ten([loser("slow", 10, 2s), spare])
  expect search.report(100ms, answer("best", [(1, 100)])).ask.size == asked
}

test "a thin search asks a long shot when its question hangs and no backup is likely" {
  var search = search_for_ten([loser("hung", 10), loser("tardy", 10, 1h)])
  expect names_of(search.report(100ms, answer("best", [(1, 100)])).ask) == ["hung"]
  expect names_of(search.report(250ms, :tick).ask) == ["tardy"]
}

test "the first page goes out as soon as it isn't thin" {
  var search = search_for_ten([loser("slow", 10, 2s), loser("quick", 10)])
  expect search.report(100ms, answer("best", [(1, 100)])).publish is none
  step = search.report(200ms, answer("quick", List.filled_by(5, n => (n + 1, 200))))
  expect flights(page_of(step)) == [1, 2, 3, 4, 5]
}

test "a stop teaches from the deadline on, once, and only of silences as long as the deadline" {
  var search = new_search(unknown(["A", "B"]), Settings { wave_size: 1 })
  expect names_of(search.report(0s, :tick).ask) == ["A"]
  expect names_of(search.report(150ms, :tick).ask) == ["B"]

  var stopped_early = copy search
  expect stopped_early.report(999ms, :stop).lesson is none
  expect stopped_early.report(1s, :stop).lesson is none

  expect showings_of(search.report(1s, :stop))
    == [Showing { supplier: "A", timing: Timing { is_answer: false, took: 1s }, share: 0.0 }]
  expect search.report(2s, :stop).lesson is none
}
