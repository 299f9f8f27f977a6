import ./roster { Budget, Roster }
import ./samples { request, usually }

fn candidate(
  name: Str,
  share: F64,
  took: Duration = 100ms,
  fee: Int = 0,
  unheard_for: Int? = 0,
  footing: Footing = :newcomer,
) -> Candidate {
  Candidate {
    forecast: Forecast { ..usually(name, share, took), supplier: Supplier { name, fee }, footing },
    unheard_for,
  }
}

// Returns the names in order, with a question mark after a probe's.
fn planned(candidates: [Candidate]) -> Text {
  plan(candidates, request(), Settings {})
    .map(each => each.supplier.name + if each.is_probe { "?" } else { "" })
    .join(" ")
}

test "likely winners come first, and the cheaper of equal ones" {
  expect planned([]) == ""
  expect planned([
    candidate("poor", 0.1),
    candidate("dear", 0.3, fee: 5),
    candidate("free", 0.3),
    candidate("hung", 0.9, took: 1h),
  ]) == "free dear poor hung"
}

test "the best supplier that can make the deadline, and the budget, goes ahead of slow favorites" {
  expect planned([
    candidate("slow", 0.5, took: 3s),
    candidate("slower", 0.3, took: 4s),
    candidate("dear", 0.2, fee: 101),
    candidate("quick", 0.1),
    candidate("forgotten", 0.01, unheard_for: 100),
  ]) == "quick slow forgotten? slower dear"
}

test "of the suppliers that can make the deadline, the best that has had offers on the route leads" {
  expect planned([
    candidate("slow", 0.5, took: 3s, footing: :regular),
    candidate("untried", 0.3),
    candidate("good", 0.1, footing: :regular),
    candidate("poor", 0.01, footing: :regular),
  ]) == "good slow untried poor"
}

test "a stranger comes last, however quick or promising, unless it's the probe" {
  slow = candidate("slow", 0.1, took: 3s)
  poor = candidate("poor", 0.01, took: 3s)
  expect planned([candidate("x", 0.9, footing: :stranger), poor, slow]) == "slow poor x"
  expect planned([candidate("x", 0.9, unheard_for: 100, footing: :stranger), poor, slow])
    == "slow x? poor"
}

test "among strangers alone, a probe still isn't first" {
  expect planned([
    candidate("a", 0.1, unheard_for: 100, footing: :stranger),
    candidate("b", 0.2, took: 3s, footing: :stranger),
  ]) == "b a?"
}

test "the supplier that has gone unheard longest is probed, once it's overdue" {
  best = candidate("best", 0.7)
  good = candidate("good", 0.2)
  expect planned([best, good, candidate("a", 0.1, unheard_for: 99)]) == "best good a"

  overdue = [
    best,
    good,
    candidate("a", 0.1, unheard_for: 100),
    candidate("b", 0.05, unheard_for: 500),
  ]
  expect planned(overdue) == "best b? good a"
  expect planned([overdue[0], overdue[3], candidate("new", 0.01, unheard_for: none)])
    == "best new? b"
}

test "a supplier that's too dear to probe doesn't keep the others from their turn" {
  expect planned([
    candidate("best", 0.7, fee: 60),
    candidate("dear", 0.2, fee: 41, unheard_for: none),
    candidate("cheap", 0.1, fee: 40, unheard_for: 100),
  ]) == "best cheap? dear"
}

test "a supplier that can't be paid for doesn't count as the favorite" {
  // The first is over the budget, or else over what the opener leaves.
  expect planned([
    candidate("dear", 0.5, took: 3s, fee: each(101, 100)),
    candidate("slow", 0.3, took: 3s),
    candidate("quick", 0.1, fee: 1),
    candidate("forgotten", 0.01, unheard_for: 100),
  ]) == "quick slow forgotten? dear"
}

test "a plan doesn't count on the reserve" {
  candidates = [
    candidate("best", 0.7, fee: 60),
    candidate("good", 0.2),
    candidate("forgotten", 0.1, fee: 40, unheard_for: 100),
  ]

  wanted = Request { ..request(), reserve: Budget { queries: 0, fees: 1 } }
  expect planned(candidates) == "best forgotten? good"
  expect plan(candidates, wanted, Settings {}) == candidates.map(each => each.forecast)
}

type Few = Int where 0 <= it <= 5
type Rival { share: Few, fee: Few, is_slow: Bool, is_overdue: Bool }

// Returns those that a search can pay for, if it asks all that it can in the order of its plan.
fn paid_for(rivals: [Rival], budget: Budget, may_probe: Bool) -> List<Forecast> {
  candidates = List.filled_by(rivals.size, at => {
    Rival { share, fee, is_slow, is_overdue } = rivals[at]
    unheard_for = if may_probe and is_overdue { 100 } else { 0 }
    candidate("s{at}", F64(share + 1) / 10.0, if is_slow { 3s } else { 100ms }, fee, unheard_for)
  })

  forecasts = plan(candidates, Request { ..request(), budget }, Settings {})
  var roster = Roster.new(forecasts.map(each => each.supplier), budget), paid = List<Forecast>()
  for at, forecast in forecasts {
    if roster.ask(at, 0s) is not none { paid.push(forecast) }
  }

  paid
}

test "a probe never costs a search its first supplier, or its best" (
  rivals: [Rival; 6],
  queries: Few,
  fees: Few,
) {
  budget = Budget { queries, fees }
  plain = paid_for(rivals, budget, false)
  probing = paid_for(rivals, budget, true)
  expect probing.first() == plain.first()
  if plain.max_by(each => each.share) is some(best) {
    expect probing.any(each => each.share >= best.share)
  }
}
