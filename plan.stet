// Puts a search's suppliers in the order to ask them. The budget may run out anywhere in it.

import ./forecast { Forecast }
import ./history { Candidate }
import ./messages { Request, first_page_due }
import ./roster { Supplier }
import ./settings { Settings }
import ./turns { has_one_probe_at_most, strangers_of }

// The most promising come first and strangers last, with two exceptions. The best that's likely to
// make the deadline leads, so that slow favorites can't use up the budget and leave the first page
// empty. And one supplier that hasn't been heard from lately moves up as a probe, or else an early
// loser would never get another chance.
pub fn plan(candidates: [Candidate], request: Request, settings: Settings) -> List<Forecast> {
  claim is_permutation(result.map(each => each.supplier), suppliers_of(candidates))
  claim if candidates.all(each => not each.forecast.is_probe) { has_one_probe_at_most(result) }
  claim every supplier: Supplier {
    strangers_of(result).has(supplier) == any each in candidates {
      each.forecast.supplier == supplier and each.forecast.footing is :stranger
    }
  }

  var queue = candidates.sorted_by(each => {
    forecast = each.forecast
    promise = forecast.share * forecast.answer_chance(0s, request.time_limit)
    (forecast.footing is :stranger, -promise, forecast.supplier.fee)
  })

  due = first_page_due(request, settings)
  fees = request.opening_budget().fees

  // One that has had offers on the route is surer to fill the page than any that hasn't.
  opener = queue.find_where(
    each => each.forecast.footing is :regular and can_open(each.forecast, fees, due)
  ) else queue.find_where(each => can_open(each.forecast, fees, due))

  // A probe never takes the place or the fee of the opener or the favorite. The favorite is the
  // best that can still be paid for, unless the opener is better.
  var leaders = 0, fees_left = fees, rivals_end = queue.size
  if opener is some(at) {
    move_up(edit queue, at, 0)
    fees_left -= queue[0].forecast.supplier.fee
    (leaders, rivals_end) = (1, at + 1)
  }

  favorite = queue[leaders..rivals_end].find_where(each => each.forecast.supplier.fee <= fees_left)
  if favorite is some(at) {
    move_up(edit queue, leaders + at, leaders)
    fees_left -= queue[leaders].forecast.supplier.fee
    leaders += 1
  }

  probe = most_overdue(queue[leaders..], fees_left, settings.probe_after)
  if probe is some(at) { move_up(edit queue, leaders + at, leaders) }
  prove is_permutation(queue, candidates)

  var forecasts = queue.map(each => each.forecast)
  prove if candidates.all(each => not each.forecast.is_probe) {
    every each in forecasts { not each.is_probe }
  }

  if probe is not none { forecasts[leaders].is_probe = true }
  proof same_suppliers(forecasts, queue, candidates)
  forecasts
}

fn can_open(forecast: Forecast, fees: Int, due: Duration) -> Bool {
  forecast.footing is not :stranger
    and forecast.supplier.fee <= fees
    and forecast.answer_chance(0s, due) >= 0.5
}

spec fn suppliers_of(candidates: [Candidate]) -> [Supplier] {
  candidates.map(each => each.forecast.supplier)
}

proof fn same_suppliers(forecasts: [Forecast], queue: [Candidate], candidates: [Candidate]) {
  require is_permutation(queue, candidates) and forecasts.size == queue.size
  require every at, each in forecasts {
    each.supplier == queue[at].forecast.supplier and each.footing == queue[at].forecast.footing
  }

  claim is_permutation(forecasts.map(each => each.supplier), suppliers_of(candidates))
  claim every supplier: Supplier {
    strangers_of(forecasts).has(supplier) == any each in candidates {
      each.forecast.supplier == supplier and each.forecast.footing is :stranger
    }
  }

  permutation_map(queue, candidates, each => each.forecast.supplier)
  prove forecasts.map(each => each.supplier) == suppliers_of(queue)
}

fn move_up(edit queue: List<Candidate>, from: Size, to: Size) {
  claim is_permutation(queue, old queue)

  queue.insert(to, queue.remove(from))
}

fn most_overdue(candidates: [Candidate], max_fee: Int, probe_after: Int) -> Size? {
  var found: Size? = none, longest = probe_after - 1
  for at, each in candidates {
    if each.forecast.supplier.fee > max_fee { continue }
    unheard_for = each.unheard_for else return at
    if unheard_for > longest { (found, longest) = (at, unheard_for) }
  }

  found
}
