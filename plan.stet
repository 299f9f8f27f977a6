// Puts a search's suppliers in the order to ask them. The budget may run out anywhere in it.

import ./forecast { Footing, Forecast }
import ./history { Candidate }
import ./messages { Request, first_page_due }
import ./roster { Supplier }
import ./settings { Settings }
import ./turns { has_one_probe_at_most, strangers_of }

// Up to three suppliers are picked to go first, and the rest follow by rank:
// - The *opener*, so that slow favorites can't use up the budget and leave the first page empty.
// - The *favorite*, so that the probe never takes the place or the fee of the best supplier.
// - The *probe*, or else an early loser would never get another chance.
pub fn plan(candidates: [Candidate], request: Request, settings: Settings) -> List<Forecast> {
  claim is_permutation(result.map(each => each.supplier), suppliers_of(candidates))
  claim if candidates.all(each => not each.forecast.is_probe) { has_one_probe_at_most(result) }
  claim every supplier: Supplier {
    strangers_of(result).has(supplier) == any each in candidates {
      each.forecast.supplier == supplier and each.forecast.footing is :stranger
    }
  }

  var draft = Draft {
    queue: ranked(candidates, request.time_limit),
    fees_left: request.opening_budget().fees,
  }

  opener = draft.find_opener(first_page_due(request, settings))
  draft.pick(opener)
  draft.pick(draft.find_favorite(opener))
  probe = draft.find_probe(settings.probe_after)
  draft.pick(probe)
  prove is_permutation(draft.queue, candidates)

  var forecasts = draft.queue.map(each => each.forecast)
  prove if candidates.all(each => not each.forecast.is_probe) {
    every each in forecasts { not each.is_probe }
  }

  if probe is not none { forecasts[draft.picked - 1].is_probe = true }
  proof same_suppliers(forecasts, draft.queue, candidates)
  forecasts
}

// Puts the most promising first, the cheaper of equal ones first, and strangers last.
fn ranked(candidates: [Candidate], time_limit: Duration) -> List<Candidate> {
  candidates.sorted_by(each => {
    forecast = each.forecast
    promise = forecast.share * forecast.answer_chance(0s, time_limit)
    (forecast.footing is :stranger, -promise, forecast.supplier.fee)
  })
}

// A plan that's being made. The first `picked` of its queue have their places, and have had their
// fees set aside. The rest are still ranked, and its methods' positions are among those.
type Draft { queue: List<Candidate>, picked: Size = 0, fees_left: Int }

fn Draft.rest(self) -> [Candidate] { @queue[@picked..] }
fn Draft.can_pay_for(self, each: Candidate) -> Bool { each.forecast.supplier.fee <= @fees_left }

// Gives the next place to the candidate that was found, if one was.
fn Draft.pick(edit self, found: Size?) {
  claim is_permutation(@queue, old @queue)

  at = found else return
  @queue.insert(@picked, @queue.remove(@picked + at))
  @fees_left -= @queue[@picked].forecast.supplier.fee
  @picked += 1
}

// The opener is the best that's likely to make the first page. One that has had offers on the route
// is surer to fill it than any that hasn't, and a stranger never opens for being quick.
fn Draft.find_opener(self, due: Duration) -> Size? {
  @find_in_time(:regular, due) else @find_in_time(:newcomer, due)
}

fn Draft.find_in_time(self, footing: Footing, due: Duration) -> Size? {
  @rest().find_where(each => {
    each.forecast.footing == footing
      and @can_pay_for(each)
      and each.forecast.answer_chance(0s, due) >= 0.5
  })
}

// The favorite is the best that can still be paid for. There's none if the opener outranked it.
fn Draft.find_favorite(self, opener: Size?) -> Size? {
  @rest()[..opener else @rest().size].find_where(each => @can_pay_for(each))
}

// The probe is the best that has never been heard from, or else the one that's most overdue.
fn Draft.find_probe(self, probe_after: Int) -> Size? {
  var found: Size? = none, longest = probe_after - 1
  for at, each in @rest() {
    if not @can_pay_for(each) { continue }
    unheard_for = each.unheard_for else return at
    if unheard_for > longest { (found, longest) = (at, unheard_for) }
  }

  found
}

spec fn suppliers_of(candidates: [Candidate]) -> [Supplier] {
  candidates.map(each => each.forecast.supplier)
}

proof fn same_suppliers(forecasts: [Forecast], queue: [Candidate], candidates: [Candidate]) {
  require is_permutation(queue, candidates) and forecasts.size == queue.size
  require every at, each in forecasts {
    each.supplier == queue[at].forecast.supplier and each.footing == queue[at].forecast.footing
  }

  claim is_permutation(forecasts.map(each => each.supplier), suppliers_of(candidates))
  claim every supplier: Supplier {
    strangers_of(forecasts).has(supplier) == any each in candidates {
      each.forecast.supplier == supplier and each.forecast.footing is :stranger
    }
  }

  permutation_map(queue, candidates, each => each.forecast.supplier)
  prove forecasts.map(each => each.supplier) == suppliers_of(queue)
}
