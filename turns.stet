// Decides whose turn it is to be asked, which carries rule 10: apart from its probe, a search only
// turns to strangers once it can't pay for anyone else.

import ./forecast { Forecast }
import ./roster { Roster, Supplier }

// Returns the positions, in order, of the suppliers that may have their first question now. There's
// a forecast for each of the roster's seats.
//
// The plan's order can't settle this, since a more can bring others within reach. The guesses go by
// it too, or a search would pay for all the others for the sake of a stranger's share.
pub fn askable(forecasts: [Forecast], roster: Roster) -> List<Size> {
  proved require forecasts.size == roster.seats.size
  claim never panics
  claim every at in result { may_ask(forecasts, roster, at) }

  // Holding strangers back never leaves a search with nobody to ask.
  claim result.is_empty() == roster.is_exhausted(roster.budget)

  takes_strangers = not can_ask_others(forecasts, roster)
  var found = List<Size>()
  found.reserve(forecasts.size)
  for at, forecast in forecasts {
    invariant if found.is_empty() {
      every n in 0..at {
        (forecasts[n].footing is :stranger and not takes_strangers)
          or roster.is_out_of_reach(roster.seats[n], roster.budget)
      }
    }

    has_turn = takes_strangers or forecast.footing is not :stranger or forecast.is_probe
    if has_turn and roster.can_ask(at) { found.push(at) }
  }

  found
}

// Whether the budget can pay for an unasked supplier that isn't a stranger.
fn can_ask_others(forecasts: [Forecast], roster: Roster) -> Bool {
  proved require forecasts.size == roster.seats.size
  claim result == not has_only_strangers_left(forecasts, roster)

  for at, forecast in forecasts {
    if forecast.footing is not :stranger and roster.can_ask(at) { return true }
  }

  false
}

pub spec fn may_ask(forecasts: [Forecast], roster: Roster, at: Size) -> Bool {
  at < min(forecasts.size, roster.seats.size)
    and not roster.is_out_of_reach(roster.seats[at], roster.budget)
    and (forecasts[at].footing is not :stranger
      or forecasts[at].is_probe
      or has_only_strangers_left(forecasts, roster))
}

spec fn has_only_strangers_left(forecasts: [Forecast], roster: Roster) -> Bool {
  forecasts.size == roster.seats.size and every at, forecast in forecasts {
    forecast.footing is :stranger or roster.is_out_of_reach(roster.seats[at], roster.budget)
  }
}

pub spec fn strangers_of(forecasts: [Forecast]) -> [Supplier] {
  forecasts.filter(each => each.footing is :stranger).map(each => each.supplier)
}

pub spec fn probe_of(forecasts: [Forecast]) -> Supplier? {
  forecasts.filter(each => each.is_probe).map(each => each.supplier).first()
}

// Returns the strangers that a wave turns to, which don't include the probe.
pub spec fn strangers_in(wave: [Supplier], strangers: [Supplier], probe: Supplier?) -> [Supplier] {
  wave.filter(each => strangers.has(each) and probe != each)
}

pub spec fn has_one_probe_at_most(forecasts: [Forecast]) -> Bool {
  every a in forecasts {
    every b in forecasts {
      if a.is_probe and b.is_probe { a.supplier == b.supplier }
    }
  }
}
