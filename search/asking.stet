// Sends a search's questions: first ones in waves, and second ones at once.

part of search

// Returns whom to ask after a report. A second question goes first, and is no part of a wave.
fn Search.ask(edit self, event: Event) -> List<Supplier> {
  proved require not @is_over
  claim has_asked(result, old @roster, @roster, @now) and @had_no_choice(result, event)
  claim every seat in old @roster.seats {
    if seat.standing is not :unasked {
      result.has(seat.supplier)
        == (has_just_dropped(seat, event, @retry_window())
          and (old @roster).can_afford(seat.supplier))
    }
  }

  claim @roster.is_waiting() == ((old @roster).is_waiting() or not result.is_empty())
  claim if @has_too_little() and not @roster.is_waiting() { @roster.is_exhausted(@roster.budget) }

  if event is :failed(name)
      and @roster.retry(name, @now, @settings.retry_window) is some(supplier) {
    prove has_asked([supplier], old @roster, @roster, @now)
    wave = @ask_wave()
    proof fewer_turns(wave, event, @strangers(), @probe())
    return [supplier] + wave
  }

  @ask_wave()
}

// Asks more suppliers, once the earlier ones have replied or had their time.
fn Search.ask_wave(edit self) -> List<Supplier> {
  proved require not @is_over
  claim is_wave(result, old @roster, @roster, @now)
  claim @had_no_choice(result, :tick)
  claim @roster.is_waiting() == ((old @roster).is_waiting() or not result.is_empty())
  claim if @has_too_little() and not @roster.is_waiting() { @roster.is_exhausted(@roster.budget) }

  var wave = List<Supplier>()
  if @now < @next_wave_at and @roster.is_waiting() { return wave }

  var wants_more = @wants_more_suppliers()
  var takes_strangers = is_down_to_strangers(@forecasts, @roster)
  for at in 0..@roster.seats.size {
    // So far, all that has happened is that the wave's suppliers were asked.
    invariant is_wave(wave, old @roster, @roster, @now)
    invariant @had_no_choice(wave, :tick)
    invariant @roster.seats[at..] == (old @roster.seats)[at..]
    invariant takes_strangers == every n, forecast in @forecasts {
      forecast.footing is :stranger or @roster.is_out_of_reach(@roster.seats[n], @roster.budget)
    }

    invariant if @has_too_little() and not @roster.is_waiting() {
      wave.is_empty() and wants_more and every n in 0..at {
        @forecasts[n].is_held_back(takes_strangers)
          or @roster.is_out_of_reach(@roster.seats[n], @roster.budget)
      }
    }

    if wave.size >= @settings.wave_size { break }
    if not wants_more and not @forecasts[at].is_probe { continue }

    // The plan's order isn't enough, since a more can bring others within reach.
    if @forecasts[at].is_held_back(takes_strangers) { continue }
    spec earlier = wave
    wave.push(@roster.ask(at, @now) else continue)
    proof one_more_turn(earlier, @forecasts, at)
    wants_more = @wants_more_suppliers()
    takes_strangers = is_down_to_strangers(@forecasts, @roster)
  }

  // Hopes fade as time passes, so it's worth looking again even if nobody was asked.
  @next_wave_at = @now + @settings.wave_gap
  wave
}
