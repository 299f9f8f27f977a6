// Sends a search's questions: first ones in waves, and second ones at once.

part of search

// Returns whom to ask after a report. A second question goes first, and is no part of a wave.
fn Search.ask(edit self, event: Event) -> List<Supplier> {
  proved require not @is_over
  claim has_asked(result, old @roster, @roster, @now)
    and @had_no_choice(turned_to(result, event, @strangers(), @probe()))
  claim every seat in old @roster.seats {
    if seat.standing is not :unasked {
      result.has(seat.supplier)
        == (has_just_dropped(seat, event, @retry_window())
          and (old @roster).can_afford(seat.supplier))
    }
  }

  claim @roster.is_waiting() == ((old @roster).is_waiting() or not result.is_empty())
  claim if @has_too_little() and not @roster.is_waiting() { @roster.is_exhausted(@roster.budget) }

  if event is :failed(name)
      and @roster.retry(name, @now, @settings.retry_window) is some(supplier) {
    prove has_asked([supplier], old @roster, @roster, @now)
    wave = @ask_wave()
    proof fewer_turns(wave, event, @strangers(), @probe())
    return [supplier] + wave
  }

  @ask_wave()
}

// Asks more suppliers, once the earlier ones have replied or had their time.
fn Search.ask_wave(edit self) -> List<Supplier> {
  proved require not @is_over
  claim is_wave(result, old @roster, @roster, @now)
  claim @had_no_choice(strangers_in(result, @strangers(), @probe()))
  claim @roster.is_waiting() == ((old @roster).is_waiting() or not result.is_empty())
  claim if @has_too_little() and not @roster.is_waiting() { @roster.is_exhausted(@roster.budget) }

  var wave = List<Supplier>()
  if @now < @next_wave_at and @roster.is_waiting() { return wave }

  // A wave goes down the plan once, so anyone that it has passed over waits for the next.
  var from = 0
  while wave.size < @settings.wave_size {
    // So far, all that has happened is that the wave's suppliers were asked.
    invariant is_wave(wave, old @roster, @roster, @now)
    invariant @had_no_choice(strangers_in(wave, @strangers(), @probe()))
    invariant if not @roster.is_waiting() { wave.is_empty() and from == 0 }

    at = @next_to_ask(from) else break
    proof one_more_turn(wave, @forecasts, at)
    spec earlier = @roster
    supplier = @roster.ask(at, @now) else panic("an askable supplier can be paid for")
    prove is_wave([supplier], earlier, @roster, @now)
    proof wave_grows(wave, supplier, old @roster, earlier, @roster, @now)
    wave.push(supplier)
    from = at + 1
  }

  // Hopes fade as time passes, so it's worth looking again even if nobody was asked.
  @next_wave_at = @now + @settings.wave_gap
  wave
}

// Returns the position of the first supplier at or after `from` that may be asked and is worth it.
// A probe always is.
fn Search.next_to_ask(self, from: Int) -> Size? {
  claim never panics
  claim if result is some(at) { may_ask(@forecasts, @roster, at) }
  claim if result is none and from == 0 and @has_too_little() and not @roster.is_waiting() {
    @roster.is_exhausted(@roster.budget)
  }

  askable = turns.askable(@forecasts, @roster)
  next = try askable.first_where(at => at >= from)
  if @wants_more_suppliers(askable) { return next }
  askable.first_where(at => at >= from and @forecasts[at].is_probe)
}
