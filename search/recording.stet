// Takes in what a report says, or refuses it.

part of search

fn Search.record(edit self, event: Event, now: Duration) fails BadReport {
  claim @suppliers() == (old self).suppliers() and @roster.spent == old @roster.spent

  spec is_more = (old self).is_more(event)
  spec reopens = (old self).is_reopened_by(event)
  claim @is_extended == (old @is_extended or is_more)
  claim @is_over == (old @is_over and not reopens) and @is_reopened == (old @is_reopened or reopens)
  claim if is_more {
    @length == old @rows.size + @request.page_size and @board.seen == old @rows.size
  } else {
    @length == old @length and @roster.budget == old @roster.budget
  }

  claim if succeeds {
    every at, seat in old @roster.seats {
      @roster.seats[at].stage() == stage_after_reply(seat.stage(), seat.supplier, event)
        and keeps_count(seat, @roster.seats[at], false, now)
    }
  }

  claim if succeeds {
    every at, seat in old @roster.seats {
      has_just_dropped(@roster.seats[at], event, @retry_window())
        == is_dropped(seat, event, now, @retry_window())
    }
  }

  claim if succeeds { @has_recorded(old self, event) } else { identical(@catalog, old @catalog) }
  claim if succeeds {
    @asked_since_offers
      == if brings_offers(event, old @roster) { [] } else { old @asked_since_offers }
  }

  claim @board.order == old @board.order and @board.seen >= old @board.seen
  claim if succeeds and event is :viewed(view) and view.version >= old @refreshed_version {
    @board.order[..@board.seen].has(view.row)
  }

  match event {
    :answered(answer) => if end_question(edit @roster, answer.supplier, :answered, now) {
      @catalog.add_all(answer.supplier, answer.offers)
      @has_news = true
      if not answer.offers.is_empty() {
        @contributors[answer.supplier] = answer.offers.size
        @asked_since_offers.clear()
      }
    }
    :failed(supplier) => _ = end_question(edit @roster, supplier, :failed, now)
    :viewed(view) => {
      if view.version < @refreshed_version { return }
      if view.version > @version or not @board.mark_seen(view.row) { fail :not_published(view) }
    }
    :more => if @version > 0 { @extend(now) }
    :stop => @is_stopped = true
    :tick | :refresh => {}
  }
}

// Takes in a more that follows a page.
fn Search.extend(edit self, now: Duration) {
  @board.mark_all_seen()
  @length = @rows.size + @request.page_size
  @roster.raise_budget(@request.budget)
  @is_extended = true
  if @catalog.quotes.size >= @length { return }

  @ends_at = now + @request.time_limit
  if @is_over and @could_ask_further() { (@is_over, @is_reopened) = (false, true) }
}

// Whether there's anyone left to ask, if the reserve is counted.
fn Search.could_ask_further(self) -> Bool {
  not @is_stopped and @roster.can_pay_for_another(@request.budget)
}

// Returns false if the question was canceled. A reply can cross with that, so it's no mistake.
fn end_question(edit roster: Roster, name: Str, outcome: Outcome, now: Duration) -> Bool
    fails BadReport {
  at = roster.find(name) else fail :not_asked(name)
  match roster.seats[at].standing {
    :unasked => fail :not_asked(name)
    :ended(:answered | :failed, _) => fail :already_reported(name)
    :waiting(_) | :ended(:canceled, _) => roster.end(at, outcome, now)
  }
}
