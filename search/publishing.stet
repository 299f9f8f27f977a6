// Decides when a page goes out, and what it says.

part of search

// Returns the page to publish now, if there is one.
fn Search.next_page(edit self, is_ending: Bool, event: Event) -> Page? {
  proved require if is_ending { not @roster.is_waiting() }
  claim @is_over == (old @is_over or is_ending)
  claim if result is some(page) { page.is_final == @is_over } else { not is_ending }
  claim if result is some(page) {
    page.has_more == (page.rows.size < @catalog.quotes.size or @has_anyone_to_ask())
  }

  claim if @now >= @request.deadline { @version > 0 }
  claim if old @version == 0 and result is some(page) and is_thin(page, @usual_count) {
    is_ending or @now >= @request.deadline - @settings.timer_margin
  }

  claim if result is some(page) { is_marked_by(page, @roster) }
  claim if result is some(page) and page.rows.is_empty() { @contributors.is_empty() }
  claim if result is some(page) and @lacks_rows(page) { @has_too_little() }
  claim if result is some(page) { page.rows.size >= min(@length, @catalog.quotes.size) }

  claim if event is not :refresh {
    only_adds_to(@board, old @board) and @board.seen == old @board.seen
  }

  if @version == 0 {
    due = first_page_due(@request, @settings)
    if not is_ending and @now < due and not @is_settled(due) { return none }
    _ = @update_rows(false)
    return @publish(is_ending)
  }

  must_publish = is_ending or event is :refresh | :more
  if not must_publish and (not @has_news or @now < @next_update_at) { return none }
  has_changed = @update_rows(event is :refresh)
  if must_publish or has_changed { @publish(is_ending) } else { none }
}

// Returns whether they changed.
fn Search.update_rows(edit self, is_refresh: Bool) -> Bool {
  if is_refresh {
    @board = Board.new()
    @refreshed_version = next_version(@version)
  }

  @has_news = false
  @board.admit(@catalog, @length)
  before = replace(edit @rows, @board.order.map(id => @catalog.row(id)))
  @rows != before
}

fn next_version(version: Size) -> Size { version + 1 }

fn Search.publish(edit self, is_ending: Bool) -> Page {
  proved require if is_ending { not @roster.is_waiting() }

  @version = next_version(@version)
  if is_ending { @is_over = true }

  // An empty page has nothing that could jump, so its update needn't wait.
  @next_update_at = if @rows.is_empty() { @now } else { @now + @settings.update_gap }

  missing = @roster.seats.filter(seat => seat.is_missing()).map(seat => seat.supplier.name)
  has_unasked = @roster.seats.any(seat => seat.standing is :unasked)
  Page {
    version: @version,
    is_incomplete: not missing.is_empty() or (@rows.is_empty() and has_unasked),
    missing,
    is_out_of_order: not @rows.map(row => row.price).is_sorted(),
    is_final: @is_over,
    has_more: @rows.size < @catalog.quotes.size or @could_ask_further(),
    rows: @rows,
  }
}
