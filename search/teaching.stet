// Decides whether a search that's ending has a lesson, and which silences count in it.

part of search

fn Search.lesson(self) -> Lesson? {
  claim if result is some(taught) and taught.showings.any(showing => showing.timing.is_answer) {
    any seat in @roster.seats { seat.stage() is :answered }
  }

  // Finding nothing without asking says nothing of the route, and would lower its usual count.
  if @roster.spent.queries == 0 { return none }

  // An early stop cuts off the slower suppliers, which would make the quick ones look too good.
  if @is_stopped and @now < @request.deadline { return none }

  timeout: Duration? = if @is_stopped {
    @request.deadline
  } else if @now >= @ends_at {
    0s
  } else {
    none
  }

  Lesson {
    origin: @request.origin,
    destination: @request.destination,
    found: @catalog.quotes.size,
    showings: showings(@roster, @catalog, @contributors, @request.page_size, timeout),
  }
}
