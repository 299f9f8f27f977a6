// Decides whether a search that's ending has a lesson, and which silences count in it.

part of search

fn Search.lesson(self) -> Lesson? {
  claim if result is some(taught) and taught.showings.any(showing => showing.timing.is_answer) {
    any seat in @roster.seats { seat.stage() is :answered }
  }

  // A search that asked nobody has nothing to teach. Its lesson would only make the route's records
  // look older, or push another route out of memory.
  if @roster.spent.queries == 0 { return none }

  // An early stop cuts off the slower suppliers, which would make the quick ones look too good.
  if @is_stopped and @now < @request.deadline { return none }

  Lesson {
    origin: @request.origin,
    destination: @request.destination,
    found: @catalog.quotes.size,
    showings: showings(@roster, @catalog, @contributors, @request.page_size, @silence_timeout()),
  }
}

// Returns how long a question that's canceled as the search ends has to have been silent, to count
// as a failure.
fn Search.silence_timeout(self) -> Duration? {
  // The traveler chose the moment, so a late question may not have had a fair chance. One that has
  // been open for the deadline's length has.
  if @is_stopped { return @request.deadline }

  // At the time limit, every question has had all the time that it could get.
  if @now >= @ends_at { return 0s }

  // The search hung up because it had enough, which says nothing against anyone.
  none
}
