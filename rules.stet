// The rules in NOTES.md, as a frontend would check them. This module can't see inside a search, so
// no rule here can rest on a search's own accounts. proofs/search.stet proves them, and none of
// this is built.

import ./catalog { Row, RowId }
import ./messages { Answer, Event, Page, Request, Step, View }
import ./roster { Budget, Supplier }
import ./trips { Leg }

pub spec data Question { supplier: Text, asked_at: Duration }

// What a frontend has said to a search, and what it has been told.
pub spec data Transcript {
  // What the planner was made with, and what the search was started with.
  suppliers: List<Supplier>,
  retry_window: Duration,
  request: Request,

  // The route's usual count, as the planner had it when the search started.
  usual_count: Size,

  // The route's strangers at that time, and the one supplier that the search may probe.
  strangers: List<Supplier>,
  probe: Supplier?,

  // The latest time that was reported, and when the time limit last started.
  now: Duration = 0s,
  restarted_at: Duration = 0s,
  is_stopped: Bool = false,

  // The length that the latest more set, if one has followed a page.
  length: Int? = none,

  // These two have an entry for each question, so a supplier may come twice.
  asked: List<Supplier> = [],
  questions: List<Question> = [],

  canceled: List<Supplier> = [],

  // Those that were asked after the latest offers came in.
  asked_since_offers: List<Supplier> = [],

  // The replies that came while their questions were open.
  answers: List<Answer> = [],
  failures: List<Text> = [],

  // The pages from the latest refresh on, and the rows of them that were reported as seen.
  pages: List<Page> = [],
  seen: List<RowId> = [],
}

// Adds a report that was accepted, and the step that it brought.
pub spec fn Transcript.after(self, elapsed: Duration, event: Event, step: Step) -> Transcript {
  now = max(@now, elapsed)
  length: Int? = if @is_more(event) { @rows().size + @request.page_size } else { @length }
  restarts = @is_more(event) and step.publish is some(page) and is_short(page, length)
  Transcript {
    ..self,
    now,
    restarted_at: if restarts { now } else { @restarted_at },
    is_stopped: @is_stopped or event is :stop,
    length,
    asked: @asked + step.ask,
    questions: @questions + step.ask.map(each => Question { supplier: each.name, asked_at: now }),
    canceled: @canceled + step.cancel,
    asked_since_offers: (if @brings_offers(event) { [] } else { @asked_since_offers }) + step.ask,
    answers: if event is :answered(answer) and @is_open(answer.supplier) {
      @answers + [answer]
    } else {
      @answers
    },
    failures: if event is :failed(name) and @is_open(name) {
      @failures + [name]
    } else {
      @failures
    },
    pages: (if event is :refresh { [] } else { @pages })
      + if step.publish is some(page) { [page] } else { [] },
    seen: match event {
      :viewed(view) if @has_shown(view) => @seen + [view.row]
      :more => @seen + @rows().map(row => row.id)
      :refresh => []
      else => @seen
    },
  }
}

// The rows that the traveler has.
pub spec fn Transcript.rows(self) -> [Row] {
  if @pages.last() is some(page) { page.rows } else { [] }
}

// Before the first page, a more is only a tick.
pub spec fn Transcript.is_more(self, event: Event) -> Bool {
  event is :more and not @pages.is_empty()
}

pub spec fn is_thin(page: Page, usual_count: Size) -> Bool { 2 * page.rows.size < usual_count }

pub spec fn is_short(page: Page, length: Int?) -> Bool {
  length is some(rows) and page.rows.size < rows
}

pub spec fn Transcript.ends_at(self) -> Duration { @restarted_at + @request.time_limit }

pub spec fn Transcript.was_asked(self, name: Str) -> Bool {
  any each in @asked { each.name == name }
}

pub spec fn Transcript.was_canceled(self, name: Str) -> Bool {
  any each in @canceled { each.name == name }
}

pub spec fn Transcript.has_answered(self, name: Str) -> Bool {
  any answer in @answers { answer.supplier == name }
}

pub spec fn Transcript.times_asked(self, name: Str) -> Int {
  @asked.count(each => each.name == name)
}

pub spec fn Transcript.times_failed(self, name: Str) -> Int {
  @failures.count(each => each == name)
}

pub spec fn Transcript.owes_reply(self, name: Str) -> Bool {
  @times_failed(name) < @times_asked(name) and not @has_answered(name)
}

pub spec fn Transcript.is_open(self, name: Str) -> Bool {
  @owes_reply(name) and not @was_canceled(name)
}

pub spec fn Transcript.brings_offers(self, event: Event) -> Bool {
  event is :answered(answer) and @is_open(answer.supplier) and not answer.offers.is_empty()
}

pub spec fn ids(page: Page) -> [RowId] { page.rows.map(row => row.id) }

pub spec fn Transcript.has_shown(self, view: View) -> Bool {
  any page in @pages { page.version == view.version and ids(page).has(view.row) }
}

// Whether a report could be true, so that a search has to accept it.
pub spec fn Transcript.allows(self, event: Event) -> Bool {
  match event {
    :answered(answer) => @owes_reply(answer.supplier)
    :failed(name) => @owes_reply(name)
    :viewed(view) =>
      @has_shown(view) or (@pages.first() is some(page) and view.version < page.version)
    :tick | :refresh | :stop | :more => true
  }
}

// Rule 1. Until the first page is out, the timer is set for the deadline or earlier.
pub spec fn Transcript.keeps_deadline(self, elapsed: Duration, step: Step) -> Bool {
  if @pages.is_empty() {
    elapsed < @request.deadline and step.wake_at is some(at) and at <= @request.deadline
  } else {
    true
  }
}

// Rule 2. An empty page also counts those that weren't asked, since they might have had something.
pub spec fn Transcript.is_marked_truly(self, page: Page) -> Bool {
  owed = if page.rows.is_empty() { @suppliers } else { @asked }
  page.is_incomplete == any supplier in owed { not @has_answered(supplier.name) }
}

pub spec fn Transcript.names_the_missing(self, page: Page) -> Bool {
  page.missing.all_distinct(name => name)
    and every name in page.missing { @was_asked(name) and not @has_answered(name) }
    and every supplier in @asked {
      @has_answered(supplier.name) or page.missing.has(supplier.name)
    }
}

// Rule 3, at the fees that the planner was given. A second question counts like any other.
pub spec fn Transcript.keeps_budget(self) -> Bool {
  @asked.size <= @request.budget.queries
    and @asked.sum(supplier => supplier.fee) <= @request.budget.fees
    and @asked.all(supplier => @suppliers.has(supplier))
}

// Rule 3, for the reserve.
pub spec fn Transcript.keeps_reserve(self) -> Bool {
  @asked.size + @held_back().queries <= @request.budget.queries
    and @asked.sum(supplier => supplier.fee) + @held_back().fees <= @request.budget.fees
}

pub spec fn Transcript.held_back(self) -> Budget {
  if @length is none { @request.reserve } else { Budget { queries: 0, fees: 0 } }
}

// Whether the budget can pay for a question to this supplier, and still leave this much.
pub spec fn Transcript.can_pay_for(self, supplier: Supplier, leaving: Budget) -> Bool {
  @asked.size + 1 + leaving.queries <= @request.budget.queries
    and @asked.sum(each => each.fee) + supplier.fee + leaving.fees <= @request.budget.fees
}

pub spec fn Transcript.can_pay_for_another(self, leaving: Budget) -> Bool {
  any supplier in @suppliers {
    not @was_asked(supplier.name) and @can_pay_for(supplier, leaving)
  }
}

// Whether a report ends the search, whatever is still to come.
pub spec fn Transcript.is_cut_short(self, elapsed: Duration, event: Event) -> Bool {
  event is :stop or elapsed >= @ends_at()
}

// A question that was worth its fee stays so until more offers come in, or the search is cut short.
pub spec fn Transcript.has_no_hasty_cancel(self, step: Step) -> Bool {
  every supplier in step.cancel { not @asked_since_offers.has(supplier) }
}

// Rule 4, for the page that comes next. Each row stays, for the same itinerary and in the same
// order, and nothing comes in above one that has been seen.
pub spec fn Transcript.keeps_order(self, next: Page) -> Bool {
  shown = @pages.last() else return true
  ids(next).filter(id => ids(shown).has(id)) == ids(shown)
    and every row in shown.rows {
      any each in next.rows { each.id == row.id and each.legs == row.legs }
    }
    and every at, id in ids(shown) {
      if @seen.has(id) { ids(shown)[..at + 1].is_prefix_of(ids(next)) }
    }
}

// Rule 5. By rule 6 a row's legs are in the standard spelling, so this covers any other spelling
// too.
pub spec fn has_no_repeats(page: Page) -> Bool { page.rows.all_distinct(row => row.legs) }

// Rule 6. Each row is an offer that its supplier really made, and nobody has offered less.
pub spec fn Transcript.has_lowest_prices(self, page: Page) -> Bool {
  every row in page.rows {
    @was_offered(row.legs, row.price, row.supplier, row.reference) and every answer in @answers {
      every offer in answer.offers {
        if offer.is_for(row.legs) { row.price <= offer.price }
      }
    }
  }
}

pub spec fn Transcript.was_offered(
  self,
  legs: [Leg],
  price: Int,
  supplier: Str,
  reference: Str,
) -> Bool {
  any answer in @answers {
    answer.supplier == supplier and any offer in answer.offers {
      offer.is_for(legs) and offer.price == price and offer.reference == reference
    }
  }
}

// Rule 7, for a search that wasn't cut short. Before it ends with a thin or short page, every
// question has had its reply, apart from any that were canceled when it ended before, and there's
// nobody left that it may pay for.
pub spec fn Transcript.may_end_with(self, step: Step, page: Page) -> Bool {
  if not is_thin(page, @usual_count) and not is_short(page, @length) { return true }
  step.cancel.is_empty()
    and every supplier in @suppliers { not @is_open(supplier.name) }
    and not @can_pay_for_another(@held_back())
}

// Rule 4, for the page that a more brings. By `keeps_order` each id still names the same itinerary,
// and by rule 5 none is repeated.
pub spec fn Transcript.only_adds_below(self, next: Page) -> Bool {
  @rows().map(row => row.id).is_prefix_of(ids(next))
}

pub spec fn Transcript.shows_every_offer(self, page: Page) -> Bool {
  every answer in @answers {
    every offer in answer.offers { page.rows.any(row => offer.is_for(row.legs)) }
  }
}

// The first half of rule 8, and that a page never offers more for nothing.
pub spec fn Transcript.offers_more_truly(self, page: Page) -> Bool {
  page.has_more
    == (not @shows_every_offer(page)
      or (not @is_stopped and @can_pay_for_another(Budget { queries: 0, fees: 0 })))
}

pub spec fn is_last_word(page: Page) -> Bool { page.is_final and not page.has_more }

// The second half, for the step that comes next. After a final page with no more, nobody is asked,
// and only a refresh can change the rows.
pub spec fn Transcript.keeps_last_word(self, event: Event, step: Step) -> Bool {
  if not (@pages.last() is some(shown) and is_last_word(shown)) { return true }
  if not step.ask.is_empty() { return false }
  page = step.publish else return true
  event is :refresh or (is_last_word(page) and page.rows == @rows())
}

// Rule 9. All of a supplier's questions but one have failed, so two are never open at once.
pub spec fn Transcript.pesters_nobody(self) -> Bool {
  every supplier in @suppliers {
    @times_asked(supplier.name) <= min(2, @times_failed(supplier.name) + 1)
  }
}

// Whether a report is that a supplier's first question has failed within the window.
pub spec fn Transcript.is_drop(self, name: Str, now: Duration, event: Event) -> Bool {
  event is :failed(failed)
    and failed == name
    and @is_open(name)
    and @times_asked(name) == 1
    and any each in @questions {
      each.supplier == name and now - each.asked_at < @retry_window
    }
}

// Rule 9, for the step that comes next, and that only the time limit or the budget can cost a
// supplier its second try.
pub spec fn Transcript.retries_truly(self, elapsed: Duration, event: Event, step: Step) -> Bool {
  now = max(@now, elapsed)
  every supplier in @asked {
    step.ask.has(supplier)
      == (@is_drop(supplier.name, now, event)
        and now < @ends_at()
        and @can_pay_for(supplier, @held_back()))
  }
}

// Returns the strangers that a report's step turns to. A probe doesn't count, and nor does a second
// question, which goes to the supplier whose failure was reported.
pub spec fn turned_to(
  asked: [Supplier],
  event: Event,
  strangers: [Supplier],
  probe: Supplier?,
) -> [Supplier] {
  asked.filter(each => {
    strangers.has(each) and probe != each and not (event is :failed(name) and name == each.name)
  })
}

// Rule 10, for the latest step. If it turned to strangers, then nobody else who is still unasked
// could have been paid for in their place.
pub spec fn Transcript.keeps_strangers_last(self, event: Event, step: Step) -> Bool {
  turned = turned_to(step.ask, event, @strangers, @probe)
  other_fees = @asked.sum(each => each.fee) - turned.sum(each => each.fee)
  turned.is_empty() or every supplier in @suppliers {
    @strangers.has(supplier)
      or @was_asked(supplier.name)
      or other_fees + supplier.fee + @held_back().fees > @request.budget.fees
  }
}

// The search's half of rule 11. `Planner.learn` claims that such a lesson leaves the count alone.
pub spec fn Transcript.invents_no_answer(self, step: Step) -> Bool {
  lesson = step.lesson else return true
  lesson.origin == @request.origin
    and lesson.destination == @request.destination
    and not (@answers.is_empty() and lesson.showings.any(showing => showing.timing.is_answer))
}

pub spec fn Transcript.has_ended(self) -> Bool { @pages.last() is some(page) and page.is_final }

// An empty page would keep all of those rules. So an itinerary is only left off a page that has
// the search's length in rows that cost no more.
pub spec fn Transcript.hides_no_bargain(self, page: Page) -> Bool {
  every answer in @answers {
    every offer in answer.offers {
      page.rows.any(row => offer.is_for(row.legs))
        or page.rows.count(row => row.price <= offer.price) >= (@length else @request.page_size)
    }
  }
}
