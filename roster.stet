// Records which suppliers a search has asked, and what became of each question. Only this module
// can spend the budget.

import ./trips { Money }

// The fee is what the supplier charges for each question, answered or not.
pub data Supplier { name: Text, fee: Money }

// The most that one search may spend.
pub data Budget { queries: Size, fees: Money }

pub type Outcome = answered | failed | canceled

// `waiting` holds when the open question was asked, and `ended` the time from the supplier's first
// asking to the end of its last question.
pub type Standing = unasked | waiting(Duration) | ended(Outcome, Duration)

pub data Seat {
  supplier: Supplier,
  standing: Standing,

  // How long its first question took to fail, if it was then asked again.
  dropped_after: Duration? = none,
}

// A standing without its time.
pub spec type Stage = unasked | waiting | answered | failed | canceled

pub spec fn Seat.stage(self) -> Stage {
  match @standing {
    :unasked => :unasked
    :waiting(_) => :waiting
    :ended(:answered, _) => :answered
    :ended(:failed, _) => :failed
    :ended(:canceled, _) => :canceled
  }
}

// How many questions the supplier has been asked.
pub spec fn Seat.questions(self) -> Int {
  if @standing is :unasked { 0 } else if @dropped_after is none { 1 } else { 2 }
}

// Whether the supplier was asked and hasn't given an answer.
pub fn Seat.is_missing(self) -> Bool { @standing is :waiting(_) | :ended(:failed | :canceled, _) }

pub type Roster {
  // What may be spent so far, which leaves out any reserve that's still held back.
  pub readonly budget: Budget,
  pub readonly spent: Budget,
  pub readonly seats: List<Seat>,
}
  claim @spent.queries <= @budget.queries and @spent.fees <= @budget.fees

  // Each question that's paid for is some supplier's first or second.
  claim @spent.queries == @seats.sum(seat => seat.questions())
  claim every seat in @seats {
    if seat.standing is :unasked { seat.dropped_after is none }
  }

  // A reply names its supplier, so it can't be taken for another's.
  claim @seats.all_distinct(seat => seat.supplier.name)

pub spec fn Roster.suppliers(self) -> [Supplier] { @seats.map(seat => seat.supplier) }

pub spec fn Roster.is_waiting_for(self, name: Str) -> Bool {
  any seat in @seats { seat.supplier.name == name and seat.stage() is :waiting }
}

// A reply can cross with a cancellation, so a canceled supplier may still send one.
pub spec fn Roster.may_reply(self, name: Str) -> Bool {
  any seat in @seats {
    seat.supplier.name == name and seat.stage() is :waiting | :canceled
  }
}

// Whether a supplier has been asked already, or asking it would go over a budget.
pub spec fn Roster.is_out_of_reach(self, seat: Seat, budget: Budget) -> Bool {
  seat.stage() is not :unasked
    or @spent.queries + 1 > budget.queries
    or @spent.fees + seat.supplier.fee > budget.fees
}

pub spec fn Roster.can_afford(self, supplier: Supplier) -> Bool {
  @spent.queries + 1 <= @budget.queries and @spent.fees + supplier.fee <= @budget.fees
}

pub spec fn Roster.is_exhausted(self, budget: Budget) -> Bool {
  every seat in @seats { @is_out_of_reach(seat, budget) }
}

pub fn Roster.new(suppliers: [Supplier], budget: Budget) -> Roster {
  proved require suppliers.all_distinct(supplier => supplier.name)

  seats = suppliers.map(supplier => Seat { supplier, standing: :unasked })
  Roster { budget, spent: Budget { queries: 0, fees: 0 }, seats }
}

pub fn Roster.find(self, name: Str) -> Size? {
  @seats.find_where(seat => seat.supplier.name == name)
}

pub fn Roster.is_waiting(self) -> Bool { @seats.any(seat => seat.standing is :waiting(_)) }

fn Roster.has_room_for(self, supplier: Supplier, budget: Budget) -> Bool {
  @spent.queries < budget.queries and supplier.fee <= budget.fees - @spent.fees
}

fn Roster.can_pay_for(self, seat: Seat, budget: Budget) -> Bool {
  seat.standing is :unasked and @has_room_for(seat.supplier, budget)
}

pub fn Roster.can_ask(self, at: Size) -> Bool { @can_pay_for(@seats[at], @budget) }

// Whether what's left of this budget can pay for a supplier that hasn't been asked.
pub fn Roster.can_pay_for_another(self, budget: Budget) -> Bool {
  claim result == not @is_exhausted(budget)

  @seats.any(seat => @can_pay_for(seat, budget))
}

pub fn Roster.raise_budget(edit self, budget: Budget) {
  proved require budget.queries >= @budget.queries and budget.fees >= @budget.fees

  @budget = budget
}

// Pays for a question, and returns whom to send it to. Returns none if the supplier has been asked
// already or costs too much.
pub fn Roster.ask(edit self, at: Size, now: Duration) -> Supplier? {
  if not @can_ask(at) { return none }
  @spent.queries += 1
  @spent.fees += @seats[at].supplier.fee
  @seats[at].standing = :waiting(now)
  @seats[at].supplier
}

// Pays for a second question to a supplier whose first has failed just now, and returns whom to
// send it to. Returns none unless that took less than `window`, and the budget has room.
pub fn Roster.retry(edit self, name: Str, now: Duration, window: Duration) -> Supplier? {
  at = try @find(name)
  :ended(:failed, took) = @seats[at].standing else return none
  if @seats[at].dropped_after is not none or took >= window { return none }
  if not @has_room_for(@seats[at].supplier, @budget) { return none }
  @spent.queries += 1
  @spent.fees += @seats[at].supplier.fee
  @seats[at].standing = :waiting(now)
  @seats[at].dropped_after = took
  @seats[at].supplier
}

// Ends a question if it's still open, and returns whether it was. Nothing is refunded.
pub fn Roster.end(edit self, at: Size, outcome: Outcome, now: Duration) -> Bool {
  :waiting(since) = @seats[at].standing else return false
  @seats[at].standing = :ended(outcome, (@seats[at].dropped_after else 0s) + (now - since))
  true
}

// Cancels every open question, and returns their suppliers.
pub fn Roster.cancel_all(edit self, now: Duration) -> List<Supplier> {
  claim @suppliers() == (old self).suppliers()
  claim result == (old @seats).filter(seat => seat.stage() is :waiting).map(seat => seat.supplier)
  claim every seat in @seats { seat.stage() is not :waiting }
  claim every at, seat in old @seats { @seats[at].questions() == seat.questions() }
  claim every at, seat in old @seats {
    @seats[at].stage() == if seat.stage() is :waiting { :canceled } else { seat.stage() }
  }

  var canceled = List<Supplier>()
  for at in 0..@seats.size {
    if @end(at, :canceled, now) { canceled.push(@seats[at].supplier) }
  }

  canceled
}
