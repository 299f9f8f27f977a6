// Remembers how suppliers have done: what they win on each route, and how fast they answer on all.

import lru { Lru, is_well_formed, never_expires }
import ./forecast { Footing, Forecast, Timing }
import ./lesson { Showing }
import ./roster { Supplier }
import ./settings { Count }
import ./trips { Code, standard_code }

// Roughly how many of a supplier's latest results count, so that the forecasts follow a change.
const route_memory = 20.0
const overall_memory = 200.0
const timing_memory = 32

// This many failures in a row are an outage, which is forgotten once the supplier answers.
const outage_after = 10

// A supplier's record on a route is stale after this many searches there without a result from it.
const stale_after = 3

// A supplier that has never had an offer on a route is a stranger there after either of these.
const stranger_after_answers = 3
const stranger_after_failures = 10

// How many results a first guess counts for.
const guess_weight = 0.5

// How much of that weight a route's guess keeps with each result there.
const guess_kept = 0.7

// A mean in which older values count for less.
type Average { total: F64 = 0.0, weight: F64 = 0.0 }

fn Average.add(edit self, value: F64, memory: F64) {
  kept = 1.0 - 1.0 / memory
  @total = @total * kept + value
  @weight = @weight * kept + 1.0
}

fn Average.estimate(self, guess: F64, counts_for: F64) -> F64 {
  (@total + guess * counts_for) / (@weight + counts_for)
}

// The last five of a series of counts, newest first.
type RecentCounts { counts: [Size; 5] = [0; 5] }

fn RecentCounts.add(edit self, count: Size) {
  @counts = [count, @counts[0], @counts[1], @counts[2], @counts[3]]
}

fn RecentCounts.most(self) -> Size { @counts.max() else panic("there are five counts") }

// Each direction is a route of its own.
pub data Route { origin: Code, destination: Code }

pub fn Route.new(origin: Code, destination: Code) -> Route {
  Route { origin: standard_code(origin), destination: standard_code(destination) }
}

// The timings up to a supplier's latest answer, and the failures since. They're kept apart so that
// an outage can't push out what was known before it.
type TimingLog { timings: List<Timing> = [], failures: List<Timing> = [] }

fn TimingLog.add(edit self, timing: Timing, is_outage: Bool) {
  if timing.is_answer {
    if not is_outage { @timings.extend(@failures) }
    @failures.clear()
    push_timing(edit @timings, timing)
  } else {
    push_timing(edit @failures, timing)
  }
}

fn push_timing(edit timings: List<Timing>, timing: Timing) {
  timings.push(timing)
  if timings.size > timing_memory { timings.remove_range(0, timings.size - timing_memory) }
}

fn TimingLog.latest(self) -> List<Timing> {
  @timings.last_items(timing_memory - @failures.size) + @failures
}

type SupplierRecord {
  supplier: Supplier,
  share: Average = Average {},

  // Some suppliers give an error where they don't fly. So on routes where it has had offers, it's
  // judged by a log without its failures on the others.
  full_log: TimingLog = TimingLog {},
  flown_log: TimingLog = TimingLog {},
}

// `has_had_offers` is whether it had had one on the showing's route, before this showing.
fn SupplierRecord.learn(edit self, showing: Showing, has_had_offers: Bool) {
  timing = showing.timing
  is_outage = @full_log.failures.size >= outage_after
  @full_log.add(timing, is_outage)
  if timing.is_answer or has_had_offers { @flown_log.add(timing, is_outage) }

  // A failure counts against the chance of an answer, so it mustn't lower the share as well.
  if timing.is_answer { @share.add(showing.share, overall_memory) }
}

fn SupplierRecord.latest_timings(self, has_had_offers: Bool) -> List<Timing> {
  if has_had_offers { @flown_log.latest() } else { @full_log.latest() }
}

// How one supplier has done on one route.
type RouteResult {
  // These two are of its latest answers there.
  share: Average = Average {},
  offers: RecentCounts = RecentCounts {},

  // The number of the route's latest search that had a result from it.
  heard_in: Int? = none,

  // These three cover all of its results there, however old.
  has_had_offers: Bool = false,
  answers: Int = 0,
  failures: Int = 0,
}

// Takes in a showing from the route's search that has this number.
fn RouteResult.learn(edit self, showing: Showing, search: Int) {
  @heard_in = search
  if showing.timing.is_answer {
    @share.add(showing.share, route_memory)
    @offers.add(showing.offers)
    @answers += 1
    if showing.offers > 0 { @has_had_offers = true }
  } else {
    @failures += 1
  }
}

fn RouteResult.usual_offers(self) -> Size? {
  if @answers == 0 { none } else { @offers.most() }
}

fn RouteResult.footing(self) -> Footing {
  if @has_had_offers { return :regular }
  has_had_chances = @answers >= stranger_after_answers or @failures >= stranger_after_failures
  if has_had_chances { :stranger } else { :newcomer }
}

// A supplier is mostly asked where it wins, so its overall share flatters it, and has to give way
// quickly to the route's own results. It never fades entirely, since their weight is at most
// `route_memory`, and so no share reaches 0.
fn RouteResult.expected_share(self, overall_share: F64) -> F64 {
  @share.estimate(overall_share, guess_weight * guess_kept.pow(@share.weight))
}

// There's a result for each supplier, in the same order.
type RouteRecord {
  searches: Int = 0,
  found: RecentCounts = RecentCounts {},
  results: List<RouteResult>,
}

fn RouteRecord.count_search(edit self, showings: [Showing], found: Size) {
  @searches += 1

  // If nobody answered, finding nothing says nothing of how many flights the route has.
  if showings.any(showing => showing.timing.is_answer) { @found.add(found) }
}

pub type History { suppliers: List<SupplierRecord>, routes: Lru<Route, RouteRecord> }
  // A route's record can always be stored, and is only lost to make room for another.
  claim is_well_formed(@routes) and @routes.max_weight >= 1
  claim every entry in @routes.entries { never_expires(entry) }

pub spec fn History.listed(self) -> [Supplier] { @suppliers.map(record => record.supplier) }

pub fn History.new(suppliers: [Supplier], max_routes: Count) -> History {
  claim result.listed() == suppliers

  History {
    suppliers: suppliers.map(supplier => SupplierRecord { supplier }),
    routes: Lru.new(max_routes, max_routes),
  }
}

pub data UnknownSupplier { name: Text }

pub UnknownSupplier is Shown {
  fn text(self) -> Text { "there's no supplier called {@name}" }
}

// Takes in a search that found this many itineraries. One that's refused changes nothing.
pub fn History.learn(edit self, route: Route, showings: [Showing], found: Size)
    fails UnknownSupplier {
  claim @listed() == (old self).listed()
  claim if not showings.any(showing => showing.timing.is_answer) {
    @most_found(route) == (old self).most_found(route)
  }

  positions = showings.map(showing => {
    name = showing.supplier
    @suppliers.find_where(each => each.supplier.name == name) else fail UnknownSupplier { name }
  })

  var record = @route_record(route)
  record.count_search(showings, found)
  for n, showing in showings {
    edit result = record.results[positions[n]]
    @suppliers[positions[n]].learn(showing, result.has_had_offers)
    result.learn(showing, record.searches)
  }

  _ = @routes.put(route, record, 1)
}

fn History.route_record(self, route: Route) -> RouteRecord {
  if @routes.peek_index(route) is some(at) { return @routes.value(at) }
  RouteRecord { results: List.filled(@suppliers.size, RouteResult {}) }
}

// Returns the most itineraries that any of a route's last five searches with an answer found, or 0
// for a new route.
pub fn History.most_found(self, route: Route) -> Size {
  at = @routes.peek_index(route) else return 0
  @routes.value(at).found.most()
}

pub spec fn History.is_stranger(self, route: Route, supplier: Supplier) -> Bool {
  found = @routes.peek_index(route) else return false
  any at, result in @routes.value(found).results {
    at < @suppliers.size and @suppliers[at].supplier == supplier and result.footing() is :stranger
  }
}

// `unheard_for` counts the route's searches since the supplier's last result, if it has had one.
pub data Candidate { forecast: Forecast, unheard_for: Int? }

// Until a supplier has results on a route, it's expected to do there as it does elsewhere.
pub fn History.candidates(self, route: Route) -> List<Candidate> {
  claim result.map(each => each.forecast.supplier) == @listed()
  claim every each in result { not each.forecast.is_probe }
  claim every supplier: Supplier {
    @is_stranger(route, supplier) == any each in result {
      each.forecast.supplier == supplier and each.forecast.footing is :stranger
    }
  }

  record = @route_record(route)
  List.filled_by(@suppliers.size, at => {
    overall = @suppliers[at]
    result = record.results[at]
    share = result.expected_share(overall.share.estimate(1.0 / F64(@suppliers.size), guess_weight))
    unheard_for = result.heard_in.map(search => record.searches - search)
    is_stale = not (unheard_for is some(searches) and searches < stale_after)
    forecast = Forecast {
      supplier: overall.supplier,
      footing: result.footing(),
      share,
      timings: overall.latest_timings(result.has_had_offers),
      usual_offers: result.usual_offers(),
      is_stale,
    }

    Candidate { forecast, unheard_for }
  })
}
