// Values that the tests of several modules share.

import ./forecast { Forecast, Timing }
import ./lesson { Showing }
import ./messages { Answer, Event, Page, Request, Step }
import ./roster { Budget, Supplier }
import ./search { Search }
import ./settings { Settings }
import ./trips { Leg, Money, Offer }

pub fn leg(number: Size) -> Leg {
  Leg { carrier: "BA", number, origin: "LHR", destination: "JFK", departs: Moment.epoch() }
}

// Returns an offer for a direct flight.
pub fn offer(number: Size, price: Money) -> Offer {
  Offer { legs: [leg(number)], price, reference: "BA{number} at {price}" }
}

// Returns a supplier's answer, with a flight number and a price for each offer.
pub fn answer(supplier: Str, flights: [(Int, Int)]) -> Event {
  :answered(Answer { supplier, offers: flights.map(((number, price)) => offer(number, price)) })
}

pub fn free_suppliers(names: [Str]) -> List<Supplier> {
  names.map(name => Supplier { name, fee: 0 })
}

// Returns the forecast for a free supplier that has always answered in the same time.
pub fn usually(name: Str, share: F64, took: Duration) -> Forecast {
  timings = List.filled(30, Timing { is_answer: true, took })
  Forecast { supplier: Supplier { name, fee: 0 }, footing: :newcomer, share, timings }
}

// Returns the forecasts for free suppliers of which nothing is known.
pub fn unknown(names: [Str]) -> List<Forecast> {
  free_suppliers(names)
    .map(supplier => Forecast { supplier, footing: :newcomer, share: 1.0, timings: [] })
}

pub fn names_of(suppliers: [Supplier]) -> List<Text> { suppliers.map(supplier => supplier.name) }

pub fn request() -> Request {
  Request {
    origin: "LHR",
    destination: "JFK",
    budget: Budget { queries: 100, fees: 100 },
    page_size: 3,
    deadline: 1s,
    time_limit: 5s,
  }
}

// Returns a search that asks its suppliers in this order, and hasn't had its first tick.
pub fn new_search(
  take forecasts: List<Forecast>,
  settings: Settings = Settings {},
  wanted: Request = request(),
  usual_count: Size = 0,
) -> Search {
  require Set.of(forecasts.map(forecast => forecast.supplier.name)).size == forecasts.size

  Search.new(wanted, settings, forecasts, usual_count)
}

pub fn page_of(step: Step) -> Page { step.publish else panic("nothing was published") }

pub fn showings_of(step: Step) -> List<Showing> {
  (step.lesson else panic("there's no lesson")).showings
}

pub fn prices(page: Page) -> List<Int> { page.rows.map(row => Int(row.price)) }
pub fn flights(page: Page) -> List<Int> { page.rows.map(row => Int(row.legs[0].number)) }
