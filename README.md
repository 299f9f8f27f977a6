# Travel search fan-out

A library for a travel site's Go frontend. It chooses which suppliers to ask for a trip, and when enough answers have arrived to show a page that won't keep jumping around. The frontend reports what happens, and gets back ask, cancel and publish instructions. The library has no clock and opens no connections.

## Build it and try it
This needs Go 1.25 or later.

```sh
stet release --lib go fanout.stet -o dist/go
cd hosts/go
go run ./demo
```

The demo takes about 20 seconds. It searches a simulated market of 40 suppliers, and shows the library going from 16 questions a search to about 4, while the prices that it finds get better.

dist/go is a pure Go module, with its types documented in stet_bind.go. To use it, add this to your go.mod, with your own path:

```
require stet/fanout v0.0.0
replace stet/fanout => ../../dist/go
```

## Use it
Make one `Planner`, and start a `Search` for each traveler. Goroutines can share both.

```go
suppliers := []fanout.Supplier{{Name: "skyways"}, {Name: "farehub", Fee: 2}}
planner, err := fanout.NewPlanner(suppliers, fanout.DefaultSettings())
if err != nil {
	log.Fatal(err)
}

started := time.Now()
search, err := planner.Start(fanout.Request{
	Origin: "LHR", Destination: "JFK", Budget: fanout.Budget{Queries: 16, Fees: 10},
	PageSize: 20, Deadline: time.Second, TimeLimit: 5 * time.Second,
})
if err != nil {
	log.Fatal(err)
}
defer search.Close()

step, err := search.Report(time.Since(started), fanout.EventTick{})
if err != nil {
	log.Fatal(err)
}
fmt.Println(step.Ask) // [{skyways 0} {farehub 2}]
```

Then report each event, and carry out each step. [frontend.go](hosts/go/frontend/frontend.go) is that whole loop, ready to copy.

| Report | When |
|-|-|
| `EventTick` | The search starts, or its timer fires |
| `EventAnswered`, `EventFailed` | A supplier gives all of its offers, or fails |
| `EventViewed` | The traveler has scrolled as far as a row |
| `EventRefresh` | The traveler wants the page sorted afresh |
| `EventStop` | The traveler has left |

| If the step has | Then |
|-|-|
| `Ask`, `Cancel` | Send a question to each of these suppliers, or hang up on them |
| `Publish` | Show this page in place of the last one |
| `WakeAt` | Set the timer for this long after the search's start. If it's nil, the search is over |
| `Lesson` | Pass it to `planner.Learn` |

## How it decides
The planner learns how much of the page each supplier wins on each route, with the top rows counting most, and how fast and how reliably it answers. A search asks the likeliest winners first, in waves, until the rest are expected to change no more than 5% of the page. It asks more if a favorite fails, has nothing or is running late. The first page goes out as soon as waiting until the deadline is expected to change as little. Slower answers come as updates, which add rows below those that have been seen, and lower prices in place. Now and then a search also asks a supplier that it had given up on.

[settings.stet](settings.stet) has what you can tune, and [NOTES.md](NOTES.md) has the finer rules. What's learned is kept only in memory.

## What's proved
These hold for any reports, in any order:
- **Budget.** The questions that a search gives out, and their fees, never add up to more than its budget.
- **Deadline.** Until the first page is out, the timer is set for the deadline or earlier. After any accepted report at or past the deadline, the first page is out. A tick is always accepted, but sending it on time is the frontend's job.
- **Incomplete.** A page with rows is marked incomplete exactly when a supplier that was asked hasn't answered. An empty page is marked unless every supplier has answered.
- **Order.** Until a refresh, every published row stays, in the same order, and no row comes in above one that was reported as seen.
- **Once.** No two rows of a page have the same legs. That codes are first put in one spelling is only tested.
- **Price.** Recording an offer leaves its itinerary with the lower of the two prices, and a page is published with the recorded prices. That every offer in an answer gets recorded is only tested.
- A report that's refused changes nothing.

## What's only tested
Whom to ask, how long to wait, what's learned, that the cheapest itineraries are the ones on the page, the names of the missing suppliers, and the Go caller. The tests include generated searches that are checked against the rules from the outside, searches that share a planner under Go's race detector, and 40 answers of 2,000 offers each.

Arguments' ranges, and the library's own indexes and arithmetic, are checked at run time. The proofs are about the Stet source, and about calls that return. Stet's Go output is marked experimental, and is covered only by the Go tests.
