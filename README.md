# Travel search fan-out

A search on a travel site could go to forty suppliers, some of them slow and some charging for each question. This library chooses which of them to ask, and decides when enough answers have arrived to show a page that won't keep jumping around. It learns from each search which suppliers tend to win on the route.

It's written in Stet, for a frontend in Go to call. It has no clock and opens no connections. Your frontend reports what happens, and the library replies with whom to ask, whom to cancel and what to publish.

## Build it
You need Stet, and Go 1.25 or later.

```sh
stet release --lib go fanout.stet -o dist/go
cd hosts/go
go run ./example
go run ./demo
```

The example is the program below. The demo takes about 20 seconds, and shows a planner going from 16 questions a search to about 4 in a simulated market.

The build is a pure Go module, whose types are documented in dist/go/stet_bind.go. To use it, add these lines to your go.mod, with your own path:

```
require stet/fanout v0.0.0
replace stet/fanout => ../../dist/go
```

## Run a search
Make one `Planner`, and start a `Search` for each traveler. Goroutines can share both. Report each event to the search, and carry out the step that it returns.

```go
// This runs one whole search against two made-up suppliers.
package main

import (
	"fmt"
	"log"
	"time"

	"stet/fanout"
)

func main() {
	suppliers := []fanout.Supplier{{Name: "skyways"}, {Name: "farehub", Fee: 2}}
	planner, err := fanout.NewPlanner(suppliers, fanout.DefaultSettings())
	check(err)
	defer planner.Close()

	started := time.Now()
	search, err := planner.Start(fanout.Request{
		Origin: "LHR", Destination: "JFK", Budget: fanout.Budget{Queries: 16, Fees: 10},
		PageSize: 20, Deadline: time.Second, TimeLimit: 5 * time.Second,
	})
	check(err)
	defer search.Close()

	replies := make(chan fanout.Event, len(suppliers))
	var event fanout.Event = fanout.EventTick{}
	for {
		step, err := search.Report(time.Since(started), event)
		check(err)
		for _, supplier := range step.Ask {
			go func() { replies <- ask(supplier.Name) }()
		}
		if page := step.Publish; page != nil {
			fmt.Printf("page %d, final: %v, missing: %v\n", page.Version, page.IsFinal, page.Missing)
			for _, row := range page.Rows {
				fmt.Printf("  flight %d costs %d at %s\n", row.Legs[0].Number, row.Price, row.Supplier)
			}
		}
		if step.Lesson != nil {
			check(planner.Learn(*step.Lesson))
		}
		if step.WakeAt == nil {
			return // The search is over.
		}

		select {
		case event = <-replies:
		case <-time.After(*step.WakeAt - time.Since(started)):
			event = fanout.EventTick{}
		}
	}
}

// ask stands in for a call to a supplier. Farehub is cheaper, but too slow for the first page.
func ask(supplier string) fanout.Event {
	delay, price := 100*time.Millisecond, 520
	if supplier == "farehub" {
		delay, price = 2*time.Second, 480
	}
	time.Sleep(delay)
	departs := time.Date(2027, 3, 1, 9, 0, 0, 0, time.UTC)
	leg := fanout.Leg{Carrier: "BA", Number: 117, Origin: "LHR", Destination: "JFK", Departs: departs}
	offers := []fanout.Offer{{Legs: []fanout.Leg{leg}, Price: price}}
	return fanout.EventAnswered{Value: fanout.Answer{Supplier: supplier, Offers: offers}}
}

func check(err error) {
	if err != nil {
		log.Fatal(err)
	}
}
```

It prints one page just before the deadline, and another when the slow supplier answers:

```text
page 1, final: false, missing: [farehub]
  flight 117 costs 520 at skyways
page 2, final: true, missing: []
  flight 117 costs 480 at farehub
```

For a real site, copy [frontend.go](hosts/go/frontend/frontend.go). It's the same loop, but it also cancels questions, survives a malformed answer and passes on what the traveler does.

| Report | When |
|-|-|
| `EventTick` | The search starts, or its timer fires. |
| `EventAnswered`, `EventFailed` | A supplier gives all of its offers, or fails. |
| `EventViewed` | The traveler has scrolled as far as a row. |
| `EventRefresh` | The traveler wants the page sorted afresh. |
| `EventMore` | The traveler is at the bottom of the page, and wants more rows. |
| `EventStop` | The traveler has left for good. |

| If the step has | Then |
|-|-|
| `Ask`, `Cancel` | Send a question to each of these suppliers, or hang up on them. |
| `Publish` | Show this page in place of the last one, with a button for more if it `HasMore`. |
| `WakeAt` | Set the timer for this long after the search's start. If it's nil, the search is over. |
| `Lesson` | Pass it to `planner.Learn`, even if the traveler has left. |

A *more* adds a page's worth of rows, and can reopen a search to ask further suppliers. So keep the `Search` open for as long as its page is shown, as [example_test.go](hosts/go/frontend/example_test.go) does. A search on a new route spends all that it may at once, so set the request's `Reserve` to hold part of the budget back for a more.

Some suppliers drop a connection at once, and would answer if they were asked again. To give them a second question, set `RetryWindow` to something like 200 ms. It's zero by default, which turns this off. [settings.stet](settings.stet) describes the other settings.

## How it chooses
The planner learns how much of the page each supplier wins on each route, and how quickly and reliably it answers. A search asks the likeliest winners first, in waves, until the rest are expected to change no more than 5% of the page. It asks more if a favorite fails, is late or has too few flights. The first page goes out once waiting for the deadline is unlikely to improve it. Slower answers come as updates, which add rows and lower prices in place.

These words are used below, and in [NOTES.md](NOTES.md), which has the finer rules:
- A route's *usual count* is the most itineraries that any of its last five learned searches with an answer found, or the page size if that's less. It's 0 on a new route.
- A search's *length* is how many of the cheapest itineraries it shows. It starts as the page size, and a more sets it to the page's rows plus the page size.
- A search is *thin* while it has found fewer than half of the usual count. After a more, it's *short* while it has found fewer than its length.
- A search *can pay* for a question if what's left of its budget covers it. The reserve only counts once there has been a more.
- A supplier is a *stranger* on a route if it has given three answers or ten failures there, and has never had an offer there.
- A *probe* is a question to a supplier that's new to the route or long unheard from, to see how it does now.

## Limits
Some limits are on what a planner can learn:
- It keeps what it learns only in memory, and for at most `MaxRoutes` routes. A lesson on a further route pushes out the one that was searched longest ago, even if nobody answered.
- Silence at a stop is learned as a failure, so a slow winner can be lost if most travelers leave before it answers.
- A frontend that stops at the first page teaches nothing, unless it holds the stop until the deadline.
- Very different page sizes need a planner each, since small pages teach it to starve large ones. So do very different time limits, since silence at a short one counts as a failure for all.
- A supplier that has been given up on, such as a stranger that starts to fly or a winner that's back from an outage, may have to wait for a probe. That takes `ProbeAfter` (100) learned searches on the route, or more if others are overdue too, and until then travelers miss its flights.
- A long-time loser that starts to win one row can need several probes.
- A budget of one question, not counting the reserve, never goes to a probe. If all searches have that budget, and no traveler asks for more, the planner stays with the first supplier that answers reliably.
- A supplier that stops flying a route never becomes a stranger there. Such suppliers can still take the budget, and leave a page empty, until the route is forgotten.

Others are on a single search:
- The rows that a more adds may be dearer than an unasked supplier's.
- A canceled supplier is never asked again, even after a more, and its late reply is ignored. So a search can end short, with no more and with budget to spare, though that supplier has further flights or lower prices.
- Second questions can spend a tight budget on a supplier that's down, and leave nothing for a backup.
- One malformed offer, such as one with a negative price or with text that isn't UTF-8, gets its whole answer refused.
- A first failure that's reported twice closes the second question too, and the real answer is then refused.
- Look-alike characters, such as a Cyrillic "В", a full-width letter or a zero-width space, make different codes.

## What is proved
These rules are proved for any suppliers, settings and lessons, and for any reports in any order. They have the same numbers as in NOTES.md, and [rules.stet](rules.stet) states them exactly.

1. Until the first page is out, the timer is set for the deadline or earlier. After any accepted report from the deadline on, that page is out, though it may be empty.
2. A page with rows is marked incomplete exactly when a supplier that was asked hasn't answered, and it names just those suppliers, once each. An empty page is marked unless all of the planner's suppliers have answered.
3. A search's questions never go over its budget, in number or in the fees that the planner was given. Its reserve stays unspent until a more follows a page.
4. Between refreshes, every published row stays, in the same order, and no row comes in above one that was reported as seen on those pages. A more that follows a page publishes a new one at once, which begins with the old page's rows.
5. No two rows of a page are the same itinerary, even if its codes differ in the case of ASCII letters or in the white space around them.
6. Each row is an offer that its supplier really made, and when the page is published, no offer that the search has taken in for it is lower. An itinerary is only left off if enough rows to fill the length cost the same or less.
7. An empty, thin or short search only ends by a stop, by the time limit, or when no question is open and it can't pay for anyone who hasn't been asked.
8. A page has more exactly when an itinerary that was found isn't on it, or there has been no stop and what's left of the budget, reserve included, covers someone who hasn't been asked. After a final page with no more, nobody is asked, and only a refresh can change the rows.
9. A supplier is asked again exactly when its open first question is reported to have failed, within the retry window and before the time limit, and the search can pay. Nobody is asked a third time, or has two questions open at once.
10. Apart from one probe, and from second questions, a step only asks strangers if, even without them, the search couldn't pay for any unasked supplier that isn't one.
11. If nobody has answered a search, learning its lesson leaves that route's usual count as it was.

[search/claims.stet](search/claims.stet) states more that is proved of each report:
- Every tick, refresh, more and stop is accepted, as are the first well-formed reply to each question and a view of a published row. A report that's refused changes nothing.
- The first page, and the one that a refresh brings, have just the cheapest itineraries so far, in order. A thin first page only goes out as the final one, or once the deadline is no further off than `TimerMargin`.
- A stop or the time limit ends a search, with a final page and no open question. A more that leaves it short restarts its time limit, and reopens it if there has been no stop and it can pay for someone new.
- Only an open question is canceled, and only by a stop, by the time limit, or after more offers have come in since it was asked.
- A search gives one lesson, as it first ends, unless it has asked nobody or is stopped before its deadline.
- A report doesn't panic, apart from three checks that are made at run time: that a share is from 0 to 1, that a trimmed code isn't blank, and that there are no more than 2^56 pages.

The proofs are about the Stet source, and about calls that return. They assume that memory doesn't run out, and that Stet's own library does what it claims. Arguments' ranges, and the planner's own indexes and arithmetic, are checked at run time. Sending each tick on time is the frontend's job.

## What is only tested
- Whom to ask, how long to wait and what is learned are only tested. That includes who is a stranger and what the usual count is, which rules 7 and 10 take as given. A search that always spent all that it may would keep every rule above.
- So are the timing of waves and updates, where a new row goes among the unseen ones, that a more adds no rows beyond its length's cheapest, which of two equal offers keeps a row, and the `IsOutOfOrder` flag.
- It's only tested that a reserve acts just as a smaller budget would until a more, that a more before the first page is just a tick, and which characters count as white space.
- The Go that Stet generates, which Stet marks as experimental, is covered only by the Go tests, as is frontend.go. They run under the race detector, with searches that share a planner and goroutines that share a search.

To run the proofs and then all of the tests, use `stet prove --thorough` and `stet test --thorough --scripts`.
