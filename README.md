# Travel search fan-out

A library for a travel site's Go frontend. It chooses which suppliers to ask for a trip, and when enough answers have arrived to show a page that won't keep jumping around. The frontend reports what happens, and gets back ask, cancel and publish instructions. The library has no clock and opens no connections.

## Build it and try it
This needs Go 1.25 or later.

```sh
stet release --lib go fanout.stet -o dist/go
cd hosts/go
go run ./demo
```

The demo takes about 20 seconds. It searches a simulated market of 40 suppliers, and shows the library going from 16 questions a search to about 4, while the prices that it finds get better.

dist/go is a pure Go module, with its types documented in stet_bind.go. To use it, add this to your go.mod, with your own path:

```
require stet/fanout v0.0.0
replace stet/fanout => ../../dist/go
```

## Use it
Make one `Planner`, and start a `Search` for each traveler. Goroutines can share both.

```go
suppliers := []fanout.Supplier{{Name: "skyways"}, {Name: "farehub", Fee: 2}}
planner, err := fanout.NewPlanner(suppliers, fanout.DefaultSettings())
if err != nil {
	log.Fatal(err)
}

started := time.Now()
search, err := planner.Start(fanout.Request{
	Origin: "LHR", Destination: "JFK", Budget: fanout.Budget{Queries: 16, Fees: 10},
	PageSize: 20, Deadline: time.Second, TimeLimit: 5 * time.Second,
})
if err != nil {
	log.Fatal(err)
}
defer search.Close()

step, err := search.Report(time.Since(started), fanout.EventTick{})
if err != nil {
	log.Fatal(err)
}
fmt.Println(step.Ask) // [{skyways 0} {farehub 2}]
```

Then report each event, and carry out each step. [frontend.go](hosts/go/frontend/frontend.go) is that whole loop, ready to copy.

| Report | When |
|-|-|
| `EventTick` | The search starts, or its timer fires |
| `EventAnswered`, `EventFailed` | A supplier gives all of its offers, or fails |
| `EventViewed` | The traveler has scrolled as far as a row |
| `EventRefresh` | The traveler wants the page sorted afresh |
| `EventMore` | The traveler is at the bottom of the page, and wants more rows |
| `EventStop` | The traveler has left for good |

| If the step has | Then |
|-|-|
| `Ask`, `Cancel` | Send a question to each of these suppliers, or hang up on them |
| `Publish` | Show this page in place of the last one, with a button for more if it `HasMore` |
| `WakeAt` | Set the timer for this long after the search's start. If it's nil, the search is over, unless a more reopens it |
| `Lesson` | Pass it to `planner.Learn`, even if the traveler has left. A stop brings one from the deadline on. A search that has asked nobody has none |

### Asking for more
A more publishes a page at once. It keeps the traveler's rows at the top, and adds what's missing of the cheapest itineraries, counting to those rows plus `PageSize`. If too few have been found, the search asks further suppliers, with its time limit started afresh, even if it was over. So keep the `Search` open for as long as its page is shown, and carry out a more's step like any other:

```go
step, err = search.Report(time.Since(started), fanout.EventMore{})
```

With frontend.go, send `fanout.EventMore{}` on the traveler's channel, as [example_test.go](hosts/go/frontend/example_test.go) does.

A search on a new route spends all that it may at once. To keep something for a more, name a part of the budget as the request's reserve, such as `Reserve: fanout.Budget{Queries: 4, Fees: 3}`. Until a more, the search acts as if its budget were that much smaller, even if that leaves its page thin or empty.

### Trying a dropped question again
Some suppliers drop a connection at once, and would answer if asked again. The *retry window* gives them a second try. It's zero by default, which turns this off.

```go
settings := fanout.DefaultSettings()
settings.RetryWindow = 200 * time.Millisecond
```

When a supplier's first question fails less than that long after it was asked, the step for that `EventFailed` has the supplier in `Ask` again, outside any wave. Send it like any other question, and report each failure just once, since a repeat would be taken for the second question's. Both questions are charged to the budget, so there's no second try if it can't pay, or if only a reserve that's still held back could. In the lesson the two count as one question, timed from the first asking, and its `DroppedAfter` tells the planner how long to wait for later second questions.

## How it decides
The planner learns how much of the page each supplier wins on each route, with the top rows counting most, and how fast and how reliably it answers. A search asks the likeliest winners first, in waves, until the rest are expected to change no more than 5% of the page. It opens with one that's likely to make the deadline, and prefers one that has had offers on the route. It asks more if a favorite fails, has nothing or is running late. It also asks more while it's *thin*, with fewer than half of the route's usual count of itineraries, unless its open questions are likely to be enough. The first page goes out as soon as it isn't thin, and waiting until the deadline is expected to change no more than 5% of it. Slower answers come as updates, which add rows below those that have been seen, and lower prices in place. Now and then a search also asks a supplier that it had given up on.

A supplier is a *stranger* on a route if it has never had an offer there, and has given three answers or ten failures there. Its first offer there ends that. Apart from its probe, a search only asks a stranger when it can't pay for any unasked supplier that isn't one.

Failures on routes where a supplier has never had an offer don't count against it where it has had one. Other failures count on every route. A supplier that answers after ten or more failures in a row has that outage forgotten.

[settings.stet](settings.stet) has what you can tune, and [NOTES.md](NOTES.md) has the finer rules.

## Limits
Some limits are on what a planner can learn:
- It keeps what it learns only in memory, and for at most `MaxRoutes` routes. A lesson on a further route pushes out the one that was searched longest ago, even if nobody answered.
- Silence at a stop is learned as a failure, so a slow winner can be lost if most travelers leave before it answers.
- A frontend that stops at the first page teaches nothing, unless it holds the stop until the deadline.
- Very different page sizes need a planner each, since small pages teach it to starve large ones. So do very different time limits, since silence at a short one counts as a failure for all.
- A supplier that has been given up on, such as a stranger that starts to fly or a winner that's back from an outage, may have to wait for a probe. That takes `ProbeAfter` (100) learned searches on the route, or more if others are overdue too, and until then travelers miss its flights.
- A long-time loser that starts to win one row can need several probes.
- A budget of one question, not counting the reserve, never goes to a probe. If all searches have that budget and get no more, the planner stays with the first supplier that answers reliably.
- A supplier that stops flying a route never becomes a stranger there. Such suppliers can still take the budget, and leave a page empty, until the route is forgotten.

Others are on a single search:
- The rows that a more adds may be dearer than an unasked supplier's.
- A canceled supplier is never asked again, even after a more, and its late reply is ignored. So a search can end short, with no more and with budget to spare, though that supplier has further flights or lower prices.
- Second questions can spend a tight budget on a supplier that's down, and leave nothing for a backup.
- One malformed offer, such as one with a negative price or with text that isn't UTF-8, gets its whole answer refused.
- A first failure that's reported twice closes the second question too, and the real answer is then refused.
- Look-alike characters, such as a Cyrillic "В", a full-width letter or a zero-width space, make different codes.

## What's proved
These hold for any suppliers, settings and lessons, and for any reports in any order. [rules.stet](rules.stet) states them in terms of what a frontend says and is told, so they don't rest on a search's own accounts. They use these words:
- A search's *length* is how many of the cheapest itineraries it shows. It starts as the page size.
- A route's *usual count* is the most itineraries that any of its last five learned searches found, or the page size if that's less. A search in which nobody answered isn't one of the five. So it's 0 on a new route, and after five searches whose answers were all empty. Apart from the rule on no answers, working it out is only tested.
- A search *can pay* for a question if what's left of its budget covers it. The reserve only counts once a more has followed a page.

The rules are:
- **Deadline.** Until the first page is out, the timer is set for the deadline or earlier. After any accepted report at or past the deadline, the first page is out, though it may be empty. Sending the tick on time is the frontend's job.
- **Incomplete.** A page with rows is marked incomplete exactly when a supplier that was asked hasn't answered, and it names just those suppliers, once each. So an unmarked page may lack the prices of a supplier that wasn't asked. An empty page is marked unless all of the planner's suppliers have answered.
- **Budget.** A search's questions, second ones included, never go over its budget, in number or in the fees that the planner was given. Each goes to one of the planner's suppliers. The whole reserve stays unspent until a more follows a page, and from a stop on nobody is asked.
- **Second try.** No supplier is asked more than twice, or has two questions open at once. A supplier is asked again exactly when its open first question is reported to have failed, within the retry window and before the time limit, and the search can pay. That report's step asks it.
- **Strangers last.** Apart from one probe, and from second questions, a step only asks strangers if, even without them, the search couldn't pay for any unasked supplier that isn't one. The strangers are those that the planner had for the route when the search started. Working out who they are is only tested.
- **No answers.** If nobody has answered a search, learning its lesson leaves its route's usual count as it was.
- **No giving up.** A search keeps going while it has fewer rows than half of the usual count, or after a more, fewer than its length. It only ends like that by a stop, by the time limit, or when no question is open and it can't pay for anyone who hasn't been asked.
- **No hasty cancels.** A question is only canceled by a stop, by the time limit, or after more offers have come in since it was asked.
- **Order.** Until a refresh, every published row stays, in the same order, and no row comes in above one that was reported as seen. A more counts as seeing every row. A view of a page from before the latest refresh doesn't count.
- **More.** A more that follows a page always publishes a new one, which begins with the old page's rows, in the same order. The length becomes the old page's rows plus the page size.
- **Has more.** A page has more in just two cases: an itinerary that was offered isn't on it, or there has been no stop and what's left of the budget, reserve included, covers someone who hasn't been asked. While the latest page is final and has no more, nobody is asked, and only a refresh can change its rows. A refresh cuts a page back to the length, so it may have more again.
- **Once.** No two rows of a page are the same itinerary, even if suppliers write its codes' ASCII letters in another case, or put any Unicode white space around them.
- **Price.** A row's price, supplier and reference all come from one offer that the supplier made for that itinerary. When the page is published, no offer for it is lower.
- **No hidden bargains.** An itinerary that has been offered is only left off a page if enough rows to fill the length cost the same or less.
- **True reports are accepted.** That's any tick, refresh, more or stop, the first well-formed reply to each question, and a view of a row that was published.

These are proved of each call of `Search.report`, in [search.stet](search.stet):
- A report that's refused changes nothing. A reply from a supplier that wasn't asked, or has already answered, or has failed and wasn't asked again, is refused.
- The first page, and the one that a refresh brings, have just the cheapest itineraries found so far, in order of price.
- A stop, or an accepted report at or past the time limit, ends the search. However a search ends, it publishes a final page, leaves no question open and asks nobody unless it's reopened.
- The time limit only restarts at a more that leaves the search with fewer itineraries than its length. It then restarts even if it has just passed.
- If the search is over, such a more reopens it and asks someone, exactly when there has been no stop and it can pay for someone who hasn't been asked.
- "No giving up" also holds while a search has no rows at all, even on a new route.
- A thin first page only goes out as the final one, or once the deadline is no further off than `timer_margin`.
- A search gives just one lesson, as it first ends. It gives none if it has asked nobody by then, or if it's ended by a stop before its deadline.
- A search only goes on while a question is open, so every page but a final one is marked incomplete.
- A step only cancels open questions, and never both asks and cancels.
- A report doesn't panic, apart from three checks that are made at run time: that a lesson's share is from 0 to 1, that a code isn't blank once it's trimmed, and that there are no more than 2^56 pages.

## Where the proofs stop
They're about the Stet source, and about calls that return. They assume that memory doesn't run out, and that Stet's own library does what it claims. Stet's Go output, with its locks, is marked experimental and is covered only by the Go tests. Its documentation shows the claims as proved after `stet release`, but not after `stet build`, which skips the proofs.

Arguments' ranges are checked at run time, as are the planner's own indexes and arithmetic.

## What's only tested
- Whom to ask, apart from leaving strangers until last, how long to wait and what's learned. That includes who is asked first, which failures count on which routes, what a stop's lesson holds, the forgetting of outages, and that a lesson's shares go by the page size. A search that ended as soon as it had some offers and wasn't thin or short would keep every rule above, and so would one that always spent all that it may.
- That a second question is no part of a wave, and that a lesson counts a supplier's two questions as one, timed from the first asking.
- That a search with a reserve acts just as one with a smaller budget would until a more, and that a more before the first page does just what a tick would.
- That a more adds no rows beyond the cheapest for its length.
- Which characters are white space. The proofs leave that to Stet's `unicode.trim`, and a test tries every character up to U+FFFF.
- How soon an update brings a late answer to the page, and where among the unseen rows a new one goes.
- Which of two equal offers keeps a row, and the `IsOutOfOrder` flag.
- The Go caller.

The tests include generated searches that are checked against the rules from the outside, generated markets in which every question to a stranger is checked, and 40 answers of 2,000 offers each. Under Go's race detector, several searches share a planner, and many goroutines report to one search while the rules are checked again.
