# Travel search fan-out

A library for a travel site's Go frontend. It chooses which suppliers to ask for a trip, and when enough answers have arrived to show a page that won't keep jumping around. The frontend reports what happens, and gets back ask, cancel and publish instructions. The library has no clock and opens no connections.

## Build it and try it
This needs Go 1.25 or later.

```sh
stet release --lib go fanout.stet -o dist/go
cd hosts/go
go run ./demo
```

The demo takes about 20 seconds. It searches a simulated market of 40 suppliers, and shows the library going from 16 questions a search to about 4, while the prices that it finds get better.

dist/go is a pure Go module, with its types documented in stet_bind.go. To use it, add this to your go.mod, with your own path:

```
require stet/fanout v0.0.0
replace stet/fanout => ../../dist/go
```

## Use it
Make one `Planner`, and start a `Search` for each traveler. Goroutines can share both.

```go
suppliers := []fanout.Supplier{{Name: "skyways"}, {Name: "farehub", Fee: 2}}
planner, err := fanout.NewPlanner(suppliers, fanout.DefaultSettings())
if err != nil {
	log.Fatal(err)
}

started := time.Now()
search, err := planner.Start(fanout.Request{
	Origin: "LHR", Destination: "JFK", Budget: fanout.Budget{Queries: 16, Fees: 10},
	PageSize: 20, Deadline: time.Second, TimeLimit: 5 * time.Second,
})
if err != nil {
	log.Fatal(err)
}
defer search.Close()

step, err := search.Report(time.Since(started), fanout.EventTick{})
if err != nil {
	log.Fatal(err)
}
fmt.Println(step.Ask) // [{skyways 0} {farehub 2}]
```

Then report each event, and carry out each step. [frontend.go](hosts/go/frontend/frontend.go) is that whole loop, ready to copy.

| Report | When |
|-|-|
| `EventTick` | The search starts, or its timer fires |
| `EventAnswered`, `EventFailed` | A supplier gives all of its offers, or fails |
| `EventViewed` | The traveler has scrolled as far as a row |
| `EventRefresh` | The traveler wants the page sorted afresh |
| `EventMore` | The traveler is at the bottom of the page, and wants more rows |
| `EventStop` | The traveler has left for good |

| If the step has | Then |
|-|-|
| `Ask`, `Cancel` | Send a question to each of these suppliers, or hang up on them |
| `Publish` | Show this page in place of the last one, with a button for more if it `HasMore` |
| `WakeAt` | Set the timer for this long after the search's start. If it's nil, the search is over, unless a more reopens it |
| `Lesson` | Pass it to `planner.Learn`, even if the traveler has left. A stop brings one from the deadline on. A search that has asked nobody has none |

### Asking for more
A more publishes a page at once. It keeps the traveler's rows at the top, and adds what's missing of the cheapest itineraries, counting to those rows plus `PageSize`. If too few have been found, the search asks further suppliers, with its time limit started afresh, even if it was over. So keep the `Search` open for as long as its page is shown, and carry out a more's step like any other:

```go
step, err = search.Report(time.Since(started), fanout.EventMore{})
```

With frontend.go, send `fanout.EventMore{}` on the traveler's channel, as [example_test.go](hosts/go/frontend/example_test.go) does.

A search on a new route spends all that it may at once. To keep something for a more, name a part of the budget as the request's reserve, such as `Reserve: fanout.Budget{Queries: 4, Fees: 3}`. Until a more, the search acts as if its budget were that much smaller, even if that leaves its page thin or empty.

### Trying a dropped question again
Some suppliers drop a connection at once, and would answer if asked again. The *retry window* gives them a second try. It's zero by default, which turns this off.

```go
settings := fanout.DefaultSettings()
settings.RetryWindow = 200 * time.Millisecond
```

When a supplier's first question fails less than that long after it was asked, the step for that `EventFailed` has the supplier in `Ask` again, outside any wave. Send it like any other question, and report each failure just once, since a repeat would be taken for the second question's. Both questions are charged to the budget, so there's no second try if it can't pay, or if only a reserve that's still held back could. A tight budget may go on a supplier that's down, and leave nothing for a backup. In the lesson the two count as one question, timed from the first asking.

## How it decides
The planner learns how much of the page each supplier wins on each route, with the top rows counting most, and how fast and how reliably it answers. A search asks the likeliest winners first, in waves, until the rest are expected to change no more than 5% of the page. It asks more if a favorite fails, has nothing or is running late. It also asks more while it's *thin*, with fewer than half of the route's usual count of itineraries, unless its open questions are likely to be enough. The first page goes out as soon as it isn't thin, and waiting until the deadline is expected to change no more than 5% of it. Slower answers come as updates, which add rows below those that have been seen, and lower prices in place. Now and then a search also asks a supplier that it had given up on.

A supplier that answers after ten or more failures in a row has that outage forgotten. But once it has been given up on, it may have to wait for a probe to be asked at all. That comes after `probe_after` (100) learned searches on a route without a result from it, or later if other suppliers are more overdue, since a search sends only one probe and needs the budget for it. Until then, travelers miss its prices.

[settings.stet](settings.stet) has what you can tune, and [NOTES.md](NOTES.md) has the finer rules. What's learned is kept only in memory.

## What's proved
These hold for any suppliers, settings and lessons, and for any reports in any order. [rules.stet](rules.stet) states them in terms of what a frontend says and is told, so they don't rest on a search's own accounts.
- **Deadline.** Until the first page is out, the timer is set for the deadline or earlier. After any accepted report at or past the deadline, the first page is out. Sending the tick on time is the frontend's job.
- **Incomplete.** A page with rows is marked incomplete exactly when a supplier that a step asked hasn't answered, and it names just those suppliers, once each. An empty page is marked unless all of the planner's suppliers have answered.
- **Budget.** The questions that a search gives out never add up to more than its budget, in number or in the fees that the planner was given. That counts second questions, and each goes to one of the planner's suppliers. Until a more follows a page, they leave the whole reserve unspent, and from a stop on nobody is asked.
- **Second try.** No supplier is asked more than twice, or has two questions open at once. A step asks a supplier again exactly when its report is that the supplier's first question, which was still open, has failed within the retry window and before the time limit, and what's left of the budget can pay. That leaves out the reserve until a more.
- **No giving up.** Unless it's stopped or reaches the time limit, a search only ends with fewer rows than half of the usual count, or after a more with fewer than its length, once every question has had its reply, and what's left of the budget can't pay for someone who hasn't been asked. That leaves out the reserve until a more, and any question that was canceled before the search was reopened. Working out the usual count from the lessons is only tested.
- **No hasty cancels.** A question is only canceled by a stop, by the time limit, or after more offers have come in since it was asked.
- **Order.** Until a refresh, every published row stays, in the same order, and no row comes in above one that was reported as seen. That goes for a view of any page from the latest refresh on, and a more counts as seeing every row.
- **More.** A more that follows a page always publishes one, which begins with that page's rows, in the same order. It sets the search's *length*, which starts as the page size, to that page's rows plus the page size.
- **Has more.** A page has more exactly when an itinerary that was offered isn't on it, or there has been no stop and what's left of the whole budget can pay for someone who hasn't been asked. While the latest page is final and has no more, nobody is asked, and only a refresh can change its rows. A refresh cuts a page back to the length, so it may have more again.
- **Once.** No two rows of a page are the same itinerary, even if suppliers write its codes' ASCII letters in another case, or put any Unicode white space around them. Other look-alike characters, such as a Cyrillic "В", a full-width letter or a zero-width space, still make different codes.
- **Price.** A row's price, supplier and reference all come from one offer that the supplier made for that itinerary. When the page is published, no offer for it is lower.
- **No hidden bargains.** An itinerary that has been offered is only left off a page that has the search's length in rows that cost no more.
- **True reports are accepted.** That's any tick, refresh, more or stop, the first reply to each question, and a view of a row that was published.

An answer that comes after its question was canceled is accepted and ignored, so it doesn't count for any of these.

These are proved of each call of `Search.report`, in [search.stet](search.stet):
- A report that's refused changes nothing. A reply from a supplier that wasn't asked, or has already answered, or has failed and wasn't asked again, is refused.
- The first page, and the one that a refresh brings, have just the cheapest itineraries, in order of price.
- A stop, or an accepted report at or past the time limit, ends the search. Only a more that leaves it with fewer itineraries than its length restarts that limit, and does so even if it has just passed. However a search ends, it publishes a final page, leaves no question open and asks nobody unless it's reopened.
- Such a more reopens a search that's over, and asks someone, exactly when there has been no stop and the budget can pay for someone who hasn't been asked.
- Unless it's stopped or reaches the time limit, a search only ends with an empty page once every question has had its reply, and what's left of the budget can't pay for someone who hasn't been asked, with the same exceptions as above.
- A thin first page only goes out as the final one, or once the deadline is no further off than `timer_margin`.
- A search gives just one lesson, as it first ends, unless it has asked nobody by then or is stopped before its deadline, when it gives none.
- A search only goes on while a question is open, so every page but a final one is marked incomplete.
- A step only cancels open questions, and never both asks and cancels.
- A report doesn't panic, apart from three checks that are made at run time: that a lesson's share is from 0 to 1, that a code isn't blank once it's trimmed, and that there are no more than 2^56 pages.

## Where the proofs stop
They're about the Stet source, and about calls that return. They assume that memory doesn't run out, and that Stet's own library does what it claims. Stet's Go output, with its locks, is marked experimental and is covered only by the Go tests. Its documentation shows the claims as proved after `stet release`, but not after `stet build`, which skips the proofs.

Arguments' ranges are checked at run time, as are the planner's own indexes and arithmetic.

## What's only tested
- Whom to ask, how long to wait and what's learned, including what a stop's lesson holds and the forgetting of outages, and that a lesson's shares go by the page size. A search that ended as soon as it had some offers and wasn't thin or short would keep every rule above, and so would one that always spent all that it may.
- That a second question is no part of a wave, and that a lesson counts a supplier's two questions as one, timed from the first asking.
- That a search with a reserve acts just as one with a smaller budget would until a more, and that a more before the first page does just what a tick would.
- That a more adds no rows beyond the cheapest for its length.
- Which characters are white space. The proofs leave that to Stet's `unicode.trim`, and a test tries every character up to U+FFFF.
- How soon an update brings a late answer to the page, and where among the unseen rows a new one goes.
- Which of two equal offers keeps a row, and the `IsOutOfOrder` flag.
- The Go caller.

The tests include generated searches that are checked against the rules from the outside, and 40 answers of 2,000 offers each. Under Go's race detector, several searches share a planner, and many goroutines report to one search while the rules are checked again.
