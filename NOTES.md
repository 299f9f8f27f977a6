# Notes

## Rules that must always hold
1. I get my first page by the deadline, however slow the suppliers are.
2. A page that's missing an answer says so.
3. A search never asks more questions, or runs up more fees, than its budget allows, however often I ask for more. Nothing in its reserve is spent until I do.
4. Rows that I've seen keep their order until I refresh. Asking for more never moves or drops a row that I have.
5. I never see the same itinerary twice on a page, whatever white space is around its codes.
6. Each row shows the lowest price that any supplier has offered for it.
7. Unless I leave or time runs out, my search doesn't end with fewer than half of the route's usual count while it can still pay to ask someone. The reserve only counts once I've asked for more.
8. If a final page says that it has no more, everything that was found is on it, and asking again would bring nothing new.
9. A supplier is only asked again straight after its first question has failed within the retry window. So none is asked more than twice in my search, or has two questions open at once.
10. Apart from one probe, my search never turns to a stranger while it could pay for an unasked supplier that isn't one.
11. A search in which nobody answered never lowers the usual count of the route that was searched.

## Other rules
These are the rules that SPEC.md and README.md don't give. README.md defines their words.

### Asking
- The best supplier that's likely to make the deadline is asked first, even if slower ones win more. That's the best that has had offers on the route, if any has. A stranger isn't asked first for being quick, even if the first page is then empty.
- A search probes at most one supplier, the most overdue, and only if its budget reaches past that first supplier and the best one that it can still pay for. Searches that run at the same time may probe the same one, and a reopened search probes though it teaches nothing.
- A thin or short search asks more, in waves, when its open questions aren't likely to be enough, going by how their suppliers have answered and how many offers they've lately had on the route. If those questions are only too slow for the first page, it asks more only if some supplier is likely to fill that page in time. This goes even for a route that always has few flights.
- Who is a stranger goes by the lessons that had been learned when the search started, so an offer in a search that teaches nothing doesn't count. Until a stranger may be asked, what it might bring is no reason to ask anyone else, or to wait.
- A question that no longer matters is canceled, unless it's a probe, no offers have come in since it was asked, or the route's last three searches had no result from its supplier. A step that asks never cancels or ends the search, and a search only goes on while a question is open.

### The budget
- Every question is charged, and no fee is refunded if it fails or is canceled.
- A reserve is refused if its questions or its fees are negative or above the budget's.

### Second questions
- The retry window runs from when the first question was asked, and a failure has to come before it's up. A negative window is refused.
- A second question goes out in the failure's own step, or never, even after a more. It's paid for ahead of anyone who hasn't been asked, even if it goes to a stranger.
- It's no part of a wave, so it neither waits for the wave gap nor restarts it, and doesn't count toward the wave size. A wave that's due goes out in the same step, with what's left of the budget.
- It's waited for and canceled going by when it was itself asked, and by how long its supplier's questions have taken, leaving out first ones that were asked again. Its reply is the supplier's reply, so if it's answered, the first failure doesn't mark the page.

### Reports
- Every report, even a refresh, also does what a tick would have done at that time. A time that's before an earlier report's counts as that one.
- A reply from a supplier that wasn't asked, or has already answered, or has failed and wasn't asked again, is refused. After a malformed answer, the frontend should report a failure, which may bring a second question.
- A view of a page from before the latest refresh is ignored.
- A refresh cuts the page back to the search's length, so it may have more again. It asks nobody, still works after the search is over, and does nothing before the first page.
- A more counts as a view of the latest page's last row. It restarts a short search's time limit even if that has just passed, and nothing else restarts it. A reopened search's pages aren't final until it ends again.
- A stop is for good, even if the search is already over. A later more shows what's known, and asks nobody.

### Pages
- A page's `HasMore` is as of when it's published, and a change in that alone brings no update. The final page is always published, even if no row has changed.
- Itineraries are identical if they have the same carriers, numbers, places and departure times, in the same order. The frontend has to name a codeshare by its operating carrier, run one search for each cabin, and give all of a search's prices in one currency.
- Everything that Unicode counts as white space is ignored around a code, in legs and in a request's origin and destination. A code with nothing else in it is refused, as is one with only zero-width spaces or joiners.
- Of equal prices for an itinerary, the first to arrive keeps the row and the credit for it.

### Learning
- A lesson's shares go by the page size, and not by the length, with the top rows counting most. A supplier's two questions count as one, timed from the first asking, with the second one's outcome. The timing's `DroppedAfter` says when the first was dropped.
- An empty answer is an answer, and a silence at the time limit is a failure. At a stop, even one that's reported after the time limit, a silence is only a failure if it has lasted for the deadline's length. Any other canceled question teaches nothing.
- A search in which nobody answered still teaches its failures. One that has asked nobody when it first ends gives no lesson, even if it's reopened.
- On a new route a supplier is expected to do as it does elsewhere, and its results there soon outweigh that. A route that's forgotten is new again, and has no strangers.
- A failure on a route where a supplier has never had an offer, as of when it's learned, doesn't count against it on routes where it has had one. It does count on all other routes, and any other failure counts everywhere.
- When a supplier answers after ten or more failures in a row, on any routes, that outage is forgotten, and it's judged on its record from before. Shorter runs count against it.
