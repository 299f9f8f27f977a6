# Notes

## Rules that must always hold
1. I get my first page by the deadline, however slow the suppliers are.
2. A page that's missing an answer says so.
3. A search never asks more questions, or runs up more fees, than its budget allows, however often I ask for more. Nothing in its reserve is spent until I do.
4. Rows that I've seen keep their order until I refresh. Asking for more never moves or drops a row that I have.
5. I never see the same itinerary twice on a page, whatever white space is around its codes.
6. Each row shows the lowest price that any supplier has offered for it.
7. Unless I leave or time runs out, my search doesn't end with fewer than half of the route's usual count while it can still pay to ask someone. The reserve only counts once I've asked for more.
8. If a final page says that it has no more, everything that was found is on it, and asking again would bring nothing new.
9. A supplier is only asked again straight after its first question has failed within the retry window. So none is asked more than twice in my search, or has two questions open at once.
10. Apart from one probe, my search never turns to a stranger while it could pay for an unasked supplier that isn't one.
11. A search in which nobody answered never lowers the usual count of the route that was searched.

## Other rules
- A route's usual count is the most distinct itineraries that any of its last five learned searches found, or this search's page size if that's less. A search is thin while it has found fewer than half of that. A route with nothing learned has no thin searches.
- A search in which nobody answered isn't one of those five, though it still teaches its failures. An empty answer is an answer.
- A thin search asks more, in waves, when its open questions aren't likely to be enough, going by how their suppliers have answered and how many offers they've lately had on the route. If those questions are only too slow for the first page, it asks more only if some supplier is likely to fill that page in time.
- A thin search only ends by a stop, by the time limit, or when no question is open and the budget can't pay for another. Its first page waits until it's no longer thin, it ends, or the deadline requires the page. Being thin doesn't mark a page as incomplete.
- A thin search asks more even on a route that always has few flights.
- A more counts as a view of the latest page's last row, and sets the search's length to that page's rows plus the page size. The length starts as the page size, and says how many of the cheapest itineraries to show. A more is never refused, and publishes a page at once, whatever the update gap. Before the first page it's only a tick, and doesn't count as a more in any rule here.
- After a more, a search is short while it has found fewer itineraries than its length. It asks and ends as a thin one does, and goes on as usual once it's no longer short.
- A more that leaves a search short restarts its time limit, even if that has just passed and no report has ended the search yet. It also reopens a search that's over, if the budget can pay for someone who hasn't been asked. Its pages are then not final until it ends again.
- A stop is for good, even if the search is already over. A later more shows what's known, and asks nobody.
- A page has more exactly when an itinerary that has been found isn't on it, or there has been no stop and what's left of the whole budget, reserve included, can pay for a supplier that hasn't been asked. That's as of when it's published, and a change in it alone brings no update.
- A budget has both a number of questions and a total of fees. So has its reserve, which is refused if either is negative or above the budget's. Until the first more, a search acts as if its budget were smaller by the reserve, even if it's thin or empty.
- An answer is missing if its supplier was asked and is still thinking, failed or was canceled. A supplier that was never asked only counts if the page is empty.
- Every published row keeps its order, since a report that it was seen can still be on its way. Reports decide how high up a new row may go.
- Itineraries are identical if they have the same carriers, numbers, places and departure times, in the same order. The frontend has to name a codeshare by its operating carrier, and run one search for each cabin.
- Everything that Unicode counts as white space is ignored around a code, in legs and in a request's origin and destination. A code with nothing else in it is refused, as is one with only zero-width spaces or joiners.
- The lower price wins. The frontend gives all of a search's prices in one currency.
- When a supplier's first question fails, less than the retry window after it was asked, that report's step asks it again. The window is zero by default, which turns this off, and a negative one is refused. There's no second try after an empty answer, for a canceled question, or for a failure that's reported at or past the time limit.
- A second question counts against the budget, in number and in fees. By rule 3 it isn't sent if the budget can't pay for it, leaving out the reserve until a more. The failure then stands, even after a more.
- A second question is paid for ahead of anyone who hasn't been asked, so it may take the last of the budget. A stranger gets one like anyone else.
- A second question is no part of a wave, so it neither waits for the wave gap nor restarts it, and doesn't count toward the wave size. A wave that's due goes out in the same step, with what's left of the budget.
- A second question is waited for and canceled like any other, going by when it was itself asked and by how long its supplier's questions have taken, leaving out first ones that were asked again. Its reply is the supplier's reply. Until it answers, the supplier is missing, and is named once. If it answers, the first failure doesn't mark the page.
- In a lesson a supplier's two questions count as one, timed from the first asking, with the second one's outcome. The timing also says when the first was dropped.
- No fee is refunded if a question fails or is canceled.
- Any reply to a canceled question is ignored. A reply from a supplier that wasn't asked, or has already answered, or has failed and wasn't asked again, is refused.
- One malformed offer gets its whole answer refused, and the frontend should then report a failure, which may bring a second question like any other.
- Of equal prices for an itinerary, the first to arrive keeps the row and the credit for it.
- The final page is always published, even if no row has changed, and even after a stop.
- A refresh sorts the offers that are known and cuts the page back to the search's length. It asks nobody, still works after the search is over, and does nothing before the first page.
- Every report, even a refresh, also does what a tick would have done at that time, such as sending a wave that's due.
- A view of a page from before the latest refresh is ignored.
- The best supplier that's likely to make the deadline is asked first, even if slower ones win more. That's the best that has had offers on the route, if any has. A stranger isn't asked first for being quick, even if the first page is then empty.
- Who is a stranger goes by the lessons that had been learned when the search started, so an offer in a search that teaches nothing doesn't count. Timeouts count as failures, and answers and failures are counted apart. A route that's forgotten has no strangers.
- The reserve only counts toward what a search could pay for in place of a stranger once there has been a more. Until a stranger may be asked, what it might bring is no reason to ask anyone else, or to wait.
- On a new route a supplier is expected to do as it does elsewhere, and its results there soon outweigh that.
- A failure on a route where a supplier has never had an offer, as of when it's learned, doesn't count against it on routes where it has had one. It does count on all other routes, and toward the length of an outage. Any other failure counts everywhere.
- When a supplier answers after ten or more failures in a row, on any routes, that run is forgotten, and it's judged on its record from before. Timeouts count as failures, and shorter runs count against it.
- A search probes at most one supplier that's new to the route or long unheard from, and only if its budget reaches past that first supplier and the best one that it can still pay for. Searches that run at the same time may probe the same one.
- A reopened search still probes, and hears out a supplier that it knows little about, though it teaches nothing.
- A question that no longer matters is canceled, unless it's a probe, no offers have come in since it was asked, or the route's last three searches had no result from its supplier. So a marginal question may be canceled when better offers arrive. A step that asks never cancels or ends the search.
- A search gives one lesson at most, the first time that it ends, so a reopened one teaches nothing further. Its shares go by the page size, and not by the length.
- A search that has asked nobody when it first ends gives no lesson, then or later, however it ends.
- A search that has asked someone, and is stopped at or after its deadline, gives its lesson, once, in the stop's step. It's the lesson that the time limit would have given then, without any silent supplier whose question had been open for less than the deadline's length. That also goes for a stop that's reported after the time limit. A stop before the deadline teaches nothing.
