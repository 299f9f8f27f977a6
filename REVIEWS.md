# Reviews

## 2027-01-07, of aba7b6a
One bug, and six cases for the owner to decide.

I called the Go build from tests that aren't committed, directly and through frontend.go on a simulated clock. I tried runs of up to 5,000 searches with dropping, hung, slow, empty and recovering suppliers, and travelers who leave early. In 60,000 random searches with ties, second tries, mores, refreshes and stops, I checked the lessons, wave sizes, price updates and `IsOutOfOrder` against a model of my own. I also tried extreme settings, prices and times, time zones, Unicode around codes, changing slices after a call, 2,000 suppliers, 60,000 routes, 200,000 offers (about 1 s at a page size of 20), and eight goroutines on one planner under the race detector. Only what's below went wrong.

Unless a case says otherwise, the planner is new and has the default settings. The page size is 10, the deadline is 1 s, the time limit is 5 s, and the budget is 10 questions and 10 in fees. Each supplier has a fee of 1. A offers flights 0 to 9 at 100+, and the others offer them at 200+, all after 100 ms. Every lesson is learned.

### Bug: a second question that always answers in time isn't waited for
**Input.** The suppliers are A and B, and the retry window is 200 ms. In every search A's first question fails after 150 ms, and its second is answered 750 ms later, at 900 ms. Run 1,000 searches through frontend.go. Then do the same on a new planner, with a time limit of 1 s.

**Right answer.** Every first page waits until 900 ms, and shows 100 to 109. A has won the whole page at 900 ms every time, which is before the page is due. README.md says that the first page only goes out early if waiting is expected to change no more than 5% of it, and the ticket says that a second question "is waited for and canceled like any other". If A answers its first question at 900 ms, all 1,000 first pages do show 100 to 109, at either time limit.

**What it did.** The first 18 searches were right. In all of the other 982, the first page showed 200 to 209. In search 19 it went out at 400 ms, and every price changed at 900 ms. With the 1 s time limit, 71 searches, starting with the 19th, also canceled A and ended at 200 to 209, so those travelers never saw A's prices, though both of its questions were paid for.

It takes a supplier that drops most of its first questions. If A drops 90% of them at random, and its answers vary by 50 ms, then with the 1 s limit 95 first pages and 21 final ones showed 200+. At 50%, none did.

### For the owner to decide
Each of these follows from a rule or a gap that README.md or NOTES.md names, and each can hurt a traveler.
1. **Travelers who leave cost the patient ones a slow winner.** The suppliers are A, B and C, and A always answers in 2 s. If 80% of 5,000 travelers leave at 1.5 s, then 322 of the 976 who stay get a final page at 200+, as when only B is asked and the page is unmarked. At 95% it's 214 of 216, and at 50% it's none. A never fails, but its silence at a stop is learned as a failure.
2. **Failures on other routes shut a supplier out of the one that it wins.** The suppliers are A, B and C. A always answers on one route, and fails after 50 ms on 200 others, as a supplier might that gives an error where it doesn't fly. With 50 searches elsewhere for each one on A's route, 296 of 300 there ended at 200+. With 20, none did. Likewise, after a plain outage of 30 searches, the next 100 missed A's prices, as README.md warns.
3. **A more can't get back a canceled supplier's flights.** The suppliers are A and B, and B has flights 0 to 29, after 400 ms. After 50 searches, A starts to take 200 ms. In the second such search B is asked at 150 ms, and canceled at 200 ms. The final page has 10 rows, names B as missing and has no more. A more at 3 s asks nobody, with 8 questions left in the budget. In the search before, which heard B out, it brought 20 rows.
4. **Five searches in which everyone fails erase the usual count.** A, B and C have had 50 good searches, and then all fail for five. They recover, and A has only flight 0. Three searches then ended with 1 row, the first of them by canceling B just as it was to answer with 10. After four failed searches, the next ones had 10 rows. The last ticket mended the same harm for searches that ask nobody.
5. **A second question can take the last of the budget,** which is the open question in NOTES.md. A, B and C have had 50 good searches, and then A fails every question after 50 ms. With a budget of two questions and a window of 200 ms, 2 of the next 200 pages were empty. Without a window, none was.
6. **One slip in a report loses a supplier's whole answer.** With a window of 200 ms, if A's failure at 50 ms is reported again at 51 ms, the search ends empty, and the answer to its second question is refused. And if one of A's ten references isn't UTF-8, frontend.go loses all ten offers, pays A for them again, and shows B's 200+.
