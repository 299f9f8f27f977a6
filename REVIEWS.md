# Reviews

## 2027-01-07, of aba7b6a
One bug, and six cases for the owner to decide.

I called the Go build from tests that aren't committed, directly and through frontend.go on a simulated clock. I tried runs of up to 5,000 searches with dropping, hung, slow, empty and recovering suppliers, and travelers who leave early. In 60,000 random searches with ties, second tries, mores, refreshes and stops, I checked the lessons, wave sizes, price updates and `IsOutOfOrder` against a model of my own. I also tried extreme settings, prices and times, time zones, Unicode around codes, changing slices after a call, 2,000 suppliers, 60,000 routes, 200,000 offers (about 1 s at a page size of 20), and eight goroutines on one planner under the race detector. Only what's below went wrong.

Unless a case says otherwise, the planner is new and has the default settings. The page size is 10, the deadline is 1 s, the time limit is 5 s, and the budget is 10 questions and 10 in fees. Each supplier has a fee of 1. A offers flights 0 to 9 at 100+, and the others offer them at 200+, all after 100 ms. Every lesson is learned.

### Bug: a second question that always answers in time isn't waited for
**Input.** The suppliers are A and B, and the retry window is 200 ms. In every search A's first question fails after 150 ms, and its second is answered 750 ms later, at 900 ms. Run 1,000 searches through frontend.go. Then do the same on a new planner, with a time limit of 1 s.

**Right answer.** Every first page waits until 900 ms, and shows 100 to 109. A has won the whole page at 900 ms every time, which is before the page is due. README.md says that the first page only goes out early if waiting is expected to change no more than 5% of it, and the ticket says that a second question "is waited for and canceled like any other". If A answers its first question at 900 ms, all 1,000 first pages do show 100 to 109, at either time limit.

**What it did.** The first 18 searches were right. In all of the other 982, the first page showed 200 to 209. In search 19 it went out at 400 ms, and every price changed at 900 ms. With the 1 s time limit, 71 searches, starting with the 19th, also canceled A and ended at 200 to 209, so those travelers never saw A's prices, though both of its questions were paid for.

It takes a supplier that drops most of its first questions. If A drops 90% of them at random, and its answers vary by 50 ms, then with the 1 s limit 95 first pages and 21 final ones showed 200+. At 50%, none did.

### For the owner to decide
Each of these follows from a rule or a gap that README.md or NOTES.md names, and each can hurt a traveler.
1. **Travelers who leave cost the patient ones a slow winner.** The suppliers are A, B and C, and A always answers in 2 s. If 80% of 5,000 travelers leave at 1.5 s, then 322 of the 976 who stay get a final page at 200+, as when only B is asked and the page is unmarked. At 95% it's 214 of 216, and at 50% it's none. A never fails, but its silence at a stop is learned as a failure.
2. **Failures on other routes shut a supplier out of the one that it wins.** The suppliers are A, B and C. A always answers on one route, and fails after 50 ms on 200 others, as a supplier might that gives an error where it doesn't fly. With 50 searches elsewhere for each one on A's route, 296 of 300 there ended at 200+. With 20, none did. Likewise, after a plain outage of 30 searches, the next 100 missed A's prices, as README.md warns.
3. **A more can't get back a canceled supplier's flights.** The suppliers are A and B, and B has flights 0 to 29, after 400 ms. After 50 searches, A starts to take 200 ms. In the second such search B is asked at 150 ms, and canceled at 200 ms. The final page has 10 rows, names B as missing and has no more. A more at 3 s asks nobody, with 8 questions left in the budget. In the search before, which heard B out, it brought 20 rows.
4. **Five searches in which everyone fails erase the usual count.** A, B and C have had 50 good searches, and then all fail for five. They recover, and A has only flight 0. Three searches then ended with 1 row, the first of them by canceling B just as it was to answer with 10. After four failed searches, the next ones had 10 rows. The last ticket mended the same harm for searches that ask nobody.
5. **A second question can take the last of the budget,** which is the open question in NOTES.md. A, B and C have had 50 good searches, and then A fails every question after 50 ms. With a budget of two questions and a window of 200 ms, 2 of the next 200 pages were empty. Without a window, none was.
6. **One slip in a report loses a supplier's whole answer.** With a window of 200 ms, if A's failure at 50 ms is reported again at 51 ms, the search ends empty, and the answer to its second question is refused. And if one of A's ten references isn't UTF-8, frontend.go loses all ten offers, pays A for them again, and shows B's 200+.

## 2027-01-07, a second review, of 47eaec6
One bug, and five more cases for the owner to decide. The code hasn't changed since the review above, so its findings still stand.

I looked where that review didn't, again through the Go build and tests that aren't committed. On a simulated clock, I ran frontend.go for up to 13,000 searches a planner, with more suppliers than the budget covers, suppliers that don't fly the route, unequal fees, mixed page sizes, a loser that starts to win, a favorite that fails 50% to 100% of the time, and a winner that's last in line under a short time limit. Calling the library directly, I tried closing a planner or a search during calls under the race detector, nil events and handles, and which route is forgotten first. I also tried 80,000 offers that tie, repeat or differ in just one field (under 1 s), and 200,000 searches on new routes with half of them never closed (the heap stayed at 35 MB). Only what's below went wrong.

The settings, request and fees are as in the review above, and every lesson is learned. A has flights 0 to 9 at 100+, and B has them at 200+. A *stranger* doesn't fly the route, and always gives an empty answer. Everyone takes 100 ms, unless a case says otherwise.

### Bug: the budget goes to suppliers that never have a flight, ahead of one that always has
**Input.** The suppliers are A, B and 38 strangers, in that order. A takes 2 s. Nobody ever fails. Run 1,000 searches on one route.

**Right answer.** Once B has been heard from, which is in the first search, every first page has its 10 rows by the deadline. Two questions are enough, to A and B. The spec says that the library learns whom to ask on each route, and NOTES.md says that "the best supplier that's likely to make the deadline is asked first". That can't be one whose every answer has been empty, when B's have all had a full page in 100 ms. NOTES.md also says that a search whose questions are too slow asks more "only if some supplier is likely to fill that page in time", and here it pays for more without asking that supplier.

**What it did.** 799 of the 1,000 first pages were empty, starting with the second search. Each of those searches spent its whole budget on A and nine strangers, never asked B, and published no rows at 980 ms. A's rows came at 2 s. It doesn't get better: 80 of the last 100 were empty. The run took 8,828 questions.

It doesn't depend on B's place in the list, or on exact timings. With 9 strangers, 495 first pages were empty. With 8, none was, but the searches took 9,992 questions. With five suppliers like B and 34 strangers, 392 were empty. If A takes 900 ms, or isn't listed, none is.

It also spoils final pages. With the same 40 suppliers, and A taking 110 ms:
- **A more brings nothing.** B has flights 0 to 29, the reserve is 4 questions and 4 in fees, and each traveler asks for more once the page is final. The page should grow to 20 rows. In 917 of 1,000 searches, and 91 of the last 100, the more spent the rest of the budget on strangers. It ended with the same 10 rows and no more, without asking B. B gave its 30 flights in each of the other 83.
- **One failure empties the page.** A fails in every 500th of 5,000 searches. The page should then show B's 200+. In the first 7 of those 10 searches the whole budget went without B being asked, and the final page was empty. By the seventh, B had been asked 36 times, and had always had 10 flights.

### For the owner to decide
Each of these follows from a rule or a gap that README.md or NOTES.md names, and each can hurt a traveler.
1. **A quick stranger can shut out the only supplier with flights, for good.** The suppliers are A, which takes 2 s and has a fee of 10, and one stranger. The first search finds A's flights. The next 999 ask only the stranger, can't then pay for A, and end empty at 100 ms, with no more. A budget of one question does the same with fees of 1. NOTES.md has the quick supplier asked first "even if slower ones win more", but this one never has anything. Decide it along with the bug.
2. **A frontend that only wants the first page may never teach the planner.** Of 40 suppliers, A is the 21st, the first takes 2 s and sells at 300+, and the rest are like B. If each search is stopped when its first page is out, that's at 980 ms, just before the deadline, so there's no lesson. All 500 first pages showed 200+, for 5,000 questions. Without the stops, 2 did, for 898.
3. **Small pages teach the planner to starve large ones.** The suppliers are A and B, and A has only flight 0. With 20 searches at a page size of 1 before each one at 10, 183 of 200 large pages ended with 1 row, where B has 10. With 10 small searches each, none did. NOTES.md only warns against mixing time limits on a planner.
4. **The rows that a more adds may be far too dear.** The suppliers are A and B, and the reserve is 4 questions and 4 in fees. A also has flights 10 to 19, at 500+, and B has those at 200+. In 984 of 1,000 searches a more showed them at 500+. A search that has enough rows needn't ask anyone, and only the first page's winners are learned, so the reserve goes unspent.
5. **A supplier that starts to win can need several probes to be believed.** The suppliers are A and B. After 10,000 searches, B starts to offer just flight 0, at 50, which is the top row at half the price. 312 of the next 315 searches missed it, though the other three were probes that found it. If it wins the whole page, one probe is enough.
