package frontend

import (
	"context"
	"errors"
	"math"
	"testing"
	"testing/synctest"
	"time"

	"stet/fanout"
)

func retrying(window time.Duration) fanout.Settings {
	settings := fanout.DefaultSettings()
	settings.RetryWindow = window
	return settings
}

// dropOnce runs a search whose only supplier drops its first question after 50 ms, and answers the
// next after delay. It returns the last page, and when the frontend hung up, if it did.
func dropOnce(t *testing.T, delay time.Duration) (published, time.Duration) {
	started, questions := time.Now(), 0
	var hungUpAt time.Duration
	f := &Frontend{
		Planner: must(fanout.NewPlanner([]fanout.Supplier{{Name: "a", Fee: 1}}, retrying(200*ms))),
		Ask: func(ctx context.Context, _ string, _ fanout.Request) ([]fanout.Offer, error) {
			if questions++; questions == 1 {
				time.Sleep(50 * ms)
				return nil, errors.New("connection reset")
			}
			select {
			case <-time.After(delay):
				return []fanout.Offer{offer(1, 100)}, nil
			case <-ctx.Done():
				hungUpAt = time.Since(started)
				return nil, ctx.Err()
			}
		},
	}

	// The page stays open, so that only a step's cancel can hang up in time.
	traveler := make(chan fanout.Event)
	time.AfterFunc(time.Minute, func() { close(traveler) })
	pages := must(run(t.Context(), f, traveler))
	synctest.Wait()
	if questions != 2 {
		t.Error("wanted two questions, and got", questions)
	}
	return pages[len(pages)-1], hungUpAt
}

func TestADroppedQuestionIsSentAgain(t *testing.T) {
	synctest.Test(t, func(t *testing.T) {
		page, _ := dropOnce(t, 100*ms)
		page.expect(t, 150*ms, []int{1})
	})
}

func TestACancelReachesTheSecondQuestion(t *testing.T) {
	synctest.Test(t, func(t *testing.T) {
		page, hungUpAt := dropOnce(t, time.Hour)
		page.expect(t, 5*time.Second, nil, "a")
		if hungUpAt != 5*time.Second {
			t.Error("hung up at", hungUpAt)
		}
	})
}

// The time of each drop has to reach the planner, in a lesson that passes through Go.
func TestASecondQuestionThatIsAlwaysInTimeIsWaitedFor(t *testing.T) {
	synctest.Test(t, func(t *testing.T) {
		questions := 0
		f := &Frontend{
			Planner: must(fanout.NewPlanner([]fanout.Supplier{{Name: "a"}, {Name: "b"}}, retrying(200*ms))),
			Ask: func(_ context.Context, supplier string, _ fanout.Request) ([]fanout.Offer, error) {
				if supplier == "b" {
					time.Sleep(100 * ms)
					return []fanout.Offer{offer(1, 200)}, nil
				}
				if questions++; questions%2 == 1 {
					time.Sleep(150 * ms)
					return nil, errors.New("connection reset")
				}
				time.Sleep(750 * ms)
				return []fanout.Offer{offer(1, 100)}, nil
			},
		}
		for range 100 {
			must(run(t.Context(), f, nil))[0].expect(t, 900*ms, []int{1})
		}
	})
}

func TestDropsAtTheSameTimeKeepTheRules(t *testing.T) {
	for queries := range 70 {
		sellers := make([]seller, 40)
		for n := range sellers {
			sellers[n] = seller{fee: n % 3, drops: n%2 == 0}
			if n%4 != 0 {
				sellers[n].offers = []fanout.Offer{offer(n, 100-n), offer(n+1, 200-n)}
			}
		}
		settings := retrying(math.MaxInt64)
		settings.Tolerance = 0
		wanted := request
		wanted.Budget = fanout.Budget{Queries: queries, Fees: 40 + queries%2*40}

		c := runCrowd(t, sellers, settings, wanted)
		c.checkBudget(wanted.Budget)
		c.checkPages()
		c.checkFinalPage()
		if wanted.Budget.Fees == 80 && len(c.asked) != min(queries, 60) {
			t.Error("a question that could be paid for wasn't asked:", queries, c.asked)
		}
	}
}
