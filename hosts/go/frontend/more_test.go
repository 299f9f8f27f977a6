package frontend

import (
	"context"
	"errors"
	"testing"
	"testing/synctest"
	"time"

	"stet/fanout"
)

// askForMore runs a search in which only the reserve can pay for b, which answers after delay. The
// traveler asks for more at 8 s, long after the search is over, and then does nothing else.
func askForMore(ctx context.Context, t *testing.T, delay time.Duration) ([]published, error) {
	f := newFrontend(t, map[string]fake{
		"a": replies(100*ms, offer(1, 200), offer(2, 201)),
		"b": replies(delay, offer(3, 100)),
	})
	wanted := request
	wanted.Budget, wanted.Reserve = fanout.Budget{Queries: 2, Fees: 2}, fanout.Budget{Queries: 1, Fees: 1}
	traveler := make(chan fanout.Event)
	go func() {
		time.Sleep(8 * time.Second)
		traveler <- fanout.EventMore{}
		close(traveler)
	}()

	pages, err := runRequest(ctx, f, wanted, traveler)
	if len(pages) != 3 || !pages[0].HasMore || pages[1].IsFinal || !pages[2].IsFinal || pages[2].HasMore {
		t.Fatal(pages, err)
	}
	pages[0].expect(t, 100*ms, []int{1, 2})
	pages[1].expect(t, 8*time.Second, []int{1, 2}, "b")
	return pages, err
}

func TestAMoreIsCarriedOutOnceTheSearchIsOver(t *testing.T) {
	synctest.Test(t, func(t *testing.T) {
		must(askForMore(t.Context(), t, 100*ms))[2].expect(t, 8100*ms, []int{1, 2, 3})
	})
}

func TestAReopenedSearchGetsItsTimerBack(t *testing.T) {
	synctest.Test(t, func(t *testing.T) {
		must(askForMore(t.Context(), t, time.Hour))[2].expect(t, 13*time.Second, []int{1, 2}, "b")
	})
}

func TestAReopenedSearchEndsWhenTheTravelerLeaves(t *testing.T) {
	synctest.Test(t, func(t *testing.T) {
		ctx, cancel := context.WithTimeout(t.Context(), 10*time.Second)
		defer cancel()
		pages, err := askForMore(ctx, t, time.Hour)
		if !errors.Is(err, context.DeadlineExceeded) {
			t.Error(err)
		}
		pages[2].expect(t, 10*time.Second, []int{1, 2}, "b")
	})
}

func TestMoresAtTheSameTimeKeepTheBudgetAndTheRows(t *testing.T) {
	for queries := range 20 {
		var sellers []seller
		for n := range 15 {
			sellers = append(sellers, seller{fee: n % 3, offers: []fanout.Offer{offer(n, 100-n), offer(n+1, 200-n)}})
		}
		wanted := request
		wanted.Budget, wanted.Reserve = fanout.Budget{Queries: queries, Fees: 12}, fanout.Budget{Queries: queries * 3 / 4, Fees: 6}
		c := runCrowd(t, sellers, fanout.DefaultSettings(), wanted)
		c.checkBudget(fanout.Budget{Queries: queries - queries*3/4, Fees: 6})

		for range 20 {
			c.busy.Go(func() { c.report(8*time.Second, fanout.EventMore{}) })
		}
		c.busy.Wait()
		c.checkBudget(wanted.Budget)
		c.checkRows()
		if !c.pages[len(c.pages)-1].IsFinal {
			t.Error("the search never ended again")
		}
	}
}
