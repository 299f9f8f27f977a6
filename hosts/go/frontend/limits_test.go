package frontend

import (
	"errors"
	"fmt"
	"math"
	"testing"
	"time"

	"stet/fanout"
)

// The library has to refuse a number where it comes in, or else work with it.
func TestExtremeNumbers(t *testing.T) {
	for _, huge := range []int{1 << 56, math.MaxInt} {
		settings := fanout.DefaultSettings()
		settings.UpdateGap, settings.WaveGap = math.MaxInt64, math.MaxInt64
		settings.WaveSize, settings.ProbeAfter, settings.MaxRoutes = 1<<56, 1<<56, 1<<56
		planner := must(fanout.NewPlanner([]fanout.Supplier{{Name: "a", Fee: math.MaxInt}}, settings))
		search, err := planner.Start(fanout.Request{
			Origin: "LHR", Destination: "JFK", Budget: fanout.Budget{Queries: 1 << 56, Fees: math.MaxInt},
			PageSize: huge, Deadline: math.MaxInt64, TimeLimit: math.MaxInt64,
		})
		if huge == math.MaxInt {
			if !errors.Is(err, fanout.ErrInvalidArgument) {
				t.Error("wanted a refusal, and got", err)
			}
			continue
		}

		must(search.Report(math.MinInt64, fanout.EventTick{}))
		answer := fanout.Answer{Supplier: "a", Offers: []fanout.Offer{offer(1, math.MaxInt), offer(2, 0)}}
		step := must(search.Report(math.MaxInt64, fanout.EventAnswered{Value: answer}))
		if len(step.Publish.Rows) != 2 || step.Publish.Rows[0].Price != 0 || planner.Learn(*step.Lesson) != nil {
			t.Error(step)
		}
	}
}

// A more adds to the page size and to the time limit, which may each be as large as can be.
func TestAMoreWithExtremeNumbers(t *testing.T) {
	settings := fanout.DefaultSettings()
	settings.UpdateGap, settings.WaveGap = math.MaxInt64, math.MaxInt64
	planner := must(fanout.NewPlanner([]fanout.Supplier{{Name: "a"}, {Name: "b", Fee: math.MaxInt}}, settings))
	search := must(planner.Start(fanout.Request{
		Origin: "LHR", Destination: "JFK", PageSize: 1 << 56, Deadline: math.MaxInt64, TimeLimit: math.MaxInt64,
		Budget: fanout.Budget{Queries: 1 << 56, Fees: math.MaxInt}, Reserve: fanout.Budget{Fees: math.MaxInt},
	}))
	must(search.Report(0, fanout.EventTick{}))
	must(search.Report(ms, fanout.EventAnswered{Value: fanout.Answer{Supplier: "a", Offers: []fanout.Offer{offer(1, 1)}}}))

	step := must(search.Report(time.Hour, fanout.EventMore{}))
	if len(step.Ask) != 1 || len(step.Publish.Rows) != 1 || *step.WakeAt <= time.Hour {
		t.Error(step, *step.WakeAt)
	}
}

func TestFortyLargeAnswers(t *testing.T) {
	const offersEach, overlap = 2000, 1000
	var suppliers []fanout.Supplier
	for n := range 40 {
		suppliers = append(suppliers, fanout.Supplier{Name: fmt.Sprint(n)})
	}
	settings := fanout.DefaultSettings()
	settings.WaveSize, settings.Tolerance = 40, 0
	planner := must(fanout.NewPlanner(suppliers, settings))

	for _, pageSize := range []int{50, 1_000_000} {
		large := request
		large.Budget.Queries, large.PageSize = 40, pageSize
		search := must(planner.Start(large))
		step := must(search.Report(0, fanout.EventTick{}))

		// Each answer undercuts the one before, so its rows go in at the top.
		var slowest time.Duration
		for n, supplier := range step.Ask {
			answer := fanout.Answer{Supplier: supplier.Name}
			for k := range offersEach {
				answer.Offers = append(answer.Offers, offer(n*(offersEach-overlap)+k, 1_000_000-n*offersEach-k))
			}
			started := time.Now()
			step = must(search.Report(time.Duration(n)*40*ms, fanout.EventAnswered{Value: answer}))
			slowest = max(slowest, time.Since(started))
		}

		t.Logf("with a page size of %d, the slowest report took %v", pageSize, slowest)
		page := must(search.Report(2*time.Second, fanout.EventRefresh{})).Publish
		if len(page.Rows) != min(pageSize, 41_000) || page.Rows[0].Price != 920_001 || page.IsIncomplete {
			t.Error(len(page.Rows), page.Rows[0], page.Missing)
		}

		started := time.Now()
		page = must(search.Report(3*time.Second, fanout.EventMore{})).Publish
		t.Logf("a more took %v", time.Since(started))
		if len(page.Rows) != min(2*pageSize, 41_000) || page.HasMore != (pageSize == 50) {
			t.Error(len(page.Rows), page.HasMore)
		}
	}
}
