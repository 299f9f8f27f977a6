package market

import (
	"context"
	"math"
	"sync/atomic"
	"time"

	"stet/fanout"
	"travel/frontend"
)

// Request returns a search that may ask 16 of the 40 suppliers.
func Request(origin, destination string) fanout.Request {
	return fanout.Request{
		Origin: origin, Destination: destination, Budget: fanout.Budget{Queries: 16, Fees: 10},
		PageSize: 10, Deadline: time.Second, TimeLimit: 3 * time.Second,
	}
}

// A Trial is how one search went.
type Trial struct {
	Questions   int
	Pages       []fanout.Page
	PublishedAt []time.Duration

	// Overpaid is how much dearer the last page's cheapest row is than the whole market's, as a fraction.
	Overpaid float64
}

// Try runs one search against the market.
func Try(planner *fanout.Planner, request fanout.Request, day int) (Trial, error) {
	var questions atomic.Int64
	site := frontend.Frontend{
		Planner: planner,
		Ask: func(ctx context.Context, supplier string, request fanout.Request) ([]fanout.Offer, error) {
			questions.Add(1)
			return Ask(ctx, supplier, request, day)
		},
	}

	var trial Trial
	started := time.Now()
	err := site.Search(context.Background(), request, nil, func(page fanout.Page) {
		trial.Pages = append(trial.Pages, page)
		trial.PublishedAt = append(trial.PublishedAt, time.Since(started))
	})
	if err != nil {
		return trial, err
	}

	found, best := math.Inf(1), math.Inf(1)
	for _, row := range trial.Pages[len(trial.Pages)-1].Rows {
		found = min(found, float64(row.Price))
	}
	for _, supplier := range Suppliers() {
		for _, offer := range Offers(supplier.Name, request, day) {
			best = min(best, float64(offer.Price))
		}
	}
	trial.Questions, trial.Overpaid = int(questions.Load()), found/best-1
	return trial, nil
}
