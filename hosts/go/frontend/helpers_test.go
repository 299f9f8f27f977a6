package frontend

// These are the helpers that several test files share, apart from the crowd in crowd_test.go.

import (
	"context"
	"maps"
	"slices"
	"testing"
	"time"

	"stet/fanout"
)

func must[T any](value T, err error) T {
	if err != nil {
		panic(err)
	}
	return value
}

const ms = time.Millisecond

var request = fanout.Request{
	Origin: "LHR", Destination: "JFK", Budget: fanout.Budget{Queries: 10, Fees: 10},
	PageSize: 3, Deadline: time.Second, TimeLimit: 5 * time.Second,
}

var departure = time.Date(2027, 3, 1, 9, 0, 0, 0, time.UTC)

func offer(number, price int) fanout.Offer {
	leg := fanout.Leg{Carrier: "BA", Number: number, Origin: "LHR", Destination: "JFK", Departs: departure}
	return fanout.Offer{Legs: []fanout.Leg{leg}, Price: price}
}

type fake struct {
	delay  time.Duration
	offers []fanout.Offer
	err    error
}

func replies(delay time.Duration, offers ...fanout.Offer) fake {
	return fake{delay: delay, offers: offers}
}

func newFrontend(t *testing.T, fakes map[string]fake) *Frontend {
	var suppliers []fanout.Supplier
	for _, name := range slices.Sorted(maps.Keys(fakes)) {
		suppliers = append(suppliers, fanout.Supplier{Name: name, Fee: 1})
	}
	planner, err := fanout.NewPlanner(suppliers, fanout.DefaultSettings())
	if err != nil {
		t.Fatal(err)
	}
	return &Frontend{planner, func(ctx context.Context, name string, _ fanout.Request) ([]fanout.Offer, error) {
		select {
		case <-time.After(fakes[name].delay):
			return fakes[name].offers, fakes[name].err
		case <-ctx.Done():
			return nil, ctx.Err()
		}
	}}
}

type published struct {
	fanout.Page
	at time.Duration
}

func run(ctx context.Context, f *Frontend, traveler <-chan fanout.Event) ([]published, error) {
	return runRequest(ctx, f, request, traveler)
}

func runRequest(ctx context.Context, f *Frontend, request fanout.Request, traveler <-chan fanout.Event) (pages []published, err error) {
	started := time.Now()
	err = f.Search(ctx, request, traveler, func(page fanout.Page) {
		pages = append(pages, published{page, time.Since(started)})
	})
	return pages, err
}

func (p published) expect(t *testing.T, at time.Duration, flights []int, missing ...string) {
	t.Helper()
	var got []int
	for _, row := range p.Rows {
		got = append(got, row.Legs[0].Number)
	}
	if p.at != at || !slices.Equal(got, flights) || !slices.Equal(p.Missing, missing) || p.IsIncomplete != (len(missing) > 0) {
		t.Errorf("got flights %v at %v, missing %v (incomplete: %v)", got, p.at, p.Missing, p.IsIncomplete)
	}
}
