// Package frontend is a small caller of the library. It owns what the library leaves out: the
// connections to suppliers, and the timer.
package frontend

import (
	"context"
	"errors"
	"log"
	"time"

	"stet/fanout"
)

// A Frontend runs any number of searches at once.
type Frontend struct {
	Planner *fanout.Planner

	// Ask puts one question to a supplier. It should give up when ctx is canceled.
	Ask func(ctx context.Context, supplier string, request fanout.Request) ([]fanout.Offer, error)
}

// Search runs one search, and calls publish with each page. Publish mustn't block.
//
// The traveler's views, refreshes and mores come from traveler, which may be nil. Offer a button
// while the latest page's HasMore is set, and send fanout.EventMore{} when it's pressed. That can
// reopen a search whose page was final, so keep traveler open for as long as the page is shown.
//
// Search returns once the search is over and traveler is nil or closed, or else when ctx is canceled.
func (f *Frontend) Search(ctx context.Context, request fanout.Request, traveler <-chan fanout.Event, publish func(fanout.Page)) error {
	started := time.Now()
	search, err := f.Planner.Start(request)
	if err != nil {
		return err
	}
	defer search.Close()

	ctx, cancelAll := context.WithCancel(ctx)
	defer cancelAll()

	replies := make(chan fanout.Event)
	cancels := map[string]context.CancelFunc{}
	var event fanout.Event = fanout.EventTick{}
	for {
		step, err := report(search, time.Since(started), event)
		if err != nil {
			return err
		}

		for _, supplier := range step.Ask {
			question, cancel := context.WithCancel(ctx)
			cancels[supplier.Name] = cancel
			go f.ask(question, supplier.Name, request, replies)
		}
		for _, supplier := range step.Cancel {
			cancels[supplier.Name]()
		}
		if step.Publish != nil {
			publish(*step.Publish)
		}
		// A stop can bring a lesson too, so this comes before any return for a traveler who has left.
		if step.Lesson != nil {
			if err := f.Planner.Learn(*step.Lesson); err != nil {
				return err
			}
		}

		// A search that's over has no timer, but a more can still bring pages, questions and a new one.
		var timer <-chan time.Time
		if step.WakeAt != nil {
			timer = time.After(*step.WakeAt - time.Since(started))
		} else if traveler == nil || ctx.Err() != nil {
			return ctx.Err()
		}

		select {
		case event = <-replies:
		case <-timer:
			event = fanout.EventTick{}
		case <-ctx.Done():
			event = fanout.EventStop{}
		case action, isOpen := <-traveler:
			event = action
			if !isOpen {
				traveler, event = nil, fanout.EventTick{}
			}
		}
	}
}

func (f *Frontend) ask(ctx context.Context, supplier string, request fanout.Request, replies chan<- fanout.Event) {
	offers, err := f.Ask(ctx, supplier, request)
	if ctx.Err() != nil {
		return // We hung up, so it isn't the supplier's failure.
	}

	var reply fanout.Event = fanout.EventAnswered{Value: fanout.Answer{Supplier: supplier, Offers: offers}}
	if err != nil {
		reply = fanout.EventFailed{Value: supplier}
	}
	select {
	case replies <- reply:
	case <-ctx.Done():
	}
}

// report passes an event on. Answers and views come from outside, so one that the library refuses
// mustn't end the search: a malformed answer counts as a failure, and a bad view is dropped.
func report(search *fanout.Search, elapsed time.Duration, event fanout.Event) (fanout.Step, error) {
	step, err := search.Report(elapsed, event)
	var bad fanout.BadReport
	if !errors.Is(err, fanout.ErrInvalidArgument) && !errors.As(err, &bad) {
		return step, err
	}

	log.Printf("refused a %T: %v", event, err)
	if answered, ok := event.(fanout.EventAnswered); ok {
		return search.Report(elapsed, fanout.EventFailed{Value: answered.Value.Supplier})
	}
	return search.Report(elapsed, fanout.EventTick{})
}
