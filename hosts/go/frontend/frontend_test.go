package frontend

// These tests run under synctest, so time is simulated, and a leaked goroutine fails them.

import (
	"context"
	"errors"
	"slices"
	"sync"
	"testing"
	"testing/synctest"
	"time"

	"stet/fanout"
)

func TestAHungSupplierDoesNotHoldUpThePage(t *testing.T) {
	synctest.Test(t, func(t *testing.T) {
		f := newFrontend(t, map[string]fake{"quick": replies(50*ms, offer(1, 100)), "hung": replies(time.Hour)})
		pages, err := run(t.Context(), f, nil)
		if err != nil || len(pages) != 2 {
			t.Fatal(pages, err)
		}
		pages[0].expect(t, 980*ms, []int{1}, "hung")
		pages[1].expect(t, 5*time.Second, []int{1}, "hung")
	})
}

func TestOneFlightInTwoTimeZonesAppearsOnce(t *testing.T) {
	synctest.Test(t, func(t *testing.T) {
		local := offer(1, 90)
		local.Legs[0].Departs = departure.In(time.FixedZone("New York", -5*3600))
		f := newFrontend(t, map[string]fake{"a": replies(10*ms, offer(1, 100)), "b": replies(20*ms, local)})
		pages, err := run(t.Context(), f, nil)
		if err != nil || len(pages) != 1 || pages[0].Rows[0].Price != 90 {
			t.Fatal(pages, err)
		}
		pages[0].expect(t, 20*ms, []int{1})
	})
}

func TestAFlightThatOneAnswerRepeatsHasOneRowInUTC(t *testing.T) {
	utc := time.Date(2027, 3, 2, 4, 30, 0, 0, time.UTC)
	local := time.Date(2027, 3, 1, 23, 30, 0, 0, time.FixedZone("New York", -5*3600))
	flight := func(price int, reference string, departs time.Time) fanout.Offer {
		each := offer(1, price)
		each.Reference, each.Legs[0].Departs = reference, departs
		return each
	}
	offers := []fanout.Offer{flight(120, "x", utc), flight(100, "y", local), flight(100, "z", utc)}

	wanted := request
	wanted.PageSize = 10
	search := must(must(fanout.NewPlanner([]fanout.Supplier{{Name: "A", Fee: 1}}, fanout.DefaultSettings())).Start(wanted))
	must(search.Report(0, fanout.EventTick{}))
	step := must(search.Report(100*ms, fanout.EventAnswered{Value: fanout.Answer{Supplier: "A", Offers: offers}}))
	rows, lesson := step.Publish.Rows, step.Lesson
	if len(rows) != 1 || rows[0].Price != 100 || rows[0].Reference != "y" {
		t.Fatal(rows)
	}
	if departs := rows[0].Legs[0].Departs; !departs.Equal(utc) || departs.Location() != time.UTC {
		t.Error(departs)
	}
	if lesson.Found != 1 || len(lesson.Showings) != 1 || lesson.Showings[0].Supplier != "A" || lesson.Showings[0].Offers != 3 {
		t.Error(lesson)
	}
}

func TestPaddedCodesAreOneFlightAndBlankOnesAreRefused(t *testing.T) {
	planner := must(fanout.NewPlanner([]fanout.Supplier{{Name: "A"}, {Name: "B"}}, fanout.DefaultSettings()))
	search := must(planner.Start(request))
	answer := func(supplier, carrier, origin string, price int) (fanout.Step, error) {
		each := offer(117, price)
		each.Legs[0].Carrier, each.Legs[0].Origin = carrier, origin
		return search.Report(100*ms, fanout.EventAnswered{Value: fanout.Answer{Supplier: supplier, Offers: []fanout.Offer{each}}})
	}

	must(search.Report(0, fanout.EventTick{}))
	must(answer("A", "BA", "LHR", 500))
	if _, err := answer("B", "\u00a0", "LHR", 1); !errors.Is(err, fanout.ErrInvalidArgument) {
		t.Fatal("wanted a refusal, and got", err)
	}
	rows := must(answer("B", "BA\u00a0", "\u3000LHR", 450)).Publish.Rows
	if len(rows) != 1 || rows[0].Legs[0].Carrier != "BA" || rows[0].Price != 450 || rows[0].Supplier != "B" {
		t.Error(rows)
	}
}

func TestErrorsAndMalformedAnswersAreFailures(t *testing.T) {
	synctest.Test(t, func(t *testing.T) {
		f := newFrontend(t, map[string]fake{
			"down":     {delay: 10 * ms, err: errors.New("503")},
			"legless":  replies(20*ms, fanout.Offer{Price: 1}),
			"negative": replies(30*ms, offer(2, -1)),
			"sound":    replies(40*ms, offer(1, 100)),
		})
		pages, err := run(t.Context(), f, nil)
		if err != nil || len(pages) != 1 {
			t.Fatal(pages, err)
		}
		pages[0].expect(t, 40*ms, []int{1}, "down", "legless", "negative")
	})
}

func TestSeenRowsStayUntilARefresh(t *testing.T) {
	synctest.Test(t, func(t *testing.T) {
		f := newFrontend(t, map[string]fake{
			"quick": replies(50*ms, offer(1, 100), offer(2, 200)),
			"slow":  replies(2*time.Second, offer(3, 50)),
		})
		traveler := make(chan fanout.Event)
		go func() {
			time.Sleep(1500 * ms)
			traveler <- fanout.EventViewed{Value: fanout.View{Version: 7, Row: 1}} // There's no such page.
			traveler <- fanout.EventViewed{Value: fanout.View{Version: 1, Row: 0}}
			time.Sleep(time.Second)
			traveler <- fanout.EventRefresh{}
			close(traveler)
		}()
		pages, err := run(t.Context(), f, traveler)
		if err != nil || len(pages) != 3 {
			t.Fatal(pages, err)
		}
		pages[0].expect(t, 980*ms, []int{1, 2}, "slow")
		pages[1].expect(t, 2000*ms, []int{1, 3, 2})
		pages[2].expect(t, 2500*ms, []int{3, 1, 2})
	})
}

func TestASearchEndsWhenTheTravelerLeaves(t *testing.T) {
	synctest.Test(t, func(t *testing.T) {
		ctx, cancel := context.WithTimeout(t.Context(), 300*ms)
		defer cancel()
		pages, err := run(ctx, newFrontend(t, map[string]fake{"hung": replies(time.Hour)}), make(chan fanout.Event))
		if !errors.Is(err, context.DeadlineExceeded) || len(pages) != 1 {
			t.Fatal(pages, err)
		}
		pages[0].expect(t, 300*ms, nil, "hung")
	})
}

func TestAThinPageIsFilledByOtherSuppliers(t *testing.T) {
	synctest.Test(t, func(t *testing.T) {
		fakes := map[string]fake{
			"cheap": replies(100*ms, offer(1, 101), offer(2, 102), offer(3, 103)),
			"dear":  replies(100*ms, offer(1, 201), offer(2, 202), offer(3, 203)),
		}
		f := newFrontend(t, fakes)
		for range 50 {
			must(run(t.Context(), f, nil))
		}

		fakes["cheap"] = replies(100*ms, offer(1, 101))
		must(run(t.Context(), f, nil))[0].expect(t, 200*ms, []int{1, 2, 3})
	})
}

func TestTravelersWhoLeaveStillTeachThePlanner(t *testing.T) {
	synctest.Test(t, func(t *testing.T) {
		f := newFrontend(t, map[string]fake{
			"cheap": replies(100*ms, offer(1, 100)),
			"dear":  replies(100*ms, offer(1, 200)),
			"hung":  replies(time.Hour),
		})
		paid := 0
		for range 200 {
			ctx, cancel := context.WithTimeout(t.Context(), 3*time.Second)
			pages, err := run(ctx, f, nil)
			cancel()
			if err != nil && !errors.Is(err, context.DeadlineExceeded) {
				t.Fatal(err)
			}
			if slices.Contains(pages[len(pages)-1].Missing, "hung") {
				paid++
			}
		}
		if paid > 25 {
			t.Errorf("the hung supplier was paid %d times", paid)
		}
	})
}

func TestSearchesAtTheSameTimeTeachOnePlanner(t *testing.T) {
	synctest.Test(t, func(t *testing.T) {
		f := newFrontend(t, map[string]fake{
			"cheap": replies(50*ms, offer(1, 100)),
			"dear":  replies(700*ms, offer(1, 200)),
		})
		var travelers sync.WaitGroup
		for range 16 {
			travelers.Go(func() {
				for range 4 {
					pages, err := run(t.Context(), f, nil)
					if err != nil || len(pages) == 0 || pages[0].Rows[0].Price != 100 {
						t.Error(pages, err)
					}
				}
			})
		}
		travelers.Wait()

		// By now the planner knows that there's no need to ask the dear supplier.
		pages, err := run(t.Context(), f, nil)
		if err != nil || len(pages) != 1 {
			t.Fatal(pages, err)
		}
		pages[0].expect(t, 50*ms, []int{1})
	})
}
