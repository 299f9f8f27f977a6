package market

import (
	"testing"
	"testing/synctest"
	"time"

	"stet/fanout"
)

func TestLearningFindsTheDealsWithFewerQuestions(t *testing.T) {
	synctest.Test(t, func(t *testing.T) {
		planner, err := fanout.NewPlanner(Suppliers(), fanout.DefaultSettings())
		if err != nil {
			t.Fatal(err)
		}

		for _, destination := range []string{"JFK", "SIN", "CPT"} {
			request := Request("LHR", destination)
			var questions, pages, overpaid float64
			var firstPageAt time.Duration
			const warmUp, measured = 50, 100
			for day := range warmUp + measured {
				trial, err := Try(planner, request, day)
				if err != nil || trial.PublishedAt[0] > request.Deadline || trial.Questions > request.Budget.Queries {
					t.Fatal(trial, err)
				}
				for n := 1; n < len(trial.Pages)-1; n++ {
					if trial.PublishedAt[n]-trial.PublishedAt[n-1] < fanout.DefaultSettings().UpdateGap {
						t.Error("an update came too soon:", trial.PublishedAt)
					}
				}
				if day >= warmUp {
					questions += float64(trial.Questions) / measured
					pages += float64(len(trial.Pages)) / measured
					overpaid += trial.Overpaid / measured
					firstPageAt += trial.PublishedAt[0] / measured
				}
			}

			t.Logf("%s: %.1f questions, %.1f pages, the first at %v, %.2f%% overpaid", destination, questions, pages, firstPageAt, 100*overpaid)
			if questions > 10 || firstPageAt > 700*time.Millisecond || overpaid > 0.005 {
				t.Error("that's too much")
			}
		}
	})
}
