package frontend

// The proofs are about the Stet source, so this checks the rules again on the generated Go.

import (
	"errors"
	"fmt"
	"math/rand/v2"
	"testing"

	"stet/fanout"
)

func TestReportsAtTheSameTimeKeepTheRules(t *testing.T) {
	for seed := range uint64(100) {
		t.Run(fmt.Sprint(seed), func(t *testing.T) {
			rng := rand.New(rand.NewPCG(seed, 0))
			sellers := make([]seller, 40)
			for n := range sellers {
				sellers[n].fee = 1000 * rng.IntN(10)
				for k := range rng.IntN(10) {
					each := offer(rng.IntN(30), rng.IntN(100))
					each.Legs[0].Carrier = []string{"BA", " ba"}[rng.IntN(2)]
					each.Reference = fmt.Sprint(n, "/", k)
					sellers[n].offers = append(sellers[n].offers, each)
				}
			}

			settings := fanout.DefaultSettings()
			settings.Tolerance, settings.UpdateGap = 0.05*float64(seed%2), 0
			wanted := request
			wanted.Budget = fanout.Budget{Queries: 10 + rng.IntN(40), Fees: rng.IntN(200_000)}
			wanted.PageSize, wanted.Deadline = 5, 100*ms

			c := runCrowd(t, sellers, settings, wanted)
			c.checkBudget(wanted.Budget)
			c.checkPages()
			c.checkFinalPage()
		})
	}
}

// The proofs take these for granted, so the Go has to refuse them.
func TestArgumentsOutOfRangeAreRefused(t *testing.T) {
	suppliers := []fanout.Supplier{{Name: "a"}}
	planner := must(fanout.NewPlanner(suppliers, fanout.DefaultSettings()))
	start := func(change func(*fanout.Request)) error {
		changed := request
		change(&changed)
		_, err := planner.Start(changed)
		return err
	}
	create := func(suppliers []fanout.Supplier, change func(*fanout.Settings)) error {
		settings := fanout.DefaultSettings()
		change(&settings)
		_, err := fanout.NewPlanner(suppliers, settings)
		return err
	}

	for name, err := range map[string]error{
		"a negative fee":            create([]fanout.Supplier{{Name: "a", Fee: -1}}, func(*fanout.Settings) {}),
		"a negative timer margin":   create(suppliers, func(s *fanout.Settings) { s.TimerMargin = -ms }),
		"a negative retry window":   create(suppliers, func(s *fanout.Settings) { s.RetryWindow = -ms }),
		"no gap between waves":      create(suppliers, func(s *fanout.Settings) { s.WaveGap = 0 }),
		"a negative query budget":   start(func(r *fanout.Request) { r.Budget.Queries = -1 }),
		"a negative fee budget":     start(func(r *fanout.Request) { r.Budget.Fees = -1 }),
		"a negative query reserve":  start(func(r *fanout.Request) { r.Reserve.Queries = -1 }),
		"a negative fee reserve":    start(func(r *fanout.Request) { r.Reserve.Fees = -1 }),
		"too many queries reserved": start(func(r *fanout.Request) { r.Reserve.Queries = r.Budget.Queries + 1 }),
		"too many fees reserved":    start(func(r *fanout.Request) { r.Reserve.Fees = r.Budget.Fees + 1 }),
		"a page with no room":       start(func(r *fanout.Request) { r.PageSize = 0 }),
		"a deadline past the limit": start(func(r *fanout.Request) { r.Deadline = r.TimeLimit + ms }),
		"a blank origin":            start(func(r *fanout.Request) { r.Origin = " " }),
	} {
		if !errors.Is(err, fanout.ErrInvalidArgument) {
			t.Errorf("%s gave %v", name, err)
		}
	}
	if err := start(func(r *fanout.Request) { r.Reserve = r.Budget }); err != nil {
		t.Error("a reserve of the whole budget is in range, but gave", err)
	}
}
