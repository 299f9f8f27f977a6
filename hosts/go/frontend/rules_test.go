package frontend

// The proofs are about the Stet source, so this checks the rules again on the generated Go.

import (
	"cmp"
	"errors"
	"fmt"
	"math/rand/v2"
	"slices"
	"sync"
	"testing"
	"time"

	"stet/fanout"
)

// A crowd reports to one search from many goroutines, and keeps what it's told.
type crowd struct {
	t      *testing.T
	search *fanout.Search
	offers map[string][]fanout.Offer // A supplier that isn't here fails.
	drops  map[string]bool           // These fail their first question, and may be asked again.
	busy   sync.WaitGroup

	mu       sync.Mutex
	asked    []fanout.Supplier
	canceled []fanout.Supplier
	pages    []fanout.Page
}

func count(suppliers []fanout.Supplier, wanted fanout.Supplier) (n int) {
	for _, supplier := range suppliers {
		if supplier == wanted {
			n++
		}
	}
	return n
}

// tries returns how many questions it takes to get a supplier's real reply.
func (c *crowd) tries(supplier fanout.Supplier) int {
	if c.drops[supplier.Name] {
		return 2
	}
	return 1
}

func (c *crowd) report(elapsed time.Duration, event fanout.Event) {
	step, err := c.search.Report(elapsed, event)
	if err != nil {
		c.t.Errorf("a true %T was refused: %v", event, err)
		return
	}

	c.mu.Lock()
	defer c.mu.Unlock()
	c.asked = append(c.asked, step.Ask...)
	c.canceled = append(c.canceled, step.Cancel...)
	for n, supplier := range step.Ask {
		var reply fanout.Event = fanout.EventFailed{Value: supplier.Name}
		if offers, ok := c.offers[supplier.Name]; ok && count(c.asked, supplier) == c.tries(supplier) {
			reply = fanout.EventAnswered{Value: fanout.Answer{Supplier: supplier.Name, Offers: offers}}
		}
		c.busy.Go(func() { c.report(elapsed+time.Duration(n)*20*ms, reply) })
	}
	if page := step.Publish; page != nil {
		c.pages = append(c.pages, *page)
		for _, row := range page.Rows {
			view := fanout.EventViewed{Value: fanout.View{Version: page.Version, Row: row.ID}}
			c.busy.Go(func() { c.report(elapsed, view) })
		}
	}
}

func TestReportsAtTheSameTimeKeepTheRules(t *testing.T) {
	for seed := range uint64(100) {
		t.Run(fmt.Sprint(seed), func(t *testing.T) {
			rng := rand.New(rand.NewPCG(seed, 0))
			c := &crowd{t: t, offers: map[string][]fanout.Offer{}}
			var suppliers []fanout.Supplier
			for n := range 40 {
				name := fmt.Sprint("s", n)
				suppliers = append(suppliers, fanout.Supplier{Name: name, Fee: 1000 * rng.IntN(10)})
				for k := range rng.IntN(10) {
					each := offer(rng.IntN(30), rng.IntN(100))
					each.Legs[0].Carrier = []string{"BA", " ba"}[rng.IntN(2)]
					each.Reference = fmt.Sprint(name, "/", k)
					c.offers[name] = append(c.offers[name], each)
				}
			}

			settings := fanout.DefaultSettings()
			settings.Tolerance, settings.UpdateGap = 0.05*float64(seed%2), 0
			wanted := request
			wanted.Budget = fanout.Budget{Queries: 10 + rng.IntN(40), Fees: rng.IntN(200_000)}
			wanted.PageSize, wanted.Deadline = 5, 100*ms
			c.search = must(must(fanout.NewPlanner(suppliers, settings)).Start(wanted))
			c.report(0, fanout.EventTick{})
			c.busy.Wait()

			c.checkBudget(suppliers, wanted.Budget)
			c.checkPages()
			c.checkFinalPage(len(suppliers), wanted.PageSize)
		})
	}
}

func (c *crowd) checkBudget(suppliers []fanout.Supplier, budget fanout.Budget) {
	fees := 0
	for _, supplier := range c.asked {
		fees += supplier.Fee
		if !slices.Contains(suppliers, supplier) || count(c.asked, supplier) > c.tries(supplier) {
			c.t.Error("a stranger was asked, or someone too often:", supplier)
		}
	}
	if len(c.asked) > budget.Queries || fees > budget.Fees {
		c.t.Error("the search overspent:", c.asked, budget)
	}
}

// Without a more, only the last page is final.
func (c *crowd) checkPages() {
	c.checkRows()
	for n, page := range c.pages {
		if page.IsFinal != (n == len(c.pages)-1) {
			c.t.Error("a page is wrongly marked as final or not:", n, page)
		}
	}
}

// checkRows leaves the pages in the order of their versions.
func (c *crowd) checkRows() {
	slices.SortFunc(c.pages, func(a, b fanout.Page) int { return cmp.Compare(a.Version, b.Version) })
	var before []int
	for n, page := range c.pages {
		if page.Version != n+1 {
			c.t.Error("a page is out of sequence:", n, page)
		}

		var flights, kept []int
		for _, row := range page.Rows {
			flight := row.Legs[0].Number
			isReal := slices.ContainsFunc(c.offers[row.Supplier], func(o fanout.Offer) bool {
				return o.Legs[0].Number == flight && o.Price == row.Price && o.Reference == row.Reference
			})
			if !isReal || slices.Contains(flights, flight) {
				c.t.Error("a row is made up or repeated:", row)
			}
			flights = append(flights, flight)
			if slices.Contains(before, flight) {
				kept = append(kept, flight)
			}
		}
		if !slices.Equal(kept, before) {
			c.t.Error("rows moved:", before, flights)
		}
		before = flights
	}
}

// Only by the final page is it certain which replies the search had taken in.
func (c *crowd) checkFinalPage(supplierCount, pageSize int) {
	page := c.pages[len(c.pages)-1]
	var missing []string
	for n, supplier := range c.asked {
		if slices.Contains(c.asked[:n], supplier) {
			continue
		}
		offers, hasAnswer := c.offers[supplier.Name]
		if !hasAnswer || count(c.asked, supplier) < c.tries(supplier) || slices.Contains(c.canceled, supplier) {
			missing = append(missing, supplier.Name)
			continue
		}

		for _, each := range offers {
			noDearer, isShown := 0, false
			for _, row := range page.Rows {
				if row.Price <= each.Price {
					noDearer++
				}
				if row.Legs[0].Number == each.Legs[0].Number {
					isShown = true
					if row.Price > each.Price {
						c.t.Error("a row is too dear:", row, each)
					}
				}
			}
			if !isShown && noDearer < pageSize {
				c.t.Error("a bargain was left off:", each)
			}
		}
	}

	slices.Sort(missing)
	isIncomplete := len(missing) > 0 || (len(page.Rows) == 0 && len(c.asked) < supplierCount)
	if !slices.Equal(slices.Sorted(slices.Values(page.Missing)), missing) || page.IsIncomplete != isIncomplete {
		c.t.Error("the page is marked wrongly:", page.IsIncomplete, page.Missing, missing)
	}
}

// The proofs take these for granted, so the Go has to refuse them.
func TestArgumentsOutOfRangeAreRefused(t *testing.T) {
	suppliers := []fanout.Supplier{{Name: "a"}}
	planner := must(fanout.NewPlanner(suppliers, fanout.DefaultSettings()))
	start := func(change func(*fanout.Request)) error {
		changed := request
		change(&changed)
		_, err := planner.Start(changed)
		return err
	}
	create := func(suppliers []fanout.Supplier, change func(*fanout.Settings)) error {
		settings := fanout.DefaultSettings()
		change(&settings)
		_, err := fanout.NewPlanner(suppliers, settings)
		return err
	}

	for name, err := range map[string]error{
		"a negative fee":            create([]fanout.Supplier{{Name: "a", Fee: -1}}, func(*fanout.Settings) {}),
		"a negative timer margin":   create(suppliers, func(s *fanout.Settings) { s.TimerMargin = -ms }),
		"a negative retry window":   create(suppliers, func(s *fanout.Settings) { s.RetryWindow = -ms }),
		"no gap between waves":      create(suppliers, func(s *fanout.Settings) { s.WaveGap = 0 }),
		"a negative query budget":   start(func(r *fanout.Request) { r.Budget.Queries = -1 }),
		"a negative fee budget":     start(func(r *fanout.Request) { r.Budget.Fees = -1 }),
		"a negative query reserve":  start(func(r *fanout.Request) { r.Reserve.Queries = -1 }),
		"a negative fee reserve":    start(func(r *fanout.Request) { r.Reserve.Fees = -1 }),
		"too many queries reserved": start(func(r *fanout.Request) { r.Reserve.Queries = r.Budget.Queries + 1 }),
		"too many fees reserved":    start(func(r *fanout.Request) { r.Reserve.Fees = r.Budget.Fees + 1 }),
		"a page with no room":       start(func(r *fanout.Request) { r.PageSize = 0 }),
		"a deadline past the limit": start(func(r *fanout.Request) { r.Deadline = r.TimeLimit + ms }),
		"a blank origin":            start(func(r *fanout.Request) { r.Origin = " " }),
	} {
		if !errors.Is(err, fanout.ErrInvalidArgument) {
			t.Errorf("%s gave %v", name, err)
		}
	}
}
