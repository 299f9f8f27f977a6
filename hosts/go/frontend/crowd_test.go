package frontend

import (
	"cmp"
	"fmt"
	"slices"
	"sync"
	"testing"
	"time"

	"stet/fanout"
)

// A seller is how one of a crowd's suppliers behaves.
type seller struct {
	fee    int
	offers []fanout.Offer // It fails if it has none.
	drops  bool           // It fails its first question, and may be asked again.
}

// A crowd reports to one search from many goroutines, and keeps what it's told.
type crowd struct {
	t         *testing.T
	suppliers []fanout.Supplier
	sellers   map[string]seller
	wanted    fanout.Request
	search    *fanout.Search
	busy      sync.WaitGroup

	mu       sync.Mutex
	asked    []fanout.Supplier
	canceled []fanout.Supplier
	pages    []fanout.Page
}

// runCrowd starts a search of suppliers called s0, s1 and so on, and returns once every question has
// had its reply.
func runCrowd(t *testing.T, sellers []seller, settings fanout.Settings, wanted fanout.Request) *crowd {
	c := &crowd{t: t, sellers: map[string]seller{}, wanted: wanted}
	for n, each := range sellers {
		name := fmt.Sprint("s", n)
		c.suppliers = append(c.suppliers, fanout.Supplier{Name: name, Fee: each.fee})
		c.sellers[name] = each
	}
	c.search = must(must(fanout.NewPlanner(c.suppliers, settings)).Start(wanted))
	c.report(0, fanout.EventTick{})
	c.busy.Wait()
	return c
}

func count(suppliers []fanout.Supplier, wanted fanout.Supplier) (n int) {
	for _, supplier := range suppliers {
		if supplier == wanted {
			n++
		}
	}
	return n
}

// tries returns how many questions it takes to get a supplier's real reply.
func (c *crowd) tries(supplier fanout.Supplier) int {
	if c.sellers[supplier.Name].drops {
		return 2
	}
	return 1
}

func (c *crowd) report(elapsed time.Duration, event fanout.Event) {
	step, err := c.search.Report(elapsed, event)
	if err != nil {
		c.t.Errorf("a true %T was refused: %v", event, err)
		return
	}

	c.mu.Lock()
	defer c.mu.Unlock()
	c.asked = append(c.asked, step.Ask...)
	c.canceled = append(c.canceled, step.Cancel...)
	for n, supplier := range step.Ask {
		var reply fanout.Event = fanout.EventFailed{Value: supplier.Name}
		if offers := c.sellers[supplier.Name].offers; offers != nil && count(c.asked, supplier) == c.tries(supplier) {
			reply = fanout.EventAnswered{Value: fanout.Answer{Supplier: supplier.Name, Offers: offers}}
		}
		c.busy.Go(func() { c.report(elapsed+time.Duration(n)*20*ms, reply) })
	}
	if page := step.Publish; page != nil {
		c.pages = append(c.pages, *page)
		for _, row := range page.Rows {
			view := fanout.EventViewed{Value: fanout.View{Version: page.Version, Row: row.ID}}
			c.busy.Go(func() { c.report(elapsed, view) })
		}
	}
}

func (c *crowd) checkBudget(budget fanout.Budget) {
	fees := 0
	for _, supplier := range c.asked {
		fees += supplier.Fee
		if !slices.Contains(c.suppliers, supplier) || count(c.asked, supplier) > c.tries(supplier) {
			c.t.Error("an unknown supplier was asked, or a known one too often:", supplier)
		}
	}
	if len(c.asked) > budget.Queries || fees > budget.Fees {
		c.t.Error("the search overspent:", c.asked, budget)
	}
}

// Without a more, only the last page is final.
func (c *crowd) checkPages() {
	c.checkRows()
	for n, page := range c.pages {
		if page.IsFinal != (n == len(c.pages)-1) {
			c.t.Error("a page is wrongly marked as final or not:", n, page)
		}
	}
}

// checkRows leaves the pages in the order of their versions.
func (c *crowd) checkRows() {
	slices.SortFunc(c.pages, func(a, b fanout.Page) int { return cmp.Compare(a.Version, b.Version) })
	var before []int
	for n, page := range c.pages {
		if page.Version != n+1 {
			c.t.Error("a page is out of sequence:", n, page)
		}

		var flights, kept []int
		for _, row := range page.Rows {
			flight := row.Legs[0].Number
			isReal := slices.ContainsFunc(c.sellers[row.Supplier].offers, func(o fanout.Offer) bool {
				return o.Legs[0].Number == flight && o.Price == row.Price && o.Reference == row.Reference
			})
			if !isReal || slices.Contains(flights, flight) {
				c.t.Error("a row is made up or repeated:", row)
			}
			flights = append(flights, flight)
			if slices.Contains(before, flight) {
				kept = append(kept, flight)
			}
		}
		if !slices.Equal(kept, before) {
			c.t.Error("rows moved:", before, flights)
		}
		before = flights
	}
}

// Only by the final page is it certain which replies the search had taken in.
func (c *crowd) checkFinalPage() {
	page := c.pages[len(c.pages)-1]
	var missing []string
	for n, supplier := range c.asked {
		if slices.Contains(c.asked[:n], supplier) {
			continue
		}
		offers := c.sellers[supplier.Name].offers
		if offers == nil || count(c.asked, supplier) < c.tries(supplier) || slices.Contains(c.canceled, supplier) {
			missing = append(missing, supplier.Name)
			continue
		}

		for _, each := range offers {
			noDearer, isShown := 0, false
			for _, row := range page.Rows {
				if row.Price <= each.Price {
					noDearer++
				}
				if row.Legs[0].Number == each.Legs[0].Number {
					isShown = true
					if row.Price > each.Price {
						c.t.Error("a row is too dear:", row, each)
					}
				}
			}
			if !isShown && noDearer < c.wanted.PageSize {
				c.t.Error("a bargain was left off:", each)
			}
		}
	}

	slices.Sort(missing)
	isIncomplete := len(missing) > 0 || (len(page.Rows) == 0 && len(c.asked) < len(c.suppliers))
	if !slices.Equal(slices.Sorted(slices.Values(page.Missing)), missing) || page.IsIncomplete != isIncomplete {
		c.t.Error("the page is marked wrongly:", page.IsIncomplete, page.Missing, missing)
	}
}
