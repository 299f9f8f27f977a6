// This runs one whole search against two made-up suppliers.
package main

import (
	"fmt"
	"log"
	"time"

	"stet/fanout"
)

func main() {
	suppliers := []fanout.Supplier{{Name: "skyways"}, {Name: "farehub", Fee: 2}}
	planner, err := fanout.NewPlanner(suppliers, fanout.DefaultSettings())
	check(err)
	defer planner.Close()

	started := time.Now()
	search, err := planner.Start(fanout.Request{
		Origin: "LHR", Destination: "JFK", Budget: fanout.Budget{Queries: 16, Fees: 10},
		PageSize: 20, Deadline: time.Second, TimeLimit: 5 * time.Second,
	})
	check(err)
	defer search.Close()

	replies := make(chan fanout.Event, len(suppliers))
	var event fanout.Event = fanout.EventTick{}
	for {
		step, err := search.Report(time.Since(started), event)
		check(err)
		for _, supplier := range step.Ask {
			go func() { replies <- ask(supplier.Name) }()
		}
		if page := step.Publish; page != nil {
			fmt.Printf("page %d, final: %v, missing: %v\n", page.Version, page.IsFinal, page.Missing)
			for _, row := range page.Rows {
				fmt.Printf("  flight %d costs %d at %s\n", row.Legs[0].Number, row.Price, row.Supplier)
			}
		}
		if step.Lesson != nil {
			check(planner.Learn(*step.Lesson))
		}
		if step.WakeAt == nil {
			return // The search is over.
		}

		select {
		case event = <-replies:
		case <-time.After(*step.WakeAt - time.Since(started)):
			event = fanout.EventTick{}
		}
	}
}

// ask stands in for a call to a supplier. Farehub is cheaper, but too slow for the first page.
func ask(supplier string) fanout.Event {
	delay, price := 100*time.Millisecond, 520
	if supplier == "farehub" {
		delay, price = 2*time.Second, 480
	}
	time.Sleep(delay)
	departs := time.Date(2027, 3, 1, 9, 0, 0, 0, time.UTC)
	leg := fanout.Leg{Carrier: "BA", Number: 117, Origin: "LHR", Destination: "JFK", Departs: departs}
	offers := []fanout.Offer{{Legs: []fanout.Leg{leg}, Price: price}}
	return fanout.EventAnswered{Value: fanout.Answer{Supplier: supplier, Offers: offers}}
}

func check(err error) {
	if err != nil {
		log.Fatal(err)
	}
}
