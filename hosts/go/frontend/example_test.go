package frontend_test

import (
	"context"
	"fmt"
	"log"
	"time"

	"stet/fanout"
	"travel/frontend"
)

// A traveler asks for more until there's none. Only the reserve can pay for the second supplier.
func ExampleFrontend_Search_more() {
	suppliers := []fanout.Supplier{{Name: "skyways"}, {Name: "farehub", Fee: 2}}
	planner, err := fanout.NewPlanner(suppliers, fanout.DefaultSettings())
	if err != nil {
		log.Fatal(err)
	}
	defer planner.Close()

	site := frontend.Frontend{Planner: planner, Ask: threeFlightsEach}
	request := fanout.Request{
		Origin: "LHR", Destination: "JFK", PageSize: 4, Deadline: time.Minute, TimeLimit: time.Minute,
		Budget: fanout.Budget{Queries: 2, Fees: 2}, Reserve: fanout.Budget{Queries: 1, Fees: 2},
	}

	traveler := make(chan fanout.Event, 1) // It has room, since publish mustn't block.
	err = site.Search(context.Background(), request, traveler, func(page fanout.Page) {
		fmt.Printf("%d rows, final: %v, has more: %v\n", len(page.Rows), page.IsFinal, page.HasMore)
		if page.IsFinal && page.HasMore {
			traveler <- fanout.EventMore{}
		} else if page.IsFinal {
			close(traveler)
		}
	})
	if err != nil {
		log.Fatal(err)
	}

	// Output:
	// 3 rows, final: true, has more: true
	// 3 rows, final: false, has more: false
	// 6 rows, final: true, has more: false
}

func threeFlightsEach(_ context.Context, supplier string, request fanout.Request) ([]fanout.Offer, error) {
	var offers []fanout.Offer
	for n := range 3 {
		leg := fanout.Leg{
			Carrier: supplier, Number: n, Origin: request.Origin, Destination: request.Destination,
			Departs: time.Date(2027, 3, 1, 9+n, 0, 0, 0, time.UTC),
		}
		offers = append(offers, fanout.Offer{Legs: []fanout.Leg{leg}, Price: 100 + n})
	}
	return offers, nil
}
