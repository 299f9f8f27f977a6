// The demo runs rounds of searches against a simulated market, to show the planner learning.
package main

import (
	"fmt"
	"log"
	"sync"
	"time"

	"stet/fanout"
	"travel/market"
)

const rounds, searchesPerRound = 8, 10

func main() {
	planner, err := fanout.NewPlanner(market.Suppliers(), fanout.DefaultSettings())
	if err != nil {
		log.Fatal(err)
	}
	defer planner.Close()

	fmt.Println("round  questions  first page  above the market's best price")
	trials := make([]market.Trial, searchesPerRound)
	for round := range rounds {
		var searches sync.WaitGroup
		for n := range trials {
			searches.Go(func() {
				trial, err := market.Try(planner, market.Request("LHR", "JFK"), round*searchesPerRound+n)
				if err != nil {
					log.Fatal(err)
				}
				trials[n] = trial
			})
		}
		searches.Wait()
		printMeans(round+1, trials)
	}

	fmt.Println("\nThe last search's pages:")
	for _, page := range trials[len(trials)-1].Pages {
		printPage(page)
	}
}

func printMeans(round int, trials []market.Trial) {
	var questions, overpaid float64
	var firstPageAt time.Duration
	for _, trial := range trials {
		questions += float64(trial.Questions) / searchesPerRound
		overpaid += trial.Overpaid / searchesPerRound
		firstPageAt += trial.PublishedAt[0] / searchesPerRound
	}
	fmt.Printf("%5d  %9.1f  %7d ms  %.1f%%\n", round, questions, firstPageAt.Milliseconds(), 100*overpaid)
}

func printPage(page fanout.Page) {
	fmt.Printf("\nversion %d", page.Version)
	if page.IsIncomplete {
		fmt.Printf(", incomplete without %v", page.Missing)
	}
	fmt.Println()
	for _, row := range page.Rows {
		leg := row.Legs[0]
		fmt.Printf("  %s%-3d  %s  %7.2f  from %s\n", leg.Carrier, leg.Number, leg.Departs.Format("15:04"), float64(row.Price)/100, row.Supplier)
	}
}
