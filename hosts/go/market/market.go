// Package market simulates forty suppliers, for the demo and for tests.
package market

import (
	"context"
	"errors"
	"fmt"
	"hash/fnv"
	"math/rand/v2"
	"strings"
	"time"

	"stet/fanout"
)

const flightsPerRoute = 150

// Suppliers returns them all. Every third one charges for a question.
func Suppliers() []fanout.Supplier {
	suppliers := make([]fanout.Supplier, 40)
	for n := range suppliers {
		suppliers[n].Name = fmt.Sprintf("s%02d", n)
		if n%3 == 0 {
			suppliers[n].Fee = 2
		}
	}
	return suppliers
}

// Ask answers after the supplier's delay. One supplier in eight is slow, and any of them may fail.
// The same supplier, route and day always give the same reply.
func Ask(ctx context.Context, supplier string, request fanout.Request, day int) ([]fanout.Offer, error) {
	habits, luck := seeded(supplier), seeded(supplier, request.Origin, request.Destination, fmt.Sprint(day))
	usual := 60 + 400*habits.Float64()
	if habits.IntN(8) == 0 {
		usual += 1500
	}

	select {
	case <-time.After(time.Duration(usual*(0.7+0.6*luck.Float64())) * time.Millisecond):
	case <-ctx.Done():
		return nil, ctx.Err()
	}
	if luck.IntN(50) == 0 {
		return nil, errors.New("service unavailable")
	}
	return Offers(supplier, request, day), nil
}

// Offers returns what a supplier has on a day. On each route, a few suppliers have good deals.
func Offers(supplier string, request fanout.Request, day int) []fanout.Offer {
	route := request.Origin + "-" + request.Destination
	deals, fares, luck := seeded(supplier, route), seeded(route, fmt.Sprint(day)), seeded(supplier, route, fmt.Sprint(day))
	markup := 1.12 + 0.2*deals.Float64()
	if deals.IntN(8) == 0 {
		markup = 1 + 0.04*deals.Float64()
	}

	var offers []fanout.Offer
	for number := range flightsPerRoute {
		fare := 30000 + 60000*fares.Float64()
		if luck.IntN(10) < 3 {
			continue
		}
		leg := fanout.Leg{
			Carrier: "ZZ", Number: number, Origin: request.Origin, Destination: request.Destination,
			Departs: time.Date(2027, 3, 1+day, 6, 6*number, 0, 0, time.UTC),
		}
		price := int(fare * markup * (1 + 0.04*luck.Float64()))
		offers = append(offers, fanout.Offer{Legs: []fanout.Leg{leg}, Price: price, Reference: fmt.Sprint(supplier, "/", number)})
	}
	return offers
}

func seeded(words ...string) *rand.Rand {
	hash := fnv.New64a()
	hash.Write([]byte(strings.Join(words, " ")))
	return rand.New(rand.NewPCG(hash.Sum64(), 0))
}
