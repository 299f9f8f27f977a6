# Travel search fan-out

A library for a Go frontend, which chooses which suppliers to ask for a trip and when to publish a page of their offers.
