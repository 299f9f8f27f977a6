// Chooses which suppliers to ask for a trip, and when to publish a page of their offers.
