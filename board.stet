// Decides which rows are on the page, and in what order.
//
// A row that has been published never leaves or changes places with another, even if nobody has
// reported seeing it, because that report may still be on its way. Reports only decide how high up
// a new row may go.

import ./catalog { Catalog, Length, RowId }

// The traveler has scrolled through the first `seen` rows.
pub type Board { pub readonly order: List<RowId> = [], pub readonly seen: Size = 0 }
  claim @seen <= @order.size
  claim @order.all_distinct(id => id)

pub fn Board.new() -> Board { Board {} }

// Records that the traveler has got as far as a row. Returns false if it isn't on the board.
pub fn Board.mark_seen(edit self, id: RowId) -> Bool {
  claim @order == old @order and @seen >= old @seen
  claim result == @order[..@seen].has(id)

  at = @order.find(id) else return false
  @seen = max(@seen, at + 1)
  true
}

// Records that the traveler has got as far as the last row.
pub fn Board.mark_all_seen(edit self) { @seen = @order.size }

// Adds those of the `count` cheapest itineraries that aren't here yet. Each goes above the first
// dearer row that hasn't been seen.
pub fn Board.admit(edit self, catalog: Catalog, count: Length) {
  claim @seen == old @seen and @order[..@seen] == (old @order)[..@seen]
  claim @order.filter(id => (old @order).has(id)) == old @order
  claim every id in @order { (old @order).has(id) or id < catalog.quotes.size }
  claim every id in catalog.cheapest(count) { @order.has(id) }
  claim @order.size >= min(count, catalog.quotes.size)
  claim if (old @order).is_empty() { @order == catalog.cheapest(count) }

  present = Set.of(@order)
  cheapest = catalog.cheapest(count)
  var at = @seen
  for done, id in cheapest {
    invariant @seen == old @seen and @seen <= at <= @order.size
    invariant @order[..@seen] == (old @order)[..@seen]
    invariant @order.filter(each => (old @order).has(each)) == old @order
    invariant every each in @order { (old @order).has(each) or cheapest[..done].has(each) }
    invariant every each in cheapest[..done] { @order.has(each) }
    invariant @order.all_distinct(each => each)
    invariant if (old @order).is_empty() { @order == cheapest[..done] and at == done }

    if present.has(id) { continue }
    while at < @order.size and catalog.price(@order[at]) <= catalog.price(id) { at += 1 }
    @order.insert(at, id)
    at += 1
  }

  proof pigeonhole(cheapest, id => id, @order)
}
