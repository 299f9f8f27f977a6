import ./samples { offer }

// Flight n is the nth to be offered, so its row's id is n too.
fn Catalog.offer_flights(edit self, first: Size, prices: [Int]) {
  for at, price in prices { @add("air", offer(first + at, price)) }
}

fn first_page(prices: [Int], count: Size) -> (Board, Catalog) {
  var board = Board.new(), catalog = Catalog.new()
  catalog.offer_flights(0, prices)
  board.admit(catalog, count)
  (board, catalog)
}

test "the first page is the cheapest rows, in order" {
  (board, _) = first_page([300, 100, 400, 200], 3)
  expect board.order == [1, 3, 0]
}

test "a new row goes in by its price, and pushes no row off the page" {
  var (board, catalog) = first_page([100, 200, 300], 3)
  catalog.offer_flights(3, [150, 50, 900])
  board.admit(catalog, 3)
  expect board.order == [4, 0, 3, 1, 2]
}

test "a new row never goes above one that has been seen" {
  var (board, catalog) = first_page([100, 200, 300], 3)
  expect board.mark_seen(1)
  expect board.mark_seen(0)  // Scrolling back up doesn't unsee anything.
  catalog.offer_flights(3, [150, 50])
  board.admit(catalog, 3)
  expect board.order == [0, 1, 4, 3, 2]
}

test "a row whose price falls stays where it is" {
  var (board, catalog) = first_page([100, 200, 300], 3)
  catalog.offer_flights(2, [10])
  board.admit(catalog, 3)
  expect board.order == [0, 1, 2]
}

test "a row that isn't on the board can't be seen" {
  var (board, _) = first_page([100, 200], 1)
  expect not board.mark_seen(1) and board.seen == 0
}
