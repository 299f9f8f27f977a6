fn roster_of(fees: [Int], budget: Budget) -> Roster {
  Roster.new(List.filled_by(fees.size, at => Supplier { name: "s{at}", fee: fees[at] }), budget)
}

test "questions stop at the budget's count" {
  var roster = roster_of([0, 0, 0], Budget { queries: 2, fees: 0 })
  expect roster.ask(0, 0s) == Supplier { name: "s0", fee: 0 }
  expect roster.ask(1, 0s) is not none
  expect roster.ask(2, 0s) is none
}

test "a fee that doesn't fit is refused, and a smaller one still can" {
  var roster = roster_of([6, Int.max_value(), 5, 4], Budget { queries: 9, fees: 10 })
  expect roster.ask(0, 0s) is not none
  expect roster.ask(1, 0s) is none and roster.ask(2, 0s) is none
  expect roster.ask(3, 0s) is not none
  expect roster.spent == Budget { queries: 2, fees: 10 }
}

test "a supplier is asked once, and a failure isn't refunded" {
  var roster = roster_of([3], Budget { queries: 9, fees: 9 })
  _ = roster.ask(0, 1s)
  expect roster.ask(0, 1s) is none
  expect roster.end(0, :failed, 3s)
  expect roster.seats[0].standing == :ended(:failed, 2s)
  expect roster.ask(0, 3s) is none and roster.spent == Budget { queries: 1, fees: 3 }
}

test "only open questions are canceled" {
  var roster = roster_of([0, 0, 0], Budget { queries: 9, fees: 0 })
  for at in [0, 1] { _ = roster.ask(at, 0s) }
  expect roster.end(0, :answered, 1s)
  expect roster.cancel_all(2s).map(supplier => supplier.name) == ["s1"]
  expect roster.seats.map(seat => seat.is_missing()) == [false, true, false]
  expect not roster.is_waiting()
}
