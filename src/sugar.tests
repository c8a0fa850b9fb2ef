test "with enough sugar, every need is met" {
  expect share(100, [10, 0, 30]) == [10, 0, 30]
  expect share(40, [10, 0, 30]) == [10, 0, 30]
  expect share(5, []).is_empty()
}

test "a shortage is shared in proportion" {
  expect share(50, [20, 0, 30, 50]) == [10, 0, 15, 25]
  expect share(0, [4, 9]) == [0, 0]
}

test "units that can't be split go to the first shares that aren't whole" {
  expect share(10, [7, 7, 7]) == [4, 3, 3]
  expect share(1, [1, 1, 0]) == [1, 0, 0]
  expect share(3, [0, 4, 1, 1]) == [0, 2, 1, 0]
}

test "spare sugar is stored, and covers a lean week" {
  var ledger = Ledger.new()
  _ = ledger.feed(100, [60])
  expect ledger.stored == 40
  expect ledger.feed(20, [80, 40]).shares == [40, 20]
  expect (ledger.made, ledger.used, ledger.stored) == (120, 120, 0)
}

test "the roots use what doesn't fit in the store" {
  var ledger = Ledger.new()
  expect ledger.feed(500, [120]).to_roots == 180
  expect (ledger.made, ledger.used, ledger.stored) == (500, 300, 200)
}
