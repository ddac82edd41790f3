import ./testing/samples { ranks }

fn board_of(prices: [Price]) -> List<Listing> {
  List.filled_by(prices.size, i => Listing { name: "s{i}", price: prices[i] })
}

test "a shop ranks its rivals, and leaves itself out" {
  board = board_of([1, 4, 2, 5, 3])
  expect watched_price(:cheapest, "s0", board) == 2
  expect watched_price(:second_cheapest, "s0", board) == 3
  expect watched_price(:second_dearest, "s3", board) == 3
  expect watched_price(:dearest, "s3", board) == 4
  expect watched_price(:shop("s1"), "s0", board) == 4
  expect watched_price(:shop(each("s0", "nobody")), "s0", board) is none
}

test "rivals with the same price each take a rank" {
  expect watched_price(:second_cheapest, "s0", board_of([9, 2, 2, 5])) == 2
}

test "an only rival has every rank" {
  expect watched_price(each(ranks), "s0", board_of([1, 7])) == 7
}

test "the two rules in the spec" {
  board = board_of([1, 2, 3, 4])
  expect next_price(Rule { watch: :dearest, adjust: :percent(10) }, "s0", board) == 4.4
  expect next_price(Rule { watch: :second_cheapest, adjust: :cents(-1) }, "s0", board) == 2.99
}
