import ./rule { Rule }
import ./runaway
import ./testing/samples { Sketches, lookalikes, timeline_of, week_of }

test "reseating the shops changes nobody's week" (sketches: Sketches, seed: Int) {
  shops = sketches.shops()
  var reseated = copy shops, rng = random.new(seed)
  rng.shuffle(edit reseated)
  expect week_of(reseated, seed).trade.stalls.sorted_by(stall => stall.shop.name)
    == week_of(shops, seed).trade.stalls
}

test "reseating shops that often tie changes nobody's week, or who is blamed" (seed: Int) {
  shops = lookalikes(seed)
  var reseated = copy shops, rng = random.new(seed)
  rng.shuffle(edit reseated)
  (week, other) = (week_of(shops, seed), week_of(reseated, seed))
  expect other.trade.stalls.sorted_by(stall => stall.shop.name) == week.trade.stalls
  expect runaway.find(timeline_of(reseated, seed)) == runaway.find(timeline_of(shops, seed))
}

test "the shops' profits are what customers paid, less the wholesale bills" (sketches: Sketches) {
  stalls = week_of(sketches.shops()).trade.stalls
  expect stalls.sum(stall => stall.books.profit())
    == stalls.sum(stall => stall.books.takings - stall.books.wholesale_bill)
}

test "shops supply as many pencils as they buy in, and are paid just if they do" (
  sketches: Sketches,
) {
  books = week_of(sketches.shops()).trade.stalls.map(stall => stall.books)
  expect books.sum(each => each.supplied()) == books.sum(each => each.bought_in)
  for each in books {
    expect each.supplied().sign() == each.paid_by_rivals.units.sign()
  }
}

test "shops with the same rule do about as well as each other, whatever their names" {
  names: List<Name> = ["ann", "mo", "zed"]
  shops = names.map(name => Shop { name, rule: Rule { order: 60 } })
  var sales = [0; 3]
  for seed in 0..100 {
    for i, stall in week_of(shops, seed).trade.stalls { sales[i] += stall.books.sold }
  }

  // Four in five of 56 customers can pay $2, and each shop gets a third of the 7 office buyers.
  for sold in sales { expect 4600 < sold < 4850 }
}

test "a tenth more than the dearest compounds 28 times in a week" {
  rule = Rule { watch: :dearest, adjust: :percent(10) }
  week = week_of([Shop { name: "ann", rule }, Shop { name: "bob", rule }])
  expect week.boards.size == 29
  expect week.boards[..4].map(board => board[0].price) == [2, 2.2, 2.42, 2.66]
  expect week.boards[28][1].price == 28.84
}

test "only the daily office buyer pays a million dollars" {
  week = week_of([Shop { name: "ann", price: 1_000_000 }, Shop { name: "bob", price: 1_000_000 }])
  expect week.trade.stalls.sum(stall => stall.books.takings) == 7_000_000
}
