import ./testing/samples { Sketches, week_of }

test "a shop's real rule misses none of its prices" (sketches: Sketches) {
  week = week_of(sketches.shops())
  for shop in week.shops() {
    expect Guess { rule: shop.rule }.misses(shop.name, week.boards).is_empty()
  }
}

test "a guess that fixes the price misses just where the real one differs" (sketches: Sketches) {
  week = week_of(sketches.shops())
  misses = Guess { rule: Rule { floor: 0.5, cap: 0.5 } }.misses("s1", week.boards)
  all = List.filled_by(28, i => {
    Miss { update: i + 1, guessed: 0.5, real: week.boards[i + 1][1].price }
  })

  expect misses == all.filter(each => each.real != 0.5)
}
