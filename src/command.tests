import ./wording

test "case and spaces don't matter, and the market can be left out" {
  expect parse("  JOIN Ann ") == :join("ann", "main")
  expect parse("join ann soho") == :join("ann", "soho")
  expect parse("Watch second   cheapest") == :choose(:watch(:second_cheapest))
  expect parse("watch second DEAREST") == :choose(:watch(:second_dearest))
  expect parse("WATCH cheapest") == :choose(:watch(:cheapest))
  expect parse("join ann!") fails :bad_name
  expect parse(each("", "join", "leave now", "dance")) fails :unknown_command
}

test "a clause can be typed back as it's printed" (clause: Clause) {
  expect parse(wording.clause_line(clause)) == :choose(clause)
}

test "any clause can be guessed, and so can a stock" (clause: Clause, stock: Stock) {
  expect parse("guess bob {wording.clause_line(clause)}") == :guess("bob", :clause(clause))
  expect parse("GUESS Stock stock {stock}") == :guess("stock", :stock(stock))
}

test "a trial takes any one clause, or none" (clause: Clause) {
  expect parse("try") == :trial(none)
  expect parse("try {wording.clause_line(clause)}") == :trial(clause)
  expect parse("try {each("stock 5", "ready", "try")}") fails :bad_trial
  expect parse("try order 100") fails :bad_order
}

test "a badly formed guess gets advice" {
  expect parse(
    "guess {each("", "bob", "order 5", "bob ready", "bob guess cy order 5")}"
  ) fails :bad_guess
  expect parse("guess bob stock {each("", "-1", "10000", "1.5", "5 5")}") fails :bad_stock
  expect parse("guess bob floor 5.01") fails :bad_floor
  expect parse("guess bob! order 5") fails :no_such_rival
  expect parse(each("stock 5", "guesses bob")) fails :unknown_command
}

test "numbers can be typed more briefly" {
  expect parse("adjust 10%") == :choose(:adjust(:percent(10)))
  expect parse("floor 1.5") == :choose(:floor(1.5))
  expect parse("cap 1000000") == :choose(:cap(1_000_000))
}

test "a value that's out of range, or a part of a cent, is refused" {
  expect parse("watch {each("", "bob", "shop", "shop b b")}") fails :bad_watch
  expect parse(
    "adjust {each("10", "101%", "-51%", "101c", "-101c", "1.5%", "%")}"
  ) fails :bad_adjustment
  expect parse("floor {each("0", "5.01", "-1", "1.005", "")}") fails :bad_floor
  expect parse(
    "cap {each("0", "1000000.01", "2,50", "2.5,0", "99999999999999999999")}"
  ) fails :bad_cap
  expect parse("order {each("-1", "100", "2.5")}") fails :bad_order
  expect parse("empty maybe") fails :bad_empty
}

test "no line makes the parser panic" (value: Text) {
  keyword =
    each("", "join", "watch", "adjust", "floor", "cap", "order", "empty", "guess", "guess a", "try")
  _ = parse("{keyword} {value}") catch _ { :help }
}
