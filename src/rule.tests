test "a percentage is rounded to the nearest cent, and half a cent goes up" {
  expect Rule { adjust: :percent(10) }.price_after(1.04) == 1.14
  expect Rule { adjust: :percent(10) }.price_after(1.05) == 1.16
  expect Rule { adjust: :percent(-10) }.price_after(1.05) == 0.95
  expect Rule { adjust: :percent(-10) }.price_after(1.06) == 0.95
}

test "a price stops at the floor, the cap and the ceiling" {
  expect Rule { adjust: :cents(-100), floor: 0.01 }.price_after(0.3) == 0.01
  expect Rule { adjust: :cents(1), cap: 2 }.price_after(2) == 2
  expect Rule { adjust: :percent(100) }.price_after(999_999.99) == 1_000_000
}

test "a floor may meet the cap, but not pass it" {
  rule = Rule { floor: 1, cap: 2 }
  expect rule.amended(:floor(2)) == Rule { floor: 2, cap: 2 }
  expect rule.amended(:cap(1)) == Rule { floor: 1, cap: 1 }
  expect rule.amended(each(:floor(2.01), :cap(0.99))) is none
}
