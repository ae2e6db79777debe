fn pounds(amount: Amount, rate: Rate) -> Money { Money { amount, currency: :lbp, rate } }

expect Money { amount: 12.34, currency: :usd }.value(3) == 37.02
expect pounds(8_950_000, 89_500).value() == 100
expect pounds(1_000_000, 1507.5).value() == 663.35

test "half a cent goes up, and less goes down" {
  expect pounds(500, 100_000).value() == 0.01
  expect pounds(499.99, 100_000).value() == 0
}

test "many copies are rounded once, and not one by one" {
  expect pounds(300_000, 89_500).value(1) == 3.35
  expect pounds(300_000, 89_500).value(100) == 335.20
}

test "money that's worth over ten million dollars has no value" {
  expect Money { amount: 10_000_000, currency: :usd }.value() == 10_000_000
  expect Money { amount: 10_000_000.01, currency: :usd }.value() is none
  expect pounds(1_000_000_000_000, 1).value(1_000_000) is none
}

test "pounds need a rate, and dollars can't have one" {
  expect json.decode<Money>(`{"amount":5,"currency":"LBP","rate":2}`) == pounds(5, 2)
  expect json.decode<NewMoney>(`{"amount":5,"currency":"LBP","rate":2000}`).money()
    == pounds(5, 2000)
  text = each(
    `{"amount":5,"currency":"LBP"}`,
    `{"amount":5,"currency":"LBP","rate":0}`,
    `{"amount":5,"currency":"USD","rate":2}`,
    `{"amount":5,"currency":"USD","rate":2000}`,
    `{"amount":-5,"currency":"USD"}`,
    `{"amount":5.001,"currency":"USD"}`,
    `{"amount":5,"currency":"EUR"}`,
  )
  expect json.try_decode<Money>(text) is none and json.try_decode<NewMoney>(text) is none
}
