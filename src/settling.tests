import ./money { Amount }

fn dollars(amount: Amount) -> Money { Money { amount, currency: :usd } }
fn pounds(amount: Amount, rate: Rate) -> Money { Money { amount, currency: :lbp, rate } }

fn payment_of(paid: Money, toward: Currency) -> Payment {
  Payment { paid, toward, usd: paid.value() else panic("it's under ten million dollars") }
}

// Ten copies of each issue are sold, at these prices.
fn bills_at(prices: [Money]) -> List<Bill> {
  List.filled_by(prices.size, at => Bill { issue: at + 1, sold: 10, price: prices[at] })
}

test "a payment's parts add up to its value, since its running total is what's rounded" {
  price = pounds(300_000, 100_000)
  payments = [payment_of(pounds(9_000_000, 90_000), :lbp)]
  all = settle_shop(bills_at([price, price, price]), payments).pounds
  expect all.bills.map(bill => bill.collected) == [33.33, 33.34, 33.33]
  expect all.credit == 0 and all.credit_usd == 0

  two = settle_shop(bills_at([price, price]), payments).pounds
  expect two.credit == 3_000_000_00 and two.credit_usd == 33.33
}

test "payments fill the first bills at their own rates, and the rest is due at the delivery's" {
  price = pounds(450_000, 90_000)
  payments = [
    payment_of(pounds(3_000_000, 100_000), :lbp),
    payment_of(pounds(3_000_000, 75_000), :lbp),
  ]
  bills = settle_shop(bills_at([price, price, price]), payments).pounds.bills
  expect bills.map(bill => bill.collected) == [50, 20, 0]
  expect bills.map(bill => bill.due) == [0, 3_000_000, 4_500_000]
  expect bills.map(bill => bill.unpaid) == [0, 33.33, 50]
}

test "credit in one currency settles nothing in the other, but pounds can be paid toward dollars" {
  paid = pounds(1_000_000, 100_000)
  settled = settle_shop(bills_at([dollars(5)]), [payment_of(paid, :lbp), payment_of(paid, :usd)])
  expect settled.dollars.bills[0].due == 40 and settled.dollars.bills[0].collected == 10
  expect settled.pounds == Ledger { bills: [], credit: 1_000_000_00, credit_usd: 10 }
}

test "a bill or a payment of nothing is passed over" {
  payments = [dollars(0), dollars(7), dollars(0), dollars(4)].map(paid => payment_of(paid, :usd))
  ledger = settle_shop(bills_at([dollars(0), dollars(1), dollars(0)]), payments).dollars
  expect ledger.bills.map(bill => bill.collected) == [0, 10, 0] and ledger.credit_usd == 1
}

test "half a cent goes to the bill, and a pound that's worth less is still due" {
  settled = settle_shop(bills_at([pounds(50, 100_000)]), [payment_of(pounds(1000, 100_000), :lbp)])
  expect settled.pounds.bills[0].collected == 0.01 and settled.pounds.credit_usd == 0

  short = settle_shop(bills_at([pounds(50, 100_000)]), [payment_of(pounds(499, 100_000), :lbp)])
  expect short.pounds.bills[0].due == 1 and short.pounds.bills[0].unpaid == 0
}

test "the largest bills and payments don't overflow, however many there are" {
  bill = Bill { issue: 1, sold: 1_000_000, price: pounds(10_000_000_000, 1_000_000_000) }
  most = payment_of(pounds(1_000_000_000_000, 100_000), :lbp)
  expect settle_shop(List.filled(20, bill), [most]).pounds.bills[19].unpaid == 10_000_000
  expect settle_shop([], List.filled(100_000, most)).pounds.credit == 10_000_000_000_000_000_000
}
