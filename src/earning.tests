expect spread(100, 3) == [33.33, 33.33, 33.34]
expect spread(0.02, 4) == [0, 0, 0.01, 0.01]
expect spread(0, 2) == [0, 0]
expect spread(60, 1) == [60]

test "only the issues that have shipped are earned" {
  promises = [
    Promise { issue: 1, copies: 2, usd: 20, is_shipped: true },
    Promise { issue: 2, copies: 3, usd: 25.01, is_shipped: false },
  ]

  expect balance(promises) == Balance { earned: 20, unearned: 25.01, copies_owed: 3 }
  expect balance([]) == Balance { earned: 0, unearned: 0, copies_owed: 0 }
}

test "an issue's revenue waits for it to ship, and its costs don't" {
  sums = IssueSums { subscriptions: 300, advertising: 500, costs: 700 }
  sales = [
    Sale {
      shop_id: 1,
      copies: 10,
      sold: 8,
      returned: 2,
      basis: :reported,
      usd: 40,
      collected: 30,
      unpaid: 10,
    },
    Sale { shop_id: 2, copies: 10, sold: 5, returned: 5, basis: :shop_history, usd: 25 },
  ]

  expect for_issue(false, sums, sales) == Earnings { costs: 700, profit: -700, unearned: 800 }
  expect for_issue(true, sums, sales) == Earnings {
    subscriptions: 300,
    advertising: 500,
    newsstand: 65,
    collected: 30,
    unpaid: 10,
    estimated: 25,
    revenue: 865,
    costs: 700,
    profit: 165,
  }
}
