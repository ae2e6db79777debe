expect spread(100, 3) == [33.33, 33.33, 33.34]
expect spread(0.02, 4) == [0, 0, 0.01, 0.01]
expect spread(0, 2) == [0, 0]
expect spread(60, 1) == [60]

test "only the issues that have shipped are earned" {
  promises = [
    Promise { issue: 1, copies: 2, usd: 20, is_shipped: true },
    Promise { issue: 2, copies: 3, usd: 25.01, is_shipped: false },
  ]

  expect balance(promises) == Balance { earned: 20, unearned: 25.01, copies_owed: 3 }
  expect balance([]) == Balance { earned: 0, unearned: 0, copies_owed: 0 }
}
