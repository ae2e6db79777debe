const a_quarter = History { copies: 200, returned: 50 }
const a_tenth = History { copies: 1000, returned: 100 }

expect count(40, 3, a_quarter, a_tenth) == Returns { copies: 3, basis: :reported }
expect count(40, 0, a_quarter, a_tenth) == Returns { copies: 0, basis: :reported }
expect count(40, none, a_quarter, a_tenth) == Returns { copies: 10, basis: :shop_history }
expect count(40, none, none, a_tenth) == Returns { copies: 4, basis: :other_shops }
expect count(40, none, none, none) == Returns { copies: 20, basis: :no_history }

test "half a copy counts as returned, and less doesn't" {
  expect count(2, none, a_quarter, none).copies == 1
  expect count(1, none, a_quarter, none).copies == 0
  expect count(1, none, none, none).copies == 1
}
