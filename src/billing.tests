// How shops' payments settle their bills, as statements and reports show it. Deliveries and
// payments are shop A's, unless a test says otherwise.
import keys
import tasks
import server/scenarios { Reply }
import ./scene {
  Person, add_account, dollars, fields_of, pay, pounds, profit_fields, publisher, with_shops,
}

with scenarios, Keys, keys.KeyChecks = scene.fake_keys()

// The shop reports that it sold all of these copies.
fn sell(shop: Person, issue: Int, copies: Int, price: Str) {
  id = scene.deliver(shop.id, issue, copies, price).int_at("id")
  expect scene.report(shop.client, id, copies, 0).status() == 200
}

fn statement_of(shop: Person) -> Reply { publisher().get("/shops/{shop.id}/statement") }

// What the issue has collected, has unpaid, and earns from shops in all.
fn takings(issue: Int) -> List<Text> {
  expect profit_fields(issue, ["shops.0.collected", "shops.0.unpaid", "shops.0.usd"])
    == profit_fields(issue, ["collected", "unpaid", "newsstand"])
  profit_fields(issue, ["collected", "unpaid", "newsstand"])
}

fn collected(issues: [Int]) -> List<Text> {
  issues.flat_map(issue => profit_fields(issue, ["collected"]))
}

// A is the first shop in the report, and B the second.
fn standing_at(at: Int) -> List<Text> {
  fields = ["received", "collected", "credit", "unpaid", "oldest_due_issue"]
  fields_of(publisher().get("/reports/shops"), fields, prefix: "items.{at}.")
}

test "a bill in pounds is paid in parts, as the rate moves" {
  with_shops(shipped: 3, (a, _) => {
    delivery = scene.deliver(a.id, 1, 40, pounds("450000", "90000")).int_at("id")
    _ = scene.report(a.client, delivery, 30, 10)
    expect takings(1) == ["0.00", "150.00", "150.00"]
    expect statement_of(a).body
      == `{"due":{"USD":0.00,"LBP":13500000.00},"credit":{"USD":0.00,"LBP":0.00},`
        + `"bills":[{"issue":1,"currency":"LBP","billed":13500000.00,"due":13500000.00}],`
        + `"expected":[],"likely_due":{"USD":0.00,"LBP":13500000.00}}`

    first = pay(a.id, pounds("6000000", "100000")).int_at("id")
    expect statement_of(a).json_at("due.LBP") == "7500000.00"
    expect takings(1) == ["60.00", "83.33", "143.33"]

    _ = pay(a.id, pounds("7500000", "120000"))
    expect statement_of(a).json_at("due.LBP") == "0.00"
    totals = ["collected", "newsstand", "profit"]
    expect profit_fields(1, totals) == ["122.50", "122.50", "122.50"]
    expect scene.change_delivery(delivery, 40, pounds("450000", "50000")).status() == 200
    expect profit_fields(1, totals) == ["122.50", "122.50", "122.50"]

    _ = publisher().post("/payments/{first}/void", "")
    expect statement_of(a).json_at("due.LBP") == "6000000.00"
    expect takings(1) == ["62.50", "120.00", "182.50"]
  })
}

test "one payment for several issues is split to the cent" {
  with_shops(shipped: 3, (a, _) => {
    for issue in 1..=3 { sell(a, issue, 10, pounds("300000", "100000")) }
    expect pay(a.id, pounds("9000000", "90000")).json_at("usd") == "100.00"
    expect collected([1, 2, 3]) == ["33.33", "33.34", "33.33"]
    expect standing_at(0) == ["100.00", "100.00", "0.00", "0.00", "null"]
    expect standing_at(1) == ["0.00", "0.00", "0.00", "0.00", "null"]

    // A later page still counts the bills that come before it.
    next = publisher().get("/reports/profit?limit=1").text_at("next")
    expect fields_of(publisher().get("/reports/profit?after={next}"), [
      "items.0.collected", "items.1.collected",
    ]) == ["33.34", "33.33"]
  })
}

test "money that's paid ahead is credit until the shop reports, and again if that's withdrawn" {
  with_shops(shipped: 3, (a, _) => {
    delivery = scene.deliver(a.id, 1, 40, dollars("5")).int_at("id")
    _ = scene.deliver(a.id, 4, 40, dollars("5"))
    _ = pay(a.id, dollars("200"))
    (before, issue_before) = (statement_of(a), publisher().get("/reports/profit/1"))
    expect fields_of(issue_before, ["newsstand", "estimated"]) == ["100.00", "100.00"]
    expect profit_fields(4, ["revenue"]) == ["0.00"]
    expect fields_of(before, ["bills", "credit.USD"]) == ["[]", "200.00"]

    _ = scene.report(a.client, delivery, 30, 10)
    expect statement_of(a).json_at("credit.USD") == "50.00"
    expect collected([1]) == ["150.00"] and profit_fields(4, ["revenue"]) == ["0.00"]

    expect publisher().delete("/deliveries/{delivery}/report").status() == 204
    expect statement_of(a).body == before.body
    expect publisher().get("/reports/profit/1").body == issue_before.body
    expect profit_fields(4, ["revenue"]) == ["0.00"]
  })
}

fn trade_in_both_currencies(shop: Person) {
  sell(shop, 1, 20, dollars("5"))
  sell(shop, 2, 20, pounds("450000", "90000"))
  _ = pay(shop.id, dollars("40"))
  _ = pay(shop.id, pounds("4475000", "89500"), toward: "USD")
  expect fields_of(statement_of(shop), ["due.USD", "due.LBP"]) == ["10.00", "9000000.00"]
  _ = pay(shop.id, pounds("10000000", "100000"))
}

test "each currency is settled separately" {
  with_shops(shipped: 3, (a, _) => {
    trade_in_both_currencies(a)
    expect fields_of(statement_of(a), ["due.USD", "due.LBP", "credit.USD", "credit.LBP"])
      == ["10.00", "0.00", "0.00", "1000000.00"]
    expect collected([1, 2]) == ["90.00", "90.00"]
    expect standing_at(0) == ["190.00", "180.00", "10.00", "10.00", "1"]
    expect publisher().get("/reports/owed").json_at("received") == "0.00"
  })
}

test "a late report, a backdated payment and a changed price each move money between issues" {
  with_shops(shipped: 3, (a, _) => {
    price = pounds("450000", "90000")
    first = scene.deliver(a.id, 1, 20, price).int_at("id")
    sell(a, 2, 20, price)
    _ = pay(a.id, pounds("9000000", "100000"), paid_on: "2026-03-01")
    expect collected([2]) == ["90.00"]

    _ = scene.report(a.client, first, 10, 10)
    expect collected([1]) == ["45.00"] and takings(2) == ["45.00", "50.00", "95.00"]

    _ = pay(a.id, pounds("4500000", "75000"), paid_on: "2026-02-01")
    expect collected([1, 2]) == ["60.00", "90.00"]

    expect scene.change_delivery(first, 20, dollars("5")).status() == 200
    expect takings(1) == ["0.00", "50.00", "50.00"] and collected([2]) == ["105.00"]
    expect statement_of(a).json_at("credit.LBP") == "4500000.00"
    expect standing_at(0) == ["150.00", "105.00", "45.00", "50.00", "1"]
  })
}

test "bills are listed by issue, even those for nothing, and the oldest that's due is named" {
  with_shops(shipped: 3, (a, _) => {
    scene.ship(4)
    in_pounds = pounds("450000", "90000")
    prices = [copy in_pounds, dollars("0"), dollars("5"), in_pounds]
    var deliveries = List<Int>()
    for at, price in prices {
      deliveries.push(scene.deliver(a.id, at + 1, 10, price).int_at("id"))
    }

    for (issue, sold) in [(3, 4), (1, 6), (2, 10), (4, 0)] {
      expect scene.report(a.client, deliveries[issue - 1], sold, 10 - sold).status() == 200
    }

    expect statement_of(a).json_at("bills")
      == `[{"issue":1,"currency":"LBP","billed":2700000.00,"due":2700000.00},`
        + `{"issue":2,"currency":"USD","billed":0.00,"due":0.00},`
        + `{"issue":3,"currency":"USD","billed":20.00,"due":20.00},`
        + `{"issue":4,"currency":"LBP","billed":0.00,"due":0.00}]`
    expect standing_at(0) == ["0.00", "0.00", "0.00", "50.00", "1"]

    _ = pay(a.id, pounds("2700000", "100000"))
    expect standing_at(0) == ["27.00", "27.00", "0.00", "20.00", "3"]
  })
}

test "books from before payments were recorded open with every bill unpaid" {
  inserts: List<Sql> = [
    "insert into account (name, role) values ('A', 'shop')",
    "insert into issue values (1, 'No. 1', '2027-02-01')",
    """
      insert into delivery (shop_id, issue, copies, amount, currency, rate, returned)
      values (2, 1, 40, 450000, 'LBP', 90000, 10)
      """,
  ]
  scene.with_old_books(:had_no_payments, inserts, () => {
    expect takings(1) == ["0.00", "150.00", "150.00"]
    _ = pay(2, pounds("13500000", "90000"))
    expect takings(1) == ["150.00", "0.00", "150.00"]
  })
}

test "a shop reads its own statement, and another's is like one that doesn't exist" {
  with_shops(shipped: 3, (a, b) => {
    trade_in_both_currencies(a)
    clerk = add_account("Rima", "staff")
    path = "/shops/{a.id}/statement"
    for reader in [copy a.client, copy clerk.client] {
      expect reader.get(path).body == statement_of(a).body
    }

    expect a.client.get("/payments").int_at("items.size") == 3
    expect b.client.get(path).status() == 404
    for id in [1, clerk.id, 99] {
      for reader in [copy a.client, copy clerk.client] {
        expect reader.get("/shops/{id}/statement").status() == 404
      }
    }
  })
}

test "a statement's total can be more pounds than fit in 64 bits" {
  with_shops(shipped: 3, (a, _) => {
    scene.add_issues(5, 10)
    for number in 4..=10 { scene.ship(number) }
    for number in 1..=10 {
      sell(a, number, 1_000_000, pounds("10000000000", "1000000000"))
    }

    _ = pay(a.id, pounds("0.95", "1000"))
    expect statement_of(a).json_at("due.LBP") == "99999999999999999.05"
  })
}

test "the shops report lists every shop by id, in pages, for the publisher alone" {
  with_shops(shipped: 3, (a, b) => {
    for client in [copy a.client, scene.add_staff()] {
      expect client.get("/reports/shops").status() == 403
    }

    _ = pay(b.id, dollars("10"))
    first = publisher().get("/reports/shops?limit=1")
    expect first.int_at("items.size") == 1 and first.int_at("items.0.shop_id") == a.id
    expect publisher().get("/reports/shops?after={first.text_at("next")}").json_at("items")
      == `[{"shop_id":3,"name":"B","received":10.00,"collected":0.00,"credit":10.00,`
        + `"unpaid":0.00,"oldest_due_issue":null}]`
  })
}

test "an issue is still due if what's left of its bill is worth less than half a cent" {
  with_shops(shipped: 3, (a, _) => {
    sell(a, 2, 1, pounds("90001", "90000"))
    _ = pay(a.id, pounds("90000", "90000"))
    expect standing_at(0) == ["1.00", "1.00", "0.00", "0.00", "2"]
  })
}

test "the shops report adds up while clerks pay and void, and the shop reports" {
  set_time_limit(5m)
  with_shops(shipped: 3, (a, _) => {
    delivery = scene.deliver(a.id, 1, 40, dollars("5")).int_at("id")
    mistake = pay(a.id, dollars("70")).int_at("id")
    replies = simulate(only: [], () => tasks.map_index(5, task => match task {
      0 => publisher().get("/reports/shops")
      1 => scene.report(a.client, delivery, 30, 10)
      2 => publisher().post("/payments/{mistake}/void", "")
      else => pay(a.id, dollars("100"))
    }))

    cents = ["received", "collected", "credit"].map(field => {
      replies[0].json_at("items.0.{field}").replace(".", "").to_int() else panic("it's a sum")
    })

    expect cents[0] == cents[1] + cents[2]
    expect standing_at(0) == ["200.00", "150.00", "50.00", "0.00", "null"]
  })
}
