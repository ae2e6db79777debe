// The sales that a shop's statement expects of deliveries that it hasn't reported on. Deliveries
// and payments are shop A's, unless a test says otherwise.
import keys
import tasks
import server/scenarios { Reply }
import ./scene { Person, add_account, dollars, fields_of, pay, pounds, publisher, with_shops }

with scenarios, Keys, keys.KeyChecks = scene.fake_keys()

// Delivers copies at five dollars each, and returns the delivery's id.
fn send(shop: Person, issue: Int, copies: Int) -> Int {
  scene.deliver(shop.id, issue, copies, dollars("5")).int_at("id")
}

fn report(shop: Person, delivery: Int, sold: Int, returned: Int) {
  expect scene.report(shop.client, delivery, sold, returned).status() == 200
}

fn own_statement(shop: Person) -> Reply { shop.client.get("/shops/{shop.id}/statement") }

// The issue, copies sold and amount of each expected line.
fn lines(shop: Person) -> List<(Int, Int, Text)> {
  shown = own_statement(shop)
  List.filled_by(
    shown.int_at("expected.size"),
    at => (
      shown.int_at("expected.{at}.issue"),
      shown.int_at("expected.{at}.sold"),
      shown.json_at("expected.{at}.amount"),
    ),
  )
}

// The shop sold three quarters of issue 1, and has issues 2 and 9. Returns the delivery of issue 2.
fn stock_shelves(shop: Person) -> Int {
  report(shop, send(shop, 1, 40), 30, 10)
  _ = send(shop, 9, 20)
  send(shop, 2, 20)
}

test "a delivery is expected to sell just while its issue has shipped" {
  with_shops(shipped: 8, (a, _) => {
    _ = stock_shelves(a)
    before = own_statement(a)
    expect before.json_at("expected")
      == `[{"issue":2,"copies":20,"sold":15,"currency":"USD","amount":75.00}]`
    expect fields_of(own_statement(a), ["due.USD", "likely_due"])
      == ["150.00", `{"USD":225.00,"LBP":0.00}`]
    expect scene.add_staff().get("/shops/{a.id}/statement").body == before.body

    scene.ship(9)
    expect lines(a) == [(2, 15, "75.00"), (9, 15, "75.00")]
    expect fields_of(own_statement(a), ["likely_due.USD"]) == ["300.00"]

    expect publisher().delete("/issues/9/shipment").status() == 204
    expect own_statement(a).body == before.body
  })
}

test "a report turns its line into a bill and moves the others, until it's withdrawn" {
  with_shops(shipped: 8, (a, _) => {
    second = stock_shelves(a)
    report(a, second, 8, 12)
    expect fields_of(own_statement(a), ["expected", "bills.1.issue", "bills.1.billed"])
      == ["[]", "2", "40.00"]
    expect fields_of(own_statement(a), ["due.USD", "likely_due.USD"]) == ["190.00", "190.00"]

    scene.ship(9)
    expect lines(a) == [(9, 13, "65.00")]
    expect fields_of(own_statement(a), ["likely_due.USD"]) == ["255.00"]

    expect scene.add_staff().delete("/deliveries/{second}/report").status() == 204
    expect lines(a) == [(2, 15, "75.00"), (9, 15, "75.00")]
    expect fields_of(own_statement(a), ["likely_due.USD"]) == ["300.00"]
  })
}

test "an expected sale adds nothing to what's due, and uses up no credit" {
  with_shops(shipped: 8, (a, _) => {
    _ = stock_shelves(a)
    totals = ["due.USD", "credit.USD", "likely_due.USD"]
    first = pay(a.id, dollars("200")).int_at("id")
    expect fields_of(own_statement(a), totals) == ["0.00", "50.00", "25.00"]
    expect lines(a) == [(2, 15, "75.00")]

    _ = pay(a.id, dollars("100"))
    expect fields_of(own_statement(a), totals) == ["0.00", "150.00", "0.00"]
    shops = publisher().get("/reports/shops")
    for field in ["collected", "credit"] { expect shops.json_at("items.0.{field}") == "150.00" }

    expect scene.add_staff().post("/payments/{first}/void", "").status() == 204
    expect fields_of(own_statement(a), totals) == ["50.00", "0.00", "125.00"]
  })
}

test "a line in pounds stays in pounds, whatever the rate or the credit in dollars" {
  with_shops(shipped: 8, (a, _) => {
    report(a, send(a, 1, 40), 30, 10)
    _ = pay(a.id, dollars("200"))
    second = scene.deliver(a.id, 2, 10, pounds("450000", "90000")).int_at("id")
    before = own_statement(a)
    expect lines(a) == [(2, 7, "3150000.00")] and before.text_at("expected.0.currency") == "LBP"
    expect before.json_at("credit.USD") == "50.00"
    expect before.json_at("likely_due") == `{"USD":0.00,"LBP":3150000.00}`

    expect scene.change_delivery(second, 10, pounds("450000", "100000")).status() == 200
    expect own_statement(a).body == before.body
    expect scene.change_delivery(second, 20, pounds("450000", "100000")).status() == 200
    expect lines(a) == [(2, 15, "6750000.00")]
  })
}

test "lines are in order of issue, even at 0, and go by the same six reports as profit does" {
  with_shops(shipped: 8, (a, _) => {
    var ids = Map<Int, Int>()
    for issue in [8, 3, 1, 5, 7, 2, 6, 4] { ids[issue] = send(a, issue, 10) }
    report(a, ids[1], 0, 10)
    expect lines(a).map(((issue, _, _)) => issue) == [2, 3, 4, 5, 6, 7, 8]
    expect lines(a).all(((_, sold, amount)) => sold == 0 and amount == "0.00")

    for issue in 2..=7 { report(a, ids[issue], 8, 2) }
    expect lines(a) == [(8, 8, "40.00")]
    expect publisher().get("/reports/profit/8").int_at("shops.0.sold") == 8
    expect fields_of(own_statement(a), ["due.USD", "likely_due.USD"]) == ["240.00", "280.00"]
  })
}

test "the only delivery in the books is expected to sell half, on its own shop's statement alone" {
  with_shops(shipped: 8, (a, b) => {
    _ = send(a, 1, 5)
    expect lines(a) == [(1, 2, "10.00")]
    expect fields_of(own_statement(a), ["bills", "due.USD", "likely_due.USD"])
      == ["[]", "0.00", "10.00"]
    expect fields_of(own_statement(b), ["expected", "likely_due"])
      == ["[]", `{"USD":0.00,"LBP":0.00}`]
  })
}

test "a shop with no reports is expected to sell half, however the others sell and whoever asks" {
  with_shops(shipped: 8, (a, b) => {
    _ = send(a, 1, 100)
    before = own_statement(a)
    report(b, send(b, 1, 100), 93, 7)
    expect lines(a) == [(1, 50, "250.00")]
    for reader in [copy a.client, scene.add_staff(), publisher()] {
      expect reader.get("/shops/{a.id}/statement").body == before.body
    }

    expect publisher().get("/reports/profit/1").int_at("shops.0.sold") == 93
  })
}

test "what's likely due can be more pounds than fit in 64 bits" {
  with_shops(shipped: 8, (a, _) => {
    scene.add_issues(10, 11)
    for number in 9..=11 { scene.ship(number) }
    report(a, send(a, 1, 1), 1, 0)
    for issue in 2..=11 {
      _ = scene.deliver(a.id, issue, 1_000_000, pounds("10000000000", "1000000000"))
    }

    _ = pay(a.id, pounds("0.95", "1000"))
    expect fields_of(own_statement(a), ["likely_due"])
      == [`{"USD":5.00,"LBP":99999999999999999.05}`]
  })
}

test "each delivery is on the statement once, while one report is made and another withdrawn" {
  set_time_limit(5m)
  with_shops(shipped: 8, (a, _) => {
    (first, second) = (send(a, 1, 40), send(a, 2, 20))
    report(a, first, 30, 10)
    replies = simulate(only: [], () => tasks.map_index(3, task => match task {
      0 => own_statement(a)
      1 => scene.report(a.client, second, 8, 12)
      else => publisher().delete("/deliveries/{first}/report")
    }))

    expect scene.issues_on(replies[0]) == [1, 2]
    expect lines(a) == [(1, 16, "80.00")]
  })
}
