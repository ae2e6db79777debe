import keys
import tasks
import server/scenarios
import ./scene { add_issues, add_reader, dollars, pounds, publisher, ship, subscribe, with_server }

with scenarios, Keys, keys.KeyChecks = scene.fake_keys()

test "nothing is owed before anyone subscribes" {
  with_server(() => {
    expect publisher().get("/reports/owed").body
      == `{"received":0.00,"earned":0.00,"unearned":0.00,"copies_owed":0,"issues":[]}`
  })
}

test "what's owed is shown by issue, even one that isn't planned yet, and by reader" {
  with_server(() => {
    add_issues(1, 1)
    (nour, karim, layla) = (add_reader("Nour"), add_reader("Karim"), add_reader("Layla"))
    _ = subscribe(nour, 3, pounds("8950000", "89500"))
    _ = subscribe(karim, 1, dollars("12"))
    _ = subscribe(layla, 2, dollars("25"))
    mistake = subscribe(karim, 9, dollars("999")).int_at("id")
    _ = publisher().post("/subscriptions/{mistake}/void", "")
    ship(1)

    owed = publisher().get("/reports/owed")
    expect scene.fields_of(owed, ["received", "earned", "unearned", "copies_owed"])
      == ["137.00", "57.83", "79.17", "3"]
    expect owed.json_at("issues")
      == `[{"issue":2,"copies_owed":2,"unearned":45.83},{"issue":3,"copies_owed":1,"unearned":33.34}]`

    first = publisher().get("/reports/owed/readers?limit=1")
    expect first.json_at("items")
      == `[{"reader_id":1,"name":"Nour","copies_owed":2,"unearned":66.67}]`
    expect publisher().get("/reports/owed/readers?after={first.text_at("next")}").json_at("items")
      == `[{"reader_id":3,"name":"Layla","copies_owed":1,"unearned":12.50}]`
  })
}

test "a page leaves out readers who are owed nothing, and adds up each other's subscriptions" {
  with_server(() => {
    add_issues(0, 1)
    ids = ["Lapsed", "Nour", "Void", "None", "Karim", "Ended"].map(name => add_reader(name))
    for at in [0, 1, 5] { _ = subscribe(ids[at], 1, dollars("10"), 0) }
    for at in [1, 1, 2] { _ = subscribe(ids[at], 2, dollars("30"), 0) }
    _ = subscribe(ids[4], 2, dollars("0"), 7)
    _ = publisher().post("/subscriptions/6/void", "")
    expect publisher().get("/reports/owed/readers").int_at("items.size") == 4
    ship(0)

    expect publisher().get("/reports/owed/readers?limit=2").body
      == `{"items":[{"reader_id":2,"name":"Nour","copies_owed":2,"unearned":30.00},`
        + `{"reader_id":5,"name":"Karim","copies_owed":2,"unearned":0.00}]}`
  })
}

fn expect_balanced_books() {
  owed = publisher().get("/reports/owed")
  [received, earned, unearned] = ["received", "earned", "unearned"].map(
    field => json.decode<Usd>(owed.json_at(field))
  ) else panic("there are three fields")
  expect earned + unearned == received
}

test "the books balance while others subscribe, void and ship" {
  with_server(() => {
    add_issues(1, 2)
    nour = add_reader("Nour")
    mistake = subscribe(nour, 3, dollars("100")).int_at("id")
    _ = tasks.map_index(6, i => match i {
      0 => expect subscribe(nour, 7, pounds("1000000", "89500")).status() == 201
      1 => expect publisher().post("/subscriptions/{mistake}/void", "").status() == 204
      2 => ship(1)
      else => for _ in 0..3 { expect_balanced_books() }
    })

    expect publisher().get("/reports/owed").json_at("received") == "11.17"
  })
}

test "the books balance whatever fails while a subscription is entered" {
  set_time_limit(5m)
  with_server(() => {
    add_issues(1, 1)
    ship(1)
    body = scene.subscription_json(add_reader("Nour"), 3, dollars("100"), 1)
    client = publisher().with_header("idempotency-key", "receipt-1")
    _ = simulate(() => client.post("/subscriptions", body))
    expect_balanced_books()
    expect client.post("/subscriptions", body).status() == 201
    owed = publisher().get("/reports/owed")
    expect owed.json_at("received") == "100.00" and owed.json_at("earned") == "33.33"
  })
}
