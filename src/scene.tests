// Helpers for tests that run the real server beside an empty database, on a simulated network. The
// clock starts on 2027-03-01, just after 09:00 UTC.
import json
import keys { FakeKeys }
import sql
import server/db { Schema }
import server/scenarios { Reply, TestClient, as_user }
import server/test_db
import ./database
import ./main

const admin_token: Str = "the admin's token for tests"

// The test database accepts any client, so its password is empty.
pub fn fake_keys() -> FakeKeys {
  FakeKeys.with_keys([("DATABASE_URL", "".bytes), ("ADMIN_TOKEN", admin_token.bytes)])
}

pub fn with_server(scene: fn()) { test_db.run(main.main, database.Migrations.steps, scene) }

// Earlier versions of the program, and how many of the migrations each had. Those are only ever
// added at the end, so these numbers don't change.
pub table OldVersion    | migrations: Size {
  stored_an_admin_token | 17  // before erase_admin_token
  had_no_payments       | 18  // before create_payment
  took_low_rates        | 20  // before subscription_rate
}

// Starts today's server on the books of an earlier version, which hold what `inserts` add.
pub fn with_old_books(version: OldVersion, inserts: [Sql], scene: fn()) {
  test_db.run(main.main, database.Migrations.steps[..version.migrations], inserts: inserts, scene)
}

// The issues from 1 to `shipped` have shipped, and one more has been added. The scene is given two
// shops, A and B.
pub fn with_shops(shipped: Int, scene: fn(Person, Person)) {
  with_server(() => {
    add_issues(1, shipped + 1)
    for number in 1..=shipped { ship(number) }
    scene(add_account("A", "shop"), add_account("B", "shop"))
  })
}

pub fn with_token(name: Str, token: Str) -> TestClient {
  as_user(name).with_header("authorization", "Bearer {token}")
}

pub fn publisher() -> TestClient { with_token("admin", admin_token) }

pub data Person { id: Int, client: TestClient }

pub fn add_account(name: Str, role: Str) -> Person {
  body = json.object().text("name", name).text("role", role).finish()
  id = publisher().post("/accounts", body).int_at("id")
  Person { id, client: with_new_token(name, id) }
}

pub fn with_new_token(name: Str, account_id: Int) -> TestClient {
  with_token(name, publisher().post("/accounts/{account_id}/token", "").text_at("token"))
}

pub fn add_staff() -> TestClient { add_account("Rima", "staff").client }

// Adds the issues from `first` to `last`, and ships none of them.
pub fn add_issues(first: Int, last: Int) {
  for number in first..=last {
    body = json.object().int("number", number).text("title", "No. {number}").finish()
    expect publisher().post("/issues", body).status() == 201
  }
}

pub fn ship(number: Int) {
  expect publisher().post("/issues/{number}/shipment", `{}`).status() == 200
}

pub fn add_reader(name: Str) -> Int {
  publisher().post("/readers", json.object().text("name", name).finish()).int_at("id")
}

// These two return money as JSON.
pub fn dollars(amount: Str) -> Text { `{"amount":` + amount + `,"currency":"USD"}` }

pub fn pounds(amount: Str, rate: Str) -> Text {
  `{"amount":` + amount + `,"currency":"LBP","rate":` + rate + `}`
}

pub fn subscription_json(reader_id: Int, issues: Int, paid: Str, first_issue: Int? = none) -> Text {
  json.object()
    .int("reader_id", reader_id)
    .int("issues", issues)
    .raw("paid", paid)
    .put("first_issue", first_issue)
    .finish()
}

pub fn subscribe(reader_id: Int, issues: Int, paid: Str, first_issue: Int? = none) -> Reply {
  publisher().post("/subscriptions", subscription_json(reader_id, issues, paid, first_issue))
}

// Adds a reader with a subscription for each first and last issue, and returns the reader's id.
pub fn add_subscriber(runs: [(Int, Int)]) -> Int {
  reader = add_reader("A reader")
  for (first, last) in runs {
    added = subscribe(reader, last - first + 1, dollars("20"), first)
    expect added.status() == 201
    expect (added.int_at("first_issue"), added.int_at("last_issue")) == (first, last)
  }

  reader
}

pub fn expect_first_issue_needed(reply: Reply, lacked: Int) {
  expect reply.status() == 409 and reply.text_at("code") == "first_issue_needed"
  expect reply.text_at("error").contains("issue {lacked} ")
}

pub fn expect_bad_field(reply: Reply, field: Str) {
  expect reply.status() == 400 and reply.text_at("field") == field
}

pub fn enter(kind: Str, issue: Int, paid: Str) -> Reply {
  entry = json.object().text("kind", kind).int("issue", issue).text("description", "An entry")
  publisher().post("/entries", entry.raw("paid", paid).finish())
}

pub fn deliver(shop_id: Int, issue: Int, copies: Int, price: Str) -> Reply {
  delivery = json.object().int("shop_id", shop_id).int("issue", issue).int("copies", copies)
  publisher().post("/deliveries", delivery.raw("price", price).finish())
}

pub fn terms_json(copies: Int, price: Str) -> Text {
  json.object().int("copies", copies).raw("price", price).finish()
}

pub fn change_delivery(id: Int, copies: Int, price: Str) -> Reply {
  publisher().put("/deliveries/{id}", terms_json(copies, price))
}

pub fn report(by: TestClient, delivery_id: Int, sold: Int, returned: Int) -> Reply {
  body = json.object().int("sold", sold).int("returned", returned).finish()
  by.put("/deliveries/{delivery_id}/report", body)
}

pub fn payment_json(shop_id: Int, paid: Str, toward: Str? = none, paid_on: Str? = none) -> Text {
  var payment = json.object().int("shop_id", shop_id).raw("paid", paid)
  if toward is some(currency) { payment = payment.text("toward", currency) }
  if paid_on is some(day) { payment = payment.text("paid_on", day) }
  payment.finish()
}

pub fn pay(shop_id: Int, paid: Str, toward: Str? = none, paid_on: Str? = none) -> Reply {
  publisher().post("/payments", payment_json(shop_id, paid, toward, paid_on))
}

// Returns the JSON at each of these paths.
pub fn fields_of(reply: Reply, paths: [Str], prefix: Str = "") -> List<Text> {
  paths.map(path => reply.json_at("{prefix}{path}"))
}

pub fn profit_fields(issue: Int, paths: [Str]) -> List<Text> {
  fields_of(publisher().get("/reports/profit/{issue}"), paths)
}

// The issue of each of a statement's bills and expected lines, in order.
pub fn issues_on(statement: Reply) -> List<Int> {
  var issues = List<Int>()
  for list in ["bills", "expected"] {
    for at in 0..statement.int_at("{list}.size") {
      issues.push(statement.int_at("{list}.{at}.issue"))
    }
  }

  issues.sorted()
}
