// Compares each figure of the server's reports and statements with the model's.
import server/scenarios { Reply }
import ../scene { publisher }
import ./books { Outcome, Owed }
import ./driver { Magazine, issue_count }

// This covers every report but those on single issues, which are `expect_issue`'s.
pub fn expect_reports(magazine: Magazine) {
  model = magazine.model
  profits = publisher().get("/reports/profit")
  for issue in 1..=issue_count {
    expect_figures(profits, "items.{issue - 1}.", model.earnings(issue))
  }

  for at, date in model.shipping_dates { expect profits.text_at("items.{at}.shipped_on") == date }
  for shop in 0..model.shops { expect_statement(magazine, shop) }
  expect_standings(magazine)
  expect_owed(magazine)
  expect_renewals(magazine)
}

// Each field has to be this whole number, or this many cents.
fn expect_figures(reply: Reply, prefix: Str, figures: [(Text, Int)]) {
  for (field, figure) in figures {
    path = "{prefix}{field}"
    expect (copy path, reply.json_at(path).replace(".", "").to_int()) == (copy path, some(figure))
  }
}

pub fn expect_issue(magazine: Magazine, issue: Int) {
  model = magazine.model
  shown = publisher().get("/reports/profit/{issue}")
  expect_figures(shown, "", model.earnings(issue))
  delivered = model.deliveries.filter(delivery => delivery.issue == issue)
  expect shown.int_at("shops.size") == delivered.size
  for at, delivery in delivered.sorted_by(delivery => delivery.shop) {
    (returned, basis) = model.returns(delivery)
    expect shown.text_at("shops.{at}.basis") == basis
    expect_figures(shown, "shops.{at}.", [
      ("shop_id", magazine.shop_ids[delivery.shop]),
      ("copies", delivery.copies),
      ("sold", delivery.copies - returned),
      ("returned", returned),
      ("usd", model.takings(delivery)),
      ("collected", model.settled(delivery).0),
      ("unpaid", model.settled(delivery).1),
    ])
  }
}

fn expect_standings(magazine: Magazine) {
  shown = publisher().get("/reports/shops")
  expect shown.int_at("items.size") == magazine.shop_ids.size
  for shop, id in magazine.shop_ids {
    ledger = magazine.model.ledger(shop)
    expect_figures(shown, "items.{shop}.", [
      ("shop_id", id),
      ("received", magazine.model.received_from_shop(shop)),
      ("collected", ledger.bills.sum(bill => bill.collected)),
      ("credit", ledger.credit_cents),
      ("unpaid", ledger.bills.sum(bill => bill.unpaid())),
    ])
    oldest = ledger.bills.first_where(bill => bill.due > 0).map(bill => "{bill.issue}")
    expect shown.json_at("items.{shop}.oldest_due_issue") == (oldest else "null")
  }
}

fn expect_statement(magazine: Magazine, shop: Int) {
  model = magazine.model
  shown = publisher().get("/shops/{magazine.shop_ids[shop]}/statement")
  (ledger, expected) = (model.ledger(shop), model.expected(shop))
  for currency, credit in ledger.credit {
    expect_figures(shown, "", [
      ("due.{currency}", ledger.due(currency)),
      ("credit.{currency}", credit),
      ("likely_due.{currency}", model.likely_due(shop, currency)),
    ])
  }

  expect shown.int_at("bills.size") == ledger.bills.size
  for at, bill in ledger.bills {
    expect shown.text_at("bills.{at}.currency") == bill.price.currency()
    expect_figures(shown, "bills.{at}.", [
      ("issue", bill.issue),
      ("billed", bill.billed),
      ("due", bill.due),
    ])
  }

  expect shown.int_at("expected.size") == expected.size
  for at, line in expected {
    expect shown.text_at("expected.{at}.currency") == line.delivery.price.currency()
    expect_figures(shown, "expected.{at}.", [
      ("issue", line.delivery.issue),
      ("copies", line.delivery.copies),
      ("sold", line.sold),
      ("amount", line.amount()),
    ])
  }

  // Each delivery of a shipped issue is there exactly once.
  on_sale = model.deliveries.filter(other => other.shop == shop and other.issue <= model.shipped())
  expect scene.issues_on(shown) == on_sale.map(delivery => delivery.issue).sorted()
}

pub fn expect_owed(magazine: Magazine) {
  model = magazine.model
  (received, earned) = (model.received_from_readers(), model.earned_from_readers())
  copies = model.owed()
  totals = publisher().get("/reports/owed")
  expect_figures(totals, "", [
    ("received", received),
    ("earned", earned),
    ("unearned", received - earned),
  ])
  expect_owed_line(totals, "", copies)

  issues = Set.of(copies.map(owed => owed.issue)).keys().sorted()
  expect totals.int_at("issues.size") == issues.size
  for at, issue in issues {
    expect totals.int_at("issues.{at}.issue") == issue
    expect_owed_line(totals, "issues.{at}.", copies.filter(owed => owed.issue == issue))
  }

  by_reader = publisher().get("/reports/owed/readers")
  readers = Set.of(copies.map(owed => owed.reader)).keys().sorted()
  expect by_reader.int_at("items.size") == readers.size
  for at, reader in readers {
    expect by_reader.int_at("items.{at}.reader_id") == magazine.reader_ids[reader]
    expect_owed_line(by_reader, "items.{at}.", copies.filter(owed => owed.reader == reader))
  }
}

fn expect_owed_line(reply: Reply, prefix: Str, copies: [Owed]) {
  unearned = copies.sum(owed => owed.cents)
  expect_figures(reply, prefix, [("copies_owed", copies.size), ("unearned", unearned)])
}

pub fn expect_renewals(magazine: Magazine) {
  shown = publisher().get("/reports/renewals")
  var overall = List<Outcome>(), lines = 0
  for issue in 1..=magazine.model.shipped() {
    outcomes = magazine.model.outcomes(issue)
    if outcomes.is_empty() { continue }
    expect shown.int_at("issues.{lines}.last_issue") == issue
    expect_outcomes(shown, "issues.{lines}.", outcomes)
    overall.extend(outcomes)
    lines += 1
  }

  expect shown.int_at("issues.size") == lines
  expect_outcomes(shown, "", overall)
}

fn expect_outcomes(reply: Reply, prefix: Str, outcomes: [Outcome]) {
  expect_figures(reply, prefix, [
    ("due", outcomes.size),
    ("renewed", outcomes.count(outcome => outcome == :renewed)),
    ("came_back", outcomes.count(outcome => outcome == :came_back)),
  ])
  match books.renewal_rate(outcomes) {
    some(rate) => expect_figures(reply, prefix, [("renewed_percent", rate)])
    none => expect reply.json_at("{prefix}renewed_percent") == "null"
  }
}
