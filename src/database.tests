// Sends the database writes that no route makes today, to see that a later one couldn't either.
import keys
import sql
import server/scenarios
import server/test_db
import ./money
import ./scene { dollars, pounds, publisher, with_server }

with scenarios, Keys, keys.KeyChecks = scene.fake_keys()

// Issue 1 has shipped, and 2 and 3 haven't. Subscription 1 is $100 for all three, and 2 is free.
// There's one cost, and a shop has 40 copies each of issues 1 and 2, and has reported on the first.
fn with_books(test_scene: fn()) {
  with_server(() => {
    scene.add_issues(1, 3)
    reader = scene.add_reader("Nour")
    _ = scene.subscribe(reader, 3, pounds("8950000", "89500"), 1)
    _ = scene.subscribe(reader, 3, dollars("0"), 1)
    _ = scene.enter("cost", 1, pounds("8950000", "89500"))
    scene.ship(1)
    shop = scene.add_account("Antoine", "shop")
    for issue in 1..=2 { _ = scene.deliver(shop.id, issue, 40, dollars("5")) }
    _ = scene.report(shop.client, 1, 30, 10)
    test_scene()
  })
}

// Returns why the database refused the statement, or "saved".
fn outcome(statement: sql.Statement) -> Text {
  with db.Pool = db.new_pool(), db.Db = test_db.of_scene() {
    _ = db.execute(statement) catch e { return "{e.detail()}" }
  }

  "saved"
}

// None of these changes what the shares add up to.
test "a subscription has one share for each of its issues, and no other" {
  with_books(() => {
    outcomes = [
      outcome("update share set issue = 4 where subscription_id = 1 and issue = 3"),
      outcome("update share set issue = 0 where subscription_id = 1 and issue = 1"),
      outcome("insert into share (subscription_id, issue, usd) values (1, 4, 0)"),
      outcome("delete from share where subscription_id = 2 and issue = 2"),
      outcome("delete from share where subscription_id = 2"),
      outcome(
        "update share set subscription_id = 1, issue = 4 where subscription_id = 2 and issue = 3"
      ),
      outcome("update subscription set last_issue = 4 where id = 1"),
      outcome("update subscription set first_issue = 2 where id = 1"),
      outcome("update subscription set first_issue = 2, last_issue = 4 where id = 1"),
      outcome("update subscription set is_void = true where id = 2"),
      outcome("""
        insert into subscription (reader_id, first_issue, last_issue, amount, currency, paid_on, usd)
        values (1, 1, 3, 0, 'USD', '2027-03-01', 0)
        """),
    ]
    for refusal in outcomes { expect refusal.contains("one_share_for_each_issue") }

    twice = outcome("insert into share (subscription_id, issue, usd) values (1, 3, 0)")
    expect twice.contains("share_pkey")
    expect outcome("update share set issue = issue") == "saved"
  })
}

test "no cent of a subscription is lost or made up" {
  with_books(() => {
    before = publisher().get("/subscriptions/1").body
    outcomes = [
      outcome("update share set usd = usd - 0.01 where subscription_id = 1 and issue = 1"),
      outcome("update share set usd = 0.01 where subscription_id = 2 and issue = 1"),
      outcome("delete from share where subscription_id = 1 and issue = 3"),
    ]
    for refusal in outcomes { expect refusal.contains("shares_add_up") }
    expect publisher().get("/subscriptions/1").body == before
  })
}

// Each update leaves a value that agrees with its amount and rate, so only the change is wrong.
test "a payment's value agrees with its amount and rate, and none of them changes" {
  with_books(() => {
    expect outcome("update subscription set amount = amount + 1 where id = 1")
      .contains("receipt_is_final")
    expect outcome("update subscription set rate = rate + 1 where id = 1")
      .contains("receipt_is_final")
    expect outcome("update subscription set amount = amount * 2, rate = rate * 2 where id = 1")
      .contains("receipt_is_final")
    expect outcome("update subscription set rate = rate where id = 1") == "saved"
    expect outcome("update entry set rate = rate * 2, usd = usd / 2").contains("entry_is_final")
    expect outcome("update entry set amount = amount + 1").contains("entry_is_final")
    expect outcome("update entry set rate = rate + 1").contains("entry_is_final")
    expect outcome("""
      insert into subscription
        (reader_id, first_issue, last_issue, amount, currency, rate, paid_on, usd, is_void)
      values (1, 1, 1, 8950000, 'LBP', 89500, '2027-03-01', 100.01, true)
      """)
      .contains("subscription_check")
    expect outcome("""
      insert into entry (kind, issue, description, amount, currency, paid_on, usd)
      values ('cost', 1, 'Paper', 100, 'USD', '2027-03-01', 99.99)
      """)
      .contains("entry_check")
  })
}

test "returns are for an issue that has shipped, and within the copies that were sent" {
  with_books(() => {
    expect outcome("update delivery set returned = 5 where issue = 2").contains("has shipped")
    scene.ship(2)
    for returned in [-1, 41] {
      refusal = outcome("update delivery set returned = {returned} where issue = 2")
      expect refusal.contains("delivery_check")
    }

    expect outcome("update delivery set returned = 40 where issue = 2") == "saved"
  })
}

test "a report can't be changed or removed until it's withdrawn" {
  with_books(() => {
    expect outcome("update delivery set returned = 11 where issue = 1").contains("report_is_final")
    expect outcome("update delivery set copies = 39 where issue = 1").contains("report_is_final")
    expect outcome("delete from delivery where issue = 1").contains("report_is_kept")
    expect outcome("update delivery set amount = 6 where issue = 1") == "saved"
    expect outcome("update delivery set returned = null where issue = 1") == "saved"
    expect outcome("delete from delivery where issue = 1") == "saved"
  })
}

test "a shop's payment never changes, but for being voided" {
  with_books(() => {
    _ = scene.pay(2, pounds("8950000", "89500"))
    outcomes = [
      outcome("update payment set amount = amount + 1"),
      outcome("update payment set rate = rate + 1"),
      outcome("update payment set shop_id = 1"),
      outcome("update payment set paid_on = paid_on - 1"),
      outcome("update payment set toward = 'USD'"),
    ]
    for refusal in outcomes { expect refusal.contains("payment_is_final") }
    expect outcome("update payment set is_void = true") == "saved"
    expect outcome("update payment set is_void = false").contains("payment_is_final")
  })
}

test "a shop's payment has its exact value, and isn't dollars toward pounds" {
  with_books(() => {
    // This is worth half a cent.
    outcomes = [0, 1, 2].map(cents => outcome("""
      insert into payment (shop_id, amount, currency, rate, paid_on, toward, usd)
      values (2, 500, 'LBP', 100000, '2027-03-01', 'LBP', {cents} / 100.0)
      """))
    expect outcomes[1] == "saved"
    expect outcomes[0].contains("payment_check") and outcomes[2].contains("payment_check")
    expect outcome("""
      insert into payment (shop_id, amount, currency, paid_on, toward, usd)
      values (2, 10, 'USD', '2027-03-01', 'LBP', 10)
      """)
      .contains("payment_check")
  })
}

// Each of these is otherwise in order, since no pounds are worth no dollars at any rate.
fn outcomes_at(rate: money.Rate) -> List<Text> {
  [
    outcome("""
      insert into subscription
        (reader_id, first_issue, last_issue, amount, currency, rate, paid_on, usd, is_void)
      values (1, 1, 1, 0, 'LBP', {rate}, '2027-03-01', 0, true)
      """),
    outcome("""
      insert into entry (kind, issue, description, amount, currency, rate, paid_on, usd)
      values ('cost', 1, 'Paper', 0, 'LBP', {rate}, '2027-03-01', 0)
      """),
    outcome("""
      insert into payment (shop_id, amount, currency, rate, paid_on, toward, usd)
      values (2, 0, 'LBP', {rate}, '2027-03-01', 'LBP', 0)
      """),
    outcome("""
      insert into delivery (shop_id, issue, copies, amount, currency, rate)
      values (2, 3, 1, 0, 'LBP', {rate})
      """),
    outcome("update delivery set currency = 'LBP', rate = {rate} where issue = 2"),
  ]
}

test "no table takes a new rate below 1,000" {
  with_books(() => {
    for refusal in outcomes_at(999.99) { expect refusal.contains("_rate") }
    expect outcomes_at(1000).all(result => result == "saved")
    expect outcome("update delivery set rate = 999.99 where issue = 2").contains("_rate")
  })
}
