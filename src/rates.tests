// No request can give a rate below 1,000, but the books may have one from before that was refused.
import keys
import sql
import server/scenarios { Reply }
import ./scene { dollars, pounds, publisher, with_server }
import ./writes { stored_rows }

with scenarios, Keys, keys.KeyChecks = scene.fake_keys()

test "an advertisement whose rate was typed as 89.500 is refused" {
  with_server(() => {
    scene.add_issues(1, 1)
    scene.expect_bad_field(
      scene.enter("advertisement", 1, pounds("8950000", "89.500")),
      "paid.rate",
    )
    expect publisher().get("/entries").int_at("items.size") == 0
    for (rate, usd) in [("1000", "8950.00"), ("89500", "100.00")] {
      entered = scene.enter("advertisement", 1, pounds("8950000", rate))
      expect entered.status() == 201 and entered.json_at("usd") == usd
    }
  })
}

// Sends this money to each route that takes any. Returns each reply, and the field that held it.
fn send_everywhere(money: Str) -> List<(Reply, Text)> {
  [
    (scene.enter("advertisement", 1, money), "paid"),
    (scene.enter("cost", 1, money), "paid"),
    (scene.subscribe(1, 3, money), "paid"),
    (scene.pay(2, money), "paid"),
    (scene.deliver(2, 2, 10, money), "price"),
    (scene.change_delivery(1, 10, money), "price"),
  ]
}

test "every route refuses a rate below 1,000, names it and saves nothing, but takes 1,000" {
  with_server(() => {
    scene.add_issues(1, 2)
    _ = scene.add_reader("Nour")
    _ = scene.deliver(scene.add_account("Antoine", "shop").id, 1, 10, dollars("5"))
    before = stored_rows()
    for rate in ["999.99", "89.500", "1", "0.5", "0", "-89500"] {
      for (reply, field) in send_everywhere(pounds("450000", rate)) {
        scene.expect_bad_field(reply, "{field}.rate")
      }
    }

    expect stored_rows() == before
    for (reply, field) in send_everywhere(pounds("450000", "1000")) {
      expect reply.json_at("{field}.rate") == "1000.00"
    }
  })
}

// Issue 1 has shipped. It has an advertisement, a subscription, and 10 copies that shop 2 hasn't
// reported on. Shop 3 has made a payment. All of them are at 89.5.
fn with_mistyped_books(test_scene: fn()) {
  inserts: List<Sql> = [
    "insert into account (name, role) values ('A', 'shop'), ('B', 'shop')",
    "insert into issue values (1, 'No. 1', '2027-02-01')",
    "insert into reader (name, address) values ('Nour', '')",
    """
      insert into entry (kind, issue, description, amount, currency, rate, paid_on, usd)
      values ('advertisement', 1, 'Bank', 8950000, 'LBP', 89.5, '2027-02-01', 100000)
      """,
    """
      insert into delivery (shop_id, issue, copies, amount, currency, rate)
      values (2, 1, 10, 450000, 'LBP', 89.5)
      """,
    """
      with paid as (
        insert into subscription
          (reader_id, first_issue, last_issue, amount, currency, rate, paid_on, usd)
        values (1, 1, 2, 895000, 'LBP', 89.5, '2027-02-01', 10000) returning id)
      insert into share select id, issue, 5000 from paid, generate_series(1, 2) issue
      """,
    """
      insert into payment (shop_id, amount, currency, rate, paid_on, toward, usd)
      values (3, 89500, 'LBP', 89.5, '2027-02-01', 'LBP', 1000)
      """,
  ]
  scene.with_old_books(:took_low_rates, inserts, test_scene)
}

fn shown(path: Str, field: Str) -> Text { publisher().get(path).json_at(field) }

test "what's in the books at a lower rate keeps its value in every list, statement and report" {
  with_mistyped_books(() => {
    for (path, field, figure) in [
      ("/entries", "items.0.paid.rate", "89.50"),
      ("/entries", "items.0.usd", "100000.00"),
      ("/subscriptions", "items.0.usd", "10000.00"),
      ("/subscriptions/1", "earned", "5000.00"),
      ("/deliveries", "items.0.price.rate", "89.50"),
      ("/payments", "items.0.usd", "1000.00"),
      ("/shops/2/statement", "likely_due.LBP", "2250000.00"),
      ("/shops/3/statement", "credit.LBP", "89500.00"),
      ("/reports/profit", "items.0.advertising", "100000.00"),
      ("/reports/profit/1", "estimated", "25139.66"),
      ("/reports/shops", "items.1.credit", "1000.00"),
      ("/reports/owed", "received", "10000.00"),
      ("/reports/owed/readers", "items.0.unearned", "5000.00"),
    ] {
      expect (path, shown(path, field)) == (path, figure)
    }
  })
}

test "what's in the books at a lower rate can be reported on, repriced and voided" {
  with_mistyped_books(() => {
    expect scene.report(scene.with_new_token("A", 2), 1, 10, 0).status() == 200
    expect shown("/reports/profit/1", "unpaid") == "50279.33"
    expect scene.change_delivery(1, 10, pounds("450000", "89.5")).status() == 400
    expect scene.change_delivery(1, 10, pounds("450000", "90000")).status() == 200
    expect shown("/reports/profit/1", "unpaid") == "50.00"

    for list in ["entries", "subscriptions", "payments"] {
      expect publisher().post("/{list}/1/void", "").status() == 204
    }

    expect shown("/reports/profit/1", "advertising") == "0.00"
    expect shown("/reports/profit/1", "revenue") == "50.00"
    expect shown("/reports/shops", "items.1.received") == "0.00"
  })
}
