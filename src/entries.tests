import keys
import server/scenarios { Reply }
import server/test_db
import ./scene { add_issues, dollars, enter, pounds, publisher, with_server }

with scenarios, Keys, keys.KeyChecks = scene.fake_keys()

test "advertisements and costs are valued at their own rates, and listed by issue and kind" {
  with_server(() => {
    add_issues(1, 2)
    expect enter("advertisement", 1, pounds("45000000", "90000")).json_at("usd") == "500.00"
    expect enter("cost", 1, pounds("45000000", "100000")).json_at("usd") == "450.00"
    expect enter("cost", 2, dollars("1200.5")).json_at("usd") == "1200.50"

    staff = scene.add_staff()
    expect staff.get("/entries?issue=1").int_at("items.size") == 2
    expect staff.get("/entries?kind=cost").int_at("items.size") == 2
    expect staff.get("/entries?kind=cost&issue=1").json_at("items.0.usd") == "450.00"
  })
}

test "an entry needs an issue, a kind and an amount that isn't negative" {
  with_server(() => {
    add_issues(1, 1)
    expect enter("cost", 2, dollars("5")).status() == 404
    expect enter("gift", 1, dollars("5")).status() == 400
    expect enter("cost", 1, dollars("-5")).status() == 400
  })
}

test "an entry can be voided, but its rate can't be changed" {
  with_server(() => {
    add_issues(1, 1)
    id = enter("cost", 1, pounds("90000", "90000")).int_at("id")
    with db.Pool = db.new_pool(), db.Db = test_db.of_scene() {
      expect db.execute("update entry set rate = rate * 2, usd = usd / 2") fails _
    }

    expect publisher().post("/entries/{id}/void", "").status() == 204
    expect publisher().post("/entries/99/void", "").status() == 404
    expect publisher().get("/entries").json_at("items.0.is_void") == "true"
  })
}

test "a day that the database can't hold is refused, and isn't a server error" {
  with_server(() => {
    add_issues(1, 1)
    entry = json.object().text("kind", "cost").int("issue", 1).text("description", "Paper")
    body = entry.raw("paid", dollars("5")).text("paid_on", "0000-01-01").finish()
    expect publisher().post("/entries", body).status() == 400
  })
}

fn enter_on(day: Str) -> Reply {
  entry = json.object().text("kind", "cost").int("issue", 1).text("description", "Paper")
  publisher().post("/entries", entry.raw("paid", dollars("5")).text("paid_on", day).finish())
}

test "an entry keeps the day it was paid, which can't be in the future" {
  with_server(() => {
    add_issues(1, 1)
    for day in ["2026-12-24", "2027-03-01"] { expect enter_on(day).text_at("paid_on") == day }
    for day in ["2027-03-02", "9999-12-31"] { expect enter_on(day).text_at("field") == "paid_on" }
    expect publisher().get("/reports/profit/1").json_at("costs") == "10.00"
  })
}

test "an advertisement whose rate was typed as 89.500 is refused" {
  with_server(() => {
    add_issues(1, 1)
    refusal = enter("advertisement", 1, pounds("8950000", "89.500"))
    expect refusal.status() == 400 and refusal.text_at("field") == "paid.rate"
    expect publisher().get("/entries").int_at("items.size") == 0
    for (rate, usd) in [("1000", "8950.00"), ("89500", "100.00")] {
      entered = enter("advertisement", 1, pounds("8950000", rate))
      expect entered.status() == 201 and entered.json_at("usd") == usd
    }
  })
}
