import keys
import server/scenarios { Reply }
import ./scene { add_issues, dollars, enter, pounds, publisher, with_server }

with scenarios, Keys, keys.KeyChecks = scene.fake_keys()

test "advertisements and costs are valued at their own rates, and listed by issue and kind" {
  with_server(() => {
    add_issues(1, 2)
    expect enter("advertisement", 1, pounds("45000000", "90000")).json_at("usd") == "500.00"
    expect enter("cost", 1, pounds("45000000", "100000")).json_at("usd") == "450.00"
    expect enter("cost", 2, dollars("1200.5")).json_at("usd") == "1200.50"

    staff = scene.add_staff()
    expect staff.get("/entries?issue=1").int_at("items.size") == 2
    expect staff.get("/entries?kind=cost").int_at("items.size") == 2
    expect staff.get("/entries?kind=cost&issue=1").json_at("items.0.usd") == "450.00"
  })
}

test "an entry needs an issue, a kind and an amount that isn't negative" {
  with_server(() => {
    add_issues(1, 1)
    expect enter("cost", 2, dollars("5")).status() == 404
    expect enter("gift", 1, dollars("5")).status() == 400
    expect enter("cost", 1, dollars("-5")).status() == 400
  })
}

test "an entry can be voided, and stays listed" {
  with_server(() => {
    add_issues(1, 1)
    id = enter("cost", 1, pounds("90000", "90000")).int_at("id")
    expect publisher().post("/entries/{id}/void", "").status() == 204
    expect publisher().post("/entries/99/void", "").status() == 404
    expect publisher().get("/entries").json_at("items.0.is_void") == "true"
  })
}

fn enter_on(day: Str) -> Reply {
  entry = json.object().text("kind", "cost").int("issue", 1).text("description", "Paper")
  publisher().post("/entries", entry.raw("paid", dollars("5")).text("paid_on", day).finish())
}

test "an entry keeps the day it was paid, which can't be in the future" {
  with_server(() => {
    add_issues(1, 1)
    for day in ["2026-12-24", "2027-03-01"] { expect enter_on(day).text_at("paid_on") == day }
    for day in ["2027-03-02", "9999-12-31"] { expect enter_on(day).text_at("field") == "paid_on" }
    expect publisher().get("/reports/profit/1").json_at("costs") == "10.00"
  })
}

test "a day that the database can't hold is refused, and isn't a server error" {
  with_server(() => {
    add_issues(1, 1)
    expect enter_on("0000-01-01").status() == 400
  })
}
