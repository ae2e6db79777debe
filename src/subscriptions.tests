import keys
import server/scenarios
import ./scene { add_issues, add_reader, dollars, pounds, publisher, ship, with_server }

with scenarios, Keys, keys.KeyChecks = scene.fake_keys()

// What's earned, what's unearned and the copies that are owed.
fn standing(id: Int) -> List<Text> {
  shown = publisher().get("/subscriptions/{id}")
  scene.fields_of(shown, ["earned", "unearned", "copies_owed"])
}

test "a subscription is earned issue by issue, at the rate on receipt" {
  with_server(() => {
    add_issues(47, 49)
    added = scene.subscribe(add_reader("Nour"), 3, pounds("8950000", "89500"))
    id = added.int_at("id")
    expect added.json_at("usd") == "100.00" and added.int_at("last_issue") == 49
    expect added.json_at("paid") == pounds("8950000.00", "89500.00")
    expect standing(id) == ["0.00", "100.00", "3"]

    ship(47)
    later = scene.subscribe(add_reader("Karim"), 3, pounds("8950000", "179000"))
    expect later.json_at("usd") == "50.00"
    expect standing(id) == ["33.33", "66.67", "2"]
    ship(48)
    ship(49)
    expect standing(id) == ["100.00", "0.00", "0"]
  })
}

test "a subscription may start with an issue that has shipped, but not before the books do" {
  with_server(() => {
    nour = add_reader("Nour")
    expect scene.subscribe(nour, 2, dollars("20")).text_at("code") == "no_issues"
    add_issues(47, 47)
    ship(47)
    expect scene.subscribe(nour, 2, dollars("20"), 46).text_at("code") == "before_books"
    id = scene.subscribe(nour, 2, dollars("20"), 47).int_at("id")
    expect standing(id) == ["10.00", "10.00", "1"]
  })
}

test "a subscription that makes no sense is refused" {
  with_server(() => {
    add_issues(1, 1)
    nour = add_reader("Nour")
    expect scene.subscribe(99, 2, dollars("20")).status() == 404
    expect scene.subscribe(nour, 0, dollars("20")).status() == 400
    expect scene.subscribe(nour, 2, dollars("10000000.01")).status() == 400
    expect scene.subscribe(nour, 2, `{"amount":5,"currency":"LBP"}`).status() == 400
    tomorrow =
      `{"reader_id":1,"issues":2,"paid":{"amount":5,"currency":"USD"},"paid_on":"2027-03-02"}`
    expect publisher().post("/subscriptions", tomorrow).text_at("field") == "paid_on"
    expect publisher().get("/subscriptions").int_at("items.size") == 0
  })
}

test "a void subscription is still shown, but earns nothing and promises nothing" {
  with_server(() => {
    add_issues(1, 1)
    nour = add_reader("Nour")
    id = scene.subscribe(nour, 3, dollars("900")).int_at("id")
    ship(1)
    expect publisher().post("/subscriptions/{id}/void", "").status() == 204
    expect publisher().post("/subscriptions/99/void", "").status() == 404
    expect publisher().get("/subscriptions/{id}").json_at("is_void") == "true"
    expect standing(id) == ["0.00", "0.00", "0"]
    expect scene.subscribe(nour, 3, dollars("90")).int_at("first_issue") == 2
  })
}

test "a subscription keeps the day it was paid, and shows its shares in order" {
  with_server(() => {
    add_issues(1, 1)
    body = json.object().int("reader_id", add_reader("Nour")).int("issues", 2)
    paid = body.raw("paid", dollars("25.01")).text("paid_on", "2026-12-24").finish()
    id = publisher().post("/subscriptions", paid).int_at("id")
    ship(1)
    shown = publisher().get("/subscriptions/{id}")
    expect shown.text_at("paid_on") == "2026-12-24"
    expect shown.json_at("shares.0") == `{"issue":1,"copies":1,"usd":12.50,"is_shipped":true}`
    expect shown.json_at("shares.1") == `{"issue":2,"copies":1,"usd":12.51,"is_shipped":false}`
  })
}
