import keys
import tasks
import server/scenarios
import server/test_db
import ./scene { add_issues, add_reader, dollars, pounds, publisher, ship, with_server }

with scenarios, Keys, keys.KeyChecks = scene.fake_keys()

// What's earned, what's unearned and the copies that are owed.
fn standing(id: Int) -> List<Text> {
  shown = publisher().get("/subscriptions/{id}")
  scene.fields_of(shown, ["earned", "unearned", "copies_owed"])
}

test "a subscription is earned issue by issue, at the rate on receipt" {
  with_server(() => {
    add_issues(47, 49)
    added = scene.subscribe(add_reader("Nour"), 3, pounds("8950000", "89500"))
    id = added.int_at("id")
    expect added.json_at("usd") == "100.00" and added.int_at("last_issue") == 49
    expect added.json_at("paid") == pounds("8950000.00", "89500.00")
    expect standing(id) == ["0.00", "100.00", "3"]

    ship(47)
    later = scene.subscribe(add_reader("Karim"), 3, pounds("8950000", "179000"))
    expect later.json_at("usd") == "50.00"
    expect standing(id) == ["33.33", "66.67", "2"]
    ship(48)
    ship(49)
    expect standing(id) == ["100.00", "0.00", "0"]
  })
}

test "a subscription starts at the next issue to ship, or after the reader's last" {
  with_server(() => {
    add_issues(1, 4)
    (nour, karim) = (add_reader("Nour"), add_reader("Karim"))
    expect scene.subscribe(nour, 1, dollars("10")).int_at("first_issue") == 1
    ship(1)
    ship(2)
    expect scene.subscribe(karim, 6, dollars("60")).int_at("first_issue") == 3
    expect scene.subscribe(karim, 6, dollars("60")).int_at("first_issue") == 9
    expect scene.subscribe(nour, 1, dollars("10")).int_at("first_issue") == 3
    expect publisher().get("/subscriptions?reader_id={karim}").int_at("items.size") == 2
  })
}

test "a subscription may start with an issue that has shipped, but not before the books do" {
  with_server(() => {
    nour = add_reader("Nour")
    expect scene.subscribe(nour, 2, dollars("20")).text_at("code") == "no_issues"
    add_issues(47, 47)
    ship(47)
    expect scene.subscribe(nour, 2, dollars("20"), 46).text_at("code") == "before_books"
    id = scene.subscribe(nour, 2, dollars("20"), 47).int_at("id")
    expect standing(id) == ["10.00", "10.00", "1"]
  })
}

test "a subscription that makes no sense is refused" {
  with_server(() => {
    add_issues(1, 1)
    nour = add_reader("Nour")
    expect scene.subscribe(99, 2, dollars("20")).status() == 404
    expect scene.subscribe(nour, 0, dollars("20")).status() == 400
    expect scene.subscribe(nour, 2, dollars("10000000.01")).status() == 400
    expect scene.subscribe(nour, 2, `{"amount":5,"currency":"LBP"}`).status() == 400
    tomorrow =
      `{"reader_id":1,"issues":2,"paid":{"amount":5,"currency":"USD"},"paid_on":"2027-03-02"}`
    expect publisher().post("/subscriptions", tomorrow).text_at("field") == "paid_on"
    expect publisher().get("/subscriptions").int_at("items.size") == 0
  })
}

test "renewals that are entered at once follow one another" {
  with_server(() => {
    add_issues(1, 1)
    nour = add_reader("Nour")
    starts = tasks.map_index(3, _ => scene.subscribe(nour, 4, dollars("40")).int_at("first_issue"))
    expect starts.sorted() == [1, 5, 9]
  })
}

test "a retry doesn't count a payment twice, even if a reply is lost" {
  set_time_limit(5m)
  with_server(() => {
    add_issues(1, 1)
    body = scene.subscription_json(add_reader("Nour"), 3, dollars("100"))
    client = publisher().with_header("idempotency-key", "receipt-1")
    _ = simulate(only: [:lost_reply], () => client.post("/subscriptions", body))
    expect client.post("/subscriptions", body).status() == 201
    expect publisher().get("/subscriptions").int_at("items.size") == 1
  })
}

test "the database refuses to lose a cent, or to change a recorded rate" {
  with_server(() => {
    add_issues(1, 1)
    id = scene.subscribe(add_reader("Nour"), 3, pounds("8950000", "89500")).int_at("id")
    with db.Pool = db.new_pool(), db.Db = test_db.of_scene() {
      expect db.execute("update share set usd = usd - 0.01 where issue = 1") fails _
      expect db.execute("delete from share where issue = 3") fails _
      expect db.execute("update subscription set amount = amount * 2, rate = rate * 2") fails _
      expect db.execute("update subscription set rate = rate") == 1
    }

    expect standing(id) == ["0.00", "100.00", "3"]
  })
}

test "a void subscription is still shown, but earns nothing and promises nothing" {
  with_server(() => {
    add_issues(1, 1)
    nour = add_reader("Nour")
    id = scene.subscribe(nour, 3, dollars("900")).int_at("id")
    ship(1)
    expect publisher().post("/subscriptions/{id}/void", "").status() == 204
    expect publisher().post("/subscriptions/99/void", "").status() == 404
    expect publisher().get("/subscriptions/{id}").json_at("is_void") == "true"
    expect standing(id) == ["0.00", "0.00", "0"]
    expect scene.subscribe(nour, 3, dollars("90")).int_at("first_issue") == 2
  })
}

test "a renewal follows the subscription that ends last, and not the one that was entered last" {
  with_server(() => {
    add_issues(1, 1)
    nour = add_reader("Nour")
    _ = scene.subscribe(nour, 6, dollars("60"))
    _ = scene.subscribe(nour, 2, dollars("20"), 2)
    expect scene.subscribe(nour, 6, dollars("60")).int_at("first_issue") == 7
  })
}

test "a subscription keeps the day it was paid, and shows its shares in order" {
  with_server(() => {
    add_issues(1, 1)
    body = json.object().int("reader_id", add_reader("Nour")).int("issues", 2)
    paid = body.raw("paid", dollars("25.01")).text("paid_on", "2026-12-24").finish()
    id = publisher().post("/subscriptions", paid).int_at("id")
    ship(1)
    shown = publisher().get("/subscriptions/{id}")
    expect shown.text_at("paid_on") == "2026-12-24"
    expect shown.json_at("shares.0") == `{"issue":1,"copies":1,"usd":12.50,"is_shipped":true}`
    expect shown.json_at("shares.1") == `{"issue":2,"copies":1,"usd":12.51,"is_shipped":false}`
  })
}
