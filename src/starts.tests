// Where a subscription starts if staff don't choose. It never leaps over an issue that the reader
// lacks.
import json
import keys
import tasks
import server/scenarios { Reply }
import ./scene {
  add_issues, add_reader, dollars, fields_of, publisher, ship, subscribe, with_server,
}
import ./writes { Write, stored_rows }

with scenarios, Keys, keys.KeyChecks = scene.fake_keys()

fn issues_of(added: Reply) -> (Int, Int) {
  expect added.status() == 201
  (added.int_at("first_issue"), added.int_at("last_issue"))
}

fn owed() -> List<Text> {
  fields_of(publisher().get("/reports/owed"), ["received", "copies_owed"])
}

fn void(id: Int) {
  expect publisher().post("/subscriptions/{id}/void", "").status() == 204
}

test "a subscription starts at the next issue to ship, or after the reader's last" {
  with_server(() => {
    add_issues(1, 4)
    (nour, karim) = (add_reader("Nour"), add_reader("Karim"))
    expect subscribe(nour, 1, dollars("10")).int_at("first_issue") == 1
    ship(1)
    ship(2)
    expect subscribe(karim, 6, dollars("60")).int_at("first_issue") == 3
    expect subscribe(karim, 6, dollars("60")).int_at("first_issue") == 9
    expect subscribe(nour, 1, dollars("10")).int_at("first_issue") == 3
    expect publisher().get("/subscriptions?reader_id={karim}").int_at("items.size") == 2
  })
}

test "a renewal follows the subscription that ends last, and not the one that was entered last" {
  with_server(() => {
    add_issues(1, 1)
    nour = add_reader("Nour")
    _ = subscribe(nour, 6, dollars("60"))
    _ = subscribe(nour, 2, dollars("20"), 2)
    expect subscribe(nour, 6, dollars("60")).int_at("first_issue") == 7
  })
}

test "a subscription that's voided and entered again doesn't jump past its renewal" {
  with_server(() => {
    add_issues(1, 6)
    nour = add_reader("Nour")
    mistake = subscribe(nour, 3, dollars("900")).int_at("id")
    _ = subscribe(nour, 3, dollars("90"))
    void(mistake)

    scene.expect_first_issue_needed(subscribe(nour, 3, dollars("90")), 1)
    expect owed() == ["90.00", "3"]
    expect issues_of(subscribe(nour, 3, dollars("90"), 1)) == (1, 3)
    expect owed() == ["180.00", "6"]
    expect issues_of(subscribe(nour, 3, dollars("90"))) == (7, 9)
  })
}

test "a subscription that's entered again can begin with an issue that has shipped" {
  with_server(() => {
    add_issues(1, 6)
    nour = add_reader("Nour")
    mistake = subscribe(nour, 3, dollars("900")).int_at("id")
    _ = subscribe(nour, 3, dollars("90"))
    ship(1)
    void(mistake)

    scene.expect_first_issue_needed(subscribe(nour, 3, dollars("90")), 2)
    corrected = subscribe(nour, 3, dollars("90"), 1)
    expect fields_of(corrected, ["earned", "unearned", "copies_owed"]) == ["30.00", "60.00", "2"]
  })
}

fn subscribe_paid_on(reader: Int, issues: Int, day: Str, first_issue: Int? = none) -> Reply {
  body = json.object().int("reader_id", reader).int("issues", issues).raw("paid", dollars("20"))
  publisher()
    .post("/subscriptions", body.text("paid_on", day).put("first_issue", first_issue).finish())
}

test "a missed issue is no reason to refuse once it has shipped" {
  with_server(() => {
    add_issues(1, 6)
    karim = scene.add_subscriber([(1, 2), (5, 6)])
    for number in 1..=3 { ship(number) }
    scene.expect_first_issue_needed(subscribe(karim, 2, dollars("20")), 4)
    ship(4)
    expect issues_of(subscribe(karim, 2, dollars("20"))) == (7, 8)
  })
}

test "a gap is the reader's own, may be in issues that haven't been added, and is refused last" {
  with_server(() => {
    add_issues(1, 6)
    karim = scene.add_subscriber([(1, 4), (2, 3), (5, 6)])
    expect issues_of(subscribe(karim, 2, dollars("20"))) == (7, 8)

    rima = scene.add_subscriber([(1, 7), (9, 10)])
    scene.expect_first_issue_needed(subscribe(rima, 2, dollars("20")), 8)
    scene.expect_first_issue_needed(subscribe_paid_on(rima, 2, "2026-12-24"), 8)
    scene.expect_bad_field(subscribe_paid_on(rima, 2, "2027-03-02"), "paid_on")
    expect subscribe_paid_on(rima, 2, "0000-01-01").status() == 400
    expect subscribe(rima, 2, dollars("10000000.01")).status() == 400
  })
}

test "the year 0 is refused after the reader and the books are checked, and before a gap" {
  with_server(() => {
    (nour, year_0) = (add_reader("Nour"), "0000-01-01")
    expect subscribe_paid_on(nour, 2, year_0).text_at("code") == "no_issues"
    add_issues(1, 1)
    ship(1)
    expect subscribe_paid_on(nour, 2, year_0, 0).text_at("code") == "before_books"
    expect subscribe(nour, 3, dollars("30"), 4).int_at("id") == 1

    scene.expect_first_issue_needed(subscribe(nour, 2, dollars("10")), 2)
    for refusal in [
      subscribe_paid_on(nour, 2, year_0),
      subscribe_paid_on(nour, 2, "0000-12-31", 2),
    ] {
      expect refusal.status() == 400 and refusal.body == `{"error":"a value is invalid"}`
    }

    expect subscribe_paid_on(99, 2, year_0).status() == 404

    // None of those used up an id.
    expect subscribe_paid_on(nour, 2, "0001-01-01", 2).int_at("id") == 2
  })
}

test "undoing a shipment moves no subscription, and so can leave a gap" {
  with_server(() => {
    add_issues(1, 1)
    ship(1)
    nour = add_reader("Nour")
    expect issues_of(subscribe(nour, 3, dollars("30"))) == (2, 4)
    expect publisher().delete("/issues/1/shipment").status() == 204

    expect fields_of(publisher().get("/subscriptions/1"), ["first_issue", "last_issue"])
      == ["2", "4"]
    expect publisher().get("/reports/owed/readers").json_at("items")
      == `[{"reader_id":1,"name":"Nour","copies_owed":3,"unearned":30.00}]`
    scene.expect_first_issue_needed(subscribe(nour, 3, dollars("30")), 1)
  })
}

test "the day of payment doesn't decide the start" {
  with_server(() => {
    add_issues(1, 6)
    nour = add_reader("Nour")
    mistake = subscribe(nour, 3, dollars("900")).int_at("id")
    ship(1)
    void(mistake)
    expect issues_of(subscribe_paid_on(nour, 3, "2026-12-24")) == (2, 4)
  })
}

test "a gap is counted from where the books begin, however far off the reader's last issue is" {
  with_server(() => {
    add_issues(1047, 1047)
    nour = scene.add_subscriber([(1_000_000, 1_000_239)])
    scene.expect_first_issue_needed(subscribe(nour, 2, dollars("20")), 1047)
  })
}

test "a refusal saves nothing, and leaves its idempotency key for the corrected request" {
  with_server(() => {
    add_issues(1, 1)
    nour = scene.add_subscriber([(4, 6)])
    body = scene.subscription_json(nour, 3, dollars("90"))
    write = Write { method: "POST", path: "/subscriptions", body }
    before = stored_rows()
    scene.expect_first_issue_needed(write.send("receipt-1"), 1)
    expect stored_rows() == before

    chosen = Write { ..write, body: scene.subscription_json(nour, 3, dollars("90"), 1) }
    expect issues_of(chosen.send("receipt-1")) == (1, 3)
  })
}

test "renewals that are entered at once follow one another" {
  with_server(() => {
    add_issues(1, 1)
    nour = add_reader("Nour")
    starts = tasks.map_index(3, _ => subscribe(nour, 4, dollars("40")).int_at("first_issue"))
    expect starts.sorted() == [1, 5, 9]
  })
}

test "clerks who race to fill a gap and to renew leave the reader with each issue once" {
  set_time_limit(5m)
  with_server(() => {
    add_issues(1, 1)
    nour = scene.add_subscriber([(4, 6)])
    replies = simulate(only: [], () => tasks.map_index(3, clerk => {
      subscribe(nour, 3, dollars("90"), if clerk == 0 { 1 } else { none })
    }))

    var starts = List<Int>()
    for reply in replies {
      if reply.status() == 201 {
        starts.push(reply.int_at("first_issue"))
      } else {
        scene.expect_first_issue_needed(reply, 1)
      }
    }

    expect replies[0].status() == 201 and starts.sorted() == [1, 7, 10][..starts.size]
    expect owed()[1] == "{3 + 3 * starts.size}"
  })
}
