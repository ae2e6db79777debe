import json
import keys
import tasks
import server/scenarios { Reply, kill, start, wait }
import ./scene { add_issues, publisher, with_server }

with scenarios, Keys, keys.KeyChecks = scene.fake_keys()

test "the first issue has any number, and each later one has the next" {
  with_server(() => {
    staff = scene.add_staff()
    added = staff.post("/issues", `{"number":47,"title":"Spring"}`)
    expect added.body == `{"number":47,"title":"Spring","shipped_on":null}`
    for number in [46, 47, 49] {
      refused = staff.post("/issues", `{"title":"Summer","number":` + "{number}}")
      expect refused.text_at("code") == "not_next_issue"
    }

    expect staff.post("/issues", `{"title":"Summer"}`).int_at("number") == 48
    expect staff.patch("/issues/48", `{"title":"صيف"}`).status() == 200
    expect staff.get("/issues").text_at("items.1.title") == "صيف"
  })
}

test "the first issue is number 1, unless staff say otherwise" {
  with_server(() => expect publisher().post("/issues", `{"title":"Pilot"}`).int_at("number") == 1)
}

test "issues ship once, in order, and not in the future" {
  with_server(() => {
    add_issues(1, 2)
    staff = scene.add_staff()
    expect staff.post("/issues/2/shipment", `{}`).status() == 409
    expect staff.post("/issues/3/shipment", `{}`).status() == 404
    expect staff.post("/issues/1/shipment", `{"shipped_on":"2027-03-02"}`).status() == 400
    expect staff.post("/issues/1/shipment", `{"shipped_on":"2027-02-10"}`).status() == 200
    expect staff.post("/issues/1/shipment", `{}`).text_at("code") == "already_shipped"
    expect staff.post("/issues/2/shipment", `{"shipped_on":"2027-02-09"}`).status() == 409
    expect staff.post("/issues/2/shipment", `{}`).text_at("shipped_on") == "2027-03-01"
  })
}

test "today is the day in Beirut, which is ahead of UTC" {
  with_server(() => {
    add_issues(1, 1)
    kill()
    wait(14h)
    start([])
    expect publisher().post("/issues/1/shipment", `{}`).text_at("shipped_on") == "2027-03-02"
  })
}

test "only the publisher can undo a shipment, and only the latest" {
  with_server(() => {
    add_issues(1, 2)
    scene.ship(1)
    scene.ship(2)
    expect scene.add_staff().delete("/issues/2/shipment").status() == 403
    expect publisher().delete("/issues/1/shipment").status() == 409
    expect publisher().delete("/issues/2/shipment").status() == 204
    expect publisher().get("/issues").json_at("items.1.shipped_on") == "null"
  })
}

test "when two people ship an issue at once, one of them is refused" {
  with_server(() => {
    add_issues(1, 1)
    people = [publisher(), scene.add_staff()]
    statuses = tasks.map_index(2, i => people[i].post("/issues/1/shipment", `{}`).status())
    expect statuses.sorted() == [200, 409]
  })
}

fn patch_issue(number: Int, body: Str) -> Reply { publisher().patch("/issues/{number}", body) }

test "staff correct a shipping date after a shop has reported, and can then ship the next issue" {
  with_server(() => {
    add_issues(1, 3)
    scene.ship(1)
    (staff, shop) = (scene.add_staff(), scene.add_account("Antoine", "shop"))
    delivery = scene.deliver(shop.id, 1, 40, scene.dollars("5")).int_at("id")
    _ = scene.report(shop.client, delivery, 30, 10)

    corrected = staff.patch("/issues/1", `{"shipped_on":"2026-03-01"}`)
    expect corrected.status() == 200
    expect corrected.body == `{"number":1,"title":"No. 1","shipped_on":"2026-03-01"}`
    expect staff.get("/deliveries").int_at("items.0.sold") == 30
    expect publisher().get("/reports/profit/1").json_at("newsstand") == "150.00"
    expect staff.post("/issues/2/shipment", `{"shipped_on":"2026-06-01"}`).status() == 200
    expect shop.client.patch("/issues/1", `{"shipped_on":"2026-02-01"}`).status() == 403
  })
}

// Issue 1 shipped on 2026-03-01 and issue 2 on 2026-06-01, and issue 3 hasn't shipped.
fn with_back_issues(test_scene: fn()) {
  with_server(() => {
    add_issues(1, 3)
    _ = publisher().post("/issues/1/shipment", `{"shipped_on":"2026-03-01"}`)
    _ = publisher().post("/issues/2/shipment", `{"shipped_on":"2026-06-01"}`)
    test_scene()
  })
}

test "a correction that's refused changes neither the title nor the date" {
  with_back_issues(() => {
    before = publisher().get("/issues").body
    for (number, body, status) in [
      (1, `{"title":"New","shipped_on":"2026-06-02"}`, 409),
      (2, `{"shipped_on":"2026-02-28"}`, 409),
      (2, `{"title":"New","shipped_on":"2027-03-02"}`, 400),
      (1, `{"title":"New","shipped_on":"0000-01-01"}`, 400),
      (2, `{"title":" ","shipped_on":"2026-05-01"}`, 400),
      (2, `{}`, 400),
      (2, `{"title":null,"shipped_on":null}`, 400),
      (4, `{"shipped_on":"2026-07-01"}`, 404),
    ] {
      expect (body, patch_issue(number, body).status()) == (body, status)
    }

    unshipped = patch_issue(3, `{"title":"New","shipped_on":"2026-07-01"}`)
    expect unshipped.status() == 409 and unshipped.text_at("code") == "not_shipped"
    expect publisher().get("/issues").body == before
  })
}

test "two issues may ship on one day, and a field that's null stays as it is" {
  with_back_issues(() => {
    expect patch_issue(2, `{"title":null,"shipped_on":"2026-03-01"}`).text_at("title") == "No. 2"
    expect patch_issue(2, `{"title":"New","shipped_on":null}`).body
      == `{"number":2,"title":"New","shipped_on":"2026-03-01"}`
  })
}

test "of two changes at once that together would put the dates out of order, one is refused" {
  set_time_limit(5m)
  (second_date, method, path, body) = each(
    ("2026-04-01", "PATCH", "/issues/1", `{"shipped_on":"2026-05-01"}`),
    ("2026-08-01", "POST", "/issues/3/shipment", `{"shipped_on":"2026-07-01"}`),
  )
  with_back_issues(() => {
    (one, other) = simulate(
      only: [],
      () => tasks.all(
        () => patch_issue(2, json.object().text("shipped_on", second_date).finish()),
        () => publisher().call(method, path, body),
      ),
    )
    expect [one.status(), other.status()].sorted() == [200, 409]
  })
}

test "a correction that races the undoing of a shipment doesn't ship the issue again" {
  set_time_limit(5m)
  with_back_issues(() => {
    _ = simulate(
      only: [],
      () => tasks.all(
        () => patch_issue(2, `{"shipped_on":"2026-07-01"}`),
        () => publisher().delete("/issues/2/shipment"),
      ),
    )
    expect publisher().get("/issues").json_at("items.1.shipped_on") == "null"
  })
}

test "shipping refuses a future date last, and a correction refuses it first but the year 0 last" {
  with_server(() => {
    add_issues(1, 2)
    scene.ship(1)
    (future, year_0) = (`{"shipped_on":"2027-03-02"}`, `{"shipped_on":"0000-01-01"}`)
    shipments = [1, 2, 99].map(number => publisher().post("/issues/{number}/shipment", future))
    expect shipments.map(reply => reply.status()) == [409, 400, 404]
    expect shipments[0].text_at("code") == "already_shipped"

    for number in [1, 2, 99] {
      scene.expect_bad_field(patch_issue(number, future), "shipped_on")
    }

    corrections = [1, 2, 99].map(number => patch_issue(number, year_0))
    expect corrections.map(reply => reply.status()) == [400, 409, 404]
    expect corrections[1].text_at("code") == "not_shipped"
  })
}
