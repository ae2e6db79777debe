import keys
import tasks
import server/scenarios { kill, start, wait }
import ./scene { add_issues, publisher, with_server }

with scenarios, Keys, keys.KeyChecks = scene.fake_keys()

test "the first issue has any number, and each later one has the next" {
  with_server(() => {
    staff = scene.add_staff()
    added = staff.post("/issues", `{"number":47,"title":"Spring"}`)
    expect added.body == `{"number":47,"title":"Spring","shipped_on":null}`
    for number in [46, 47, 49] {
      refused = staff.post("/issues", `{"title":"Summer","number":` + "{number}}")
      expect refused.text_at("code") == "not_next_issue"
    }

    expect staff.post("/issues", `{"title":"Summer"}`).int_at("number") == 48
    expect staff.patch("/issues/48", `{"title":"صيف"}`).status() == 200
    expect staff.get("/issues").text_at("items.1.title") == "صيف"
  })
}

test "the first issue is number 1, unless staff say otherwise" {
  with_server(() => expect publisher().post("/issues", `{"title":"Pilot"}`).int_at("number") == 1)
}

test "issues ship once, in order, and not in the future" {
  with_server(() => {
    add_issues(1, 2)
    staff = scene.add_staff()
    expect staff.post("/issues/2/shipment", `{}`).status() == 409
    expect staff.post("/issues/3/shipment", `{}`).status() == 404
    expect staff.post("/issues/1/shipment", `{"shipped_on":"2027-03-02"}`).status() == 400
    expect staff.post("/issues/1/shipment", `{"shipped_on":"2027-02-10"}`).status() == 200
    expect staff.post("/issues/1/shipment", `{}`).text_at("code") == "already_shipped"
    expect staff.post("/issues/2/shipment", `{"shipped_on":"2027-02-09"}`).status() == 409
    expect staff.post("/issues/2/shipment", `{}`).text_at("shipped_on") == "2027-03-01"
  })
}

test "today is the day in Beirut, which is ahead of UTC" {
  with_server(() => {
    add_issues(1, 1)
    kill()
    wait(14h)
    start([])
    expect publisher().post("/issues/1/shipment", `{}`).text_at("shipped_on") == "2027-03-02"
  })
}

test "only the publisher can undo a shipment, and only the latest" {
  with_server(() => {
    add_issues(1, 2)
    scene.ship(1)
    scene.ship(2)
    expect scene.add_staff().delete("/issues/2/shipment").status() == 403
    expect publisher().delete("/issues/1/shipment").status() == 409
    expect publisher().delete("/issues/2/shipment").status() == 204
    expect publisher().get("/issues").json_at("items.1.shipped_on") == "null"
  })
}

test "when two people ship an issue at once, one of them is refused" {
  with_server(() => {
    add_issues(1, 1)
    people = [publisher(), scene.add_staff()]
    statuses = tasks.map_index(2, i => people[i].post("/issues/1/shipment", `{}`).status())
    expect statuses.sorted() == [200, 409]
  })
}
