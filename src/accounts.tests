import keys
import tasks
import server/scenarios { anonymous, wait }
import ./scene { publisher, with_server }

with scenarios, Keys, keys.KeyChecks = scene.fake_keys()

test "the publisher adds an account" {
  with_server(() => {
    body = `{"name":"Rima","role":"staff"}`
    expect anonymous().post("/accounts", body).status() == 401
    expect publisher().post("/accounts", body).body == `{"id":2,"name":"Rima","role":"staff"}`
    expect publisher().post("/accounts", `{"name":" ","role":"staff"}`).status() == 400
  })
}

test "only the publisher hands out tokens, and a new token ends the last one" {
  with_server(() => {
    rima = scene.add_account("Rima", "staff")
    expect rima.client.get("/shops").status() == 200
    expect rima.client.post("/accounts/1/token", "").status() == 403
    expect rima.client.post("/accounts", `{"name":"Me","role":"publisher"}`).status() == 403
    expect publisher().post("/accounts/{rima.id}/token", "").status() == 201
    expect rima.client.get("/shops").status() == 401
    expect publisher().post("/accounts/99/token", "").status() == 404
  })
}

test "a revoked token stops working" {
  with_server(() => {
    rima = scene.add_account("Rima", "staff")
    expect publisher().delete("/accounts/{rima.id}/token").status() == 204
    expect rima.client.get("/shops").status() == 401
  })
}

test "a dismissed publisher can't get a new token by finishing a request that they had begun" {
  with_server(() => {
    samir = scene.add_account("Samir", "publisher")
    path = "/accounts/{samir.id}/token"
    (held, _) = tasks.all(
      () => samir.client.with_slow_body(1s).post(path, `{}`),
      () => {
        wait(200ms)
        expect publisher().delete(path).status() == 204
      },
    )

    expect held.status() == 401
  })
}

test "staff can list the shops, and only the publisher every account" {
  with_server(() => {
    (staff, shop) = (scene.add_staff(), scene.add_account("Antoine", "shop"))
    expect staff.get("/shops").json_at("items") == `[{"id":3,"name":"Antoine","role":"shop"}]`
    expect shop.client.get("/shops").status() == 403
    expect staff.get("/accounts").status() == 403
    expect publisher().get("/accounts").int_at("items.size") == 3
  })
}

test "a second publisher sees the reports, and keeps their token when others lose theirs" {
  with_server(() => {
    [before, second, after] = ["Rima", "Joumana", "Samir"].map(
      name => scene.add_account(name, "publisher")
    ) else panic("there are three names")
    for other in [before, after] {
      expect publisher().post("/accounts/{other.id}/token", "").status() == 201
      expect publisher().delete("/accounts/{other.id}/token").status() == 204
    }

    expect second.client.get("/reports/owed").status() == 200
  })
}
