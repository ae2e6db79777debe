// A token does nothing once it has been revoked or replaced, even in a request that began before.
import keys
import tasks
import server/scenarios { wait }
import server/test_db
import ./scene { Person, dollars, publisher, with_server }
import ./writes { every_write, stored_rows }

with scenarios, Keys, keys.KeyChecks = scene.fake_keys()

type Loss = revoked | replaced

// Takes this person's token away while the body of their request is on its way.
fn expect_refused_midway(person: Person, loss: Loss, method: Str, path: Str, body: Str = "") {
  slow = person.client.with_slow_body(1s)
  (reply, rows) = tasks.all(
    () => slow.call(method, path, "{body}  "),
    () => {
      wait(200ms)
      match loss {
        :revoked => expect publisher().delete("/accounts/{person.id}/token").status() == 204
        :replaced => expect publisher().post("/accounts/{person.id}/token", "").status() == 201
      }

      stored_rows()
    },
  )

  expect (method, path, reply.status()) == (method, path, 401)
  expect stored_rows() == rows
}

test "no write is saved for someone who lost their token while they were sending it" {
  loss = each(Loss.all)
  with_server(() => {
    id = scene.add_account("Samir", "publisher").id
    for write in every_write(shop_id: id + 1) {
      leaver = Person { id, client: scene.with_new_token("Samir", id) }
      expect_refused_midway(leaver, loss, write.method, write.path, write.body)
      expect publisher().call(write.method, write.path, write.body).status() is 200 | 201 | 204
    }
  })
}

test "no role can read or write with a token that it lost while it was sending the request" {
  loss = each(Loss.all)
  (role, method, path, body) = each(
    ("shop", "GET", "/deliveries", ""),
    ("shop", "PUT", "/deliveries/1/report", `{"sold":0,"returned":4}`),
    ("shop", "GET", "/payments", ""),
    ("shop", "GET", "/shops/2/statement", ""),
    ("staff", "GET", "/readers", ""),
    ("staff", "POST", "/readers", `{"name":"Nour"}`),
    ("publisher", "GET", "/reports/profit", ""),
    ("publisher", "POST", "/accounts/2/token", ""),
  )
  with_server(() => {
    scene.add_issues(1, 1)
    scene.ship(1)
    shop = scene.add_account("Antoine", "shop")
    _ = scene.deliver(shop.id, 1, 4, dollars("5"))
    leaver = if role == "shop" { shop } else { scene.add_account("Samir", role) }
    expect_refused_midway(leaver, loss, method, path, body)
  })
}

test "whichever comes first, a revocation beats its owner's request for a new token" {
  set_time_limit(5m)
  with_server(() => {
    samir = scene.add_account("Samir", "publisher")
    path = "/accounts/{samir.id}/token"
    _ = simulate(only: [], () => {
      tasks.all(
        () => samir.client.post(path, ""),
        () => expect publisher().delete(path).status() == 204,
      )
    })

    expect test_db.rows("select id from account where token_hash is not null").is_empty()
  })
}

test "a token isn't taken for good or for revoked if the database goes down during its request" {
  with_server(() => {
    staff = scene.add_staff()
    (reply, _) = tasks.all(
      () => staff.with_slow_body(1s).post("/readers", `{"name":"Nour"}`),
      () => {
        wait(200ms)
        scenarios.set_peer("sql", :down)
      },
    )

    expect reply.status() == 503 and staff.get("/readers").status() == 503
    scenarios.set_peer("sql", :ok)
    expect staff.get("/readers").int_at("items.size") == 0
  })
}
