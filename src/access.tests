import keys
import server/access_test { Customer }
import server/request_search { Seed }
import server/scenarios
import server/test_db
import server/two_worlds
import ./scene { dollars, publisher, with_server }
import ./writes { stored_rows }

with scenarios, Keys, keys.KeyChecks = scene.fake_keys()

// A magazine with a little of everything, so that each route has something to work on.
fn with_magazine(test_scene: fn()) {
  with_server(() => {
    for _ in 0..3 { _ = publisher().post("/issues", `{"title":"An issue"}`) }
    _ = scene.subscribe(scene.add_reader("Nour Haddad"), 2, scene.pounds("900000", "90000"))
    _ = scene.enter("cost", 1, dollars("400"))
    scene.ship(1)
    _ = publisher().post("/issues/2/shipment", `{"shipped_on":"2027-03-01"}`)
    test_scene()
  })
}

fn set_up_shop(name: Str) -> Customer {
  in_pounds = scene.pounds("450000", "90000")
  shop = scene.add_account(name, "shop")
  first = scene.deliver(shop.id, 1, 4, dollars("5")).int_at("id")
  _ = scene.deliver(shop.id, 2, 4, in_pounds)
  _ = scene.change_delivery(first, 4, in_pounds)
  _ = scene.enter("advertisement", 1, in_pounds)
  _ = scene.subscribe(1, 2, in_pounds)
  _ = scene.report(shop.client, first, 3, 1)
  for toward in ["LBP", "USD"] { _ = scene.pay(shop.id, in_pounds, toward) }
  _ = shop.client.get("/payments?after={shop.client.get("/payments?limit=1").text_at("next")}")
  _ = shop.client.get("/shops/{shop.id}/statement")
  _ = shop.client.get("/deliveries?after={shop.client.get("/deliveries?limit=1").text_at("next")}")

  // There's always one issue that hasn't shipped.
  added = publisher().post("/issues", `{"title":"An issue"}`).int_at("number")
  _ = publisher().post("/issues/{added - 1}/shipment", `{"shipped_on":"2027-03-01"}`)
  scene.add_issues(added + 1, added + 1)
  scene.ship(added)

  clerk = scene.add_account("{name}'s clerk", "staff").client
  Customer {
    people: [copy shop.client],
    staff: [publisher(), copy clerk],
    staff_only: [
      "/accounts/*",
      "/shops",
      "/issues/*",
      "/readers/*",
      "/subscriptions/*",
      "/entries/*",
      "/reports/*",
      "POST /deliveries",
      "PUT DELETE /deliveries/:id",
      "DELETE /deliveries/:id/report",
      "POST /payments/*",
    ],
    refused: [
      (copy clerk, "/accounts/*"),
      (copy clerk, "DELETE /issues/:number/shipment"),
      (clerk, "/reports/*"),
    ],

    // A shop may write to its deliveries, but only to report.
    never_changes: [
      (
        [copy shop.client],
        "select id, shop_id, issue, copies, amount, currency, rate from delivery",
      ),
      ([copy shop.client], "select * from payment"),
    ],
  }
}

// This finds each route by itself, including any that's added later. It can't tell whose a
// statement is, since a statement has no names. Those are kept apart by "nothing that a shop is
// sent depends on another shop's trade" in this file, and "a shop reads its own statement" in
// billing.tests.
test "each route keeps shops apart, and keeps the reports for the publisher" {
  set_time_limit(5m)
  access_test.run(with_magazine, set_up_shop, read_rows: test_db.rows)
}

// `access_test.run` can't watch the rows around adding or shipping an issue, since each of those
// requests only works once.
test "only staff add or ship issues, and anyone else's try changes nothing" {
  (path, body, status) =
    each(("/issues", `{"title":"Spring"}`, 201), ("/issues/1/shipment", `{}`, 200))
  with_server(() => {
    scene.add_issues(1, 1)
    shop = scene.add_account("Antoine", "shop")
    _ = scene.deliver(shop.id, 1, 4, dollars("5"))
    before = stored_rows()
    expect scenarios.anonymous().post(path, body).status() == 401
    expect shop.client.post(path, body).status() == 403
    expect stored_rows() == before
    expect scene.add_staff().post(path, body).status() == status
  })
}

fn set_up_office(name: Str) -> Customer {
  Customer { people: [publisher()] + set_up_shop(name).people }
}

test "no sequence of requests gets a 500 or breaks a rule of the database" (seed: Seed) {
  set_time_limit(5m)
  request_search.run(with_magazine, seed, set_up_office)
}

type Secret = delivery | price | report | payment | void | advertisement | subscription

test "nothing that a shop is sent depends on another shop's trade, or on the magazine's money" {
  set_time_limit(5m)
  secret = each(Secret.all)
  two_worlds.run(with_server, worlds => {
    scene.add_issues(1, 2)
    scene.ship(1)
    reader = scene.add_reader("Nour")
    (rival, outsider) = (scene.add_account("Antoine", "shop"), scene.add_account("Halabi", "shop"))
    theirs = scene.deliver(rival.id, 1, 40, dollars("5")).int_at("id")
    own = scene.deliver(outsider.id, 1, 10, dollars("5")).int_at("id")
    for shop in [outsider.id, rival.id] { _ = scene.pay(shop, dollars("20")) }

    _ = worlds.secretly(
      owner: publisher(),
      outsiders: [copy outsider.client, scenarios.anonymous()],
      () => match secret {
        :delivery => scene.deliver(rival.id, 2, 40, dollars("5"))
        :price => scene.change_delivery(theirs, 40, dollars("3"))
        :report => scene.report(rival.client, theirs, 30, 10)
        :payment => scene.pay(rival.id, dollars("70"))
        :void => publisher().post("/payments/2/void", "")
        :advertisement => scene.enter("advertisement", 1, dollars("500"))
        :subscription => scene.subscribe(reader, 3, dollars("100"))
      },
    )

    // The shop has no history yet, so this is when an estimate could draw on its rival's.
    expect outsider.client.get("/shops/{outsider.id}/statement").int_at("expected.size") == 1

    // A report is refused for several reasons, and any of them could give a delivery away.
    for id in [theirs, own, own + 1] {
      for (sold, returned) in [(1, 1), (20, 20), (30, 10), (7, 3)] {
        _ = scene.report(outsider.client, id, sold, returned)
      }
    }

    worlds.also_get([
      "/deliveries?limit=1",
      "/deliveries?issue=2",
      "/deliveries?shop_id={rival.id}",
      "/payments?limit=1",
      "/payments?shop_id={rival.id}",
      "/shops/{rival.id}/statement",
      "/shops/{outsider.id}/statement",
    ])
  })
}
