import keys
import tasks
import server/scenarios
import server/test_db
import ./scene { Person, add_account, add_issues, dollars, pounds, publisher, ship, with_server }

with scenarios, Keys, keys.KeyChecks = scene.fake_keys()

// Returns a shop, and the id of its 40 copies of issue 1, which hasn't shipped.
fn shop_with_copies() -> (Person, Int) {
  add_issues(1, 1)
  shop = add_account("Antoine", "shop")
  (copy shop, scene.deliver(shop.id, 1, 40, dollars("5")).int_at("id"))
}

test "a shop has one delivery of an issue, which staff can change or remove" {
  with_server(() => {
    (shop, id) = shop_with_copies()
    expect scene.deliver(shop.id, 1, 10, dollars("5")).text_at("code") == "already_delivered"
    expect scene.change_delivery(id, 50, dollars("5")).int_at("copies") == 50
    expect shop.client.put("/deliveries/{id}", scene.terms_json(50, dollars("1"))).status() == 403
    expect publisher().delete("/deliveries/{id}").status() == 204
    expect shop.client.get("/deliveries").int_at("items.size") == 0
  })
}

test "a delivery needs a shop, an issue, some copies and a value that fits" {
  with_server(() => {
    (shop, id) = shop_with_copies()
    add_issues(2, 2)
    expect scene.deliver(add_account("Rima", "staff").id, 2, 10, dollars("5")).status() == 404
    expect scene.deliver(shop.id, 3, 10, dollars("5")).status() == 404
    expect scene.deliver(shop.id, 2, 0, dollars("5")).status() == 400
    expect scene.deliver(shop.id, 2, 1_000_000, dollars("10.01")).status() == 400
    expect scene.change_delivery(id, 1_000_000, dollars("10.01")).status() == 400
  })
}

test "a report has to account for every copy of an issue that has shipped" {
  with_server(() => {
    (shop, id) = shop_with_copies()
    expect scene.report(shop.client, id, 30, 10).status() == 409
    ship(1)
    expect scene.report(shop.client, id, 30, 9).text_at("code") == "copies_do_not_add_up"
    expect scene.report(shop.client, id, 30, 11).text_at("code") == "copies_do_not_add_up"
    expect scene.report(shop.client, id, 41, -1).status() == 400
    expect shop.client.get("/deliveries").json_at("items.0.sold") == "null"
    expect scene.report(shop.client, id, 30, 10).int_at("sold") == 30
    expect publisher().delete("/issues/1/shipment").status() == 409
  })
}

test "a report stands until staff withdraw it, but the rate can still be entered" {
  with_server(() => {
    (shop, id) = shop_with_copies()
    ship(1)
    expect scene.report(shop.client, id, 30, 10).status() == 200
    expect scene.report(shop.client, id, 30, 10).status() == 200
    expect scene.report(shop.client, id, 10, 30).text_at("code") == "already_reported"
    expect scene.change_delivery(id, 50, dollars("5")).status() == 409
    expect publisher().delete("/deliveries/{id}").status() == 409

    price = pounds("450000.00", "95000.00")
    expect scene.change_delivery(id, 40, price).status() == 200
    expect shop.client.get("/deliveries").json_at("items.0.price") == price

    staff = scene.add_staff()
    expect shop.client.delete("/deliveries/{id}/report").status() == 403
    expect staff.delete("/deliveries/{id}/report").status() == 204
    expect scene.report(staff, id, 10, 30).int_at("returned") == 30
  })
}

test "a shop sees and reports only its own copies" {
  with_server(() => {
    (shop, id) = shop_with_copies()
    other = add_account("Halabi", "shop")
    _ = scene.deliver(other.id, 1, 10, dollars("5"))
    ship(1)
    expect other.client.get("/deliveries").int_at("items.size") == 1
    expect other.client.get("/deliveries?shop_id={shop.id}").int_at("items.size") == 0
    expect scene.report(other.client, id, 30, 10).status() == 404
    expect publisher().get("/deliveries?issue=1").int_at("items.size") == 2
  })
}

test "of two different reports that are sent at once, one stands" {
  with_server(() => {
    (shop, id) = shop_with_copies()
    ship(1)
    people = [shop.client, publisher()]
    statuses = tasks.map_index(2, i => scene.report(people[i], id, 40 - i, i).status())
    expect statuses.sorted() == [200, 409]
    expect statuses.find(200) == publisher().get("/deliveries").int_at("items.0.returned")
  })
}

test "a report can't slip in while its issue's shipment is being undone" {
  with_server(() => {
    (shop, id) = shop_with_copies()
    ship(1)
    replies = tasks.map_index(2, i => {
      if i == 0 {
        scene.report(shop.client, id, 30, 10)
      } else {
        publisher().delete("/issues/1/shipment")
      }
    })

    expect replies.count(reply => reply.status() == 409) == 1
  })
}

test "deliveries are listed by issue and by shop" {
  with_server(() => {
    add_issues(1, 3)
    shops = ["Antoine", "Halabi", "Orientale"].map(name => add_account(name, "shop").id)
    for shop in shops {
      for issue in 1..=3 { _ = scene.deliver(shop, issue, 10, dollars("5")) }
    }

    listed = publisher().get("/deliveries?issue=2&shop_id={shops[1]}")
    expect listed.int_at("items.size") == 1 and listed.int_at("items.0.id") == 5
  })
}

// This counts the library's tables too, and any that are added later.
fn rows_in_database() -> Int {
  counts = test_db.rows("""
    select (xpath('//count/text()', query_to_xml('select count(*) from ' || tablename, true, true, '')))[1]
    from pg_tables where schemaname = current_schema()
    """)
  counts.sum(count => count[0]?.to_int() else panic("a count is a number"))
}

test "a shop can catch up on 240 issues at once, but can't store over 500 rows in an hour" {
  set_time_limit(5m)
  with_server(() => {
    add_issues(1, 240)
    (shop, other) = (add_account("Antoine", "shop"), add_account("Halabi", "shop"))
    var ids = List<Int>()
    for issue in 1..=240 {
      ship(issue)
      ids.push(scene.deliver(shop.id, issue, 40, dollars("5")).int_at("id"))
    }

    others_id = scene.deliver(other.id, 1, 40, dollars("5")).int_at("id")
    before = rows_in_database()
    var statuses = List<Int>()
    for round in 1..=5 {
      client = scene.with_new_token("Antoine", shop.id)
      for id in ids {
        keyed = client.with_header("idempotency-key", "{round}-{id}")
        statuses.push(scene.report(keyed, id, 30, 10).status())
      }

      expect client.get("/deliveries").status() == 200
    }

    expect 0 < rows_in_database() - before <= 500
    expect statuses == List.filled(500, 200) + List.filled(700, 429)

    // Nobody else is held up, and nor is the shop for long.
    expect scene.report(other.client, others_id, 30, 10).status() == 200
    for _ in 0..=500 {
      expect scene.report(publisher(), ids[0], 30, 10).status() == 200
    }

    scenarios.wait(65m)
    expect scene.report(scene.with_new_token("Antoine", shop.id), ids[0], 30, 10).status() == 200
  })
}
