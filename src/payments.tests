import keys
import server/scenarios
import ./scene { add_account, dollars, pay, payment_json, pounds, publisher, with_server }
import ./writes { stored_rows }

with scenarios, Keys, keys.KeyChecks = scene.fake_keys()

test "a payment is valued at its own rate, and is for today and its own currency unless it says" {
  with_server(() => {
    shop = add_account("Antoine", "shop").id
    reply = scene.add_staff().post("/payments", payment_json(shop, pounds("6000000", "100000")))
    expect reply.status() == 201
    expect reply.body
      == `{"id":1,"shop_id":2,"paid":{"amount":6000000.00,"currency":"LBP","rate":100000.00},`
        + `"paid_on":"2027-03-01","toward":"LBP","usd":60.00,"is_void":false}`

    expect pay(shop, dollars("10")).text_at("toward") == "USD"
    given = pay(shop, pounds("4475000", "89500"), toward: "USD", paid_on: "2026-12-24")
    expect scene.fields_of(given, ["toward", "paid_on", "usd"])
      == [`"USD"`, `"2026-12-24"`, "50.00"]
  })
}

test "a payment that's refused isn't saved" {
  with_server(() => {
    (shop, clerk) = (add_account("Antoine", "shop").id, add_account("Rima", "staff").id)
    before = stored_rows()
    refusals = [
      pay(shop, dollars("10"), toward: "LBP"),
      pay(shop, dollars("10"), toward: "EUR"),
      pay(shop, `{"amount":900000,"currency":"LBP"}`),
      pay(shop, dollars("-10")),
      pay(shop, dollars("10000000.01")),
      pay(shop, dollars("10"), paid_on: "2027-03-02"),
      pay(shop, dollars("10"), paid_on: "0000-01-01"),
    ]
    for refusal in refusals { expect refusal.status() == 400 }
    for id in [1, clerk, 99] { expect pay(id, dollars("10")).status() == 404 }
    expect stored_rows() == before
  })
}

test "a payment is refused for its value, then its date, then its currency, and then its shop" {
  with_server(() => {
    tomorrow: Str = "2027-03-02"
    scene.expect_bad_field(pay(99, dollars("10000000.01"), "LBP", tomorrow), "paid")
    scene.expect_bad_field(pay(99, dollars("10"), "LBP", tomorrow), "paid_on")
    scene.expect_bad_field(pay(99, dollars("10"), "LBP"), "toward")
    expect pay(99, dollars("10")).status() == 404
  })
}

test "a payment stays listed when it's voided, even twice" {
  with_server(() => {
    shop = add_account("Antoine", "shop").id
    staff = scene.add_staff()
    expect pay(shop, dollars("10")).int_at("id") == 1
    for _ in 0..2 { expect staff.post("/payments/1/void", "").status() == 204 }
    listed = staff.get("/payments?shop_id={shop}")
    expect listed.int_at("items.size") == 1 and listed.json_at("items.0.is_void") == "true"
    expect staff.post("/payments/99/void", "").status() == 404
  })
}

test "payments are listed by id whatever their dates, in pages, and by shop" {
  with_server(() => {
    (one, other) = (add_account("Antoine", "shop").id, add_account("Halabi", "shop").id)
    _ = pay(one, dollars("1"))
    _ = pay(other, dollars("2"))
    _ = pay(one, dollars("3"), paid_on: "2026-01-01")
    expect publisher().get("/payments").int_at("items.size") == 3

    first = publisher().get("/payments?shop_id={one}&limit=1")
    rest = publisher().get("/payments?shop_id={one}&after={first.text_at("next")}")
    expect first.int_at("items.0.id") == 1
    expect rest.int_at("items.size") == 1 and rest.int_at("items.0.id") == 3
  })
}

test "a shop lists only its own payments, and can't enter or void one" {
  with_server(() => {
    (shop, other) = (add_account("Antoine", "shop"), add_account("Halabi", "shop"))
    _ = pay(shop.id, dollars("40"))
    for path in ["/payments", "/payments?shop_id={shop.id}"] {
      expect shop.client.get(path).int_at("items.size") == 1
      expect other.client.get(path).int_at("items.size") == 0
    }

    before = stored_rows()
    expect shop.client.post("/payments", payment_json(shop.id, dollars("10"))).status() == 403
    expect shop.client.post("/payments/1/void", "").status() == 403
    expect stored_rows() == before
  })
}
