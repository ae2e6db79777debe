// A request for each route that writes, for the tests of rules that all of them have to keep.
import json
import server/scenarios { Reply }
import server/test_db
import ./scene { dollars, publisher }

pub data Write { method: Text, path: Text, body: Text = "" }

pub fn Write.send(self, key: Str) -> Reply {
  publisher().with_header("idempotency-key", key).call(@method, @path, @body)
}

pub const cost: Str =
  `{"kind":"cost","issue":1,"description":"Paper","paid":{"amount":5,"currency":"USD"}}`

pub const advertisement: Str =
  `{"kind":"advertisement","issue":1,"description":"Bank","paid":{"amount":9,"currency":"USD"}}`

// This uses each route that writes, but for the one that makes a token. Later writes replace or
// undo the earlier ones, so it shows if an earlier one runs again. The first adds a shop, whose id
// will be `shop_id`.
pub fn every_write(shop_id: Int = 2) -> List<Write> {
  price = dollars("5")
  delivery =
    json.object().int("shop_id", shop_id).int("issue", 1).int("copies", 4).raw("price", price)
  [
    Write { method: "POST", path: "/accounts", body: `{"name":"Antoine","role":"shop"}` },
    Write { method: "DELETE", path: "/accounts/{shop_id}/token" },
    Write { method: "POST", path: "/issues", body: `{"title":"Spring"}` },
    Write { method: "PATCH", path: "/issues/1", body: `{"title":"Summer"}` },
    Write { method: "POST", path: "/readers", body: `{"name":"Nour"}` },
    Write { method: "PUT", path: "/readers/1", body: `{"name":"Nour Haddad"}` },
    Write { method: "POST", path: "/subscriptions", body: scene.subscription_json(1, 3, price) },
    Write { method: "POST", path: "/subscriptions/1/void" },
    Write { method: "POST", path: "/entries", body: cost },
    Write { method: "POST", path: "/entries", body: advertisement },
    Write { method: "POST", path: "/entries/1/void" },
    Write { method: "POST", path: "/issues/1/shipment", body: `{}` },
    Write { method: "PATCH", path: "/issues/1", body: `{"shipped_on":"2027-02-01"}` },
    Write { method: "POST", path: "/deliveries", body: delivery.finish() },
    Write { method: "PUT", path: "/deliveries/1", body: scene.terms_json(5, price) },
    Write { method: "PUT", path: "/deliveries/1/report", body: `{"sold":3,"returned":2}` },
    Write { method: "POST", path: "/payments", body: scene.payment_json(shop_id, price) },
    Write { method: "POST", path: "/payments/1/void" },
    Write { method: "DELETE", path: "/deliveries/1/report" },
    Write { method: "DELETE", path: "/deliveries/1" },
    Write { method: "DELETE", path: "/issues/1/shipment" },
  ]
}

// A row's xmin changes whenever it's written, even with the values that it already had.
pub fn stored_rows() -> List<List<Text?>> {
  test_db.rows("""
    select xmin::text, account::text from account
    union all select xmin::text, issue::text from issue
    union all select xmin::text, reader::text from reader
    union all select xmin::text, subscription::text from subscription
    union all select xmin::text, share::text from share
    union all select xmin::text, entry::text from entry
    union all select xmin::text, delivery::text from delivery
    union all select xmin::text, payment::text from payment
    order by 2
    """)
}
