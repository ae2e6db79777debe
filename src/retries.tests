// A request that's sent again under its idempotency key isn't counted twice, on any route.
import json
import keys
import tasks
import server/scenarios { Reply, kill, start }
import server/test_db
import ./scene { dollars, publisher, with_server }

with scenarios, Keys, keys.KeyChecks = scene.fake_keys()

data Write { method: Text, path: Text, body: Text = "" }

fn Write.send(self, key: Str) -> Reply {
  publisher().with_header("idempotency-key", key).call(@method, @path, @body)
}

const cost: Str =
  `{"kind":"cost","issue":1,"description":"Paper","paid":{"amount":5,"currency":"USD"}}`

const advertisement: Str =
  `{"kind":"advertisement","issue":1,"description":"Bank","paid":{"amount":9,"currency":"USD"}}`

// This uses each route that writes, but for the one that makes a token. Later writes replace or
// undo the earlier ones, so it shows if an earlier one runs again.
fn every_write() -> List<Write> {
  price = dollars("5")
  delivery = json.object().int("shop_id", 2).int("issue", 1).int("copies", 4).raw("price", price)
  terms = json.object().int("copies", 5).raw("price", price)
  [
    Write { method: "POST", path: "/accounts", body: `{"name":"Antoine","role":"shop"}` },
    Write { method: "DELETE", path: "/accounts/2/token" },
    Write { method: "POST", path: "/issues", body: `{"title":"Spring"}` },
    Write { method: "PATCH", path: "/issues/1", body: `{"title":"Summer"}` },
    Write { method: "POST", path: "/readers", body: `{"name":"Nour"}` },
    Write { method: "PUT", path: "/readers/1", body: `{"name":"Nour Haddad"}` },
    Write { method: "POST", path: "/subscriptions", body: scene.subscription_json(1, 3, price) },
    Write { method: "POST", path: "/subscriptions/1/void" },
    Write { method: "POST", path: "/entries", body: cost },
    Write { method: "POST", path: "/entries", body: advertisement },
    Write { method: "POST", path: "/entries/1/void" },
    Write { method: "POST", path: "/issues/1/shipment", body: `{}` },
    Write { method: "POST", path: "/deliveries", body: delivery.finish() },
    Write { method: "PUT", path: "/deliveries/1", body: terms.finish() },
    Write { method: "PUT", path: "/deliveries/1/report", body: `{"sold":3,"returned":2}` },
    Write { method: "DELETE", path: "/deliveries/1/report" },
    Write { method: "DELETE", path: "/deliveries/1" },
    Write { method: "DELETE", path: "/issues/1/shipment" },
  ]
}

// A row's xmin changes whenever it's written, even with the values that it already had.
fn stored_rows() -> List<List<Text?>> {
  test_db.rows("""
    select xmin::text, account::text from account
    union all select xmin::text, issue::text from issue
    union all select xmin::text, reader::text from reader
    union all select xmin::text, subscription::text from subscription
    union all select xmin::text, share::text from share
    union all select xmin::text, entry::text from entry
    union all select xmin::text, delivery::text from delivery
    order by 2
    """)
}

fn expect_only_first_reply(write: Write, key: Str, first: Reply) {
  before = stored_rows()
  again = write.send(key)
  expect (write.path, again.status(), again.body) == (write.path, first.status(), first.body)
  expect stored_rows() == before
}

test "a retry of any write gets the first reply and saves nothing, at once or after a restart" {
  with_server(() => {
    writes = every_write()
    var replies = List<Reply>()
    for at, write in writes {
      reply = write.send("key-{at}")
      expect reply.status() is 200 | 201 | 204
      expect_only_first_reply(write, "key-{at}", reply)
      replies.push(reply)
    }

    kill()
    scenarios.wait(23h)
    start([])
    for at, write in writes { expect_only_first_reply(write, "key-{at}", replies[at]) }
  })
}

test "a cost or an advertisement is entered once, whatever fails the first time" {
  set_time_limit(5m)
  write = Write { method: "POST", path: "/entries", body: each(cost, advertisement) }
  with_server(() => {
    scene.add_issues(1, 1)
    _ = simulate(() => write.send("invoice-1"))
    expect write.send("invoice-1").status() == 201
    expect publisher().get("/entries").int_at("items.size") == 1
  })
}

test "a payment and its retries that arrive together are counted once" {
  set_time_limit(5m)
  (path, body) =
    each(("/entries", copy cost), ("/subscriptions", scene.subscription_json(1, 3, dollars("100"))))
  write = Write { method: "POST", path, body }
  with_server(() => {
    scene.add_issues(1, 1)
    _ = scene.add_reader("Nour")
    replies = simulate(only: [], () => tasks.map_index(3, _ => write.send("receipt-1")))
    expect replies.all(reply => reply.status() == 201 and reply.body == replies[0].body)
    expect publisher().get(write.path).int_at("items.size") == 1
  })
}

test "a key stands for one payment, and an equal payment under another key counts too" {
  with_server(() => {
    scene.add_issues(1, 1)
    write = Write { method: "POST", path: "/entries", body: cost }
    expect write.send("invoice-1").int_at("id") == 1
    expect Write { ..copy write, body: advertisement }.send("invoice-1").status() == 409
    expect write.send("invoice-2").int_at("id") == 2
    expect publisher().get("/reports/profit/1").json_at("costs") == "10.00"
  })
}
