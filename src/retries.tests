// A request that's sent again under its idempotency key isn't counted twice, on any route.
import keys
import tasks
import server/scenarios { Reply, kill, start }
import ./scene { dollars, publisher, with_server }
import ./writes { Write, advertisement, cost, every_write, stored_rows }

with scenarios, Keys, keys.KeyChecks = scene.fake_keys()

fn expect_only_first_reply(write: Write, key: Str, first: Reply) {
  before = stored_rows()
  again = write.send(key)
  expect (write.path, again.status(), again.body) == (write.path, first.status(), first.body)
  expect stored_rows() == before
}

test "a retry of any write gets the first reply and saves nothing, at once or after a restart" {
  with_server(() => {
    var replies = List<Reply>()
    for at, write in every_write() {
      reply = write.send("key-{at}")
      expect reply.status() is 200 | 201 | 204
      expect_only_first_reply(write, "key-{at}", reply)
      replies.push(reply)
    }

    kill()
    scenarios.wait(23h)
    start([])
    for at, write in every_write() { expect_only_first_reply(write, "key-{at}", replies[at]) }
  })
}

test "a cost or an advertisement is entered once, whatever fails the first time" {
  set_time_limit(5m)
  write = Write { method: "POST", path: "/entries", body: each(cost, advertisement) }
  with_server(() => {
    scene.add_issues(1, 1)
    _ = simulate(() => write.send("invoice-1"))
    expect write.send("invoice-1").status() == 201
    expect publisher().get("/entries").int_at("items.size") == 1
  })
}

test "a shop's payment is entered once, whatever fails the first time" {
  set_time_limit(5m)
  with_server(() => {
    body = scene.payment_json(scene.add_account("Antoine", "shop").id, dollars("10"))
    write = Write { method: "POST", path: "/payments", body }
    _ = simulate(() => write.send("receipt-1"))
    expect write.send("receipt-1").status() == 201
    expect publisher().get("/payments").int_at("items.size") == 1
  })
}

test "a subscription is entered once, even if the first reply is lost" {
  set_time_limit(5m)
  with_server(() => {
    scene.add_issues(1, 1)
    body = scene.subscription_json(scene.add_reader("Nour"), 3, dollars("100"))
    client = publisher().with_header("idempotency-key", "receipt-1")
    _ = simulate(only: [:lost_reply], () => client.post("/subscriptions", body))
    expect client.post("/subscriptions", body).status() == 201
    expect publisher().get("/subscriptions").int_at("items.size") == 1
  })
}

test "a shop's payment that's sent twice is listed and credited once, and one void takes it off" {
  with_server(() => {
    shop = scene.add_account("Antoine", "shop").id
    staff = scene.add_staff()
    keyed = staff.with_header("idempotency-key", "receipt-1")
    for _ in 0..2 {
      expect keyed.post("/payments", scene.payment_json(shop, dollars("10"))).int_at("id") == 1
    }

    statement = "/shops/{shop}/statement"
    expect staff.get(statement).json_at("credit.USD") == "10.00"
    expect staff.post("/payments/1/void", "").status() == 204
    expect staff.get(statement).json_at("credit.USD") == "0.00"
    expect staff.get("/payments?shop_id={shop}").int_at("items.size") == 1
  })
}

test "a payment and its retries that arrive together are counted once" {
  set_time_limit(5m)
  (path, body) = each(
    ("/entries", copy cost),
    ("/subscriptions", scene.subscription_json(1, 3, dollars("100"))),
    ("/payments", scene.payment_json(2, dollars("100"))),
  )
  write = Write { method: "POST", path, body }
  with_server(() => {
    scene.add_issues(1, 1)
    _ = scene.add_reader("Nour")
    _ = scene.add_account("Antoine", "shop")
    replies = simulate(only: [], () => tasks.map_index(3, _ => write.send("receipt-1")))
    expect replies.all(reply => reply.status() == 201 and reply.body == replies[0].body)
    expect publisher().get(write.path).int_at("items.size") == 1
  })
}

test "a key stands for one payment, and an equal payment under another key counts too" {
  with_server(() => {
    scene.add_issues(1, 1)
    write = Write { method: "POST", path: "/entries", body: cost }
    expect write.send("invoice-1").int_at("id") == 1
    expect Write { ..copy write, body: advertisement }.send("invoice-1").status() == 409
    expect write.send("invoice-2").int_at("id") == 2
    expect publisher().get("/reports/profit/1").json_at("costs") == "10.00"
  })
}

test "a key belongs to an account, whichever of its tokens sent it" {
  with_server(() => {
    scene.add_issues(1, 1)
    (rima, samir) = (scene.add_account("Rima", "staff"), scene.add_account("Samir", "staff"))
    ids = [rima.id, rima.id, samir.id].map(account => {
      clerk = scene.with_new_token("clerk", account).with_header("idempotency-key", "invoice-1")
      clerk.post("/entries", cost).int_at("id")
    })

    expect ids == [1, 1, 2]
  })
}
