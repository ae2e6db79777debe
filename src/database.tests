// Sends the database writes that no route makes today, to see that a later one couldn't either.
import keys
import sql
import server/scenarios
import server/test_db
import ./scene { dollars, pounds, with_server }

with scenarios, Keys, keys.KeyChecks = scene.fake_keys()

// Issue 1 has shipped, and 2 and 3 haven't. Subscription 1 is $100 for all three, and 2 is free.
fn with_books(test_scene: fn()) {
  with_server(() => {
    scene.add_issues(1, 3)
    reader = scene.add_reader("Nour")
    _ = scene.subscribe(reader, 3, pounds("8950000", "89500"), 1)
    _ = scene.subscribe(reader, 3, dollars("0"), 1)
    scene.ship(1)
    test_scene()
  })
}

// Returns why the database refused the statement, or "saved".
fn outcome(statement: sql.Statement) -> Text {
  with db.Pool = db.new_pool(), db.Db = test_db.of_scene() {
    _ = db.execute(statement) catch e { return "{e.detail()}" }
  }

  "saved"
}

// None of these changes what the shares add up to.
test "a subscription has one share for each of its issues, and no other" {
  with_books(() => {
    outcomes = [
      outcome("update share set issue = 4 where subscription_id = 1 and issue = 3"),
      outcome("update share set issue = 0 where subscription_id = 1 and issue = 1"),
      outcome("insert into share (subscription_id, issue, usd) values (1, 4, 0)"),
      outcome("delete from share where subscription_id = 2 and issue = 2"),
      outcome("delete from share where subscription_id = 2"),
      outcome(
        "update share set subscription_id = 1, issue = 4 where subscription_id = 2 and issue = 3"
      ),
      outcome("update subscription set last_issue = 4 where id = 1"),
      outcome("update subscription set first_issue = 2 where id = 1"),
      outcome("update subscription set first_issue = 2, last_issue = 4 where id = 1"),
      outcome("update subscription set is_void = true where id = 2"),
      outcome("""
        insert into subscription (reader_id, first_issue, last_issue, amount, currency, paid_on, usd)
        values (1, 1, 3, 0, 'USD', '2027-03-01', 0)
        """),
    ]
    for refusal in outcomes { expect refusal.contains("one_share_for_each_issue") }

    twice = outcome("insert into share (subscription_id, issue, usd) values (1, 3, 0)")
    expect twice.contains("share_pkey")
    expect outcome("update share set issue = issue") == "saved"
  })
}
