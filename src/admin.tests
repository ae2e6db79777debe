// Only the current ADMIN_TOKEN signs in as account 1.
import keys
import sql
import server/db { Schema }
import server/scenarios { TestClient, start }
import server/test_db
import ./database
import ./main
import ./scene { publisher, with_server, with_token }

with scenarios, Keys, keys.KeyChecks = scene.fake_keys()

// Restarts the server with another ADMIN_TOKEN, and returns a client who has it.
fn change_admin_token() -> TestClient {
  token: Str = "the token that replaces the first"
  Keys.put("ADMIN_TOKEN", token.bytes)
  start([])
  with_token("new admin", token)
}

fn reads_report(client: TestClient) -> Int { client.get("/reports/owed").status() }

test "someone who learned ADMIN_TOKEN is shut out when it's changed" {
  with_server(() => {
    spare = publisher().post("/accounts/1/token", "")
    admin = change_admin_token()
    expect reads_report(publisher()) == 401 and reads_report(admin) == 200
    if spare.status() == 201 {
      expect reads_report(with_token("thief", spare.text_at("token"))) == 401
    }
  })
}

test "a token that an earlier version stored for account 1 is refused, and others' still work" {
  earlier_steps = database.Migrations.steps[..17]
  inserts: List<Sql> = [
    "update account set token_hash = sha256('spare') where id = 1",
    "insert into account (name, role, token_hash) values ('Samir', 'publisher', sha256('samir'))",
  ]
  test_db.run(main.main, earlier_steps, inserts: inserts, () => {
    admin = change_admin_token()
    expect reads_report(with_token("Samir", "samir")) == 200
    expect reads_report(admin) == 200
    expect reads_report(publisher()) == 401
    expect reads_report(with_token("thief", "spare")) == 401
  })
}
