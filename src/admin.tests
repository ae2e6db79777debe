// Only the current ADMIN_TOKEN signs in as account 1.
import keys
import sql
import server/db
import server/scenarios { TestClient, start }
import server/test_db
import ./scene { publisher, with_server, with_token }
import ./writes { stored_rows }

with scenarios, Keys, keys.KeyChecks = scene.fake_keys()

// Restarts the server with another ADMIN_TOKEN, and returns a client who has it.
fn change_admin_token() -> TestClient {
  token: Str = "the token that replaces the first"
  Keys.put("ADMIN_TOKEN", token.bytes)
  start([])
  with_token("new admin", token)
}

fn reads_report(client: TestClient) -> Int { client.get("/reports/owed").status() }

test "someone who learned ADMIN_TOKEN is shut out when it's changed" {
  with_server(() => {
    expect publisher().post("/accounts/1/token", "").status() == 409
    admin = change_admin_token()
    expect reads_report(publisher()) == 401 and reads_report(admin) == 200
  })
}

test "a token that an earlier version stored for account 1 is refused, and others' still work" {
  inserts: List<Sql> = [
    "update account set token_hash = sha256('spare') where id = 1",
    "insert into account (name, role, token_hash) values ('Samir', 'publisher', sha256('samir'))",
  ]
  scene.with_old_books(:stored_an_admin_token, inserts, () => {
    admin = change_admin_token()
    expect reads_report(with_token("Samir", "samir")) == 200
    expect reads_report(admin) == 200
    expect reads_report(publisher()) == 401
    expect reads_report(with_token("thief", "spare")) == 401
    expect test_db.rows("select id from account where token_hash is not null") == [[some("2")]]
  })
}

test "a token for account 1 is refused if an older copy of the server stores one later" {
  with_server(() => {
    with db.Pool = db.new_pool(), db.Db = test_db.of_scene() {
      expect db.execute("update account set token_hash = sha256('spare') where id = 1") == 1
    }

    expect reads_report(with_token("thief", "spare")) == 401
  })
}

test "nobody can make or revoke a token for account 1, and publishers are told what to change" {
  method = each("POST", "DELETE")
  with_server(() => {
    samir = scene.add_account("Samir", "publisher")
    others = [scene.add_staff(), scene.add_account("Antoine", "shop").client]
    before = stored_rows()
    for client in [publisher(), copy samir.client] {
      refusal = client.call(method, "/accounts/1/token", "")
      expect refusal.status() == 409 and refusal.text_at("code") == "admin_token_is_a_setting"
      expect refusal.text_at("error").contains("change ADMIN_TOKEN")
    }

    for client in others {
      expect client.call(method, "/accounts/1/token", "").status() == 403
    }

    expect stored_rows() == before
    expect reads_report(publisher()) == 200

    own = "/accounts/{samir.id}/token"
    replaced = samir.client.post(own, "")
    expect replaced.status() == 201 and reads_report(samir.client) == 401
    renewed = with_token("Samir", replaced.text_at("token"))
    expect renewed.delete(own).status() == 204 and reads_report(renewed) == 401
  })
}
