// The publisher adds accounts for staff and for shops, and hands out their tokens.
import error
import json { Json }
import sql { Row }
import server/auth
import server/db { Page, Tx }
import server/http { Created }
import server/row
import server/row_ids { Id }
import server/verbs { Verbs }
import ./access { Accounts, Publisher, Role, Staff, User }
import ./fields { Name, Paging }

pub fn add_routes(edit router: http.Router<User>) {
  router.change("POST /accounts", add_account)
  router.read("GET /accounts", list_accounts)
  router.read("GET /shops", list_shops)
  router.change("DELETE /accounts/:id/token", revoke_token)
}

// A token is never stored, so a retry can't be sent the same one. It gets a new one.
pub fn add_token_route(edit router: http.Router<User>) {
  router.change("POST /accounts/:id/token", replace_token, key: :ignored)
}

data NewAccount is Json { name: Name, role: Role }
data Account is Json, Row { id: Id<Accounts>, name: Text, role: Role }

// Fails with 404 if the id isn't that of one of these shops.
pub fn shop_must_exist(edit tx: Tx, shops: sql.Rows<Accounts>, id: Int) {
  _ = error.found(tx.one<Int>("select id from {shops} where id = {id}"))
}

fn add_account(publisher: Publisher, edit tx: Tx, new: NewAccount) -> Created<Account> {
  Created(row.required(tx.execute_one<Account>("""
    insert into {access.accounts(publisher)} (name, role) values ({new.name}, {new.role})
    returning id, name, role
    """)))
}

fn list_accounts(publisher: Publisher, paging: Paging) -> Page<Account> {
  db.page<Account>(access.accounts(publisher), "id", paging.page())
}

fn list_shops(staff: Staff, paging: Paging) -> Page<Account> {
  db.page<Account>(access.shops(staff), "id", paging.page())
}

// The account's last token stops working.
fn replace_token(publisher: Publisher, edit tx: Tx, id: Int) -> http.Response {
  token = auth.new_token()
  store_token(publisher, edit tx, id, token.hash)
  http.json_with_token(201, "token", token)
}

fn revoke_token(publisher: Publisher, edit tx: Tx, id: Int) {
  store_token(publisher, edit tx, id, none)
}

fn store_token(publisher: Publisher, edit tx: Tx, id: Int, hash: [u8; 32]?) {
  if id == access.admin_id {
    fail error.conflict(
      "This account's token is a setting. To replace or revoke it, change ADMIN_TOKEN and restart.",
      code: "admin_token_is_a_setting",
    )
  }

  tx.must_change("update {access.accounts(publisher)} set token_hash = {hash} where id = {id}")
}
