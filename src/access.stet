// Who is calling, and which rows they may reach. A statement can only get a table from one of these
// functions, and each asks for a caller who may use it.

import error
import json { Json }
import keys
import sql { Row }
import server/auth
import server/db { Tx }
import server/http
import server/rate
import server/row_ids
import server/tables
import server/verbs

// ## Callers

// In order of rank, since the library knows a role by its number. The publisher counts as staff.
pub type Role = shop | staff | publisher
pub Role is Json
pub Role is Row

// Who sent a request. There's no `token_hash` if they used the admin's token.
pub type User { account_id: Int, token_hash: [u8; 32]? }
  // No stored token signs in as account 1, since it would outlive a change of the setting.
  claim (@account_id == 1) == (@token_hash is none)

// An idempotency key belongs to this, so it's the same for each of an account's tokens.
fn account_name(user: User) -> Text { "{user.account_id}" }

// The first migration adds this account, which is a publisher's.
pub const admin_id = 1
const admin = User { account_id: admin_id, token_hash: none }

data TokenOwner is Row { id: Int, role: Role }

// The admin's token is a setting. Every other is stored, as its hash.
pub fn sign_in(request: http.SignInRequest, admin_token: keys.Key) -> auth.SignIn<User> {
  proof = auth.verify_key("ADMIN_TOKEN", request.bearer(), admin_token) catch e {
    return auth.key_unavailable(e)
  }

  if proof is not none {
    return auth.by_proof_lookup_with_id(
      proof,
      _ => :found(admin, Int(Role.publisher)),
      account_name,
    )
  }

  auth.by_hash_with_id(request.bearer(), find_user, account_name)
}

fn find_user(take token_hash: [u8; 32]) -> auth.LookupResult<User> {
  owner = Accounts.whole().find_by_token<TokenOwner>("token_hash", token_hash) else return :unknown
  if owner.id == admin_id { return :unknown }
  :found(User { account_id: owner.id, token_hash }, Int(owner.role))
}

// A client signs in before it sends its body, and can hold that back until its token has been
// revoked. So each caller below looks again, which for a change is in the same transaction.
fn must_still_have_token(user: User, edit tx: Tx) {
  hash = user.token_hash else return
  owner = tx.one<Int>("select id from {Accounts.rows()} where token_hash = {hash}")
  if owner != user.account_id { fail error.new(401, code: "token_revoked") }
}

pub check Staff {}

pub Staff is verbs.Caller<User> {
  checks = ["token"]
  fn admit(take by: http.Staff<User>, _given: (), edit tx: Tx) -> Staff {
    must_still_have_token(by.id, edit tx)
    Staff {}
  }
}

pub check Publisher { pub readonly staff: Staff }

pub Publisher is verbs.Caller<User> {
  checks = ["token", "publisher"]
  role = Int(Role.publisher)
  fn admit(take by: http.Staff<User>, _given: (), edit tx: Tx) -> Publisher {
    must_still_have_token(by.id, edit tx)
    Publisher { staff: Staff {} }
  }
}

// Staff have no `shop_id`.
pub check ShopOrStaff { shop_id: Int? }

// A write's idempotency key is stored for a day, so with no limit a shop could fill the disk.
const shop_writes = rate.Rate { name: "shop_writes", n: 500, per: 1h }

pub ShopOrStaff is verbs.Caller<User> {
  checks = ["token"]

  fn enter(by: http.MaybeStaff<User>, request: http.Request) {
    if by.staff is none and request.method is not "GET" | "HEAD" {
      rate.enforce(shop_writes, account_name(by.caller.id))
    }
  }

  fn admit(take by: http.MaybeStaff<User>, _given: (), edit tx: Tx) -> ShopOrStaff {
    user = by.caller.id
    must_still_have_token(user, edit tx)
    ShopOrStaff { shop_id: if by.staff is none { user.account_id } else { none } }
  }
}

// ## Tables

pub type Accounts {}

Accounts is tables.Shared {
  name = "account"
  fixed = ["role"]
}

// This allows an `Id<Accounts>`. A change that replies with a row's text needs one, so that the
// reply isn't repeated after the row has been deleted.
pub Accounts is row_ids.Table {
  Key = Int
  fn column() -> row_ids.Column { Accounts.whole().ids_in("id") }
}

pub fn accounts(_: Publisher) -> sql.Writable<Accounts, sql.Everyone> { Accounts.rows() }

pub fn shops(_: Staff) -> sql.Rows<Accounts> { Accounts.rows().where("role = 'shop'").read_only() }

// Staff reach every shop, and a shop only itself.
pub fn reachable_shops(user: ShopOrStaff) -> sql.Rows<Accounts> {
  shop_id = user.shop_id else return shops(Staff {})
  Accounts.rows().where("id = {shop_id}").read_only()
}

pub type Issues {}

Issues is tables.Shared {
  name = "issue"
  fixed = ["number"]
}

pub Issues is row_ids.Table {
  Key = Int
  fn column() -> row_ids.Column { Issues.whole().ids_in("number") }
}

pub fn issues(_: Staff) -> sql.Writable<Issues, sql.Everyone> { Issues.rows() }

// A shop's statement needs to know which of its deliveries are on sale.
pub fn shipped_issues(_: ShopOrStaff) -> sql.Rows<Issues> {
  Issues.rows().where("shipped_on is not null").read_only()
}

pub type Readers {}
Readers is tables.Shared { name = "reader" }

pub Readers is row_ids.Table {
  Key = Int
  fn column() -> row_ids.Column { Readers.whole().ids_in("id") }
}

pub fn readers(_: Staff) -> sql.Writable<Readers, sql.Everyone> { Readers.rows() }

pub type Subscriptions {}
Subscriptions is tables.Shared { name = "subscription" }

pub fn subscriptions(_: Staff) -> sql.Writable<Subscriptions, sql.Everyone> { Subscriptions.rows() }

pub type Shares {}
Shares is tables.Shared { name = "share" }

pub fn shares(_: Staff) -> sql.Writable<Shares, sql.Everyone> { Shares.rows() }

pub type Entries {}
Entries is tables.Shared { name = "entry" }

pub Entries is row_ids.Table {
  Key = Int
  fn column() -> row_ids.Column { Entries.whole().ids_in("id") }
}

pub fn entries(_: Staff) -> sql.Writable<Entries, sql.Everyone> { Entries.rows() }

pub type Deliveries {}

Deliveries is tables.Shared {
  name = "delivery"
  fixed = ["shop_id", "issue"]
}

pub fn deliveries(_: Staff) -> sql.Writable<Deliveries, sql.Everyone> { Deliveries.rows() }

// Staff reach every delivery, and a shop only its own.
pub fn reachable_deliveries(user: ShopOrStaff) -> sql.Writable<Deliveries, sql.Everyone> {
  shop_id = user.shop_id else return Deliveries.rows()
  Deliveries.rows().where("shop_id = {shop_id}")
}

pub type Payments {}
Payments is tables.Shared { name = "payment" }

pub fn payments(_: Staff) -> sql.Writable<Payments, sql.Everyone> { Payments.rows() }

// Staff read every payment, and a shop only its own.
pub fn reachable_payments(user: ShopOrStaff) -> sql.Rows<Payments> {
  shop_id = user.shop_id else return Payments.rows().read_only()
  Payments.rows().where("shop_id = {shop_id}").read_only()
}
