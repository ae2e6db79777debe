// Who is calling, and which rows they may reach. A statement can only get a table from one of these
// functions, and each asks for a caller who may use it.

import json { Json }
import keys
import sql { Row }
import server/auth
import server/http { MaybeStaff, Staff }
import server/row_ids
import server/tables
import server/verbs

// ## Callers

// In order of rank, since the library knows a role by its number. The publisher counts as staff.
pub type Role = shop | staff | publisher
pub Role is Json
pub Role is Row

pub check Publisher { pub readonly staff: Staff<Text> }

pub Publisher is verbs.Caller<Text> {
  checks = ["publisher"]
  role = Int(Role.publisher)
  fn admit(take by: Staff<Text>, _given: (), edit _tx: verbs.NoDatabase) -> Publisher {
    Publisher { staff: by }
  }
}

// The first migration adds this account, which is a publisher's.
const admin_id: Str = "1"

data TokenOwner is Row { id: Int, role: Role }

// The admin's token is a setting. Every other is stored, as its hash.
pub fn sign_in(request: http.SignInRequest, admin_token: keys.Key) -> auth.SignIn<Text> {
  proof = auth.verify_key("ADMIN_TOKEN", request.bearer(), admin_token) catch e {
    return auth.key_unavailable(e)
  }

  if proof is not none {
    return auth.by_proof_lookup(proof, _ => :found(copy admin_id, Int(Role.publisher)))
  }

  auth.by_hash(request.bearer(), hash => {
    owner = Accounts.whole().find_by_token<TokenOwner>("token_hash", hash) else return :unknown
    :found("{owner.id}", Int(owner.role))
  })
}

// ## Tables

pub type Accounts {}

Accounts is tables.Shared {
  name = "account"
  fixed = ["role"]
}

// This allows an `Id<Accounts>`. A change that replies with a row's text needs one, so that the
// reply isn't repeated after the row has been deleted.
pub Accounts is row_ids.Table {
  Key = Int
  fn column() -> row_ids.Column { Accounts.whole().ids_in("id") }
}

pub fn accounts(_: Publisher) -> sql.Writable<Accounts, sql.Everyone> { Accounts.rows() }

pub fn shops(_: Staff<Text>) -> sql.Rows<Accounts> {
  Accounts.rows().where("role = 'shop'").read_only()
}

pub type Issues {}

Issues is tables.Shared {
  name = "issue"
  fixed = ["number"]
}

pub Issues is row_ids.Table {
  Key = Int
  fn column() -> row_ids.Column { Issues.whole().ids_in("number") }
}

pub fn issues(_: Staff<Text>) -> sql.Writable<Issues, sql.Everyone> { Issues.rows() }

pub type Readers {}
Readers is tables.Shared { name = "reader" }

pub Readers is row_ids.Table {
  Key = Int
  fn column() -> row_ids.Column { Readers.whole().ids_in("id") }
}

pub fn readers(_: Staff<Text>) -> sql.Writable<Readers, sql.Everyone> { Readers.rows() }

pub type Subscriptions {}
Subscriptions is tables.Shared { name = "subscription" }

pub fn subscriptions(_: Staff<Text>) -> sql.Writable<Subscriptions, sql.Everyone> {
  Subscriptions.rows()
}

pub type Shares {}
Shares is tables.Shared { name = "share" }

pub fn shares(_: Staff<Text>) -> sql.Writable<Shares, sql.Everyone> { Shares.rows() }

pub type Entries {}
Entries is tables.Shared { name = "entry" }

pub Entries is row_ids.Table {
  Key = Int
  fn column() -> row_ids.Column { Entries.whole().ids_in("id") }
}

pub fn entries(_: Staff<Text>) -> sql.Writable<Entries, sql.Everyone> { Entries.rows() }

pub type Deliveries {}

Deliveries is tables.Shared {
  name = "delivery"
  fixed = ["shop_id", "issue"]
}

pub fn deliveries(_: Staff<Text>) -> sql.Writable<Deliveries, sql.Everyone> { Deliveries.rows() }

// Staff reach every delivery, and a shop only its own.
pub fn reachable_deliveries(user: MaybeStaff<Text>) -> sql.Writable<Deliveries, sql.Everyone> {
  if user.staff is some(staff) { return deliveries(staff) }
  shop_id = user.caller.id.to_int() else panic("sign_in names each caller by their account's id")
  Deliveries.rows().where("shop_id = {shop_id}")
}
