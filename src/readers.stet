// The people and libraries that subscribe. They have no accounts, since staff act for them.
import error
import json { Json }
import sql { Row }
import server/db { Page, Tx }
import server/http { Created }
import server/row
import server/row_ids { Id }
import server/verbs { Verbs }
import ./access { Readers, Staff, User }
import ./fields { Name, Paging }

pub fn add_routes(edit router: http.Router<User>) {
  router.change("POST /readers", add_reader)
  router.read("GET /readers", list_readers)
  router.change("PUT /readers/:id", replace_details)
}

type Address = Text where it.char_count() <= 1000

data Details is Json { name: Name, address: Address = "" }
data Reader is Json, Row { id: Id<Readers>, name: Text, address: Text }

// Fails with 404 if there's no such reader.
pub fn must_exist(staff: Staff, edit tx: Tx, id: Int) {
  _ = error.found(tx.find<Reader>(access.readers(staff), id))
}

fn add_reader(staff: Staff, edit tx: Tx, new: Details) -> Created<Reader> {
  Created(row.required(tx.execute_one<Reader>("""
    insert into {access.readers(staff)} (name, address) values ({new.name}, {new.address})
    returning *
    """)))
}

data Search is http.Query { name: Text? = none }

fn list_readers(staff: Staff, search: Search, paging: Paging) -> Page<Reader> {
  var rows = access.readers(staff)
  if search.name is some(part) {
    rows = rows.where("name ilike '%' || {db.escape_like(part)} || '%'")
  }

  db.page<Reader>(rows, "id", paging.page())
}

fn replace_details(staff: Staff, edit tx: Tx, id: Int, new: Details) -> Reader {
  error.found(tx.execute_one<Reader>("""
    update {access.readers(staff)} set name = {new.name}, address = {new.address}
    where id = {id} returning *
    """))
}
