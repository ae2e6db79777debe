// The people and libraries that subscribe. They have no accounts, since staff act for them.
import error
import json { Json }
import sql { Row }
import unicode
import server/db { Page, PageRequest, Tx }
import server/http { Created }
import server/row
import server/row_ids { Id }
import server/verbs { Verbs }
import ./access { Readers, Staff, User }
import ./fields { Name, Paging }

pub fn add_routes(edit router: http.Router<User>) {
  router.change("POST /readers", add_reader)
  router.query("GET /readers", list_readers)
  router.change("PUT /readers/:id", replace_details)
}

type Address = Text where it.char_count() <= 1000

data Details is Json { name: Name, address: Address = "" }
data Reader is Json, Row { id: Id<Readers>, name: Text, address: Text }

// Fails with 404 if there's no such reader.
pub fn must_exist(staff: Staff, edit tx: Tx, id: Int) {
  _ = error.found(tx.find<Reader>(access.readers(staff), id))
}

fn add_reader(staff: Staff, edit tx: Tx, new: Details) -> Created<Reader> {
  Created(row.required(tx.execute_one<Reader>("""
    insert into {access.readers(staff)} (name, address) values ({new.name}, {new.address})
    returning *
    """)))
}

// Postgres refuses a NUL in any other text, but a search never reaches it.
type Part = Text where not it.has('\0'), "can't have a NUL"

data Search is http.Query { name: Part? = none }

fn list_readers(staff: Staff, edit tx: Tx, search: Search, paging: Paging) -> Page<Reader> {
  var rows = access.readers(staff)
  if search.name is some(part) {
    ids = find_matches(staff, edit tx, part, paging.page())
    rows = rows.where("id = any({ids})")
  }

  tx.page<Reader>(rows, "id", paging.page())
}

data Named is Row { id: Int, name: Text }

const names_at_once = 1000

// Returns enough ids to fill the wanted page and show whether there's another. Names are compared
// here, since what Postgres makes of case and accents depends on how the database was set up.
fn find_matches(staff: Staff, edit tx: Tx, part: Str, wanted: PageRequest) -> List<Int> {
  key = search_key(part)
  var ids = List<Int>(), after = wanted.after
  while ids.size <= wanted.limit {
    batch = tx.page<Named>(access.readers(staff), "id", PageRequest { after, limit: names_at_once })
    for reader in batch.items {
      if search_key(reader.name).contains(key) { ids.push(reader.id) }
    }

    after = batch.next else break
  }

  ids
}

// Leaves out case, and the marks on Latin and Arabic letters. `text_search.fold` would also merge
// different letters, such as ى and ي.
fn search_key(text: Str) -> Text {
  var kept = "", keeps_marks = false
  for c in unicode.nfd(text).chars {
    if unicode.category(c) != :nonspacing_mark {
      keeps_marks = unicode.script(c) is not :latin | :arabic | :common

      // Unicode doesn't take these apart into an alef and its hamza.
      kept.push_char(if c is 'ٱ' | 'ٲ' | 'ٳ' { 'ا' } else { c })
    } else if keeps_marks {
      kept.push_char(c)
    }
  }

  unicode.nfc(unicode.fold_full(kept))
}

fn replace_details(staff: Staff, edit tx: Tx, id: Int, new: Details) -> Reader {
  error.found(tx.execute_one<Reader>("""
    update {access.readers(staff)} set name = {new.name}, address = {new.address}
    where id = {id} returning *
    """))
}
