// Advertisements and costs. Each is one payment, in or out, that belongs to one issue.
import json { Json }
import sql { Row }
import time { Date }
import server/db { Page, Tx }
import server/http { Created }
import server/row
import server/row_ids { Id }
import server/verbs { Verbs }
import ./access { Entries, Staff, User }
import ./fields { Name, Paging }
import ./issues
import ./money { Money, NewMoney, Usd }

pub fn add_routes(edit router: http.Router<User>) {
  router.change("POST /entries", add_entry)
  router.read("GET /entries", list_entries)
  router.change("POST /entries/:id/void", void)
}

type Kind = advertisement | cost
Kind is Json
Kind is Row

data Entry is Json, Row {
  id: Id<Entries>,
  kind: Kind,
  issue: Int,
  description: Text,
  paid: Money,
  paid_on: Date,
  usd: Usd,
  is_void: Bool,
}

data NewEntry is Json {
  kind: Kind,
  issue: Int,
  description: Name,
  paid: NewMoney,
  paid_on: Date? = none,
}

// The issue may have shipped already, since bills and advertisers' money often come late.
fn add_entry(staff: Staff, edit tx: Tx, new: NewEntry) -> Created<Entry> {
  usd = fields.value_in_dollars("paid", new.paid)
  paid_on = fields.past_day_or_today("paid_on", new.paid_on)
  _ = issues.find(staff, edit tx, new.issue)

  Created(row.required(tx.execute_one<Entry>("""
    insert into {access.entries(staff)} (kind, issue, description, amount, currency, rate, paid_on, usd)
    values ({new.kind}, {new.issue}, {new.description},
      {new.paid.amount}, {new.paid.currency}, {new.paid.rate}, {paid_on}, {usd})
    returning *
    """)))
}

data Filter is http.Query { issue: Int? = none, kind: Kind? = none }

fn list_entries(staff: Staff, filter: Filter, paging: Paging) -> Page<Entry> {
  var rows = access.entries(staff)
  if filter.issue is some(number) { rows = rows.where("issue = {number}") }
  if filter.kind is some(kind) { rows = rows.where("kind = {kind}") }
  db.page<Entry>(rows, "id", paging.page())
}

// Takes a mistaken entry off the books. Its row stays, as a record of what was entered.
fn void(staff: Staff, edit tx: Tx, id: Int) {
  tx.must_change("update {access.entries(staff)} set is_void = true where id = {id}")
}
