// Copies of an issue that are left with a shop, which pays for those it sells and returns the rest.
import error
import json { Json }
import sql { Row }
import server/db { Page, Tx }
import server/http { Created }
import server/row
import server/verbs { Verbs }
import ./access { ShopOrStaff, Staff, User }
import ./accounts
import ./fields { Paging }
import ./issues
import ./money { Copies, Money, NewMoney }

pub fn add_routes(edit router: http.Router<User>) {
  router.change("POST /deliveries", deliver)
  router.read("GET /deliveries", list_deliveries)
  router.change("PUT /deliveries/:id", replace_terms)
  router.change("DELETE /deliveries/:id", remove)
  router.change("PUT /deliveries/:id/report", report)
  router.change("DELETE /deliveries/:id/report", withdraw_report)
}

// `price` is what the magazine gets for each copy that's sold. `sold` and `returned` are none until
// the shop reports.
data Delivery is Row {
  id: Int,
  shop_id: Int,
  issue: Int,
  copies: Int,
  price: Money,
  sold: Int?,
  returned: Int?,
}

Delivery is Json { writes_null = true }

type Sent = Copies where it >= 1

data NewDelivery is Json { shop_id: Int, issue: Int, copies: Sent, price: NewMoney }

fn deliver(staff: Staff, edit tx: Tx, new: NewDelivery) -> Created<Delivery> {
  fields.must_be_within_limit("price", new.price, new.copies)
  _ = issues.find(staff, edit tx, new.issue)
  accounts.shop_must_exist(edit tx, access.shops(staff), new.shop_id)

  Created(
    tx.execute_one<Delivery>("""
      insert into {access.deliveries(staff)} (shop_id, issue, copies, amount, currency, rate)
      values ({new.shop_id}, {new.issue}, {new.copies},
        {new.price.amount}, {new.price.currency}, {new.price.rate})
      on conflict (shop_id, issue) do nothing returning *
      """)
      else fail error.conflict("That shop already has that issue.", code: "already_delivered")
  )
}

data Filter is http.Query { issue: Int? = none, shop_id: Int? = none }

fn list_deliveries(user: ShopOrStaff, filter: Filter, paging: Paging) -> Page<Delivery> {
  var rows = access.reachable_deliveries(user)
  if filter.issue is some(number) { rows = rows.where("issue = {number}") }
  if filter.shop_id is some(id) { rows = rows.where("shop_id = {id}") }
  db.page<Delivery>(rows, "id", paging.page())
}

fn already_reported() -> error.Error {
  error.conflict("The shop has reported. Staff can withdraw that report.", code: "already_reported")
}

data Terms is Json { copies: Sent, price: NewMoney }

// This is for sending a shop more copies, and for correcting the price or the expected rate.
fn replace_terms(staff: Staff, edit tx: Tx, id: Int, new: Terms) -> Delivery {
  fields.must_be_within_limit("price", new.price, new.copies)
  deliveries = access.deliveries(staff)
  delivery = error.found(tx.find<Delivery>(deliveries, id))
  if delivery.returned is not none and new.copies != delivery.copies { fail already_reported() }

  changed = Delivery { ..delivery, copies: new.copies, price: new.price.money() }
  tx.save(deliveries, delivery, changed)
  changed
}

fn remove(staff: Staff, edit tx: Tx, id: Int) {
  deliveries = access.deliveries(staff)
  delivery = error.found(tx.find<Delivery>(deliveries, id))
  if delivery.returned is not none { fail already_reported() }
  tx.delete(deliveries, delivery)
}

data Report is Json { sold: Copies, returned: Copies }

// A shop reports once, so that it can't rewrite what it owes. Staff may report for it. The database
// refuses a report on an issue that hasn't shipped.
fn report(user: ShopOrStaff, edit tx: Tx, id: Int, new: Report) -> Delivery {
  deliveries = access.reachable_deliveries(user)
  delivery = error.found(tx.find<Delivery>(deliveries, id))
  if new.sold + new.returned != delivery.copies {
    fail error.conflict(
      "Sales and returns have to add up to the {delivery.copies} copies that were sent.",
      code: "copies_do_not_add_up",
    )
  }

  if delivery.returned is some(earlier) and earlier != new.returned { fail already_reported() }
  row.required(
    tx.execute_one<Delivery>(
      "update {deliveries} set returned = {new.returned} where id = {id} returning *"
    )
  )
}

fn withdraw_report(staff: Staff, edit tx: Tx, id: Int) {
  tx.must_change("update {access.deliveries(staff)} set returned = null where id = {id}")
}
