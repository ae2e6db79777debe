// What shops pay. A payment belongs to a shop and a currency, and not to any one issue.
import error
import json { Json }
import sql { Row }
import time { Date }
import server/db { Page, Tx }
import server/http { Created }
import server/row
import server/verbs { Verbs }
import ./access { ShopOrStaff, Staff, User }
import ./accounts
import ./fields { Paging }
import ./money { Currency, Money, NewMoney, Usd }

pub fn add_routes(edit router: http.Router<User>) {
  router.change("POST /payments", add_payment)
  router.read("GET /payments", list_payments)
  router.change("POST /payments/:id/void", void)
}

// `toward` is the currency of the bills that it settles.
data Payment is Json, Row {
  id: Int,
  shop_id: Int,
  paid: Money,
  paid_on: Date,
  toward: Currency,
  usd: Usd,
  is_void: Bool,
}

data NewPayment is Json {
  shop_id: Int,
  paid: NewMoney,
  paid_on: Date? = none,
  toward: Currency? = none,
}

// Fails with 400 for dollars toward pounds, since they have no rate to say how many they settle.
fn NewPayment.currency_settled(self) -> Currency {
  toward = @toward else @paid.currency
  error.check_field(
    "toward",
    if @paid.currency == :usd and toward == :lbp { none } else { some(toward) },
    "can't be LBP for dollars, so enter them as pounds at the agreed rate",
  )
}

fn add_payment(staff: Staff, edit tx: Tx, new: NewPayment) -> Created<Payment> {
  usd = fields.value_in_dollars("paid", new.paid)
  paid_on = fields.past_day_or_today("paid_on", new.paid_on)
  toward = new.currency_settled()
  accounts.shop_must_exist(edit tx, access.shops(staff), new.shop_id)

  Created(row.required(tx.execute_one<Payment>("""
    insert into {access.payments(staff)} (shop_id, amount, currency, rate, paid_on, toward, usd)
    values ({new.shop_id}, {new.paid.amount}, {new.paid.currency}, {new.paid.rate},
      {paid_on}, {toward}, {usd})
    returning *
    """)))
}

data Filter is http.Query { shop_id: Int? = none }

fn list_payments(user: ShopOrStaff, filter: Filter, paging: Paging) -> Page<Payment> {
  var rows = access.reachable_payments(user)
  if filter.shop_id is some(id) { rows = rows.where("shop_id = {id}") }
  db.page<Payment>(rows, "id", paging.page())
}

// Takes a mistaken payment off the books. Its row stays, as a record of what was entered.
fn void(staff: Staff, edit tx: Tx, id: Int) {
  tx.must_change("update {access.payments(staff)} set is_void = true where id = {id}")
}
