// A subscription is one payment for a run of issues. It's valued and spread over them when it's
// entered, and each share is earned when its issue ships.
import error
import format { Flat }
import json { Json }
import sql { Row }
import time { Date }
import server/db { Page, Tx }
import server/http { Created }
import server/row
import server/verbs { Verbs }
import ./access { Staff, User }
import ./earning { Balance, Promise, Term }
import ./fields { IssueNumber, Paging }
import ./issues
import ./money { Money, NewMoney, Usd }
import ./readers
import ./starts { Gap, Run }

pub fn add_routes(edit router: http.Router<User>) {
  router.change("POST /subscriptions", subscribe)
  router.read("GET /subscriptions", list_subscriptions)
  router.query("GET /subscriptions/:id", show)
  router.change("POST /subscriptions/:id/void", void)
}

data Subscription is Json, Row {
  id: Int,
  reader_id: Int,
  first_issue: Int,
  last_issue: Int,
  paid: Money,
  paid_on: Date,
  usd: Usd,
  is_void: Bool,
}

data Progress is Json {
  subscription: Flat<Subscription>,
  balance: Flat<Balance>,
  shares: List<Promise>,
}

data NewSubscription is Json {
  reader_id: Int,
  issues: Term,
  first_issue: IssueNumber? = none,
  paid: NewMoney,
  paid_on: Date? = none,
}

data NewShare is Row { subscription_id: Int, issue: Int, usd: Usd }

fn subscribe(staff: Staff, edit tx: Tx, new: NewSubscription) -> Created<Progress> {
  usd = fields.value_in_dollars("paid", new.paid)
  paid_on = fields.past_day_or_today("paid_on", new.paid_on)
  readers.must_exist(staff, edit tx, new.reader_id)
  so_far = issues.read_so_far(staff, edit tx)
    else fail error.conflict("Add the first issue first.", code: "no_issues")

  // An earlier issue will never ship, so its share would be owed forever.
  if new.first_issue is some(chosen) and chosen < so_far.first {
    fail error.conflict("The books begin at issue {so_far.first}.", code: "before_books")
  }

  // Every other refusal comes before the one for a gap, so this can't be left to the insert.
  fields.must_be_storable(paid_on)
  first_issue = new.first_issue else find_usual_start(staff, edit tx, new.reader_id, so_far)

  id = row.required(tx.execute_one<Int>("""
    insert into {access.subscriptions(staff)}
      (reader_id, first_issue, last_issue, amount, currency, rate, paid_on, usd)
    values ({new.reader_id}, {first_issue}, {first_issue + new.issues - 1},
      {new.paid.amount}, {new.paid.currency}, {new.paid.rate}, {paid_on}, {usd})
    returning id
    """))

  var shares = List<NewShare>()
  for at, share in earning.spread(usd, new.issues) {
    shares.push(NewShare { subscription_id: id, issue: first_issue + at, usd: share })
  }

  _ = tx.insert_all(access.shares(staff), shares)
  Created(show(staff, edit tx, id))
}

// Fails with 409 if the reader lacks an issue before their last.
fn find_usual_start(staff: Staff, edit tx: Tx, reader_id: Int, so_far: issues.SoFar) -> Int {
  held = tx.all<Run>("""
    select distinct first_issue, last_issue from {access.subscriptions(staff)}
    where reader_id = {reader_id} and not is_void
      and last_issue > {so_far.last_shipped else so_far.first - 1}
    """)
  starts.usual_start(so_far.first, so_far.last_shipped, held) catch Gap { issue } {
    fail error.conflict(
      "The reader lacks issue {issue} but has a later one, so give a first_issue.",
      code: "first_issue_needed",
    )
  }
}

fn show(staff: Staff, edit tx: Tx, id: Int) -> Progress {
  subscription = error.found(tx.find<Subscription>(access.subscriptions(staff), id))
  shares = tx.all<Promise>("""
    select share.issue, 1 as copies, share.usd, issue.shipped_on is not null as is_shipped
    from {access.shares(staff)} left join {access.issues(staff)} on issue.number = share.issue
    where share.subscription_id = {id}
    order by share.issue
    """)
  Progress { subscription: Flat(subscription), balance: Flat(earning.balance(shares)), shares }
}

data Filter is http.Query { reader_id: Int? = none }

fn list_subscriptions(staff: Staff, filter: Filter, paging: Paging) -> Page<Subscription> {
  var rows = access.subscriptions(staff)
  if filter.reader_id is some(id) { rows = rows.where("reader_id = {id}") }
  db.page<Subscription>(rows, "id", paging.page())
}

// Takes a mistaken subscription off the books. Its row stays, as a record of what was entered.
fn void(staff: Staff, edit tx: Tx, id: Int) {
  tx.must_change("update {access.subscriptions(staff)} set is_void = true where id = {id}")
  tx.execute("delete from {access.shares(staff)} where subscription_id = {id}")
}
