// A subscription is one payment for a run of issues. It's valued and spread over them when it's
// entered, and each share is earned when its issue ships.
import error
import format { Flat }
import json { Json }
import sql { Row }
import time { Date }
import server/db { Page, Tx }
import server/http { Created }
import server/row
import server/verbs { Verbs }
import ./access { Staff, User }
import ./earning { Balance, Promise, Term }
import ./fields { IssueNumber, Paging }
import ./money { Money, NewMoney, Usd }
import ./readers

pub fn add_routes(edit router: http.Router<User>) {
  router.change("POST /subscriptions", subscribe)
  router.read("GET /subscriptions", list_subscriptions)
  router.query("GET /subscriptions/:id", show)
  router.change("POST /subscriptions/:id/void", void)
}

data Subscription is Json, Row {
  id: Int,
  reader_id: Int,
  first_issue: Int,
  last_issue: Int,
  paid: Money,
  paid_on: Date,
  usd: Usd,
  is_void: Bool,
}

data Progress is Json {
  subscription: Flat<Subscription>,
  balance: Flat<Balance>,
  shares: List<Promise>,
}

data NewSubscription is Json {
  reader_id: Int,
  issues: Term,
  first_issue: IssueNumber? = none,
  paid: NewMoney,
  paid_on: Date? = none,
}

data NewShare is Row { subscription_id: Int, issue: Int, usd: Usd }

fn subscribe(staff: Staff, edit tx: Tx, new: NewSubscription) -> Created<Progress> {
  usd = fields.value_in_dollars("paid", new.paid)
  paid_on = fields.past_day_or_today("paid_on", new.paid_on)
  readers.must_exist(staff, edit tx, new.reader_id)
  first_issue = starting_issue(staff, edit tx, new)

  id = row.required(tx.execute_one<Int>("""
    insert into {access.subscriptions(staff)}
      (reader_id, first_issue, last_issue, amount, currency, rate, paid_on, usd)
    values ({new.reader_id}, {first_issue}, {first_issue + new.issues - 1},
      {new.paid.amount}, {new.paid.currency}, {new.paid.rate}, {paid_on}, {usd})
    returning id
    """))

  var shares = List<NewShare>()
  for at, share in earning.spread(usd, new.issues) {
    shares.push(NewShare { subscription_id: id, issue: first_issue + at, usd: share })
  }

  _ = tx.insert_all(access.shares(staff), shares)
  Created(show(staff, edit tx, id))
}

data IssuesSoFar is Row { first: Int?, last_shipped: Int? }

// Unless staff choose, that's the next issue to ship, or the one after those that the reader has
// already paid for. If they lack one before that, either could be meant, so staff have to choose.
fn starting_issue(staff: Staff, edit tx: Tx, new: NewSubscription) -> Int {
  so_far = row.required(tx.one<IssuesSoFar>("""
    select min(number) as first, max(number) filter (where shipped_on is not null) as last_shipped
    from {access.issues(staff)}
    """))
  first = so_far.first else fail error.conflict("Add the first issue first.", code: "no_issues")

  if new.first_issue is some(chosen) {
    // An earlier issue will never ship, so its share would be owed forever.
    if chosen < first {
      fail error.conflict("The books begin at issue {first}.", code: "before_books")
    }

    return chosen
  }

  held = tx.all<Run>("""
    select distinct first_issue, last_issue from {access.subscriptions(staff)}
    where reader_id = {new.reader_id} and not is_void
      and last_issue > {so_far.last_shipped else first - 1}
    """)
  usual_start(first, so_far.last_shipped, held) catch Gap { issue } {
    // Every other refusal comes first, and the database has one of its own, for the year 0.
    if new.paid_on is some(day) { _ = tx.one<Date>("select {day}::date") }
    fail error.conflict(
      "The reader lacks issue {issue} but has a later one, so give a first_issue.",
      code: "first_issue_needed",
    )
  }
}

// The issues that one subscription promises.
data Run is Row { first_issue: Int, last_issue: Int } where first_issue <= last_issue

spec fn is_promised(held: [Run], issue: Int) -> Bool {
  any run in held { run.first_issue <= issue <= run.last_issue }
}

spec fn has_shipped(last_shipped: Int?, issue: Int) -> Bool {
  last_shipped is some(last) and issue <= last
}

spec fn lacks_none_before(first_in_books: Int, last_shipped: Int?, held: [Run], end: Int) -> Bool {
  every issue in first_in_books..end {
    has_shipped(last_shipped, issue) or is_promised(held, issue)
  }
}

// The reader lacks this issue, but has a later one.
data Gap { issue: Int }

// `held` has each of the reader's subscriptions that hasn't ended, in any order.
fn usual_start(first_in_books: Int, last_shipped: Int?, held: [Run]) -> Int {
  require if last_shipped is some(last) { last >= first_in_books }

  // The reader isn't sold an issue that will never ship, has shipped, or is already theirs.
  claim if succeeds {
    result >= first_in_books and not has_shipped(last_shipped, result)
  }

  claim if succeeds {
    every run in held { result > run.last_issue }
  }

  // They don't miss an issue while they wait for it to start.
  claim if succeeds {
    lacks_none_before(first_in_books, last_shipped, held, result)
  }

  // It only fails for a gap that's still to ship, and names the earliest.
  claim if fails Gap { issue } {
    issue >= first_in_books
      and not has_shipped(last_shipped, issue)
      and not is_promised(held, issue)
      and (any run in held { run.last_issue > issue })
      and lacks_none_before(first_in_books, last_shipped, held, issue)
  }

  var start = if last_shipped is some(last) { last + 1 } else { first_in_books }
  for run in held.sorted_by(run => run.first_issue) {
    if run.first_issue > start { fail Gap { issue: start } }
    start = max(start, run.last_issue + 1)
  }

  start
}

fn show(staff: Staff, edit tx: Tx, id: Int) -> Progress {
  subscription = error.found(tx.find<Subscription>(access.subscriptions(staff), id))
  shares = tx.all<Promise>("""
    select share.issue, 1 as copies, share.usd, issue.shipped_on is not null as is_shipped
    from {access.shares(staff)} left join {access.issues(staff)} on issue.number = share.issue
    where share.subscription_id = {id}
    order by share.issue
    """)
  Progress { subscription: Flat(subscription), balance: Flat(earning.balance(shares)), shares }
}

data Filter is http.Query { reader_id: Int? = none }

fn list_subscriptions(staff: Staff, filter: Filter, paging: Paging) -> Page<Subscription> {
  var rows = access.subscriptions(staff)
  if filter.reader_id is some(id) { rows = rows.where("reader_id = {id}") }
  db.page<Subscription>(rows, "id", paging.page())
}

// Takes a mistaken subscription off the books. Its row stays, as a record of what was entered.
fn void(staff: Staff, edit tx: Tx, id: Int) {
  tx.must_change("update {access.subscriptions(staff)} set is_void = true where id = {id}")
  tx.execute("delete from {access.shares(staff)} where subscription_id = {id}")
}
