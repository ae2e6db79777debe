// Issues are numbered one after another, and ship in that order, whenever they're ready.
import error
import json { Json }
import sql { Row }
import time { Date }
import server/db { Page, Tx }
import server/http { Created }
import server/row
import server/row_ids { Id }
import server/verbs { Verbs }
import ./access { Issues, Publisher, Staff, User }
import ./fields { IssueNumber, Name, Paging }

pub fn add_routes(edit router: http.Router<User>) {
  router.change("POST /issues", add_issue)
  router.read("GET /issues", list_issues)
  router.change("PATCH /issues/:number", correct)
  router.change("POST /issues/:number/shipment", ship)
  router.change("DELETE /issues/:number/shipment", undo_shipment)
}

pub data Issue { number: Id<Issues>, title: Text, shipped_on: Date? }
pub Issue is Json { writes_null = true }
pub Issue is Row { keyed_by = ["number"] }

// Fails with 404 if there's no such issue.
pub fn find(staff: Staff, edit tx: Tx, number: Int) -> Issue {
  error.found(tx.find<Issue>(access.issues(staff), number))
}

// The issue that the books begin at, and the latest that has shipped.
pub data SoFar is Row { first: Int, last_shipped: Int? }

// Returns none if no issue has been added.
pub fn read_so_far(staff: Staff, edit tx: Tx) -> SoFar? {
  issues = access.issues(staff)
  tx.one<SoFar>("""
    select number as first,
      (select max(number) from {issues} where shipped_on is not null) as last_shipped
    from {issues} order by number limit 1
    """)
}

data NewIssue is Json { number: IssueNumber? = none, title: Name }

// The first issue may have any number, since the magazine is older than these books.
fn add_issue(staff: Staff, edit tx: Tx, new: NewIssue) -> Created<Issue> {
  issues = access.issues(staff)
  latest = tx.one<Int>("select number from {issues} order by number desc limit 1")
  number = if latest is some(last) { last + 1 } else { new.number else 1 }
  if new.number is some(given) and given != number {
    fail error.conflict("The next issue is number {number}.", code: "not_next_issue")
  }

  Created(
    row.required(
      tx.execute_one<Issue>(
        "insert into {issues} (number, title) values ({number}, {new.title}) returning *"
      )
    )
  )
}

fn list_issues(staff: Staff, paging: Paging) -> Page<Issue> {
  db.page<Issue>(access.issues(staff), "number", paging.page())
}

data Correction is Json { title: Name? = none, shipped_on: Date? = none }
  where title is not none or shipped_on is not none, "needs a title or a shipped_on"

// The database refuses a date that would put the issues out of order.
fn correct(staff: Staff, edit tx: Tx, number: Int, new: Correction) -> Issue {
  if new.shipped_on is some(day) { fields.must_not_be_future("shipped_on", day) }
  issue = find(staff, edit tx, number)
  if new.shipped_on is not none and issue.shipped_on is none {
    fail error.conflict("That issue hasn't shipped.", code: "not_shipped")
  }

  corrected = Issue {
    number: issue.number,
    title: new.title else issue.title,
    shipped_on: new.shipped_on else issue.shipped_on,
  }

  tx.save(access.issues(staff), issue, corrected)
  corrected
}

data Shipment is Json { shipped_on: Date? = none }

// The database refuses a shipment, or the undoing of one, that would put the issues out of order.
fn ship(staff: Staff, edit tx: Tx, number: Int, shipment: Shipment) -> Issue {
  issue = find(staff, edit tx, number)
  if issue.shipped_on is not none {
    fail error.conflict("That issue has already shipped.", code: "already_shipped")
  }

  shipped = Issue {
    ..copy issue,
    shipped_on: fields.past_day_or_today("shipped_on", shipment.shipped_on),
  }

  tx.save(access.issues(staff), issue, shipped)
  shipped
}

// This is for an issue that was marked as shipped by mistake.
fn undo_shipment(publisher: Publisher, edit tx: Tx, number: Int) {
  tx.must_change(
    "update {access.issues(publisher.staff)} set shipped_on = null where number = {number}"
  )
}
