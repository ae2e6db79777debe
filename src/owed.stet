// The publisher's report of the copies that readers have paid for and not yet been sent.
import format { Flat }
import json { Json }
import sql { Row }
import server/db { Page, Tx }
import server/http
import server/row
import server/verbs { Verbs }
import ./access { Publisher, User }
import ./earning { Balance, Promise }
import ./fields { Paging }
import ./money { Usd }

pub fn add_routes(edit router: http.Router<User>) {
  router.query("GET /reports/owed", show_totals)
  router.read("GET /reports/owed/readers", list_readers)
}

data OwedIssue is Json { issue: Int, copies_owed: Int, unearned: Usd }
data Totals is Json { received: Usd, balance: Flat<Balance>, issues: List<OwedIssue> }

// `received` comes from the payments, and the balance from their shares, so each checks the other.
fn show_totals(publisher: Publisher, edit tx: Tx) -> Totals {
  staff = publisher.staff
  received = row.required(
    tx.one<Usd>("select coalesce(sum(usd), 0) from {access.subscriptions(staff)} where not is_void")
  )
  promises = tx.all<Promise>("""
    select promised.issue, promised.copies, promised.usd, issue.shipped_on is not null as is_shipped
    from (
      select issue, count(*) as copies, sum(usd) as usd from {access.shares(staff)} group by issue
    ) promised
    left join {access.issues(staff)} on issue.number = promised.issue
    order by promised.issue
    """)

  Totals { received, balance: Flat(earning.balance(promises)), issues: owed_issues(promises) }
}

fn owed_issues(promises: [Promise]) -> List<OwedIssue> {
  // The lines add up to what `earning.balance` gives as unearned, and as copies owed.
  claim result.sum(owed => owed.unearned.units)
    == promises.sum(promise => if promise.is_shipped { 0 } else { promise.usd.units })
  claim result.sum(owed => owed.copies_owed)
    == promises.sum(promise => if promise.is_shipped { 0 } else { promise.copies })

  promises.filter(promise => not promise.is_shipped).map(promise => OwedIssue {
    issue: promise.issue,
    copies_owed: promise.copies,
    unearned: promise.usd,
  })
}

data OwedReader is Json, Row { reader_id: Int, name: Text, copies_owed: Int, unearned: Usd }

fn list_readers(publisher: Publisher, paging: Paging) -> Page<OwedReader> {
  staff = publisher.staff
  rows: sql.Rows<OwedReader> = """
    select reader.id as reader_id, reader.name, count(*) as copies_owed, sum(share.usd) as unearned
    from {access.readers(staff)}
    join {access.subscriptions(staff)} on subscription.reader_id = reader.id
    join {access.shares(staff)} on share.subscription_id = subscription.id
    left join {access.issues(staff)} on issue.number = share.issue
    where issue.shipped_on is null
    group by reader.id, reader.name
    """
  db.page<OwedReader>(rows, "reader_id", paging.page())
}
