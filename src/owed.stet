// The publisher's report of the copies that readers have paid for and not yet been sent.
import format { Flat }
import json { Json }
import sql { Row }
import server/db { Page, Tx }
import server/http
import server/row
import server/verbs { Verbs }
import ./access { Publisher, User }
import ./earning { Balance, Promise }
import ./fields { Paging }
import ./issues
import ./money { Usd }

pub fn add_routes(edit router: http.Router<User>) {
  router.query("GET /reports/owed", show_totals)
  router.query("GET /reports/owed/readers", list_readers)
}

data OwedIssue is Json { issue: Int, copies_owed: Int, unearned: Usd }
data Totals is Json { received: Usd, balance: Flat<Balance>, issues: List<OwedIssue> }

// `received` comes from the payments, and the balance from their shares, so each checks the other.
fn show_totals(publisher: Publisher, edit tx: Tx) -> Totals {
  staff = publisher.staff
  received = row.required(
    tx.one<Usd>("select coalesce(sum(usd), 0) from {access.subscriptions(staff)} where not is_void")
  )
  promises = tx.all<Promise>("""
    select promised.issue, promised.copies, promised.usd, issue.shipped_on is not null as is_shipped
    from (
      select issue, count(*) as copies, sum(usd) as usd from {access.shares(staff)} group by issue
    ) promised
    left join {access.issues(staff)} on issue.number = promised.issue
    order by promised.issue
    """)

  Totals { received, balance: Flat(earning.balance(promises)), issues: owed_issues(promises) }
}

fn owed_issues(promises: [Promise]) -> List<OwedIssue> {
  // The lines add up to what `earning.balance` gives as unearned, and as copies owed.
  claim result.sum(owed => owed.unearned.units)
    == promises.sum(promise => if promise.is_shipped { 0 } else { promise.usd.units })
  claim result.sum(owed => owed.copies_owed)
    == promises.sum(promise => if promise.is_shipped { 0 } else { promise.copies })

  promises.filter(promise => not promise.is_shipped).map(promise => OwedIssue {
    issue: promise.issue,
    copies_owed: promise.copies,
    unearned: promise.usd,
  })
}

data OwedReader is Json, Row { reader_id: Int, name: Text, copies_owed: Int, unearned: Usd }
data Waiting is Row { reader_id: Int }

// This finds the page's readers first, and then sums only their shares. Neither statement has a
// join that Postgres could do by reading a whole table, as it would for every page.
fn list_readers(publisher: Publisher, edit tx: Tx, paging: Paging) -> Page<OwedReader> {
  staff = publisher.staff
  readers = access.readers(staff)
  subscriptions = access.subscriptions(staff).where("not is_void")

  // Issues ship in order, so a copy is owed if it's of this one or a later one.
  last_shipped = issues.read_so_far(staff, edit tx)?.last_shipped
  first_owed = if last_shipped is some(number) { number + 1 } else { 0 }
  waiting: sql.Rows<Waiting> = """
    select id as reader_id from {readers}
    where (select max(last_issue) from {subscriptions} where reader_id = reader.id) >= {first_owed}
    """
  page = tx.page<Waiting>(waiting, "reader_id", paging.page())
  [first, ..] = page.items else return Page { items: [], next: none }
  last = page.items[page.items.size - 1]

  // Every share is within its subscription's issues. Saying so tells Postgres that they're few,
  // even before it has statistics, or it would spend longer compiling this than running it.
  items = tx.all<OwedReader>("""
    select reader_id, (select name from {readers} where reader.id = subscription.reader_id),
      sum(owed.copies)::bigint as copies_owed, sum(owed.usd) as unearned
    from {subscriptions}, lateral (
      select count(*) filter (where issue >= {first_owed}) as copies,
        coalesce(sum(share.usd) filter (where issue >= {first_owed}), 0) as usd
      from {access.shares(staff)}
      where subscription_id = subscription.id
        and issue between subscription.first_issue and subscription.last_issue) owed
    where reader_id between {first.reader_id} and {last.reader_id} and last_issue >= {first_owed}
    group by reader_id
    order by reader_id
    """)
  Page { items, next: page.next }
}
