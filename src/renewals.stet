// The publisher's report of how many readers stay when their last issue has shipped.
import format { Flat }
import json { Json }
import sql { Row }
import server/db { Tx }
import server/http
import server/verbs { Verbs }
import ./access { Publisher, User }

pub fn add_routes(edit router: http.Router<User>) { router.query("GET /reports/renewals", show) }

type Percent = Decimal(1)

// Of the readers who were due to renew, some did with no issue missed, and some came back later.
data Counts is Json, Row { due: Int, renewed: Int, came_back: Int }

data Outcome { counts: Flat<Counts>, renewed_percent: Percent? }
Outcome is Json { writes_null = true }

// There's no rate until someone is due.
fn Counts.outcome(self) -> Outcome {
  Outcome {
    counts: Flat(self),
    renewed_percent: Percent.from_ratio(@renewed * 100, @due, :half_up),
  }
}

data Ending is Row { last_issue: Int, counts: Counts }
data IssueOutcome is Json { last_issue: Int, outcome: Flat<Outcome> }
data Renewals is Json { overall: Flat<Outcome>, issues: List<IssueOutcome> }

fn show(publisher: Publisher, edit tx: Tx) -> Renewals {
  subscriptions = access.subscriptions(publisher.staff).where("not is_void")

  // A reader with several copies that end together is due once. Those are merged before the join,
  // or it would pair each of a bulk reader's copies with each of the later ones.
  //
  // A sequel has to start later as well as end later, or a second copy that was bought for longer
  // would pass for a renewal. But any subscription that ends later can keep the reader from missing
  // an issue.
  endings = tx.all<Ending>("""
    select last_issue, count(*) as due,
      count(*) filter (where sequel_from <= last_issue + 1) as renewed,
      count(*) filter (where later_from > last_issue + 1) as came_back
    from (
      select ended.last_issue, min(later.first_issue) as later_from,
        min(later.first_issue) filter (where later.first_issue > ended.first_issue) as sequel_from
      from (
        select reader_id, last_issue, min(first_issue) as first_issue
        from {subscriptions} group by reader_id, last_issue) ended
      join {access.issues(publisher.staff)} on issue.number = ended.last_issue
      left join {subscriptions} later
        on later.reader_id = ended.reader_id and later.last_issue > ended.last_issue
      where issue.shipped_on is not null
      group by ended.reader_id, ended.last_issue) ending
    group by last_issue
    order by last_issue
    """)

  overall = Counts {
    due: endings.sum(ending => ending.counts.due),
    renewed: endings.sum(ending => ending.counts.renewed),
    came_back: endings.sum(ending => ending.counts.came_back),
  }

  Renewals {
    overall: Flat(overall.outcome()),
    issues: endings.map(ending => {
      IssueOutcome { last_issue: ending.last_issue, outcome: Flat(ending.counts.outcome()) }
    }),
  }
}
