// The publisher's report of how many subscriptions are renewed when their last issue has shipped.
import format { Flat }
import json { Json }
import sql { Row }
import server/db { Tx }
import server/http
import server/verbs { Verbs }
import ./access { Publisher, User }

pub fn add_routes(edit router: http.Router<User>) { router.query("GET /reports/renewals", show) }

type Percent = Decimal(1)

// Of the subscriptions that have ended, some were renewed at once, and some only after a gap.
data Counts is Json, Row { due: Int, renewed: Int, came_back: Int }

data Outcome { counts: Flat<Counts>, renewed_percent: Percent? }
Outcome is Json { writes_null = true }

// There's no rate until someone is due.
fn Counts.outcome(self) -> Outcome {
  Outcome {
    counts: Flat(self),
    renewed_percent: Percent.from_ratio(@renewed * 100, @due, :half_up),
  }
}

data Ending is Row { last_issue: Int, counts: Counts }
data IssueOutcome is Json { last_issue: Int, outcome: Flat<Outcome> }
data Renewals is Json { overall: Flat<Outcome>, issues: List<IssueOutcome> }

fn show(publisher: Publisher, edit tx: Tx) -> Renewals {
  subscriptions = access.subscriptions(publisher.staff).where("not is_void")

  // A `turn` is an issue at which a reader's copies change. Some `ended` just before it, some are
  // `started` with it, and that leaves them with the copies `held`. If they hold none, their next
  // turn is their first issue back. Nothing ends just before that one, so its starts aren't also
  // counted as renewals.
  endings = tx.all<Ending>("""
    select issue.number as last_issue, sum(ended)::bigint as due,
      sum(least(ended, started))::bigint as renewed,
      sum(case when held = 0 then least(ended, started_next) else 0 end)::bigint as came_back
    from (
      select at_issue, sum(ends) as ended, sum(starts) as started,
        sum(sum(starts - ends)) over so_far as held,
        coalesce(lead(sum(starts)) over so_far, 0) as started_next
      from {subscriptions}, lateral (
        values (subscription.first_issue, 1, 0), (subscription.last_issue + 1, 0, 1)
      ) edge (at_issue, starts, ends)
      group by reader_id, at_issue
      window so_far as (partition by reader_id order by at_issue)) turn
    join {access.issues(publisher.staff)} on issue.number = turn.at_issue - 1
    where ended > 0 and issue.shipped_on is not null
    group by issue.number
    order by issue.number
    """)

  overall = Counts {
    due: endings.sum(ending => ending.counts.due),
    renewed: endings.sum(ending => ending.counts.renewed),
    came_back: endings.sum(ending => ending.counts.came_back),
  }

  Renewals {
    overall: Flat(overall.outcome()),
    issues: endings.map(ending => {
      IssueOutcome { last_issue: ending.last_issue, outcome: Flat(ending.counts.outcome()) }
    }),
  }
}
