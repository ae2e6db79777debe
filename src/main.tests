// Runs generated histories on the server and on a plain model of the books, which is written from
// SPEC.md and README.md, counts in cents, and calls none of the server's code.
import keys
import server/scenarios { Reply, kill, start }
import ./scene { publisher, with_server }

with scenarios, Keys, keys.KeyChecks = scene.fake_keys()

const issue_count = 4

type Issue = Int where 1 <= it <= issue_count
type Either = Int where 0 <= it <= 1  // There are two readers and two shops.
type Few = Int where 1 <= it <= 7

// An amount is whole dollars, or thousands of pounds.
type Cash = dollars(u8) | pounds(thousands: u16, rate: Rate)
type Rate = Int where 1507 <= it <= 140_000

type Action =
  | subscribe(reader: Either, issues: Few, paid: Cash)
  | void_oldest
  | advertise(Issue, Cash)
  | spend(Issue, Cash)
  | deliver(shop: Either, issue: Issue, copies: Few, price: Cash)
  | report_oldest(shop: Either, returned: u8)
  | ship
  | crash

type Actions = List<Action> where it.size <= 20

fn nearest(numerator: Int, denominator: Int) -> Int {
  (2 * numerator + denominator) / (2 * denominator)
}

fn Cash.cents(self, times: Int = 1) -> Int {
  match self {
    :dollars(amount) => times * amount * 100
    :pounds(thousands, rate) => nearest(times * thousands * 100_000, rate)
  }
}

fn Cash.json(self) -> Text {
  match self {
    :dollars(amount) => scene.dollars("{amount}")
    :pounds(thousands, rate) => scene.pounds("{Int(thousands) * 1000}", "{rate}")
  }
}

data Subscription { id: Int, reader: Int, first: Int, last: Int, cents: Int }
data Delivery { id: Int, shop: Int, issue: Int, copies: Int, price: Cash, returned: Int? = none }

// Deals the cents out one at a time, from the last issue backward.
fn Subscription.share(self, issue: Int) -> Int {
  if not (@first <= issue <= @last) { return 0 }
  issues = @last - @first + 1
  @cents / issues + if @last - issue < @cents % issues { 1 } else { 0 }
}

data Books {
  shipped: Int = 0,
  subscriptions: List<Subscription> = [],
  advertising: Map<Int, Int> = Map(),
  costs: Map<Int, Int> = Map(),
  deliveries: List<Delivery> = [],
}

fn Books.returned(self, delivery: Delivery) -> Int {
  if delivery.returned is some(real) { return real }
  reports = @deliveries.filter(other => other.returned is not none)
  own = reports.filter(other => other.shop == delivery.shop)
  history = if own.is_empty() { copy reports } else { own }
  if history.is_empty() { return nearest(delivery.copies, 2) }
  nearest(
    delivery.copies * history.sum(other => @returned(other)),
    history.sum(other => other.copies),
  )
}

fn Books.revenue(self, issue: Int) -> Int {
  if issue > @shipped { return 0 }
  newsstand = @deliveries
    .filter(delivery => delivery.issue == issue)
    .sum(delivery => delivery.price.cents(delivery.copies - @returned(delivery)))
  @subscriptions.sum(paid => paid.share(issue)) + (@advertising.get(issue) else 0) + newsstand
}

fn Books.act(edit self, action: Action, readers: [Int], shops: [Int]) {
  match action {
    :subscribe(reader, issues, paid) => {
      id = scene.subscribe(readers[reader], issues, paid.json()).int_at("id")
      var first = @shipped + 1
      for held in @subscriptions {
        if held.reader == reader { first = max(first, held.last + 1) }
      }

      @subscriptions.push(Subscription {
        id,
        reader,
        first,
        last: first + issues - 1,
        cents: paid.cents(),
      })
    }
    :void_oldest => if not @subscriptions.is_empty() {
      id = @subscriptions.remove(0).id
      expect publisher().post("/subscriptions/{id}/void", "").status() == 204
    }
    :advertise(issue, paid) => {
      expect scene.enter("advertisement", issue, paid.json()).status() == 201
      @advertising.get_or_insert(issue, 0) += paid.cents()
    }
    :spend(issue, paid) => {
      expect scene.enter("cost", issue, paid.json()).status() == 201
      @costs.get_or_insert(issue, 0) += paid.cents()
    }
    :deliver(shop, issue, copies, price) => {
      reply = scene.deliver(shops[shop], issue, copies, price.json())
      if @deliveries.any(other => other.shop == shop and other.issue == issue) {
        expect reply.status() == 409
      } else {
        @deliveries.push(Delivery { id: reply.int_at("id"), shop, issue, copies, price })
      }
    }
    :report_oldest(shop, drawn) => {
      edit delivery =
        @deliveries.first_where(other => other.shop == shop and other.returned is none) else return
      returned = drawn % (delivery.copies + 1)
      reply = scene.report(publisher(), delivery.id, delivery.copies - returned, returned)
      expect reply.status() == if delivery.issue <= @shipped { 200 } else { 409 }
      if delivery.issue <= @shipped { delivery.returned = returned }
    }
    :ship => if @shipped < issue_count {
      @shipped += 1
      scene.ship(@shipped)
    }
    :crash => {
      kill()
      start([])
    }
  }
}

fn cents_at(reply: Reply, path: Str) -> Int {
  reply.json_at(path).replace(".", "").to_int() else panic("money has two places")
}

fn Books.expect_reports(self) {
  profits = publisher().get("/reports/profit")
  for issue in 1..=issue_count {
    expect cents_at(profits, "items.{issue - 1}.revenue") == @revenue(issue)
    expect cents_at(profits, "items.{issue - 1}.profit")
      == @revenue(issue) - (@costs.get(issue) else 0)
  }

  var earned = 0, copies_owed = 0
  for paid in @subscriptions {
    for issue in paid.first..=paid.last {
      if issue <= @shipped { earned += paid.share(issue) } else { copies_owed += 1 }
    }
  }

  owed = publisher().get("/reports/owed")
  received = @subscriptions.sum(paid => paid.cents)
  expect cents_at(owed, "received") == received and cents_at(owed, "earned") == earned
  expect cents_at(owed, "unearned") == received - earned
  expect owed.int_at("copies_owed") == copies_owed

  due = @subscriptions.filter(paid => paid.last <= @shipped)
  renewals = publisher().get("/reports/renewals")
  expect renewals.int_at("due") == due.size
  expect renewals.int_at("renewed") == due.count(ended => {
    @subscriptions.any(next => next.reader == ended.reader and next.first == ended.last + 1)
  })
}

// Generated steps seldom get as far as two shops with reports and estimates, so each history starts
// close to that.
const opening: List<Action> = [
  :deliver(0, 1, 7, :dollars(5)),
  :deliver(1, 1, 6, :dollars(4)),
  :deliver(0, 2, 5, :pounds(450, 89_500)),
  :deliver(1, 2, 7, :dollars(4)),
  :subscribe(0, 2, :dollars(25)),
  :ship,
  :ship,
]

test "the reports agree with a plain model after each step" (actions: Actions) {
  set_time_limit(5m)
  with_server(() => {
    scene.add_issues(1, issue_count)
    readers = ["Nour", "Karim"].map(name => scene.add_reader(name))
    shops = ["Antoine", "Halabi"].map(name => scene.add_account(name, "shop").id)
    var books = Books {}
    for action in opening + actions {
      books.act(action, readers, shops)
      books.expect_reports()
    }
  })
}
