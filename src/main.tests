// Runs generated histories on the server and on a plain model of the books, which is written from
// SPEC.md and README.md, counts in cents, and calls none of the server's code.
import keys
import server/scenarios { Reply, kill, start }
import ./scene { publisher, with_server }

with scenarios, Keys, keys.KeyChecks = scene.fake_keys()

const issue_count = 4

type Issue = Int where 1 <= it <= issue_count
type Either = Int where 0 <= it <= 1  // There are two readers and two shops.
type Few = Int where 1 <= it <= 7

// An amount is whole dollars, or thousands of pounds.
type Cash = dollars(u8) | pounds(thousands: u16, rate: Rate)
type Rate = Int where 1507 <= it <= 140_000

type Action =
  | subscribe(reader: Either, issues: Few, paid: Cash)
  | void_oldest
  | advertise(Issue, Cash)
  | spend(Issue, Cash)
  | deliver(shop: Either, issue: Issue, copies: Few, price: Cash)
  | report_oldest(shop: Either, returned: u8)
  | ship
  | crash

type Actions = List<Action> where it.size <= 20

fn nearest(numerator: Int, denominator: Int) -> Int {
  (2 * numerator + denominator) / (2 * denominator)
}

fn range_of(first: Int, last: Int) -> List<Int> {
  List.filled_by(max(last - first + 1, 0), at => first + at)
}

fn Cash.cents(self, times: Int = 1) -> Int {
  match self {
    :dollars(amount) => times * amount * 100
    :pounds(thousands, rate) => nearest(times * thousands * 100_000, rate)
  }
}

fn Cash.json(self) -> Text {
  match self {
    :dollars(amount) => scene.dollars("{amount}")
    :pounds(thousands, rate) => scene.pounds("{Int(thousands) * 1000}", "{rate}")
  }
}

data Subscription { id: Int, reader: Int, first: Int, last: Int, cents: Int }
data Delivery { id: Int, shop: Int, issue: Int, copies: Int, price: Cash, returned: Int? = none }

// Deals the cents out one at a time, from the last issue backward.
fn Subscription.share(self, issue: Int) -> Int {
  if not (@first <= issue <= @last) { return 0 }
  issues = @last - @first + 1
  @cents / issues + if @last - issue < @cents % issues { 1 } else { 0 }
}

data Books {
  reader_ids: List<Int>,
  shop_ids: List<Int>,
  shipped: Int = 0,
  subscriptions: List<Subscription> = [],
  advertising: Map<Int, Int> = Map(),
  costs: Map<Int, Int> = Map(),
  deliveries: List<Delivery> = [],
}

// A shop's reports on the six latest issues that it has reported on.
fn Books.history(self, shop: Int) -> List<Delivery> {
  reports = @deliveries.filter(other => other.shop == shop and other.returned is not none)
  reports.filter(report => reports.count(other => other.issue > report.issue) < 6)
}

// Returns the copies that count as returned, and the basis for that.
fn Books.returns(self, delivery: Delivery) -> (Int, Text) {
  if delivery.returned is some(real) { return (real, "reported") }
  own = @history(delivery.shop)
  history = if own.is_empty() {
    range_of(0, @shop_ids.size - 1).flat_map(shop => @history(shop))
  } else {
    copy own
  }

  if history.is_empty() { return (nearest(delivery.copies, 2), "no_history") }
  returned = history.sum(report => report.returned else panic("a history has only reports"))
  estimate = nearest(delivery.copies * returned, history.sum(report => report.copies))
  (estimate, if own.is_empty() { "other_shops" } else { "shop_history" })
}

fn Books.takings(self, delivery: Delivery) -> Int {
  delivery.price.cents(delivery.copies - @returns(delivery).0)
}

fn Books.holds(self, reader: Int, issue: Int) -> Bool {
  @subscriptions.any(paid => paid.reader == reader and paid.first <= issue <= paid.last)
}

fn Books.act(edit self, action: Action) {
  match action {
    :subscribe(reader, issues, paid) => {
      id = scene.subscribe(@reader_ids[reader], issues, paid.json()).int_at("id")
      var first = @shipped + 1
      for held in @subscriptions {
        if held.reader == reader { first = max(first, held.last + 1) }
      }

      @subscriptions.push(Subscription {
        id,
        reader,
        first,
        last: first + issues - 1,
        cents: paid.cents(),
      })
    }
    :void_oldest => if not @subscriptions.is_empty() {
      id = @subscriptions.remove(0).id
      expect publisher().post("/subscriptions/{id}/void", "").status() == 204
    }
    :advertise(issue, paid) => {
      expect scene.enter("advertisement", issue, paid.json()).status() == 201
      @advertising.get_or_insert(issue, 0) += paid.cents()
    }
    :spend(issue, paid) => {
      expect scene.enter("cost", issue, paid.json()).status() == 201
      @costs.get_or_insert(issue, 0) += paid.cents()
    }
    :deliver(shop, issue, copies, price) => {
      reply = scene.deliver(@shop_ids[shop], issue, copies, price.json())
      if @deliveries.any(other => other.shop == shop and other.issue == issue) {
        expect reply.status() == 409
      } else {
        @deliveries.push(Delivery { id: reply.int_at("id"), shop, issue, copies, price })
      }
    }
    :report_oldest(shop, drawn) => {
      edit delivery =
        @deliveries.first_where(other => other.shop == shop and other.returned is none) else return
      returned = drawn % (delivery.copies + 1)
      reply = scene.report(publisher(), delivery.id, delivery.copies - returned, returned)
      expect reply.status() == if delivery.issue <= @shipped { 200 } else { 409 }
      if delivery.issue <= @shipped { delivery.returned = returned }
    }
    :ship => if @shipped < issue_count {
      @shipped += 1
      scene.ship(@shipped)
    }
    :crash => {
      kill()
      start([])
    }
  }
}

// Each field has to be this whole number, or this many cents.
fn expect_figures(reply: Reply, prefix: Str, figures: [(Str, Int)]) {
  for (field, figure) in figures {
    path = "{prefix}{field}"
    expect (copy path, reply.json_at(path).replace(".", "").to_int()) == (copy path, some(figure))
  }
}

fn Books.expect_statement(self, reply: Reply, prefix: Str, issue: Int) {
  delivered = @deliveries.filter(delivery => delivery.issue == issue)
  subscriptions = @subscriptions.sum(paid => paid.share(issue))
  (advertising, costs) = (@advertising.get(issue) else 0, @costs.get(issue) else 0)
  newsstand = delivered.sum(delivery => @takings(delivery))
  estimated =
    delivered.filter(delivery => delivery.returned is none).sum(delivery => @takings(delivery))
  earns = if issue <= @shipped { 1 } else { 0 }
  revenue = earns * (subscriptions + advertising + newsstand)
  expect_figures(reply, prefix, [
    ("number", issue),
    ("subscriptions", earns * subscriptions),
    ("advertising", earns * advertising),
    ("newsstand", earns * newsstand),
    ("estimated", earns * estimated),
    ("revenue", revenue),
    ("costs", costs),
    ("profit", revenue - costs),
    ("unearned", (1 - earns) * (subscriptions + advertising)),
  ])
}

fn Books.expect_shops(self, issue: Int) {
  shown = publisher().get("/reports/profit/{issue}")
  @expect_statement(shown, "", issue)
  delivered = @deliveries.filter(delivery => delivery.issue == issue)
  expect shown.int_at("shops.size") == delivered.size
  for at, delivery in delivered.sorted_by(delivery => delivery.shop) {
    (returned, basis) = @returns(delivery)
    expect shown.text_at("shops.{at}.basis") == basis
    expect_figures(shown, "shops.{at}.", [
      ("shop_id", @shop_ids[delivery.shop]),
      ("copies", delivery.copies),
      ("sold", delivery.copies - returned),
      ("returned", returned),
      ("usd", @takings(delivery)),
    ])
  }
}

// One copy that's been paid for and hasn't shipped.
data Owed { reader: Int, issue: Int, cents: Int }

fn expect_owed_line(reply: Reply, prefix: Str, copies: [Owed]) {
  unearned = copies.sum(owed => owed.cents)
  expect_figures(reply, prefix, [("copies_owed", copies.size), ("unearned", unearned)])
}

fn Books.expect_owed(self) {
  var earned = 0, copies = List<Owed>()
  for paid in @subscriptions {
    for issue in paid.first..=paid.last {
      cents = paid.share(issue)
      if issue <= @shipped {
        earned += cents
      } else {
        copies.push(Owed { reader: paid.reader, issue, cents })
      }
    }
  }

  totals = publisher().get("/reports/owed")
  received = @subscriptions.sum(paid => paid.cents)
  expect_figures(totals, "", [
    ("received", received),
    ("earned", earned),
    ("unearned", received - earned),
  ])
  expect_owed_line(totals, "", copies)

  issues = Set.of(copies.map(owed => owed.issue)).keys().sorted()
  expect totals.int_at("issues.size") == issues.size
  for at, issue in issues {
    expect totals.int_at("issues.{at}.issue") == issue
    expect_owed_line(totals, "issues.{at}.", copies.filter(owed => owed.issue == issue))
  }

  by_reader = publisher().get("/reports/owed/readers")
  readers = Set.of(copies.map(owed => owed.reader)).keys().sorted()
  expect by_reader.int_at("items.size") == readers.size
  for at, reader in readers {
    expect by_reader.int_at("items.{at}.reader_id") == @reader_ids[reader]
    expect_owed_line(by_reader, "items.{at}.", copies.filter(owed => owed.reader == reader))
  }
}

type Outcome = renewed | came_back | lapsed

// Returns none if no subscription of theirs ends with this issue.
fn Books.outcome(self, reader: Int, last_issue: Int) -> Outcome? {
  theirs = @subscriptions.filter(paid => paid.reader == reader)
  began = try theirs.filter(paid => paid.last == last_issue).map(paid => paid.first).min()
  if theirs.any(next => began < next.first <= last_issue + 1 <= next.last) { return :renewed }
  if @holds(reader, last_issue + 1) { return :lapsed }  // Only a second copy has lapsed.
  if theirs.any(next => next.first > last_issue) { :came_back } else { :lapsed }
}

fn expect_outcomes(reply: Reply, prefix: Str, outcomes: [Outcome]) {
  renewed = outcomes.count(outcome => outcome == :renewed)
  came_back = outcomes.count(outcome => outcome == :came_back)
  expect_figures(reply, prefix, [
    ("due", outcomes.size),
    ("renewed", renewed),
    ("came_back", came_back),
  ])
  if outcomes.is_empty() {
    expect reply.json_at("{prefix}renewed_percent") == "null"
  } else {
    expect_figures(reply, prefix, [("renewed_percent", nearest(1000 * renewed, outcomes.size))])
  }
}

fn Books.expect_renewals(self) {
  shown = publisher().get("/reports/renewals")
  var overall = List<Outcome>(), lines = 0
  for issue in 1..=@shipped {
    outcomes = range_of(0, @reader_ids.size - 1).filter_map(reader => @outcome(reader, issue))
    if outcomes.is_empty() { continue }
    expect shown.int_at("issues.{lines}.last_issue") == issue
    expect_outcomes(shown, "issues.{lines}.", outcomes)
    overall.extend(outcomes)
    lines += 1
  }

  expect shown.int_at("issues.size") == lines
  expect_outcomes(shown, "", overall)
}

fn Books.expect_reports(self) {
  profits = publisher().get("/reports/profit")
  for issue in 1..=issue_count { @expect_statement(profits, "items.{issue - 1}.", issue) }
  @expect_owed()
  @expect_renewals()
}

// Generated steps seldom get as far as two shops with reports and estimates, so each history starts
// close to that.
const opening: List<Action> = [
  :deliver(0, 1, 7, :dollars(5)),
  :deliver(1, 1, 6, :dollars(4)),
  :deliver(0, 2, 5, :pounds(450, 89_500)),
  :deliver(1, 2, 7, :dollars(4)),
  :subscribe(0, 2, :dollars(25)),
  :ship,
  :ship,
]

test "the reports agree with a plain model after each step" (actions: Actions) {
  set_time_limit(5m)
  with_server(() => {
    scene.add_issues(1, issue_count)
    reader_ids = ["Nour", "Karim"].map(name => scene.add_reader(name))
    shop_ids = ["Antoine", "Halabi"].map(name => scene.add_account(name, "shop").id)
    var books = Books { reader_ids, shop_ids }
    for action in opening + actions {
      books.act(action)
      books.expect_reports()
    }

    for issue in 1..=issue_count { books.expect_shops(issue) }
  })
}
