// Runs generated histories on the server and on a plain model of the books, which is written from
// SPEC.md and README.md, counts in cents, and calls none of the server's code.
import json
import keys
import server/scenarios { Reply, kill, start }
import ./scene { publisher, with_server }

with scenarios, Keys, keys.KeyChecks = scene.fake_keys()

// This is enough for a shop to have more reports than its history holds.
const issue_count = 10

type Issue = Int where 1 <= it <= issue_count
type Start = Int where 0 <= it <= issue_count + 1  // Issue 0 is before the books begin.
type Reader = Int where 0 <= it <= 1
type Shop = Int where 0 <= it <= 2
type Few = Int where 1 <= it <= 7

// At any price below, these are worth under ten million dollars.
type Sent = Int where 1 <= it <= 200

// A shop's payment or a corrected shipment is on one of a few days, so that some are backdated and
// some tie.
type Day = Int where 1 <= it <= 3

// Chooses one of the rows that there are so far, counting back from the newest.
type Pick = u8

// An amount is whole dollars, or thousands of pounds.
type Cash = dollars(u8) | pounds(thousands: u16, rate: Rate)
type Rate = Int where 1507 <= it <= 140_000

type Action =
  | subscribe(reader: Reader, issues: Few, paid: Cash)
  | subscribe_from(reader: Reader, first: Start, issues: Few, paid: Cash)
  | void_subscription(Pick)
  | advertise(Issue, Cash)
  | spend(Issue, Cash)
  | void_entry(Pick)
  | deliver(shop: Shop, issue: Issue, copies: Sent, price: Cash)
  | change_delivery(Pick, copies: Sent?, price: Cash)
  | remove_delivery(Pick)
  | report(Pick, returned: u16)
  | report_oldest(shop: Shop, returned: u16)
  | withdraw_report(Pick)
  | pay(shop: Shop, paid: Cash, day: Day)
  | pay_toward_dollars(shop: Shop, paid: Cash, day: Day)
  | void_payment(Pick)
  | ship
  | undo_shipment
  | correct_date(Issue, Day?)
  | crash

type Actions = List<Action> where it.size <= 20

fn nearest(numerator: Int, denominator: Int) -> Int {
  (2 * numerator + denominator) / (2 * denominator)
}

fn range_of(first: Int, last: Int) -> List<Int> {
  List.filled_by(max(last - first + 1, 0), at => first + at)
}

fn Cash.cents(self, times: Int = 1) -> Int {
  match self {
    :dollars(amount) => times * amount * 100
    :pounds(thousands, rate) => nearest(times * thousands * 100_000, rate)
  }
}

fn Cash.currency(self) -> Text {
  if self is :dollars(_) { "USD" } else { "LBP" }
}

// In hundredths of its own currency.
fn Cash.hundredths(self) -> Int {
  match self {
    :dollars(amount) => Int(amount) * 100
    :pounds(thousands, _) => Int(thousands) * 100_000
  }
}

// Values some hundredths of this currency, at this rate.
fn Cash.cents_for(self, hundredths: Int) -> Int {
  if self is :pounds(_, rate) { nearest(hundredths, rate) } else { hundredths }
}

fn Cash.json(self) -> Text {
  match self {
    :dollars(amount) => scene.dollars("{amount}")
    :pounds(thousands, rate) => scene.pounds("{Int(thousands) * 1000}", "{rate}")
  }
}

data Subscription { id: Int, reader: Int, first: Int, last: Int, cents: Int }
data Entry { id: Int, kind: Text, issue: Int, cents: Int }
data Delivery { id: Int, shop: Int, issue: Int, copies: Int, price: Cash, returned: Int? = none }
data Payment { id: Int, shop: Int, paid: Cash, toward: Text, day: Int }

// Deals the cents out one at a time, from the last issue backward.
fn Subscription.share(self, issue: Int) -> Int {
  if not (@first <= issue <= @last) { return 0 }
  issues = @last - @first + 1
  @cents / issues + if @last - issue < @cents % issues { 1 } else { 0 }
}

data Books {
  reader_ids: List<Int>,
  shop_ids: List<Int>,
  shipped: Int = 0,
  shipping_dates: List<Text> = [],
  subscriptions: List<Subscription> = [],
  entries: List<Entry> = [],
  deliveries: List<Delivery> = [],
  payments: List<Payment> = [],
}

// A shop's reports on the six latest issues that it has reported on.
fn Books.history(self, shop: Int) -> List<Delivery> {
  reports = @deliveries.filter(other => other.shop == shop and other.returned is not none)
  reports.filter(report => reports.count(other => other.issue > report.issue) < 6)
}

// Returns the copies that count as returned, and the basis for that.
fn Books.returns(self, delivery: Delivery) -> (Int, Text) {
  if delivery.returned is some(real) { return (real, "reported") }
  own = @history(delivery.shop)
  history = if own.is_empty() {
    range_of(0, @shop_ids.size - 1).flat_map(shop => @history(shop))
  } else {
    copy own
  }

  if history.is_empty() { return (nearest(delivery.copies, 2), "no_history") }
  returned = history.sum(report => report.returned else panic("a history has only reports"))
  estimate = nearest(delivery.copies * returned, history.sum(report => report.copies))
  (estimate, if own.is_empty() { "other_shops" } else { "shop_history" })
}

data Bill { issue: Int, price: Cash, billed: Int, due: Int, collected: Int = 0 }

fn Bill.unpaid(self) -> Int { @price.cents_for(@due) }

// `credit` is in hundredths of each currency.
data Ledger { bills: List<Bill> = [], credit: Map<Text, Int>, credit_cents: Int = 0 }

// Takes each payment in turn past every bill.
fn Books.ledger(self, shop: Int) -> Ledger {
  var ledger = Ledger { credit: Map.of_pairs([("USD", 0), ("LBP", 0)]) }
  for delivery in @deliveries.filter(other => other.shop == shop).sorted_by(other => other.issue) {
    billed = (delivery.copies - (delivery.returned else continue)) * delivery.price.hundredths()
    ledger.bills.push(Bill { issue: delivery.issue, price: delivery.price, billed, due: billed })
  }

  for payment in @payments
      .filter(other => other.shop == shop)
      .sorted_by(other => (other.day, other.id)) {
    is_in_dollars = payment.toward == "USD"
    amount = if is_in_dollars { payment.paid.cents() } else { payment.paid.hundredths() }
    var used = 0, cents_used = 0
    for edit bill in ledger.bills {
      if bill.price.currency() != payment.toward { continue }
      part = min(bill.due, amount - used)
      bill.due -= part
      used += part
      cents = if is_in_dollars { used } else { payment.paid.cents_for(used) }
      bill.collected += cents - cents_used
      cents_used = cents
    }

    ledger.credit[payment.toward] += amount - used
    ledger.credit_cents += payment.paid.cents() - cents_used
  }

  ledger
}

// Returns what it has collected and has unpaid.
fn Books.settled(self, delivery: Delivery) -> (Int, Int) {
  bills = @ledger(delivery.shop).bills.filter(bill => bill.issue == delivery.issue)
  (bills.sum(bill => bill.collected), bills.sum(bill => bill.unpaid()))
}

fn Books.takings(self, delivery: Delivery) -> Int {
  if delivery.returned is none {
    return delivery.price.cents(delivery.copies - @returns(delivery).0)
  }

  (collected, unpaid) = @settled(delivery)
  collected + unpaid
}

data Expected { delivery: Delivery, sold: Int }

fn Expected.amount(self) -> Int { @sold * @delivery.price.hundredths() }

// These are the profit report's estimates, as they would be if there were no other shops.
fn Books.expected(self, shop: Int) -> List<Expected> {
  alone = Books { ..copy self, deliveries: @deliveries.filter(other => other.shop == shop) }
  alone.deliveries
    .filter(delivery => delivery.issue <= @shipped and delivery.returned is none)
    .sorted_by(delivery => delivery.issue)
    .map(delivery => Expected { delivery, sold: delivery.copies - alone.returns(delivery).0 })
}

fn Books.holds(self, reader: Int, issue: Int) -> Bool {
  @subscriptions.any(paid => paid.reader == reader and paid.first <= issue <= paid.last)
}

fn Books.entered(self, kind: Str, issue: Int) -> Int {
  @entries.filter(entry => entry.kind == kind and entry.issue == issue).sum(entry => entry.cents)
}

fn Books.subscribe(edit self, reader: Int, chosen: Int?, issues: Int, paid: Cash) {
  reply = scene.subscribe(@reader_ids[reader], issues, paid.json(), chosen)
  var usual = @shipped + 1
  for held in @subscriptions {
    if held.reader == reader { usual = max(usual, held.last + 1) }
  }

  lacked = range_of(@shipped + 1, usual - 1).filter(issue => not @holds(reader, issue))
  if chosen is none and lacked.first() is some(earliest) {
    scene.expect_first_issue_needed(reply, earliest)
    return
  }

  first = chosen else usual
  if first < 1 {
    expect reply.status() == 409
    return
  }

  expect reply.int_at("first_issue") == first
  (id, last) = (reply.int_at("id"), first + issues - 1)
  @subscriptions.push(Subscription { id, reader, first, last, cents: paid.cents() })
}

fn Books.enter(edit self, kind: Str, issue: Int, paid: Cash) {
  reply = scene.enter(kind, issue, paid.json())
  expect reply.status() == 201
  @entries.push(Entry { id: reply.int_at("id"), kind, issue, cents: paid.cents() })
}

fn Books.report(edit self, at: Int, drawn: Int) {
  edit delivery = @deliveries[at]
  returned = drawn % (delivery.copies + 1)
  is_allowed = delivery.issue <= @shipped and (delivery.returned else returned) == returned
  reply = scene.report(publisher(), delivery.id, delivery.copies - returned, returned)
  expect reply.status() == if is_allowed { 200 } else { 409 }
  if is_allowed { delivery.returned = returned }
}

fn Books.pay(edit self, shop: Int, paid: Cash, toward: Str?, day: Day) {
  reply = scene.pay(@shop_ids[shop], paid.json(), toward, "2027-02-0{day}")
  expect reply.status() == 201
  id = reply.int_at("id")
  @payments.push(Payment { id, shop, paid, toward: toward else paid.currency(), day })
}

const today: Str = "2027-03-01"

// No sum in the model depends on these dates.
fn Books.correct_date(edit self, issue: Int, day: Day?) {
  date: Text = if day is some(number) { "2027-02-0{number}" } else { today }
  reply = publisher().patch("/issues/{issue}", json.object().text("shipped_on", date).finish())
  if issue > @shipped {
    expect reply.text_at("code") == "not_shipped"
    return
  }

  var dates = copy @shipping_dates
  dates[issue - 1] = date
  expect reply.status() == if dates.is_sorted() { 200 } else { 409 }
  if dates.is_sorted() { @shipping_dates = dates }
}

fn position(pick: Pick, rows: Int) -> Int? {
  if rows == 0 { none } else { rows - 1 - pick % rows }
}

fn Books.act(edit self, action: Action) {
  match action {
    :subscribe(reader, issues, paid) => @subscribe(reader, none, issues, paid)
    :subscribe_from(reader, first, issues, paid) => @subscribe(reader, first, issues, paid)
    :void_subscription(pick) => {
      id = @subscriptions.remove(position(pick, @subscriptions.size) else return).id
      expect publisher().post("/subscriptions/{id}/void", "").status() == 204
    }
    :advertise(issue, paid) => @enter("advertisement", issue, paid)
    :spend(issue, paid) => @enter("cost", issue, paid)
    :void_entry(pick) => {
      id = @entries.remove(position(pick, @entries.size) else return).id
      expect publisher().post("/entries/{id}/void", "").status() == 204
    }
    :deliver(shop, issue, copies, price) => {
      reply = scene.deliver(@shop_ids[shop], issue, copies, price.json())
      if @deliveries.any(other => other.shop == shop and other.issue == issue) {
        expect reply.status() == 409
      } else {
        @deliveries.push(Delivery { id: reply.int_at("id"), shop, issue, copies, price })
      }
    }
    :change_delivery(pick, new_copies, price) => {
      at = position(pick, @deliveries.size) else return
      edit delivery = @deliveries[at]
      copies = new_copies else delivery.copies
      is_allowed = delivery.returned is none or copies == delivery.copies
      reply = scene.change_delivery(delivery.id, copies, price.json())
      expect reply.status() == if is_allowed { 200 } else { 409 }
      if is_allowed { delivery = Delivery { ..delivery, copies, price } }
    }
    :remove_delivery(pick) => {
      at = position(pick, @deliveries.size) else return
      is_allowed = @deliveries[at].returned is none
      reply = publisher().delete("/deliveries/{@deliveries[at].id}")
      expect reply.status() == if is_allowed { 204 } else { 409 }
      if is_allowed { _ = @deliveries.remove(at) }
    }
    :report(pick, drawn) => @report(position(pick, @deliveries.size) else return, drawn)
    :report_oldest(shop, drawn) => {
      at = @deliveries.find_where(other => other.shop == shop and other.returned is none)
      @report(at else return, drawn)
    }
    :withdraw_report(pick) => {
      at = position(pick, @deliveries.size) else return
      expect publisher().delete("/deliveries/{@deliveries[at].id}/report").status() == 204
      @deliveries[at].returned = none
    }
    :pay(shop, paid, day) => @pay(shop, paid, none, day)
    :pay_toward_dollars(shop, paid, day) => @pay(shop, paid, "USD", day)
    :void_payment(pick) => {
      id = @payments.remove(position(pick, @payments.size) else return).id
      expect publisher().post("/payments/{id}/void", "").status() == 204
    }
    :ship => if @shipped < issue_count {
      @shipped += 1
      @shipping_dates.push(today)
      scene.ship(@shipped)
    }
    :undo_shipment => if @shipped > 0 {
      is_allowed = @deliveries.all(other => other.issue != @shipped or other.returned is none)
      reply = publisher().delete("/issues/{@shipped}/shipment")
      expect reply.status() == if is_allowed { 204 } else { 409 }
      if is_allowed { @shipped -= 1 }
      @shipping_dates.truncate(@shipped)
    }
    :correct_date(issue, day) => @correct_date(issue, day)
    :crash => {
      kill()
      start([])
    }
  }
}

// Each field has to be this whole number, or this many cents.
fn expect_figures(reply: Reply, prefix: Str, figures: [(Str, Int)]) {
  for (field, figure) in figures {
    path = "{prefix}{field}"
    expect (copy path, reply.json_at(path).replace(".", "").to_int()) == (copy path, some(figure))
  }
}

fn Books.expect_earnings(self, reply: Reply, prefix: Str, issue: Int) {
  delivered = @deliveries.filter(delivery => delivery.issue == issue)
  subscriptions = @subscriptions.sum(paid => paid.share(issue))
  (advertising, costs) = (@entered("advertisement", issue), @entered("cost", issue))
  newsstand = delivered.sum(delivery => @takings(delivery))
  estimated =
    delivered.filter(delivery => delivery.returned is none).sum(delivery => @takings(delivery))
  earns = if issue <= @shipped { 1 } else { 0 }
  revenue = earns * (subscriptions + advertising + newsstand)
  expect_figures(reply, prefix, [
    ("number", issue),
    ("subscriptions", earns * subscriptions),
    ("advertising", earns * advertising),
    ("newsstand", earns * newsstand),
    ("collected", delivered.sum(delivery => @settled(delivery).0)),
    ("unpaid", delivered.sum(delivery => @settled(delivery).1)),
    ("estimated", earns * estimated),
    ("revenue", revenue),
    ("costs", costs),
    ("profit", revenue - costs),
    ("unearned", (1 - earns) * (subscriptions + advertising)),
  ])
}

fn Books.expect_shops(self, issue: Int) {
  shown = publisher().get("/reports/profit/{issue}")
  @expect_earnings(shown, "", issue)
  delivered = @deliveries.filter(delivery => delivery.issue == issue)
  expect shown.int_at("shops.size") == delivered.size
  for at, delivery in delivered.sorted_by(delivery => delivery.shop) {
    (returned, basis) = @returns(delivery)
    expect shown.text_at("shops.{at}.basis") == basis
    expect_figures(shown, "shops.{at}.", [
      ("shop_id", @shop_ids[delivery.shop]),
      ("copies", delivery.copies),
      ("sold", delivery.copies - returned),
      ("returned", returned),
      ("usd", @takings(delivery)),
      ("collected", @settled(delivery).0),
      ("unpaid", @settled(delivery).1),
    ])
  }
}

fn Books.expect_standings(self) {
  shown = publisher().get("/reports/shops")
  expect shown.int_at("items.size") == @shop_ids.size
  for shop, id in @shop_ids {
    ledger = @ledger(shop)
    expect_figures(shown, "items.{shop}.", [
      ("shop_id", id),
      (
        "received",
        @payments.filter(payment => payment.shop == shop).sum(payment => payment.paid.cents()),
      ),
      ("collected", ledger.bills.sum(bill => bill.collected)),
      ("credit", ledger.credit_cents),
      ("unpaid", ledger.bills.sum(bill => bill.unpaid())),
    ])
    oldest = ledger.bills.first_where(bill => bill.due > 0).map(bill => "{bill.issue}")
    expect shown.json_at("items.{shop}.oldest_due_issue") == (oldest else "null")
  }
}

fn Books.expect_statement(self, shop: Int) {
  shown = publisher().get("/shops/{@shop_ids[shop]}/statement")
  (ledger, expected) = (@ledger(shop), @expected(shop))
  for currency, credit in ledger.credit {
    due = ledger.bills.filter(bill => bill.price.currency() == currency).sum(bill => bill.due)
    coming = expected.filter(line => line.delivery.price.currency() == currency)
    expect_figures(shown, "", [
      ("due.{currency}", due),
      ("credit.{currency}", credit),
      ("likely_due.{currency}", max(0, due + coming.sum(line => line.amount()) - credit)),
    ])
  }

  expect shown.int_at("bills.size") == ledger.bills.size
  for at, bill in ledger.bills {
    expect shown.text_at("bills.{at}.currency") == bill.price.currency()
    expect_figures(shown, "bills.{at}.", [
      ("issue", bill.issue),
      ("billed", bill.billed),
      ("due", bill.due),
    ])
  }

  expect shown.int_at("expected.size") == expected.size
  for at, line in expected {
    expect shown.text_at("expected.{at}.currency") == line.delivery.price.currency()
    expect_figures(shown, "expected.{at}.", [
      ("issue", line.delivery.issue),
      ("copies", line.delivery.copies),
      ("sold", line.sold),
      ("amount", line.amount()),
    ])
  }

  // Each delivery of a shipped issue is there exactly once.
  on_sale = @deliveries.filter(delivery => delivery.shop == shop and delivery.issue <= @shipped)
  expect scene.issues_on(shown) == on_sale.map(delivery => delivery.issue).sorted()
}

// One copy that's been paid for and hasn't shipped.
data Owed { reader: Int, issue: Int, cents: Int }

fn expect_owed_line(reply: Reply, prefix: Str, copies: [Owed]) {
  unearned = copies.sum(owed => owed.cents)
  expect_figures(reply, prefix, [("copies_owed", copies.size), ("unearned", unearned)])
}

fn Books.expect_owed(self) {
  var earned = 0, copies = List<Owed>()
  for paid in @subscriptions {
    for issue in paid.first..=paid.last {
      cents = paid.share(issue)
      if issue <= @shipped {
        earned += cents
      } else {
        copies.push(Owed { reader: paid.reader, issue, cents })
      }
    }
  }

  totals = publisher().get("/reports/owed")
  received = @subscriptions.sum(paid => paid.cents)
  expect_figures(totals, "", [
    ("received", received),
    ("earned", earned),
    ("unearned", received - earned),
  ])
  expect_owed_line(totals, "", copies)

  issues = Set.of(copies.map(owed => owed.issue)).keys().sorted()
  expect totals.int_at("issues.size") == issues.size
  for at, issue in issues {
    expect totals.int_at("issues.{at}.issue") == issue
    expect_owed_line(totals, "issues.{at}.", copies.filter(owed => owed.issue == issue))
  }

  by_reader = publisher().get("/reports/owed/readers")
  readers = Set.of(copies.map(owed => owed.reader)).keys().sorted()
  expect by_reader.int_at("items.size") == readers.size
  for at, reader in readers {
    expect by_reader.int_at("items.{at}.reader_id") == @reader_ids[reader]
    expect_owed_line(by_reader, "items.{at}.", copies.filter(owed => owed.reader == reader))
  }
}

type Outcome = renewed | came_back | lapsed

// Each subscription of theirs that ends with this issue uses up one of those that start with the
// next issue that they get, while there are any left.
fn Books.outcomes(self, reader: Int, last_issue: Int) -> List<Outcome> {
  theirs = @subscriptions.filter(paid => paid.reader == reader)
  received = theirs.flat_map(paid => range_of(paid.first, paid.last))
  next_issue = received.filter(issue => issue > last_issue).min()
  var unused = theirs.filter(paid => paid.first == next_issue), outcomes = List<Outcome>()
  for ended in theirs {
    if ended.last != last_issue { continue }
    outcomes.push(match unused.pop() {
      none => :lapsed
      some(sequel) => if sequel.first == last_issue + 1 { :renewed } else { :came_back }
    })
  }

  outcomes
}

fn expect_outcomes(reply: Reply, prefix: Str, outcomes: [Outcome]) {
  renewed = outcomes.count(outcome => outcome == :renewed)
  came_back = outcomes.count(outcome => outcome == :came_back)
  expect_figures(reply, prefix, [
    ("due", outcomes.size),
    ("renewed", renewed),
    ("came_back", came_back),
  ])
  if outcomes.is_empty() {
    expect reply.json_at("{prefix}renewed_percent") == "null"
  } else {
    expect_figures(reply, prefix, [("renewed_percent", nearest(1000 * renewed, outcomes.size))])
  }
}

fn Books.expect_renewals(self) {
  shown = publisher().get("/reports/renewals")
  var overall = List<Outcome>(), lines = 0
  for issue in 1..=@shipped {
    outcomes = range_of(0, @reader_ids.size - 1).flat_map(reader => @outcomes(reader, issue))
    if outcomes.is_empty() { continue }
    expect shown.int_at("issues.{lines}.last_issue") == issue
    expect_outcomes(shown, "issues.{lines}.", outcomes)
    overall.extend(outcomes)
    lines += 1
  }

  expect shown.int_at("issues.size") == lines
  expect_outcomes(shown, "", overall)
}

fn Books.expect_reports(self) {
  profits = publisher().get("/reports/profit")
  for issue in 1..=issue_count { @expect_earnings(profits, "items.{issue - 1}.", issue) }
  for at, date in @shipping_dates { expect profits.text_at("items.{at}.shipped_on") == date }
  for shop in 0..@shop_ids.size { @expect_statement(shop) }
  @expect_standings()
  @expect_owed()
  @expect_renewals()
}

fn empty_books(readers: Int) -> Books {
  scene.add_issues(1, issue_count)
  Books {
    reader_ids: range_of(1, readers).map(number => scene.add_reader("Reader {number}")),
    shop_ids: ["Antoine", "Halabi", "Orientale"].map(name => scene.add_account(name, "shop").id),
  }
}

fn play(opening: [Action], actions: [Action]) {
  with_server(() => {
    var books = empty_books(readers: 2)
    for action in opening { books.act(action) }
    books.expect_reports()
    for action in actions {
      books.act(action)
      books.expect_reports()
    }

    for issue in 1..=issue_count { books.expect_shops(issue) }
  })
}

// Generated steps seldom get as far as two shops with reports and estimates, so each history starts
// close to that.
const young_magazine: List<Action> = [
  :deliver(0, 1, 7, :dollars(5)),
  :deliver(1, 1, 6, :dollars(4)),
  :deliver(0, 2, 5, :pounds(450, 89_500)),
  :deliver(1, 2, 7, :dollars(4)),
  :subscribe(0, 2, :dollars(25)),
  :pay(0, :pounds(1000, 97_000), 2),
  :pay(1, :dollars(30), 2),
  :ship,
  :ship,
]

// Eight issues have shipped. Shop 0 has reported on seven, out of order, shop 1 on one, and shop 2
// on none. Each has copies of the eighth to estimate, and a reader has a second copy.
fn older_magazine() -> List<Action> {
  var steps: List<Action> = [
    :subscribe(0, 6, :dollars(50)),
    :subscribe_from(0, 2, 2, :pounds(1000, 89_500)),
    :subscribe(1, 3, :dollars(25)),
    :advertise(8, :pounds(9000, 90_000)),
    :spend(8, :dollars(200)),
  ]
  for _ in 1..=8 { steps.push(:ship) }
  for issue in [7, 3, 6, 5, 4, 2, 1] {
    steps.append([:deliver(0, issue, 200, :dollars(5)), :report(0, u16(1 << issue))])
  }

  steps.append([:deliver(1, 1, 90, :dollars(4)), :report(0, 70)])
  for shop in 0..=2 { steps.push(:deliver(shop, 8, 200, :pounds(450, 89_500))) }
  steps
}

test "the reports are empty before anything is entered" {
  with_server(() => {
    for report in ["profit", "shops", "owed/readers"] {
      expect publisher().get("/reports/{report}").body == `{"items":[]}`
    }

    expect publisher().get("/reports/renewals").body
      == `{"due":0,"renewed":0,"came_back":0,"renewed_percent":null,"issues":[]}`
    expect publisher().get("/reports/profit/1").status() == 404
  })
}

test "a young magazine's reports agree with a plain model after each step" (actions: Actions) {
  set_time_limit(5m)
  play(young_magazine, actions)
}

test "an older magazine's reports agree with a plain model after each step" (actions: Actions) {
  set_time_limit(5m)
  play(older_magazine(), actions)
}

test "the reports agree with the model as a magazine is built up from nothing" {
  set_time_limit(5m)
  play([], each(copy young_magazine, older_magazine()))
}

// Shop 0 has seven bills in pounds, on which its payments run out part way, and shop 1 has one bill
// in each currency.
fn magazine_with_debts() -> List<Action> {
  var steps = List.filled(8, Action.ship)
  for issue in [7, 3, 6, 5, 4, 2, 1] {
    steps.append([:deliver(0, issue, 20, :pounds(455, 89_500)), :report(0, u16(issue))])
  }

  steps + [
    :deliver(1, 2, 50, :dollars(4)),
    :report(0, 5),
    :deliver(1, 1, 50, :pounds(450, 90_000)),
    :report(0, 5),
    :pay(0, :pounds(10_000, 97_000), 3),
    :pay(0, :pounds(9_000, 61_000), 1),
    :pay(0, :pounds(11_000, 133_000), 3),
    :pay_toward_dollars(1, :pounds(5_000, 89_500), 2),
  ]
}

test "a magazine that shops owe agrees with a plain model after each step" (actions: Actions) {
  set_time_limit(5m)
  play(magazine_with_debts(), actions)
}

test "shops' bills agree with the model after each change that moves money between issues" {
  set_time_limit(5m)
  play(magazine_with_debts(), [
    :pay(0, :pounds(7_000, 71_000), 2),
    :void_payment(3),
    :withdraw_report(2),  // issue 1
    :change_delivery(3, none, :dollars(5)),
    :pay(0, :dollars(200), 1),
    :report(2, 20),  // Nothing was sold.
    :pay(0, :pounds(60_000, 103_000), 3),
    :change_delivery(3, none, :pounds(500, 70_000)),
    :pay(1, :pounds(30_000, 93_000), 1),
    :pay(2, :dollars(0), 1),
    :crash,
  ])
}

// So that each of these is tried whatever is generated.
test "the reports agree with the model after each kind of correction, and each that's refused" {
  set_time_limit(5m)
  play(older_magazine(), [
    :subscribe_from(1, 0, 3, :dollars(30)),  // refused
    :subscribe_from(1, 7, 4, :dollars(31)),
    :subscribe(0, 2, :dollars(20)),
    :void_subscription(4),
    :void_entry(1),
    :void_entry(0),
    :change_delivery(0, 150, :dollars(3)),
    :report(0, 20),
    :report(0, 20),
    :report(0, 21),                         // refused
    :change_delivery(0, 160, :dollars(3)),  // refused
    :remove_delivery(0),                    // refused
    :undo_shipment,                         // refused
    :change_delivery(0, none, :pounds(300, 95_000)),
    :withdraw_report(0),
    :undo_shipment,
    :report(0, 20),  // refused
    :remove_delivery(0),
    :crash,
    :ship,
    :withdraw_report(9),  // Shop 0's report on issue 1 now counts again.
  ])
}

test "a shipping date can be put right in any way that keeps the order, and changes no sum" {
  set_time_limit(5m)
  play(magazine_with_debts(), [
    :correct_date(2, 2),  // refused
    :correct_date(1, 2),
    :correct_date(2, 1),  // refused
    :correct_date(2, 2),
    :correct_date(3, 3),
    :correct_date(2, none),  // refused
    :correct_date(2, 3),
    :correct_date(1, 1),
    :correct_date(3, none),
    :correct_date(8, none),
    :correct_date(9, none),  // refused
  ])
}

// The first and last issue of each subscription that there could be, up to this issue.
fn runs_within(issues: Int) -> List<(Int, Int)> {
  range_of(1, issues).flat_map(first => range_of(first, issues).map(last => (first, last)))
}

// Generated histories seldom give one reader several subscriptions that overlap or nearly meet.
test "renewals agree with the model for any three subscriptions within five issues" {
  set_time_limit(5m)
  runs = runs_within(5)
  one = each(0..runs.size)
  with_server(() => {
    var holdings = List<[Int; 3]>()
    for two in one..runs.size {
      for three in two..runs.size { holdings.push([one, two, three]) }
    }

    var books = empty_books(readers: holdings.size)
    for _ in 1..=5 { books.act(:ship) }
    for turn in 0..3 {
      for reader, held in holdings {
        (first, last) = runs[held[turn]]
        books.subscribe(reader, first, last - first + 1, :dollars(10))
      }

      books.expect_renewals()
    }
  })
}

test "a start agrees with the model after any two subscriptions within four issues" {
  set_time_limit(5m)
  runs = runs_within(4)
  (shipped, is_first_void) = (each(0..=4), each(false, true))
  holdings = runs.flat_map(one => runs.map(two => [one, two]))
  with_server(() => {
    var books = empty_books(readers: holdings.size)
    for _ in 0..shipped { books.act(:ship) }
    for reader, held in holdings {
      for (first, last) in held {
        books.subscribe(reader, first, last - first + 1, :dollars(10))
      }

      if is_first_void { books.act(:void_subscription(1)) }
      books.subscribe(reader, none, 2, :dollars(10))
    }

    books.expect_owed()
  })
}
