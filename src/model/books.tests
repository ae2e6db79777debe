// A plain model of the books, which is written from SPEC.md, README.md and NOTES.md, and counts in
// cents. It imports nothing, so that a slip in the server's code can't change it too.
//
// Readers, shops and rows go by their positions, and the first issue is number 1.

// ## Money

// An amount is whole dollars, or thousands of pounds.
pub type Cash = dollars(u8) | pounds(thousands: u16, rate: Rate)
pub type Rate = Int where 1507 <= it <= 140_000

fn nearest(numerator: Int, denominator: Int) -> Int {
  (2 * numerator + denominator) / (2 * denominator)
}

pub fn range_of(first: Int, last: Int) -> List<Int> {
  List.filled_by(max(last - first + 1, 0), at => first + at)
}

fn Cash.cents(self, times: Int = 1) -> Int {
  match self {
    :dollars(amount) => times * amount * 100
    :pounds(thousands, rate) => nearest(times * thousands * 100_000, rate)
  }
}

pub fn Cash.currency(self) -> Text {
  if self is :dollars(_) { "USD" } else { "LBP" }
}

// In hundredths of its own currency.
fn Cash.hundredths(self) -> Int {
  match self {
    :dollars(amount) => Int(amount) * 100
    :pounds(thousands, _) => Int(thousands) * 100_000
  }
}

// Values some hundredths of this currency, at this rate.
fn Cash.cents_for(self, hundredths: Int) -> Int {
  if self is :pounds(_, rate) { nearest(hundredths, rate) } else { hundredths }
}

// ## What's entered

pub data Subscription { reader: Int, first: Int, last: Int, cents: Int }
pub data Entry { kind: Text, issue: Int, cents: Int }
pub data Delivery { shop: Int, issue: Int, copies: Int, price: Cash, returned: Int? = none }
pub data Payment { shop: Int, paid: Cash, toward: Text, day: Int }

// Rows are in the order that they were entered. One that's voided is simply removed.
pub data Books {
  readers: Int,
  shops: Int,
  shipping_dates: List<Text> = [],
  subscriptions: List<Subscription> = [],
  entries: List<Entry> = [],
  deliveries: List<Delivery> = [],
  payments: List<Payment> = [],
}

// The latest issue that has shipped, or 0.
pub fn Books.shipped(self) -> Int { @shipping_dates.size }

// ## Changes
// One that returns a Bool returns false if it's refused. A refusal changes nothing.

pub type Start = at(Int) | lacks(Int) | before_books

fn Books.holds(self, reader: Int, issue: Int) -> Bool {
  @subscriptions.any(paid => paid.reader == reader and paid.first <= issue <= paid.last)
}

pub fn Books.subscribe(edit self, reader: Int, chosen: Int?, issues: Int, paid: Cash) -> Start {
  var usual = @shipped() + 1
  for held in @subscriptions {
    if held.reader == reader { usual = max(usual, held.last + 1) }
  }

  lacked = range_of(@shipped() + 1, usual - 1).filter(issue => not @holds(reader, issue))
  if chosen is none and lacked.first() is some(earliest) { return :lacks(earliest) }

  first = chosen else usual
  if first < 1 { return :before_books }
  @subscriptions.push(Subscription { reader, first, last: first + issues - 1, cents: paid.cents() })
  :at(first)
}

pub fn Books.void_subscription(edit self, at: Int) { _ = @subscriptions.remove(at) }

pub fn Books.enter(edit self, kind: Str, issue: Int, paid: Cash) {
  @entries.push(Entry { kind, issue, cents: paid.cents() })
}

pub fn Books.void_entry(edit self, at: Int) { _ = @entries.remove(at) }

pub fn Books.deliver(edit self, shop: Int, issue: Int, copies: Int, price: Cash) -> Bool {
  if @deliveries.any(other => other.shop == shop and other.issue == issue) { return false }
  @deliveries.push(Delivery { shop, issue, copies, price })
  true
}

pub fn Books.change_delivery(edit self, at: Int, copies: Int, price: Cash) -> Bool {
  edit delivery = @deliveries[at]
  if delivery.returned is not none and copies != delivery.copies { return false }
  delivery = Delivery { ..delivery, copies, price }
  true
}

pub fn Books.remove_delivery(edit self, at: Int) -> Bool {
  if @deliveries[at].returned is not none { return false }
  _ = @deliveries.remove(at)
  true
}

pub fn Books.report(edit self, at: Int, returned: Int) -> Bool {
  delivery = @deliveries[at]
  if delivery.issue > @shipped() or (delivery.returned else returned) != returned { return false }
  @deliveries[at].returned = returned
  true
}

pub fn Books.withdraw_report(edit self, at: Int) { @deliveries[at].returned = none }

pub fn Books.pay(edit self, shop: Int, paid: Cash, toward: Str?, day: Int) {
  @payments.push(Payment { shop, paid, toward: toward else paid.currency(), day })
}

pub fn Books.void_payment(edit self, at: Int) { _ = @payments.remove(at) }

pub fn Books.ship_next(edit self, date: Str) { @shipping_dates.push(date) }

pub fn Books.undo_shipment(edit self) -> Bool {
  if @deliveries.any(other => other.issue == @shipped() and other.returned is not none) {
    return false
  }

  _ = @shipping_dates.pop()
  true
}

pub type Correction = made | not_shipped | out_of_order

// No sum in the model depends on these dates.
pub fn Books.correct_date(edit self, issue: Int, date: Str) -> Correction {
  if issue > @shipped() { return :not_shipped }
  var dates = copy @shipping_dates
  dates[issue - 1] = date
  if not dates.is_sorted() { return :out_of_order }
  @shipping_dates = dates
  :made
}

// ## What readers have paid, and are owed

// Deals the cents out one at a time, from the last issue backward.
fn Subscription.share(self, issue: Int) -> Int {
  if not (@first <= issue <= @last) { return 0 }
  issues = @last - @first + 1
  @cents / issues + if @last - issue < @cents % issues { 1 } else { 0 }
}

pub fn Books.received_from_readers(self) -> Int { @subscriptions.sum(paid => paid.cents) }

pub fn Books.earned_from_readers(self) -> Int {
  @subscriptions.sum(paid => range_of(1, @shipped()).sum(issue => paid.share(issue)))
}

// One copy that's been paid for and hasn't shipped.
pub data Owed { reader: Int, issue: Int, cents: Int }

pub fn Books.owed(self) -> List<Owed> {
  @subscriptions.flat_map(paid => {
    range_of(max(paid.first, @shipped() + 1), paid.last)
      .map(issue => Owed { reader: paid.reader, issue, cents: paid.share(issue) })
  })
}

// ## Renewals

pub type Outcome = renewed | came_back | lapsed

// Each subscription of theirs that ends with this issue uses up one of those that start with the
// next issue that they get, while there are any left.
fn Books.outcomes_for(self, reader: Int, last_issue: Int) -> List<Outcome> {
  theirs = @subscriptions.filter(paid => paid.reader == reader)
  received = theirs.flat_map(paid => range_of(paid.first, paid.last))
  next_issue = received.filter(issue => issue > last_issue).min()
  var unused = theirs.filter(paid => paid.first == next_issue), outcomes = List<Outcome>()
  for ended in theirs {
    if ended.last != last_issue { continue }
    outcomes.push(match unused.pop() {
      none => :lapsed
      some(sequel) => if sequel.first == last_issue + 1 { :renewed } else { :came_back }
    })
  }

  outcomes
}

// What became of each subscription that ended with this issue.
pub fn Books.outcomes(self, last_issue: Int) -> List<Outcome> {
  range_of(0, @readers - 1).flat_map(reader => @outcomes_for(reader, last_issue))
}

// In tenths of a percent.
pub fn renewal_rate(outcomes: [Outcome]) -> Int? {
  if outcomes.is_empty() { return none }
  nearest(1000 * outcomes.count(outcome => outcome == :renewed), outcomes.size)
}

// ## Returns

// A shop's reports on the six latest issues that it has reported on.
fn Books.history(self, shop: Int) -> List<Delivery> {
  reports = @deliveries.filter(other => other.shop == shop and other.returned is not none)
  reports.filter(report => reports.count(other => other.issue > report.issue) < 6)
}

// Returns the copies that count as returned, and the basis for that.
pub fn Books.returns(self, delivery: Delivery) -> (Int, Text) {
  if delivery.returned is some(real) { return (real, "reported") }
  own = @history(delivery.shop)
  history = if own.is_empty() {
    range_of(0, @shops - 1).flat_map(shop => @history(shop))
  } else {
    copy own
  }

  if history.is_empty() { return (nearest(delivery.copies, 2), "no_history") }
  returned = history.sum(report => report.returned else panic("a history has only reports"))
  estimate = nearest(delivery.copies * returned, history.sum(report => report.copies))
  (estimate, if own.is_empty() { "other_shops" } else { "shop_history" })
}

// ## What shops have paid, and owe

pub fn Books.received_from_shop(self, shop: Int) -> Int {
  @payments.filter(payment => payment.shop == shop).sum(payment => payment.paid.cents())
}

pub data Bill { issue: Int, price: Cash, billed: Int, due: Int, collected: Int = 0 }

pub fn Bill.unpaid(self) -> Int { @price.cents_for(@due) }

// `credit` is in hundredths of each currency.
pub data Ledger { bills: List<Bill> = [], credit: Map<Text, Int>, credit_cents: Int = 0 }

pub fn Ledger.due(self, currency: Str) -> Int {
  @bills.filter(bill => bill.price.currency() == currency).sum(bill => bill.due)
}

// Takes each payment in turn past every bill. Those of one day stay in the order they were entered.
pub fn Books.ledger(self, shop: Int) -> Ledger {
  var ledger = Ledger { credit: Map.of_pairs([("USD", 0), ("LBP", 0)]) }
  for delivery in @deliveries.filter(other => other.shop == shop).sorted_by(other => other.issue) {
    billed = (delivery.copies - (delivery.returned else continue)) * delivery.price.hundredths()
    ledger.bills.push(Bill { issue: delivery.issue, price: delivery.price, billed, due: billed })
  }

  for payment in @payments.filter(other => other.shop == shop).sorted_by(other => other.day) {
    is_in_dollars = payment.toward == "USD"
    amount = if is_in_dollars { payment.paid.cents() } else { payment.paid.hundredths() }
    var used = 0, cents_used = 0
    for edit bill in ledger.bills {
      if bill.price.currency() != payment.toward { continue }
      part = min(bill.due, amount - used)
      bill.due -= part
      used += part
      cents = if is_in_dollars { used } else { payment.paid.cents_for(used) }
      bill.collected += cents - cents_used
      cents_used = cents
    }

    ledger.credit[payment.toward] += amount - used
    ledger.credit_cents += payment.paid.cents() - cents_used
  }

  ledger
}

pub data Expected { delivery: Delivery, sold: Int }

pub fn Expected.amount(self) -> Int { @sold * @delivery.price.hundredths() }

// These are the profit report's estimates, as they would be if there were no other shops.
pub fn Books.expected(self, shop: Int) -> List<Expected> {
  alone = Books { ..copy self, deliveries: @deliveries.filter(other => other.shop == shop) }
  alone.deliveries
    .filter(delivery => delivery.issue <= @shipped() and delivery.returned is none)
    .sorted_by(delivery => delivery.issue)
    .map(delivery => Expected { delivery, sold: delivery.copies - alone.returns(delivery).0 })
}

pub fn Books.likely_due(self, shop: Int, currency: Str) -> Int {
  ledger = @ledger(shop)
  coming = @expected(shop).filter(line => line.delivery.price.currency() == currency)
  max(0, ledger.due(currency) + coming.sum(line => line.amount()) - ledger.credit[currency])
}

// ## What an issue earns

// Returns what the delivery has collected and has unpaid.
pub fn Books.settled(self, delivery: Delivery) -> (Int, Int) {
  bills = @ledger(delivery.shop).bills.filter(bill => bill.issue == delivery.issue)
  (bills.sum(bill => bill.collected), bills.sum(bill => bill.unpaid()))
}

pub fn Books.takings(self, delivery: Delivery) -> Int {
  if delivery.returned is none {
    return delivery.price.cents(delivery.copies - @returns(delivery).0)
  }

  (collected, unpaid) = @settled(delivery)
  collected + unpaid
}

fn Books.entered(self, kind: Str, issue: Int) -> Int {
  @entries.filter(entry => entry.kind == kind and entry.issue == issue).sum(entry => entry.cents)
}

// Returns each of the issue's figures, under its name in the profit reports.
pub fn Books.earnings(self, issue: Int) -> List<(Text, Int)> {
  delivered = @deliveries.filter(delivery => delivery.issue == issue)
  subscriptions = @subscriptions.sum(paid => paid.share(issue))
  (advertising, costs) = (@entered("advertisement", issue), @entered("cost", issue))
  newsstand = delivered.sum(delivery => @takings(delivery))
  estimated =
    delivered.filter(delivery => delivery.returned is none).sum(delivery => @takings(delivery))
  earns = if issue <= @shipped() { 1 } else { 0 }
  revenue = earns * (subscriptions + advertising + newsstand)
  [
    ("number", issue),
    ("subscriptions", earns * subscriptions),
    ("advertising", earns * advertising),
    ("newsstand", earns * newsstand),
    ("collected", delivered.sum(delivery => @settled(delivery).0)),
    ("unpaid", delivered.sum(delivery => @settled(delivery).1)),
    ("estimated", earns * estimated),
    ("revenue", revenue),
    ("costs", costs),
    ("profit", revenue - costs),
    ("unearned", (1 - earns) * (subscriptions + advertising)),
  ]
}
