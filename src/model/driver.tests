// Takes each action on both the server and the model, and expects them to accept or refuse it
// alike.
import json
import server/scenarios { kill, start }
import ../scene { publisher }
import ./books { Books, Cash, range_of }

// This is enough for a shop to have more reports than its history holds.
pub const issue_count = 10

type Issue = Int where 1 <= it <= issue_count
type FirstIssue = Int where 0 <= it <= issue_count + 1  // Issue 0 is before the books begin.
type Reader = Int where 0 <= it <= 1
type Shop = Int where 0 <= it <= 2
type Few = Int where 1 <= it <= 7

// At any price that Cash can hold, these are worth under ten million dollars.
type Sent = Int where 1 <= it <= 200

// A shop's payment or a corrected shipment is on one of a few days, so that some are backdated and
// some tie.
type Day = Int where 1 <= it <= 3

// Chooses one of the rows that there are so far, counting back from the newest.
type Pick = u8

pub type Action =
  | subscribe(reader: Reader, issues: Few, paid: Cash)
  | subscribe_from(reader: Reader, first: FirstIssue, issues: Few, paid: Cash)
  | void_subscription(Pick)
  | advertise(Issue, Cash)
  | spend(Issue, Cash)
  | void_entry(Pick)
  | deliver(shop: Shop, issue: Issue, copies: Sent, price: Cash)
  | change_delivery(Pick, copies: Sent?, price: Cash)
  | remove_delivery(Pick)
  | report(Pick, returned: u16)
  | report_oldest(shop: Shop, returned: u16)
  | withdraw_report(Pick)
  | pay(shop: Shop, paid: Cash, day: Day)
  | pay_toward_dollars(shop: Shop, paid: Cash, day: Day)
  | void_payment(Pick)
  | ship
  | undo_shipment
  | correct_date(Issue, Day?)
  | crash

// The model, and the server's id for each of its readers, shops and rows, in the same order.
pub data Magazine {
  model: Books,
  reader_ids: List<Int>,
  shop_ids: List<Int>,
  subscription_ids: List<Int> = [],
  entry_ids: List<Int> = [],
  delivery_ids: List<Int> = [],
  payment_ids: List<Int> = [],
}

// Adds the issues, the readers and three shops to a server that has none.
pub fn new_magazine(readers: Int) -> Magazine {
  scene.add_issues(1, issue_count)
  reader_ids = range_of(1, readers).map(number => scene.add_reader("Reader {number}"))
  shop_ids = ["Antoine", "Halabi", "Orientale"].map(name => scene.add_account(name, "shop").id)
  Magazine { model: Books { readers, shops: shop_ids.size }, reader_ids, shop_ids }
}

pub fn Magazine.act(edit self, action: Action) {
  match action {
    :subscribe(reader, issues, paid) => @subscribe(reader, none, issues, paid)
    :subscribe_from(reader, first, issues, paid) => @subscribe(reader, first, issues, paid)
    :void_subscription(pick) => {
      at = position(pick, @subscription_ids) else return
      void("subscriptions", @subscription_ids.remove(at))
      @model.void_subscription(at)
    }
    :advertise(issue, paid) => @enter("advertisement", issue, paid)
    :spend(issue, paid) => @enter("cost", issue, paid)
    :void_entry(pick) => {
      at = position(pick, @entry_ids) else return
      void("entries", @entry_ids.remove(at))
      @model.void_entry(at)
    }
    :deliver(shop, issue, copies, price) => @deliver(shop, issue, copies, price)
    :change_delivery(pick, copies, price) =>
      @change_delivery(position(pick, @delivery_ids) else return, copies, price)
    :remove_delivery(pick) => @remove_delivery(position(pick, @delivery_ids) else return)
    :report(pick, drawn) => @report(position(pick, @delivery_ids) else return, drawn)
    :report_oldest(shop, drawn) => {
      at = @model.deliveries.find_where(other => other.shop == shop and other.returned is none)
      @report(at else return, drawn)
    }
    :withdraw_report(pick) => {
      at = position(pick, @delivery_ids) else return
      expect publisher().delete("/deliveries/{@delivery_ids[at]}/report").status() == 204
      @model.withdraw_report(at)
    }
    :pay(shop, paid, day) => @pay(shop, paid, none, day)
    :pay_toward_dollars(shop, paid, day) => @pay(shop, paid, "USD", day)
    :void_payment(pick) => {
      at = position(pick, @payment_ids) else return
      void("payments", @payment_ids.remove(at))
      @model.void_payment(at)
    }
    :ship => if @model.shipped() < issue_count {
      @model.ship_next(today)
      scene.ship(@model.shipped())
    }
    :undo_shipment => if @model.shipped() > 0 {
      reply = publisher().delete("/issues/{@model.shipped()}/shipment")
      is_allowed = @model.undo_shipment()
      expect reply.status() == if is_allowed { 204 } else { 409 }
    }
    :correct_date(issue, day) => @correct_date(issue, day)
    :crash => {
      kill()
      start([])
    }
  }
}

pub fn Magazine.subscribe(edit self, reader: Int, chosen: Int?, issues: Int, paid: Cash) {
  reply = scene.subscribe(@reader_ids[reader], issues, money_json(paid), chosen)
  match @model.subscribe(reader, chosen, issues, paid) {
    :at(first) => {
      expect reply.int_at("first_issue") == first
      @subscription_ids.push(reply.int_at("id"))
    }
    :lacks(issue) => scene.expect_first_issue_needed(reply, issue)
    :before_books => expect reply.status() == 409
  }
}

fn Magazine.enter(edit self, kind: Str, issue: Int, paid: Cash) {
  reply = scene.enter(kind, issue, money_json(paid))
  expect reply.status() == 201
  @entry_ids.push(reply.int_at("id"))
  @model.enter(kind, issue, paid)
}

fn Magazine.deliver(edit self, shop: Int, issue: Int, copies: Int, price: Cash) {
  reply = scene.deliver(@shop_ids[shop], issue, copies, money_json(price))
  is_allowed = @model.deliver(shop, issue, copies, price)
  expect reply.status() == if is_allowed { 201 } else { 409 }
  if is_allowed { @delivery_ids.push(reply.int_at("id")) }
}

fn Magazine.change_delivery(edit self, at: Int, new_copies: Int?, price: Cash) {
  copies = new_copies else @model.deliveries[at].copies
  reply = scene.change_delivery(@delivery_ids[at], copies, money_json(price))
  is_allowed = @model.change_delivery(at, copies, price)
  expect reply.status() == if is_allowed { 200 } else { 409 }
}

fn Magazine.remove_delivery(edit self, at: Int) {
  reply = publisher().delete("/deliveries/{@delivery_ids[at]}")
  is_allowed = @model.remove_delivery(at)
  expect reply.status() == if is_allowed { 204 } else { 409 }
  if is_allowed { _ = @delivery_ids.remove(at) }
}

fn Magazine.report(edit self, at: Int, drawn: Int) {
  copies = @model.deliveries[at].copies
  returned = drawn % (copies + 1)
  reply = scene.report(publisher(), @delivery_ids[at], copies - returned, returned)
  is_allowed = @model.report(at, returned)
  expect reply.status() == if is_allowed { 200 } else { 409 }
}

fn Magazine.pay(edit self, shop: Int, paid: Cash, toward: Str?, day: Day) {
  reply = scene.pay(@shop_ids[shop], money_json(paid), toward, date_of(day))
  expect reply.status() == 201
  @payment_ids.push(reply.int_at("id"))
  @model.pay(shop, paid, toward, day)
}

fn Magazine.correct_date(edit self, issue: Int, day: Day?) {
  date: Text = if day is some(number) { date_of(number) } else { today }
  reply = publisher().patch("/issues/{issue}", json.object().text("shipped_on", date).finish())
  match @model.correct_date(issue, date) {
    :made => expect reply.status() == 200
    :not_shipped => expect reply.text_at("code") == "not_shipped"
    :out_of_order => expect reply.status() == 409
  }
}

fn void(list: Str, id: Int) {
  expect publisher().post("/{list}/{id}/void", "").status() == 204
}

fn position(pick: Pick, ids: [Int]) -> Int? {
  if ids.is_empty() { none } else { ids.size - 1 - pick % ids.size }
}

const today: Str = "2027-03-01"

fn date_of(day: Day) -> Text { "2027-02-0{day}" }

fn money_json(cash: Cash) -> Text {
  match cash {
    :dollars(amount) => scene.dollars("{amount}")
    :pounds(thousands, rate) => scene.pounds("{Int(thousands) * 1000}", "{rate}")
  }
}
