// The publisher's report of profit per issue. It's worked out afresh from the rows each time, so no
// estimate is ever stored, and none can outlive a shop's report.
import format { Flat }
import json { Json }
import sql { Row }
import server/db { Page, Tx }
import server/http
import server/row
import server/verbs { Verbs }
import ./access { Publisher, Staff, User }
import ./billing
import ./earning { Earnings, IssueSums, Sale }
import ./fields { Paging }
import ./history { Histories, read_histories }
import ./issues { Issue }
import ./money { Copies, Money }
import ./returns
import ./settling { Settled }

pub fn add_routes(edit router: http.Router<User>) {
  router.query("GET /reports/profit", list_issues)
  router.query("GET /reports/profit/:number", show_issue)
}

data IssueProfit is Json { issue: Flat<Issue>, earnings: Flat<Earnings> }
data WithShops is Json { profit: Flat<IssueProfit>, shops: List<Sale> }

fn list_issues(publisher: Publisher, edit tx: Tx, paging: Paging) -> Page<IssueProfit> {
  staff = publisher.staff
  page = tx.page<Issue>(access.issues(staff), "number", paging.page())
  trade = read_shop_trade(staff, edit tx, page.items)
  var items = List<IssueProfit>()
  for issue in page.items {
    sales = read_sales(staff, edit tx, issue, trade)
    items.push(read_profit(staff, edit tx, issue, sales))
  }

  Page { items, next: page.next }
}

fn show_issue(publisher: Publisher, edit tx: Tx, number: Int) -> WithShops {
  staff = publisher.staff
  issue = issues.find(staff, edit tx, number)
  trade = read_shop_trade(staff, edit tx, [copy issue])
  sales = read_sales(staff, edit tx, issue, trade)
  WithShops { profit: Flat(read_profit(staff, edit tx, issue, sales)), shops: sales }
}

// Adds the issue's subscriptions, advertising and costs to what the shops sold of it.
fn read_profit(staff: Staff, edit tx: Tx, issue: Issue, sales: [Sale]) -> IssueProfit {
  number = issue.number
  sums = row.required(tx.one<IssueSums>("""
    select
      (select coalesce(sum(usd), 0) from {access.shares(staff)} where issue = {number}) as subscriptions,
      coalesce(sum(usd) filter (where kind = 'advertisement'), 0) as advertising,
      coalesce(sum(usd) filter (where kind = 'cost'), 0) as costs
    from {access.entries(staff)} where issue = {number} and not is_void
    """))
  earnings = earning.for_issue(issue.shipped_on is not none, sums, sales)
  IssueProfit { issue: Flat(issue), earnings: Flat(earnings) }
}

// ## What the shops sold

// A delivery is valued by its bill if the shop has reported, and by a history if it hasn't.
data ShopTrade { histories: Histories, bills: Bills }

// Reads what's needed to value the deliveries of these issues.
fn read_shop_trade(staff: Staff, edit tx: Tx, wanted: [Issue]) -> ShopTrade {
  histories = read_histories(edit tx, access.deliveries(staff).read_only())
  ShopTrade { histories, bills: read_bills(staff, edit tx, wanted) }
}

data Delivered is Row { shop_id: Int, copies: Copies, price: Money, returned: Copies? }

// Returns a sale for each of the issue's deliveries, in order of shop.
fn read_sales(staff: Staff, edit tx: Tx, issue: Issue, trade: ShopTrade) -> List<Sale> {
  deliveries = tx.all<Delivered>("""
    select shop_id, copies, amount, currency, rate, returned
    from {access.deliveries(staff)} where issue = {issue.number} order by shop_id
    """)
  deliveries.map(delivered => {
    delivered.sale(trade.histories, trade.bills.get((delivered.shop_id, issue.number.value)))
  })
}

fn Delivered.sale(self, histories: Histories, bill: Settled?) -> Sale {
  require (bill is not none) == (@returned is not none)

  // Each copy that was sent is counted once, as sold or as returned.
  claim result.shop_id == @shop_id and result.copies == @copies
  claim result.sold >= 0 and result.returned >= 0 and result.sold + result.returned == @copies

  // Once the shop has reported, no history makes any difference.
  claim (result.basis == :reported) == (@returned is not none)
  claim if @returned is some(real) { result.returned == real }

  // Until then, the estimate goes by this shop's own history, or else by that of all the shops.
  claim if @returned is none and histories.by_shop.get(@shop_id) is some(own) {
    result.basis == :shop_history
      and money.is_nearest(result.returned, @copies * own.returned, own.copies)
  }

  claim if @returned is none and not histories.by_shop.has(@shop_id) {
    match histories.together {
      some(all) => result.basis == :other_shops
        and money.is_nearest(result.returned, @copies * all.returned, all.copies)
      none => result.basis == :no_history and money.is_nearest(result.returned, @copies, 2)
    }
  }

  // An estimate counts just the copies that were sold, at the delivery's own price and rate.
  claim if bill is none {
    match @price.rate {
      none => result.usd.units == result.sold * @price.amount.units
      some(rate) =>
        money.is_nearest(result.usd.units, result.sold * @price.amount.units * 100, rate.units)
    }
  }

  // A bill is worth what it has collected, and what's still due.
  claim if bill is some(settled) {
    result.collected == settled.collected
      and result.unpaid == settled.unpaid
      and result.usd == settled.collected + settled.unpaid
  }

  unsold = returns.count(@copies, @returned, histories.by_shop.get(@shop_id), histories.together)
  sold = @copies - unsold.copies
  (collected, unpaid) = (bill?.collected else 0, bill?.unpaid else 0)
  usd = if bill is not none {
    collected + unpaid
  } else {
    @price.value(sold) else panic("a delivery is only accepted if all of its copies have a value")
  }

  Sale {
    shop_id: @shop_id,
    copies: @copies,
    sold,
    returned: unsold.copies,
    basis: unsold.basis,
    usd,
    collected,
    unpaid,
  }
}

// By shop and issue.
type Bills = Map<(Int, Int), Settled>

// Settling every shop in one go could take a request past its limits on CPU time and memory.
const shops_at_once = 100

// Returns the bills for these issues. What each has collected depends on its shop's earlier ones.
fn read_bills(staff: Staff, edit tx: Tx, wanted: [Issue]) -> Bills {
  var bills = Bills()
  numbers = wanted.map(issue => issue.number.value)
  (first, last) = (numbers.min() else return bills, numbers.max() else return bills)
  deliveries = access.deliveries(staff).where("issue <= {last}").read_only()
  shop_ids = tx.all<Int>("""
    select distinct shop_id from {deliveries} where issue >= {first} and sold is not null
    order by shop_id
    """)
  payments = access.payments(staff).read_only()
  for batch in shop_ids.chunks(shops_at_once) {
    for at, ledgers in billing.read_ledgers(edit tx, batch, deliveries, payments) {
      for bill in ledgers.bills() {
        if bill.issue >= first { bills[(batch[at], bill.issue)] = bill }
      }
    }
  }

  bills
}
