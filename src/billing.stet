// Who owes what. Shops are settled afresh from the rows each time, so nothing that's stored can
// fall behind a void, a changed price or a withdrawn report.
import json { Json }
import sql { Row }
import server/db { Page, Tx }
import server/http
import server/verbs { Verbs }
import ./access { Deliveries, Payments, Publisher, ShopOrStaff, User }
import ./accounts
import ./fields { Paging }
import ./forecast { Expected, Unreported }
import ./history { read_histories }
import ./money { Currency, Units, Usd }
import ./settling { Bill, Ledgers, Payment }

pub fn add_routes(edit router: http.Router<User>) {
  router.query("GET /shops/:id/statement", show_statement)
  router.query("GET /reports/shops", list_shops)
}

data ShopBill is Row { shop_id: Int, bill: Bill }
data ShopPayment is Row { shop_id: Int, payment: Payment }
data Trade { bills: List<Bill> = [], payments: List<Payment> = [] }

// Returns the ledgers of each of these shops, in the same order.
pub fn read_ledgers(
  edit tx: Tx,
  shop_ids: [Int],
  deliveries: sql.Rows<Deliveries>,
  payments: sql.Rows<Payments>,
) -> List<Ledgers> {
  billed = tx.all<ShopBill>("""
    select shop_id, issue, sold, amount, currency, rate from {deliveries}
    where shop_id = any({shop_ids}) and sold is not null order by shop_id, issue
    """)
  paid = tx.all<ShopPayment>("""
    select shop_id, amount, currency, rate, toward, usd from {payments}
    where shop_id = any({shop_ids}) and not is_void order by shop_id, paid_on, id
    """)

  var trades = Map.of(shop_ids, id => (id, Trade {}))
  for found in billed { trades[found.shop_id].bills.push(found.bill) }
  for found in paid { trades[found.shop_id].payments.push(found.payment) }
  trades.map((_, trade) => settling.settle_shop(trade.bills, trade.payments))
}

data Totals { usd: json.Number, lbp: json.Number }

Totals is Json {
  usd as "USD"
  lbp as "LBP"
}

data Line is Json { issue: Int, currency: Currency, billed: Units, due: Units }

data Statement is Json {
  due: Totals,
  credit: Totals,
  bills: List<Line>,
  expected: List<Expected>,
  likely_due: Totals,
}

fn show_statement(user: ShopOrStaff, edit tx: Tx, id: Int) -> Statement {
  accounts.shop_must_exist(edit tx, access.reachable_shops(user), id)
  deliveries = access.reachable_deliveries(user).read_only()
  ledgers = read_ledgers(edit tx, [id], deliveries, access.reachable_payments(user))[0]
  expected = read_expected(user, edit tx, id)

  Ledgers { dollars, pounds } = ledgers
  likely_due = Totals {
    usd: decimal(forecast.likely_due(:usd, dollars, expected)),
    lbp: decimal(forecast.likely_due(:lbp, pounds, expected)),
  }

  Statement {
    due: Totals { usd: decimal(dollars.due()), lbp: decimal(pounds.due()) },
    credit: Totals { usd: decimal(dollars.credit), lbp: decimal(pounds.credit) },
    bills: ledgers.bills().sorted_by(bill => bill.issue).map(bill => Line {
      issue: bill.issue,
      currency: bill.currency,
      billed: bill.billed,
      due: bill.due,
    }),
    expected,
    likely_due,
  }
}

// This reads only the one shop's deliveries, even for staff, so that both get the same statement.
fn read_expected(user: ShopOrStaff, edit tx: Tx, shop_id: Int) -> List<Expected> {
  deliveries = access.reachable_deliveries(user).where("shop_id = {shop_id}").read_only()
  unreported = tx.all<Unreported>("""
    select issue, copies, amount, currency, rate from {deliveries}
    where sold is null and issue in (select number from {access.shipped_issues(user)})
    order by issue
    """)
  histories = read_histories(edit tx, deliveries)
  unreported.map(delivery => delivery.expected(histories.by_shop.get(shop_id)))
}

// Writes a total just as Units would, which ten of the largest bills in pounds would overflow.
fn decimal(hundredths: i128) -> json.Number {
  require hundredths >= 0

  json.Number.of("{hundredths / 100}.{Int(hundredths % 100).zero_pad(2)}")
    else panic("that's a number")
}

data Shop is Row { id: Int, name: Text, received: Usd }

data Standing {
  shop_id: Int,
  name: Text,
  received: Usd,
  collected: Usd,
  credit: Usd,
  unpaid: Usd,
  oldest_due_issue: Int?,
}

Standing is Json { writes_null = true }

// `received` comes from the payments, and the rest from settling them, so each checks the other.
fn list_shops(publisher: Publisher, edit tx: Tx, paging: Paging) -> Page<Standing> {
  staff = publisher.staff
  payments = access.payments(staff).read_only()
  shops: sql.Rows<Shop> = """
    select id, name,
      (select coalesce(sum(usd), 0) from {payments} where shop_id = account.id and not is_void) as received
    from {access.shops(staff)}
    """
  page = tx.page<Shop>(shops, "id", paging.page())
  ids = page.items.map(shop => shop.id)
  by_shop = read_ledgers(edit tx, ids, access.deliveries(staff).read_only(), payments)
  Page {
    items: List.filled_by(ids.size, at => standing(page.items[at], by_shop[at])),
    next: page.next,
  }
}

fn standing(shop: Shop, ledgers: Ledgers) -> Standing {
  claim result.collected.units + result.credit.units
    == settling.held(ledgers.dollars) + settling.held(ledgers.pounds)
  claim match result.oldest_due_issue {
    none => every bill in ledgers.bills() { bill.due <= 0 }
    some(oldest) => (any bill in ledgers.bills() { bill.due > 0 and bill.issue == oldest })
      and (every bill in ledgers.bills() { bill.due <= 0 or bill.issue >= oldest })
  }

  bills = ledgers.bills()
  Standing {
    shop_id: shop.id,
    name: shop.name,
    received: shop.received,
    collected: bills.sum(bill => bill.collected),
    credit: ledgers.dollars.credit_usd + ledgers.pounds.credit_usd,
    unpaid: bills.sum(bill => bill.unpaid),
    oldest_due_issue: bills.filter(bill => bill.due > 0).map(bill => bill.issue).min(),
  }
}
