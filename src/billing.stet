// Who owes what. Shops are settled afresh from the rows each time, so nothing that's stored can
// fall behind a void, a changed price or a withdrawn report.
import error
import json { Json }
import sql { Row }
import server/db { Tx }
import server/http
import server/verbs { Verbs }
import ./access { Deliveries, Payments, ShopOrStaff, User }
import ./money { Currency, Units }
import ./settling { Account, Bill, Ledger, Payment }

pub fn add_routes(edit router: http.Router<User>) {
  router.query("GET /shops/:id/statement", show_statement)
}

data ShopBill is Row { shop_id: Int, bill: Bill }
data ShopPayment is Row { shop_id: Int, payment: Payment }
data Trade { bills: List<Bill> = [], payments: List<Payment> = [] }

// Returns the account of each of these shops, in the same order.
pub fn read_accounts(
  edit tx: Tx,
  shop_ids: [Int],
  deliveries: sql.Rows<Deliveries>,
  payments: sql.Rows<Payments>,
) -> List<Account> {
  billed = tx.all<ShopBill>("""
    select shop_id, issue, sold, amount, currency, rate from {deliveries}
    where shop_id = any({shop_ids}) and sold is not null order by shop_id, issue
    """)
  paid = tx.all<ShopPayment>("""
    select shop_id, amount, currency, rate, toward, usd from {payments}
    where shop_id = any({shop_ids}) and not is_void order by shop_id, paid_on, id
    """)

  var trades = Map.of(shop_ids, id => (id, Trade {}))
  for found in billed { trades[found.shop_id].bills.push(found.bill) }
  for found in paid { trades[found.shop_id].payments.push(found.payment) }
  trades.map((_, trade) => settling.account(trade.bills, trade.payments))
}

data Totals { usd: json.Number, lbp: json.Number }

Totals is Json {
  usd as "USD"
  lbp as "LBP"
}

data Line is Json { issue: Int, currency: Currency, billed: Units, due: Units }
data Statement is Json { due: Totals, credit: Totals, bills: List<Line> }

fn show_statement(user: ShopOrStaff, edit tx: Tx, id: Int) -> Statement {
  _ = error.found(tx.one<Int>("select id from {access.reachable_shops(user)} where id = {id}"))
  deliveries = access.reachable_deliveries(user).read_only()
  account = read_accounts(edit tx, [id], deliveries, access.reachable_payments(user))[0]

  Account { dollars, pounds } = account
  Statement {
    due: Totals { usd: total_due(dollars), lbp: total_due(pounds) },
    credit: Totals { usd: decimal(dollars.credit), lbp: decimal(pounds.credit) },
    bills: account.bills().sorted_by(bill => bill.issue).map(bill => Line {
      issue: bill.issue,
      currency: bill.currency,
      billed: bill.billed,
      due: bill.due,
    }),
  }
}

fn total_due(ledger: Ledger) -> json.Number {
  decimal(ledger.bills.sum(bill => i128(bill.due.units)))
}

// Writes a total just as Units would, which ten of the largest bills in pounds would overflow.
fn decimal(hundredths: i128) -> json.Number {
  require hundredths >= 0

  json.Number.of("{hundredths / 100}.{Int(hundredths % 100).zero_pad(2)}")
    else panic("that's a number")
}
