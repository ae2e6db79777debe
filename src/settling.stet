// How a shop's payments settle its bills. These rules only compute, and know nothing of the
// database.
import sql { Row }
import ./money { Copies, Currency, Money, Rate, Units, Usd, Value }

// A delivery that the shop has reported on.
pub data Bill is Row { issue: Int, sold: Copies, price: Money }

// `toward` is the currency of the bills that it settles.
pub data Payment is Row { paid: Money, toward: Currency, usd: Value }
  where paid.value() == usd and (toward == :usd or paid.currency == :lbp)

// `billed` and `due` are in the bill's currency.
pub data Settled {
  issue: Int,
  currency: Currency,
  billed: Units,
  due: Units,
  collected: Usd,
  unpaid: Usd,
}

// One shop's bills and credit in one currency. `credit` is in hundredths of that currency, since a
// total in pounds can be too large for Units.
pub data Ledger { bills: List<Settled>, credit: i128, credit_usd: Usd }

// In hundredths, like `credit`.
pub fn Ledger.due(self) -> i128 { @bills.sum(bill => i128(bill.due.units)) }

// All of one shop's bills and credit.
pub data Ledgers { dollars: Ledger, pounds: Ledger }

// Those in dollars come first.
pub fn Ledgers.bills(self) -> List<Settled> { @dollars.bills + @pounds.bills }

// Settles one shop. Its bills have to be in order of issue, and its payments of date and then id.
pub fn settle_shop(bills: [Bill], payments: [Payment]) -> Ledgers {
  // Each currency is settled separately.
  claim settles(
    result.dollars,
    bills.filter(bill => bill.price.currency == :usd),
    payments.filter(payment => payment.toward == :usd),
  )
  claim settles(
    result.pounds,
    bills.filter(bill => bill.price.currency == :lbp),
    payments.filter(payment => payment.toward == :lbp),
  )

  // What the shop has paid is what its bills have collected, plus its credit.
  claim payments.sum(payment => payment.usd.units) == held(result.dollars) + held(result.pounds)

  Ledgers {
    dollars: settle(
      bills.filter(bill => bill.price.currency == :usd),
      payments.filter(payment => payment.toward == :usd),
    ),
    pounds: settle(
      bills.filter(bill => bill.price.currency == :lbp),
      payments.filter(payment => payment.toward == :lbp),
    ),
  }
}

// The bills and payments are all for one currency.
fn settle(bills: [Bill], payments: [Payment]) -> Ledger {
  claim settles(result, bills, payments)

  // No cent is lost or made up.
  claim payments.sum(payment => payment.usd.units) == held(result)

  // No bill is settled beyond its amount, and none gives money back.
  claim every bill in result.bills { 0 <= bill.due <= bill.billed and bill.collected >= 0 }

  // There's never credit, in the currency or in dollars, while something is due.
  claim result.credit >= 0 and result.credit_usd >= 0
  claim every bill in result.bills {
    if bill.due > 0 { result.credit == 0 and result.credit_usd == 0 }
  }

  var purse = Purse { payments, next: 0, used: 0 }, settled = List<Settled>()
  for at, bill in bills {
    invariant purse.payments == payments and settled.size == at
    invariant spent(purse) == min(total_billed(bills[..at]), total_paid(payments))
    invariant settled.sum(line => line.collected.units) == brought(payments, spent(purse))
    invariant every i in 0..at {
      settles_bill(settled[i], bills[i], total_billed(bills[..i]), payments)
    }

    proof brought_in_all(payments, total_paid(payments))
    proof brought_in_all(payments, total_billed(bills[..at]))
    proof brought_in_all(payments, total_billed(bills[..at + 1]))
    billed = bill.price.amount * bill.sold
    (due, collected) = purse.pay(billed)
    unpaid = money.in_dollars(due, bill.price.rate)
    settled.push(Settled {
      issue: bill.issue,
      currency: bill.price.currency,
      billed,
      due,
      collected,
      unpaid,
    })
  }

  proof brought_in_all(payments, spent(purse))
  (credit, credit_usd) = purse.left()
  Ledger { bills: settled, credit, credit_usd }
}

// Pounds toward dollars count as their value in dollars.
fn Payment.amount(self) -> Units {
  claim result.units == counts_as(self)

  if @toward == :usd { Units.units(@usd.units) } else { @paid.amount }
}

// Returns the value of this much of `amount()`.
fn Payment.worth(self, part: Units) -> Usd {
  require 0 <= part
  claim result.units == part_value(self, part.units)

  money.in_dollars(part, if @toward == :usd { none } else { @paid.rate })
}

// The payments before `next` have been used up, and so has `used` of that one.
type Purse { payments: [Payment], next: Int, used: Units }
  claim 0 <= @next <= @payments.size and @used >= 0
  claim if @next < @payments.size { @used.units <= counts_as(@payments[@next]) } else { @used == 0 }

// Pays as much as it can. Returns what's still due, and the dollars that it brought.
fn Purse.pay(edit self, billed: Units) -> (Units, Usd) {
  require billed >= 0
  claim @payments == old @payments
  claim spent(self) == min(spent(old self) + billed.units, total_paid(@payments))
  claim result.0.units == billed.units - (spent(self) - spent(old self))
  claim result.1.units == brought(@payments, spent(self)) - brought(@payments, spent(old self))
  claim result.1 >= 0

  var due = billed, collected: Usd = 0
  while due > 0 and @payments.get(@next) is some(payment) {
    invariant @payments == old @payments and due >= 0 and collected >= 0
    invariant due.units == billed.units - (spent(self) - spent(old self))
    invariant collected.units
      == brought(@payments, spent(self)) - brought(@payments, spent(old self))

    taken = min(due, payment.amount() - @used)
    proof brought_so_far(@payments, @next, @used.units)
    proof brought_so_far(@payments, @next, @used.units + taken.units)

    // Rounding the running total, and not each part, makes the parts add up to the payment's value.
    collected += payment.worth(@used + taken) - payment.worth(@used)
    due -= taken
    @used += taken
    if @used == payment.amount() {
      @next += 1
      @used = 0
    }
  }

  (due, collected)
}

// Returns what hasn't been used, in hundredths of the currency and in dollars.
fn Purse.left(self) -> (i128, Usd) {
  claim result.0 == total_paid(@payments) - spent(self)
  claim result.1.units
    == @payments.sum(payment => payment.usd.units) - brought(@payments, spent(self))

  proof brought_in_all(@payments, spent(self))
  proof brought_so_far(@payments, @next, @used.units)
  rest = @payments[@next..]
  opened = rest.first() else return (0, 0)
  (
    rest.sum(payment => i128(payment.amount().units)) - @used.units,
    rest.sum(payment => payment.usd) - opened.worth(@used),
  )
}

// ## What settling means
// Amounts here are in hundredths. Bills are laid end to end, and so are payments.

spec fn total_billed(bills: [Bill]) -> Int {
  bills.sum(bill => bill.sold * bill.price.amount.units)
}

spec fn counts_as(payment: Payment) -> Int {
  if payment.toward == :usd { payment.usd.units } else { payment.paid.amount.units }
}

spec fn total_paid(payments: [Payment]) -> Int { payments.sum(payment => counts_as(payment)) }

spec fn part_value(payment: Payment, part: Int) -> Int {
  if payment.toward == :usd { part } else { money.nearest_cent(part, payment.paid.rate) }
}

// The dollars that the first `amount` of these payments brings, each at its own rate.
spec fn brought(payments: [Payment], amount: Int) -> Int {
  last = payments.last() else return 0
  earlier = payments[..payments.size - 1]
  part = max(0, min(amount - total_paid(earlier), counts_as(last)))
  brought(earlier, amount) + part_value(last, part)
}

// `before` is the total of the earlier bills.
spec fn settles_bill(line: Settled, bill: Bill, before: Int, payments: [Payment]) -> Bool {
  billed = bill.sold * bill.price.amount.units
  line.issue == bill.issue
    and line.currency == bill.price.currency
    and line.billed.units == billed
    and line.due.units == max(0, min(before + billed - total_paid(payments), billed))
    and line.collected.units == brought(payments, before + billed) - brought(payments, before)
    and line.unpaid.units == money.nearest_cent(line.due.units, bill.price.rate)
}

spec fn settles(ledger: Ledger, bills: [Bill], payments: [Payment]) -> Bool {
  ledger.bills.size == bills.size
    and (every at in 0..bills.size {
      settles_bill(ledger.bills[at], bills[at], total_billed(bills[..at]), payments)
    })
    and ledger.credit == max(0, total_paid(payments) - total_billed(bills))
}

pub spec fn held(ledger: Ledger) -> Int {
  ledger.bills.sum(bill => bill.collected.units) + ledger.credit_usd.units
}

spec fn spent(purse: Purse) -> Int { total_paid(purse.payments[..purse.next]) + purse.used.units }

proof fn brought_in_all(payments: [Payment], amount: Int) {
  claim if amount >= total_paid(payments) {
    brought(payments, amount) == payments.sum(payment => payment.usd.units)
  }

  if payments.last() is some(last) { brought_in_all(payments[..payments.size - 1], amount) }
}

proof fn brought_so_far(payments: [Payment], next: Int, used: Int) {
  claim if 0 <= next < payments.size and 0 <= used <= counts_as(payments[next]) {
    brought(payments, total_paid(payments[..next]) + used)
      == payments[..next].sum(payment => payment.usd.units) + part_value(payments[next], used)
  }

  if payments.last() is some(last) and 0 <= next < payments.size {
    brought_in_all(payments[..next], total_paid(payments[..next]) + used)
    brought_so_far(payments[..payments.size - 1], next, used)
  }
}
