// What a shop will probably owe. These rules only compute, and know nothing of the database.
import json { Json }
import sql { Row }
import ./money { Copies, Currency, Money, Units }
import ./returns { History }
import ./settling { Ledger }

// A delivery of an issue that has shipped, which the shop hasn't reported on.
pub data Unreported is Row { issue: Int, copies: Copies, price: Money }

// `amount` is in the price's currency.
pub data Expected is Json { issue: Int, copies: Int, sold: Int, currency: Currency, amount: Units }

// Unlike the profit report, this never falls back on the other shops' history, because the shop
// would learn from it how they sell.
pub fn Unreported.expected(self, own: History?) -> Expected {
  claim result.issue == @issue and result.copies == @copies and result.currency == @price.currency
  claim result.amount.units == result.sold * @price.amount.units
  claim match own {
    some(past) => money.is_nearest(@copies - result.sold, @copies * past.returned, past.copies)
    none => result.sold == @copies / 2
  }

  // A shop is never told to set aside more than all of its copies would cost.
  claim 0 <= result.sold <= @copies
  claim 0 <= result.amount.units <= @copies * @price.amount.units

  sold = @copies - returns.count(@copies, reported: none, own: own, others: none).copies
  Expected {
    issue: @issue,
    copies: @copies,
    sold,
    currency: @price.currency,
    amount: @price.amount * sold,
  }
}

// The ledger has to be this currency's. Returns hundredths, since a total in pounds can be too
// large for Units.
pub fn likely_due(currency: Currency, ledger: Ledger, expected: [Expected]) -> i128 {
  claim result == max(
    0,
    ledger.bills.sum(bill => bill.due.units)
      + expected.sum(line => if line.currency == currency { line.amount.units } else { 0 })
      - ledger.credit,
  )

  // A shop is never asked for this currency on account of copies that are priced in the other.
  claim if ledger.credit >= 0 and expected.all(line => line.currency != currency) {
    result <= max(0, ledger.bills.sum(bill => bill.due.units))
  }

  coming = expected.filter(line => line.currency == currency).sum(line => i128(line.amount.units))
  max(0, ledger.due() + coming - ledger.credit)
}
