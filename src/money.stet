// Dollars and Lebanese pounds. The books are in dollars, and pounds are valued at the rate that was
// recorded with them.
import json { Json }
import sql { Row }

pub type Usd = Decimal(2)

// What one payment or delivery may be worth. The limit keeps every total far from overflowing.
pub type Value = Usd where 0 <= it <= 10_000_000

// A number of dollars or of pounds.
pub type Units = Decimal(2)
pub type Amount = Units where 0 <= it <= 1_000_000_000_000

// Pounds to the dollar. The books may hold a rate that's lower than a request can give.
pub type Rate = Units where 1 <= it <= 1_000_000_000

// A lower one is a slip, such as 89.500 for 89,500.
pub type NewRate = Units where 1000 <= it <= 1_000_000_000

pub type Copies = Int where 0 <= it <= 1_000_000

pub type Currency = usd | lbp

pub Currency is Json {
  usd as "USD"
  lbp as "LBP"
}

pub Currency is Row {
  usd as "USD"
  lbp as "LBP"
}

pub data Money { amount: Amount, currency: Currency, rate: Rate? = none }
  where (currency == :lbp) == (rate is not none), "needs a rate if it's in LBP, and none if in USD"

pub Money is Json
pub Money is Row

// Money as a request gives it.
pub data NewMoney { amount: Amount, currency: Currency, rate: NewRate? = none }
  where (currency == :lbp) == (rate is not none), "needs a rate if it's in LBP, and none if in USD"

pub NewMoney is Json

pub fn NewMoney.money(self) -> Money { Money { amount: @amount, currency: @currency, rate: @rate } }

// Returns what `count` times this money is worth, or none if that's too much to be a Value.
pub fn Money.value(self, count: Copies = 1) -> Value? {
  // Dollars are taken as they are.
  claim if @currency == :usd {
    match result {
      some(usd) => usd.units == @amount.units * count
      none => @amount.units * count > 1_000_000_000
    }
  }

  // Pounds are rounded once, to the nearest cent, with half a cent going up.
  claim if @rate is some(rate) {
    match result {
      some(usd) => is_nearest(usd.units, @amount.units * count * 100, rate.units)
      none => @amount.units * count * 100 > 1_000_000_000 * rate.units
    }
  }

  units_per_dollar = if @rate is some(rate) { rate.units } else { 100 }
  cents = try @amount.units.mul_div(count * 100, units_per_dollar, :half_up)
  Value.of(Usd.units(cents))
}

// Values part of a bill or a payment. There's no rate if it's in dollars.
pub fn in_dollars(part: Units, rate: Rate?) -> Usd {
  require part >= 0
  claim result.units == nearest_cent(part.units, rate)
  claim if rate is some(pounds) { is_nearest(result.units, part.units * 100, pounds.units) }

  pounds = rate else return Usd.units(part.units)
  Usd.units(part.units.mul_div(100, pounds.units, :half_up) else panic("a rate is at least 1"))
}

pub spec fn nearest_cent(hundredths: Int, rate: Rate?) -> Int {
  pounds = rate else return hundredths
  (200 * hundredths + pounds.units) / (2 * pounds.units)
}

// A delivery is only accepted if all of its copies have a value, so those that are sold have one
// too.
pub proof fn fewer_copies_have_a_value(price: Money, sent: Copies, sold: Copies) {
  require sold <= sent
  claim if price.value(sent) is some(most) { price.value(sold) is some(usd) and usd <= most }
}

// Whether `whole` is the whole number that's nearest to the fraction, or the larger of two that
// are.
pub spec fn is_nearest(whole: Int, numerator: Int, denominator: Int) -> Bool {
  -denominator < 2 * (whole * denominator - numerator) <= denominator
}
