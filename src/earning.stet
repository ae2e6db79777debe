// When money is earned. These rules only compute, and know nothing of the database.
import json { Json }
import sql { Row }
import ./money { Usd, Value }
import ./returns { Basis }

// How many issues a subscription promises.
pub type Term = Int where 1 <= it <= 240

// Returns the part of a subscription's money that goes to each of its issues. Odd cents go to the
// last ones, so that nothing is earned early.
pub fn spread(paid: Value, issues: Term) -> List<Usd> {
  claim result.size == issues
  claim result.sum(share => share.units) == paid.units
  claim every share in result {
    paid.units / issues <= share.units <= paid.units / issues + 1
  }

  // The odd cents go to the last issues.
  claim every at in 1..issues { result[at - 1] <= result[at] }

  // However many issues have shipped, they've earned no more than their exact part.
  claim every shipped in 0..=issues {
    result[..shipped].sum(share => share.units) * issues <= paid.units * shipped
  }

  (even, odd_cents) = (paid.units / issues, paid.units % issues)
  smaller = issues - odd_cents
  shares = List.filled_by(issues, at => Usd.units(if at < smaller { even } else { even + 1 }))
  prove every shipped in 0..=issues {
    shares[..shipped].sum(share => share.units) * issues <= paid.units * shipped
  } by {
    sum_of_first(shares, even, smaller, shipped)
    within_exact_part(even, odd_cents, issues, shipped)
  }

  shares
}

proof fn sum_of_first(shares: [Usd], even: Int, smaller: Int, count: Int) {
  require 0 <= count <= shares.size, smaller >= 0
  require every at in 0..shares.size {
    shares[at].units == if at < smaller { even } else { even + 1 }
  }

  claim shares[..count].sum(share => share.units) == even * count + max(count - smaller, 0)

  if count > 0 { sum_of_first(shares, even, smaller, count - 1) }
}

proof fn within_exact_part(even: Int, odd_cents: Int, issues: Int, shipped: Int) {
  require 0 <= odd_cents < issues, 0 <= shipped <= issues
  claim (even * shipped + max(shipped - (issues - odd_cents), 0)) * issues
    <= (even * issues + odd_cents) * shipped
}

// The copies of one issue that were promised to one reader or to many, and the money for them.
pub data Promise is Json, Row { issue: Int, copies: Int, usd: Usd, is_shipped: Bool }

pub data Balance is Json { earned: Usd, unearned: Usd, copies_owed: Int }

pub fn balance(promises: [Promise]) -> Balance {
  claim result.earned.units + result.unearned.units == promises.sum(promise => promise.usd.units)
  claim result.earned.units
    == promises.sum(promise => if promise.is_shipped { promise.usd.units } else { 0 })
  claim result.copies_owed
    == promises.sum(promise => if promise.is_shipped { 0 } else { promise.copies })

  var total = Balance { earned: 0, unearned: 0, copies_owed: 0 }
  for promise in promises {
    if promise.is_shipped {
      total.earned += promise.usd
    } else {
      total.unearned += promise.usd
      total.copies_owed += promise.copies
    }
  }

  total
}

// What a shop's copies of one issue bring in. Only a report makes a bill, and so has anything
// `collected` or `unpaid`.
pub data Sale is Json {
  shop_id: Int,
  copies: Int,
  sold: Int,
  returned: Int,
  basis: Basis,
  usd: Usd,
  collected: Usd = 0,
  unpaid: Usd = 0,
} where if basis == :reported { usd == collected + unpaid } else { collected == 0 and unpaid == 0 }

// What readers and advertisers have paid for one issue, and what it has cost, whether or not it has
// shipped. What shops pay is in their sales.
pub data IssueSums is Row { subscriptions: Usd, advertising: Usd, costs: Usd }

// `newsstand` is what shops have paid, what they still owe, and what they haven't confirmed, which
// is `estimated`. What's `unpaid` in pounds is still at the rate that's expected. `unearned` is
// what readers and advertisers have paid for an issue that hasn't shipped.
pub data Earnings is Json {
  subscriptions: Usd = 0,
  advertising: Usd = 0,
  newsstand: Usd = 0,
  collected: Usd = 0,
  unpaid: Usd = 0,
  estimated: Usd = 0,
  revenue: Usd = 0,
  costs: Usd,
  profit: Usd,
  unearned: Usd = 0,
}

pub fn for_issue(is_shipped: Bool, sums: IssueSums, sales: [Sale]) -> Earnings {
  claim result.revenue == result.subscriptions + result.advertising + result.newsstand
  claim result.newsstand == result.collected + result.unpaid + result.estimated
  claim result.costs == sums.costs and result.profit == result.revenue - sums.costs

  // An issue earns nothing until it ships.
  claim if not is_shipped {
    result.subscriptions == 0
      and result.advertising == 0
      and result.newsstand == 0
      and result.collected == 0
      and result.unpaid == 0
      and result.estimated == 0
  }

  claim if is_shipped {
    result.subscriptions == sums.subscriptions
      and result.advertising == sums.advertising
      and result.newsstand == sales.sum(sale => sale.usd)
      and result.collected == sales.sum(sale => sale.collected)
      and result.unpaid == sales.sum(sale => sale.unpaid)
  }

  // No payment is lost or counted twice.
  claim result.subscriptions + result.advertising + result.unearned
    == sums.subscriptions + sums.advertising

  // Just the sales of the shops that haven't reported are marked as estimated.
  claim if is_shipped {
    result.estimated.units
      == sales.sum(sale => if sale.basis == :reported { 0 } else { sale.usd.units })
  }

  IssueSums { subscriptions, advertising, costs } = sums
  if not is_shipped {
    return Earnings { costs, profit: -costs, unearned: subscriptions + advertising }
  }

  newsstand = sales.sum(sale => sale.usd)
  estimated = sales.filter(sale => sale.basis != :reported).sum(sale => sale.usd)
  revenue = subscriptions + advertising + newsstand
  Earnings {
    subscriptions,
    advertising,
    newsstand,
    collected: sales.sum(sale => sale.collected),
    unpaid: sales.sum(sale => sale.unpaid),
    estimated,
    revenue,
    costs,
    profit: revenue - costs,
  }
}
