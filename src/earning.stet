// When money is earned. These rules only compute, and know nothing of the database.
import json { Json }
import sql { Row }
import ./money { Usd, Value }

// How many issues a subscription promises.
pub type Term = Int where 1 <= it <= 240

// Returns the part of a subscription's money that goes to each of its issues. Odd cents go to the
// last ones, so that nothing is earned early.
pub fn spread(paid: Value, issues: Term) -> List<Usd> {
  claim result.size == issues
  claim result.sum(share => share.units) == paid.units
  claim every share in result {
    paid.units / issues <= share.units <= paid.units / issues + 1
  }

  // However many issues have shipped, they've earned no more than their exact part.
  claim every shipped in 0..=issues {
    result[..shipped].sum(share => share.units) * issues <= paid.units * shipped
  }

  (even, odd_cents) = (paid.units / issues, paid.units % issues)
  smaller = issues - odd_cents
  shares = List.filled_by(issues, at => Usd.units(if at < smaller { even } else { even + 1 }))
  prove every shipped in 0..=issues {
    shares[..shipped].sum(share => share.units) * issues <= paid.units * shipped
  } by {
    sum_of_first(shares, even, smaller, shipped)
    within_exact_part(even, odd_cents, issues, shipped)
  }

  shares
}

proof fn sum_of_first(shares: [Usd], even: Int, smaller: Int, count: Int) {
  require 0 <= count <= shares.size, smaller >= 0
  require every at in 0..shares.size {
    shares[at].units == if at < smaller { even } else { even + 1 }
  }

  claim shares[..count].sum(share => share.units) == even * count + max(count - smaller, 0)

  if count > 0 { sum_of_first(shares, even, smaller, count - 1) }
}

proof fn within_exact_part(even: Int, odd_cents: Int, issues: Int, shipped: Int) {
  require 0 <= odd_cents < issues, 0 <= shipped <= issues
  claim (even * shipped + max(shipped - (issues - odd_cents), 0)) * issues
    <= (even * issues + odd_cents) * shipped
}

// The copies of one issue that were promised to one reader or to many, and the money for them.
pub data Promise is Json, Row { issue: Int, copies: Int, usd: Usd, is_shipped: Bool }

pub data Balance is Json { earned: Usd, unearned: Usd, copies_owed: Int }

pub fn balance(promises: [Promise]) -> Balance {
  claim result.earned.units + result.unearned.units == promises.sum(promise => promise.usd.units)
  claim result.earned.units
    == promises.sum(promise => if promise.is_shipped { promise.usd.units } else { 0 })
  claim result.copies_owed
    == promises.sum(promise => if promise.is_shipped { 0 } else { promise.copies })

  var total = Balance { earned: 0, unearned: 0, copies_owed: 0 }
  for promise in promises {
    if promise.is_shipped {
      total.earned += promise.usd
    } else {
      total.unearned += promise.usd
      total.copies_owed += promise.copies
    }
  }

  total
}
