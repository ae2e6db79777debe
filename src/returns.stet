// How many of a shop's copies are counted as unsold.
import json { Json }
import sql { Row }
import ./money { Copies }

// The totals of some reports.
pub data History is Row { copies: Int, returned: Int } where 1 <= copies and 0 <= returned <= copies

pub type Basis = reported | shop_history | other_shops | no_history
pub Basis is Json

pub data Returns { copies: Copies, basis: Basis }

// Returns what the shop reported, or else an estimate from the best history that there is.
pub fn count(sent: Copies, reported: Copies?, own: History?, others: History?) -> Returns {
  require if reported is some(real) { real <= sent }
  claim 0 <= result.copies <= sent
  claim (result.basis == :reported) == (reported is not none)
  claim if reported is some(real) { result.copies == real }

  claim if reported is none and own is some(history) {
    result.basis == :shop_history
      and money.is_nearest(result.copies, sent * history.returned, history.copies)
  }

  claim if reported is none and own is none and others is some(history) {
    result.basis == :other_shops
      and money.is_nearest(result.copies, sent * history.returned, history.copies)
  }

  claim if reported is none and own is none and others is none {
    result.basis == :no_history and money.is_nearest(result.copies, sent, 2)
  }

  // A shop that has never sold a copy isn't credited with a sale that it hasn't reported.
  claim if reported is none and own is some(history) and history.returned == history.copies {
    result.copies == sent
  }

  if reported is some(real) { return Returns { copies: real, basis: :reported } }
  if own is some(history) { return history.estimate(sent, :shop_history) }
  if others is some(history) { return history.estimate(sent, :other_shops) }
  History { copies: 2, returned: 1 }.estimate(sent, :no_history)
}

fn History.estimate(self, sent: Copies, basis: Basis) -> Returns {
  Returns { copies: sent.mul_div(@returned, @copies, :half_up) else never, basis }
}
