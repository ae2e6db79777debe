// Where a subscription starts if staff don't choose. This rule only computes, and knows nothing of
// the database.
import sql { Row }

// The issues that one subscription promises.
pub data Run is Row { first_issue: Int, last_issue: Int } where first_issue <= last_issue

spec fn is_promised(held: [Run], issue: Int) -> Bool {
  any run in held { run.first_issue <= issue <= run.last_issue }
}

spec fn has_shipped(last_shipped: Int?, issue: Int) -> Bool {
  last_shipped is some(last) and issue <= last
}

spec fn lacks_none_before(first_in_books: Int, last_shipped: Int?, held: [Run], end: Int) -> Bool {
  every issue in first_in_books..end {
    has_shipped(last_shipped, issue) or is_promised(held, issue)
  }
}

// The reader lacks this issue, but has a later one.
pub data Gap { issue: Int }

// Returns the next issue to ship, or the one after those that the reader has already paid for. If
// they lack one before that, either could be meant, so it fails and staff have to choose.
// `held` has each of the reader's subscriptions that hasn't ended, in any order.
pub fn usual_start(first_in_books: Int, last_shipped: Int?, held: [Run]) -> Int {
  require if last_shipped is some(last) { last >= first_in_books }

  // The reader isn't sold an issue that will never ship, has shipped, or is already theirs.
  claim if succeeds {
    result >= first_in_books and not has_shipped(last_shipped, result)
  }

  claim if succeeds {
    every run in held { result > run.last_issue }
  }

  // They don't miss an issue while they wait for it to start.
  claim if succeeds {
    lacks_none_before(first_in_books, last_shipped, held, result)
  }

  // It only fails for a gap that's still to ship, and names the earliest.
  claim if fails Gap { issue } {
    issue >= first_in_books
      and not has_shipped(last_shipped, issue)
      and not is_promised(held, issue)
      and (any run in held { run.last_issue > issue })
      and lacks_none_before(first_in_books, last_shipped, held, issue)
  }

  var start = if last_shipped is some(last) { last + 1 } else { first_in_books }
  for run in held.sorted_by(run => run.first_issue) {
    if run.first_issue > start { fail Gap { issue: start } }
    start = max(start, run.last_issue + 1)
  }

  start
}
