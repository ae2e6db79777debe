// Inputs that several routes take.
import error
import time { Date }
import tzdata
import server/owned
import ./money { Copies, NewMoney, Value }

// Reads a list's `after` and `limit` from the query string.
pub type Paging = owned.Wanted<100>

pub type Name = Text
  where not it.is_blank() and it.char_count() <= 200,
    "must have 1 to 200 characters, and not be blank"

pub type IssueNumber = Int where 0 <= it <= 1_000_000

const beirut = tzdata.load("Asia/Beirut") else panic("the tz database has Beirut")

fn today() -> Date { beirut.to_local(Clock.now()).date }

// Fails with 400 if the day is after today in Beirut.
pub fn must_not_be_future(field: Str, day: Date) {
  _ = error.check_field(
    field,
    if day <= today() { some(day) } else { none },
    "can't be in the future",
  )
}

// Returns the day that was given, or else today in Beirut. Fails with 400 for one in the future.
pub fn past_day_or_today(field: Str, given: Date?) -> Date {
  day = given else return today()
  must_not_be_future(field, day)
  day
}

// Postgres has no year 0. This fails with the 400 that it would give, for a route that has to make
// that refusal before it saves anything.
pub fn must_be_storable(day: Date) {
  if day.year == 0 { fail error.bad_request("a value is invalid") }
}

const over_limit: Literal = "must come to at most 10,000,000 dollars"

// Fails with 400 if the money is worth too much for the books.
pub fn value_in_dollars(field: Str, given: NewMoney) -> Value {
  error.check_field(field, given.money().value(), over_limit)
}

// Fails with 400 if this many copies, at this price, are worth too much for the books.
pub fn must_be_within_limit(field: Str, price: NewMoney, copies: Copies) {
  _ = error.check_field(field, price.money().value(copies), over_limit)
}
