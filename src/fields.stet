// Inputs that several routes take.
import error
import time { Date }
import tzdata
import server/owned
import ./money { Copies, NewMoney, Value }

// Reads a list's `after` and `limit` from the query string.
pub type Paging = owned.Wanted<100>

pub type Name = Text
  where not it.is_blank() and it.char_count() <= 200,
    "must have 1 to 200 characters, and not be blank"

pub type IssueNumber = Int where 0 <= it <= 1_000_000

const beirut = tzdata.load("Asia/Beirut") else panic("the tz database has Beirut")

// Returns the day that something happened on, which is today in Beirut if none was given. Fails
// with 400 if that's in the future.
pub fn day_so_far(field: Str, given: Date?) -> Date {
  today = beirut.to_local(Clock.now()).date
  day = given else today
  error.check_field(field, if day <= today { some(day) } else { none }, "can't be in the future")
}

// Returns what `count` times this money is worth. Fails with 400 if that's too much for the books.
pub fn value(field: Str, given: NewMoney, count: Copies = 1) -> Value {
  error.check_field(field, given.money().value(count), "must come to at most 10,000,000 dollars")
}
