// Runs histories on the server and on the plain model in model/books.tests, and compares the two.
import keys
import server/scenarios
import ./model/books { range_of }
import ./model/comparisons
import ./model/driver { Action, issue_count, new_magazine }
import ./model/openings { magazine_with_debts, older_magazine, young_magazine }
import ./scene { publisher, with_server }

with scenarios, Keys, keys.KeyChecks = scene.fake_keys()

test "the reports are empty before anything is entered" {
  with_server(() => {
    for report in ["profit", "shops", "owed/readers"] {
      expect publisher().get("/reports/{report}").body == `{"items":[]}`
    }

    expect publisher().get("/reports/renewals").body
      == `{"due":0,"renewed":0,"came_back":0,"renewed_percent":null,"issues":[]}`
    expect publisher().get("/reports/profit/1").status() == 404
  })
}

type Actions = List<Action> where it.size <= 20

// Compares the reports after the opening, and again after each action.
fn play(opening: [Action], actions: [Action]) {
  with_server(() => {
    var magazine = new_magazine(readers: 2)
    for action in opening { magazine.act(action) }
    comparisons.expect_reports(magazine)
    for action in actions {
      magazine.act(action)
      comparisons.expect_reports(magazine)
    }

    for issue in 1..=issue_count { comparisons.expect_issue(magazine, issue) }
  })
}

test "a young magazine's reports agree with a plain model after each step" (actions: Actions) {
  set_time_limit(5m)
  play(young_magazine, actions)
}

test "an older magazine's reports agree with a plain model after each step" (actions: Actions) {
  set_time_limit(5m)
  play(older_magazine(), actions)
}

test "the reports agree with the model as a magazine is built up from nothing" {
  set_time_limit(5m)
  play([], each(copy young_magazine, older_magazine()))
}

test "a magazine that shops owe agrees with a plain model after each step" (actions: Actions) {
  set_time_limit(5m)
  play(magazine_with_debts(), actions)
}

test "shops' bills agree with the model after each change that moves money between issues" {
  set_time_limit(5m)
  play(magazine_with_debts(), [
    :pay(0, :pounds(7_000, 71_000), 2),
    :void_payment(3),
    :withdraw_report(2),  // issue 1
    :change_delivery(3, none, :dollars(5)),
    :pay(0, :dollars(200), 1),
    :report(2, 20),  // Nothing was sold.
    :pay(0, :pounds(60_000, 103_000), 3),
    :change_delivery(3, none, :pounds(500, 70_000)),
    :pay(1, :pounds(30_000, 93_000), 1),
    :pay(2, :dollars(0), 1),
    :crash,
  ])
}

// So that each of these is tried whatever is generated.
test "the reports agree with the model after each kind of correction, and each that's refused" {
  set_time_limit(5m)
  play(older_magazine(), [
    :subscribe_from(1, 0, 3, :dollars(30)),  // refused
    :subscribe_from(1, 7, 4, :dollars(31)),
    :subscribe(0, 2, :dollars(20)),
    :void_subscription(4),
    :void_entry(1),
    :void_entry(0),
    :change_delivery(0, 150, :dollars(3)),
    :report(0, 20),
    :report(0, 20),
    :report(0, 21),                         // refused
    :change_delivery(0, 160, :dollars(3)),  // refused
    :remove_delivery(0),                    // refused
    :undo_shipment,                         // refused
    :change_delivery(0, none, :pounds(300, 95_000)),
    :withdraw_report(0),
    :undo_shipment,
    :report(0, 20),  // refused
    :remove_delivery(0),
    :crash,
    :ship,
    :withdraw_report(9),  // Shop 0's report on issue 1 now counts again.
  ])
}

test "a shipping date can be put right in any way that keeps the order, and changes no sum" {
  set_time_limit(5m)
  play(magazine_with_debts(), [
    :correct_date(2, 2),  // refused
    :correct_date(1, 2),
    :correct_date(2, 1),  // refused
    :correct_date(2, 2),
    :correct_date(3, 3),
    :correct_date(2, none),  // refused
    :correct_date(2, 3),
    :correct_date(1, 1),
    :correct_date(3, none),
    :correct_date(8, none),
    :correct_date(9, none),  // refused
  ])
}

// The first and last issue of each subscription that there could be, up to this issue.
fn runs_within(issues: Int) -> List<(Int, Int)> {
  range_of(1, issues).flat_map(first => range_of(first, issues).map(last => (first, last)))
}

// Generated histories seldom give one reader several subscriptions that overlap or nearly meet.
test "renewals agree with the model for any three subscriptions within five issues" {
  set_time_limit(5m)
  runs = runs_within(5)
  one = each(0..runs.size)
  with_server(() => {
    var holdings = List<[Int; 3]>()
    for two in one..runs.size {
      for three in two..runs.size { holdings.push([one, two, three]) }
    }

    var magazine = new_magazine(readers: holdings.size)
    for _ in 1..=5 { magazine.act(:ship) }
    for turn in 0..3 {
      for reader, held in holdings {
        (first, last) = runs[held[turn]]
        magazine.subscribe(reader, first, last - first + 1, :dollars(10))
      }

      comparisons.expect_renewals(magazine)
    }
  })
}

test "a start agrees with the model after any two subscriptions within four issues" {
  set_time_limit(5m)
  runs = runs_within(4)
  (shipped, is_first_void) = (each(0..=4), each(false, true))
  holdings = runs.flat_map(one => runs.map(two => [one, two]))
  with_server(() => {
    var magazine = new_magazine(readers: holdings.size)
    for _ in 0..shipped { magazine.act(:ship) }
    for reader, held in holdings {
      for (first, last) in held {
        magazine.subscribe(reader, first, last - first + 1, :dollars(10))
      }

      if is_first_void { magazine.act(:void_subscription(1)) }
      magazine.subscribe(reader, none, 2, :dollars(10))
    }

    comparisons.expect_owed(magazine)
  })
}
