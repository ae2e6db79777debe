// Generated steps seldom get as far as two shops with reports and estimates, so each generated
// history starts with one of these.
import ./driver { Action }

// Two issues have shipped, and two shops have copies of each and have paid ahead.
pub const young_magazine: List<Action> = [
  :deliver(0, 1, 7, :dollars(5)),
  :deliver(1, 1, 6, :dollars(4)),
  :deliver(0, 2, 5, :pounds(450, 89_500)),
  :deliver(1, 2, 7, :dollars(4)),
  :subscribe(0, 2, :dollars(25)),
  :pay(0, :pounds(1000, 97_000), 2),
  :pay(1, :dollars(30), 2),
  :ship,
  :ship,
]

// Eight issues have shipped. Shop 0 has reported on seven, out of order, shop 1 on one, and shop 2
// on none. Each has copies of the eighth to estimate, and a reader has a second copy.
pub fn older_magazine() -> List<Action> {
  var steps: List<Action> = [
    :subscribe(0, 6, :dollars(50)),
    :subscribe_from(0, 2, 2, :pounds(1000, 89_500)),
    :subscribe(1, 3, :dollars(25)),
    :advertise(8, :pounds(9000, 90_000)),
    :spend(8, :dollars(200)),
  ]
  for _ in 1..=8 { steps.push(:ship) }
  for issue in [7, 3, 6, 5, 4, 2, 1] {
    steps.append([:deliver(0, issue, 200, :dollars(5)), :report(0, u16(1 << issue))])
  }

  steps.append([:deliver(1, 1, 90, :dollars(4)), :report(0, 70)])
  for shop in 0..=2 { steps.push(:deliver(shop, 8, 200, :pounds(450, 89_500))) }
  steps
}

// Shop 0 has seven bills in pounds, on which its payments run out part way, and shop 1 has one bill
// in each currency.
pub fn magazine_with_debts() -> List<Action> {
  var steps = List.filled(8, Action.ship)
  for issue in [7, 3, 6, 5, 4, 2, 1] {
    steps.append([:deliver(0, issue, 20, :pounds(455, 89_500)), :report(0, u16(issue))])
  }

  steps + [
    :deliver(1, 2, 50, :dollars(4)),
    :report(0, 5),
    :deliver(1, 1, 50, :pounds(450, 90_000)),
    :report(0, 5),
    :pay(0, :pounds(10_000, 97_000), 3),
    :pay(0, :pounds(9_000, 61_000), 1),
    :pay(0, :pounds(11_000, 133_000), 3),
    :pay_toward_dollars(1, :pounds(5_000, 89_500), 2),
  ]
}
