import keys
import server/scenarios
import ./scene { add_issues, add_reader, add_subscriber, dollars, publisher, ship, with_server }

with scenarios, Keys, keys.KeyChecks = scene.fake_keys()

fn overall() -> List<Text> {
  shown = publisher().get("/reports/renewals")
  scene.fields_of(shown, ["due", "renewed", "came_back", "renewed_percent"])
}

test "a subscription is due once its last issue ships, and is renewed from the very next" {
  with_server(() => {
    add_issues(1, 3)
    _ = add_subscriber([(1, 2), (3, 4)])
    _ = add_subscriber([(1, 2), (4, 5)])
    _ = add_subscriber([(1, 2)])
    _ = add_subscriber([(1, 3), (3, 6)])
    ship(1)
    expect overall() == ["0", "0", "0", "null"]
    ship(2)
    expect overall() == ["3", "1", "1", "33.3"]
    ship(3)
    expect overall() == ["4", "1", "1", "25.0"]
    expect publisher().get("/reports/renewals").json_at("issues.1")
      == `{"last_issue":3,"due":1,"renewed":0,"came_back":0,"renewed_percent":0.0}`
  })
}

test "a second copy isn't a renewal, and nor is a void subscription" {
  with_server(() => {
    add_issues(1, 1)
    _ = add_subscriber([(1, 1), (1, 1), (1, 4)])
    renewal = scene.subscribe(add_subscriber([(1, 1)]), 2, dollars("20"), 2)
    only_copy = scene.subscribe(add_reader("A reader"), 1, dollars("20"), 1)
    for id in [renewal.int_at("id"), only_copy.int_at("id")] {
      expect publisher().post("/subscriptions/{id}/void", "").status() == 204
    }

    ship(1)
    expect overall() == ["3", "0", "0", "0.0"]
  })
}

test "a second copy that starts later isn't a renewal, wherever it ends" {
  second_copy = each((2, 3), (2, 6), (6, 6), (6, 9))
  with_server(() => {
    add_issues(1, 6)
    _ = add_subscriber([(1, 6), second_copy])
    for number in 1..=6 { ship(number) }
    expect overall()[1..] == ["0", "0", "0.0"]
  })
}

test "a reader who has missed no issue hasn't come back" {
  with_server(() => {
    add_issues(1, 6)
    _ = add_subscriber([(1, 6), (2, 3), (7, 10)])
    for number in 1..=6 { ship(number) }
    expect overall() == ["2", "1", "0", "50.0"]
  })
}

test "a reader who had two copies comes back once, after the longer one" {
  with_server(() => {
    add_issues(1, 4)
    _ = add_subscriber([(1, 1), (1, 4), (7, 8)])
    for number in 1..=4 { ship(number) }
    expect overall() == ["2", "0", "1", "0.0"]
    expect publisher().get("/reports/renewals").int_at("issues.1.came_back") == 1
  })
}

// Ships these issues to one reader, who has these subscriptions.
fn expect_overall(shipped: Int, runs: [(Int, Int)], expected: [Str]) {
  add_issues(1, shipped)
  _ = add_subscriber(runs)
  for number in 1..=shipped { ship(number) }
  expect overall().join(" ") == expected.join(" ")
}

fn copies(count: Size, first: Int, last: Int) -> List<(Int, Int)> {
  List.filled(count, (first, last))
}

// The last issue, and how many were due and renewed, for each of the report's lines.
fn lines() -> List<(Int, Int, Int)> {
  shown = publisher().get("/reports/renewals")
  List.filled_by(
    shown.int_at("issues.size"),
    at => (
      shown.int_at("issues.{at}.last_issue"),
      shown.int_at("issues.{at}.due"),
      shown.int_at("issues.{at}.renewed"),
    ),
  )
}

test "a reader with two copies who renews once has renewed one of them" {
  with_server(() => {
    expect_overall(6, [(1, 6), (2, 3), (4, 9)], ["2", "1", "0", "50.0"])
    expect lines() == [(3, 1, 1), (6, 1, 0)]
  })
}

test "a library that renews one of 30 copies has lost the other 29" {
  with_server(() => expect_overall(6, copies(30, 1, 6) + [(7, 12)], ["30", "1", "0", "3.3"]))
}

test "two that follow one subscription renew it once" {
  with_server(() => expect_overall(6, [(1, 6)] + copies(2, 7, 12), ["1", "1", "0", "100.0"]))
}

test "an overlap of one issue is a second copy" {
  with_server(() => expect_overall(6, [(1, 3), (3, 8)], ["1", "0", "0", "0.0"]))
}

test "of staggered copies, only the one that ends just before a new one is renewed" {
  with_server(() => {
    runs = [(1, 5), (1, 6), (1, 7), (1, 8), (1, 9), (1, 10), (6, 12)]
    expect_overall(10, runs, ["6", "1", "0", "16.7"])
    expect lines()[0] == (5, 1, 1)
  })
}

test "a renewal doesn't also count for a copy that ended earlier" {
  with_server(() => {
    expect_overall(10, [(1, 6), (2, 7), (8, 13)], ["2", "1", "0", "50.0"])
    expect lines() == [(6, 1, 0), (7, 1, 1)]
  })
}

test "only the copies that start with a reader's first issue back have come back" {
  runs = copies(3, 1, 6) + copies(2, 9, 14) + [(10, 15)]
  with_server(() => expect_overall(10, runs, ["3", "0", "2", "0.0"]))
}

test "no more copies come back than ended" {
  with_server(() => expect_overall(10, [(1, 6)] + copies(2, 9, 14), ["1", "0", "1", "0.0"]))
}

type Early = Int where 1 <= it <= 6
type Ends = List<(Early, Early)> where it.size <= 8

// How many were due, and how many of those renewed or came back.
fn due_and_kept() -> (Int, Int) {
  shown = publisher().get("/reports/renewals")
  (shown.int_at("due"), shown.int_at("renewed") + shown.int_at("came_back"))
}

test "every copy that ends is due, and one more subscription keeps at most one" (ends: Ends) {
  set_time_limit(5m)
  with_server(() => {
    add_issues(1, 6)
    for number in 1..=6 { ship(number) }
    reader = add_reader("A reader")
    for (one, other) in ends {
      _ = scene.subscribe(reader, (one - other).abs() + 1, dollars("20"), min(one, other))
    }

    // Each of these runs to issue 9, so it isn't due itself.
    (_, kept_before) = due_and_kept()
    for first in 1..=8 {
      id = scene.subscribe(reader, 10 - first, dollars("20"), first).int_at("id")
      (due, kept) = due_and_kept()
      expect kept <= kept_before + 1
      expect due == ends.size
      expect publisher().post("/subscriptions/{id}/void", "").status() == 204
    }
  })
}
