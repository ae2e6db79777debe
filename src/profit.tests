import keys
import server/scenarios
import ./scene {
  add_account, add_issues, deliver, dollars, enter, pounds, profit_fields, publisher, ship,
  with_server,
}

with scenarios, Keys, keys.KeyChecks = scene.fake_keys()

test "an issue earns nothing until it ships, and then all that belongs to it" {
  with_server(() => {
    add_issues(1, 2)
    _ = scene.subscribe(scene.add_reader("Nour"), 3, pounds("8950000", "89500"))
    _ = enter("advertisement", 1, dollars("500"))
    _ = enter("cost", 1, pounds("36000000", "90000"))
    _ = publisher().post("/entries/{enter("cost", 1, dollars("9999")).int_at("id")}/void", "")
    _ = deliver(add_account("Antoine", "shop").id, 1, 40, dollars("5"))
    totals = ["revenue", "costs", "profit", "unearned"]
    expect profit_fields(1, totals) == ["0.00", "400.00", "-400.00", "533.33"]

    ship(1)
    expect profit_fields(1, ["subscriptions", "advertising", "newsstand"])
      == ["33.33", "500.00", "100.00"]
    expect profit_fields(1, totals) == ["633.33", "400.00", "233.33", "0.00"]
    expect profit_fields(2, totals) == ["0.00", "0.00", "0.00", "33.33"]

    first = publisher().get("/reports/profit?limit=1")
    expect first.json_at("items.0.profit") == "233.33"
    expect publisher().get("/reports/profit?after={first.text_at("next")}").int_at("items.0.number")
      == 2
    expect publisher().get("/reports/profit/3").status() == 404
  })
}

test "a shop's estimate is replaced by its report" {
  with_server(() => {
    add_issues(1, 2)
    (known, new) = (add_account("Antoine", "shop"), add_account("Halabi", "shop"))
    first = deliver(known.id, 1, 40, dollars("5")).int_at("id")
    second = deliver(known.id, 2, 80, pounds("450000", "90000")).int_at("id")
    _ = deliver(new.id, 2, 20, dollars("5"))
    ship(1)
    ship(2)
    paths = [
      "shops.0.returned", "shops.0.basis", "shops.1.returned", "shops.1.basis", "newsstand",
      "estimated",
    ]
    expect profit_fields(2, paths)
      == ["40", `"no_history"`, "10", `"no_history"`, "250.00", "250.00"]

    _ = scene.report(known.client, first, 30, 10)
    expect profit_fields(2, paths)
      == ["20", `"shop_history"`, "5", `"other_shops"`, "375.00", "375.00"]

    _ = scene.report(known.client, second, 78, 2)
    expect profit_fields(2, paths) == ["2", `"reported"`, "2", `"other_shops"`, "480.00", "90.00"]
  })
}

test "an estimate goes by the shop's latest six reports" {
  with_server(() => {
    add_issues(1, 8)
    shop = add_account("Antoine", "shop")
    for at, returned in [100, 70, 10, 10, 10, 10, 10] {
      ship(at + 1)
      id = deliver(shop.id, at + 1, 100, dollars("5")).int_at("id")
      _ = scene.report(shop.client, id, 100 - returned, returned)
    }

    _ = deliver(shop.id, 8, 100, dollars("5"))
    expect profit_fields(8, ["shops.0.returned"]) == ["20"]
  })
}

// The deliveries are entered in one order and reported in another, and neither is the issues' own.
// Each returns a different power of two, so the estimate shows just which of them were counted.
test "the six reports that count are those on the latest issues, in whatever order they came" {
  with_server(() => {
    add_issues(1, 9)
    for number in 1..=9 { ship(number) }
    (shop, new) = (add_account("Antoine", "shop"), add_account("Halabi", "shop"))
    var ids = Map<Int, Int>()
    for number in [8, 7, 3, 6, 5, 4, 2, 1] {
      ids[number] = deliver(shop.id, number, 1000, dollars("5")).int_at("id")
    }

    for number in [7, 8, 4, 1, 6, 5, 2, 3] {
      returned = 1 << number
      expect scene.report(shop.client, ids[number], 1000 - returned, returned).status() == 200
    }

    for each_shop in [shop.id, new.id] { _ = deliver(each_shop, 9, 6000, dollars("5")) }
    estimates = ["shops.0.returned", "shops.1.returned"]
    expect profit_fields(9, estimates) == ["504", "504"]  // issues 3 to 8

    // An issue with no report leaves room for an earlier one.
    expect publisher().delete("/deliveries/{ids[7]}/report").status() == 204
    expect profit_fields(9, estimates) == ["380", "380"]  // issues 2 to 6, and 8
  })
}

test "each shop has six reports of its own, and a new shop goes by all of those together" {
  with_server(() => {
    add_issues(1, 8)
    for number in 1..=8 { ship(number) }
    shops = ["Antoine", "Halabi", "Orientale"].map(name => add_account(name, "shop").id)
    _ = scene.report(publisher(), deliver(shops[0], 1, 400, dollars("5")).int_at("id"), 100, 300)
    for number in 2..=7 {
      id = deliver(shops[1], number, 100, dollars("5")).int_at("id")
      _ = scene.report(publisher(), id, 90, 10)
    }

    for shop in shops { _ = deliver(shop, 8, 100, dollars("5")) }
    expect profit_fields(8, ["shops.0.returned", "shops.1.returned", "shops.2.returned"])
      == ["75", "10", "36"]
  })
}
