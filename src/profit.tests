import keys
import server/scenarios
import ./scene {
  add_account, add_issues, deliver, dollars, enter, pounds, publisher, ship, with_server,
}

with scenarios, Keys, keys.KeyChecks = scene.fake_keys()

fn figures(number: Int, paths: [Str]) -> List<Text> {
  shown = publisher().get("/reports/profit/{number}")
  paths.map(path => shown.json_at(path))
}

test "an issue earns nothing until it ships, and then all that belongs to it" {
  with_server(() => {
    add_issues(1, 2)
    _ = scene.subscribe(scene.add_reader("Nour"), 3, pounds("8950000", "89500"))
    _ = enter("advertisement", 1, dollars("500"))
    _ = enter("cost", 1, pounds("36000000", "90000"))
    _ = publisher().post("/entries/{enter("cost", 1, dollars("9999")).int_at("id")}/void", "")
    _ = deliver(add_account("Antoine", "shop").id, 1, 40, dollars("5"))
    totals = ["revenue", "costs", "profit", "unearned"]
    expect figures(1, totals) == ["0.00", "400.00", "-400.00", "533.33"]

    ship(1)
    expect figures(1, ["subscriptions", "advertising", "newsstand"])
      == ["33.33", "500.00", "100.00"]
    expect figures(1, totals) == ["633.33", "400.00", "233.33", "0.00"]
    expect figures(2, totals) == ["0.00", "0.00", "0.00", "33.33"]

    first = publisher().get("/reports/profit?limit=1")
    expect first.json_at("items.0.profit") == "233.33"
    expect publisher().get("/reports/profit?after={first.text_at("next")}").int_at("items.0.number")
      == 2
    expect publisher().get("/reports/profit/3").status() == 404
  })
}

test "a shop's estimate is replaced by its report" {
  with_server(() => {
    add_issues(1, 2)
    (known, new) = (add_account("Antoine", "shop"), add_account("Halabi", "shop"))
    first = deliver(known.id, 1, 40, dollars("5")).int_at("id")
    second = deliver(known.id, 2, 80, pounds("450000", "90000")).int_at("id")
    _ = deliver(new.id, 2, 20, dollars("5"))
    ship(1)
    ship(2)
    paths = [
      "shops.0.returned", "shops.0.basis", "shops.1.returned", "shops.1.basis", "newsstand",
      "estimated",
    ]
    expect figures(2, paths) == ["40", `"no_history"`, "10", `"no_history"`, "250.00", "250.00"]

    _ = scene.report(known.client, first, 30, 10)
    expect figures(2, paths) == ["20", `"shop_history"`, "5", `"other_shops"`, "375.00", "375.00"]

    _ = scene.report(known.client, second, 78, 2)
    expect figures(2, paths) == ["2", `"reported"`, "2", `"other_shops"`, "480.00", "90.00"]
  })
}

test "an estimate goes by the shop's latest six reports" {
  with_server(() => {
    add_issues(1, 8)
    shop = add_account("Antoine", "shop")
    for at, returned in [100, 70, 10, 10, 10, 10, 10] {
      ship(at + 1)
      id = deliver(shop.id, at + 1, 100, dollars("5")).int_at("id")
      _ = scene.report(shop.client, id, 100 - returned, returned)
    }

    _ = deliver(shop.id, 8, 100, dollars("5"))
    expect figures(8, ["shops.0.returned"]) == ["20"]
  })
}
