#!/usr/bin/env python3
"""Runs two copies of the built server on one database. Several clerks enter a magazine's history at
once, along with the largest values that are allowed, and the reports have to add up after a kill.
"""
import random
import timeit
from concurrent.futures import ThreadPoolExecutor
from decimal import ROUND_HALF_UP, Decimal

from service import Service, timed

READERS, ISSUES, SHIPPED, SHOPS = 400, 100, 90, 10
service = Service(copies=2, sends_idempotency_keys=True)
call, every_page = service.call, service.every_page


def subscribe(reader, issues, first_issue, pounds, rate):
    """Returns what the payment should be worth."""
    paid = {"amount": pounds, "currency": "LBP", "rate": rate}
    body = {"reader_id": reader, "issues": issues, "first_issue": first_issue, "paid": paid}
    call("POST", "/subscriptions", body)
    return (Decimal(pounds) / rate).quantize(Decimal("0.01"), ROUND_HALF_UP)


def add_reader(seed):
    draw = random.Random(seed)
    reader = call("POST", "/readers", {"name": f"Reader {seed}"})["id"]
    first = draw.randint(1, ISSUES - 12)
    return sum(
        subscribe(reader, 12, at, draw.randint(1, 9_000_000), draw.randint(1507, 140_000))
        for at in [first, first + 12]
    )


def add_shop(seed):
    """Returns what the shop should bring in. It always returns a quarter, but stops reporting."""
    shop = call("POST", "/accounts", {"name": f"Shop {seed}", "role": "shop"})["id"]
    price = {"amount": 5, "currency": "USD"}
    for issue in range(1, ISSUES + 1):
        body = {"shop_id": shop, "issue": issue, "copies": 40, "price": price}
        delivery = call("POST", "/deliveries", body)["id"]
        if issue <= SHIPPED - 3:
            call("PUT", f"/deliveries/{delivery}/report", {"sold": 30, "returned": 10})
    return SHIPPED * 30 * 5


def sell(shop, issue, copies, price):
    body = {"shop_id": shop, "issue": issue, "copies": copies, "price": price}
    delivery = call("POST", "/deliveries", body)["id"]
    call("PUT", f"/deliveries/{delivery}/report", {"sold": copies, "returned": 0})


def enter_the_largest():
    """Returns the worth of the subscription. The rest is for issue 1, and nets ten million."""
    reader = call("POST", "/readers", {"name": "ن" * 200, "address": "ن" * 1000})["id"]
    most = {"amount": 10**12, "currency": "LBP", "rate": 100_000}
    for kind in ["advertisement", "cost"]:
        call("POST", "/entries", {"kind": kind, "issue": 1, "description": "x" * 200, "paid": most})
    shop = call("POST", "/accounts", {"name": "Wholesaler", "role": "shop"})["id"]
    sell(shop, 1, 10**6, {"amount": 10**10, "currency": "LBP", "rate": 10**9})
    return subscribe(reader, 240, 10**6, 10**12, 100_000)


def check_many_shops():
    """More shops than a page holds, or than are settled at once, each pay a sum of their own."""
    before = call("GET", f"/reports/profit/{SHIPPED}")["collected"]

    def trade(dollars):
        shop = call("POST", "/accounts", {"name": f"Kiosk {dollars}", "role": "shop"})["id"]
        sell(shop, SHIPPED, 50, {"amount": 5, "currency": "USD"})
        call("POST", "/payments", {"shop_id": shop, "paid": {"amount": dollars, "currency": "USD"}})
        return shop, dollars

    with ThreadPoolExecutor(4) as clerks:
        paid = dict(clerks.map(trade, range(1, 251)))
    issue = timed("profit with many shops", lambda: call("GET", f"/reports/profit/{SHIPPED}"))
    assert issue["collected"] == before + sum(paid.values())
    for lines in [issue["shops"], every_page("/reports/shops")]:
        assert paid.items() <= {line["shop_id"]: line["collected"] for line in lines}.items()


def check_largest_bills():
    """A shop has the largest bill for every issue, and clerks enter the largest payments at once."""
    shop = call("POST", "/accounts", {"name": "ن" * 200, "role": "shop"})["id"]
    for issue in range(1, SHIPPED + 1):
        sell(shop, issue, 10**6, {"amount": 10**10, "currency": "LBP", "rate": 10**9})
    body = {"shop_id": shop, "paid": {"amount": 10**12, "currency": "LBP", "rate": 100_000}}
    with ThreadPoolExecutor(4) as clerks:
        list(clerks.map(lambda _: call("POST", "/payments", body), range(200)))

    statement = timed("the largest statement", lambda: call("GET", f"/shops/{shop}/statement"))
    assert statement["due"] == {"USD": 0, "LBP": SHIPPED * 10**16 - 200 * 10**12}
    shops = timed("shops", lambda: every_page("/reports/shops"))
    assert shops[-1]["collected"] == 200 * 10**7 and shops[-1]["oldest_due_issue"] == 1
    assert all(line["received"] == line["collected"] + line["credit"] for line in shops)
    issues = every_page("/reports/profit")
    for figure in ["collected", "unpaid"]:
        assert sum(line[figure] for line in shops) == sum(line[figure] for line in issues)


def check_largest_forecast():
    """A shop that sold out of issue 1 has the largest delivery of every other, shipped or not."""
    shop = call("POST", "/accounts", {"name": "Distributor", "role": "shop"})["id"]
    price = {"amount": 10**10, "currency": "LBP", "rate": 10**9}
    sell(shop, 1, 10**6, price)
    for issue in range(2, ISSUES + 1):
        body = {"shop_id": shop, "issue": issue, "copies": 10**6, "price": price}
        call("POST", "/deliveries", body)

    statement = timed("the largest forecast", lambda: call("GET", f"/shops/{shop}/statement"))
    assert [line["amount"] for line in statement["expected"]] == [10**16] * (SHIPPED - 1)
    assert statement["likely_due"] == {"USD": 0, "LBP": SHIPPED * 10**16}


def check_bulk_reader():
    """An airline takes 300 copies, and pays for them two issues at a time."""
    before = call("GET", "/reports/renewals")
    reader = call("POST", "/readers", {"name": "An airline"})["id"]
    starts = list(range(1, SHIPPED, 2))
    with ThreadPoolExecutor(4) as clerks:
        list(clerks.map(lambda at: subscribe(reader, 2, at, 900_000, 90_000), starts * 300))

    after = timed("renewals with a bulk reader", lambda: call("GET", "/reports/renewals"))
    assert after["due"] == before["due"] + 300 * len(starts)
    assert after["renewed"] == before["renewed"] + 300 * (len(starts) - 1)

    # Each takes about a tenth of a second, unless its work grows faster than the rows do.
    for report in ["owed", "owed/readers", "profit", "profit/1", "renewals", "shops"]:
        best = min(timeit.repeat(lambda: call("GET", f"/reports/{report}"), number=1, repeat=3))
        assert best < 2, f"the {report} report took {best:.1f} s"


def main():
    for number in range(1, ISSUES + 1):
        call("POST", "/issues", {"number": number, "title": f"No. {number}"})
        if number <= SHIPPED:
            call("POST", f"/issues/{number}/shipment", {})

    with ThreadPoolExecutor(4) as clerks:
        received = timed("subscriptions", lambda: sum(clerks.map(add_reader, range(READERS))))
        newsstand = timed("deliveries", lambda: sum(clerks.map(add_shop, range(SHOPS))))
    received += enter_the_largest()

    service.kill()
    service.start()

    owed = timed("owed", lambda: call("GET", "/reports/owed"))
    readers = timed("owed by reader", lambda: every_page("/reports/owed/readers"))
    issues = timed("profit", lambda: every_page("/reports/profit"))
    renewals = timed("renewals", lambda: call("GET", "/reports/renewals"))
    assert owed["received"] == received == owed["earned"] + owed["unearned"]
    assert sum(reader["unearned"] for reader in readers) == owed["unearned"]
    assert sum(reader["copies_owed"] for reader in readers) == owed["copies_owed"]
    assert sum(issue["subscriptions"] for issue in issues) == owed["earned"]
    assert sum(issue["profit"] for issue in issues) == owed["earned"] + newsstand + 10**7
    assert 0 < renewals["renewed"] < renewals["due"]
    check_many_shops()
    check_largest_bills()
    check_largest_forecast()
    check_bulk_reader()


with service:
    main()
