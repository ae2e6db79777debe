#!/usr/bin/env python3
"""Enters 20,000 readers through the built server. Reading every page of any list has to stay quick,
with or without the statistics that Postgres plans by.
"""
import http.client
import json
import os
import subprocess
import threading
import time
from concurrent.futures import ThreadPoolExecutor

TOKEN = "the-admin-token-for-this-script"
READERS = 20_000
TABLES = ["issue", "reader", "subscription", "share", "account", "delivery", "payment", "entry"]
this_thread = threading.local()


def connect():
    this_thread.link = http.client.HTTPConnection("127.0.0.1", int(os.environ["PORT"]), timeout=60)
    this_thread.link.connect()


def wait_for_server():
    for _ in range(600):
        try:
            return connect()
        except OSError:
            time.sleep(0.1)
    raise SystemExit("the server didn't start:\n" + open("server.log").read())


def call(method, path, body=None):
    headers = {"authorization": f"Bearer {TOKEN}", "content-type": "application/json"}
    this_thread.link.request(method, path, None if body is None else json.dumps(body), headers)
    reply = this_thread.link.getresponse()
    text = reply.read()
    assert reply.status < 300, f"{method} {path} got {reply.status}: {text}"
    return json.loads(text, parse_float=str)


def sql(statement):
    subprocess.run(["psql", "-Xq", os.environ["DATABASE_URL"], "-c", statement], check=True)


def add_reader(number):
    return call("POST", "/readers", {"name": f"Reader {number}"})["id"]


def subscribe(reader):
    paid = {"amount": 60, "currency": "USD"}
    call("POST", "/subscriptions", {"reader_id": reader, "issues": 12, "paid": paid})


def every_page(path):
    """Each list takes about a second or less, unless its work grows faster than its rows do."""
    began = time.monotonic()
    page = call("GET", path)
    items = page["items"]
    while page.get("next"):
        page = call("GET", f"{path}{'&' if '?' in path else '?'}after={page['next']}")
        items += page["items"]
        assert time.monotonic() - began < 5, f"{path} gave only {len(items)} rows in 5 s"
    print(f"{path}: {len(items)} rows in {time.monotonic() - began:.2f} s")
    return items


def add_shops():
    """Each has a bill and a payment, and there are as many costs."""
    sql(f"""
        insert into account (name, role) select 'Shop', 'shop' from generate_series(1, {READERS});
        insert into delivery (shop_id, issue, copies, amount, currency, returned)
          select id, 1, 40, 5, 'USD', 10 from account where role = 'shop';
        insert into payment (shop_id, amount, currency, paid_on, toward, usd)
          select id, 100, 'USD', '2026-01-01', 'USD', 100 from account where role = 'shop';
        insert into entry (kind, issue, description, amount, currency, paid_on, usd)
          select 'cost', 1, 'Post', 1, 'USD', '2026-01-01', 1 from generate_series(1, {READERS})
        """)


def check_other_lists():
    for name in ["readers", "subscriptions", "entries", "shops", "deliveries", "payments"]:
        assert len(every_page(f"/{name}")) == READERS
    assert len(every_page("/reports/shops")) == READERS
    assert len(every_page("/accounts")) == READERS + 1
    assert len(every_page("/readers?name=R%C3%89ADER")) == READERS
    assert len(every_page(f"/readers?name=reader+{READERS - 1}")) == 1


def check_owed(readers, copies=12, unearned="60.00"):
    owed = every_page("/reports/owed/readers")
    assert [line["reader_id"] for line in owed] == readers
    assert all((line["copies_owed"], line["unearned"]) == (copies, unearned) for line in owed)


def main():
    wait_for_server()
    for table in TABLES:
        sql(f"alter table {table} set (autovacuum_enabled = false)")
    for number in range(1, 4):
        call("POST", "/issues", {"title": f"No. {number}"})
        call("POST", f"/issues/{number}/shipment", {})

    with ThreadPoolExecutor(3, initializer=connect) as clerks:
        readers = sorted(clerks.map(add_reader, range(READERS)))
        list(clerks.map(subscribe, readers))

    add_shops()
    connect()
    check_other_lists()
    check_owed(readers)
    sql("vacuum analyze " + ", ".join(TABLES))
    check_other_lists()
    check_owed(readers)
    call("POST", "/issues", {"title": "No. 4"})
    check_owed(readers)

    # Once the rest have lapsed, a page has to pass over many readers to find those who renewed.
    for reader in readers[::100]:
        subscribe(reader)
    call("POST", "/issues/4/shipment", {})
    for number in range(5, 17):
        call("POST", "/issues", {"title": f"No. {number}"})
        call("POST", f"/issues/{number}/shipment", {})
    check_owed(readers[::100], copies=11, unearned="55.00")


with open("server.log", "w") as log:
    settings = dict(os.environ, ADMIN_TOKEN=TOKEN)
    server = subprocess.Popen([os.environ["PROGRAM"]], env=settings, stderr=log)
try:
    main()
finally:
    server.kill()
    server.wait()
