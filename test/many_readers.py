#!/usr/bin/env python3
"""Gives the built server 20,000 readers. Reading every page of any list has to stay quick, with or
without the statistics that Postgres plans by.

Clerks enter 2,000 of the readers, or as many as the argument says, and SQL adds the rest.
"""
import os
import subprocess
import sys
from concurrent.futures import ThreadPoolExecutor

from service import Service, timed

READERS = 20_000
ENTERED = int(sys.argv[1]) if len(sys.argv) > 1 else 2_000
TABLES = ["issue", "reader", "subscription", "share", "account", "delivery", "payment", "entry"]
service = Service()
call = service.call


def sql(statement):
    subprocess.run(["psql", "-Xq", os.environ["DATABASE_URL"], "-c", statement], check=True)


def add_reader(number):
    return call("POST", "/readers", {"name": f"Reader {number}"})["id"]


def subscribe(reader):
    paid = {"amount": 60, "currency": "USD"}
    call("POST", "/subscriptions", {"reader_id": reader, "issues": 12, "paid": paid})


def read_quickly(path):
    """Each list takes about a second or less, unless its work grows faster than its rows do."""
    return timed(path, lambda: service.every_page(path, seconds=5))


def add_other_readers(first_id):
    """Returns their ids. Each has the same subscription as those that the clerks entered."""
    ids = list(range(first_id, first_id + READERS - ENTERED))
    sql(f"""
        insert into reader (id, name, address)
          select {first_id - ENTERED} + n, 'Reader ' || n, ''
          from generate_series({ENTERED}, {READERS - 1}) n;
        with paid as (
          insert into subscription (reader_id, first_issue, last_issue, amount, currency, paid_on, usd)
          select id, 4, 15, 60, 'USD', '2026-01-01', 60 from reader where id >= {first_id} returning id)
        insert into share select id, issue, 5 from paid, generate_series(4, 15) issue
        """)
    return ids


def add_shops():
    """Each has a bill and a payment, and there are as many costs."""
    sql(f"""
        insert into account (name, role) select 'Shop', 'shop' from generate_series(1, {READERS});
        insert into delivery (shop_id, issue, copies, amount, currency, returned)
          select id, 1, 40, 5, 'USD', 10 from account where role = 'shop';
        insert into payment (shop_id, amount, currency, paid_on, toward, usd)
          select id, 100, 'USD', '2026-01-01', 'USD', 100 from account where role = 'shop';
        insert into entry (kind, issue, description, amount, currency, paid_on, usd)
          select 'cost', 1, 'Post', 1, 'USD', '2026-01-01', 1 from generate_series(1, {READERS})
        """)


def check_other_lists():
    for name in ["readers", "subscriptions", "entries", "shops", "deliveries", "payments"]:
        assert len(read_quickly(f"/{name}")) == READERS
    assert len(read_quickly("/reports/shops")) == READERS
    assert len(read_quickly("/accounts")) == READERS + 1
    assert len(read_quickly("/readers?name=R%C3%89ADER")) == READERS
    assert len(read_quickly(f"/readers?name=reader+{READERS - 1}")) == 1


def check_owed(readers, copies=12, unearned="60.00"):
    owed = read_quickly("/reports/owed/readers")
    assert [line["reader_id"] for line in owed] == readers
    assert all((line["copies_owed"], str(line["unearned"])) == (copies, unearned) for line in owed)


def main():
    for table in TABLES:
        sql(f"alter table {table} set (autovacuum_enabled = false)")
    for number in range(1, 4):
        call("POST", "/issues", {"title": f"No. {number}"})
        call("POST", f"/issues/{number}/shipment", {})

    with ThreadPoolExecutor(3) as clerks:
        readers = sorted(clerks.map(add_reader, range(ENTERED)))
        list(clerks.map(subscribe, readers))

    readers += add_other_readers(readers[-1] + 1)
    add_shops()
    check_other_lists()
    check_owed(readers)
    sql("vacuum analyze " + ", ".join(TABLES))
    check_other_lists()
    check_owed(readers)
    call("POST", "/issues", {"title": "No. 4"})
    check_owed(readers)

    # Once the rest have lapsed, a page has to pass over many readers to find those who renewed.
    for reader in readers[::100]:
        subscribe(reader)
    call("POST", "/issues/4/shipment", {})
    for number in range(5, 17):
        call("POST", "/issues", {"title": f"No. {number}"})
        call("POST", f"/issues/{number}/shipment", {})
    check_owed(readers[::100], copies=11, unearned="55.00")


with service:
    main()
