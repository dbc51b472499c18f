#!/usr/bin/env python3
"""4,000 customers have six years of weekly counts, all accepted, and then the books move under two of
them. This takes too long for the gate."""
import os, sys
sys.path.insert(0, os.path.join(os.path.dirname(__file__), "..", "test"))
from servers import add_customer, days_ago, must, sql, stock_van, two_servers, within

CUSTOMERS, WEEKS = 4_000, 312


def listed(query):
    """Asks often enough for the database to settle on a plan."""
    return within(1, f"/counts?{query}", times=16)["items"]


with two_servers():
    van = must("/trucks", {"name": "Van"})["id"]
    tray = stock_van(van, "Tray", 1, 10 * CUSTOMERS + 2)
    shops = [add_customer(f"Shop {n}", tray, 1, 1) for n in range(CUSTOMERS)]
    ten = {"crate_type_id": tray, "quantity": 10, "truck_id": van, "day": "2000-01-01"}
    for shop in shops:
        must(f"/customers/{shop}/drops", ten)
    sql(f"""
        alter table crate_count disable trigger user;
        insert into crate_count (customer_id, crate_type_id, day, quantity, status, counted_by,
          recorded_at_closing, closed_by, closed_at)
        select id, {tray}, date '{days_ago(1)}' - 7 * week, 10, 'accepted', 1, 10, 1, now()
        from generate_series(0, {WEEKS - 1}) week, place where kind = 'customer' order by week desc, id;
        alter table crate_count enable trigger user;
        analyze crate_count, stock, day_end""")

    assert listed("contradicted=true") == []
    for shop in shops[-2:]:
        must(f"/customers/{shop}/drops", ten | {"quantity": 1})
    found = [(count["customer_id"], count["day"]) for count in listed("contradicted=true")]
    assert found == [(shop, days_ago(1)) for shop in shops[-2:]], found
    assert len(listed(f"contradicted=true&customer_id={shops[-1]}")) == 1
    for query in ["", "contradicted=false", "status=accepted", f"customer_id={shops[-1]}"]:
        assert not any(count["contradicted"] for count in listed(query))
