#!/usr/bin/env python3
"""One customer loses and recovers the largest amounts, 324,000 times in all, and sends as many
counts. Then the fees are all waived. This takes too long for the gate."""
import os, sys
sys.path.insert(0, os.path.join(os.path.dirname(__file__), "..", "test"))
from servers import add_customer, call, days_ago, must, sql, stock_van, two_servers, within

MOST, PRICE, DAYS, TRIPS = 100_000, 1_000_000, 9_000, 18

with two_servers():
    van = must("/trucks", {"name": "Van"})["id"]
    pallet = stock_van(van, "Pallet", PRICE, MOST)
    market = add_customer("Supermarket", pallet, PRICE, PRICE, loss_fee=PRICE)
    base, most = f"/customers/{market}", {"crate_type_id": pallet, "quantity": MOST}
    must(f"{base}/drops", most | {"truck_id": van, "day": "2000-01-01"})
    sql(f"""
        insert into stock values (2, {pallet}, 0);
        insert into movement (kind, crate_type_id, day, from_id, to_id, quantity, recorded_by)
        select kind, {pallet}, date '2000-01-01' + day, from_id, to_id, {MOST}, 1
        from generate_series(1, {DAYS}) day, generate_series(1, {TRIPS}) trip,
          (values ('loss', {market}, 2), ('recovery', 2, {market})) leg (kind, from_id, to_id);
        insert into crate_count (customer_id, crate_type_id, day, quantity, counted_by)
        select {market}, {pallet}, day, {MOST - 1}, 1 from movement order by day;
        analyze movement, crate_count""")

    line = within(10, f"{base}/statements", {"through": days_ago(1)})["lines"][0]
    each = DAYS * TRIPS * MOST * PRICE
    assert (line["forfeited_cents"], line["loss_fees_cents"]) == (each, each), line
    assert line["recovered_cents"] == 2 * each, line
    assert line["total_cents"] == line["rent_cents"] + MOST * PRICE, line
    within(10, f"{base}/stays?from=2000-01-01")

    # The first count is short of the books, and has every later day's losses ahead of it.
    status, refusal = within(1, "/counts/1/acceptance", {}, call)
    assert status == 409 and b"stale_count" in refusal, refusal

    count = within(1, f"{base}/counts", most | {"quantity": 0})["id"]
    loss = within(1, f"/counts/{count}/acceptance", {})["movement_id"]
    within(1, f"/movements/{loss}/corrections", {"quantity": MOST - 1})
    within(1, f"{base}/recoveries", most | {"quantity": MOST - 1})
    for query in ["", "?status=accepted", f"?status=open&customer_id={market}",
                  "?contradicted=true", "?contradicted=false"]:
        within(1, f"/counts{query}")
    within(1, "/counts/1/rejection", {})

    # These change every later day's end.
    within(5, f"{base}/losses", most | {"quantity": 1, "day": "2000-01-01"})
    within(5, f"{base}/recoveries", most | {"quantity": 1, "day": "2000-01-01"})

    # A waiver changes no day's end, however old its loss is.
    first = int(sql("select min(id) from movement where kind = 'loss' and day = '2000-01-02'"))
    within(0.2, f"/movements/{first}/waiver", {})
    sql(f"""
        insert into waiver select id, 1 from movement where kind = 'loss' and id <> {first};
        analyze waiver""")
    assert within(1, f"/movements?place_id={market}")["items"][1]["fee_waived"]
    within(1, f"{base}/losses", most | {"quantity": 1})

    # The waived fees had all been credited on recoveries, so none is given back again.
    line = within(10, f"{base}/next-statement")["lines"][0]
    assert line["waived_cents"] == (MOST - 1) * PRICE, line
    assert line["correction_cents"] == 0, line
