#!/usr/bin/env python3
"""One customer gets a very long history of the largest amounts, and another keeps many drops."""
import json, math
from servers import TODAY, add_customer, call, days_ago, must, sql, stock_van, timed, two_servers

MOST, PRICE, DAYS, TRIPS = 100_000, 1_000_000, 9_000, 18


def add_long_history(van, pallet, market):
    """Eighteen drops and collections a day, of 100,000 crates each, for 9,000 days."""
    # Checking each row against the rules would take most of a minute. `day_end` is still kept.
    sql("alter table movement disable trigger user, enable trigger after_insert")
    sql(f"""
        insert into stock values ({market}, {pallet}, 0);
        insert into movement (kind, crate_type_id, day, from_id, to_id, quantity, recorded_by)
        select kind, {pallet}, date '2000-01-01' + day + late, from_id, to_id, {MOST}, 1
        from generate_series(0, {DAYS - 1}) day, generate_series(1, {TRIPS}) trip,
          lateral (values ('drop', {van}, {market}, 0),
            ('collection', {market}, {van}, (trip = {TRIPS})::int))
            leg (kind, from_id, to_id, late);
        analyze movement""")
    sql("alter table movement enable trigger user")


KEPT = 15_000


def add_kept_drops(van, pallet, customer):
    """Drops one crate at a time over the last 300 days, and collects none."""
    crates = {"crate_type_id": pallet, "quantity": KEPT, "day": days_ago(300)}
    must("/depot/purchases", crates)
    must(f"/trucks/{van}/loads", crates)
    sql(f"""
        update stock set quantity = quantity - {KEPT}
        where place_id = {van} and crate_type_id = {pallet};
        insert into stock values ({customer}, {pallet}, {KEPT});
        insert into movement (kind, crate_type_id, day, from_id, to_id, quantity, recorded_by)
        select 'drop', {pallet}, date '{TODAY}' - 1 - n % 300, {van}, {customer}, 1, 1
        from generate_series(1, {KEPT}) n;
        analyze movement""")


def time_writes(van, pallet, customer, neighbor, is_in_dispute=False):
    """Makes each kind of write about a customer three times, and returns each kind's best time."""
    best = {}

    def write(kind, path, body, send=must):
        reply, seconds = timed(send, path, body)
        best[kind] = min(best.get(kind, math.inf), seconds)
        return reply

    base, one = f"/customers/{customer}", {"crate_type_id": pallet, "quantity": 1}
    for _ in range(3):
        drop = write("drop", f"{base}/drops", one | {"truck_id": van})["id"]
        write("correction", f"/movements/{drop}/corrections", {"quantity": 3})
        dispute = write("dispute", f"{base}/disputes", {"movement_id": drop, "quantity": 2})["id"]
        write("settlement", f"/disputes/{dispute}/settlement", {"quantity": 2})
        write("transfer out", f"{base}/transfers", one | {"to_customer_id": neighbor})
        write("transfer in", f"/customers/{neighbor}/transfers", one | {"to_customer_id": customer})
        write("collection", f"{base}/collections", one | {"truck_id": van})
        loss = write("loss", f"{base}/losses", one)["id"]
        write("waiver", f"/movements/{loss}/waiver", {})
        write("recovery", f"{base}/recoveries", one)
        held = must(f"{base}/crates")["items"][0]["quantity"]
        count = write("count", f"{base}/counts", one | {"quantity": held - 1})["id"]
        if is_in_dispute:
            status, refusal = write("acceptance", f"/counts/{count}/acceptance", {}, call)
            assert (status, json.loads(refusal)["code"]) == (409, "open_dispute"), refusal
            must(f"{base}/losses", one)
        else:
            write("acceptance", f"/counts/{count}/acceptance", {})
        write("terms", f"{base}/terms", {
            "crate_type_id": pallet, "starts_on": str(TODAY), "free_days": 1,
            "daily_rent_cents": 1, "deposit_cents": 1,
        })
    return best


def writes_keep_pace(van, pallet, market):
    """A write holds up all others of its crate type, so a long history mustn't make it slow. That
    includes one whose very first movement is in dispute."""
    spares = {"crate_type_id": pallet, "quantity": 100}
    must("/depot/purchases", spares)
    must(f"/trucks/{van}/loads", spares)
    kiosk, neighbor = (add_customer(name, pallet, 1, 1) for name in ["Kiosk", "Neighbor"])
    usual = time_writes(van, pallet, kiosk, neighbor)

    def compare(customer, is_in_dispute=False):
        for kind, seconds in time_writes(van, pallet, customer, neighbor, is_in_dispute).items():
            assert seconds < 5 * usual[kind] + 0.1, (kind, seconds, usual[kind])

    compare(market)
    first = int(sql(f"select min(id) from movement where to_id = {market} and day = '2000-01-01'"))
    dispute = must(f"/customers/{market}/disputes", {"movement_id": first, "quantity": 1})["id"]
    compare(market, is_in_dispute=True)
    must(f"/disputes/{dispute}/settlement", {"quantity": MOST})

    chain = add_customer("Chain", pallet, 1, 1)
    add_kept_drops(van, pallet, chain)
    compare(chain)

    # Each of the twelve crates that left was the oldest. Those that came today are still free,
    # apart from the three that were recovered.
    listed = {trip["customer_id"]: trip for trip in must("/collection-list")["items"]}
    assert (listed[chain]["overdue_crates"], listed[chain]["days_overdue"]) == (KEPT - 9, 301)


def all_is_billed_and_shown(market):
    """A customer's history can't be shortened, so all that reads it has to cope with a long one."""
    base = f"/customers/{market}"
    owed = (DAYS + 1) * MOST * PRICE + MOST * PRICE
    assert must(f"{base}/next-statement?through={days_ago(1)}")["total_cents"] == owed
    stays = must(f"{base}/stays?from=2000-01-01&through={days_ago(1)}")["items"]
    assert sum(stay["rent_cents"] for stay in stays) == owed - MOST * PRICE
    issued = must(f"{base}/statements", {"through": days_ago(1)})
    assert issued["total_cents"] == owed, issued

    for path in [f"{base}/statements/{issued['id']}", f"{base}/statements", f"{base}/crates",
                 f"{base}/terms", f"/movements?place_id={market}", f"/disputes?customer_id={market}",
                 f"/counts?customer_id={market}", "/collection-list", "/stock"]:
        must(path)


def long_history(van):
    pallet = stock_van(van, "Pallet", PRICE, MOST)
    market = add_customer("Supermarket", pallet, PRICE, PRICE)
    add_long_history(van, pallet, market)
    must(f"/customers/{market}/drops",
         {"crate_type_id": pallet, "quantity": MOST, "day": days_ago(1), "truck_id": van})
    writes_keep_pace(van, pallet, market)
    all_is_billed_and_shown(market)


with two_servers():
    long_history(must("/trucks", {"name": "Van"})["id"])
