#!/usr/bin/env python3
"""One driver or customer keeps six slow requests open on each copy of the server, while 30 drivers
drop crates today. This takes too long for the gate, whose other work would upset its times."""
import itertools, os, statistics, sys, threading, time
from concurrent.futures import ThreadPoolExecutor
sys.path.insert(0, os.path.join(os.path.dirname(__file__), "..", "test"))
from servers import PORTS, add_customer, add_token, call, days_ago, must, servers_on, sql, timed

DAYS, TRIPS, DRIVERS, SECONDS = 9_800, 17, 30, 40
ALL_PORTS = [PORTS[0] + n for n in range(6)]


def backdated_loads(old, truck):
    """A truck was loaded every day, and a driver loads it again on the first of those."""
    tray = old["crate_type_id"]
    sql(f"""
        update stock set quantity = quantity - {DAYS} where place_id = 1 and crate_type_id = {tray};
        insert into stock values ({truck}, {tray}, {DAYS});
        insert into movement (kind, crate_type_id, day, from_id, to_id, quantity, recorded_by)
        select 'load', {tray}, date '{old["day"]}' + day, 1, {truck}, 1, 1
        from generate_series(1, {DAYS}) day""")
    return f"/trucks/{truck}/loads", old, add_token("driver")


def long_drafts(old, truck):
    """A customer with 333,000 movements asks for their next statement."""
    tray = old["crate_type_id"]
    market = add_customer(f"Market {tray}", tray, 10, 300)
    must(f"/trucks/{truck}/loads", old)
    sql("alter table movement disable trigger user, enable trigger after_insert")
    sql(f"""
        insert into stock values ({market}, {tray}, 0);
        insert into movement (kind, crate_type_id, day, from_id, to_id, quantity, recorded_by)
        select kind, {tray}, date '{old["day"]}' + day, from_id, to_id, 1, 1
        from generate_series(1, {DAYS}) day, generate_series(1, {TRIPS}) trip,
          (values ('drop', {truck}, {market}), ('collection', {market}, {truck}))
            leg (kind, from_id, to_id)""")
    sql("alter table movement enable trigger user")
    return f"/customers/{market}/next-statement", None, add_token("customer", market)


def others_keep_going(set_up, ports):
    name = f"{set_up.__name__} on {len(ports)}"
    first, second = (must("/trucks", {"name": f"Truck {n} for {name}"})["id"] for n in [1, 2])
    tray = must("/crate-types", {"name": name, "value_cents": 1})["id"]
    shop = add_customer(name, tray, 10, 300)
    old = {"crate_type_id": tray, "quantity": 1, "day": days_ago(DAYS)}
    must("/depot/purchases", old | {"quantity": 100_000})
    must(f"/trucks/{second}/loads", old | {"quantity": 10_000})
    path, body, flooder = set_up(old, first)
    sql("analyze movement, day_end")

    drop = (f"/customers/{shop}/drops", {"crate_type_id": tray, "quantity": 1, "truck_id": second})
    drivers = [add_token("driver") for _ in range(DRIVERS)]
    alone = statistics.median(timed(call, path, body, ports[0], flooder)[1] for _ in range(5))
    over, floods, drops = threading.Event(), [], []

    def keep_flooding(port):
        while not over.is_set():
            floods.append(call(path, body, port, flooder)[0])

    def keep_dropping(port, token):
        while not over.wait(5):
            (status, _), seconds = timed(call, *drop, port, token)
            drops.append((status, seconds))

    with ThreadPoolExecutor(6 * len(ports) + DRIVERS) as pool:
        running = [pool.submit(keep_flooding, port) for port in ports * 6]
        running += [pool.submit(keep_dropping, *each) for each in zip(itertools.cycle(ports), drivers)]
        time.sleep(SECONDS)
        over.set()
    for each in running:
        each.result()

    waits, served = [seconds for _, seconds in drops], sum(status < 300 for status in floods)
    print(f"{name}: one takes {alone:.2f} s alone, and {served} of {len(floods)} were served. "
          f"{len(drops)} drops took a median of {statistics.median(waits):.2f} s, "
          f"and at worst {max(waits):.2f} s.", flush=True)
    return {status for status, _ in drops} == {201} and served > 0 and max(waits) < 2.2 * alone


with servers_on(ALL_PORTS):
    assert all([others_keep_going(set_up, ALL_PORTS[:copies])
                for set_up in [backdated_loads, long_drafts] for copies in [1, 2, 6]])
