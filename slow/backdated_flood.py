#!/usr/bin/env python3
"""One driver keeps six loads open on each copy of the server, all dated 9,800 days back, while 30
others drop crates today. This takes too long for the gate, whose other work would upset its times."""
import itertools, os, statistics, sys, threading, time
from concurrent.futures import ThreadPoolExecutor
sys.path.insert(0, os.path.join(os.path.dirname(__file__), "..", "test"))
from servers import PORTS, add_customer, add_token, call, days_ago, must, servers_on, sql

DAYS, DRIVERS, SECONDS = 9_800, 30, 40
ALL_PORTS = [PORTS[0] + n for n in range(6)]


def timed(path, body, port, token):
    began = time.monotonic()
    status, _ = call(path, body, port, token)
    return status, time.monotonic() - began


def flood(ports):
    first, second = (must("/trucks", {"name": f"Truck {n} of {len(ports)}"})["id"] for n in [1, 2])
    tray = must("/crate-types", {"name": f"Tray {len(ports)}", "value_cents": 1})["id"]
    shop = add_customer(f"Shop {len(ports)}", tray, 10, 300)
    old = {"crate_type_id": tray, "quantity": 1, "day": days_ago(DAYS)}
    must("/depot/purchases", old | {"quantity": 100_000})
    must(f"/trucks/{second}/loads", old | {"quantity": 10_000})
    sql(f"""
        update stock set quantity = quantity - {DAYS} where place_id = 1 and crate_type_id = {tray};
        insert into stock values ({first}, {tray}, {DAYS});
        insert into movement (kind, crate_type_id, day, from_id, to_id, quantity, recorded_by)
        select 'load', {tray}, date '{old["day"]}' + day, 1, {first}, 1, 1
        from generate_series(1, {DAYS}) day;
        analyze movement, day_end""")

    loader, drivers = add_token("driver"), [add_token("driver") for _ in range(DRIVERS)]
    load = (f"/trucks/{first}/loads", old)
    drop = (f"/customers/{shop}/drops", {"crate_type_id": tray, "quantity": 1, "truck_id": second})
    alone = statistics.median(timed(*load, ports[0], loader)[1] for _ in range(5))
    over, loads, drops = threading.Event(), [], []

    def keep_loading(port):
        while not over.is_set():
            loads.append(timed(*load, port, loader)[0])

    def keep_dropping(port, token):
        while not over.wait(5):
            drops.append(timed(*drop, port, token))

    with ThreadPoolExecutor(6 * len(ports) + DRIVERS) as pool:
        running = [pool.submit(keep_loading, port) for port in ports * 6]
        running += [pool.submit(keep_dropping, *each) for each in zip(itertools.cycle(ports), drivers)]
        time.sleep(SECONDS)
        over.set()
    for each in running:
        each.result()

    waits = [seconds for _, seconds in drops]
    print(f"{len(ports)} copies: a load takes {alone:.2f} s alone, and {loads.count(201)} of "
          f"{len(loads)} got 201. {len(drops)} drops took a median of "
          f"{statistics.median(waits):.2f} s, and at worst {max(waits):.2f} s.", flush=True)
    return {status for status, _ in drops} == {201} and 201 in loads and max(waits) < 2.2 * alone


with servers_on(ALL_PORTS):
    assert all([flood(ALL_PORTS[:copies]) for copies in [1, 2, 6]])
