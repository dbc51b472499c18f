#!/usr/bin/env python3
"""One driver or customer floods two servers with requests, and mustn't crowd anyone else out.
slow/floods.py times what others then wait."""
import json, random
from servers import PORTS, TOKEN, add_customer, add_token, call, must, sql, stock_van, two_servers
from stalls import stalled_at


def flood(tokens, path, body=None, size=20):
    """Sends one server slow requests, by default more than it has connections to the database, and
    checks that it still serves someone else. Returns the statuses."""
    with stalled_at("place, movement, dispute") as stall:
        sent = stall.send_all((path, body, PORTS[0], tokens[n % len(tokens)]) for n in range(size))
        other = {"name": f"Crate {random.random()}", "value_cents": 1}
        assert call("/crate-types", other, PORTS[0], timeout=10)[0] == 201
    return [each.result()[0] for each in sent]


def nobody_crowds_others_out(van):
    """Whatever a customer or a driver asks for, they get some of the server and never all of it."""
    keg = stock_van(van, "Keg", 1, 1000)
    pub, inn = (add_customer(name, keg, 1, 1) for name in ["Pub", "Inn"])
    base, one = f"/customers/{pub}", {"crate_type_id": keg, "quantity": 1}
    drop = must(f"{base}/drops", one | {"quantity": 100, "truck_id": van})["id"]
    landlords, driver = [add_token("customer", pub) for _ in range(4)], [add_token("driver")]

    for tokens, path, body, status in [
        (landlords, f"{base}/next-statement", None, 200),
        (landlords, f"{base}/stays?from=2000-01-01", None, 200),
        (landlords, "/movements", None, 200),
        (landlords, f"{base}/transfers", one | {"to_customer_id": inn}, 201),
        (landlords, f"{base}/disputes", {"movement_id": drop, "quantity": 100}, 409),
        (landlords, f"{base}/counts", one, 201),
        (driver, "/movements", None, 200),
        (driver, f"{base}/drops", one | {"truck_id": van}, 201),
    ]:
        assert set(flood(tokens, path, body)) == {status, 429}, path

    # A browser sends six requests at once. One that's turned away changes nothing.
    tavern = add_customer("Tavern", keg, 1, 1)
    for path, tokens, body, status in [
        (f"/customers/{tavern}/drops", [add_token("driver")], one | {"truck_id": van}, 201),
        (f"/customers/{tavern}/crates", [add_token("customer", tavern)], None, 200),
    ]:
        assert sorted(flood(tokens, path, body)) == [status] * 6 + [429] * 14, path
    assert must(f"/customers/{tavern}/crates")["items"] == [one | {"quantity": 6}]

    for clerk in [TOKEN, add_token("office")]:
        assert flood([clerk], f"{base}/next-statement", size=12) == [200] * 12


def nobody_fills_the_queue(van):
    """However many writes a driver or a customer has waiting, of whatever kind and on whichever
    servers, someone else's write of that crate type only waits for one of them."""
    sack = stock_van(van, "Sack", 1, 1000)
    mill, farm = (add_customer(name, sack, 1, 1) for name in ["Mill", "Farm"])
    base, one = f"/customers/{mill}", {"crate_type_id": sack, "quantity": 1}
    visit = one | {"truck_id": van}
    drops = [must(f"{base}/drops", visit | {"quantity": 10})["id"] for _ in range(12)]
    must(f"{base}/losses", one | {"quantity": 12})
    driver, other = [add_token("driver")], add_token("driver")
    millers = [add_token("customer", mill) for _ in range(3)]

    # With one counter for both, ids show the order of movements and disputes.
    sql("alter table dispute alter id set default nextval('movement_id_seq')")
    for tokens, path, bodies in [
        (driver, f"/trucks/{van}/unloads", [one] * 12),
        (driver, f"/trucks/{van}/loads", [one] * 12),
        (driver, f"{base}/drops", [visit] * 12),
        (driver, f"{base}/collections", [visit] * 12),
        (driver, f"{base}/recoveries", [one] * 12),
        (millers, f"{base}/transfers", [one | {"to_customer_id": farm}] * 12),
        (millers, f"{base}/disputes", [{"movement_id": drop, "quantity": 9} for drop in drops]),
    ]:
        with stalled_at("movement, dispute in share mode") as stall:
            sent = stall.send_all((path, body, PORTS[n % 2], tokens[n % len(tokens)])
                                  for n, body in enumerate(bodies))
            sent.append(stall.send((f"/customers/{farm}/drops", visit, PORTS[0], other)))

        assert [each.result()[0] for each in sent] == [201] * 13, path
        *floods, last = [json.loads(each.result()[1])["id"] for each in sent]
        ahead = sum(each < last for each in floods)
        assert ahead == 1, f"a drop waited for {ahead} of {path}"


def nobody_reads_many_histories(van):
    """However many requests for their whole history a customer sends to the servers, one reads it at
    a time. Neither the office nor another customer waits for that."""
    drum = stock_van(van, "Drum", 1, 1000)
    deli, diner = (add_customer(name, drum, 1, 1) for name in ["Deli", "Diner"])
    tokens, other = [add_token("customer", deli) for _ in range(3)], add_token("customer", diner)
    routes = ["next-statement", "stays?from=2000-01-01"]
    requests = [(f"/customers/{deli}/{route}", None, port, token)
                for route in routes for port in PORTS for token in tokens]
    requests += [(f"/customers/{customer}/{routes[0]}", None, PORTS[0], token)
                 for customer, token in [(deli, TOKEN), (diner, other)]]
    with stalled_at("movement") as stall:
        sent = stall.send_all(requests)
        reading = sql("""select count(*) from pg_locks join pg_database on oid = database
                         where datname = current_database() and relation = 'movement'::regclass
                           and not granted""")

    assert reading == "3", f"{reading} were reading a history"
    assert [each.result()[0] for each in sent] == [200] * 14


with two_servers():
    van = must("/trucks", {"name": "Van"})["id"]
    nobody_crowds_others_out(van)
    nobody_fills_the_queue(van)
    nobody_reads_many_histories(van)
