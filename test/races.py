#!/usr/bin/env python3
"""Drivers, customers and clerks race each other through two servers, and then one of them sends too
much at once."""
import json, random
from concurrent.futures import ThreadPoolExecutor
from servers import (
    PORTS, TODAY, TOKEN, add_customer, add_token, call, days_ago, must, sql, stock_van, two_servers,
)
from stalls import stalled_at


def may(path, body):
    """Returns none if the request lost a race, or was impossible."""
    status, reply = call(path, body)
    assert status in (200, 201, 409), (path, status, reply)
    return None if status == 409 else json.loads(reply)


def race(van):
    tray = stock_van(van, "Tray", 1, 60)
    shops = [add_customer(f"Shop {n}", tray, 1, 0) for n in range(4)]

    def act(seed):
        rng = random.Random(seed)
        shop, other = rng.sample(shops, 2)
        crates = {"crate_type_id": tray, "quantity": rng.randint(1, 9),
                  "day": days_ago(rng.randint(1, 10))}
        route, extra = rng.choice([("drops", {"truck_id": van}), ("collections", {"truck_id": van}),
                                   ("transfers", {"to_customer_id": other})])
        moved = may(f"/customers/{shop}/{route}", crates | extra)
        if moved and rng.random() < 0.3:
            claim = {"movement_id": moved["id"], "quantity": moved["quantity"] - 1}
            dispute = must(f"/customers/{shop}/disputes", claim)
            settlement = f"/disputes/{dispute['id']}/settlement"
            if not may(settlement, {"quantity": claim["quantity"]}):
                must(settlement, {"quantity": moved["quantity"]})
        if rng.random() < 0.1:
            may(f"/customers/{shop}/statements", {"through": days_ago(rng.randint(2, 10))})

    with ThreadPoolExecutor(16) as pool:
        list(pool.map(act, range(800)))

    moves = json.loads(sql("select json_agg(movement) from movement"))

    def balance(place, day):
        return sum(move["quantity"] * ((move["to_id"] == place) - (move["from_id"] == place))
                   for move in moves if move["day"] <= str(day))

    stock = must("/stock")["items"][0]
    assert stock["trucks"] + stock["customers"] == stock["owned"] == 60, stock
    assert stock["trucks"] == balance(van, TODAY)
    assert all(balance(van, days_ago(n)) >= 0 for n in range(1, 11))

    # The day's ends that the database checks are what the movements add up to.
    for row in sql("select place_id, day, quantity from day_end").splitlines():
        place, day, quantity = row.split("|")
        assert int(quantity) == balance(int(place), day), row

    # Rent is a cent a day, so a customer's statements add up to their balances, day by day.
    listed = {trip["customer_id"]: trip["overdue_crates"]
              for trip in must("/collection-list")["items"]}
    for shop in shops:
        balances = [balance(shop, days_ago(n)) for n in range(1, 11)]
        assert min(balances) >= 0 and listed.get(shop, 0) == balances[0]
        must(f"/customers/{shop}/statements", {"through": days_ago(1)})
        statements = must(f"/customers/{shop}/statements")["items"]
        assert sum(each["total_cents"] for each in statements) == sum(balances)


def flood(tokens, path, body=None, size=20):
    """Sends one server slow requests, by default more than it has connections to the database, and
    checks that it still serves someone else. Returns the statuses."""
    with stalled_at("place, movement, dispute") as stall:
        sent = stall.send_all((path, body, PORTS[0], tokens[n % len(tokens)]) for n in range(size))
        other = {"name": f"Crate {random.random()}", "value_cents": 1}
        assert call("/crate-types", other, PORTS[0], timeout=10)[0] == 201
    return [each.result()[0] for each in sent]


def nobody_crowds_others_out(van):
    """Whatever a customer or a driver asks for, they get some of the server and never all of it."""
    keg = stock_van(van, "Keg", 1, 1000)
    pub, inn = (add_customer(name, keg, 1, 1) for name in ["Pub", "Inn"])
    base, one = f"/customers/{pub}", {"crate_type_id": keg, "quantity": 1}
    drop = must(f"{base}/drops", one | {"quantity": 100, "truck_id": van})["id"]
    landlords, driver = [add_token("customer", pub) for _ in range(4)], [add_token("driver")]

    for tokens, path, body, status in [
        (landlords, f"{base}/next-statement", None, 200),
        (landlords, f"{base}/stays?from=2000-01-01", None, 200),
        (landlords, "/movements", None, 200),
        (landlords, f"{base}/transfers", one | {"to_customer_id": inn}, 201),
        (landlords, f"{base}/disputes", {"movement_id": drop, "quantity": 100}, 409),
        (landlords, f"{base}/counts", one, 201),
        (driver, "/movements", None, 200),
        (driver, f"{base}/drops", one | {"truck_id": van}, 201),
    ]:
        assert set(flood(tokens, path, body)) == {status, 429}, path

    # A browser sends six requests at once. One that's turned away changes nothing.
    tavern = add_customer("Tavern", keg, 1, 1)
    for path, tokens, body, status in [
        (f"/customers/{tavern}/drops", [add_token("driver")], one | {"truck_id": van}, 201),
        (f"/customers/{tavern}/crates", [add_token("customer", tavern)], None, 200),
    ]:
        assert sorted(flood(tokens, path, body)) == [status] * 6 + [429] * 14, path
    assert must(f"/customers/{tavern}/crates")["items"] == [one | {"quantity": 6}]

    for clerk in [TOKEN, add_token("office")]:
        assert flood([clerk], f"{base}/next-statement", size=12) == [200] * 12


def nobody_fills_the_queue(van):
    """However many writes a driver or a customer has waiting, of whatever kind and on whichever
    servers, someone else's write of that crate type only waits for one of them."""
    sack = stock_van(van, "Sack", 1, 1000)
    mill, farm = (add_customer(name, sack, 1, 1) for name in ["Mill", "Farm"])
    base, one = f"/customers/{mill}", {"crate_type_id": sack, "quantity": 1}
    visit = one | {"truck_id": van}
    drops = [must(f"{base}/drops", visit | {"quantity": 10})["id"] for _ in range(12)]
    must(f"{base}/losses", one | {"quantity": 12})
    driver, other = [add_token("driver")], add_token("driver")
    millers = [add_token("customer", mill) for _ in range(3)]

    # With one counter for both, ids show the order of movements and disputes.
    sql("alter table dispute alter id set default nextval('movement_id_seq')")
    for tokens, path, bodies in [
        (driver, f"/trucks/{van}/unloads", [one] * 12),
        (driver, f"/trucks/{van}/loads", [one] * 12),
        (driver, f"{base}/drops", [visit] * 12),
        (driver, f"{base}/collections", [visit] * 12),
        (driver, f"{base}/recoveries", [one] * 12),
        (millers, f"{base}/transfers", [one | {"to_customer_id": farm}] * 12),
        (millers, f"{base}/disputes", [{"movement_id": drop, "quantity": 9} for drop in drops]),
    ]:
        with stalled_at("movement, dispute in share mode") as stall:
            sent = stall.send_all((path, body, PORTS[n % 2], tokens[n % len(tokens)])
                                  for n, body in enumerate(bodies))
            sent.append(stall.send((f"/customers/{farm}/drops", visit, PORTS[0], other)))

        assert [each.result()[0] for each in sent] == [201] * 13, path
        *floods, last = [json.loads(each.result()[1])["id"] for each in sent]
        ahead = sum(each < last for each in floods)
        assert ahead == 1, f"a drop waited for {ahead} of {path}"


def nobody_reads_many_histories(van):
    """However many requests for their whole history a customer sends to the servers, one reads it at
    a time. Neither the office nor another customer waits for that."""
    drum = stock_van(van, "Drum", 1, 1000)
    deli, diner = (add_customer(name, drum, 1, 1) for name in ["Deli", "Diner"])
    tokens, other = [add_token("customer", deli) for _ in range(3)], add_token("customer", diner)
    routes = ["next-statement", "stays?from=2000-01-01"]
    requests = [(f"/customers/{deli}/{route}", None, port, token)
                for route in routes for port in PORTS for token in tokens]
    requests += [(f"/customers/{customer}/{routes[0]}", None, PORTS[0], token)
                 for customer, token in [(deli, TOKEN), (diner, other)]]
    with stalled_at("movement") as stall:
        sent = stall.send_all(requests)
        reading = sql("""select count(*) from pg_locks join pg_database on oid = database
                         where datname = current_database() and relation = 'movement'::regclass
                           and not granted""")

    assert reading == "3", f"{reading} were reading a history"
    assert [each.result()[0] for each in sent] == [200] * 14


def transfers_race_statements(van):
    """Stops a statement or a transfer at each table that it writes, and then sends the other."""
    box = stock_van(van, "Box", 1, 1000)
    receiver = add_customer("Receiver", box, 1, 0)
    ten = {"crate_type_id": box, "quantity": 10, "day": days_ago(1)}
    for table in ["statement", "statement_line", "stock", "movement"]:
        giver = add_customer(f"Giver at {table}", box, 1, 0)
        base, token = f"/customers/{giver}", add_token("customer", giver)
        must(f"{base}/drops", ten | {"truck_id": van})
        requests = {
            "bill": (f"{base}/statements", {"through": days_ago(1)}, PORTS[0]),
            "pass": (f"{base}/transfers", ten | {"to_customer_id": receiver}, PORTS[1], token),
        }
        is_bill_first = table.startswith("statement")
        order = ["bill", "pass"] if is_bill_first else ["pass", "bill"]
        with stalled_at(f"{table} in share mode") as stall:
            sent = stall.send_in_turn(requests, order)

            # A transfer that waits for a statement doesn't hold up others' crates.
            if is_bill_first:
                assert call("/depot/purchases", ten, timeout=10)[0] == 201

        issued, passed = (json.loads(sent[name].result()[1]) for name in ["bill", "pass"])
        outcome = (issued["total_cents"], passed.get("code"))
        assert outcome == ((10, "already_billed") if is_bill_first else (0, None)), (table, outcome)


def acceptances_race_the_books(van):
    """Stops a collection or an acceptance as it writes, and then sends the others. The collection
    is of the day before the count's."""
    tub = stock_van(van, "Tub", 1, 1000)
    crates = {"crate_type_id": tub, "day": days_ago(2)}
    for order, recorded, held in [(["collect", "accept", "again"], 8, 7),
                                  (["accept", "again", "reject", "collect"], 10, 5)]:
        shop = add_customer(f"Counted at {order[0]}", tub, 1, 0)
        base = f"/customers/{shop}"
        must(f"{base}/drops", crates | {"quantity": 10, "truck_id": van})
        count = must(f"{base}/counts", crates | {"quantity": 7, "day": days_ago(1)})["id"]
        requests = {
            "accept": (f"/counts/{count}/acceptance", {}, PORTS[0]),
            "again": (f"/counts/{count}/acceptance", {}, PORTS[1]),
            "reject": (f"/counts/{count}/rejection", {}, PORTS[1]),
            "collect": (f"{base}/collections", crates | {"quantity": 2, "truck_id": van}, PORTS[1]),
        }
        with stalled_at("movement in share mode") as stall:
            sent = stall.send_in_turn(requests, order)

        assert sent.pop("collect").result()[0] == 201
        statuses = sorted(each.result()[0] for each in sent.values())
        assert statuses == [200] + [409] * (len(sent) - 1), (order, statuses)
        [closed] = must(f"/counts?customer_id={shop}")["items"]
        assert (closed["status"], closed["recorded"]) == ("accepted", recorded), closed
        assert must(f"/movements/{closed['movement_id']}")["quantity"] == recorded - 7
        assert must(f"{base}/crates")["items"][0]["quantity"] == held


def counts_race_their_days_drop(van):
    """Stops a drop or an acceptance as it writes, and then sends the others."""
    tote = stock_van(van, "Tote", 1, 1000)
    crates = {"crate_type_id": tote, "day": days_ago(1)}
    for order, outcome in [(["count", "drop", "accept"], ("stale_count", 30)),
                           (["drop", "count", "accept"], ("stale_count", 30)),
                           (["count", "accept", "drop"], (None, 27))]:
        base = f"/customers/{add_customer(' '.join(order), tote, 1, 0)}"
        must(f"{base}/drops", crates | {"quantity": 10, "truck_id": van})
        drop, sent = crates | {"quantity": 20, "truck_id": van}, {}
        with stalled_at("lot in share mode") as stall:
            for name in order:
                if name == "count":
                    count = must(f"{base}/counts", crates | {"quantity": 7})["id"]
                elif name == "drop":
                    sent[name] = stall.send((f"{base}/drops", drop, PORTS[0]))
                else:
                    sent[name] = stall.send((f"/counts/{count}/acceptance", {}, PORTS[1]))

        assert sent["drop"].result()[0] == 201
        code = json.loads(sent["accept"].result()[1]).get("code")
        assert (code, must(f"{base}/crates")["items"][0]["quantity"]) == outcome, (order, code)


def acceptances_race_disputes(van):
    """Stops a dispute or an acceptance as it writes, and then sends the other."""
    bin_type = stock_van(van, "Bin", 1, 1000)
    crates = {"crate_type_id": bin_type, "day": days_ago(1)}
    for table, order, outcome in [("dispute", ["dispute", "accept"], ("open_dispute", 10)),
                                  ("crate_count", ["accept", "dispute"], (None, 7))]:
        base = f"/customers/{add_customer(f'Disputing at {table}', bin_type, 1, 0)}"
        drop = must(f"{base}/drops", crates | {"quantity": 10, "truck_id": van})["id"]
        count = must(f"{base}/counts", crates | {"quantity": 7})["id"]
        requests = {
            "accept": (f"/counts/{count}/acceptance", {}, PORTS[0]),
            "dispute": (f"{base}/disputes", {"movement_id": drop, "quantity": 7}, PORTS[1]),
        }
        with stalled_at(f"{table} in share mode") as stall:
            sent = stall.send_in_turn(requests, order)

        assert sent["dispute"].result()[0] == 201
        code = json.loads(sent["accept"].result()[1]).get("code")
        assert (code, must(f"{base}/crates")["items"][0]["quantity"]) == outcome, (table, code)


def waivers_race(van):
    """Stops several waivers of one loss as they write, so that none has seen another's."""
    cage = stock_van(van, "Cage", 1, 1000)
    base = f"/customers/{add_customer('Robbed', cage, 0, 0, loss_fee=400)}"
    crates = {"crate_type_id": cage, "quantity": 3, "day": days_ago(1)}
    must(f"{base}/drops", crates | {"truck_id": van})
    loss = must(f"{base}/losses", crates)["id"]
    with stalled_at("waiver in share mode") as stall:
        sent = stall.send_all((f"/movements/{loss}/waiver", {}, port) for port in PORTS * 2)

    codes = sorted(json.loads(each.result()[1]).get("code", "waived") for each in sent)
    assert codes == ["already_waived"] * 3 + ["waived"], codes
    [line] = must(f"{base}/next-statement")["lines"]
    assert (line["loss_fees_cents"], line["waived_cents"], line["total_cents"]) == (1200, 1200, 0)


with two_servers():
    van = must("/trucks", {"name": "Van"})["id"]
    race(van)
    transfers_race_statements(van)
    acceptances_race_the_books(van)
    counts_race_their_days_drop(van)
    acceptances_race_disputes(van)
    waivers_race(van)
    nobody_crowds_others_out(van)
    nobody_fills_the_queue(van)
    nobody_reads_many_histories(van)
