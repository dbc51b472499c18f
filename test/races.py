#!/usr/bin/env python3
"""Drivers, customers and clerks race each other through two servers."""
import json, random
from concurrent.futures import ThreadPoolExecutor
from servers import (
    PORTS, TODAY, add_customer, add_token, call, days_ago, must, sql, stock_van, two_servers,
)
from stalls import stalled_at


def may(path, body):
    """Returns none if the request lost a race, or was impossible."""
    status, reply = call(path, body)
    assert status in (200, 201, 409), (path, status, reply)
    return None if status == 409 else json.loads(reply)


def race(van):
    tray = stock_van(van, "Tray", 1, 60)
    shops = [add_customer(f"Shop {n}", tray, 1, 0) for n in range(4)]

    def act(seed):
        rng = random.Random(seed)
        shop, other = rng.sample(shops, 2)
        crates = {"crate_type_id": tray, "quantity": rng.randint(1, 9),
                  "day": days_ago(rng.randint(1, 10))}
        route, extra = rng.choice([("drops", {"truck_id": van}), ("collections", {"truck_id": van}),
                                   ("transfers", {"to_customer_id": other})])
        moved = may(f"/customers/{shop}/{route}", crates | extra)
        if moved and rng.random() < 0.3:
            claim = {"movement_id": moved["id"], "quantity": moved["quantity"] - 1}
            dispute = must(f"/customers/{shop}/disputes", claim)
            settlement = f"/disputes/{dispute['id']}/settlement"
            if not may(settlement, {"quantity": claim["quantity"]}):
                must(settlement, {"quantity": moved["quantity"]})
        if rng.random() < 0.1:
            may(f"/customers/{shop}/statements", {"through": days_ago(rng.randint(2, 10))})

    with ThreadPoolExecutor(16) as pool:
        list(pool.map(act, range(800)))

    moves = json.loads(sql("select json_agg(movement) from movement"))

    def balance(place, day):
        return sum(move["quantity"] * ((move["to_id"] == place) - (move["from_id"] == place))
                   for move in moves if move["day"] <= str(day))

    stock = must("/stock")["items"][0]
    assert stock["trucks"] + stock["customers"] == stock["owned"] == 60, stock
    assert stock["trucks"] == balance(van, TODAY)
    assert all(balance(van, days_ago(n)) >= 0 for n in range(1, 11))

    # The day's ends that the database checks are what the movements add up to.
    for row in sql("select place_id, day, quantity from day_end").splitlines():
        place, day, quantity = row.split("|")
        assert int(quantity) == balance(int(place), day), row

    # Rent is a cent a day, so a customer's statements add up to their balances, day by day.
    listed = {trip["customer_id"]: trip["overdue_crates"]
              for trip in must("/collection-list")["items"]}
    for shop in shops:
        balances = [balance(shop, days_ago(n)) for n in range(1, 11)]
        assert min(balances) >= 0 and listed.get(shop, 0) == balances[0]
        must(f"/customers/{shop}/statements", {"through": days_ago(1)})
        statements = must(f"/customers/{shop}/statements")["items"]
        assert sum(each["total_cents"] for each in statements) == sum(balances)


def transfers_race_statements(van):
    """Stops a statement or a transfer at each table that it writes, and then sends the other."""
    box = stock_van(van, "Box", 1, 1000)
    receiver = add_customer("Receiver", box, 1, 0)
    ten = {"crate_type_id": box, "quantity": 10, "day": days_ago(1)}
    for table in ["statement", "statement_line", "stock", "movement"]:
        giver = add_customer(f"Giver at {table}", box, 1, 0)
        base, token = f"/customers/{giver}", add_token("customer", giver)
        must(f"{base}/drops", ten | {"truck_id": van})
        requests = {
            "bill": (f"{base}/statements", {"through": days_ago(1)}, PORTS[0]),
            "pass": (f"{base}/transfers", ten | {"to_customer_id": receiver}, PORTS[1], token),
        }
        is_bill_first = table.startswith("statement")
        order = ["bill", "pass"] if is_bill_first else ["pass", "bill"]
        with stalled_at(f"{table} in share mode") as stall:
            sent = stall.send_in_turn(requests, order)

            # A transfer that waits for a statement doesn't hold up others' crates.
            if is_bill_first:
                assert call("/depot/purchases", ten, timeout=10)[0] == 201

        issued, passed = (json.loads(sent[name].result()[1]) for name in ["bill", "pass"])
        outcome = (issued["total_cents"], passed.get("code"))
        assert outcome == ((10, "already_billed") if is_bill_first else (0, None)), (table, outcome)


def acceptances_race_the_books(van):
    """Stops a collection or an acceptance as it writes, and then sends the others. The collection
    is of the day before the count's."""
    tub = stock_van(van, "Tub", 1, 1000)
    crates = {"crate_type_id": tub, "day": days_ago(2)}
    for order, recorded, held in [(["collect", "accept", "again"], 8, 7),
                                  (["accept", "again", "reject", "collect"], 10, 5)]:
        shop = add_customer(f"Counted at {order[0]}", tub, 1, 0)
        base = f"/customers/{shop}"
        must(f"{base}/drops", crates | {"quantity": 10, "truck_id": van})
        count = must(f"{base}/counts", crates | {"quantity": 7, "day": days_ago(1)})["id"]
        requests = {
            "accept": (f"/counts/{count}/acceptance", {}, PORTS[0]),
            "again": (f"/counts/{count}/acceptance", {}, PORTS[1]),
            "reject": (f"/counts/{count}/rejection", {}, PORTS[1]),
            "collect": (f"{base}/collections", crates | {"quantity": 2, "truck_id": van}, PORTS[1]),
        }
        with stalled_at("movement in share mode") as stall:
            sent = stall.send_in_turn(requests, order)

        assert sent.pop("collect").result()[0] == 201
        statuses = sorted(each.result()[0] for each in sent.values())
        assert statuses == [200] + [409] * (len(sent) - 1), (order, statuses)
        [closed] = must(f"/counts?customer_id={shop}")["items"]
        assert (closed["status"], closed["recorded"]) == ("accepted", recorded), closed
        assert must(f"/movements/{closed['movement_id']}")["quantity"] == recorded - 7
        assert must(f"{base}/crates")["items"][0]["quantity"] == held


def counts_race_their_days_drop(van):
    """Stops a drop or an acceptance as it writes, and then sends the others."""
    tote = stock_van(van, "Tote", 1, 1000)
    crates = {"crate_type_id": tote, "day": days_ago(1)}
    for order, outcome in [(["count", "drop", "accept"], ("stale_count", 30)),
                           (["drop", "count", "accept"], ("stale_count", 30)),
                           (["count", "accept", "drop"], (None, 27))]:
        base = f"/customers/{add_customer(' '.join(order), tote, 1, 0)}"
        must(f"{base}/drops", crates | {"quantity": 10, "truck_id": van})
        drop, sent = crates | {"quantity": 20, "truck_id": van}, {}
        with stalled_at("lot in share mode") as stall:
            for name in order:
                if name == "count":
                    count = must(f"{base}/counts", crates | {"quantity": 7})["id"]
                elif name == "drop":
                    sent[name] = stall.send((f"{base}/drops", drop, PORTS[0]))
                else:
                    sent[name] = stall.send((f"/counts/{count}/acceptance", {}, PORTS[1]))

        assert sent["drop"].result()[0] == 201
        code = json.loads(sent["accept"].result()[1]).get("code")
        assert (code, must(f"{base}/crates")["items"][0]["quantity"]) == outcome, (order, code)


def acceptances_race_disputes(van):
    """Stops a dispute or an acceptance as it writes, and then sends the other."""
    bin_type = stock_van(van, "Bin", 1, 1000)
    crates = {"crate_type_id": bin_type, "day": days_ago(1)}
    for table, order, outcome in [("dispute", ["dispute", "accept"], ("open_dispute", 10)),
                                  ("crate_count", ["accept", "dispute"], (None, 7))]:
        base = f"/customers/{add_customer(f'Disputing at {table}', bin_type, 1, 0)}"
        drop = must(f"{base}/drops", crates | {"quantity": 10, "truck_id": van})["id"]
        count = must(f"{base}/counts", crates | {"quantity": 7})["id"]
        requests = {
            "accept": (f"/counts/{count}/acceptance", {}, PORTS[0]),
            "dispute": (f"{base}/disputes", {"movement_id": drop, "quantity": 7}, PORTS[1]),
        }
        with stalled_at(f"{table} in share mode") as stall:
            sent = stall.send_in_turn(requests, order)

        assert sent["dispute"].result()[0] == 201
        code = json.loads(sent["accept"].result()[1]).get("code")
        assert (code, must(f"{base}/crates")["items"][0]["quantity"]) == outcome, (table, code)


def waivers_race(van):
    """Stops several waivers of one loss as they write, so that none has seen another's."""
    cage = stock_van(van, "Cage", 1, 1000)
    base = f"/customers/{add_customer('Robbed', cage, 0, 0, loss_fee=400)}"
    crates = {"crate_type_id": cage, "quantity": 3, "day": days_ago(1)}
    must(f"{base}/drops", crates | {"truck_id": van})
    loss = must(f"{base}/losses", crates)["id"]
    with stalled_at("waiver in share mode") as stall:
        sent = stall.send_all((f"/movements/{loss}/waiver", {}, port) for port in PORTS * 2)

    codes = sorted(json.loads(each.result()[1]).get("code", "waived") for each in sent)
    assert codes == ["already_waived"] * 3 + ["waived"], codes
    [line] = must(f"{base}/next-statement")["lines"]
    assert (line["loss_fees_cents"], line["waived_cents"], line["total_cents"]) == (1200, 1200, 0)


with two_servers():
    van = must("/trucks", {"name": "Van"})["id"]
    race(van)
    transfers_race_statements(van)
    acceptances_race_the_books(van)
    counts_race_their_days_drop(van)
    acceptances_race_disputes(van)
    waivers_race(van)
