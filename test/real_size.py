#!/usr/bin/env python3
"""Runs two copies of the built server on one database. Drivers, customers and clerks race each
other through both, and then one customer gets a very long history of the largest amounts."""
import datetime, json, os, random, subprocess, time, urllib.error, urllib.request
from concurrent.futures import ThreadPoolExecutor

TOKEN = "a token for this test only"
PORTS = [int(os.environ["PORT"]), int(os.environ["PORT"]) + 1]
TODAY = datetime.datetime.now(datetime.timezone.utc).date()


def days_ago(days):
    return str(TODAY - datetime.timedelta(days))


def call(path, body=None, port=None):
    request = urllib.request.Request(
        f"http://127.0.0.1:{port or random.choice(PORTS)}{path}",
        None if body is None else json.dumps(body).encode(),
        {"authorization": f"Bearer {TOKEN}", "content-type": "application/json"},
    )
    try:
        with urllib.request.urlopen(request, timeout=60) as reply:
            return reply.status, reply.read()
    except urllib.error.HTTPError as refusal:
        return refusal.code, refusal.read()


def must(path, body=None):
    status, reply = call(path, body)
    assert status in (200, 201), (path, status, reply)
    return json.loads(reply)


def may(path, body):
    """Returns none if the request lost a race, or was impossible."""
    status, reply = call(path, body)
    assert status in (200, 201, 409), (path, status, reply)
    return None if status == 409 else json.loads(reply)


def sql(statement):
    command = ["psql", os.environ["DATABASE_URL"], "-qAt", "-v", "ON_ERROR_STOP=1", "-c", statement]
    return subprocess.check_output(command, text=True).strip()


def wait_until_up(port):
    for _ in range(300):
        try:
            if call("/healthz", port=port)[0] == 200:
                return
        except OSError:
            pass
        time.sleep(0.1)
    raise SystemExit("the server didn't start")


def add_customer(name, crate_type, rent, deposit):
    customer = must("/customers", {"name": name})["id"]
    must(f"/customers/{customer}/terms", {
        "crate_type_id": crate_type, "starts_on": "2000-01-01", "free_days": 0,
        "daily_rent_cents": rent, "deposit_cents": deposit,
    })
    return customer


def stock_van(van, name, value, quantity):
    crate_type = must("/crate-types", {"name": name, "value_cents": value})["id"]
    crates = {"crate_type_id": crate_type, "quantity": quantity, "day": "2000-01-01"}
    must("/depot/purchases", crates)
    must(f"/trucks/{van}/loads", crates)
    return crate_type


def race(van):
    tray = stock_van(van, "Tray", 1, 60)
    shops = [add_customer(f"Shop {n}", tray, 1, 0) for n in range(4)]

    def act(seed):
        rng = random.Random(seed)
        shop, other = rng.sample(shops, 2)
        crates = {"crate_type_id": tray, "quantity": rng.randint(1, 9),
                  "day": days_ago(rng.randint(1, 10))}
        route, extra = rng.choice([("drops", {"truck_id": van}), ("collections", {"truck_id": van}),
                                   ("transfers", {"to_customer_id": other})])
        moved = may(f"/customers/{shop}/{route}", crates | extra)
        if moved and rng.random() < 0.3:
            claim = {"movement_id": moved["id"], "quantity": moved["quantity"] - 1}
            dispute = must(f"/customers/{shop}/disputes", claim)
            settlement = f"/disputes/{dispute['id']}/settlement"
            if not may(settlement, {"quantity": claim["quantity"]}):
                must(settlement, {"quantity": moved["quantity"]})
        if rng.random() < 0.1:
            may(f"/customers/{shop}/statements", {"through": days_ago(rng.randint(2, 10))})

    with ThreadPoolExecutor(16) as pool:
        list(pool.map(act, range(800)))

    def balance(place, day):
        return int(sql(f"""
            select coalesce(sum(case when to_id = {place} then quantity else -quantity end), 0)
            from movement where {place} in (from_id, to_id) and day <= '{day}'"""))

    stock = must("/stock")["items"][0]
    assert stock["trucks"] + stock["customers"] == stock["owned"] == 60, stock
    assert stock["trucks"] == balance(van, TODAY)
    assert all(balance(van, days_ago(n)) >= 0 for n in range(1, 11))

    # The day's ends that the database checks are what the movements add up to.
    for row in sql("select place_id, day, quantity from day_end").splitlines():
        place, day, quantity = row.split("|")
        assert int(quantity) == balance(place, day), row

    # Rent is a cent a day, so a customer's statements add up to their balances, day by day.
    listed = {trip["customer_id"]: trip["overdue_crates"]
              for trip in must("/collection-list")["items"]}
    for shop in shops:
        balances = [balance(shop, days_ago(n)) for n in range(1, 11)]
        assert min(balances) >= 0 and listed.get(shop, 0) == balances[0]
        must(f"/customers/{shop}/statements", {"through": days_ago(1)})
        statements = must(f"/customers/{shop}/statements")["items"]
        assert sum(each["total_cents"] for each in statements) == sum(balances)


def long_history(van):
    """Eighteen drops and collections a day, of 100,000 crates each, for 9,000 days."""
    most, price, days, trips = 100_000, 1_000_000, 9_000, 18
    pallet = stock_van(van, "Pallet", price, most)
    market = add_customer("Supermarket", pallet, price, price)
    sql(f"""
        insert into stock values ({market}, {pallet}, 0);
        insert into movement (kind, crate_type_id, day, from_id, to_id, quantity, recorded_by)
        select kind, {pallet}, date '2000-01-01' + day + late, from_id, to_id, {most}, 1
        from generate_series(0, {days - 1}) day, generate_series(1, {trips}) trip,
          lateral (values ('drop', {van}, {market}, 0),
            ('collection', {market}, {van}, (trip = {trips})::int))
            leg (kind, from_id, to_id, late);
        analyze movement""")

    base = f"/customers/{market}"
    crates = {"crate_type_id": pallet, "quantity": most, "day": days_ago(1), "truck_id": van}
    for path, body in [(f"{base}/drops", crates), (f"{base}/stays?from=2000-01-01", None),
                       ("/collection-list", None), (f"{base}/statements", {"through": days_ago(1)})]:
        began = time.time()
        reply = must(path, body)
        print(f"{path}: {time.time() - began:.2f} s")
    assert reply["total_cents"] == (days + 1) * most * price + most * price, reply


servers = [
    subprocess.Popen([os.environ["PROGRAM"]], stderr=open(f"{port}.log", "w"),
                     env=os.environ | {"PORT": str(port), "ADMIN_TOKEN": TOKEN})
    for port in PORTS
]
try:
    for port in PORTS:
        wait_until_up(port)
    van = must("/trucks", {"name": "Van"})["id"]
    race(van)
    long_history(van)
finally:
    for server in servers:
        server.terminate()
        server.wait()
