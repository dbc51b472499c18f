#!/usr/bin/env python3
"""Runs two copies of the built server on one database. Drivers, customers and clerks race each
other through both, one customer sends too much at once, and then one gets a very long history of
the largest amounts."""
import contextlib, datetime, json, math, os, random, subprocess, time, urllib.error, urllib.request
from concurrent.futures import ThreadPoolExecutor

TOKEN = "a token for this test only"
PORTS = [int(os.environ["PORT"]), int(os.environ["PORT"]) + 1]
TODAY = datetime.datetime.now(datetime.timezone.utc).date()


def days_ago(days):
    return str(TODAY - datetime.timedelta(days))


def call(path, body=None, port=None, token=TOKEN, timeout=60):
    request = urllib.request.Request(
        f"http://127.0.0.1:{port or random.choice(PORTS)}{path}",
        None if body is None else json.dumps(body).encode(),
        {"authorization": f"Bearer {token}", "content-type": "application/json"},
    )
    try:
        with urllib.request.urlopen(request, timeout=timeout) as reply:
            return reply.status, reply.read()
    except urllib.error.HTTPError as refusal:
        return refusal.code, refusal.read()


def must(path, body=None):
    status, reply = call(path, body)
    assert status in (200, 201), (path, status, reply)
    return json.loads(reply)


def may(path, body):
    """Returns none if the request lost a race, or was impossible."""
    status, reply = call(path, body)
    assert status in (200, 201, 409), (path, status, reply)
    return None if status == 409 else json.loads(reply)


def sql(statement):
    command = ["psql", os.environ["DATABASE_URL"], "-qAt", "-v", "ON_ERROR_STOP=1", "-c", statement]
    return subprocess.check_output(command, text=True).strip()


def wait_until_up(port):
    for _ in range(300):
        try:
            if call("/healthz", port=port)[0] == 200:
                return
        except OSError:
            pass
        time.sleep(0.1)
    raise SystemExit("the server didn't start")


def add_customer(name, crate_type, rent, deposit):
    customer = must("/customers", {"name": name})["id"]
    must(f"/customers/{customer}/terms", {
        "crate_type_id": crate_type, "starts_on": "2000-01-01", "free_days": 0,
        "daily_rent_cents": rent, "deposit_cents": deposit,
    })
    return customer


def stock_van(van, name, value, quantity):
    crate_type = must("/crate-types", {"name": name, "value_cents": value})["id"]
    crates = {"crate_type_id": crate_type, "quantity": quantity, "day": "2000-01-01"}
    must("/depot/purchases", crates)
    must(f"/trucks/{van}/loads", crates)
    return crate_type


def race(van):
    tray = stock_van(van, "Tray", 1, 60)
    shops = [add_customer(f"Shop {n}", tray, 1, 0) for n in range(4)]

    def act(seed):
        rng = random.Random(seed)
        shop, other = rng.sample(shops, 2)
        crates = {"crate_type_id": tray, "quantity": rng.randint(1, 9),
                  "day": days_ago(rng.randint(1, 10))}
        route, extra = rng.choice([("drops", {"truck_id": van}), ("collections", {"truck_id": van}),
                                   ("transfers", {"to_customer_id": other})])
        moved = may(f"/customers/{shop}/{route}", crates | extra)
        if moved and rng.random() < 0.3:
            claim = {"movement_id": moved["id"], "quantity": moved["quantity"] - 1}
            dispute = must(f"/customers/{shop}/disputes", claim)
            settlement = f"/disputes/{dispute['id']}/settlement"
            if not may(settlement, {"quantity": claim["quantity"]}):
                must(settlement, {"quantity": moved["quantity"]})
        if rng.random() < 0.1:
            may(f"/customers/{shop}/statements", {"through": days_ago(rng.randint(2, 10))})

    with ThreadPoolExecutor(16) as pool:
        list(pool.map(act, range(800)))

    moves = json.loads(sql("select json_agg(movement) from movement"))

    def balance(place, day):
        return sum(move["quantity"] * ((move["to_id"] == place) - (move["from_id"] == place))
                   for move in moves if move["day"] <= str(day))

    stock = must("/stock")["items"][0]
    assert stock["trucks"] + stock["customers"] == stock["owned"] == 60, stock
    assert stock["trucks"] == balance(van, TODAY)
    assert all(balance(van, days_ago(n)) >= 0 for n in range(1, 11))

    # The day's ends that the database checks are what the movements add up to.
    for row in sql("select place_id, day, quantity from day_end").splitlines():
        place, day, quantity = row.split("|")
        assert int(quantity) == balance(int(place), day), row

    # Rent is a cent a day, so a customer's statements add up to their balances, day by day.
    listed = {trip["customer_id"]: trip["overdue_crates"]
              for trip in must("/collection-list")["items"]}
    for shop in shops:
        balances = [balance(shop, days_ago(n)) for n in range(1, 11)]
        assert min(balances) >= 0 and listed.get(shop, 0) == balances[0]
        must(f"/customers/{shop}/statements", {"through": days_ago(1)})
        statements = must(f"/customers/{shop}/statements")["items"]
        assert sum(each["total_cents"] for each in statements) == sum(balances)


def add_token(role, customer=None):
    account = must("/accounts", {"name": role, "role": role, "customer_id": customer})["id"]
    return must(f"/accounts/{account}/token", {})["token"]


@contextlib.contextmanager
def slow_tables():
    """Until this ends, any request about a place or a movement is stuck in the database."""
    with subprocess.Popen(["psql", os.environ["DATABASE_URL"], "-qAt"], text=True,
                          stdin=subprocess.PIPE, stdout=subprocess.PIPE) as psql:
        print("begin; lock place, movement, dispute; select 1;", file=psql.stdin, flush=True)
        assert psql.stdout.readline() == "1\n"
        yield


def flood(tokens, path, body=None, size=20):
    """Sends one server slow requests, by default more than it has connections to the database, and
    checks that it still serves someone else. Returns the statuses."""
    stuck = """select count(*) from pg_stat_activity
               where datname = current_database() and wait_event_type = 'Lock'"""
    with ThreadPoolExecutor(size) as pool, slow_tables():
        sent = [pool.submit(call, path, body, PORTS[0], tokens[n % len(tokens)])
                for n in range(size)]
        deadline = time.monotonic() + 5
        while int(sql(stuck)) + sum(c.done() for c in sent) < size and time.monotonic() < deadline:
            time.sleep(0.01)
        other = {"name": f"Crate {random.random()}", "value_cents": 1}
        assert call("/crate-types", other, PORTS[0], timeout=10)[0] == 201
    return [each.result()[0] for each in sent]


def nobody_crowds_others_out(van):
    """Whatever a customer or a driver asks for, they get some of the server and never all of it."""
    keg = stock_van(van, "Keg", 1, 1000)
    pub, inn = (add_customer(name, keg, 1, 1) for name in ["Pub", "Inn"])
    base, one = f"/customers/{pub}", {"crate_type_id": keg, "quantity": 1}
    drop = must(f"{base}/drops", one | {"quantity": 100, "truck_id": van})["id"]
    landlords, driver = [add_token("customer", pub) for _ in range(4)], [add_token("driver")]

    for tokens, path, body, status in [
        (landlords, f"{base}/next-statement", None, 200),
        (landlords, f"{base}/stays?from=2000-01-01", None, 200),
        (landlords, "/movements", None, 200),
        (landlords, f"{base}/transfers", one | {"to_customer_id": inn}, 201),
        (landlords, f"{base}/disputes", {"movement_id": drop, "quantity": 100}, 409),
        (driver, "/movements", None, 200),
        (driver, f"{base}/drops", one | {"truck_id": van}, 201),
    ]:
        assert set(flood(tokens, path, body)) == {status, 429}, path

    # A browser sends six requests at once. One that's turned away changes nothing.
    tavern = add_customer("Tavern", keg, 1, 1)
    for path, tokens, body, status in [
        (f"/customers/{tavern}/drops", [add_token("driver")], one | {"truck_id": van}, 201),
        (f"/customers/{tavern}/crates", [add_token("customer", tavern)], None, 200),
    ]:
        assert sorted(flood(tokens, path, body)) == [status] * 6 + [429] * 14, path
    assert must(f"/customers/{tavern}/crates")["items"] == [one | {"quantity": 6}]

    for clerk in [TOKEN, add_token("office")]:
        assert flood([clerk], f"{base}/next-statement", size=12) == [200] * 12


MOST, PRICE, DAYS, TRIPS = 100_000, 1_000_000, 9_000, 18


def add_long_history(van, pallet, market):
    """Eighteen drops and collections a day, of 100,000 crates each, for 9,000 days."""
    sql(f"""
        insert into stock values ({market}, {pallet}, 0);
        insert into movement (kind, crate_type_id, day, from_id, to_id, quantity, recorded_by)
        select kind, {pallet}, date '2000-01-01' + day + late, from_id, to_id, {MOST}, 1
        from generate_series(0, {DAYS - 1}) day, generate_series(1, {TRIPS}) trip,
          lateral (values ('drop', {van}, {market}, 0),
            ('collection', {market}, {van}, (trip = {TRIPS})::int))
            leg (kind, from_id, to_id, late);
        analyze movement""")


KEPT = 15_000


def add_kept_drops(van, pallet, customer):
    """Drops one crate at a time over the last 300 days, and collects none."""
    crates = {"crate_type_id": pallet, "quantity": KEPT, "day": days_ago(300)}
    must("/depot/purchases", crates)
    must(f"/trucks/{van}/loads", crates)
    sql(f"""
        update stock set quantity = quantity - {KEPT}
        where place_id = {van} and crate_type_id = {pallet};
        insert into stock values ({customer}, {pallet}, {KEPT});
        insert into movement (kind, crate_type_id, day, from_id, to_id, quantity, recorded_by)
        select 'drop', {pallet}, date '{TODAY}' - 1 - n % 300, {van}, {customer}, 1, 1
        from generate_series(1, {KEPT}) n;
        analyze movement""")


def time_writes(van, pallet, customer, neighbor):
    """Makes each kind of write about a customer three times, and returns each kind's best time."""
    best = {}

    def write(kind, path, body):
        began = time.monotonic()
        reply = must(path, body)
        best[kind] = min(best.get(kind, math.inf), time.monotonic() - began)
        return reply

    base, one = f"/customers/{customer}", {"crate_type_id": pallet, "quantity": 1}
    for _ in range(3):
        drop = write("drop", f"{base}/drops", one | {"truck_id": van})["id"]
        write("correction", f"/movements/{drop}/corrections", {"quantity": 3})
        dispute = write("dispute", f"{base}/disputes", {"movement_id": drop, "quantity": 2})["id"]
        write("settlement", f"/disputes/{dispute}/settlement", {"quantity": 2})
        write("transfer out", f"{base}/transfers", one | {"to_customer_id": neighbor})
        write("transfer in", f"/customers/{neighbor}/transfers", one | {"to_customer_id": customer})
        write("collection", f"{base}/collections", one | {"truck_id": van})
        write("loss", f"{base}/losses", one)
        write("terms", f"{base}/terms", {
            "crate_type_id": pallet, "starts_on": str(TODAY), "free_days": 1,
            "daily_rent_cents": 1, "deposit_cents": 1,
        })
    return best


def writes_keep_pace(van, pallet, market):
    """A write holds up all others of its crate type, so a long history mustn't make it slow. That
    includes one whose very first movement is in dispute."""
    spares = {"crate_type_id": pallet, "quantity": 100}
    must("/depot/purchases", spares)
    must(f"/trucks/{van}/loads", spares)
    kiosk, neighbor = (add_customer(name, pallet, 1, 1) for name in ["Kiosk", "Neighbor"])
    usual = time_writes(van, pallet, kiosk, neighbor)

    def compare(customer):
        for kind, seconds in time_writes(van, pallet, customer, neighbor).items():
            assert seconds < 5 * usual[kind] + 0.1, (kind, seconds, usual[kind])

    compare(market)
    first = int(sql(f"select min(id) from movement where to_id = {market} and day = '2000-01-01'"))
    dispute = must(f"/customers/{market}/disputes", {"movement_id": first, "quantity": 1})["id"]
    compare(market)
    must(f"/disputes/{dispute}/settlement", {"quantity": MOST})

    chain = add_customer("Chain", pallet, 1, 1)
    add_kept_drops(van, pallet, chain)
    compare(chain)

    # Each of the nine crates that left was the oldest, and those that came today are still free.
    listed = {trip["customer_id"]: trip for trip in must("/collection-list")["items"]}
    assert (listed[chain]["overdue_crates"], listed[chain]["days_overdue"]) == (KEPT - 9, 301)


def all_is_billed_and_shown(market):
    """A customer's history can't be shortened, so all that reads it has to cope with a long one."""
    base = f"/customers/{market}"
    owed = (DAYS + 1) * MOST * PRICE + MOST * PRICE
    assert must(f"{base}/next-statement?through={days_ago(1)}")["total_cents"] == owed
    stays = must(f"{base}/stays?from=2000-01-01&through={days_ago(1)}")["items"]
    assert sum(stay["rent_cents"] for stay in stays) == owed - MOST * PRICE
    issued = must(f"{base}/statements", {"through": days_ago(1)})
    assert issued["total_cents"] == owed, issued

    for path in [f"{base}/statements/{issued['id']}", f"{base}/statements", f"{base}/crates",
                 f"{base}/terms", f"/movements?place_id={market}", f"/disputes?customer_id={market}",
                 "/collection-list", "/stock"]:
        must(path)


def long_history(van):
    pallet = stock_van(van, "Pallet", PRICE, MOST)
    market = add_customer("Supermarket", pallet, PRICE, PRICE)
    add_long_history(van, pallet, market)
    must(f"/customers/{market}/drops",
         {"crate_type_id": pallet, "quantity": MOST, "day": days_ago(1), "truck_id": van})
    writes_keep_pace(van, pallet, market)
    all_is_billed_and_shown(market)


servers = [
    subprocess.Popen([os.environ["PROGRAM"]], stderr=open(f"{port}.log", "w"),
                     env=os.environ | {"PORT": str(port), "ADMIN_TOKEN": TOKEN})
    for port in PORTS
]
try:
    for port in PORTS:
        wait_until_up(port)
    van = must("/trucks", {"name": "Van"})["id"]
    race(van)
    nobody_crowds_others_out(van)
    long_history(van)
finally:
    for server in servers:
        server.terminate()
        server.wait()
