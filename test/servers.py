"""What the scripts share: two copies of the built server on one database, and calls to them."""
import contextlib, datetime, json, os, random, subprocess, time, urllib.error, urllib.request

TOKEN = "a token for this test only"
PORTS = [int(os.environ["PORT"]), int(os.environ["PORT"]) + 1]
TODAY = datetime.datetime.now(datetime.timezone.utc).date()


def days_ago(days):
    return str(TODAY - datetime.timedelta(days))


def call(path, body=None, port=None, token=TOKEN, timeout=60):
    request = urllib.request.Request(
        f"http://127.0.0.1:{port or random.choice(PORTS)}{path}",
        None if body is None else json.dumps(body).encode(),
        {"authorization": f"Bearer {token}", "content-type": "application/json"},
    )
    try:
        with urllib.request.urlopen(request, timeout=timeout) as reply:
            return reply.status, reply.read()
    except urllib.error.HTTPError as refusal:
        return refusal.code, refusal.read()


def must(path, body=None):
    status, reply = call(path, body)
    assert status in (200, 201), (path, status, reply)
    return json.loads(reply)


def timed(send, *request):
    """Sends a request by `call` or `must`. Returns what that does, and how many seconds it took."""
    began = time.monotonic()
    reply = send(*request)
    return reply, time.monotonic() - began


def within(seconds, path, body=None, send=must, times=1):
    """Checks and prints how long the slowest of these requests takes. Returns the last reply."""
    tries = [timed(send, path, body) for _ in range(times)]
    worst = max(took for _, took in tries)
    print(f"{worst:6.3f} s  {path}")
    assert worst < seconds, (path, worst)
    return tries[-1][0]


def sql(statement):
    command = ["psql", os.environ["DATABASE_URL"], "-qAt", "-v", "ON_ERROR_STOP=1", "-c", statement]
    return subprocess.check_output(command, text=True).strip()


def wait_until_up(port):
    for _ in range(300):
        try:
            if call("/healthz", port=port)[0] == 200:
                return
        except OSError:
            pass
        time.sleep(0.1)
    raise SystemExit("the server didn't start")


def add_customer(name, crate_type, rent, deposit, loss_fee=0):
    customer = must("/customers", {"name": name})["id"]
    must(f"/customers/{customer}/terms", {
        "crate_type_id": crate_type, "starts_on": "2000-01-01", "free_days": 0,
        "daily_rent_cents": rent, "deposit_cents": deposit, "loss_fee_cents": loss_fee,
    })
    return customer


def stock_van(van, name, value, quantity):
    crate_type = must("/crate-types", {"name": name, "value_cents": value})["id"]
    crates = {"crate_type_id": crate_type, "quantity": quantity, "day": "2000-01-01"}
    must("/depot/purchases", crates)
    must(f"/trucks/{van}/loads", crates)
    return crate_type


def add_token(role, customer=None):
    account = must("/accounts", {"name": role, "role": role, "customer_id": customer})["id"]
    return must(f"/accounts/{account}/token", {})["token"]


@contextlib.contextmanager
def servers_on(ports):
    servers = [
        subprocess.Popen([os.environ["PROGRAM"]], stderr=open(f"{port}.log", "w"),
                         env=os.environ | {"PORT": str(port), "ADMIN_TOKEN": TOKEN})
        for port in ports
    ]
    try:
        for port in ports:
            wait_until_up(port)
        yield
    finally:
        for server in servers:
            server.terminate()
            server.wait()


def two_servers():
    return servers_on(PORTS)
