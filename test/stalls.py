"""Stops requests in the database, so that a script can choose the order in which they meet."""
import contextlib, os, subprocess, time
from concurrent.futures import ThreadPoolExecutor
from servers import call, sql


class Stall:
    """A request is a tuple of `call`'s arguments, and sending one gives a future of its reply."""

    def __init__(self, pool):
        self.pool, self.sent = pool, []

    def send_all(self, requests):
        """Sends them at once, and waits until all that were sent so far are stuck or done."""
        replies = [self.pool.submit(call, *request) for request in requests]
        self.sent += replies
        deadline = time.monotonic() + 5
        while self.is_any_running() and time.monotonic() < deadline:
            time.sleep(0.01)
        return replies

    def send(self, request):
        return self.send_all([request])[0]

    def send_in_turn(self, requests, order):
        """Sends each of the named requests once the one before it has stopped."""
        return {name: self.send(requests[name]) for name in order}

    def is_any_running(self):
        stuck = int(sql("""select count(*) from pg_stat_activity
                           where datname = current_database() and wait_event_type = 'Lock'"""))
        return stuck + sum(reply.done() for reply in self.sent) < len(self.sent)


@contextlib.contextmanager
def stalled_at(tables):
    """Any request that needs these tables is stuck until this ends. All have their replies by then."""
    command = ["psql", os.environ["DATABASE_URL"], "-qAt"]
    with ThreadPoolExecutor(32) as pool, subprocess.Popen(
        command, text=True, stdin=subprocess.PIPE, stdout=subprocess.PIPE
    ) as psql:
        print(f"begin; lock {tables}; select 1;", file=psql.stdin, flush=True)
        assert psql.stdout.readline() == "1\n"
        yield Stall(pool)
