"""What the scripts do to the program's database directly: filling it, and making requests wait."""
import contextlib
import os
import subprocess
import time

PSQL = ["psql", "-qAt", "-v", "ON_ERROR_STOP=1", os.environ["DATABASE_URL"]]

# The ways to wait that `wait_for_queue` can count.
FOR_A_ROW = "wait_event in ('transactionid', 'tuple')"
FOR_ANY_LOCK = "wait_event_type = 'Lock'"


def execute(statements):
    return subprocess.check_output(PSQL + ["-c", statements], text=True)


@contextlib.contextmanager
def holding(statements, printing):
    """Keeps the locks that these statements take. What they print shows that they have them."""
    with subprocess.Popen(PSQL, stdin=subprocess.PIPE, stdout=subprocess.PIPE, text=True) as psql:
        print(f"begin; {statements};", file=psql.stdin, flush=True)
        assert psql.stdout.readline().strip() == str(printing)
        yield


def wait_for_queue(length, waiting):
    """Returns once this many requests are waiting in that way."""
    query = f"""select count(*) from pg_stat_activity
        where datname = current_database() and {waiting}"""
    deadline = time.monotonic() + 20
    while int(execute(query)) < length:
        assert time.monotonic() < deadline, "a request didn't wait for the one before it"
        time.sleep(0.005)
