"""Helpers for scripts that fill the built server's database, and time its recalls."""
import concurrent.futures
import contextlib
import fcntl
import json
import os
import subprocess
import time
import urllib.request

ADMIN = "a token for the admin in this test"

# The first day is 2010-01-01, and the last is 2019-12-29. There are three milkings a day.
TEN_YEARS = """
create temporary table day as
  select n, timestamptz '2010-01-01Z' + n * interval '24h' as at from generate_series(0, 3649) n;
create temporary table shift as
  select n, at + hour * interval '1h' as at from day, unnest(array[4, 12, 20]) hour;
"""


def call(path, body=None, token=ADMIN):
    request = urllib.request.Request(
        os.environ["URL"] + path,
        data=body and json.dumps(body).encode(),
        headers={"Authorization": f"Bearer {token}", "Content-Type": "application/json"},
    )
    with urllib.request.urlopen(request, timeout=60) as response:
        return json.load(response)


def hire(role):
    return call("/accounts", {"name": role, "role": role})["token"]


def treat_on_first_day(cow, hours):
    dose = {"cow_id": cow, "medicine": "Penicillin", "given_at": "2010-01-01T00:00:00Z"}
    return call("/treatments", {**dose, "withhold_hours": hours}, hire("veterinarian"))["id"]


@contextlib.contextmanager
def turn():
    """Scripts run side by side, and one's crowd of callers mustn't slow another's timed call."""
    with open(__file__) as lock:
        fcntl.flock(lock, fcntl.LOCK_EX)
        yield


def recalls(seconds, query=""):
    """Returns a page's loads, which have to come within that many seconds."""
    with turn():
        began = time.monotonic()
        loads = call(f"/recalls{query}")["items"]
        taken = time.monotonic() - began
    print(f"{taken:6.3f}s /recalls{query}")
    assert taken < seconds
    return loads


def recalls_at_once(callers, calls):
    with turn(), concurrent.futures.ThreadPoolExecutor(callers) as crowd:
        return list(crowd.map(lambda _: call("/recalls")["items"], range(calls)))


def causes_of(load):
    return [(cause["treatment_id"], cause["milking_ids"]) for cause in load["causes"]]


def run_sql(statements):
    subprocess.run(["psql", os.environ["DATABASE_URL"], "-qc", statements], check=True)


def analyze():
    """Postgres plans a query differently once it has statistics, and both plans have to be quick."""
    run_sql("analyze cow, tank, treatment, milking, transfer, cleanout, collection, notice")


def wait_for_server():
    for _ in range(300):
        try:
            return call("/tanks")
        except OSError:
            time.sleep(0.1)
    raise SystemExit("The server didn't start.")


@contextlib.contextmanager
def serving():
    server = subprocess.Popen([os.environ["PROGRAM"]], env={**os.environ, "ADMIN_TOKEN": ADMIN})
    try:
        wait_for_server()
        yield
    finally:
        server.terminate()
        server.wait()
