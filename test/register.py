"""Helpers for scripts that fill the built server's database, and time its answers."""
import concurrent.futures
import contextlib
import fcntl
import json
import os
import subprocess
import time
import urllib.request

ADMIN = "a token for the admin in this test"

# Each of these is followed by a query or by values. Every row ends in `1, now()`, which says that
# account 1 has just recorded it.
TREAT = "insert into treatment (cow_id, medicine, given_at, withheld_until, recorded_by, recorded_at)"
MILK = "insert into milking (cow_id, tank_id, at, recorded_by, recorded_at)"
PUMP = "insert into transfer (from_tank_id, to_tank_id, at, recorded_by, recorded_at)"
CLEAN = "insert into cleanout (tank_id, at, recorded_by, recorded_at)"
COLLECT = "insert into collection (tank_id, at, load, recorded_by, recorded_at)"
NOTIFY = "insert into notice (collection_id, treatment_ids, told, recorded_by, recorded_at)"


def calendar(days, milking_hours, first_day="timestamptz '2010-01-01Z'"):
    """Makes the tables `day` and `shift`, which last for one `run_sql`. `n` counts days from 0."""
    return f"""
        create temporary table day as
          select n, {first_day} + n * interval '24h' as at from generate_series(0, {days - 1}) n;
        create temporary table shift as
          select n, at + hour * interval '1h' as at from day, unnest(array{milking_hours}) hour;
        """


# The last day is 2019-12-29.
TEN_YEARS = calendar(3650, milking_hours=[4, 12, 20])


def dairy(cows, tanks):
    return f"""
        insert into cow (tag, tag_key) select n, n from generate_series(1, {cows}) n;
        insert into tank (name, name_key) select n, n from generate_series(1, {tanks}) n;
        """


def call(path, body=None, token=ADMIN):
    request = urllib.request.Request(
        os.environ["URL"] + path,
        data=body and json.dumps(body).encode(),
        headers={"Authorization": f"Bearer {token}", "Content-Type": "application/json"},
    )
    with urllib.request.urlopen(request, timeout=60) as response:
        return json.load(response)


def hire(role, name=None):
    return call("/accounts", {"name": name or role, "role": role})["token"]


def treat_on_first_day(cow, hours):
    dose = {"cow_id": cow, "medicine": "Penicillin", "given_at": "2010-01-01T00:00:00Z"}
    return call("/treatments", {**dose, "withhold_hours": hours}, hire("veterinarian"))["id"]


@contextlib.contextmanager
def turn():
    """Scripts run side by side, and one's crowd of callers mustn't slow another's timed call."""
    with open(__file__) as lock:
        fcntl.flock(lock, fcntl.LOCK_EX)
        yield


def timed(path, seconds):
    """Returns the reply, which has to come within that many seconds."""
    with turn():
        began = time.monotonic()
        reply = call(path)
        taken = time.monotonic() - began
    print(f"{taken:6.3f}s {path}")
    assert taken < seconds
    return reply


def recalls(seconds, query=""):
    return timed(f"/recalls{query}", seconds)["items"]


def recalls_at_once(callers, calls):
    with turn(), concurrent.futures.ThreadPoolExecutor(callers) as crowd:
        return list(crowd.map(lambda _: call("/recalls")["items"], range(calls)))


def causes_of(load):
    return [(cause["treatment_id"], cause["milking_ids"]) for cause in load["causes"]]


def run_sql(statements):
    subprocess.run(["psql", os.environ["DATABASE_URL"], "-qc", statements], check=True)


def void(table, where="true"):
    run_sql(f"""
        update {table} set voided_by = 1, voided_at = now(), void_reason = 'a slip'
        where voided_at is null and {where}
        """)


def analyze():
    """Postgres plans a query differently once it has statistics, and both plans have to be quick."""
    run_sql("analyze cow, tank, treatment, milking, transfer, cleanout, collection, notice")


def wait_for_server():
    for _ in range(300):
        try:
            return call("/tanks")
        except OSError:
            time.sleep(0.1)
    raise SystemExit("The server didn't start.")


@contextlib.contextmanager
def serving():
    server = subprocess.Popen([os.environ["PROGRAM"]], env={**os.environ, "ADMIN_TOKEN": ADMIN})
    try:
        wait_for_server()
        yield
    finally:
        server.terminate()
        server.wait()
