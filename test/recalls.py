#!/usr/bin/env python3
"""Asks the built server for the recalls in three years of a 300-cow dairy."""
import json
import os
import subprocess
import time
import urllib.request

ADMIN = "a token for the admin in this test"

# The herd is milked twice a day into tank 1, which is pumped into tank 2 and cleaned. Tank 2 is
# collected and cleaned each night. A cow is treated each day, and is milked into tank 3 while she's
# withheld.
HISTORY = """
create temporary table day as
  select n, timestamptz '2010-01-01Z' + n * interval '24h' as at from generate_series(0, 999) n;
create temporary table shift as
  select n, at + hour * interval '1h' as at from day, unnest(array[5, 17]) hour;
insert into cow (tag, tag_key) select n, n from generate_series(1, 300) n;
insert into tank (name, name_key) select n, n from generate_series(1, 3) n;
insert into treatment (cow_id, medicine, given_at, withheld_until, recorded_by, recorded_at)
  select 1 + n % 300, 'Penicillin', at, at + interval '96h', 1, now() from day order by n;
insert into milking (cow_id, tank_id, at, recorded_by, recorded_at)
  select cow.id, case when (n + 1 - cow.id) % 300 between 0 and 3 then 3 else 1 end, at, 1, now()
  from shift, cow order by at, cow.id;
insert into transfer (from_tank_id, to_tank_id, at, recorded_by, recorded_at)
  select 1, 2, at + interval '1h', 1, now() from shift;
insert into cleanout (tank_id, at, recorded_by, recorded_at)
  select 1, at + interval '2h', 1, now() from shift
  union all select 2, at + interval '21h', 1, now() from day;
insert into collection (tank_id, at, load, recorded_by, recorded_at)
  select 2, at + interval '20h', 'D' || n, 1, now() from day order by n;
"""

VOID = "voided_by = 1, voided_at = now(), void_reason = 'a slip'"


def call(path, body=None, token=ADMIN):
    request = urllib.request.Request(
        os.environ["URL"] + path,
        data=body and json.dumps(body).encode(),
        headers={"Authorization": f"Bearer {token}", "Content-Type": "application/json"},
    )
    began = time.monotonic()
    with urllib.request.urlopen(request, timeout=60) as response:
        reply = response.read()
    seconds = time.monotonic() - began
    print(f"{seconds:6.3f}s {path}")
    assert seconds < 2 or path != "/recalls"
    return json.loads(reply)


def run_sql(statements):
    subprocess.run(["psql", os.environ["DATABASE_URL"], "-qc", statements], check=True)


def wait_for_server():
    for _ in range(300):
        try:
            return call("/tanks")
        except OSError:
            time.sleep(0.1)
    raise SystemExit("The server didn't start.")


def treat_on_first_day(vet, cow, hours):
    dose = {"cow_id": cow, "medicine": "Penicillin", "given_at": "2010-01-01T00:00:00Z"}
    return call("/treatments", {**dose, "withhold_hours": hours}, vet)["id"]


def expect_only_the_oldest(causes):
    [load] = call("/recalls")["items"]
    assert load == call("/collections/1")
    assert [(cause["treatment_id"], cause["milking_ids"]) for cause in load["causes"]] == causes


server = subprocess.Popen([os.environ["PROGRAM"]], env={**os.environ, "ADMIN_TOKEN": ADMIN})
try:
    wait_for_server()
    run_sql(HISTORY)
    vet = call("/accounts", {"name": "Vera", "role": "veterinarian"})["token"]
    assert call("/recalls")["items"] == []

    # Postgres plans a query differently once it has statistics, and both plans have to be quick.
    short = treat_on_first_day(vet, 200, hours=12)
    expect_only_the_oldest([(short, [200])])
    run_sql("analyze cow, tank, treatment, milking, transfer, cleanout, collection, notice")
    expect_only_the_oldest([(short, [200])])

    # Every load took this cow's milk, and then all their buyers but the first have been told.
    lifelong = treat_on_first_day(vet, 250, hours=876_600)
    assert len(call("/recalls")["items"]) == 100
    run_sql(f"""
        insert into notice (collection_id, treatment_ids, told, recorded_by, recorded_at)
        select id, array(select id from treatment where cow_id in (200, 250)), 'Creamery', 1, now()
        from collection where id > 1
        """)
    expect_only_the_oldest([(short, [200]), (lifelong, [250, 550])])

    # Without cleanouts, each load has to be traced back to the first day.
    for tank in (2, 1):
        run_sql(f"update cleanout set {VOID} where tank_id = {tank}")
        expect_only_the_oldest([(short, [200]), (lifelong, [250, 550])])

    # Each load of a whole page has about a thousand causes.
    run_sql("""
        insert into transfer (from_tank_id, to_tank_id, at, recorded_by, recorded_at)
        select 3, 2, at, 1, now() from collection
        """)
    latest = call("/recalls")["items"][0]
    assert latest == call("/collections/1000") and len(latest["causes"]) == 1002
    named = [cause["treatment_id"] for cause in latest["causes"]]
    call("/notices", {"collection_id": 1000, "treatment_ids": named, "told": "\U0001F404" * 200})
    assert [load["id"] for load in call("/recalls")["items"]] == list(range(999, 899, -1))

    # A new docket keeps all of those causes, and so does a transfer that's entered again.
    milker = call("/accounts", {"name": "Milo", "role": "milker"})["token"]
    collector = call("/accounts", {"name": "Cleo", "role": "collector"})["token"]
    [transfer] = call("/transfers?limit=1")["items"]
    again = {field: transfer[field] for field in ("from_tank_id", "to_tank_id", "at")}
    call("/transfers", {**again, "corrects": {"id": transfer["id"], "reason": "a slip"}}, milker)
    docket = {"tank_id": 2, "at": latest["at"], "load": "E999"}
    load = call("/collections", {**docket, "corrects": {"id": 1000, "reason": "a slip"}}, collector)
    assert load["causes"] == latest["causes"] and call("/recalls")["items"][0] == load
finally:
    server.terminate()
    server.wait()
