#!/usr/bin/env python3
"""Asks the built server about years of history, in which two tanks were never cleaned."""
import json
import os
import subprocess
import time
import urllib.request

COWS = int(os.environ.get("COWS", 300))
DAYS = int(os.environ.get("DAYS", 1000))
ADMIN = "a token for the admin in this test"

# Odd cows are milked twice a day into tank 1, and even cows into tank 3, which is cleaned each
# night. Tanks 1 and 2 are never cleaned, and milk goes between them every hour. Each cow is treated
# every 100 days, which withholds eight of her milkings, and has a period of 0 hours on each day.
# Cow 2 was also withheld for a century before all of that. Tank 6 was filled by 6,000 transfers that
# all give the same time, and has fed tank 7 as many times since. Tanks 2 and 7 are collected daily.
HISTORY = f"""
create temporary table day as
  select n, timestamptz '2010-01-01Z' + n * interval '24h' as at from generate_series(0, {DAYS - 1}) n;
insert into cow (tag, tag_key) select n, n from generate_series(1, {COWS}) n;
insert into tank (name, name_key) select n, n from generate_series(1, 7) n;
insert into treatment (cow_id, medicine, given_at, withheld_until, recorded_by, recorded_at)
  select cow.id, 'Penicillin', at, at + interval '96h', 1, now() from day, cow where n % 100 = 0;
insert into treatment (cow_id, medicine, given_at, withheld_until, recorded_by, recorded_at)
  values (2, 'Lead', '2009-01-01Z', '2109-01-01Z', 1, now());
insert into treatment (cow_id, medicine, given_at, withheld_until, recorded_by, recorded_at)
  select cow.id, 'Vitamins', at, at, 1, now() from day, cow;
insert into milking (cow_id, tank_id, at, recorded_by, recorded_at)
  select cow.id, 3 - cow.id % 2 * 2, at + hour * interval '1h' + cow.id * interval '1s', 1, now()
  from day, unnest(array[5, 17]) hour, cow order by 3;
insert into transfer (from_tank_id, to_tank_id, at, recorded_by, recorded_at)
  select 1 + hour % 2, 2 - hour % 2, at + hour * interval '1h', 1, now()
  from day, generate_series(0, 23) hour;
insert into transfer (from_tank_id, to_tank_id, at, recorded_by, recorded_at)
  select 5 + step, 6 + step, timestamptz '2010-01-01Z' + step * n * interval '1h', 1, now()
  from generate_series(1, 6000) n, generate_series(0, 1) step;
insert into cleanout (tank_id, at, recorded_by, recorded_at)
  select 3, at + interval '23h', 1, now() from day;
insert into collection (tank_id, at, load, recorded_by, recorded_at)
  select tank, at + interval '22h', n, 1, now() from day, unnest(array[2, 7]) tank;
"""


def call(path, body=None, token=ADMIN):
    request = urllib.request.Request(
        os.environ["URL"] + path,
        data=body and json.dumps(body).encode(),
        headers={"Authorization": f"Bearer {token}", "Content-Type": "application/json"},
    )
    began = time.monotonic()
    with urllib.request.urlopen(request, timeout=60) as response:
        reply = json.load(response)
    print(f"{time.monotonic() - began:6.3f}s {path}")
    return reply


def run_sql(statements):
    subprocess.run(["psql", os.environ["DATABASE_URL"], "-qc", statements], check=True)


def wait_for_server():
    for _ in range(300):
        try:
            return call("/tanks")
        except OSError:
            time.sleep(0.1)
    raise SystemExit("The server didn't start.")


def check_answers():
    for tank in (2, 4):
        causes = call(f"/tanks/{tank}/status")["causes"]
        assert len(causes) == COWS // 2 * DAYS // 100, len(causes)
        assert all(cause["cow_id"] % 2 == 1 and len(cause["milking_ids"]) == 8 for cause in causes)
    for tank in (3, 7):
        assert call(f"/tanks/{tank}/status")["blocked"] is False
    assert call("/cows/1")["withheld"] is False
    assert call("/cows/2")["withheld_until"] == "2109-01-01T00:00:00.000Z"
    [cow] = call("/withheld")["items"]
    assert (cow["cow_id"], cow["medicine"]) == (2, "Vitamins")
    assert cow["withheld_until"] == "2109-01-01T00:00:00.000Z"
    for path in ("/treatments", "/milkings", "/milkings?cow_id=1", "/transfers", "/cleanouts"):
        assert len(call(path)["items"]) == 100
    recalls = call("/recalls")["items"]
    assert [load["tank_id"] for load in recalls] == [2] * 100 and recalls[0]["causes"] == causes


server = subprocess.Popen([os.environ["PROGRAM"]], env={**os.environ, "ADMIN_TOKEN": ADMIN})
try:
    wait_for_server()
    run_sql(HISTORY)
    milker = call("/accounts", {"name": "\U0001F404" * 200, "role": "milker"})["token"]
    call("/transfers", {"from_tank_id": 1, "to_tank_id": 4, "at": "2025-01-01T00:00:00Z"}, milker)

    # Postgres plans a query differently once it has statistics, and both plans have to be quick.
    check_answers()
    run_sql("analyze cow, tank, treatment, milking, transfer, cleanout")
    check_answers()
finally:
    server.terminate()
    server.wait()
