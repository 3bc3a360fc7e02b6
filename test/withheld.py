#!/usr/bin/env python3
"""Asks the built server for the withheld cows in three years of a 300-cow dairy."""
import json
import os
import subprocess
import time
import urllib.request

ADMIN = "a token for the admin in this test"
TREAT = "insert into treatment (cow_id, medicine, given_at, withheld_until, recorded_by, recorded_at)"

# The herd is milked twice a day. One cow is treated each day, in turn, and the last 12 hours ago.
HISTORY = f"""
create temporary table day as
  select n, now() - interval '12h' - (999 - n) * interval '24h' as at from generate_series(0, 999) n;
insert into cow (tag, tag_key) select n, n from generate_series(1, 300) n;
insert into tank (name, name_key) values (1, 1);
{TREAT} select 1 + n % 300, 'Penicillin', at, at + interval '96h', 1, now() from day order by n;
insert into milking (cow_id, tank_id, at, recorded_by, recorded_at)
  select cow.id, 1, at + hour * interval '1h', 1, now() from day, unnest(array[-1, 11]) hour, cow;
"""

# Every cow is withheld for life, and each even one has also had vitamins every day.
WHOLE_HERD = f"""
{TREAT} select cow.id, 'Vitamins', given_at, given_at, 1, now() from treatment, cow
  where cow.id % 2 = 0;
{TREAT} select id, 'Lead', '2009-01-01Z', '2109-01-01Z', 1, now() from cow;
"""


def get(path):
    request = urllib.request.Request(
        os.environ["URL"] + path, headers={"Authorization": f"Bearer {ADMIN}"}
    )
    with urllib.request.urlopen(request, timeout=60) as response:
        return json.load(response)


def run_sql(statements):
    subprocess.run(["psql", os.environ["DATABASE_URL"], "-qc", statements], check=True)


def wait_for_server():
    for _ in range(300):
        try:
            return get("/tanks")
        except OSError:
            time.sleep(0.1)
    raise SystemExit("The server didn't start.")


def listed(query=""):
    began = time.monotonic()
    page = get(f"/withheld{query}")
    seconds = time.monotonic() - began
    print(f"{seconds:6.3f}s /withheld{query}")
    assert seconds < 1

    cows = [(item["cow_id"], item["medicine"]) for item in page["items"]]
    if not page.get("next"):
        return cows
    assert len(cows) == 100
    return cows + listed(f"?after={page['next']}")


server = subprocess.Popen([os.environ["PROGRAM"]], env={**os.environ, "ADMIN_TOKEN": ADMIN})
try:
    wait_for_server()
    for entries, expected in [
        (HISTORY, [(cow, "Penicillin") for cow in range(97, 101)]),
        (WHOLE_HERD, [(cow, "Penicillin" if cow % 2 else "Vitamins") for cow in range(1, 301)]),
    ]:
        # Postgres plans a query differently once it has statistics, and both plans have to be quick.
        run_sql(entries)
        assert listed() == expected
        run_sql("analyze cow, treatment, milking")
        assert listed() == expected
finally:
    server.terminate()
    server.wait()
