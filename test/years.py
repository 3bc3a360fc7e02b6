#!/usr/bin/env python3
"""Asks the built server about years of history, in which two tanks were never cleaned."""
import os

from register import (
    CLEAN, COLLECT, MILK, PUMP, TREAT, analyze, calendar, call, dairy, hire, run_sql, serving,
    timed,
)

COWS = int(os.environ.get("COWS", 300))
DAYS = int(os.environ.get("DAYS", 1000))

# Odd cows are milked twice a day into tank 1, and even cows into tank 3, which is cleaned each
# night. Tanks 1 and 2 are never cleaned, and milk goes between them every hour. Each cow is treated
# every 100 days, which withholds eight of her milkings, and has a period of 0 hours on each day.
# Cow 2 was also withheld for a century before all of that. Tank 6 was filled by 6,000 transfers that
# all give the same time, and has fed tank 7 as many times since. Tanks 2 and 7 are collected daily.
HISTORY = f"""
{calendar(DAYS, milking_hours=[5, 17])}
{dairy(cows=COWS, tanks=7)}
{TREAT}
  select cow.id, 'Penicillin', at, at + interval '96h', 1, now() from day, cow where n % 100 = 0;
{TREAT} values (2, 'Lead', '2009-01-01Z', '2109-01-01Z', 1, now());
{TREAT} select cow.id, 'Vitamins', at, at, 1, now() from day, cow;
{MILK} select cow.id, 3 - cow.id % 2 * 2, at + cow.id * interval '1s', 1, now()
  from shift, cow order by 3;
{PUMP} select 1 + hour % 2, 2 - hour % 2, at + hour * interval '1h', 1, now()
  from day, generate_series(0, 23) hour;
{PUMP} select 5 + step, 6 + step, timestamptz '2010-01-01Z' + step * n * interval '1h', 1, now()
  from generate_series(1, 6000) n, generate_series(0, 1) step;
{CLEAN} select 3, at + interval '23h', 1, now() from day;
{COLLECT} select tank, at + interval '22h', n, 1, now() from day, unnest(array[2, 7]) tank;
"""


def get(path):
    """These times are printed, and only held to the client's own timeout."""
    return timed(path, seconds=60)


def check_answers():
    for tank in (2, 4):
        causes = get(f"/tanks/{tank}/status")["causes"]
        assert len(causes) == COWS // 2 * DAYS // 100, len(causes)
        assert all(cause["cow_id"] % 2 == 1 and len(cause["milking_ids"]) == 8 for cause in causes)
    for tank in (3, 7):
        assert get(f"/tanks/{tank}/status")["blocked"] is False
    assert get("/cows/1")["withheld"] is False
    assert get("/cows/2")["withheld_until"] == "2109-01-01T00:00:00.000Z"
    [cow] = get("/withheld")["items"]
    assert (cow["cow_id"], cow["medicine"]) == (2, "Vitamins")
    assert cow["withheld_until"] == "2109-01-01T00:00:00.000Z"
    for path in ("/treatments", "/milkings", "/milkings?cow_id=1", "/transfers", "/cleanouts"):
        assert len(get(path)["items"]) == 100
    recalls = get("/recalls")["items"]
    assert [load["tank_id"] for load in recalls] == [2] * 100 and recalls[0]["causes"] == causes


with serving():
    run_sql(HISTORY)
    milker = hire("milker", name="\U0001F404" * 200)
    call("/transfers", {"from_tank_id": 1, "to_tank_id": 4, "at": "2025-01-01T00:00:00Z"}, milker)

    check_answers()
    analyze()
    check_answers()
