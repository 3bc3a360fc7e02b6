#!/usr/bin/env python3
"""Asks the built server for the recalls in three years of a 300-cow dairy."""
from register import (
    CLEAN, COLLECT, MILK, NOTIFY, PUMP, TREAT, analyze, calendar, call, causes_of, dairy, hire,
    recalls, run_sql, serving, treat_on_first_day, void,
)

# The herd is milked twice a day into tank 1, which is pumped into tank 2 and cleaned. Tank 2 is
# collected and cleaned each night. A cow is treated each day, and is milked into tank 3 while she's
# withheld.
HISTORY = f"""
{calendar(1000, milking_hours=[5, 17])}
{dairy(cows=300, tanks=3)}
{TREAT} select 1 + n % 300, 'Penicillin', at, at + interval '96h', 1, now() from day order by n;
{MILK}
  select cow.id, case when (n + 1 - cow.id) % 300 between 0 and 3 then 3 else 1 end, at, 1, now()
  from shift, cow order by at, cow.id;
{PUMP} select 1, 2, at + interval '1h', 1, now() from shift;
{CLEAN} select 1, at + interval '2h', 1, now() from shift
  union all select 2, at + interval '21h', 1, now() from day;
{COLLECT} select 2, at + interval '20h', 'D' || n, 1, now() from day order by n;
"""


def expect_only_the_oldest(causes):
    [load] = recalls(2)
    assert load == call("/collections/1")
    assert causes_of(load) == causes


with serving():
    run_sql(HISTORY)
    assert recalls(2) == []

    short = treat_on_first_day(cow=200, hours=12)
    expect_only_the_oldest([(short, [200])])
    analyze()
    expect_only_the_oldest([(short, [200])])

    # Every load took this cow's milk, and then all their buyers but the first have been told.
    lifelong = treat_on_first_day(cow=250, hours=876_600)
    assert len(recalls(2)) == 100
    run_sql(f"""
        {NOTIFY}
        select id, array(select id from treatment where cow_id in (200, 250)), 'Creamery', 1, now()
        from collection where id > 1
        """)
    expect_only_the_oldest([(short, [200]), (lifelong, [250, 550])])

    # Without cleanouts, each load has to be traced back to the first day.
    for tank in (2, 1):
        void("cleanout", f"tank_id = {tank}")
        expect_only_the_oldest([(short, [200]), (lifelong, [250, 550])])

    # Each load of a whole page has about a thousand causes.
    run_sql(f"{PUMP} select 3, 2, at, 1, now() from collection")
    latest = recalls(2)[0]
    assert latest == call("/collections/1000") and len(latest["causes"]) == 1002
    named = [cause["treatment_id"] for cause in latest["causes"]]
    call("/notices", {"collection_id": 1000, "treatment_ids": named, "told": "\U0001F404" * 200})
    assert [load["id"] for load in recalls(2)] == list(range(999, 899, -1))

    # A new docket keeps all of those causes, and so does a transfer that's entered again.
    milker, collector = hire("milker"), hire("collector")
    [transfer] = call("/transfers?limit=1")["items"]
    again = {field: transfer[field] for field in ("from_tank_id", "to_tank_id", "at")}
    call("/transfers", {**again, "corrects": {"id": transfer["id"], "reason": "a slip"}}, milker)
    docket = {"tank_id": 2, "at": latest["at"], "load": "E999"}
    load = call("/collections", {**docket, "corrects": {"id": 1000, "reason": "a slip"}}, collector)
    assert load["causes"] == latest["causes"] and recalls(2)[0] == load
