#!/usr/bin/env python3
"""Asks the built server for the recalls in ten years of a dairy that carries leftover milk over."""
import os

from register import (
    CLEAN, COLLECT, MILK, NOTIFY, PUMP, TEN_YEARS, TREAT, analyze, call, causes_of, dairy, recalls,
    recalls_at_once, run_sql, serving, treat_on_first_day,
)

# The whole herd's milkings take minutes to enter. MILKED=300 enters them all.
MILKED = int(os.environ.get("MILKED", 30))

# One of 300 cows is treated each day, and is milked into tank 3 while she's withheld. Tank 1 is
# pumped into the day's silo, which is tank 2 or 4 by turns. That's collected twice, pumped into
# the other, and cleaned.
HISTORY = f"""
{TEN_YEARS}
{dairy(cows=300, tanks=4)}
{TREAT} select 1 + n % 300, 'Penicillin', at, at + interval '96h', 1, now() from day order by n;
{MILK} select cow.id, case when is_withheld then 3 else 1 end, at, 1, now()
  from shift, cow, lateral (select (n + 1 - cow.id) % 300 between 0 and 3) her (is_withheld)
  where is_withheld or cow.id <= {MILKED} order by at, cow.id;
{PUMP} select 1, 2 + n % 2 * 2, at + interval '1h', 1, now() from shift
  union all select 2 + n % 2 * 2, 4 - n % 2 * 2, at + interval '23h', 1, now() from day;
{CLEAN} select 1, at + interval '2h', 1, now() from shift
  union all
  select tank, at + interval '23.5h', 1, now() from day, unnest(array[2 + n % 2 * 2, 3]) tank;
{COLLECT} select 2 + n % 2 * 2, at + hour * interval '1h', 'D' || n, 1, now()
  from day, unnest(array[14, 22]) hour order by 2;
"""

with serving():
    run_sql(HISTORY)
    assert recalls(2) == []
    assert recalls_at_once(callers=8, calls=40) == [[]] * 40

    # One withheld milking on the first day is in every load since.
    late = treat_on_first_day(cow=25, hours=6)
    page = recalls(2)
    assert [load["id"] for load in page] == list(range(7300, 7200, -1))
    assert all(causes_of(load) == [(late, [25])] for load in page)
    assert page[0] == call("/collections/7300")

    run_sql(f"{NOTIFY} select id, array[{late}], 'Creamery', 1, now() from collection where id > 1")
    oldest = call("/collections/1")
    assert recalls(2) == [oldest] and causes_of(oldest) == [(late, [25])]
    analyze()
    assert recalls(2) == [oldest]
    assert recalls_at_once(callers=8, calls=40) == [[oldest]] * 40
