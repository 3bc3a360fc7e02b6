#!/usr/bin/env python3
"""Asks the built server for the recalls in ten years of a 3,000-cow dairy."""
from register import (
    CLEAN, COLLECT, MILK, PUMP, TEN_YEARS, TREAT, analyze, call, causes_of, dairy, hire, recalls,
    run_sql, serving, treat_on_first_day,
)

# Ten cows start a course each day, of four daily doses at 96 hours, so each is withheld for a week
# and is milked into tank 3. Of the other milkings, into tank 1, only those of cows 1 to 30 are
# entered. Tank 1 is pumped into tank 2 and cleaned. Tank 2 is collected each night, and then tanks
# 2 and 3 are cleaned.
HISTORY = f"""
{TEN_YEARS}
{dairy(cows=3000, tanks=3)}
{TREAT} select 1 + i % 3000, 'Penicillin', at, at + interval '96h', 1, now()
  from day, generate_series(greatest(n - 3, 0) * 10, n * 10 + 9) i order by n, i;
{MILK} select 1 + i % 3000, 3, at, 1, now()
  from shift, generate_series(greatest(n - 6, 0) * 10, n * 10 + 9) i
  union all
  select 1 + i, 1, at, 1, now() from shift, generate_series(0, 29) i
  where (n - i / 10) % 300 not between 0 and 6
  order by 3, 1;
{PUMP} select 1, 2, at + interval '1h', 1, now() from shift;
{CLEAN} select 1, at + interval '2h', 1, now() from shift
  union all select tank, at + interval '23h', 1, now() from day, unnest(array[2, 3]) tank;
{COLLECT} select 2, at + interval '22h', 'D' || n, 1, now() from day order by n;
"""

with serving():
    run_sql(HISTORY)
    assert recalls(5) == []

    late = treat_on_first_day(cow=25, hours=6)
    [first] = recalls(5)
    assert first == call("/collections/1") and causes_of(first) == [(late, [25])]
    analyze()
    assert recalls(5, "?limit=1") == [first]

    pickup = {"tank_id": 3, "at": "2019-12-29T22:00:00Z", "load": "Waste"}
    waste = call("/collections", pickup, hire("collector"))
    assert recalls(5) == [waste, first]
    assert len({cause["cow_id"] for cause in waste["causes"]}) == 70
    assert [len(milkings) for _, milkings in causes_of(waste)] == [3] * 160
