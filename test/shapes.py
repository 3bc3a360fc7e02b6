#!/usr/bin/env python3
"""Asks the built server for one small page of recalls, behind ten years of each shape of dairy.

However much withheld milk the rest of the record has, and wherever that went, the page has to come.
"""
import itertools
import urllib.error

from register import (
    CLEAN, COLLECT, MILK, NOTIFY, PUMP, TEN_YEARS, TREAT, call, causes_of, dairy, recalls,
    recalls_at_once, run_sql, serving, void,
)

# Cow 1's first milking is withheld, and goes to tank 1. Cow 2 is milked three times a day into tank
# 3, under 160 treatments for life. That's as many withheld milkings as a large dairy has, counting
# one for each treatment, and is much quicker to enter. Tanks 1 and 2 are collected by turns.
HISTORY = f"""
{dairy(cows=2, tanks=3)}
{TREAT} values (1, 'Penicillin', '2010-01-01Z', '2010-01-02Z', 1, now());
{TREAT} select 2, 'Lead', '2010-01-01Z', '2110-01-01Z', 1, now() from generate_series(1, 160);
{MILK} select 1, 1, '2010-01-01 04:00Z', 1, now() union all select 2, 3, at, 1, now() from shift;
{COLLECT} select 1 + n % 2, at + interval '22h', n, 1, now() from day order by n;
"""

CLEAN_SILO = f"{CLEAN} select 1 + n % 2, at + interval '23.5h', 1, now() from day;"
CARRY_OVER = f"{PUMP} select 1 + n % 2, 2 - n % 2, at + interval '23h', 1, now() from day;"
SILOS = {
    "cleaned": CLEAN_SILO,
    "carried over": CARRY_OVER + CLEAN_SILO,
    "never cleaned": CARRY_OVER,
}

CLEAN_WASTE = f"{CLEAN} select 3, at + interval '21.5h', 1, now() from day;"
WASTE = {
    "dumped": CLEAN_WASTE,
    "sold daily": f"""
        {PUMP} select 3, 1 + n % 2, at + interval '21h', 1, now() from day where n > 0;
        {CLEAN_WASTE}
        """,
    "all in the last load": f"{PUMP} values (3, 2, '2019-12-29 21:00Z', 1, now());",
}

# Every buyer but the first has been told of every treatment.
NOTICES = f"""
{NOTIFY}
  select id, array(select id from treatment), 'Creamery', 1, now() from collection where id > 1;
"""

# With these, each call computes for longer than a request is allowed by default.
BUSY = f"{PUMP} select 3, 1, at + i * interval '1s', 1, now() from day, generate_series(1, 50) i;"


def fault_in(ask, expected):
    try:
        return None if ask() == expected else "the wrong loads"
    except (urllib.error.HTTPError, AssertionError) as failure:
        return repr(failure)


with serving():
    run_sql(TEN_YEARS + HISTORY + NOTICES)
    oldest = call("/collections/1")
    assert causes_of(oldest) == [(1, [1])]

    faults = {}
    for silos, waste in itertools.product(SILOS, WASTE):
        void("transfer")
        void("cleanout")
        run_sql(TEN_YEARS + SILOS[silos] + WASTE[waste])
        faults[silos, waste] = fault_in(lambda: recalls(10), [oldest])

    # The load with all the waste is open too, and is too large to send. It only stops its own page.
    void("notice", "collection_id = 3650")
    run_sql(f"{COLLECT} values (1, '2019-12-29 22:30Z', 'Last', 1, now())")
    open_loads = [call("/collections/3651")]
    faults["a large load on the next page"] = fault_in(lambda: recalls(10, "?limit=1"), open_loads)

    void("treatment", "cow_id = 2")
    open_loads += [call("/collections/3650"), oldest]
    run_sql(TEN_YEARS + BUSY)
    faults["a crowd"] = fault_in(lambda: recalls_at_once(callers=12, calls=12), [open_loads] * 12)
    assert not any(faults.values()), "".join(f"\n{shape}: {faults[shape]}" for shape in faults)
