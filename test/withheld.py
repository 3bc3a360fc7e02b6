#!/usr/bin/env python3
"""Asks the built server for the withheld cows in three years of a 300-cow dairy."""
from register import MILK, TREAT, analyze, calendar, dairy, run_sql, serving, timed

# The herd is milked twice a day. One cow is treated each day, in turn, and the last 12 hours ago.
FIRST_DAY = "now() - interval '12h' - 999 * interval '24h'"
HISTORY = f"""
{calendar(1000, milking_hours=[-1, 11], first_day=FIRST_DAY)}
{dairy(cows=300, tanks=1)}
{TREAT} select 1 + n % 300, 'Penicillin', at, at + interval '96h', 1, now() from day order by n;
{MILK} select cow.id, 1, at, 1, now() from shift, cow;
"""

# Every cow is withheld for life, and each even one has also had vitamins every day.
WHOLE_HERD = f"""
{TREAT} select cow.id, 'Vitamins', given_at, given_at, 1, now() from treatment, cow
  where cow.id % 2 = 0;
{TREAT} select id, 'Lead', '2009-01-01Z', '2109-01-01Z', 1, now() from cow;
"""


def listed(query=""):
    page = timed(f"/withheld{query}", seconds=1)
    cows = [(item["cow_id"], item["medicine"]) for item in page["items"]]
    if not page.get("next"):
        return cows
    assert len(cows) == 100
    return cows + listed(f"?after={page['next']}")


with serving():
    for entries, expected in [
        (HISTORY, [(cow, "Penicillin") for cow in range(97, 101)]),
        (WHOLE_HERD, [(cow, "Penicillin" if cow % 2 else "Vitamins") for cow in range(1, 301)]),
    ]:
        run_sql(entries)
        assert listed() == expected
        analyze()
        assert listed() == expected
