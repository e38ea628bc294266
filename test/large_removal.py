#!/usr/bin/env python3
"""Removes bases from two large worlds in the built program, while a binding merger of them is
pending, and then applies that. One has a chest or a bed on every cell of the largest plot. SCALE
multiplies the population."""
import json
import statistics
import time
import urllib.error

from helpers.sample_worlds import ALL_ITEMS, BASES, BUSY, CLANS, QUIET, SEED, check_merged
from helpers.server import apply, call, make_merger, running_server, sql

SLOWEST_MEDIAN = 0.25

# Each of its chests holds one item.
FORTRESS = f"""
  insert into world values (3, 'Far', 256, 256, 1);
  insert into clan values ({CLANS}, 3, 'Hoarders', 'hoarders');
  insert into base values ({BASES}, 3, {CLANS}, 0, 0, 256, 256);
  insert into chest select {BASES} + i, {BASES}, i % 256, i / 256
    from generate_series(0, 65535, 2) i;
  insert into bed select {BASES} + i, {BASES}, i % 256, i / 256
    from generate_series(1, 65535, 2) i;
  insert into item (account_id, kind, quantity, chest_id)
    select 2, 'ore', 1, id from chest where base_id = {BASES};
"""


def timed_removal(base):
    """Returns how long it took, or None if the merger needs that base."""
    began = time.monotonic()
    try:
        call("DELETE", f"/bases/{base}")
    except urllib.error.HTTPError as reply:
        assert reply.code == 409 and json.load(reply)["code"] == "merger_pending"
        return None
    return time.monotonic() - began


def main():
    sql(SEED + FORTRESS)
    items = sql(ALL_ITEMS)
    print(f"the fortress: {timed_removal(BASES):.1f} s")
    assert sql("select count(*) from item where storage_world_id = 3") == "32768"

    merger = make_merger(QUIET, BUSY, is_binding=True)
    needed = sql("select subject_id from decision where kind in ('base_moved', 'base_dismantled')")
    needed = set(map(int, needed.split()))
    times = {base: timed_removal(base) for base in range(400)}
    assert all((took is None) == (base in needed) for base, took in times.items())
    taken = [took for took in times.values() if took is not None]
    median = statistics.median(taken)
    print(f"{len(taken)} removals: {1000 * median:.0f} ms, and {1000 * max(taken):.0f} ms at worst")
    assert median < SLOWEST_MEDIAN
    for table in ["base", "chest", "bed"]:
        assert sql(f"select count(*) from {table}") == str(BASES - len(taken)), table

    apply(merger)
    assert sql(ALL_ITEMS) == items, "an item was lost or altered"
    check_merged()


with running_server():
    main()
