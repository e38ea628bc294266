#!/usr/bin/env python3
"""Previews mergers into full maps in the built program, where most residents have to make way. A
preview fails if that takes more CPU time than the server allows."""
from helpers.server import make_merger, running_server, sql
from layouts import LARGEST_MAP, add_world, add_worlds, share_among_clans


def preview(quiet, busy):
    """The newcomers are all more recently active than the residents, so none is dismantled."""
    share_among_clans(quiet, days_ago=0)
    share_among_clans(busy, days_ago=1)
    merger = make_merger(quiet, busy)
    moved = sql(f"""
      select count(*) from merger_change join base on base.id = (change ->> 'base_id')::bigint
      where merger_id = {merger["id"]} and change ->> 'type' = 'base_moved' and world_id = {quiet}
    """)
    assert moved == sql(f"select count(*) from base where world_id = {quiet}")


with running_server():
    for lot_side in [256, 64, 8, 1]:
        preview(*add_worlds(12_000, lot_side, "off a full map"))
    preview(*add_worlds(40_000, 64, "off a full map"))

    print("9 of the largest bases, each of which displaces thousands of huts", flush=True)
    preview(add_world(LARGEST_MAP, 9, 1, 30_000, 256), add_world(1_000, 39_000, 1, 0, 5))
