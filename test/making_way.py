#!/usr/bin/env python3
"""Previews mergers into full maps in the built program, where most residents have to make way. A
preview fails if that takes more CPU time than the server allows."""
from helpers.server import make_merger, running_server, sql
from helpers.worlds import LARGEST_MAP, World, crowded_worlds


def preview(quiet, busy):
    """The newcomers are all more recently active than the residents, so none is dismantled."""
    quiet.share_among_clans(days_ago=0)
    busy.share_among_clans(days_ago=1)
    merger = make_merger(quiet.id, busy.id)
    moved = sql(f"""
      select count(*) from merger_change join base on base.id = (change ->> 'base_id')::bigint
      where merger_id = {merger["id"]} and change ->> 'type' = 'base_moved'
        and world_id = {quiet.id}
    """)
    assert moved == sql(f"select count(*) from base where world_id = {quiet.id}")


with running_server():
    for lot_side in [256, 64, 8, 1]:
        preview(*crowded_worlds(12_000, lot_side, "off a full map"))
    preview(*crowded_worlds(40_000, 64, "off a full map"))

    print("9 of the largest bases, each of which displaces thousands of huts", flush=True)
    halls, huts = World(LARGEST_MAP), World(1_000)
    halls.add_block(9, lot_side=256, corner=30_000)
    huts.add_block(39_000, lot_side=5, corner=0)
    preview(halls, huts)
