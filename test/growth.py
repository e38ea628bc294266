#!/usr/bin/env python3
"""Has play grow the worlds of a pending merger in each way that it can, by amounts that are drawn
at random, and applies it in the built program. What that adds to the database has to go with the
size of the worlds, and not with any product of sizes. SCALE multiplies the items."""
import os
import random

from helpers.plots import in_rows
from helpers.server import apply, listed_for, make_merger, running_server, sql
from helpers.worlds import LARGEST_MAP, World

SCALE = int(os.environ.get("SCALE", 1))
MAX_BYTES_PER_ROW = 2_000


def database_size():
    return int(sql("select pg_database_size(current_database())"))


def grow_and_apply(draw):
    clans, bases, members = draw.randint(1, 3), draw.randint(1, 8_000), draw.randint(1, 8_000)
    carriers, each = draw.randint(1, 1_000), SCALE * draw.randint(1, 50)
    print(f"{clans} clans, {bases} bases, {members} members, {carriers} with {each} items each")

    quiet, busy = World(LARGEST_MAP), World(LARGEST_MAP)
    movers = quiet.add_bases(in_rows(bases), clans)
    busy.add_players(1, busy.add_bases(in_rows(bases)), day=2)
    shelved = quiet.add_players(carriers)
    busy.add_players(carriers, accounts=shelved, day=2)
    merger = make_merger(quiet.id, busy.id, is_binding=True)

    recruits = quiet.add_players(members, movers)
    quiet.add_items(shelved, each, draw.choice(["ore", "鉄" * 100]))
    before = database_size()
    changes = apply(merger)["change_count"]
    assert changes == bases + members + carriers * (2 + each)
    assert database_size() - before < MAX_BYTES_PER_ROW * changes

    assert len(listed_for(recruits[0], "/notices")) == 1 + len(range(0, bases, clans))
    assert len(listed_for(shelved[-1], "/notices")) == 2 + each


with running_server():
    for seed in range(3):
        grow_and_apply(random.Random(seed))
