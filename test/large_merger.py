#!/usr/bin/env python3
"""Merges two large, crowded worlds in the built program, while people play in both, and then
checks the rules in SQL. SCALE multiplies the population."""
import random

from helpers.playing import activity, is_told_to_retry, people_playing
from helpers.sample_worlds import ALL_ITEMS, BUSY, CHARACTERS, QUIET, SEED, check_merged
from helpers.server import apply, make_merger, running_server, sql


def draw_request():
    return activity(CHARACTERS + random.randrange(100))


with running_server():
    sql(SEED)
    items = sql(ALL_ITEMS)
    with people_playing(2, draw_request, may_refuse=is_told_to_retry):
        apply(make_merger(QUIET, BUSY))

    assert sql(ALL_ITEMS) == items, "an item was lost, added or altered"
    check_merged()
