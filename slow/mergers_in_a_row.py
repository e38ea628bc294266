#!/usr/bin/env python3
"""Applies a small binding merger, a large one and another small one in the built program, while
people play in each pair of worlds."""
import os
import random
import sys
import time

sys.path.insert(0, os.path.join(os.path.dirname(__file__), "..", "test"))
from helpers.playing import activity, found_item, people_playing
from helpers.plots import in_rows
from helpers.server import apply, make_merger, running_server
from helpers.worlds import LARGEST_MAP, World

CALLERS = 8


def add_pair(characters):
    quiet, busy, everyone = World(LARGEST_MAP), World(LARGEST_MAP), []
    for world, day in [(quiet, 1), (busy, 2)]:
        clans = world.add_bases(in_rows(characters // 5), clans=characters // 5)
        players = world.add_players(characters // 2, clans, day=day)
        world.add_items(players, 10, "ore")
        everyone += players
    return quiet, busy, everyone


def time_apply(quiet, busy, characters):
    def draw_request():
        return random.choice([activity, found_item])(random.choice(characters))

    with people_playing(CALLERS, draw_request, pause=0.01):
        merger = make_merger(quiet.id, busy.id, is_binding=True)
        began = time.monotonic()
        apply(merger)
        return time.monotonic() - began


with running_server():
    pairs = [add_pair(characters) for characters in [10_000, 100_000, 10_000]]
    first, _, third = (time_apply(*pair) for pair in pairs)
    assert third < 2 * first
