#!/usr/bin/env python3
"""Merges two large, crowded worlds in the built program, while people play in both, and then
checks the rules in SQL. SCALE multiplies the population."""
import random
import threading
import time
import urllib.error
from concurrent.futures import ThreadPoolExecutor

from helpers.sample_worlds import ALL_ITEMS, BUSY, CHARACTERS, QUIET, SEED, check_merged
from helpers.server import apply, call, make_merger, running_server, sql


def play(done):
    while not done.wait(0.02):
        now = time.strftime("%Y-%m-%dT%H:%M:%SZ", time.gmtime())
        character = CHARACTERS + random.randrange(100)
        try:
            call("PUT", f"/characters/{character}/activity", {"last_active_at": now})
        except urllib.error.HTTPError as reply:
            # Beside a long transaction, a write can conflict on every try. It's told to come back.
            if reply.code != 503 or "retry-after" not in reply.headers:
                raise


def merge_during_play():
    done = threading.Event()
    with ThreadPoolExecutor() as pool:
        players = [pool.submit(play, done) for _ in range(2)]
        try:
            merger = make_merger(QUIET, BUSY)
            apply(merger)
        finally:
            done.set()
    for player in players:
        player.result()


def main():
    with running_server():
        sql(SEED)
        items = sql(ALL_ITEMS)
        merge_during_play()

        assert sql(ALL_ITEMS) == items, "an item was lost, added or altered"
        check_merged()


main()
