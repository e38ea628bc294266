#!/usr/bin/env python3
"""Has twelve callers ask the built program for the same ground at once, over and over. Only real
time shows a stall, since the simulated clock stands still while the database breaks a deadlock."""
import json
import threading
import time
import urllib.error
from concurrent.futures import ThreadPoolExecutor

from harness import call, running_server

CALLERS, ROUNDS = 12, 200
LONGEST_WAIT = 2


def add(path, **body):
    return call("POST", path, body)["id"]


def race(requests):
    """Sends the requests together, and returns each one's outcome: "ok", or its conflict's code."""
    start = threading.Barrier(len(requests))

    def send(request):
        start.wait()
        try:
            call(*request)
            return "ok"
        except urllib.error.HTTPError as reply:
            assert reply.code == 409, f"{request} got {reply.code}"
            return json.load(reply).get("code")

    began = time.monotonic()
    with ThreadPoolExecutor(len(requests)) as pool:
        outcomes = list(pool.map(send, requests))
    took = time.monotonic() - began
    assert took < LONGEST_WAIT, f"{requests[0]} and its rivals took {took:.1f} s"
    return outcomes


def build(clan, x, y, width, height):
    plot = {"x": x, "y": y, "width": width, "height": height}
    return "POST", "/bases", {"clan_id": clan, "plot": plot}


def race_for_one_plot(clans):
    for turn in range(ROUNDS):
        outcomes = race([build(clan, 10 * turn, 0, 8, 8) for clan in clans])
        assert sorted(outcomes) == ["ground_taken"] * (CALLERS - 1) + ["ok"], outcomes


with running_server():
    world = add("/worlds", name="Tundra", width=65_536, height=65_536, character_limit=1)
    clans = [add("/clans", world_id=world, name=f"clan {i}") for i in range(CALLERS)]
    race_for_one_plot(clans)
