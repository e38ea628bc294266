#!/usr/bin/env python3
"""Applies ordinary mergers in the built program that store millions of items."""
import os
import sys

sys.path.insert(0, os.path.join(os.path.dirname(__file__), "..", "test"))
from helpers.server import apply, listed_for, make_merger, running_server
from helpers.worlds import World


def store(each, kind):
    quiet, busy = World(100), World(100)
    shelved = quiet.add_players(50_000)
    busy.add_players(50_000, accounts=shelved, day=2)
    quiet.add_items(shelved, each, kind)
    merger = make_merger(quiet.id, busy.id)
    assert merger["change_count"] == 50_000 * (each + 2)
    apply(merger)
    for account in [shelved[0], shelved[-1]]:
        assert [item["kind"] for item in listed_for(account, "/storage")] == [kind] * each
        assert len(listed_for(account, "/notices")) == each + 2


with running_server():
    store(20, "鉄" * 100)
    store(60, "iron ore")
