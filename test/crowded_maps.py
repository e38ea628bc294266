#!/usr/bin/env python3
"""Previews mergers of crowded maps in the built program, with bases of every size. A preview fails
if placing them takes more CPU time than the server allows."""
from helpers.server import make_merger, running_server
from helpers.worlds import crowded_worlds


def preview(bases, lot_side, layout):
    quiet, busy = crowded_worlds(bases, lot_side, layout)
    merger = make_merger(quiet.id, busy.id)
    assert merger["change_count"] == bases // 4


with running_server():
    for layout in ["on a full map", "off a full map", "in the middle of an empty map"]:
        for lot_side in [256, 64, 8, 1]:
            preview(12_000, lot_side, layout)
    preview(40_000, 64, "on a full map")
