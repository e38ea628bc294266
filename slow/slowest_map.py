#!/usr/bin/env python3
"""Previews the slowest mergers of about 40,000 bases that are known, in the built program. No
newcomer quite fits between the diagonals, and no search rules out the shape of the next."""
import os
import sys

sys.path.insert(0, os.path.join(os.path.dirname(__file__), "..", "test"))
from helpers.plots import diagonals
from helpers.server import make_merger, running_server
from helpers.worlds import LARGEST_MAP, world_with


def preview(sizes):
    plots = [(8_192 + i % 200 * 256, i // 200 * 256, *size) for i, size in enumerate(sizes)]
    quiet, busy = world_with(LARGEST_MAP, plots), world_with(3_072, diagonals(3_072, 256))
    merger = make_merger(quiet.id, busy.id)
    assert merger["change_count"] == len(sizes)


with running_server():
    preview([(2 + i, 256 - i) for i in range(255)])
    preview([(2 + i + spare, 256 - i) for spare in range(16, -1, -1) for i in range(235)])
