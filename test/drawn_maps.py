#!/usr/bin/env python3
"""Previews mergers of maps that are drawn at random in the built program. With about as many bases
in each, no pattern of residents and no shape of newcomer may take more than a few seconds."""
import itertools
import random

from helpers.plots import draw_wall, scatter
from helpers.server import make_merger_quickly, running_server
from helpers.worlds import world_with

RESIDENTS, NEWCOMERS = 20_000, 1_000


def on_cells(gap, is_built):
    """About one cell in every `gap` is built on, so this picks the map that has enough of those."""
    side = int((RESIDENTS * gap) ** 0.5)
    return side, [(x, y, 1, 1) for y in range(side) for x in range(side) if is_built(x, y, side)]


def slopes(draw):
    gap, slope = draw.randint(16, 256), draw.choice([-2, -1, 1, 2])
    return on_cells(gap, lambda x, y, _: (x + slope * y) % gap == 0)


def rings(draw):
    gap = draw.randint(16, 256)
    return on_cells(gap, lambda x, y, side: int(abs(complex(x - side / 2, y - side / 2))) % gap == 0)


def huts(draw):
    side = draw.randint(300, 2_000)
    return side, scatter(draw, side, RESIDENTS, lambda: (1, 1))


def house(draw):
    return draw.randint(1, 16), draw.randint(1, 16)


def any_size(draw):
    return draw.randint(1, 256), draw.randint(1, 256)


with running_server():
    for seed, (pattern, shape) in enumerate(
            itertools.product([slopes, rings, huts], [house, draw_wall, any_size])):
        print(f"{shape.__name__} among {pattern.__name__}", flush=True)
        draw = random.Random(seed)
        quiet = world_with(16_384, scatter(draw, 16_384, NEWCOMERS, lambda: shape(draw)))
        busy = world_with(*pattern(draw))
        quiet.share_among_clans(days_ago=draw.choice([0, 1, 2]))
        busy.share_among_clans(days_ago=1)
        make_merger_quickly(quiet.id, busy.id)
