#!/usr/bin/env python3
"""Previews mergers in the built program, into maps whose few tiny bases break up the free ground."""
import random

from helpers.plots import diagonals, draw_wall, scatter
from helpers.server import call, make_merger_quickly, running_server
from helpers.worlds import World, world_with


def moves_among_diagonals(side):
    quiet, busy = World(side), world_with(side, diagonals(side, 256))
    [clan] = quiet.add_bases([(60 * i, 60 * j, 8, 8) for i in range(50) for j in range(50)])
    merger = make_merger_quickly(quiet.id, busy.id)
    changes = call("GET", f"/mergers/{merger['id']}/changes")["items"]
    assert [(each["type"], each["clan_id"]) for each in changes] == [("base_moved", clan)] * 156
    return {(each["from"]["x"], each["from"]["y"]): (each["to"]["x"], each["to"]["y"])
            for each in changes}


def walls_among_huts():
    draw = random.Random(1)
    quiet = world_with(8_192, scatter(draw, 8_192, 4_000, lambda: draw_wall(draw)))
    busy = world_with(700, scatter(draw, 700, 36_000, lambda: (1, 1)))
    quiet.share_among_clans(days_ago=0)
    busy.share_among_clans(days_ago=1)
    make_merger_quickly(quiet.id, busy.id)


with running_server():
    moves = moves_among_diagonals(3_072)
    assert moves[0, 0] == (1, 0) and moves[0, 1020] == (3, 1022)
    assert moves_among_diagonals(4_096) == moves
    walls_among_huts()
