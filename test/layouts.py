"""Fills the database with pairs of crowded worlds."""
import itertools
import math

from harness import sql

LARGEST_MAP = 65_536
world_ids = itertools.count(1)


def add_world(side, lots, every, corner, lot_side):
    """Builds on every nth of a square block of lots, whose north-west cell is (corner, corner)."""
    world, columns = next(world_ids), math.isqrt(lots) + 1
    base_side = f"{lot_side} - floor(random() * {lot_side * 0.55})"
    sql(f"""
      select setseed({world / 100});
      insert into world values ({world}, 'Tundra', {side}, {side}, 1);
      insert into clan values ({world}, {world}, 'clan {world}', 'clan {world}');
      insert into base (world_id, clan_id, x, y, width, height)
        select {world}, {world}, {corner} + lot % {columns} * {lot_side},
          {corner} + lot / {columns} * {lot_side}, {base_side}, {base_side}
        from generate_series(0, {lots - 1}, {every}) lot;
    """)
    return world


def add_worlds(bases, lot_side, layout):
    """A quarter of the bases are the quiet world's, and none of those can stay where it is."""
    print(f"{bases} bases of up to {lot_side} cells a side, {layout}", flush=True)
    lots = bases * 3 // 4
    block = (math.isqrt(lots) + 1) * lot_side
    middle = (LARGEST_MAP - block) // 2
    busy_side, busy_corner, quiet_corner = {
        "on a full map": (block, 0, 0),
        "off a full map": (block, 0, LARGEST_MAP - block),
        "in the middle of an empty map": (LARGEST_MAP, middle, middle),
    }[layout]
    quiet = add_world(LARGEST_MAP, lots, 3, quiet_corner, lot_side)
    busy = add_world(busy_side, lots, 1, busy_corner, lot_side)
    return quiet, busy
