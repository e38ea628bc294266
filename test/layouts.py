"""Fills the database with pairs of crowded worlds."""
import itertools
import math

from helpers.server import sql

LARGEST_MAP = 65_536
world_ids = itertools.count(1)


def add_world(side, lots, every, corner, lot_side):
    """Builds on every nth of a square block of lots, whose north-west cell is (corner, corner)."""
    world, columns = next(world_ids), math.isqrt(lots) + 1
    base_side = f"{lot_side} - floor(random() * {lot_side * 0.55})"
    sql(f"""
      select setseed({world / 100});
      insert into world values ({world}, 'Tundra', {side}, {side}, 1);
      insert into clan values ({world}, {world}, 'clan {world}', 'clan {world}');
      insert into base (world_id, clan_id, x, y, width, height)
        select {world}, {world}, {corner} + lot % {columns} * {lot_side},
          {corner} + lot / {columns} * {lot_side}, {base_side}, {base_side}
        from generate_series(0, {lots - 1}, {every}) lot;
    """)
    return world


def add_worlds(bases, lot_side, layout):
    """A quarter of the bases are the quiet world's, and none of those can stay where it is."""
    print(f"{bases} bases of up to {lot_side} cells a side, {layout}", flush=True)
    lots = bases * 3 // 4
    block = (math.isqrt(lots) + 1) * lot_side
    middle = (LARGEST_MAP - block) // 2
    busy_side, busy_corner, quiet_corner = {
        "on a full map": (block, 0, 0),
        "off a full map": (block, 0, LARGEST_MAP - block),
        "in the middle of an empty map": (LARGEST_MAP, middle, middle),
    }[layout]
    quiet = add_world(LARGEST_MAP, lots, 3, quiet_corner, lot_side)
    busy = add_world(busy_side, lots, 1, busy_corner, lot_side)
    return quiet, busy


def share_among_clans(world, days_ago):
    """Gives the world's bases to 500 clans, each of which was last active at a different time."""
    first = 1000 * world
    sql(f"""
      select setseed({world / 100});
      insert into clan select i, {world}, i, i from generate_series({first}, {first + 499}) i;
      insert into account select id, name, 'player' from clan where id >= {first};
      insert into game_character (account_id, world_id, clan_id, name, name_key, last_active_at)
        select id, {world}, id, name, name, now() - ({days_ago} + random()) * interval '1 day'
        from clan where id >= {first};
      update base set clan_id = {first} + floor(random() * 500) where world_id = {world};
    """)


def add_plots(side, plots):
    """Builds on each (x, y, width, height) in turn, for a clan with no members."""
    world = next(world_ids)
    sql(f"""
      insert into world values ({world}, 'Tundra', {side}, {side}, 1);
      insert into clan values ({world}, {world}, 'clan {world}', 'clan {world}');
      insert into base (world_id, clan_id, x, y, width, height)
        select {world}, {world}, * from (values {", ".join(map(str, plots))}) plots;
    """)
    return world


def diagonals(side, gap):
    return [(x, y, 1, 1) for y in range(side) for x in range(-y % gap, side, gap)]


def scatter(draw, side, count, draw_size):
    """Returns that many plots at random, none of which overlap."""
    rows, plots = [0] * side, []
    while len(plots) < count:
        width, height = draw_size()
        x, y = draw.randint(0, side - width), draw.randint(0, side - height)
        columns = ((1 << width) - 1) << x
        if not any(row & columns for row in rows[y:y + height]):
            rows[y:y + height] = [row | columns for row in rows[y:y + height]]
            plots.append((x, y, width, height))
    return plots


def draw_wall(draw):
    length = draw.randint(100, 256)
    return draw.choice([(1, length), (length, 1)])
