"""Adds worlds of any size. They're filled by SQL, since the routes would take too long."""
import math

from helpers.server import call, sql

LARGEST_MAP = 65_536

next_id = 1_000_000


def take_ids(count):
    """Clans, accounts and characters are all numbered from here, so no two share a name."""
    global next_id
    next_id += count
    return range(next_id - count, next_id)


class World:
    """A square world whose limit on characters is 1."""

    def __init__(self, side):
        body = {"name": "Tundra", "width": side, "height": side, "character_limit": 1}
        self.id = call("POST", "/worlds", body)["id"]

    def add_clans(self, count):
        ids = take_ids(count)
        sql(f"""
          insert into clan select i, {self.id}, i, i from generate_series({ids[0]}, {ids[-1]}) i
        """)
        return ids

    def add_bases(self, plots, clans=1):
        """Builds on each plot in turn, for that many new clans. Returns their ids."""
        ids = self.add_clans(clans)
        rows = ", ".join(str((ids[i % clans], *plot)) for i, plot in enumerate(plots))
        sql(f"""
          insert into base (world_id, clan_id, x, y, width, height)
            select {self.id}, * from (values {rows}) plots
        """)
        return ids

    def add_block(self, lots, lot_side, corner, every=1):
        """Builds on every nth of a square block of lots, whose north-west cell is (corner, corner).
        Each base's size is drawn at random, and they're all one new clan's."""
        [clan], columns = self.add_clans(1), math.isqrt(lots) + 1
        base_side = f"{lot_side} - floor(random() * {lot_side * 0.55})"
        sql(f"""
          select setseed({self.id / 100});
          insert into base (world_id, clan_id, x, y, width, height)
            select {self.id}, {clan}, {corner} + lot % {columns} * {lot_side},
              {corner} + lot / {columns} * {lot_side}, {base_side}, {base_side}
            from generate_series(0, {lots - 1}, {every}) lot;
        """)

    def add_players(self, count, clans=None, accounts=None, day=1):
        """Adds characters who were last active on that day of January 2027. Returns their ids,
        which are their accounts' too unless those are given."""
        ids = take_ids(count)
        numbers = f"generate_series(0, {count - 1}) i"
        if not accounts:
            sql(f"insert into account select {ids[0]} + i, 'player', 'player' from {numbers}")
        sql(f"""
          analyze account, clan, game_character;
          insert into game_character
            select {ids[0]} + i, {(accounts or ids)[0]} + i, {self.id},
              {f"{clans[0]} + i % {len(clans)}" if clans else "null"}, {ids[0]} + i, {ids[0]} + i,
              '2027-01-{day:02}'
            from {numbers};
          analyze game_character;
        """)
        return ids

    def add_items(self, characters, each, kind):
        sql(f"""
          insert into item (account_id, kind, quantity, character_id)
            select account_id, '{kind}', 1, id from game_character, generate_series(1, {each})
            where id between {characters[0]} and {characters[-1]}
        """)

    def share_among_clans(self, days_ago):
        """Gives its bases to 500 new clans, each of which was last active at a different time."""
        clans = self.add_clans(500)
        members = self.add_players(500, clans)
        sql(f"""
          select setseed({self.id / 100});
          update game_character
            set last_active_at = now() - ({days_ago} + random()) * interval '1 day'
            where id between {members[0]} and {members[-1]};
          update base set clan_id = {clans[0]} + floor(random() * 500) where world_id = {self.id};
        """)


def world_with(side, plots):
    """Its bases belong to one clan, which has no members."""
    world = World(side)
    world.add_bases(plots)
    return world


def crowded_worlds(bases, lot_side, layout):
    """A quarter of the bases are the quiet world's, and none of those can stay where it is."""
    print(f"{bases} bases of up to {lot_side} cells a side, {layout}", flush=True)
    lots = bases * 3 // 4
    block = (math.isqrt(lots) + 1) * lot_side
    middle = (LARGEST_MAP - block) // 2
    busy_side, busy_corner, quiet_corner = {
        "on a full map": (block, 0, 0),
        "off a full map": (block, 0, LARGEST_MAP - block),
        "in the middle of an empty map": (LARGEST_MAP, middle, middle),
    }[layout]
    quiet, busy = World(LARGEST_MAP), World(busy_side)
    quiet.add_block(lots, lot_side, quiet_corner, every=3)
    busy.add_block(lots, lot_side, busy_corner)
    return quiet, busy
