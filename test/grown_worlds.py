"""Fills the database with pairs of worlds whose merger has a great deal to tell and to store."""
import itertools

from helpers.server import call, sql

firsts = itertools.count(1_000_000, 1_000_000)


class Pair:
    """Its clans, accounts and characters are numbered from `first`. Each side has a limit of 1."""

    def __init__(self, side):
        self.first = next(firsts)
        self.next_id = self.first
        world = {"width": side, "height": side, "character_limit": 1}
        self.quiet, self.busy = (
            call("POST", "/worlds", {"name": name, **world})["id"] for name in ["Quiet", "Busy"])

    def take_ids(self, count):
        self.next_id += count
        return range(self.next_id - count, self.next_id)

    def add_clans(self, world, count, bases):
        """Shares that many bases among them. The two worlds' bases are on the same ground."""
        ids = self.take_ids(count)
        sql(f"""
          insert into clan select i, {world}, i, i from generate_series({ids[0]}, {ids[-1]}) i;
          insert into base (world_id, clan_id, x, y, width, height)
            select {world}, {ids[0]} + i % {count}, i % 100 * 32, i / 100 * 32, 8, 8
            from generate_series(0, {bases - 1}) i;
        """)
        return ids

    def add_players(self, world, count, clans=None, accounts=None):
        """Returns the characters' ids, which are their accounts' too unless those are given. The
        busy world's are the more recently active."""
        ids = self.take_ids(count)
        numbers = f"generate_series(0, {count - 1}) i"
        if not accounts:
            sql(f"insert into account select {ids[0]} + i, 'player', 'player' from {numbers}")
        sql(f"""
          analyze account, clan, game_character;
          insert into game_character
            select {ids[0]} + i, {(accounts or ids)[0]} + i, {world},
              {f"{clans[0]} + i % {len(clans)}" if clans else "null"}, {ids[0]} + i, {ids[0]} + i,
              '2027-01-0{1 if world == self.quiet else 2}'
            from {numbers};
          analyze game_character;
        """)
        return ids

    def add_items(self, characters, each, kind):
        sql(f"""
          insert into item (account_id, kind, quantity, character_id)
            select account_id, '{kind}', 1, id from game_character, generate_series(1, {each})
            where id between {characters[0]} and {characters[-1]}
        """)
