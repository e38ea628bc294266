#!/usr/bin/env python3
"""Makes, announces and applies a binding merger of two large worlds in the built program, while
people build, join and choose in both. It times their requests, and then checks the rules in SQL.
SCALE multiplies the population."""
import json
import random
import statistics
import time

from helpers.playing import activity, found_item, is_told_to_retry, now, people_playing
from helpers.sample_worlds import (
    ALL_ITEMS, BUSY, CHARACTERS, CLANS, ITEMS, QUIET, SEED, SIDE, check_merged)
from helpers.server import announce, apply, call, make_merger, running_server, sql

PLAYERS = 4
SLOWEST_MEDIAN = 0.25
REFUSALS = {"ground_taken", "ground_reserved", "name_taken", "merger_pending", "no_choice",
            "world_closed", "shelved"}

# Each of these accounts has its first character in the quiet world, and its second has that one's
# name. Its four characters are one too many.
CHOOSERS = range(2, 42)

# Every decision, apart from those that the choosers may alter up to the last moment.
PROMISES = f"""select md5(string_agg(change::text, '' order by change)) from {{}}
    where change ->> 'type' ~ 'renamed|shelved|base_'
      and coalesce((change ->> 'account_id')::int, 0) not in {tuple(CHOOSERS)}"""

UNKEPT = """select count(*) from merger_change
    left join game_character hero on hero.id = (change ->> 'character_id')::int
    left join clan on clan.id = (change ->> 'clan_id')::int
    left join base on base.id = (change ->> 'base_id')::int
    where not case change ->> 'type'
      when 'character_renamed' then hero.name = change ->> 'to'
      when 'character_shelved' then hero.is_shelved
      when 'clan_renamed' then clan.name = change ->> 'to'
      when 'base_moved' then to_jsonb(base) @> (change -> 'to') is true
      when 'base_dismantled' then base.id is null
      else true end"""


def draw_request(tokens):
    account = random.choice(CHOOSERS)
    own = [4 * (account - 2) + i for i in range(4)]
    anyone, world = random.randrange(CHARACTERS), random.randint(1, 2)
    name = f"name {random.randrange(2_000)}"
    plot = {"x": random.randrange(SIDE), "y": random.randrange(SIDE), "width": 1, "height": 1}
    joiner = {"account_id": random.randrange(2, CHARACTERS), "world_id": world, "name": name}
    return random.choice([
        activity(anyone),
        found_item(anyone),
        ("base", "POST", "/bases", {"clan_id": random.randrange(CLANS), "plot": plot}),
        ("clan", "POST", "/clans", {"world_id": world, "name": name}),
        ("character", "POST", "/characters", {**joiner, "last_active_at": now()}),
        ("upcoming", "GET", "/upcoming", None, tokens[account]),
        ("new_name", "PUT", f"/characters/{random.choice(own[:2])}/new_name", {"name": name},
         tokens[account]),
        ("keep", "POST", f"/characters/{random.choice(own)}/keep",
         {"in_place_of": random.choice(own)}, tokens[account]),
    ])


def may_refuse(reply, body):
    if is_told_to_retry(reply, body):
        return True
    error = json.loads(body)
    is_full = "as many characters in play" in error["error"]
    return reply.code == 409 and (is_full or error["code"] in REFUSALS)


def during_play(tokens):
    return people_playing(PLAYERS, lambda: draw_request(tokens), may_refuse=may_refuse)


def main():
    sql(SEED)
    for table in ["clan", "base", "game_character"]:
        sql(f"select setval('{table}_id_seq', max(id)) from {table}")
    tokens = {each: call("POST", f"/accounts/{each}/token")["token"] for each in CHOOSERS}
    first_items = f"{ALL_ITEMS} where id <= {ITEMS}"
    items = sql(first_items)

    with during_play(tokens):
        merger = make_merger(QUIET, BUSY, is_binding=True)
    announce(merger)

    with during_play(tokens) as times:
        deadline = time.monotonic() + 60
        while len(times) < 8 or min(map(len, list(times.values()))) < 10:
            assert time.monotonic() < deadline, "some kind of request is seldom accepted"
            time.sleep(0.1)
    for kind, taken in sorted(times.items()):
        median = statistics.median(taken)
        print(f"{kind}: {1000 * median:.0f} ms, and {1000 * max(taken):.0f} ms at worst")
        assert median < SLOWEST_MEDIAN, kind

    promised = sql(PROMISES.format("decision"))
    with during_play(tokens):
        apply(merger)

    assert sql(PROMISES.format("merger_change")) == promised, "a decision was altered"
    assert sql(UNKEPT) == "0", "a decision wasn't carried out"
    assert sql(first_items) == items, "an item was lost or altered"
    check_merged()


with running_server():
    main()
