#!/usr/bin/env python3
"""Has twelve callers race for each thing that only one can have, over and over, in the built
program. Only real time shows a stall, since a scene's clock stands still during a deadlock."""
import itertools
import json
import random
import threading
import time
import urllib.error
from concurrent.futures import ThreadPoolExecutor

from helpers.server import announce, apply, call, make_merger, running_server, sql

CALLERS, ROUNDS = 12, 200
LONGEST_WAIT = 2


def add(path, **body):
    return call("POST", path, body)["id"]


def race(requests, refusal=409):
    """Sends the requests together, and returns each one's outcome: "ok", or its conflict's code."""
    start = threading.Barrier(len(requests))

    def send(request):
        start.wait()
        try:
            call(*request)
            return "ok"
        except urllib.error.HTTPError as reply:
            assert reply.code == refusal, f"{request} got {reply.code}"
            return json.load(reply).get("code")

    began = time.monotonic()
    with ThreadPoolExecutor(len(requests)) as pool:
        outcomes = list(pool.map(send, requests))
    took = time.monotonic() - began
    assert took < LONGEST_WAIT, f"{requests[0]} and its rivals took {took:.1f} s"
    return outcomes


def build(clan, x, y, width, height):
    plot = {"x": x, "y": y, "width": width, "height": height}
    return "POST", "/bases", {"clan_id": clan, "plot": plot}


def race_for_one_plot(clans):
    for turn in range(ROUNDS):
        outcomes = race([build(clan, 10 * turn, 0, 8, 8) for clan in clans])
        assert sorted(outcomes) == ["ground_taken"] * (CALLERS - 1) + ["ok"], outcomes


def overlap(one, other):
    return all(one[i] < other[i] + other[i + 2] and other[i] < one[i] + one[i + 2] for i in (0, 1))


def race_for_drawn_plots(clans):
    """The plots overlap in chains and rings, or not at all, anywhere on the map."""
    draw = random.Random(1)
    for turn in range(ROUNDS // 2):
        side = draw.choice([2, 16, 256])
        x, y = draw.randrange(60_000), 600 * (turn + 1)
        plots = [(x + draw.randrange(side), y + draw.randrange(side),
                  draw.randint(1, side), draw.randint(1, side)) for _ in clans]
        outcomes = race([build(clan, *plot) for clan, plot in zip(clans, plots)])
        built = [plot for plot, outcome in zip(plots, outcomes) if outcome == "ok"]
        assert len(built) + outcomes.count("ground_taken") == CALLERS, outcomes
        assert not any(overlap(*pair) for pair in itertools.combinations(built, 2))
        assert all(any(overlap(plot, winner) for winner in built) for plot in plots)


def race_for_ground_of_their_own(clans):
    for turn in range(ROUNDS // 4):
        outcomes = race([build(clan, 10 * turn, 10 + 10 * i, 8, 8) for i, clan in enumerate(clans)])
        assert outcomes == ["ok"] * CALLERS, outcomes


def join(account, world, name):
    body = {"account_id": account, "world_id": world, "name": name}
    return "POST", "/characters", {**body, "last_active_at": "2026-01-01T00:00:00Z"}


def race_for_the_rest():
    """The admin's own account stands in for a player's."""
    accounts = [add("/accounts", name="player", role="player") for _ in range(CALLERS)]
    for _ in range(ROUNDS // 8):
        world = add("/worlds", name="Taiga", width=9, height=9, character_limit=1)
        for requests in [
            [("POST", "/clans", {"world_id": world, "name": "Owls"})] * CALLERS,
            [join(account, world, "Yew") for account in accounts],
            [join(1, world, f"Ash {i}") for i in range(CALLERS)],
        ]:
            assert race(requests).count("ok") == 1

        playing, item, *shelved = map(int, sql(f"""
          select id from game_character where world_id = {world} and account_id = 1;
          insert into item (account_id, kind, quantity, storage_world_id)
            values (1, 'axe', 1, {world}) returning id;
          insert into game_character
              (account_id, world_id, name, name_key, last_active_at, is_shelved)
            select 1, {world}, i, i, now(), true from generate_series(1, {CALLERS}) i returning id;
        """).split())
        for requests in [
            [("POST", f"/storage/{item}/claim", {"character_id": playing})] * CALLERS,
            [("POST", f"/characters/{each}/restore", {"in_place_of": playing}) for each in shelved],
        ]:
            assert race(requests).count("ok") == 1


def expect_one_winner(requests, refusal):
    outcomes = race(requests)
    assert outcomes.count("ok") == 1 and outcomes.count(refusal) == CALLERS - 1, outcomes


def race_across_a_pending_merger():
    """The admin has one character in the target, and twelve who are to be renamed and shelved."""
    worlds = [add("/worlds", name="Fen", width=999, height=9, character_limit=limit)
              for limit in (CALLERS, 1)]
    clans = [add("/clans", world_id=world, name=f"clan {world}") for world in worlds]
    losers = [call(*join(1, worlds[0], f"Ash {i}"))["id"] for i in range(CALLERS)]
    staying = call(*join(1, worlds[1], "Elm"))["id"]
    for i in range(CALLERS):
        call(*join(add("/accounts", name="player", role="player"), worlds[1], f"Ash {i}"))
    merger = make_merger(*worlds, is_binding=True)
    announce(merger)

    for turn in range(ROUNDS // 8):
        # Whoever builds in the winner's own world is told that the ground is taken.
        outcomes = race([build(clans[i % 2], 10 * turn, 0, 8, 8) for i in range(CALLERS)])
        assert sorted(outcomes) == ["ground_reserved"] * 6 + ["ground_taken"] * 5 + ["ok"], outcomes

        accounts = [add("/accounts", name="player", role="player") for _ in range(CALLERS + 1)]
        name, either = f"Yew {turn}", list(zip(range(CALLERS), itertools.cycle(worlds)))
        choices = [("PUT", f"/characters/{each}/new_name", {"name": name}) for each in losers]
        joins = [join(accounts[i], world, name) for i, world in either]
        expect_one_winner(choices[:8] + joins[:4], "name_taken")
        expect_one_winner([("POST", "/clans", {"world_id": world, "name": name})
                           for _, world in either], "name_taken")
        expect_one_winner([join(accounts[-1], world, f"Fir {turn} {i}") for i, world in either],
                          "merger_pending")

        keeps = [("POST", f"/characters/{each}/keep", {"in_place_of": staying}) for each in losers]
        expect_one_winner(keeps, "no_choice")
        upcoming = [each["change"] for each in call("GET", "/upcoming?limit=99")["items"]]
        shelved = {each["character_id"] for each in upcoming if each["type"] == "character_shelved"}
        [spared] = set(losers) - shelved
        call("POST", f"/characters/{staying}/keep", {"in_place_of": spared})

    apply(merger)


def race_with_a_removal():
    """Two callers remove a base, while the others put things in it and change beds there."""
    world = add("/worlds", name="Moor", width=9, height=9, character_limit=2)
    clan, cell = add("/clans", world_id=world, name="Owls"), {"offset_x": 0, "offset_y": 0}
    members = [call(*join(1, world, name))["id"] for name in ("Ash", "Elm")]
    for member in members:
        call("PUT", f"/characters/{member}/clan", {"clan_id": clan})

    accepted = 0
    for _ in range(ROUNDS // 2):
        base = f"/bases/{call(*build(clan, 0, 0, 8, 8))['id']}"
        chest = add(f"{base}/chests", **cell)
        old_bed, new_bed = add(f"{base}/beds", **cell), add(f"{base}/beds", **cell)
        for member in members:
            call("PUT", f"/characters/{member}/respawn", {"bed_id": old_bed})
        outcomes = race(
            [("DELETE", base)] * 2
            + [("POST", f"/characters/{members[0]}/items", {"kind": "ore", "chest_id": chest})] * 5
            + [("PUT", f"/characters/{member}/respawn", {"bed_id": new_bed}) for member in members]
            + [("POST", f"{base}/chests", cell), ("POST", f"{base}/beds", cell),
               ("DELETE", f"/beds/{old_bed}")],
            refusal=404)
        assert outcomes[:2].count("ok") == 1, outcomes
        accepted += outcomes[2:7].count("ok")
        assert sql(f"select count(*) from item where storage_world_id = {world}") == str(accepted)
        assert sql(f"select count(bed_id) from game_character where world_id = {world}") == "0"


with running_server():
    race_with_a_removal()
    race_for_the_rest()
    race_across_a_pending_merger()
    tundra = add("/worlds", name="Tundra", width=65_536, height=65_536, character_limit=1)
    rivals = [add("/clans", world_id=tundra, name=f"clan {i}") for i in range(CALLERS)]
    race_for_ground_of_their_own(rivals)
    race_for_drawn_plots(rivals)
    race_for_one_plot(rivals)
