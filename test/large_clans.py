#!/usr/bin/env python3
"""Applies mergers in the built program that tell thousands of members of thousands of bases."""
from grown_worlds import Pair
from helpers.server import announce, apply, call, listed_for, make_merger, running_server


def count_notices(account):
    return len(listed_for(account, "/notices"))


def clan_grows_while_pending():
    pair = Pair(4_000)
    wolves, bears = pair.add_clans(pair.quiet, 1, 5_000), pair.add_clans(pair.busy, 1, 5_000)
    [ash], [elm] = pair.add_players(pair.quiet, 1, wolves), pair.add_players(pair.busy, 1, bears)
    merger = make_merger(pair.quiet, pair.busy, is_binding=True)
    assert merger["change_count"] == 5_000
    announce(merger)
    recruits = pair.add_players(pair.quiet, 4_999, wolves)

    assert apply(merger)["change_count"] == 10_000
    assert [count_notices(each) for each in [ash, recruits[-1], elm]] == [5_001, 5_001, 0]
    call("PUT", f"/characters/{ash}/clan", {"clan_id": None})
    call("PUT", f"/characters/{elm}/clan", {"clan_id": wolves[0]})
    assert [count_notices(each) for each in [ash, elm]] == [1, 0]


def many_large_clans():
    pair = Pair(65_536)
    newcomers, residents = (
        pair.add_players(world, 50_000, pair.add_clans(world, 20, 10_000))
        for world in [pair.quiet, pair.busy])
    merger = make_merger(pair.quiet, pair.busy)
    assert merger["change_count"] == 60_000
    apply(merger)
    assert [count_notices(each) for each in [newcomers[-1], residents[0]]] == [501, 0]


with running_server():
    clan_grows_while_pending()
    many_large_clans()
