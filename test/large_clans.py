#!/usr/bin/env python3
"""Applies mergers in the built program that tell thousands of members of thousands of bases."""
from helpers.plots import in_rows
from helpers.server import announce, apply, call, listed_for, make_merger, running_server
from helpers.worlds import LARGEST_MAP, World


def count_notices(account):
    return len(listed_for(account, "/notices"))


def clan_grows_while_pending():
    quiet, busy = World(4_000), World(4_000)
    wolves, bears = quiet.add_bases(in_rows(5_000)), busy.add_bases(in_rows(5_000))
    [ash], [elm] = quiet.add_players(1, wolves), busy.add_players(1, bears, day=2)
    merger = make_merger(quiet.id, busy.id, is_binding=True)
    assert merger["change_count"] == 5_000
    announce(merger)
    recruits = quiet.add_players(4_999, wolves)

    assert apply(merger)["change_count"] == 10_000
    assert [count_notices(each) for each in [ash, recruits[-1], elm]] == [5_001, 5_001, 0]
    call("PUT", f"/characters/{ash}/clan", {"clan_id": None})
    call("PUT", f"/characters/{elm}/clan", {"clan_id": wolves[0]})
    assert [count_notices(each) for each in [ash, elm]] == [1, 0]


def many_large_clans():
    quiet, busy = World(LARGEST_MAP), World(LARGEST_MAP)
    newcomers = quiet.add_players(50_000, quiet.add_bases(in_rows(10_000), clans=20))
    residents = busy.add_players(50_000, busy.add_bases(in_rows(10_000), clans=20), day=2)
    merger = make_merger(quiet.id, busy.id)
    assert merger["change_count"] == 60_000
    apply(merger)
    assert [count_notices(each) for each in [newcomers[-1], residents[0]]] == [501, 0]


with running_server():
    clan_grows_while_pending()
    many_large_clans()
