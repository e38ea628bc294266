"""One fixed pair of large worlds whose merger makes every kind of change, and the rules to check
afterward. SCALE multiplies the population."""
import os

from helpers.server import sql

SCALE = int(os.environ.get("SCALE", 1))
CLANS, BASES, CHARACTERS, ITEMS = (count * SCALE for count in (2_000, 4_000, 10_000, 100_000))
COLUMNS = int((BASES * 0.75) ** 0.5) + 1
SIDE = COLUMNS * 16
QUIET, BUSY = 1, 2

# Every fourth row is in the quiet world. Each base has a 16 by 16 lot in its own world, apart from
# one that's too large for the busy map to have room for it.
SEED = f"""
  select setseed(0.5);
  insert into world values (1, 'Quiet', 65536, 65536, 3), (2, 'Busy', {SIDE}, {SIDE}, 3);
  insert into account select i, 'player', 'player' from generate_series(2, {CHARACTERS}) i;
  insert into clan select i, least(i % 4, 1) + 1, name, name
    from generate_series(0, {CLANS - 1}) i, concat('clan ', i - (i % 4 = 1)::int) name;
  insert into base
    select i, world_id, i % {CLANS}, lot % {COLUMNS} * 16 + floor(random() * 3),
      lot / {COLUMNS} * 16 + floor(random() * 3), 4 + floor(random() * 11), 4 + floor(random() * 11)
    from (select i, least(i % 4, 1) + 1 as world_id,
        row_number() over (partition by i % 4 = 0 order by i) - 1 as lot
      from generate_series(0, {BASES - 1}) i) lots;
  update base set x = 65280, y = 65280, width = 256, height = 256 where id = 0;
  insert into chest select id, id, 0, 0 from base;
  insert into bed select id, id, 1, 2 from base;
  analyze account, clan, base, chest, bed, game_character, item;
  insert into game_character
    select i, 2 + i / 4, least(i % 4, 1) + 1, i % {CLANS}, name, name,
      now() - random() * interval '90 days', false, i % {BASES}
    from generate_series(0, {CHARACTERS - 1}) i, concat('hero ', i - (i % 4 = 1)::int) name;
  analyze account, clan, base, chest, bed, game_character, item;
  insert into item (account_id, kind, quantity, chest_id, character_id)
    select account_id, 'ore', n,
      case when n % 2 = 0 then bed_id end, case when n % 2 = 1 then id end
    from game_character, generate_series(1, {ITEMS // CHARACTERS}) n;

  -- These are the people who are playing. They clash with nobody, so the preview stays good.
  insert into game_character select {CHARACTERS} + i, {CHARACTERS} - i, 1 + i % 2, null,
      i, i, now()
    from generate_series(0, 99) i;
  analyze account, clan, base, chest, bed, game_character, item;
"""

# Each of these counts the rows that break a rule.
BREACHES = {
    "overlapping bases": """select count(*) from (select from base,
        generate_series(x, x + width - 1) cell_x, generate_series(y, y + height - 1) cell_y
        group by cell_x, cell_y having count(*) > 1) cells""",
    "bases off the map": f"""select count(*) from base
        where world_id <> 2 or x + width > {SIDE} or y + height > {SIDE}""",
    "characters left behind": "select count(*) from game_character where world_id <> 2",
    "duplicate names": "select count(*) - count(distinct name) from game_character",
    "accounts over the limit": """select count(*) from (select from game_character
        where not is_shelved group by account_id having count(*) > 3) accounts""",
    "items on the shelf": """select count(*) from item
        join game_character holder on holder.id = character_id where is_shelved""",
    "respawn points wrongly cleared": f"""select count(*) from game_character sleeper
        join bed on bed.id = sleeper.id % {BASES}
        where sleeper.id < {CHARACTERS} and not is_shelved and bed_id is null""",
}

ALL_ITEMS = """select md5(string_agg((id, account_id, kind, quantity)::text, '' order by id))
    from item"""


def check_merged():
    for rule, query in BREACHES.items():
        assert sql(query) == "0", rule
    assert sql("select count(distinct change ->> 'type') from merger_change") == "9"

    # Somebody is told of every change, unless it's to a clan that has no members.
    noticed = sql("""select count(distinct position) from (select position from notice
        union all select position from clan_notice join told_member using (merger_id, clan_id)) told""")
    unheard = sql("""select count(*) from merger_change join clan
        on clan.id = (change ->> 'clan_id')::int
        where not exists (select from game_character where clan_id = clan.id)""")
    assert int(noticed) + int(unheard) == int(sql("select change_count from merger"))
