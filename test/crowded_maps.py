#!/usr/bin/env python3
"""Previews a merger of 40,000 bases on a crowded map, in the built program. A preview fails if
placing them takes more CPU time than the server allows."""
from harness import running_server, sql, timed_post

# Each base has a lot of 64 by 64 cells, and the busy world has hardly any lots to spare.
SEED = """
  select setseed(0.5);
  insert into world values (1, 'Quiet', 11136, 11136, 1), (2, 'Busy', 11136, 11136, 1);
  insert into clan values (1, 1, 'Wolves', 'wolves'), (2, 2, 'Bears', 'bears');
  insert into base (world_id, clan_id, x, y, width, height)
    select world_id, world_id, lot % 174 * 64, lot / 174 * 64,
      30 + floor(random() * 35), 30 + floor(random() * 35)
    from generate_series(0, 29999) lot, generate_series(1, 2) world_id
    where world_id = 2 or lot % 3 = 0;
"""

with running_server():
    sql(SEED)
    timed_post("/mergers", {"source_world_id": 1, "target_world_id": 2})
