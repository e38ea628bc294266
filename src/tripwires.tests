// Rules that the tests' database checks at every commit, beside the real one's. A request that
// breaks one gets a 500, which fails its scene or the request search. They aren't migrations,
// because they slow a large merger, and writes in every world wait for as long as that takes.
import server/db
import server/db_rules

pub const steps: List<db.Step> = [
  db_rules.on_update(
    "item_only_changes_place",
    "item",
    "new.account_id = old.account_id and new.kind = old.kind and new.quantity = old.quantity",
  ),
  db_rules.always(
    "shelved_carry_nothing",
    "game_character",
    "not is_shelved or not exists (select 1 from item where item.character_id = game_character.id)",
  ),
  db_rules.always(
    "bed_is_in_own_clan",
    "game_character",
    """
      bed_id is null or exists (select 1 from bed join base on base.id = bed.base_id
        where bed.id = game_character.bed_id and base.clan_id = game_character.clan_id)
      """,
  ),
  db_rules.always(
    "base_is_on_its_map",
    "base",
    """
      exists (select 1 from world where world.id = base.world_id
        and base.x + base.width <= world.width and base.y + base.height <= world.height)
      """,
  ),
  // A base is in its clan's world, by a foreign key.
  db_rules.always(
    "closed_world_is_empty",
    "world",
    """
      merged_into is null or not (
        exists (select 1 from clan where clan.world_id = world.id)
        or exists (select 1 from game_character where game_character.world_id = world.id)
        or exists (select 1 from item where item.storage_world_id = world.id))
      """,
  ),
]
