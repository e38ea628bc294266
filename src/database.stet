// The tables. Their constraints keep the rules that every route has to follow.
import server/db
import server/db_rules
import server/idempotency_sql

pub type Migrations {}

// At startup the server runs any of these that it hasn't run before. To change a table, add a step
// at the end, and never edit one that has run. For a rule that spans rows, such as a total, add a
// step from server/db_rules.
pub Migrations is db.Schema {
  steps = [
    // Another app has another id, so neither starts on the other's database. Only change it if you
    // copy this project to begin a new app.
    db.app_id("39910dbf2dc10199"),
    idempotency_sql.create_table,
    db.step(
      "create_account",
      """
        create table account (
          id bigserial primary key,
          name text not null,
          role text not null,
          token_hash bytea unique);
        insert into account (name, role) values ('admin', 'operator')
        """,
    ),
    db.step(
      "create_world",
      """
        create table world (
          id bigserial primary key,
          name text not null,
          width bigint not null check (width > 0),
          height bigint not null check (height > 0),
          character_limit bigint not null check (character_limit > 0),
          merged_into bigint references world check (merged_into <> id))
        """,
    ),
    db.step(
      "create_clan",
      """
        create table clan (
          id bigserial primary key,
          world_id bigint not null references world,
          name text not null,
          name_key text not null,
          unique (world_id, id),
          constraint clan_names_differ unique (world_id, name_key))
        """,
    ),
    // A key that ties a row to its clan's world is deferred, since a merger moves one table at a
    // time.
    db.step(
      "create_character",
      """
        create table game_character (
          id bigserial primary key,
          account_id bigint not null references account,
          world_id bigint not null references world,
          clan_id bigint,
          name text not null,
          name_key text not null,
          last_active_at timestamptz not null,
          is_shelved boolean not null default false,
          unique (account_id, id),
          constraint character_names_differ unique (world_id, name_key),
          foreign key (world_id, clan_id) references clan (world_id, id)
            deferrable initially deferred);
        create index character_by_world on game_character (world_id, account_id);
        create index character_by_clan on game_character (clan_id, world_id)
        """,
    ),
    db_rules.always(
      "character_limit",
      "game_character",
      """
        (select count(*) from game_character other
          where other.account_id = game_character.account_id
            and other.world_id = game_character.world_id and not other.is_shelved)
        <= (select character_limit from world where world.id = game_character.world_id)
        """,
      message: "That account has as many characters in play as this world allows.",
    ),
    // The world is compared as a range, which needs no extension. The constraint is
    // deferrable so that a merger can move one base at a time.
    db.step(
      "create_base",
      """
        create table base (
          id bigserial primary key,
          world_id bigint not null references world,
          clan_id bigint not null,
          x bigint not null check (x >= 0),
          y bigint not null check (y >= 0),
          width bigint not null check (width > 0),
          height bigint not null check (height > 0),
          foreign key (world_id, clan_id) references clan (world_id, id)
            deferrable initially deferred,
          constraint bases_never_overlap exclude using gist (
            int8range(world_id, world_id + 1) with &&,
            box(point(x, y), point(x + width - 1, y + height - 1)) with &&) deferrable);
        create index base_by_world on base (world_id, id);
        create index base_by_clan on base (clan_id, world_id);
        create table chest (
          id bigserial primary key,
          base_id bigint not null references base on delete cascade,
          offset_x bigint not null,
          offset_y bigint not null);
        create index chest_by_base on chest (base_id);
        create table bed (
          id bigserial primary key,
          base_id bigint not null references base on delete cascade,
          offset_x bigint not null,
          offset_y bigint not null);
        create index bed_by_base on bed (base_id)
        """,
    ),
    db.step(
      "add_respawn_bed",
      """
        alter table game_character
          add column bed_id bigint references bed on delete set null,
          add constraint shelved_has_no_bed check (not is_shelved or bed_id is null);
        create index character_by_bed on game_character (bed_id)
        """,
    ),
    // The key to a chest doesn't cascade, so a base can't be deleted until its chests are empty.
    db.step(
      "create_item",
      """
        create table item (
          id bigserial primary key,
          account_id bigint not null references account,
          kind text not null,
          quantity bigint not null check (quantity > 0),
          chest_id bigint references chest,
          character_id bigint,
          storage_world_id bigint references world,
          foreign key (account_id, character_id) references game_character (account_id, id),
          constraint item_has_one_place
            check (num_nonnulls(chest_id, character_id, storage_world_id) = 1));
        create index item_by_account on item (account_id, id);
        create index item_by_chest on item (chest_id);
        create index item_by_character on item (character_id);
        create index item_by_storage on item (storage_world_id)
        """,
    ),
    db_rules.on_delete("item_is_never_deleted", "item", "false"),
    db.step(
      "create_merger",
      """
        create table merger (
          id bigserial primary key,
          source_world_id bigint not null references world,
          target_world_id bigint not null references world,
          change_count bigint not null,
          previewed_at timestamptz not null default now(),
          applied_at timestamptz,
          check (source_world_id <> target_world_id));
        create unique index world_closes_once on merger (source_world_id)
          where applied_at is not null;
        create table merger_change (
          merger_id bigint not null references merger,
          position bigint not null,
          change jsonb not null,
          primary key (merger_id, position))
        """,
    ),
    db.step(
      "create_notice",
      """
        create table notice (
          id bigserial primary key,
          account_id bigint not null references account,
          merger_id bigint not null,
          position bigint not null,
          world_id bigint not null references world,
          foreign key (merger_id, position) references merger_change,
          unique (account_id, merger_id, position))
        """,
    ),
    // A notice that says where a clan's base went is only shown to that clan. An older build would
    // show it to former members.
    db.step("add_notice_clan", "alter table notice add column only_for_clan_id bigint")
      .block_rollback(),
    // A respawn_moved doesn't name its base. But its account was told of that base's move too, and
    // only one base ended up on the new respawn point.
    db.step(
      "fill_notice_clan",
      """
        update notice set only_for_clan_id = (change ->> 'clan_id')::bigint
        from merger_change
        where merger_change.merger_id = notice.merger_id
          and merger_change.position = notice.position and change ->> 'type' = 'base_moved';
        update notice set only_for_clan_id = (
          select told.only_for_clan_id
          from notice told join merger_change moved using (merger_id, position)
          where told.account_id = notice.account_id and told.merger_id = notice.merger_id
            and told.only_for_clan_id is not null
            and (respawn.change -> 'to' ->> 'x')::bigint - (moved.change -> 'to' ->> 'x')::bigint
              between 0 and (moved.change -> 'to' ->> 'width')::bigint - 1
            and (respawn.change -> 'to' ->> 'y')::bigint - (moved.change -> 'to' ->> 'y')::bigint
              between 0 and (moved.change -> 'to' ->> 'height')::bigint - 1)
        from merger_change respawn
        where respawn.merger_id = notice.merger_id and respawn.position = notice.position
          and respawn.change ->> 'type' = 'respawn_moved'
        """,
    ),
    db.step(
      "add_world_pause",
      "alter table world add column is_paused boolean not null default false",
    ),
    // An older build would let play take what a binding merger has reserved.
    db.step(
      "add_merger_binding",
      """
        alter table merger
          add column is_binding boolean not null default false,
          add column announced_at timestamptz,
          add column cancelled_at timestamptz,
          add constraint merger_ends_once check (applied_at is null or cancelled_at is null)
        """,
    ).block_rollback(),
    // Play reads its world's row anyway, so it costs nothing to learn that no merger is pending.
    db.step(
      "add_world_pending_merger",
      """
        alter table world
          add column pending_merger_id bigint references merger,
          add column merging_into bigint references world,
          add constraint merging_is_pending
            check (merging_into is null or pending_merger_id is not null)
        """,
    ),
    // Decisions have no positions, because a player's choice can add one in the middle. The
    // generated columns have the plot that a base is to move to.
    db.step(
      "create_decision",
      """
        create type decision_kind as enum (
          'character_renamed', 'character_shelved', 'clan_renamed', 'base_moved',
          'base_dismantled');
        create table decision (
          merger_id bigint not null references merger,
          kind decision_kind not null,
          subject_id bigint not null,
          change jsonb not null,
          account_id bigint,
          clan_id bigint,
          name_key text,
          x bigint generated always as ((change -> 'to' ->> 'x')::bigint) stored,
          y bigint generated always as ((change -> 'to' ->> 'y')::bigint) stored,
          width bigint generated always as ((change -> 'to' ->> 'width')::bigint) stored,
          height bigint generated always as ((change -> 'to' ->> 'height')::bigint) stored,
          primary key (merger_id, kind, subject_id),
          constraint decision_has_one_audience check (num_nonnulls(account_id, clan_id) = 1),
          constraint new_names_differ unique (name_key, merger_id, kind));
        create index decision_by_account on decision (account_id) where account_id is not null;
        create index decision_by_clan on decision (clan_id) where clan_id is not null;
        create index decision_by_ground on decision (merger_id, x, y) where x is not null
        """,
    ),
    // A clan's notice is stored once, and each account that was told has a rank among those. That
    // account's notice has the id `first_id + rank`. An older build wouldn't show these.
    db.step(
      "create_clan_notice",
      """
        create table clan_notice (
          merger_id bigint not null,
          clan_id bigint not null,
          position bigint not null,
          first_id bigint not null,
          world_id bigint not null references world,
          only_for_clan_id bigint,
          primary key (merger_id, clan_id, position),
          foreign key (merger_id, position) references merger_change);
        create table told_member (
          account_id bigint not null references account,
          merger_id bigint not null references merger,
          clan_id bigint not null,
          rank bigint not null,
          primary key (account_id, merger_id, clan_id))
        """,
    ).block_rollback(),
  ]
}
