# Joining two game worlds

This HTTP service lets a survival game's studio close a quiet world without costing its players
their progress. It folds that world (the *source*) into another (the *target*), which keeps its map
and its limit on characters. The data is in Postgres.

Each clash is won by the more recently active, then by whoever is in the target already, and then by
whoever was added first. So a player in either world can lose one.

- A base that loses its ground, or is off the target's map, moves to the nearest free ground with
  its chests and beds. If there's none, it takes the nearest place where only less recently active
  clans stand, and they move in their turn. If that fails too it's dismantled: its items go to their
  owners' storage, and its respawn points are cleared.
- A character or a clan that loses its name gets its id added, as in `Ash#17`.
- Characters beyond their account's limit are *shelved*. Their inventory goes to storage, and their
  respawn point is cleared. The player can restore one in place of another.

NOTES.md has the finer rules.

## Trying it

You need `stet`, curl 7.82 or later, and Postgres 14 or later. Paste each block into bash, in this
folder. The comments show the answers, and `…` marks what's left out.

`start_afresh` starts the server on a new database, and waits for it. It then adds two worlds, in
each of which Ann has a character called Ash. The older Ash has an axe.

    stet build
    export ADMIN_TOKEN=$(openssl rand -hex 16)
    api() { curl -sS $4 "127.0.0.1:8080$2" -H "Authorization: Bearer $1" ${3:+--json "$3"}; echo; }
    admin() { api "$ADMIN_TOKEN" "$@"; }
    ann() { api "$ANN_TOKEN" "$@"; }
    start_afresh() {
      DATABASE_URL= DATA=$(mktemp -d) kit/bin/with-database tmp/main > server.log 2>&1 &
      curl -s -o /dev/null --retry 60 --retry-delay 1 --retry-connrefused 127.0.0.1:8080/healthz
      admin /worlds '{"name":"Quiet","width":500,"height":500,"character_limit":1}'
      admin /worlds '{"name":"Busy","width":500,"height":500,"character_limit":1}'
      admin /accounts '{"name":"ann","role":"player"}'
      admin /characters '{"account_id":2,"world_id":1,"name":"Ash","last_active_at":"2026-01-01T00:00:00Z"}'
      admin /characters '{"account_id":2,"world_id":2,"name":"Ash","last_active_at":"2026-06-01T00:00:00Z"}'
      admin /characters/1/items '{"kind":"axe"}'
      ANN_TOKEN=$(admin /accounts/2/token '{}' | cut -d'"' -f4)
    }
    start_afresh
    # {"id":1}, and likewise for the other five

### Merging with notice

A *binding* merger decides who's renamed or shelved, and which bases are moved or dismantled, when
it's made. It's then *pending* until you apply or cancel it. Make one, review it, and announce it:

    admin /mergers '{"source_world_id":1,"target_world_id":2,"is_binding":true}'
    # {"id":1,"source_world_id":1,"target_world_id":2,"is_binding":true,"change_count":2,…}
    admin /mergers/1/changes
    # {"items":[{"type":"character_renamed","account_id":2,"character_id":1,"from":"Ash","to":"Ash#1"},
    #   {"type":"character_shelved","account_id":2,"character_id":1}]}
    admin /mergers/1/announce '{}'

Only players' choices can alter those decisions. Ann picks her older Ash's new name, and has the
other one shelved instead. A choice that's accepted gets 204, with no body.

    ann /upcoming
    # {"items":[{"merger_id":1,"change":{"type":"character_renamed",…}},…]}
    ann /characters/1/new_name '{"name":"Rowan"}' -XPUT
    ann /characters/1/keep '{"in_place_of":2}'

On the day, apply it, which needs no pause. That also works out the transfers, respawn points and
stored items, and adds them to its list.

    admin /mergers/1/apply '{}'
    # {"id":1,…,"change_count":3,…,"applied_at":"…","cancelled_at":null}
    ann /characters
    # {"items":[{"id":1,"account_id":2,"world_id":2,…,"name":"Rowan",…,"is_shelved":false,…},
    #   {"id":2,"account_id":2,"world_id":2,…,"name":"Ash",…,"is_shelved":true,…}]}

While it's pending, play goes on in both worlds, apart from what gets these 409s:

| Code | For |
|-|-|
| `ground_reserved` | A new base that's off the target's map, or overlaps where a base will stand afterward |
| `name_taken` | A new character, a new clan or a chosen name, if another will have that name afterward |
| `merger_pending` | A new character who'd put their account over the target's limit, any restore, removing a base that's to be moved or dismantled, and binding or applying another merger of either world |

### Merging at once

An *ordinary* merger is a preview, which goes stale if play alters it. So pause both worlds first,
and end the target's pause afterward. A pause only stops players' claims, restores and choices, so
stop the game servers' writes yourself. This stops the last server, and starts again:

    kill $!; wait $!; start_afresh
    admin /worlds/1/paused '{"is_paused":true}' -XPUT
    admin /worlds/2/paused '{"is_paused":true}' -XPUT
    admin /mergers '{"source_world_id":1,"target_world_id":2}'
    # {"id":1,…,"is_binding":false,"change_count":4,…}
    admin /mergers/1/changes
    admin /mergers/1/apply '{}'
    admin /worlds/2/paused '{"is_paused":false}' -XPUT

Ann sees that her older Ash was renamed and shelved, and claims the axe for the other. The last line
stops the server.

    ann /notices
    # {"items":[{"id":1,"merger_id":1,"world_id":2,"change":{"type":"character_transferred",…}},…]}
    ann /storage
    # {"items":[{"id":1,"account_id":2,"kind":"axe","quantity":1,"storage_world_id":2}]}
    ann /storage/1/claim '{"character_id":2}'
    kill $!

## Running it for real

Set `DATABASE_URL`, and an `ADMIN_TOKEN` of at least 16 bytes, and run the program. It creates its
own tables, and listens on `HOST` and `PORT`, which are 127.0.0.1 and 8080 by default. Several
copies can share a database. To upgrade, stop every older copy first, since it may not wait for a
merger, or be able to start again afterward.

### If ADMIN_TOKEN leaks

Replacing it doesn't end the tokens that it issued, and any operator's token can issue more. So:

1. Stop every copy of the service. Start one with a new `ADMIN_TOKEN`, where only you can reach it,
   so that the intruder can't undo the next steps as you take them.
2. List the operators with `GET /accounts?role=operator`, following `next` to the last page.
3. Send `POST /accounts/:id/token` for every one of them, including account 1. That ends its last
   token. Hand the new ones to your own staff and game servers, and throw the others away.
4. Start every copy with the new `ADMIN_TOKEN`.

Players' tokens go on working, and so does any that the intruder issued for a player. That will have
ended the player's own, so issue another to anyone who's been signed out, and for any account in
`GET /accounts?role=player` that you don't know.

## Routes

Every call needs a bearer token, apart from `GET /healthz`. Bodies are JSON, and `?` marks what's
optional. A list is `{"items": […]}`, and takes `limit` in its query. If there's more it has a
`next`, to pass as `after`. An error is `{"error": "…"}`, and most conflicts have a `code` too. A
write can be repeated safely with an `Idempotency-Key` header.

| For operators and game servers | Body | What it does |
|-|-|-|
| `POST /mergers` | `source_world_id, target_world_id, is_binding?` | Makes a merger, and changes nothing in either world |
| `GET /mergers`, `/mergers/:id`, `/mergers/:id/changes` | | Shows mergers, and all that one would do or did. A pending one lists just its decisions |
| `POST /mergers/:id/announce` | | Shows a pending merger to players, and lets them choose. Any other gets 409 `not_pending` |
| `POST /mergers/:id/cancel` | | Frees all that a pending merger reserved. Any other gets 409 `not_pending` |
| `POST /mergers/:id/apply` | | Carries it out once, and closes the source. An ordinary one gets 409 `stale_preview` if play has since altered what it would do, and a cancelled one `not_pending` |
| `GET /accounts` | `role?`, in the query | Lists each account's `id`, `name` and `role`, in order of id |
| `POST /accounts` | `name, role` | The role is `player` or `operator` |
| `POST /accounts/:id/token` | | Issues a token, and ends the last one. Even a repeat issues a new one |
| `POST /worlds` | `name, width, height, character_limit` | A map's side is up to 65,536 cells |
| `PUT /worlds/:id/paused` | `is_paused` | While it's true, players' claims, restores and choices there get 409 `world_paused` |
| `POST /clans` | `world_id, name` | Any name is up to 100 characters |
| `POST /characters` | `account_id, world_id, clan_id?, name, last_active_at` | Adds a character |
| `PUT /characters/:id/activity` | `last_active_at` | Reports when they last played |
| `PUT /characters/:id/clan` | `clan_id`, or null | Joins or leaves a clan |
| `PUT /characters/:id/respawn` | `bed_id`, or null | Sets or clears their respawn point |
| `POST /characters/:id/items` | `kind, quantity?, chest_id?` | Puts a new item in their inventory, or in their clan's chest. `quantity` is at least 1, which is its default |
| `POST /bases` | `clan_id, plot: {x, y, width, height}` | A base's side is up to 256 cells |
| `DELETE /bases/:id` | | Removes a base with its chests and beds, and frees its ground. Items in those chests go to their owners' storage, and respawn points at those beds are cleared. |
| `POST /bases/:id/chests`, `/bases/:id/beds` | `offset_x, offset_y` | The offset is from the base's north-west cell |
| `DELETE /beds/:id` | | Removes a bed |

| For players | Query or body | What it does |
|-|-|-|
| `GET /upcoming` | | Lists announced mergers' decisions about their characters and their present clans, as `merger_id` and `change` |
| `PUT /characters/:id/new_name` | `name` | Chooses what a character who's to be renamed will be called. Any other gets 409 `no_choice`, and a name with an invisible character gets 400 |
| `POST /characters/:id/keep` | `in_place_of` | Spares a character who's to be shelved, in place of one who was to stay in play. Otherwise it's 409 `no_choice` |
| `GET /notices` | | Lists what mergers changed for them and their clans. `base_moved` and `respawn_moved` are only shown while they have a character in that base's clan |
| `GET /storage` | `world_id?` | Lists their items in storage |
| `POST /storage/:id/claim` | `character_id` | Moves that item to the character's inventory |
| `POST /characters/:id/restore` | `in_place_of?` | Takes a character off the shelf |
| `GET /worlds` | | Lists the worlds, each with `is_paused`. An announced merger's source has its target as `merging_into` |
| `GET /clans`, `/characters`, `/bases` | `world_id?` | Players see every clan, their own characters and their clans' bases, and operators see all |
| `GET /items` | `chest_id?, character_id?` | Likewise |
| `GET /bases/:id`, `/characters/:id/respawn` | | Shows where chests, beds and respawn points are on the map |

A change's `type` is `character_transferred`, `character_renamed`, `character_shelved`,
`clan_renamed`, `base_moved`, `base_dismantled`, `respawn_moved`, `respawn_cleared` or
`item_stored`. src/changes.stet has each one's fields.

## Limits

A merger is one transaction. While one is applied or a binding one is made, other mergers and the
writes in every world wait, but reads go on. A write that has waited about ten minutes gets a 503
with `Retry-After`, so game servers should retry. A merger uses one connection beyond `SQL_POOL`.
The first two of these times were measured while people played.

| Worlds | Changes | Preview | Apply | Memory |
|-|-:|-:|-:|-:|
| 10,000 characters, 4,000 bases and 100,000 items | 26,000 | 0.3 s | 1.5 s | 35 MB |
| 100,000 characters, 40,000 bases and 1,000,000 items | 260,000 | 2.5 s | 15 s | 110 MB |
| A clan of 5,000, with 5,000 bases to move | 10,000 | 0.3 s | 3 s | under 90 MB |
| 3,000,000 items to store | 3,100,000 | 40 s | 130 s | 1.4 GB |
| 10,000,000 items to store, in a binding merger | 10,100,000 | 0.6 s | 9 min | 3.2 GB |

- **A merger of more than about 25,000,000 changes can't be applied,** going by that last row, since
  its request is stopped after 25 minutes. That counts what play has added since it was made.
- **Nor can one that needs more memory** than the server has, or than `STET_MEMORY` allows. Allow
  0.5 KB for each change, and 1.5 KB for an item with the longest kind. An apply that hits either
  limit changes nothing.
- **Planning is stopped with a 500 after 60 s.** For 40,000 bases it usually takes under 2 s. The
  slowest layout that's known takes 40 s: 3,995 shapes just fail to fit between diagonal lines of
  36,864 one-cell bases. With twice as many in the lines, it can't be merged. An ordinary merger is
  planned again when it's applied, and a binding one isn't.
- **`GET /healthz` answers 503 during planning,** so don't restart a server just because that fails.

## What's proved, and what's only tested

A merger reads both worlds, works out a *plan*, and writes that to the database. The proofs cover
the plan, and the order of some steps around it. No SQL is proved.

**These are proved of every plan when it's made,** assuming only that ids are distinct.
src/rules.stet states them exactly.
- No two bases overlap afterward, and each that's left is on the map at its full size.
- A base on the map only loses its ground to one that ends up there, and whose clan was active at
  least as recently. It's only dismantled if such a clan ends up in its way wherever it could go.
- A base that moves passes over no nearer place, unless that's *in use*. It's in use if a clan that
  was active at least as recently ends up there, or one that was no more recently active had built
  there.
- If every base that has to move has some place that isn't in use, nobody makes way. Each then goes
  to the nearest ground that's left by those that stay, and by clans active at least as recently.
- A respawn point is cleared if its character is shelved or its bed's base is dismantled. Any other
  moves exactly as its bed does.
- Characters' names all end up different, and so do clans'. One is only lost to somebody who had it,
  keeps it, and was active at least as recently.
- An account has exactly as many characters shelved as it's over the limit, and keeps nobody in play
  who was less recently active than those.

**These are proved of applying a merger.**
- Only `POST /mergers/:id/apply` carries a plan out, and the notices are made from that same plan.
- An ordinary merger's changes equal those that were read from its preview.
- A binding merger's plan has just the decisions that were read from its list. It transfers just the
  source's characters, and respawn points follow their beds. That play has left room for those
  decisions is only tested.
- The plan stores just the items that were found on the characters that it shelves and in the bases
  that it dismantles, before any base is deleted. Finding them is only tested.

**The database checks these on every write.** Bases don't overlap, names are unique in their world,
and accounts keep to the limit. An item has exactly one place, and is never deleted. A character's
bed exists, and a shelved character has none.

**Everything else is only tested.** That includes:
- A merger reads the right worlds, lists its whole plan, leaves the worlds as that says, and tells
  the right players. Random play and mergers are compared with a plain model (src/model.tests).
- Ties and new names follow the rules above, and a base takes any free ground before it displaces
  anyone.
- Planning finishes without a panic, and a merger finishes while people play.
- A merger, a restore or a removal is done whole or not at all, under simulated crashes and lost
  replies. Races lose no item, and whoever loses one gets the reply that they'd get if they came
  later.
- An item keeps its owner, kind and quantity, and isn't left on a shelved character or in a closed
  world. Only the tests' database checks that at every commit.
- No player can make the preview of two paused worlds stale, or see or change what's another's.
- Only an operator can remove a base or list the accounts, and the steps after a leak work.

## Running the checks

`stet prove` proves the claims. `stet test --scripts` runs the tests, and the scripts in test/ that
try large worlds on the built program. Those in slow/ take about six minutes together, so they're
run separately. `slow/run` runs them all, and `slow/run slow/slowest_map.py` runs one. Each gets an
empty database of its own.
