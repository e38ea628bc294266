# Joining two game worlds

A survival game's administration service, over HTTP and on Postgres. It folds a quiet world (the
source) into another (the target) without costing its players their progress.

The target keeps its map and its limit on characters. Each clash is won by the more recently active,
then by whoever is in the target already, and then by whoever was added first. So a player in either
world can lose one.

- **Ground.** A base that loses its ground, or is off the target's map, moves to the nearest free
  ground with its chests and beds. If there's none, it takes the nearest place where only less
  recently active clans stand, and they move in their turn. If that fails too it's dismantled: its
  items go to their owners' storage, and its respawn points are cleared.
- **Names.** A character or a clan that loses its name gets its id added, as in `Ash#17`.
- **Characters.** Those beyond their account's limit are shelved. Their inventory goes to storage,
  and their respawn point is cleared. The player can restore one in place of another.

## Running it

Build it with `stet build`, and start it on Postgres 14 or later. It creates its own tables, and
listens on `HOST` and `PORT`, which are 127.0.0.1 and 8080 by default.

    export ADMIN_TOKEN=$(openssl rand -hex 16)
    kit/bin/with-database tmp/main &    # or set DATABASE_URL, and run tmp/main

To upgrade, stop every copy of the older build first. It wouldn't wait for a merger or show a new
clan notice, and it can't be started again afterward.

This adds two worlds, in each of which Ann has a character called Ash:

    api() { curl -s $3 "127.0.0.1:8080$1" -H "Authorization: Bearer $TOKEN" ${2:+--json "$2"}; echo; }
    TOKEN=$ADMIN_TOKEN
    api /worlds '{"name":"Quiet","width":500,"height":500,"character_limit":1}'
    api /worlds '{"name":"Busy","width":500,"height":500,"character_limit":1}'
    api /accounts '{"name":"ann","role":"player"}'
    api /characters '{"account_id":2,"world_id":1,"name":"Ash","last_active_at":"2026-01-01T00:00:00Z"}'
    api /characters '{"account_id":2,"world_id":2,"name":"Ash","last_active_at":"2026-06-01T00:00:00Z"}'
    api /characters/1/items '{"kind":"axe"}'

### Merging with notice

Make a *binding* merger, review it, and announce it. It's *pending* until you apply it, or cancel it
with `POST /mergers/1/cancel`.

    api /mergers '{"source_world_id":1,"target_world_id":2,"is_binding":true}'
    api /mergers/1/changes
    api /mergers/1/announce '{}'

Ann sees that her older Ash is to be renamed and shelved. She picks the name, and has the other one
shelved instead:

    TOKEN=$(api /accounts/2/token '{}' | cut -d'"' -f4)
    api /upcoming
    api /characters/1/new_name '{"name":"Rowan"}' -XPUT
    api /characters/1/keep '{"in_place_of":2}'

On the day, apply it. That's never stale, and needs no pause.

    TOKEN=$ADMIN_TOKEN
    api /mergers/1/apply '{}'

A pending merger lists just its *decisions*: who's renamed or shelved, and which bases are moved or
dismantled. They go by activity as it stood when the merger was made, and only players' choices
alter them. Transfers, respawn points and stored items are worked out at the apply, and the merger
then lists those too. Meanwhile play goes on in both worlds, apart from these 409s:

| Code | For |
|-|-|
| `ground_reserved` | A new base that's off the target's map, or overlaps where a base will stand afterward |
| `name_taken` | A new character, a new clan or a chosen name, if another will have that name afterward |
| `merger_pending` | A new character who'd put their account over the target's limit, any restore, removing a base that's to be moved or dismantled, and binding or applying another merger of either world |

A game server whose removal is refused has to send it again once the merger is applied or cancelled.
Until then that base keeps its ground, and its chests keep their items.

A chosen name gets 400 if it has a character that Unicode calls default ignorable, such as a
zero-width space, a joiner or a variation selector. Visible look-alikes, such as a Cyrillic А, still
pass, and so do blanks that Unicode doesn't call that, such as the empty Braille pattern. Names that
game servers send may have any of these.

### Merging at once

An ordinary merger goes stale if play alters it. So pause both worlds, preview, apply, and then end
the target's pause, since a merger neither starts nor ends one. A pause stops players' claims,
restores and choices. It doesn't stop the game servers' writes, so pause those too. This starts from
the same two worlds, before any merger:

    api /worlds/1/paused '{"is_paused":true}' -XPUT
    api /worlds/2/paused '{"is_paused":true}' -XPUT
    api /mergers '{"source_world_id":1,"target_world_id":2}'
    api /mergers/1/changes
    api /mergers/1/apply '{}'
    api /worlds/2/paused '{"is_paused":false}' -XPUT

Ann then sees that her older Ash was renamed and shelved, and claims the axe for the other:

    TOKEN=$(api /accounts/2/token '{}' | cut -d'"' -f4)
    api /notices
    api /storage
    api /storage/1/claim '{"character_id":2}'

### If ADMIN_TOKEN leaks

Replacing it doesn't end the tokens that it issued, and any operator's token can issue more. So:

1. Stop every copy of the service. Start one with a new `ADMIN_TOKEN`, where only you can reach it,
   so that the intruder can't undo the next steps as you take them.
2. List the operators with `GET /accounts?role=operator`, following `next` to the last page.
3. Send `POST /accounts/:id/token` for every one of them, including account 1. That ends its last
   token. Hand the new ones to your own staff and game servers, and throw the others away.
4. Start every copy with the new `ADMIN_TOKEN`.

Players' tokens go on working, and so does any that the intruder issued for a player. That will have
ended the player's own, so issue another to anyone who's been signed out, and for any account in
`GET /accounts?role=player` that you don't know.

## Routes

Every call needs a bearer token, apart from `GET /healthz`. Bodies are JSON, and `?` marks what's
optional. A list is `{"items": […], "next": "…"}`, and takes `limit` and `after` in its query. An
error is `{"error": "…"}`, and most conflicts have a `code` too. A write can be repeated safely with
an `Idempotency-Key` header.

| For operators and game servers | Body | What it does |
|-|-|-|
| `POST /mergers` | `source_world_id, target_world_id, is_binding?` | Previews a merger, and changes nothing in either world. A binding one reserves what it needs |
| `GET /mergers`, `/mergers/:id`, `/mergers/:id/changes` | | Shows mergers, and all that one would do or did. A pending one lists just its decisions |
| `POST /mergers/:id/announce` | | Shows a pending merger to players, and lets them choose. Any other gets 409 `not_pending` |
| `POST /mergers/:id/cancel` | | Frees all that a pending merger reserved. Any other gets 409 `not_pending` |
| `POST /mergers/:id/apply` | | Carries it out once, and closes the source. An ordinary one gets 409 `stale_preview` if play has since altered what it would do, and a cancelled one `not_pending` |
| `GET /accounts` | `role?`, in the query | Lists each account's `id`, `name` and `role`, in order of id |
| `POST /accounts` | `name, role` | The role is `player` or `operator` |
| `POST /accounts/:id/token` | | Issues a token, and ends the last one. Even a repeat issues a new one |
| `POST /worlds` | `name, width, height, character_limit` | A map's side is up to 65,536 cells |
| `PUT /worlds/:id/paused` | `is_paused` | While it's true, players' claims, restores and choices there get 409 `world_paused` |
| `POST /clans` | `world_id, name` | Any name is up to 100 characters |
| `POST /characters` | `account_id, world_id, clan_id?, name, last_active_at` | |
| `PUT /characters/:id/activity` | `last_active_at` | |
| `PUT /characters/:id/clan` | `clan_id`, or null | |
| `PUT /characters/:id/respawn` | `bed_id`, or null | |
| `POST /characters/:id/items` | `kind, quantity?, chest_id?` | Puts a new item in their inventory, or in their clan's chest |
| `POST /bases` | `clan_id, plot: {x, y, width, height}` | A base's side is up to 256 cells |
| `DELETE /bases/:id` | | Removes a base with its chests and beds, and frees its ground. Items in those chests go to their owners' storage, and respawn points at those beds are cleared. If a pending merger is to move or dismantle it, that's 409 `merger_pending` |
| `POST /bases/:id/chests`, `/bases/:id/beds` | `offset_x, offset_y` | The offset is from the base's north-west cell |
| `DELETE /beds/:id` | | |

| For players | Query or body | What it does |
|-|-|-|
| `GET /upcoming` | | Lists announced mergers' decisions about their characters and their present clans, as `merger_id` and `change` |
| `PUT /characters/:id/new_name` | `name` | Chooses what a character who's to be renamed will be called. Any other gets 409 `no_choice` |
| `POST /characters/:id/keep` | `in_place_of` | Spares a character who's to be shelved, in place of one who was to stay in play. Otherwise it's 409 `no_choice` |
| `GET /notices` | | Lists what mergers changed for them and their clans. `base_moved` and `respawn_moved` are only shown while they have a character in that base's clan |
| `GET /storage` | `world_id?` | Lists their items in storage |
| `POST /storage/:id/claim` | `character_id` | Moves that item to the character's inventory |
| `POST /characters/:id/restore` | `in_place_of?` | Takes a character off the shelf |
| `GET /worlds` | | Lists the worlds, each with `is_paused`. An announced merger's source has its target as `merging_into` |
| `GET /clans`, `/characters`, `/bases` | `world_id?` | Players see every clan, their own characters and their clans' bases, and operators see all |
| `GET /items` | `chest_id?, character_id?` | Likewise |
| `GET /bases/:id`, `/characters/:id/respawn` | | Shows where chests, beds and respawn points are on the map |

A change's `type` is `character_transferred`, `character_renamed`, `character_shelved`,
`clan_renamed`, `base_moved`, `base_dismantled`, `respawn_moved`, `respawn_cleared` or
`item_stored`. src/changes.stet has each one's fields.

## Large worlds

A merger is one transaction. Writes in every world wait while one is applied or a binding one is
made, and mergers take turns. Reads go on. A write that has waited about ten minutes gets a 503 with
`Retry-After`, so game servers should retry. A merger uses one connection beyond `SQL_POOL`.

The first two of these were measured while people played in both worlds. A binding merger takes
about as long, and so does one that comes just after a larger one.

| Worlds | Changes | Preview | Apply | Memory |
|-|-:|-:|-:|-:|
| 10,000 characters, 4,000 bases and 100,000 items | 26,000 | 0.3 s | 1.5 s | 35 MB |
| 100,000 characters, 40,000 bases and 1,000,000 items | 260,000 | 2.5 s | 15 s | 110 MB |
| A clan of 5,000, with 5,000 bases to move | 10,000 | 0.3 s | 3 s | under 90 MB |
| 3,000,000 items to store | 3,100,000 | 40 s | 130 s | 1.4 GB |
| 10,000,000 items to store, in a binding merger | 10,100,000 | 0.6 s | 9 min | 3.2 GB |

**A merger of more than about 25,000,000 changes can't be applied,** going by that last row, since a
request is stopped after 25 minutes. Nor can one that needs more memory than the server has, or than
`STET_MEMORY` allows. Allow 0.5 KB for each change, and 1.5 KB for an item with the longest kind.
Such an apply changes nothing. A binding merger's size counts the characters and the items that play
has added since it was made.

While a merger of 100,000 characters is pending, a new base takes about 25 ms. Other play, choices
and `/upcoming` take about 5 ms or less. So does removing a base, though one with 32,768 each of
chests, beds and items takes about 1 s.

Planning 40,000 bases usually takes under 2 s, even with long walls moving in among scattered huts.
It's slowest when bases of many shapes just fail to fit between diagonal lines. Say the target is
3,072 cells a side, with a one-cell base wherever x + y is a multiple of 256, which makes 36,864:

| Moving in | Planning |
|-|-:|
| 4,000 bases of any size, at random | 4 s |
| One of each of the 255 shapes whose width and height add up to 258 | 9 s |
| **The slowest that's known:** 3,995 bases of different shapes, whose width and height add up to 274 at first, and then to less and less, down to 258 | 40 s |

slow/slowest_map.py builds the last two. Their time goes with the number of bases in the lines, and
planning is stopped with a 500 after 60 s. So with twice as many, that last one can't be merged.
An ordinary merger is planned again when it's applied, and a binding one isn't.

Planning keeps one core busy. `GET /healthz` answers 503 meanwhile, so don't restart a server just
because that fails.

## What's proved, checked and tested

A merger reads both worlds, works out a *plan* of what to change, and then writes that to the
database. The proofs cover the plan, and the order of some steps around it. No SQL is proved, so the
reading and the writing are only tested.

**Proved of every merger's plan when it's made** (src/rules.stet states these, and `decide` in
src/deciding.stet claims them). They assume only that ids are distinct. A clan was last active when
any of its members last was, shelved or not.
- No two bases overlap afterward, and each that's left is on the map at its full size.
- A base that's on the map only loses its ground to one that ends up there, and whose clan was
  active at least as recently.
- A base is only dismantled if, wherever it could have gone, a clan that was active at least as
  recently ends up in its way.
- A base that moves passes over no nearer place, unless that's *in use*. A place is in use if a clan
  that was active at least as recently ends up there, or if one that was no more recently active
  had built there.
- If every base that has to move has some place that isn't in use, nobody makes way. A base then
  only loses its ground to one that stays put. It goes to the nearest ground that's left by those
  that stay, and by clans that were active at least as recently.
- A respawn point is cleared if its character is shelved or its bed's base is dismantled. Any other
  is kept, and is shown to move exactly as its bed does.
- Characters' names all end up different, and so do clans'. One is only lost to somebody who had it,
  keeps it, and was active at least as recently.
- An account has exactly as many characters shelved as it's over the limit. They were in play, and
  it keeps nobody in play who was less recently active.

**Proved of a binding merger's plan when it's applied,** after any play and choices:
- It has every decision that was read from the merger's list, and no other.
- It lists just the source's characters as transferred, and respawn points follow their beds as
  above.

The rules for ground, names and the limit aren't proved again at that point. That play and choices
leave room for the decisions is only tested, though the database refuses an overlap, a duplicate
name or an account that's over its limit.

**Proved of applying either kind:**
- The plan stores just the items that were found on the characters that it shelves and in the bases
  that it dismantles. The step that stores them runs before any base is deleted.
- Only `POST /mergers/:id/apply` carries a plan out. For an ordinary merger, it first checks that
  the plan's changes equal the saved preview's. For a binding one, it saves them as the merger's
  list. The notices are then made from those same changes.

**The rest of a merger is only tested:**
- It reads the right worlds, and finds all the items that have to be stored.
- The worlds end up as the plan says, with everything in the source moved to the target.
- Its preview or list shows everything in the plan and everyone who's transferred, and is saved and
  read back unchanged.
- Each change is told to the right players.
- A tie goes to the target's resident, and then to whoever was added first.
- A new name is the old one with its id added.
- Even when some base finds no free ground or is too large for the map, each takes any that's free
  before it displaces anyone, and otherwise takes the nearest place that it may.
- Planning finishes, without a panic. It's timed on crowded maps and on sparse ones, with bases of
  every size.
- It can be applied however play has grown its clans and their items, up to the sizes given above.
  slow/ has the largest of those tests, which `stet test` doesn't run. `slow/run` does.

**Checked by the database on every write:** bases don't overlap, names are unique in their world,
accounts keep to the limit, a character's bed exists, and a shelved character has none. An item has
exactly one place and is never deleted, and a chest can't be deleted while it holds one. No
two characters, or two clans, are to get the same new name from a pending merger.

**What else is only tested:**
- The server agrees with a plain model (src/model.tests) through two mergers of generated worlds,
  with claims, restores, pauses and other play around them. That compares every clan, character,
  base, item and respawn point, the previews and each player's notices. Another run does the same
  for binding mergers, with choices, refusals and `/upcoming`.
- Play and choices leave room for a pending merger's decisions, and a player's choices alter only
  their own. That's also tried with play that races other play, or the making or the applying of the
  merger.
- An item keeps its owner, kind and quantity, and isn't left on a shelved character or in a closed
  world. A character's bed is in their clan's base, and a saved base is on its map. The tests'
  database checks these at every commit (src/tripwires.tests), but the real one doesn't.
- A merger or a restore is done whole or not at all, under simulated crashes and lost replies. For a
  merger, only some of the possible faults are tried.
- An item is claimed once, and play that races a merger or a restore loses nothing. Whoever loses a
  race for ground, a name, a place or an item gets the same reply as if they'd come later. With
  twelve callers in such a race, none waits 2 s.
- Only an operator can remove a base. That leaves every other base as it was, puts the items from
  its chests in their owners' storage, and frees its ground for builders and later mergers. It's
  done whole or not at all under faults, and is tried in races with play in that base, and with the
  making and the applying of a merger. The model's play removes bases too.
- Nothing that a player sends makes the preview of two paused worlds stale, even if it races the
  pause. A player's route can only get rows to write through the check for a pause
  (src/access.stet).
- A merger finishes while people play, in its worlds or in another. That's tried with ordinary ones
  that take up to 50 s, and binding ones that take up to three minutes. One takes about as long
  as usual just after a larger one, and reads don't wait for it.
- A chosen name with a default ignorable character is refused.
- Only an operator can list the accounts, and each has just its id, name and role. The steps after a
  leak end the old `ADMIN_TOKEN` and every operator's token.
- Players can't see or change what's another's. Where a clan builds, where a merger put or will put
  its base, what kind of item a player has, whom they've restored and what they've chosen make no
  difference to the replies of an outsider, even a former member. NOTES.md says what a merger, a
  refused name and the ids do give away.
