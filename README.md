# Joining two game worlds

A survival game's administration service, over HTTP and on Postgres. It folds a quiet world (the
source) into another (the target) without costing its players their progress.

The target keeps its map and its limit on characters. Each clash is won by the more recently active,
then by whoever is in the target already, and then by whoever was added first.

- **Ground.** A base that loses its ground, or is off the target's map, moves to the nearest free
  ground with its chests and beds. If there's none, it takes the nearest place where only less
  recently active clans stand, and they move in their turn. If that fails too it's dismantled: its
  items go to their owners' storage, and its respawn points are cleared.
- **Names.** A character or a clan that loses its name gets its id added, as in `Ash#17`.
- **Characters.** Those beyond their account's limit are shelved. Their inventory goes to storage,
  and their respawn point is cleared. The player can restore one in place of another.

## Running it

Build it with `stet build`, and start it on Postgres 14 or later. It creates its own tables, and
listens on `HOST` and `PORT`, which are 127.0.0.1 and 8080 by default.

    export ADMIN_TOKEN=$(openssl rand -hex 16)
    kit/bin/with-database tmp/main &    # or set DATABASE_URL, and run tmp/main

To upgrade, stop every copy of the older build first. It would ignore pauses, and any notices that
it sent meanwhile would be shown to a clan's former members.

This adds two worlds, in each of which Ann has a character called Ash:

    api() { curl -s $3 "127.0.0.1:8080$1" -H "Authorization: Bearer $TOKEN" ${2:+--json "$2"}; echo; }
    TOKEN=$ADMIN_TOKEN
    api /worlds '{"name":"Quiet","width":500,"height":500,"character_limit":1}'
    api /worlds '{"name":"Busy","width":500,"height":500,"character_limit":1}'
    api /accounts '{"name":"ann","role":"player"}'
    api /characters '{"account_id":2,"world_id":1,"name":"Ash","last_active_at":"2026-01-01T00:00:00Z"}'
    api /characters '{"account_id":2,"world_id":2,"name":"Ash","last_active_at":"2026-06-01T00:00:00Z"}'
    api /characters/1/items '{"kind":"axe"}'

To merge them, pause both worlds, preview, apply, and then end the target's pause. A pause stops
players' claims and restores. It doesn't stop the game servers' writes, so pause those too.

    api /worlds/1/paused '{"is_paused":true}' -XPUT
    api /worlds/2/paused '{"is_paused":true}' -XPUT
    api /mergers '{"source_world_id":1,"target_world_id":2}'
    api /mergers/1/changes
    api /mergers/1/apply '{}'
    api /worlds/2/paused '{"is_paused":false}' -XPUT

Ann then sees that her older Ash was renamed and shelved, and claims the axe for the other:

    TOKEN=$(api /accounts/2/token '{}' | cut -d'"' -f4)
    api /notices
    api /storage
    api /storage/1/claim '{"character_id":2}'

## Routes

Every call needs a bearer token, apart from `GET /healthz`. Bodies are JSON, and `?` marks what's
optional. A list is `{"items": […], "next": "…"}`, and takes `limit` and `after` in its query. An
error is `{"error": "…"}`, and most conflicts have a `code` too. A write can be repeated safely with
an `Idempotency-Key` header.

| For operators and game servers | Body | What it does |
|-|-|-|
| `POST /mergers` | `source_world_id, target_world_id` | Previews a merger, and changes neither world |
| `GET /mergers`, `/mergers/:id`, `/mergers/:id/changes` | | Shows mergers, and all that one would do or did |
| `POST /mergers/:id/apply` | | Carries it out once, and closes the source. It's 409 `stale_preview` if play has since altered what it would do |
| `POST /accounts` | `name, role` | The role is `player` or `operator` |
| `POST /accounts/:id/token` | | Issues a token, and ends the last one. Even a repeat issues a new one |
| `POST /worlds` | `name, width, height, character_limit` | A map's side is up to 65,536 cells |
| `PUT /worlds/:id/paused` | `is_paused` | While it's true, players' claims and restores there get 409 `world_paused` |
| `POST /clans` | `world_id, name` | Any name is up to 100 characters |
| `POST /characters` | `account_id, world_id, clan_id?, name, last_active_at` | |
| `PUT /characters/:id/activity` | `last_active_at` | |
| `PUT /characters/:id/clan` | `clan_id`, or null | |
| `PUT /characters/:id/respawn` | `bed_id`, or null | |
| `POST /characters/:id/items` | `kind, quantity?, chest_id?` | Puts a new item in their inventory, or in their clan's chest |
| `POST /bases` | `clan_id, plot: {x, y, width, height}` | A base's side is up to 256 cells |
| `POST /bases/:id/chests`, `/bases/:id/beds` | `offset_x, offset_y` | The offset is from the base's north-west cell |
| `DELETE /beds/:id` | | |

| For players | Query or body | What it does |
|-|-|-|
| `GET /notices` | | Lists what mergers changed for them and their clans. `base_moved` and `respawn_moved` are only shown while they have a character in that base's clan |
| `GET /storage` | `world_id?` | Lists their items in storage |
| `POST /storage/:id/claim` | `character_id` | Moves that item to the character's inventory |
| `POST /characters/:id/restore` | `in_place_of?` | Takes a character off the shelf |
| `GET /worlds` | | Lists the worlds, each with `is_paused` |
| `GET /clans`, `/characters`, `/bases` | `world_id?` | Players see their own characters and their clans' bases, and operators see all |
| `GET /items` | `chest_id?, character_id?` | Likewise |
| `GET /bases/:id`, `/characters/:id/respawn` | | Shows where chests, beds and respawn points are on the map |

A change's `type` is `character_transferred`, `character_renamed`, `character_shelved`,
`clan_renamed`, `base_moved`, `base_dismantled`, `respawn_moved`, `respawn_cleared` or
`item_stored`. src/changes.stet has each one's fields.

## Large worlds

A merger is one transaction. Writes in any world may wait for it, at worst for a little over a
minute, or get a 503 with `Retry-After`, so game servers should retry. These were measured while
people played in both worlds, with more players giving the longer times:

| Characters | Bases | Items | Preview | Apply | Memory |
|-:|-:|-:|-:|-:|-:|
| 10,000 | 4,000 | 100,000 | 0.7 s | 4 s | 40 MB |
| 100,000 | 40,000 | 1,000,000 | 6 to 16 s | 40 to 70 s | 220 MB |

During play an apply may need several tries, and at the larger size each takes about 25 s. If one
would take over a minute, pause the game servers of every world first, or their writes can keep the
merger from finishing. Large clans add to the time, since each member is told of each base: 1,000
members with 1,000 bases to move take 22 s.

Planning keeps one core busy, for up to about 8 s with 40,000 bases, or 15 s if most are only a few
cells a side and have to make way. `GET /healthz` answers 503 meanwhile, so don't restart a server
just because that fails.

## What's proved, checked and tested

**Proved of every merger's plan,** for any characters, clans, bases and beds with distinct ids
(src/rules.stet states these, and `decide` in src/deciding.stet claims them):
- No two bases overlap afterward, and each that's left is on the map at its full size.
- A base that's on the map only loses its ground to one that ends up there, and whose clan was
  active at least as recently. Every member counts toward that, shelved or not.
- A base is only dismantled if clans that were active at least as recently end up on some of every
  place where it could have gone.
- When a base moves, every nearer place is in use: a clan that was active at least as recently ends
  up there, or one that was no more recently active had built there.
- Unless some base has to move and finds every place in use, nobody makes way. A base then only
  loses its ground to one that stays where it is, and goes to the nearest ground that's left by the
  bases that stay and by clans that were active at least as recently.
- A respawn point is cleared if its character is shelved or its bed's base is dismantled. Any other
  is kept, and is shown to move exactly as its bed does.
- Characters' names all end up different, and so do clans'. One is only lost to somebody who had it,
  keeps it, and was active at least as recently.
- An account has exactly as many characters shelved as it's over the limit. They were in play, and
  it keeps nobody in play who was less recently active.

**Proved of the steps around that plan:**
- It stores just the items that were found on the characters that it shelves and in the bases that
  it dismantles. The step that stores them runs before any base is deleted.
- Only `POST /mergers/:id/apply` carries a plan out, and only after checking that its changes equal
  the saved preview's. The notices are then made from those same changes.

No SQL is proved, so reading the right worlds, finding those items, and saving the plan, its preview
and its notices are only tested. So are these:
- The preview lists everything in the plan, and everyone who's transferred.
- Each notice goes to the right players.
- A new name is the old one with its id added.
- On a map that runs out of free ground, each base still takes any that's free before it displaces
  anyone, and otherwise takes the nearest place that it may.
- Planning finishes, without a panic. It's tried on crowded maps, with bases of every size.

**Checked by the database on every write:** bases don't overlap, names are unique in their world,
accounts keep to the limit, a character's bed exists, and a shelved character has none. An item has
exactly one place and is never deleted, and a chest can't be deleted while it holds one.

**Only tested:**
- The server agrees with a plain model (src/model.tests) through two mergers of generated worlds,
  with claims, restores, pauses and other play around them. That compares every clan, character,
  base, item and respawn point, the previews and each player's notices. It covers who wins a tie,
  too.
- An item keeps its owner, kind and quantity, and isn't left on a shelved character or in a closed
  world. A character's bed is in their clan's base, and a saved base is on its map. The tests'
  database checks these at every commit (src/tripwires.tests), but the real one doesn't.
- A merger or a restore is done whole or not at all, under simulated crashes and lost replies. For a
  merger, about half of the possible faults are tried.
- An item is claimed once, and play that races a merger or a restore loses nothing. Whoever loses a
  race for ground, a name, a place or an item gets the same reply as if they'd come later. With
  twelve callers in such a race, none waits 2 s.
- Nothing that a player sends makes the preview of two paused worlds stale, even if it races the
  pause. A player's route can only get rows to write through the check for a pause
  (src/access.stet).
- A merger that takes under a minute finishes while people play, in its worlds or in another.
- Players can't see or change what's another's. Where a clan builds, where a merger put its base,
  what kind of item a player has, and whom they've restored make no difference to the replies of an
  outsider, even a former member. NOTES.md says what a merger and the ids do give away.
