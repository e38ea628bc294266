# Notes

## Open questions about the spec
None.

## What must always hold
1. No other base overlaps mine, and mine is on the map.
2. My base never has to give way to a less recently active clan's, and is never dismantled for the
   sake of one.
3. None of my items is lost or duplicated. Each is in one chest, one inventory or my own storage.
4. I respawn at my bed, wherever it has moved to, or else my respawn point is cleared.
5. Nobody in my world has my character's name or my clan's. I have no more characters in play there
   than its limit, and a merger shelves none that there's room for.
6. An ordinary merger does exactly what its preview showed, once, or it does nothing.
7. No other player can see or claim what's mine, and only my clan can see where its bases are.
8. While both worlds are paused, nothing that a player sends makes their preview stale.
9. A binding merger carries out exactly the decisions that it lists, and no play, even at the same
   moment, can prevent that.
10. Unless it's cancelled, only my own choices change what I was told will happen to my characters,
    my clan and its bases.
11. No other player is shown what's to happen to my characters, and only my clan can see where its
    bases will be.
12. Only an operator can remove a base.
13. Removing a base leaves every other base standing where it was, with its chests and beds.
14. A base that's been removed takes no ground from anyone in a merger that's made afterward.
15. Only an operator can list the accounts, and that list never shows a token.

For a binding merger, every rule counts activity as it stood when the merger was made.

## Other rules
### Ground
- Bases are settled one at a time, in the order that wins a clash. A base on the map keeps its
  ground unless one ahead of it ends up there. Say A overlaps B, B overlaps C, and they're in that
  order. B has to move for A, so C stays.
- A base that has to move takes the nearest free ground, however far that is. If there's none, it
  takes the nearest place where only bases of strictly less recently active clans stand. Those move
  in their turn, by the same rules, and the ground that they leave is free at once.
- If a base lost its ground to one that then has to make way, it gets that back in its own turn,
  from any base behind it. Until then it stands nowhere, so one ahead of it may take that ground.
- A base is dismantled only if clans at least as recently active leave no room. So one that finds
  none looks again once every equally active clan's base has had its turn.
- The map isn't otherwise repacked, so a clan's small base can take the only ground where its large
  one would fit.
- Bases may touch. They keep their size and aren't turned. Distance is a straight line, and a tie
  goes to the north and then the west.

### Removing a base
- The items in its chests go to their owners' storage in its world, and respawn points at its beds
  are cleared. Nobody gets a notice of either.
- If a pending merger is to move or dismantle it, the removal gets `merger_pending`, even before
  that's announced. It can be sent again once the merger is applied or cancelled.
- Any other base can be removed while a merger is pending. That alters no decision, so a base that
  was to move or be dismantled for its sake still is, and builders may take the ground.
- Saved previews, applied and cancelled mergers, and notices go on naming a removed base.
- Its id isn't used again, and nor are its chests' or its beds'.

### Pauses
- A claim, a restore or a choice gets `world_paused` if its item's storage or a character that it
  names is in a paused world. That comes before any other 409, and after the 404 for what isn't the
  caller's. It goes for an operator's own characters too.
- A merger neither starts nor ends a pause, in either world.

### Binding mergers
- Ground, names and places are reserved from when the merger is made, even if it's never announced.
- Builders in the other world may take ground that a base is to leave, if none is to move there.
- A player may choose the name that their character is already to get, or another spelling of it,
  unless it has a default ignorable character. A character who's to be shelved can be given a new
  name too, and keeping one doesn't alter a name.
- A character who was added after the merger was made can be shelved in place of another.
- A cancelled merger goes on listing its decisions as they last stood, and keeps its `announced_at`.
  Players get no notice that it was cancelled.
- Applying a merger that's already been applied gets 200, even while another is pending.
- A `next` from a pending merger's changes gets 400 once it's applied, since the list is a new one.

### Notices
- Notices about a clan or its bases go to those who are its members when the merger is applied.
- A `base_moved` or `respawn_moved` notice is shown only while its account has a character, shelved
  or not, in the clan whose base moved. That holds even if the base has since been dismantled.

### The rest
- A clan was last active when any of its present members last was, shelved or not. One with no
  members counts as the least recently active.
- One order decides who keeps ground, a name or a place in play, so a player in the world that stays
  open can be renamed or shelved too.
- Names clash if they differ only in case, or in how an accent was typed. A new name that somebody
  already has gets the id again, as in `Ash#2#2`, and it may be longer than 100 characters.
- Names that only look alike don't clash, such as `Ash` with and without a zero-width space, or
  Turkish `IŞIK` and `Işık`. A name that a game server sends can be wholly invisible.
- A preview is kept for ever, even if it's stale.
- Activity only moves forward. A time before 1970, or over a minute in the future, is refused.
- A shelved character keeps their name and clan, and doesn't count toward the limit. They can't
  carry items or have a bed. A later merger leaves them shelved, even if there's room then.
- A character who makes way for a restored one is shelved just as in a merger.
- A character's bed has to be in their clan's base. Leaving the clan clears their respawn point.
- An item belongs to an account, even in a clan's chest. It stays in that chest if its owner leaves
  the clan or is shelved.
- Storage belongs to a world, and goes along when that's merged. An item can only be claimed by a
  character in that world. It's claimed whole, and never expires.
- `ADMIN_TOKEN` signs in as account 1. A token that's issued for that account works beside it, and
  neither is ended by replacing the other.
- Every player can list the worlds and the clans.
- A player can infer a little about others. Losing ground shows that another base stands there,
  losing a name shows that somebody has it, and gaps in ids show how many other rows there are.
  Being refused a new name shows that somebody will have it, and `merger_pending` shows that a
  merger is coming, even before it's announced.
