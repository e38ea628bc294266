# Notes

## Open questions about the spec
None.

## What must always hold
1. No other base overlaps mine, and mine is on the map.
2. My base never has to give way to a less recently active clan's, and is never dismantled for the
   sake of one.
3. None of my items is lost or duplicated. Each is in one chest, one inventory or my own storage.
4. I respawn at my bed, wherever it has moved to, or else my respawn point is cleared.
5. Nobody in my world has my character's name or my clan's. I have no more characters in play there
   than its limit, and a merger shelves none that there's room for.
6. An ordinary merger does exactly what its preview showed, once, or it does nothing. While both
   worlds are paused, nothing that a player sends makes that preview stale.
7. Unless it's cancelled, a binding merger carries out exactly the decisions that it lists, and no
   play, even at the same moment, can prevent that. Only my own choices change what I was told will
   happen to my characters, my clan and its bases.
8. No other player can see or claim what's mine, or see what's to happen to my characters. Only my
   clan can see where its bases are, or will be.
9. Only an operator can remove a base. That leaves every other base where it was, with its chests
   and beds, and the removed one takes no ground from anyone in a merger that's made afterward.
10. Only an operator can list the accounts, and that list never shows a token.

For a binding merger, every rule counts activity as it stood when the merger was made.

## Other rules
### Activity
- A clan was last active when any of its present members last was, shelved or not. One with no
  members counts as the least recently active.
- Activity only moves forward. A time before 1970, or over a minute in the future, is refused.

### Ground
- Bases are settled one at a time, in the order that wins a clash, whatever their size. So a clan's
  hut can take the only ground where its later hall would fit.
- A base on the map keeps its ground unless one ahead of it ends up there. Say A overlaps B, B
  overlaps C, and they're in that order. B has to move for A, so C stays.
- A base that has to move takes free ground however far away that is. It only displaces strictly
  less recently active clans, and the ground that they leave is free at once.
- If a base lost its ground to one that then has to make way, it gets that back in its own turn,
  from any base behind it. Until then it stands nowhere, so one ahead of it may take that ground.
- A base that finds no room looks again once every equally active clan's base has had its turn.
- Bases may touch. They keep their size and aren't turned. Distance is a straight line, and a tie
  goes to the north and then the west.
- When a base is removed, its items go to storage in its world, and nobody gets a notice. Its id
  isn't used again, and nor are its chests' or its beds'.

### Names
- Two names clash just if they're the same apart from case, or how an accent was typed. So Turkish
  `IŞIK` and `Işık` don't, and nor does `Ash` with and without a zero-width space.
- A new name that somebody already has gets the id again, as in `Ash#2#2`, and it may be longer than
  100 characters.
- A player can't choose a name that has a character that Unicode calls default ignorable, such as a
  zero-width space, a joiner or a variation selector. A Cyrillic А or an empty Braille pattern
  passes, and a name that a game server sends may have any of these.

### Characters and items
- A shelved character keeps their name and clan, and can win a clash for that name. They don't count
  toward the limit, and can't carry items or have a bed. A later merger leaves them shelved, even if
  there's room then.
- A character who makes way for a restored one is shelved just as in a merger.
- A character's bed has to be in their clan's base. Leaving the clan clears their respawn point.
- An item belongs to an account, even in a clan's chest. It stays in that chest if its owner leaves
  the clan or is shelved.
- Storage belongs to a world, and goes along when that's merged. An item can only be claimed by a
  character in that world. It's claimed whole, and never expires.

### Pauses
- A claim, a restore or a choice gets `world_paused` if its item's storage or a character that it
  names is in a paused world. That comes before any other 409, and after the 404 for what isn't the
  caller's. It goes for an operator's own characters too. A merger neither starts nor ends a pause.

### Binding mergers
- A merger's reservations and refusals start when it's made, even if it's never announced.
- Builders in the other world may take ground that a base is to leave, if none is to move there.
- A game server whose removal of a base is refused has to send it again once the merger is applied
  or cancelled. Until then that base keeps its ground, and its chests keep their items.
- A removal that's accepted alters no decision. So a base that was to move or be dismantled for the
  removed one's sake still is, and builders may take the ground.
- A player may choose the name that their character is already to get, or another spelling of it, if
  it has nothing invisible. A character who's to be shelved can be given a new name too, and keeping
  one doesn't alter a name.
- A character who was added after the merger was made can be shelved in place of another.
- A cancelled merger goes on listing its decisions as they last stood, and keeps its `announced_at`.
  Players get no notice of that, and their choices don't carry over to another merger.
- A `next` from a pending merger's changes gets 400 once it's applied, since the list is a new one.

### Previews and notices
- Previews and notices are kept for ever, even if they're stale or name a base that's been removed.
- Applying a merger that's already been applied gets 200, even while another is pending.
- Notices about a clan or its bases go to those who are its members when the merger is applied.
- A shelved character in the clan is enough to be shown `base_moved` and `respawn_moved`. Those need
  a character there even if the base has since been dismantled.

### Access
- `ADMIN_TOKEN` signs in as account 1. A token that's issued for that account works beside it, and
  neither is ended by replacing the other.
- A player can infer a little about others. Losing ground shows that another base stands there,
  losing a name shows that somebody has it, and gaps in ids show how many other rows there are.
  Being refused a new name shows that somebody will have it, and `merger_pending` shows that a
  merger is coming, even before it's announced.
