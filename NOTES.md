# Notes

## Open questions about the spec
- **Should an active clan's base be dismantled while an idle clan's stays?** Today it can be. A base
  that has to move never displaces one that can stay, even one whose clan has no members. On an 8 by
  4 map, a 4 by 4 base at x = 5 is dismantled if an abandoned 3 by 4 one stands at x = 3. Nor is
  the map repacked, so a clan's small base can take the only ground where its large one would fit.
  The alternative is to move less active or smaller bases aside, which would move more of them.
- **Should one player be able to hold up a merger?** Today they can. Any play that alters the plan
  makes the preview stale, and a player with a shelved character can do that at will, by restoring
  them. Pausing the game servers doesn't stop that. The alternatives are to freeze both worlds from
  the preview on, or to let an operator apply the plan as it then is.
- **Should a former member keep their notices about a clan's bases?** Today they do, so they can
  still read where a merger put one. The alternative is to hide those when they leave.
- **Should names that only look alike clash?** Today they don't. `Ash` can share a world with `Ash`
  followed by a zero-width space, and a name can be wholly invisible. Turkish `IŞIK` and `Işık`
  count as different too. A stricter rule would have to rename some who are already playing.
- **How long is a preview kept?** Today for ever, even if it's stale. At 100,000 characters, each
  has about 260,000 rows.
- **How near is "nearby"?** A base goes to the nearest free ground, however far that is, since a
  long move costs less progress than a lost base. The preview shows every move. Only a base that
  fits nowhere is dismantled.
- **What if a base wins one contest and loses another?** Say A overlaps B, B overlaps C, and A's
  clan is the most recently active and C's the least. B has to move for A, so it no longer contests
  anything, and C stays. The same goes for a base that has to move because it's off the new map.
- **Who keeps a duplicate name, and which characters are shelved?** The spec only says who keeps
  ground. The same order decides all three, so a player in the world that stays open can be renamed
  or shelved too.
- **When was a clan last active?** When any of its present members last was, shelved or not.
- **May a player infer anything about others?** Today they can. Losing ground shows that another
  base stands there, losing a name shows that somebody has it, and ids count up, so their gaps show
  how many other rows there are.

## What must always hold
1. No other base overlaps mine, and mine is on the map.
2. My base never loses its ground to a less recently active clan's.
3. None of my items is lost or duplicated. Each is in one chest, one inventory or my own storage.
4. I respawn at my bed, wherever it has moved to, or else my respawn point is cleared.
5. Nobody in my world has my character's name or my clan's. I have no more characters in play there
   than its limit, and a merger shelves none that there's room for.
6. A merger does exactly what its preview showed, once, or it does nothing.
7. No other player can see or claim what's mine, and only my clan can look up its bases.

## Other rules
- A clan with no members counts as the least recently active.
- Bases may touch. They keep their size and aren't turned. Distance is a straight line, and a tie
  goes to the north and then the west. More recently active clans get the first choice of ground.
- Names clash if they differ only in case, or in how an accent was typed. A new name that somebody
  already has gets the id again, as in `Ash#2#2`, and it may be longer than 100 characters.
- Activity only moves forward. A time before 1970, or over a minute in the future, is refused.
- A shelved character keeps their name and clan, and doesn't count toward the limit. They can't
  carry items or have a bed. A later merger leaves them shelved, even if there's room then.
- A character who makes way for a restored one is shelved just as in a merger.
- A character's bed has to be in their clan's base. Leaving the clan clears their respawn point.
- An item belongs to an account, even in a clan's chest. It stays in that chest if its owner leaves
  the clan or is shelved.
- Storage belongs to a world, and goes along when that's merged. An item can only be claimed by a
  character in that world. It's claimed whole, and never expires.
- Notices about a clan or its bases go to those who are its members when the merger is applied.
- `ADMIN_TOKEN` signs in as account 1. A token that's issued for that account works beside it, and
  neither is ended by replacing the other.
- Every player can list the worlds and the clans.
