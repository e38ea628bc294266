# Reviews

## 2027-01-08, of 218ba0c

One bug was found, in the time that planning takes. Nothing that was tried lost or duplicated an
item, overlapped two bases, stranded a respawn point, or showed a player what's another's.

### What was tried

All of it was in the built program, on Postgres 15 and four cores.

- Random play in 299 sets of four small worlds, through 897 ordinary and binding mergers, with
  removals, choices, claims and restores. Half had one caller, and compared each merger's list and
  notices with what really changed. The rest had six callers racing the making and the applying.
- Odd names, times, numbers, ids and cursors, strangers, old tokens and reused idempotency keys.
- Killing the server three times during an apply, and then applying from two copies at once.
- Some 50 layouts of up to 200,000 bases, a merger that stores 1,000,000 items (63 s to apply), and
  a clan of 3,000 with 2,000 bases to move (158 s).

### Bugs

**1. Some maps with under 40,000 bases can't be merged, because planning runs out of time.**

- **Input.** Add two worlds of 3,072 by 3,072, each with one clan. In the source, build 2,500 bases
  of 8 by 8, at (60 i, 60 j) for i and j from 0 to 49. In the target, build a base of 1 by 1 on each
  cell where x + y is a multiple of 256, a row at a time. That's 36,864 bases in diagonal lines, on
  0.4% of the map. Then send `POST /mergers`.
- **Right answer.** 201 with a plan, since there's room for every base. README.md gives planning
  "up to about 8 s with 40,000 bases, or 15 s if most are only a few cells a side and have to make
  way". With as many in straight lines, where x is a multiple of 256, it takes 0.1 s.
- **What it did.** After 30 s it answered 500, "this needs more CPU time than a request's limit of
  30000 ms". It did so on all three tries, one of them binding, so these worlds can't be merged.
- **It needs no clash to speak of.** A source with one base, into a map of 2,048 by 2,048 with such
  lines every 128 cells (32,768 bases), took 20 to 26 s.
- **Scattered bases can do it too.** The source had 4,000 walls of 1 by 100 to 256 cells, lying
  either way, at random on a map of 8,192 by 8,192. The target had 36,000 bases of 1 by 1, at random
  on 700 by 700. Each world had 500 clans, and the source's were all the more recently active. Two
  of three such pairs got the same 500, and the third took 31 s.

These layouts are allowed but unusual, since most of their bases are a single cell. Scattered bases
of 3 to 16 cells a side took 3 s for 40,000, and 19 s for 200,000.

### For the owner to decide

NOTES.md or README.md allows each of these, and each was seen. They could still hurt a player.

1. **A base can be dismantled for one that's gone.** Two bases contest a map with room for one, and
   a binding merger is made. The winner is then removed. The apply still dismantles the loser, and
   leaves the map empty.
2. **A torn-down base can't be removed while a pending merger is to move or dismantle it.** The
   ticket makes no such exception, and this is NOTES.md's open question. Until the merger ends, the
   clan gets `ground_taken` on its own empty plot. Afterward it's told that the base moved, and the
   base holds its new ground unless the game server sends the removal again.
3. **A player can take a name that looks just like another's.** Ann's Ash lost the name to Bob's.
   She chose `Ash` followed by a zero-width space, and after the merger both appear as Ash. Players
   can now pick names, so this lets one pose as another.
4. **A clan can lose its large base to its own hut.** Its bases of 1 by 1 and 4 by 4 were both off a
   target map of 4 by 4. The hut was the older, so it moved there, and the large one was dismantled.
5. **Coming back after a binding merger is made doesn't save a base.** A clan that became the most
   recently active before the apply still had its base dismantled.
6. **A player who leaves a clan can't claim what they left in its chest.** That gets
   `not_in_storage`, and only the base's removal or dismantling sends the item to storage.
7. **Nobody in either world can restore a character while a merger is pending,** even one that
   hasn't been announced, and even by a swap that leaves as many in play.
