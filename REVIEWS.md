# Reviews

These describe the commits that they name. Both bugs have since been fixed, as have the invisible
names, the leaked `ADMIN_TOKEN` and the slow merger after a large one. The owner accepted the rest.

## 2027-01-08, of 218ba0c

One bug was found, in the time that planning takes. Nothing that was tried lost or duplicated an
item, overlapped two bases, stranded a respawn point, or showed a player what's another's.

### What was tried

All of it was in the built program, on Postgres 15 and four cores.

- Random play in 299 sets of four small worlds, through 897 ordinary and binding mergers, with
  removals, choices, claims and restores. Half had one caller, and compared each merger's list and
  notices with what really changed. The rest had six callers racing the making and the applying.
- Odd names, times, numbers, ids and cursors, strangers, old tokens and reused idempotency keys.
- Killing the server three times during an apply, and then applying from two copies at once.
- Some 50 layouts of up to 200,000 bases, a merger that stores 1,000,000 items (63 s to apply), and
  a clan of 3,000 with 2,000 bases to move (158 s).

### Bugs

**1. Some maps with under 40,000 bases can't be merged, because planning runs out of time.**

- **Input.** Add two worlds of 3,072 by 3,072, each with one clan. In the source, build 2,500 bases
  of 8 by 8, at (60 i, 60 j) for i and j from 0 to 49. In the target, build a base of 1 by 1 on each
  cell where x + y is a multiple of 256, a row at a time. That's 36,864 bases in diagonal lines, on
  0.4% of the map. Then send `POST /mergers`.
- **Right answer.** 201 with a plan, since there's room for every base. README.md gives planning
  "up to about 8 s with 40,000 bases, or 15 s if most are only a few cells a side and have to make
  way". With as many in straight lines, where x is a multiple of 256, it takes 0.1 s.
- **What it did.** After 30 s it answered 500, "this needs more CPU time than a request's limit of
  30000 ms". It did so on all three tries, one of them binding, so these worlds can't be merged.
- **It needs no clash to speak of.** A source with one base, into a map of 2,048 by 2,048 with such
  lines every 128 cells (32,768 bases), took 20 to 26 s.
- **Scattered bases can do it too.** The source had 4,000 walls of 1 by 100 to 256 cells, lying
  either way, at random on a map of 8,192 by 8,192. The target had 36,000 bases of 1 by 1, at random
  on 700 by 700. Each world had 500 clans, and the source's were all the more recently active. Two
  of three such pairs got the same 500, and the third took 31 s.

These layouts are allowed but unusual, since most of their bases are a single cell. Scattered bases
of 3 to 16 cells a side took 3 s for 40,000, and 19 s for 200,000.

### For the owner to decide

NOTES.md or README.md allows each of these, and each was seen. They could still hurt a player.

1. **A base can be dismantled for one that's gone.** Two bases contest a map with room for one, and
   a binding merger is made. The winner is then removed. The apply still dismantles the loser, and
   leaves the map empty.
2. **A torn-down base can't be removed while a pending merger is to move or dismantle it.** The
   ticket makes no such exception, and this is NOTES.md's open question. Until the merger ends, the
   clan gets `ground_taken` on its own empty plot. Afterward it's told that the base moved, and the
   base holds its new ground unless the game server sends the removal again.
3. **A player can take a name that looks just like another's.** Ann's Ash lost the name to Bob's.
   She chose `Ash` followed by a zero-width space, and after the merger both appear as Ash. Players
   can now pick names, so this lets one pose as another.
4. **A clan can lose its large base to its own hut.** Its bases of 1 by 1 and 4 by 4 were both off a
   target map of 4 by 4. The hut was the older, so it moved there, and the large one was dismantled.
5. **Coming back after a binding merger is made doesn't save a base.** A clan that became the most
   recently active before the apply still had its base dismantled.
6. **A player who leaves a clan can't claim what they left in its chest.** That gets
   `not_in_storage`, and only the base's removal or dismantling sends the item to storage.
7. **Nobody in either world can restore a character while a merger is pending,** even one that
   hasn't been announced, and even by a swap that leaves as many in play.

## 2027-01-08, of 2041f47

This looked where the review above didn't. One more bug was found, in the memory that an apply
needs. Nothing that was tried lost data or left a merger half done. The code hasn't changed since
that review, so its bug and its questions are still open.

### What was tried

All of it was in the built program, on Postgres 15 and four cores. The largest worlds were loaded
by SQL.

- 1,355 random mergers on maps of 255 to 65,536 cells a side, with many ties, against a separate
  model of NOTES.md's rules for ground. Every base agreed, of which 12,659 moved and 4,237 were
  dismantled.
- Upgrading from c09acf1 and 92de3cd, with applied mergers, former members, saved previews and used
  idempotency keys. Players' lists were the same as on a new installation.
- Ending or cancelling an apply's database connection at four points, hanging up on an apply and
  then cancelling the merger, and making one merger six times at once under one key.
- Applies under 200 writers, or while one player sent choices on 200 connections. Also five mergers
  in a row, four at once, and one on a database that had only just been filled through the API.
- Every allowed character in an item's kind, through a merger to its notices and storage, and 5,703
  pairs of spellings of a clan's name.
- The lists after a large merger, a player with 20,000 notices, an account with 20,000 characters,
  larger clans and more stored items than before, and README.md's two walk-throughs.

### Bugs

**1. A large merger can be made and announced, and then can't be applied, because the apply runs out
of memory.** Play after the announcement can bring that about.

- **Input.** Add two worlds of 4,000 by 4,000, each with one clan of one member. The target's member
  is the more recently active. In each world, build 5,000 bases of 8 by 8, at (32 i, 32 j) for i
  from 0 to 99 and j from 0 to 49. Make a binding merger, which lists 5,000 moves, and announce it.
  Add 4,999 characters to the source's clan, each with a new account and name. All get 201. Then
  send `POST /mergers/1/apply`.
- **Right answer.** 200, with the worlds merged. Rule 9 says that no play can prevent a binding
  merger. README.md sets no limit on a clan, and says only that large ones "add to the time".
- **What it did.** In under 2 s it answered 500, "this needs more than a request's memory limit of
  1073741824 bytes", on all three tries. The merger stayed pending. Once it was cancelled, an
  ordinary preview got 201, and its apply got the same 500. So these worlds can't be merged.
- **It happens with many clans too.** With 100,000 characters in 40 clans, and 20,000 bases of which
  half had to move, both kinds of merger failed three times out of three. README.md gives 220 MB
  for that many characters and twice the bases. In 50 clans they were merged, in 439 s and about
  970 MB. The failures had 25 million notices to send, and that success had 20 million.
- **It happens with no clans, if an ordinary merger stores enough items.** Each of 50,000 accounts
  had one character shelved. With 3,000,000 items of `iron ore` on those, the preview got 201 and
  the apply got that 500. So did 1,000,000 items whose kind was 100 Japanese characters. 2,000,000
  of `iron ore` were stored in 70 s and 1.1 GB, and a binding merger stored the 3,000,000.

These worlds are allowed but unusual: it takes clans with thousands of members and hundreds of bases
to move, or a million or more items going to storage. A failed apply changed nothing.

### For the owner to decide

NOTES.md or README.md allows each of these, and each was seen. They could still do harm.

1. **Replacing a leaked `ADMIN_TOKEN` doesn't lock its holder out.** A token that it had issued for
   account 1 still worked afterward, as did one for an operator that it had added. No route lists
   the accounts, so such an operator can only be found in the database or the log.
2. **Putting off a merger by cancelling it loses players' choices, and they aren't told.** Ann kept
   Ash in place of Elm, and Bob chose the name Rowan. The merger was cancelled, and another of the
   same worlds was announced and applied. Ash was shelved, and Bob's character became `Ash#3`.
3. **A character in play can lose their name to one whom the same merger shelves.** Bob's Ash, in
   the world that stays open, became `Ash#3` for the sake of Ann's Ash, who went on the shelf.
4. **During play, a merger is much slower just after a large one.** Worlds of 10,000 characters took
   3 s to apply. Straight after a merger of 100,000 they took 60 s, on both runs, and some writes
   waited 15 s. README.md says that an apply may need several tries, but its table gives 4 s.
