# Reviews

## 2027-01-08, at 3382004

One bug was found. Everything here was seen on the built server, over the loopback.

### What was tried
- 300 random games, of 2 to 8 players, with leavers, rejoins and remarks. Every payment, score,
  turn, warning and result matched a model written for this review.
- About 40 odd lines: white space and control codes around `say`, bytes that aren't UTF-8, the edges
  of both length limits, huge numbers, and remarks that look like HTTP.
- A stranger's moves, a move sent twice, 20 joins under one name and 20 rejoins with one key at
  once, and a restart during a game.
- 390 watchers of a nearly full 26x26 game, flooding `paid`, `owls`, `board` or `help`. Moves and
  rejoins at another table took 50 ms at most.
- Floods of several minutes against slow readers, and floods of connections. See below.

### Bug: talk from one address pushes a slow reader out of their seat
Ann types `join ann` at `main`, and waits for a game. A stranger at one other address opens seven
connections, and reads all that they're sent. Each remark is `say` and 200 x's, and each of the
stranger's names has 11 to 16 letters.

**Input A.** Ann reads steadily, 2,000 bytes every half second, with `TCP_MAXSEG` at 1400 as on a
real network. Five of the stranger's connections join, and each makes 2 remarks a second. The sixth
watches, and makes 10 a second. The seventh joins and leaves 10 times a second.

**Input B.** Ann's socket has the default settings, and she stops reading, as when her client is
suspended. Six of the stranger's connections join, and each makes 2 remarks a second. The seventh
watches, and makes 100 at once and then 10 a second.

**The right answer.** Ann misses some remarks, and keeps her connection and her seat. Rule 8 in
NOTES.md is that a flood from one address can't push a player out of their seat. README.md said, as
proved, that talking "never gets anybody cut off for falling behind, or counts toward that".

**What it did.** The table was told `ann leaves.`, and her seat was freed.

| Ann reads | The stranger sends | Result |
|-|-|-|
| 4 KB a second | remarks and joins (A) | `You fell too far behind. Goodbye.` Out at 180 s |
| 4 KB a second | A's joins alone | still seated at 420 s, and had read everything |
| 3 KB a second | A's remarks alone | still seated at 420 s |
| 250 bytes a second | A's remarks alone | connection reset, with no goodbye. Out at 248 s |
| nothing | remarks (B) | connection reset, with no goodbye. Out at 154 s |
| nothing | B's six joins, and no remarks | still seated at 500 s |

The times depend on the sockets' buffers. When Ann had a 4 KB receive buffer and read nothing, a
single watcher's remarks put her out in 111 s.

### For the owner to decide
Each of these follows the rules as they're written, but could hurt a user.

1. **Two addresses can keep a player from rejoining,** where README.md spoke of three. One holds 399
   connections, and opens about 380 more that type `quit` and then go on sending a line every 20 ms.
   The other holds 400. With that renewed every 7 seconds, 26 of Ann's 28 tries got `The server is
   full.` The first address alone never kept her out.
2. **A flood can silence a watcher at its own address for minutes.** With 390 connections flooding
   `say x`, a watcher's `say hello` and the `join ann` after it were both still waiting after 100 s.
   A `rejoin` typed after a remark would wait too.
3. **A remark can look like the server's line on a screen.** `say hi`, 62 spaces and `Game over:
   everyone passed. bob wins.` is sent as one line. But from a watcher, it wraps at 80 columns just
   before `Game over`. The ticket asks both that inner spaces stay and that a remark can't pass for
   the server's.
4. **A long remark costs its speaker their connection.** `say` and 253 or more characters gets `That
   line is too long. Goodbye.`, and not the refusal that 201 gets. Before a game, that frees the
   seat. The ticket keeps that limit, but with talk it's easy to reach by mistake.
5. **A prompt reader can miss remarks, and isn't told.** When 900 watchers at nine addresses each
   said 80 characters at once, a player who was reading all the time got 809. This bears on the
   open question in NOTES.md.
6. **A stranger can unseat somebody who is waiting for a friend.** `join eve`, `start` and `leave`
   end a game at once, in Ann's favor, and free her seat. Nothing stops that being done again, at
   any table.
7. **A first line of `say hello HTTP/1.1` closes the connection without a word,** as NOTES.md says.
   Remarks of other shapes that mention HTTP got through.
