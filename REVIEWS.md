# Reviews

## 2027-01-08, at 3382004

One bug was found. Everything here was seen on the built server, over the loopback.

### What was tried
- 300 random games, of 2 to 8 players, with leavers, rejoins and remarks. Every payment, score,
  turn, warning and result matched a model written for this review.
- About 40 odd lines: white space and control codes around `say`, bytes that aren't UTF-8, the edges
  of both length limits, huge numbers, and remarks that look like HTTP.
- A stranger's moves, a move sent twice, 20 joins under one name and 20 rejoins with one key at
  once, and a restart during a game.
- 390 watchers of a nearly full 26x26 game, flooding `paid`, `owls`, `board` or `help`. Moves and
  rejoins at another table took 50 ms at most.
- Floods of several minutes against slow readers, and floods of connections. See below.

### Bug: talk from one address pushes a slow reader out of their seat
Ann types `join ann` at `main`, and waits for a game. A stranger at one other address opens seven
connections, and reads all that they're sent. Each remark is `say` and 200 x's, and each of the
stranger's names has 11 to 16 letters.

**Input A.** Ann reads steadily, 2,000 bytes every half second, with `TCP_MAXSEG` at 1400 as on a
real network. Five of the stranger's connections join, and each makes 2 remarks a second. The sixth
watches, and makes 10 a second. The seventh joins and leaves 10 times a second.

**Input B.** Ann's socket has the default settings, and she stops reading, as when her client is
suspended. Six of the stranger's connections join, and each makes 2 remarks a second. The seventh
watches, and makes 100 at once and then 10 a second.

**The right answer.** Ann misses some remarks, and keeps her connection and her seat. Rule 8 in
NOTES.md is that a flood from one address can't push a player out of their seat. README.md said, as
proved, that talking "never gets anybody cut off for falling behind, or counts toward that".

**What it did.** The table was told `ann leaves.`, and her seat was freed.

| Ann reads | The stranger sends | Result |
|-|-|-|
| 4 KB a second | remarks and joins (A) | `You fell too far behind. Goodbye.` Out at 180 s |
| 4 KB a second | A's joins alone | still seated at 420 s, and had read everything |
| 3 KB a second | A's remarks alone | still seated at 420 s |
| 250 bytes a second | A's remarks alone | connection reset, with no goodbye. Out at 248 s |
| nothing | remarks (B) | connection reset, with no goodbye. Out at 154 s |
| nothing | B's six joins, and no remarks | still seated at 500 s |

The times depend on the sockets' buffers. When Ann had a 4 KB receive buffer and read nothing, a
single watcher's remarks put her out in 111 s.

### For the owner to decide
Each of these follows the rules as they're written, but could hurt a user.

1. **Two addresses can keep a player from rejoining,** where README.md spoke of three. One holds 399
   connections, and opens about 380 more that type `quit` and then go on sending a line every 20 ms.
   The other holds 400. With that renewed every 7 seconds, 26 of Ann's 28 tries got `The server is
   full.` The first address alone never kept her out.
2. **A flood can silence a watcher at its own address for minutes.** With 390 connections flooding
   `say x`, a watcher's `say hello` and the `join ann` after it were both still waiting after 100 s.
   A `rejoin` typed after a remark would wait too.
3. **A remark can look like the server's line on a screen.** `say hi`, 62 spaces and `Game over:
   everyone passed. bob wins.` is sent as one line. But from a watcher, it wraps at 80 columns just
   before `Game over`. The ticket asks both that inner spaces stay and that a remark can't pass for
   the server's.
4. **A long remark costs its speaker their connection.** `say` and 253 or more characters gets `That
   line is too long. Goodbye.`, and not the refusal that 201 gets. Before a game, that frees the
   seat. The ticket keeps that limit, but with talk it's easy to reach by mistake.
5. **A prompt reader can miss remarks, and isn't told.** When 900 watchers at nine addresses each
   said 80 characters at once, a player who was reading all the time got 809. This bears on the
   open question in NOTES.md.
6. **A stranger can unseat somebody who is waiting for a friend.** `join eve`, `start` and `leave`
   end a game at once, in Ann's favor, and free her seat. Nothing stops that being done again, at
   any table.
7. **A first line of `say hello HTTP/1.1` closes the connection without a word,** as NOTES.md says.
   Remarks of other shapes that mention HTTP got through.

## 2027-01-08, at c93befd

No new bug was found. The one above is still open, and wasn't tried again. Everything here was seen
on the built server, over the loopback.

### What was tried
- Word lists with CRLF, bare CR, a BOM, UTF-16, repeats or nothing in them, and ones reached through
  links or a pipe. The edges of `--size` and `--turn-time`, an IPv6 listener with IPv4 callers, and
  low limits on open files.
- Clients that half-close, send a byte at a time, or stop partway through a line for ten minutes.
- About 700,000 random commands from 60 clients at once, on nine tables with a turn time of 1 s,
  with resets and takeovers by key. That made 18,000 games and 4,600 missed turns. Nothing
  panicked, and every table but `main` closed afterward. The replies weren't checked against a
  model.
- A `paid` reply of 92 KB racing with news, and 100 connections joining, starting and leaving at
  once on grids of up to 26. No prompt reader was dropped.
- A large game in front of 780 watchers who were far behind. Memory leveled off near 120 MB, and a
  move took 3 ms at most.
- 80 clocks running out together under a flood. The latest was 1.3 s late.
- Floods from one address that reconnect for a new burst of lines. See item 8.
- A shutdown during a game. A client whose lines were being slowed was closed without the goodbye.

### For the owner to decide
The numbers go on from the list above.

8. **One address can get a player's rejoin turned away, though the server isn't full.** README.md
   says that "one stranger can't keep a player from rejoining", and rule 12 is much the same. Ann
   drops from a game at `den`. A stranger at one other address opens `big` at size 26, and plays it
   nearly full: owls along the top and left, facing in, and A's elsewhere. Then each of his workers
   keeps connecting, sending `go big`, 198 lines of `pass` and `quit`, and resetting the connection
   if it's still open after 100 ms (200 ms where there are 2,500 workers). Ann tries her key a
   quarter of a second after each answer, for 40 s.

   | Word list | Workers | Tries that failed | Longest time out |
   |-|-|-|-|
   | words.txt | 2,500 | 13 of 82 | 2.3 s |
   | words.txt | 800 | 0 of 201, in two runs | 0.4 s |
   | 1 to 25 A's | 2,500 | 14 of 46 | 3.7 s |
   | 1 to 25 A's | 800 | 17 of 69 | 2.4 s |
   | words.txt | 800 that send only joins, or nothing | 0 of 195 | under 0.1 s |

   A failed try got `The server is full. Try again later.` or a reset. Counted just after one, the
   server had fewer than 400 sockets open. Bob, who stayed connected, was answered within 20 ms.
   This isn't counted as a bug, since it looks like the listener's way of holding off callers when
   it's overloaded, and trying again always worked. But Ann's clock runs meanwhile, and README.md
   doesn't give this among the limits to its promise.
9. **One address can hold every table, despite the limit of 40.** A table counts against its
   opener for as long as anybody is at it. A stranger left an idle watcher at each of the 40 tables
   that a club's address had opened and left, and the club's next `open den` got `No: there's no
   room for another table.` He did the same to 20 from a third address, opened 40 of his own, and
   started a game against himself at all 101. With 262 connections, that left a newcomer at a fourth
   address nowhere to sit and no table to open. He has to wait for others to open the 60.
10. **A name can make a result read wrongly.** A player may be called `nobody` or `everyone`, and
    then the table is told `Game over: only one player is left. nobody wins.`
