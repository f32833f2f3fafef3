# Which Way the Owl Faces

A word board game for two to eight players, served over TCP. On your turn you place a letter, place
an owl or turn an owl. Each owl reads the letters it faces, from the far end toward its beak, and
earns its owner a point per letter for the longest listed word that ends there. A word pays only
once on the same squares.

## Running it

    stet build
    tmp/main --listen 127.0.0.1:7777 --words words.txt

The word list has a word on each line. words.txt is a small one to try the game with, and a real
dictionary makes a better game. `--size 9` sets the grid's side (3 to 26, or 7 by default) at any
table that doesn't choose its own, and `--turn-time 10m` sets the time for a move at every table (3
minutes by default).

A server keeps its tables and games in memory only. Anyone who can reach the port can open a table,
watch at any or take a free seat, and nothing is encrypted.

It takes 1,000 connections, and 400 from any one address, so one stranger can't keep a player from
rejoining. There are three limits to that:

- Several addresses together can still fill the server, and as few as two will do.
- A flooder who shares a player's address can delay or block that player's rejoin.
- New connections wait in one line, so a stranger who keeps reconnecting can delay a rejoin by
  seconds. One who opens them faster than the server can take them, and has more waiting than the
  system's queue holds (usually 4,096 on Linux), can make a try time out or be reset.

## Playing

Connect with any line-by-line client, such as `nc 127.0.0.1 7777`. `help` lists the commands. A
player can't be called `nobody` or `everyone`.

| Ann types | Bob types |
|-|-|
| `join ann` | `join bob` |
| `start` | |
| `owl d1 down` | `owl a2 right` |
| `letter a1 c` | `letter c1 t` |
| `letter b1 a` | `turn d1 left` |

Bob has turned Ann's owl, which hands her the row:

    bob turns the owl on d1 to face left.
    The owl on d1 reads CAT (a1-c1): 3 points to ann.

         a  b  c  d  e  f  g
      1  C  A  T <1  .  .  .
      2  2> .  .  .  .  .  .

An owl is drawn as its owner's number and a beak. The best score wins when the grid is full,
everyone has passed, or the game has gone idle.

A turn is idle if it places no tile and pays no word: a pass, a turn that runs out, or turning an
owl for no points. The game ends as soon as every player who's still in has three, and the board
warns of the last round. A tile, or a payment to anybody, wipes out everyone's idle turns. NOTES.md
has the finer rules.

## Tables

Each table has its own seats, game and clock, and you're sent only the news of the one that you're
at. Everyone begins at `main`, which is always open.

| Type | To |
|-|-|
| `tables` | list the tables, oldest first, with their sizes and players |
| `open den` | open a table with the host's size of grid, and go to it |
| `open den 5` | do the same with a size of your own, from 3 to 26 |
| `go den` | go to a table, or see the one that you're at again |

A table's name is 1 to 16 letters. You arrive without a seat, and have to `leave` yours before you
go elsewhere. `rejoin` works from any table, and takes you to your seat.

A table other than `main` closes as soon as nobody is at it and no game is on. A game whose players
have all dropped stays open for them, with its clock running, until it ends. There may be 100 tables
besides `main`, and 40 of those may have been opened from one address.

Tables are open to anybody, and two limits come with that:

- A stranger can join a waiting player, start and leave, which ends that game and frees its seats.
- A stranger who stays at tables that others opened keeps those open, and they go on counting
  against their openers.

## Talking

`say good game` sends `ann says: good game` to everyone at your table. If you have no seat, the
speaker is `A watcher`. A remark may have up to 200 characters of printable ASCII, with at most
four spaces in a row. You can talk at any time, and it isn't a move, so your clock keeps running.
Remarks aren't logged, or shown to somebody who comes later.

The server can't know a screen's width, so a long remark can still wrap, and its end may then look
like a line of the server's.

Talk mustn't push a player out. So remarks from one address are slowed to 10 a second after a burst
of 100, though a seated player's waits only half a second. Somebody who is 64 KB behind on remarks
misses new ones until they catch up, and isn't told. A flood of remarks can hold up a watcher at the
flooder's own address, with whatever they type next.

## Falling behind

While you have a seat, you're never cut off for reading slowly or not at all. At 64 KB behind you
miss news, but never your key. When you catch up, you're sent `You missed some news.`, and then your
table as `go` would show it. A watcher is cut off at 64 KB behind, or after a minute of not
reading.

Your clock runs as usual. A flood can fill a slow link, and then the news is late there, and what
you type waits until the link has room.

## What's proved, and what's tested

### Proved

These hold at every table, for every grid, word list and series of commands.

Words:

- An owl reads exactly the unbroken run of letters in front of it, from the far end to its beak.
- After each move, every owl's longest listed word has been paid for. Each new payment is for such
  a word, and goes to that owl's owner. If several owls find it at once, the oldest is paid.
- No word is paid for twice on the same squares, no payment is taken back, and a score is the
  number of letters in the words paid to that player.

Turns and results:

- While a game is on, a move is accepted just when it comes from the connection that holds the seat
  whose turn it is, and it fits the grid. It changes only the square that it names, never covers a
  tile or changes an owl's owner, and passes the turn to the next player who's still in. A refused
  move changes nothing.
- The table keeps the game that the move produced, and that's the one it announces. Connecting,
  joining, leaving, rejoining and the clock never change a game's tiles or payments.
- If a player leaves on their turn, it goes to the next who's still in. Otherwise it stays put.
- A move that places no tile and pays no word adds one idle turn to its own player, and so does a
  turn that runs out, unless it puts them out. Any other move wipes out everyone's. A game starts
  with none, and a leaver changes nobody else's.
- A game ends just when one player is left, every square has a tile, everyone who's still in has
  passed since the grid last changed, or each of them has three idle turns. Its reason is the first
  of those that applies. After that it never changes.
- The winners are exactly the players who are still in and have the best score among those. There's
  always at least one.

Seats:

- Between games, any connection without a seat can take one under a name that's free at its table,
  and any seated player can start once there are two. No name has two seats at one table, and no
  connection has two anywhere. No seat is named `nobody` or `everyone`. That other capitals are
  refused too is only tested.
- During a game, the seats match the players, in order. One who is out has no seat to come back to.
- A seat passes to another connection only for its key, and that key always works from a connection
  with no seat, at any table.
- Without that key, nobody changes another player's seat by typing a command or by dropping out,
  unless that ends the game, which frees every seat.
- A wrong key gets a goodbye, and so does a connection whose seat is taken over. Nothing that a
  connection has sent is carried out while its goodbye is waiting to go.
- However far behind a player is, no command, lost connection or clock gets them a goodbye, unless
  they quit or their key takes the seat over. That the socket waits for them to read is only tested.
- A key is made of 16 random bytes, and handing it out changes no outbox but its player's.

The clock:

- There's a deadline exactly while a game is on. A new turn gets the whole turn time, and nothing
  moves its deadline.
- When the clock looks after the deadline, the player passes, or is out if they missed their last
  turn too. Only a move of their own makes up for a missed turn. Before the deadline, the clock
  does nothing.
- So a game that nobody plays ends, within two turns for each player, as long as the clock keeps
  looking.
- Every game ends, whatever its players do, as long as the clock keeps looking: there's a limit to
  how many moves, missed turns and leavers it can have. The limit that's proved is far too large to
  say how long a game takes.

Tables:

- A connection begins at `main`, and is at one open table at a time. Nobody else's command moves it,
  and its seat, if it has one, is at that table.
- Nothing that a client types changes the seats, game or clock of another table, unless it's the
  key to a seat there. A lost connection or a turn that runs out changes only its own table.
- A command sends nothing to anybody but those at the table where its connection ends up. A lost
  connection or a clock sends nothing beyond its own table. Nobody else is told of an `open` or a
  `go`, and neither changes any seat, game or clock.
- `go` works just when you're at that table already, or it's open and you have no seat. `open` works
  just when you have no seat, the name is free and both limits leave room. A refused one changes
  nothing.
- A new table has no seats or game, the size that was asked for or else `main`'s, and `main`'s turn
  time. It keeps its size and turn time while it's open.
- `main` never closes, and no other table does while somebody is at it or a game is on. Otherwise
  it closes at once.
- There are never more than 100 tables besides `main`, or 40 from one address. Telling addresses
  apart is only tested.

Talk:

- A remark is one line of printable ASCII, under the name of the seat that its speaker holds, or
  `A watcher` if they hold none. It's addressed to everyone at the speaker's table, and sent to
  nobody else. That it arrives, and is what was typed, is only tested.
- A remark changes no seat, game or clock at any table.
- A remark isn't counted in the 64 KB of unsent news at which a player misses news and a watcher is
  cut off. It can still hold up the news behind it, which is counted.

While memory lasts, neither the clock nor a command panics, except perhaps over a connection or an
outbox that's missing, or a count of bytes or rows that goes out of range. The proof leaves out
parsing, connecting, disconnecting and sending replies.

### Checked by the compiler

Only src/seat_key.stet can read the key that a seat holds, and only `rejoin` can try one. This
doesn't cover the line that hands a key out, or the one that a player types to use it.

No remark can be passed on without being checked for five spaces in a row.

### Only tested

- Reading the word list and looking a word up in it, reading commands, and the text that players
  see, including the drawing of the board, the warning of the last round, the lists of payments and
  tables, and which refusal is given.
- That each command reaches its table, that the clock looks at each table every second, and that
  replies and announcements reach their clients, in order.
- That no key reaches the log, and that no reply depends on one: random sessions are run twice with
  different keys, and compared. How long a reply takes isn't checked.
- That remarks are paced, aren't logged or shown to latecomers, and are missed only by somebody who
  has 64 KB of them waiting. That can be a prompt reader, if hundreds talk at once.
- That seats keep their order when somebody leaves before a game, and that a goodbye closes its
  connection.
- That the clock tries again a second after a panic, which undoes its change, and that a panic at
  one table doesn't stop the clock at another.
- That a player who misses news is told so and shown their table, that they never miss their key,
  and that what's kept for them stays within a fixed size.
- Slow and flooding clients, and races between players and with the clock.
- That no number of connections or joins from one address keeps out a player at another, that the
  server takes 1,000 connections, and that nobody who has typed is dropped to make room.

Random games, with passes, idle turns and leavers, are compared with a plain model of the spec. One
script plays the largest game on the built server, with a million words, and another floods it from
a second address, with connections, reconnections, joins and remarks. A third plays at 100 tables at
once, where each move has to take under a second.

The scripts in slow/ take minutes, so `stet test --scripts` skips them. Each says how to run it.
