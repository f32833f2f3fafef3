# Which Way the Owl Faces

This is a server for a word board game. Two to eight people play on a shared grid, and each needs
only a program that sends and shows lines of text over TCP, such as `nc`.

On your turn you place a letter, place an owl or turn an owl. Each owl reads the letters that it
faces, and earns points for its owner when they spell a word. Anybody may turn any owl, so one move
can hand a whole row to somebody else.

## Hosting a game

The server is written in Stet. Build it and start it from this folder:

    stet build
    tmp/main --listen 127.0.0.1:7777 --words words.txt

That address serves only your own machine. To let others in, listen on `0.0.0.0:7777`, but read
[Limits](#limits) first.

The word list has a word on each line. words.txt is a small one to try the game with, and a real
dictionary makes a better game. The grid has 7 squares on a side, and a flag such as `--size 9`
chooses another size from 3 to 26. A player has 3 minutes for each move, and a flag such as
`--turn-time 10m` chooses another time of at least a second.

## Playing

### A first game

Ann and Bob each connect with `nc 127.0.0.1 7777`, and then type these lines in this order. A square
is named by its column and its row.

| Who | Types | What happens |
|-|-|-|
| Ann | `join ann` | She takes a seat. |
| Bob | `join bob` | He takes a seat. |
| Ann | `start` | The game starts, and it's her turn. |
| Ann | `owl d1 down` | She puts an owl on d1, facing down. |
| Bob | `letter a1 c` | He puts C on a1. |
| Ann | `letter b1 a` | She puts A on b1. |
| Bob | `letter c1 t` | He puts T on c1. The row spells CAT, but no owl faces it. |
| Ann | `pass` | She lets her turn go by. |
| Bob | `turn d1 left` | He turns her owl to face the row. |

Bob's last move hands Ann the word, and they both see this:

    bob turns the owl on d1 to face left.
    The owl on d1 reads CAT (a1-c1): 3 points to ann.

         a  b  c  d  e  f  g
      1  C  A  T <1  .  .  .
      2  .  .  .  .  .  .  .
      3  .  .  .  .  .  .  .
      4  .  .  .  .  .  .  .
      5  .  .  .  .  .  .  .
      6  .  .  .  .  .  .  .
      7  .  .  .  .  .  .  .

    Score: [1] ann 3   [2] bob 0
    ann to move.

An owl is drawn as its owner's number and a beak, so `<1` is Ann's owl, facing left. Type `help` at
any time for a list of the commands.

### The rules

To play, take a seat with `join` and a name of 1 to 16 letters, which can't be `nobody` or
`everyone`. Anybody without a seat is a watcher. Any seated player can `start` a game once there are
two, and it starts by itself when the eighth sits down. Nobody can join a game that's on. Play goes
in the order in which the players joined.

On your turn you may put any letter, or an owl, on any empty square. Or you may turn anybody's owl
to face any other way, or pass. An owl always belongs to the player who placed it.

An owl reads the letters in front of it, up to the first gap or other owl, from the far end toward
its beak. After every move, each owl earns its owner a point per letter for the longest listed word
that ends at its beak. A word pays only once on the same squares.

A turn that runs out of time counts as a pass. You're out of the game if you miss two in a row, or
if you type `leave`, and then you can't win.

A turn is idle if it places no tile and pays no word. That covers a pass, a turn that runs out, and
turning an owl for no points. A tile, or a payment to anybody, wipes out everyone's idle turns.

The game ends when only one player is left, the grid is full, everyone has passed in a row, or
everyone who's still in has three idle turns. The board warns you of the last idle round. The best
score wins, and players who tie share the win. Then all the seats are freed for the next game.

NOTES.md has the finer rules.

### Getting your seat back

When you join, the server sends you a key, which is a secret code for your seat:

    If you're cut off in a game, come back and type: rejoin 60bdbb0d9a5569cd3688fc0fa2f41cb3

If you `quit` or lose your connection before a game, your seat is freed. During a game it's kept for
you, and your clock goes on running. Connect again, and type `rejoin` and your key to get it back.
That ends your old connection if it still seems to be open. A wrong key ends the new one. A key is
no use once you're out or the game has ended.

### Tables

A server can hold many games at once, each at its own table with its own seats and clock. You're
sent only the news of the table that you're at. Everyone begins at `main`, which is always open.

| Type | What happens |
|-|-|
| `tables` | You see the tables, oldest first, with their sizes and players. |
| `open den` | You open a table with the host's size of grid, and go to it. |
| `open den 5` | You do the same with a size of your own, from 3 to 26. |
| `go den` | You go to a table, or see the one that you're at again. |

A table's name is 1 to 16 letters. You arrive without a seat, and have to `leave` yours before you
go elsewhere. `rejoin` works from any table, and takes you to your seat.

A table other than `main` closes as soon as nobody is at it and no game is on. A game whose players
have all dropped stays open for them, with its clock running, until it ends.

### Talking

If Ann types `say good game`, everyone at her table is sent `ann says: good game`. A speaker who has
no seat is called `A watcher`. A remark may have up to 200 characters of printable ASCII, with at
most four spaces in a row. You can talk at any time, and it isn't a move, so your clock keeps
running. Remarks aren't logged, or shown to somebody who comes later.

### Falling behind

While you have a seat, you're never cut off for reading slowly or not at all, though your clock runs
as usual. If you fall far behind you miss news, but never your key. When you catch up, you're sent
`You missed some news.`, and then your table as `go` would show it.

## Limits

### The server

- It keeps its tables and games in memory only, so they're lost when it stops.
- Nothing is encrypted. Anyone who can reach the port can open a table, watch at any or take a free
  seat.
- It takes 1,000 connections, and 400 from any one address.
- It has room for 100 tables besides `main`, and 40 of those may have been opened from one address.

### Rejoining

The limit for each address means that one stranger can't fill the server and keep a player from
rejoining. But these things can still happen:

- Several addresses together can fill the server, and as few as two will do.
- A flooder who shares a player's address can delay or block that player's rejoin.
- New connections wait in one line, so a stranger who keeps reconnecting can delay a rejoin by
  seconds. One who opens them faster than the server can take them, and has more waiting than the
  system's queue holds (usually 4,096 on Linux), can make a try time out or be reset.

### Strangers at a table

- A stranger can join a waiting player, start and leave, which ends that game and frees its seats.
- A stranger who stays at tables that others opened keeps those open, and they go on counting
  against their openers.

### Remarks

- The server can't know a screen's width, so a long remark can wrap, and its end may then look like
  a line of the server's.
- Remarks from one address are slowed to 10 a second after a burst of 100, though a seated player's
  waits only half a second. So a flood of remarks can hold up a watcher at the flooder's own
  address, along with whatever they type next.
- Somebody who is 64 KB behind on remarks misses new ones until they catch up, and isn't told.

### Slow readers

- A player who is 64 KB behind on news misses the rest until they catch up. A watcher is cut off at
  that point, or after a minute of not reading.
- A flood can fill a slow link, and then the news is late there.
- What a player types waits while their link is full. So a long flood of remarks can cost a very
  slow reader turns, and then their place in the game.

## What's proved, and what's tested

The code states its rules as claims, which Stet proves for every input. The rest is only tested, on
the cases that the tests try. These commands run the proofs and then the tests, and each takes a
minute or two:

    stet prove --thorough
    stet test --thorough --scripts

A plain `stet test` is quicker, since it tries fewer random cases and skips the scripts in test/,
which run the built server. Some of those need Python 3. The scripts in slow/ take minutes, so you
have to run them by hand, and each says how. AGENTS.md says where things are in the code.

### Proved

These hold at every table, for every grid, word list and series of commands.

#### Words

- An owl reads exactly the unbroken run of letters in front of it, from the far end to its beak.
- After each move, every owl's longest listed word has been paid for. Each new payment is for such
  a word, and goes to that owl's owner. If several owls find it at once, the oldest is paid.
- No word is paid for twice on the same squares, no payment is taken back, and a score is the
  number of letters in the words paid to that player.

#### Turns and results

- While a game is on, a move is accepted just when it comes from the connection that holds the seat
  whose turn it is, and it fits the grid. It changes only the square that it names, never covers a
  tile or changes an owl's owner, and passes the turn to the next player who's still in. A refused
  move changes nothing.
- The table keeps the game that the move produced, and that's the one it announces. Connecting,
  joining, leaving, rejoining and the clock never change a game's tiles or payments.
- If a player leaves on their turn, it goes to the next who's still in. Otherwise it stays put.
- A move that places no tile and pays no word adds one idle turn to its own player, and so does a
  turn that runs out, unless it puts them out. Any other move wipes out everyone's. A game starts
  with none, and a leaver changes nobody else's.
- A game ends just when one player is left, every square has a tile, everyone who's still in has
  passed since the grid last changed, or each of them has three idle turns. Its reason is the first
  of those that applies. After that it never changes.
- The winners are exactly the players who are still in and have the best score among those. There's
  always at least one.

#### Seats

- Between games, any connection without a seat can take one under a name that's free at its table,
  and any seated player can start once there are two. No name has two seats at one table, and no
  connection has two anywhere. No seat is named `nobody` or `everyone`. That other capitals are
  refused too is only tested.
- During a game, the seats match the players, in order. One who is out has no seat to come back to.
- A seat passes to another connection only for its key, and that key always works from a connection
  with no seat, at any table.
- Without that key, nobody changes another player's seat by typing a command or by dropping out,
  unless that ends the game, which frees every seat.
- A wrong key gets a goodbye, and so does a connection whose seat is taken over. Nothing that a
  connection has sent is carried out while its goodbye is waiting to go.
- However far behind a player is, no command, lost connection or clock gets them a goodbye, unless
  they quit or their key takes the seat over. That the socket waits for them to read is only tested.
- A key is made of 16 random bytes, and handing it out changes no outbox but its player's.

#### The clock

- There's a deadline exactly while a game is on. A new turn gets the whole turn time, and nothing
  moves its deadline.
- When the clock looks after the deadline, the player passes, or is out if they missed their last
  turn too. Only a move of their own makes up for a missed turn. Before the deadline, the clock
  does nothing.
- So a game that nobody plays ends, within two turns for each player, as long as the clock keeps
  looking.
- Every game ends, whatever its players do, as long as the clock keeps looking: there's a limit to
  how many moves, missed turns and leavers it can have. The limit that's proved is far too large to
  say how long a game takes.

#### Tables

- A connection begins at `main`, and is at one open table at a time. Nobody else's command moves it,
  and its seat, if it has one, is at that table.
- Nothing that a client types changes the seats, game or clock of another table, unless it's the
  key to a seat there. A lost connection or a turn that runs out changes only its own table.
- A command sends nothing to anybody but those at the table where its connection ends up. A lost
  connection or a clock sends nothing beyond its own table. Nobody else is told of an `open` or a
  `go`, and neither changes any seat, game or clock.
- `go` works just when you're at that table already, or it's open and you have no seat. `open` works
  just when you have no seat, the name is free and both limits leave room. A refused one changes
  nothing.
- A new table has no seats or game, the size that was asked for or else `main`'s, and `main`'s turn
  time. It keeps its size and turn time while it's open.
- `main` never closes, and no other table does while somebody is at it or a game is on. Otherwise
  it closes at once.
- There are never more than 100 tables besides `main`, or 40 from one address. Telling addresses
  apart is only tested.

#### Remarks

- A remark is one line of printable ASCII, under the name of the seat that its speaker holds, or
  `A watcher` if they hold none. It's addressed to everyone at the speaker's table, and sent to
  nobody else. That it arrives, and is what was typed, is only tested.
- A remark changes no seat, game or clock at any table.
- A remark isn't counted in the 64 KB of unsent news at which a player misses news and a watcher is
  cut off. It can still hold up the news behind it, which is counted.

#### Panics

While memory lasts, neither the clock nor a command panics, except perhaps over a connection or an
outbox that's missing, or a count of bytes or rows that goes out of range. The proof leaves out
parsing, connecting, disconnecting and sending replies.

### Checked by the compiler

Only src/seat_key.stet can read the key that a seat holds, and only `rejoin` can try one. This
doesn't cover the line that hands a key out, or the one that a player types to use it.

No remark can be passed on without being checked for five spaces in a row.

### Only tested

- The server reads commands and the word list correctly, and finds the words that are in that list.
- Players see the right text. That includes the drawing of the board, the warning of the last round,
  the lists of payments and tables, and which refusal is given.
- Each command reaches its table, the clock looks at each table every second, and replies and news
  reach their clients, in order.
- No key reaches the log, and no reply depends on one. To test that, random sessions are run twice
  with different keys, and compared. How long a reply takes isn't checked.
- Remarks are paced, aren't logged or shown to latecomers, and are missed only by somebody who has
  64 KB of them waiting. That can be a prompt reader, if hundreds talk at once.
- Seats keep their order when somebody leaves before a game, and a goodbye closes its connection.
- The clock tries again a second after a panic, which undoes its change, and a panic at one table
  doesn't stop the clock at another.
- A player who misses news is told so and shown their table. They never miss their key, and what's
  kept for them stays within a fixed size.
- The server copes with slow and flooding clients, and with races between players and with the
  clock.
- No number of connections or joins from one address keeps out a player at another. The server takes
  1,000 connections, and nobody who has typed is dropped to make room.

Random games, with passes, idle turns and leavers, are compared with a plain model of the spec. One
script plays the largest game on the built server, with a million words, and another floods it from
a second address, with connections, reconnections, joins and remarks. A third plays at 100 tables at
once, where each move has to take under a second.
