# Notes

## Rules that must always hold
Those about a game hold at each table.

1. An owl reads just the letters in front of it, from the far end toward its beak, and never past a
   gap, another owl or the edge.
2. An owl scores only the longest listed word that ends at its beak. If that one is already paid
   for, a shorter one doesn't pay.
3. A word never pays twice on the same squares, however the owls turn.
4. No word is missed, and its points go to the owl's owner, whoever moved.
5. Nobody moves out of turn, covers a tile or takes over an owl, and a refused move changes nothing.
6. Nobody else can play from my seat.
7. Every game ends, whatever its players do, even if they go quiet, drop out or stop reading.
8. A game never ends for idle turns until each player who's still in has had three since the last
   tile or payment.
9. Without a seat's key, nothing typed at one table changes the seats, game or clock of another.
10. Nobody is sent the news or the remarks of a table that they aren't at.
11. A table never closes while somebody is at it or a game is on there.
12. A remark is always sent as a single line, under its real speaker's name or "A watcher". A screen
    may still wrap it.
13. A connection that has been told goodbye does nothing more.
14. However slowly I read, and however long a flood lasts or often it reconnects, I keep my seat and
    my connection. My clock still runs, and can put me out.
15. No number of connections or joins from one address keeps a player at another from getting their
    seat back.
16. If I have a seat and miss any news, I'm told so and shown my table as it stands.
17. What the server keeps for somebody who doesn't read stays within a fixed size.

## Other rules
These are the ones that neither SPEC.md nor README.md gives.

### Words and moves
- A word that's read backward is the same word only if it's spelled the same. STOP and POTS on the
  same four squares each pay once. NOON pays once, whichever end it's read from.
- An entry in the word list with anything but the letters A to Z is skipped, and the log says how
  many were. Every other entry counts, even a single letter. A list with no usable word is refused.
- The owls of a player who is out stay, and a word that one of those reads is still paid to them.
- While the player to move has two idle turns, "Last round, unless a tile is placed or a word is
  paid." comes just before the line that says who is to move, wherever the board is shown.
- The clock looks once a second, so a move that's less than a second late may still count.
- The board of a game that has ended can be looked at until the next one starts or its table closes.

### Seats
- Joining as `nobody` or `everyone` is refused ahead of any other reason.
- `rejoin` is refused from a connection that has a seat, even at another table. If it takes you to
  another table, it first shows what `go` would.

### Tables
- News from before a `go` still arrives, ahead of its answer.
- A badly formed `open` or `go` gets advice. After that, the first refusal that applies is given:
  you have a seat, the table is missing or already open, or there's no room for another.
- `tables` names the players who are still in, connected or not, in the order of their seats.
- A table counts against the address that opened it until it closes, and then its name is free. For
  both limits on tables, the one that you'd be leaving still counts.
- A game mustn't get noticeably slower because others are on.

### Lines
- Case doesn't matter in names, commands, keys or the word list.
- A refused command gets a line that begins with "No:", and nobody else is told.
- The white space that's cut from a remark's ends is spaces, tabs, carriage returns and form feeds.
  A remark that's empty, too long, not plain ASCII or padded is refused for the first of those
  reasons.
- A connection is ended if it sends a line of over 4,096 bytes, or stops for ten minutes partway
  through one.
- A connection whose first line looks like a browser's request is closed, even if that line is a
  remark, as `say hello HTTP/1.1` is.

### Pace
- After a burst of 200 lines, each connection is slowed to 20 a second.
- An address may ask for a seat, by `join` or `rejoin`, 100 times in a burst and then 10 times a
  second, however many connections and tables it uses. The rest wait. Its remarks are counted apart
  from those, and a badly formed line counts as neither.

### Falling behind
- The answer to your own command is never missed and never gets you dropped. What your whole table
  is told of that command is news, which a player who is behind may miss.
- A player who loses their seat is a watcher from the next news on, and their minute to read starts
  then. If they catch up before they're dropped, they're still told that they missed news.
- `You missed some news.` and the table follow all else that was waiting, except a goodbye.
- A game doesn't wait for its watchers. Programs that move as fast as they may on a large grid can
  leave a watcher on a slow link so far behind that it's dropped.
- A connection whose lines are being slowed, or whose link is full, may miss the goodbye at
  shutdown.

### A full server
- An IPv6 /48 counts as one address. A connection over its address's limit gets "The server is full.
  Try again later." In a burst of hundreds more, some are reset without that line. Counting
  connections that are closing, an address can have up to 750.
- When the server is full, a watcher who has never typed anything may be dropped to make room for a
  newcomer.
