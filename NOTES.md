# Notes

## Rules that must always hold
Those about a game hold at each table.

1. An owl reads just the letters in front of it, from the far end toward its beak, and never past a
   gap, another owl or the edge.
2. An owl scores only the longest listed word that ends at its beak.
3. A word never pays twice on the same squares, however the owls turn.
4. No word is missed, and its points go to the owl's owner, whoever moved.
5. Nobody moves out of turn, covers a tile or takes over an owl, and a refused move changes nothing.
6. Nobody else can play from my seat.
7. A player who goes quiet, drops out or stops reading can't hold up the game for good.
8. A flood from one address can't push a player out of their seat, even if it reconnects.
9. A connection that has been told goodbye does nothing more.
10. Every game ends, whatever its players do.
11. A game never ends for idle turns until each player who's still in has had three since the last
    tile or payment.
12. No number of connections or joins from one address keeps a player at another from getting their
    seat back.
13. Without a seat's key, nothing typed at one table changes the seats, game or clock of another.
14. Nobody is sent the announcements of a table that they aren't at.
15. A table never closes while somebody is at it or a game is on there.
16. A remark is always a single line, under its real speaker's name or "A watcher", so it can't pass
    for a line of the server's.
17. A remark is sent only to those at the speaker's table.
18. However slowly I read, and however long a flood lasts, it never costs me my connection while I
    have a seat.
19. If I have a seat and miss any news, I'm told so and shown my table as it stands.
20. What the server keeps for somebody who doesn't read stays within a fixed size.

## Other rules
- There's no bag of tiles. A player may place any letter, or an owl, on any empty square.
- Anybody may turn any owl, and it keeps its owner. So a turn can hand a row's word to somebody
  other than the player who moved.
- A word is worth a point for each letter. Points are never taken back.
- A word that's read backward is the same word only if it's spelled the same. STOP and POTS on the
  same four squares each pay once. NOON pays once, whichever end it's read from.
- When two owls find the same word on the same squares at once, the owner of the one that was placed
  first is paid.
- If an owl's longest word is already paid for, a shorter one doesn't pay.
- A game ends when only one player is left, the grid is full, everyone has passed in a row, or every
  player who's still in has three idle turns. The first of those that applies is given as the
  reason. A game can also end in the last two ways when somebody leaves or is put out.
- A turn is idle if it places no tile and pays no word: a pass, a turn that runs out, or turning an
  owl for no points. Placing a tile, or a payment to anybody, wipes out everyone's idle turns.
  Turning an owl always cancels passes, but it can be a game's last move.
- While the player to move has two idle turns, "Last round, unless a tile is placed or a word is
  paid." comes just before the line that says who is to move, wherever the board is shown.
- Play goes in the order in which players joined. Any seated player can start the game, and it
  starts by itself when the eighth sits down. Nobody can join a game that's on.
- When a game ends, all its seats are freed. Its board can be looked at until the next one starts.
- A player's or a table's name is 1 to 16 letters. A player's need only be free at that table. Case
  doesn't matter in names, commands or the word list.
- Joining as `nobody` or `everyone` is refused ahead of any other reason. A table may have either
  name.
- An entry in the word list with anything but the letters A to Z is skipped, and the log says how
  many were. Every other entry counts, even a single letter. A list with no usable word is refused.
- An owl can be turned to any of the three other directions in one move.
- A turn that runs out counts as a pass. A player who misses two in a row is out. The clock
  looks once a second, so a move that's less than a second late may still count.
- A player who is out, by `leave` or by the clock, can't win. Their owls stay, and a word that one
  of those reads is still paid to them. Players with equal best scores share the win.
- Before a game, `quit` or a lost connection frees the seat. During one, the seat is kept and its
  clock runs. `rejoin`, with the key that `join` sent, takes it back and ends its old connection.
  A key is no use once its player is out or its game has ended.
- `rejoin` is refused from a connection that has a seat, even at another table. If it takes you to
  another table, it first shows what `go` would.
- A seated player may `go` to their own table, which shows it again.
- Nobody else is told when somebody comes to a table or goes. News from before a `go` still
  arrives, ahead of its answer.
- A badly formed `open` or `go` gets advice. After that, the first refusal that applies is given:
  you have a seat, the table is missing or already open, or there's no room for another.
- `tables` names the players who are still in, connected or not, in the order of their seats.
- When a table closes, its name is free and nothing of it is kept, not even its last board.
- A table counts against the address that opened it until it closes, even if its opener has gone.
  For both limits on tables, the one that you'd be leaving still counts.
- The white space that's cut from a remark's ends is spaces, tabs, carriage returns and form feeds.
  A remark that's empty, too long, not plain ASCII or padded is refused for the first of those
  reasons, and only its speaker is told.
- A player who is out, or whose game has ended, has no seat, and so talks as "A watcher".
- A game mustn't get noticeably slower because others are on.
- A refused command gets a line that begins with "No:". A wrong key, or a line of over 4,096 bytes,
  ends the connection.
- A connection whose first line looks like a browser's request is closed, even if that line is a
  remark, as `say hello HTTP/1.1` is.
- The server takes 1,000 connections. After a burst of 200 lines, each is slowed to 20 a second. One
  is dropped if it stops for ten minutes partway through a line. A watcher is also dropped if it
  falls 64 KB behind on news, or takes nothing that it's sent for a minute. When the server is full,
  a watcher who has never typed anything may be dropped to make room for a newcomer. Nobody else is.
- The answer to your own command, such as your key, is never missed and never gets you dropped. What
  your whole table is told of that command is news, which a player who is behind may miss.
- A player who loses their seat is a watcher from the next news on, and their minute starts then. If
  they catch up before they're dropped, they're still told that they missed news.
- `You missed some news.` and the table follow all else that was waiting, except a goodbye.
- While a connection's link is full, what it types waits until it reads.
- An address may hold 400 connections, and an IPv6 /48 counts as one address. One more gets "The
  server is full. Try again later." In a burst of hundreds more, some are reset without that line.
  Counting connections that are closing, an address can have up to 750.
- A game doesn't wait for its watchers. Programs that move as fast as they may on a large grid can
  leave a watcher on a slow link so far behind that it's dropped.
- An address may ask for a seat, by `join` or `rejoin`, 100 times in a burst and then 10 times a
  second, however many connections and tables it uses. The rest wait, so a flood can delay a rejoin
  from the flooder's own address.
- An address may also make 100 remarks in a burst and then 10 a second, counted apart from its
  seats. The rest wait, with whatever was typed after them, but a seated player's waits only half a
  second.
- Remarks don't count toward the 64 KB that a connection may fall behind. One that has another 64 KB
  of remarks waiting misses new ones until it catches up, and isn't told.
- A connection whose lines are being slowed, or whose link is full, may miss the goodbye at
  shutdown.
