# Notes

## Open questions
SPEC.md leaves these open. Each says what the program does until the owner decides.

- **Who may turn an owl, and whose is it then?** Anybody may turn any owl, and it keeps its owner.
  So a turn can hand a row's word to somebody other than the player who moved.
- **Is a word read backward the same word?** Only if it's spelled the same. STOP and POTS on the
  same four squares each pay once. NOON pays once, whichever end it's read from.
- **Who is paid when two owls find the same word on the same squares at once?** The owner of the
  owl that was placed first.
- **If an owl's longest word is already paid for, does a shorter one pay?** No.
- **What is a word worth?** A point for each letter. Points are never taken back.
- **Where do tiles come from?** There's no bag. A player may place any letter, or an owl, on any
  empty square.
- **When does a game end?** When the grid is full, when everyone has passed in a row, or when only
  one player is left.
- **Should a game have a longest length?** It has none. Two players who go on turning owls, or one
  person with two seats, can keep the server's only grid for as long as they like.
- **Should a full server keep room for a player who was cut off?** It doesn't. If strangers hold all
  1,000 connections, the player can't rejoin, and is out after two turns. One address on a private
  network can hold them all.
- **Should a fast game wait for its watchers?** It doesn't. Programs that move as fast as they may
  on a large grid can leave a watcher on a slow link so far behind that it's dropped.

## Rules that must always hold
1. An owl reads just the letters in front of it, from the far end toward its beak, and never past a
   gap, another owl or the edge.
2. An owl scores only the longest listed word that ends at its beak.
3. A word never pays twice on the same squares, however the owls turn.
4. No word is missed, and its points go to the owl's owner, whoever moved.
5. Nobody moves out of turn, covers a tile or takes over an owl, and a refused move changes nothing.
6. Nobody else can play from my seat.
7. A player who goes quiet, drops out or stops reading can't hold up the game for good.
8. A flood from one address can't push a player out of their seat, even if it reconnects.
9. A connection that has been told goodbye does nothing more.

## Other rules
- Play goes in the order in which players joined. Any seated player can start the game, and it
  starts by itself when the eighth sits down. Nobody can join a game that's on.
- When a game ends, all its seats are freed. Its board can be looked at until the next one starts.
- A name is 1 to 16 letters. Case doesn't matter in names, commands or the word list.
- An entry in the word list with anything but the letters A to Z is skipped, and the log says how
  many were. Every other entry counts, even a single letter. A list with no usable word is refused.
- An owl can be turned to any of the three other directions in one move.
- A turn that runs out counts as a pass. A player who misses two in a row is out. The clock
  looks once a second, so a move that's less than a second late may still count.
- A player who is out, by `leave` or by the clock, can't win. Their owls stay, and a word that one of
  those reads is still paid to them. Players with equal best scores share the win.
- Before a game, `quit` or a lost connection frees the seat. During one, the seat is kept and its
  clock runs. `rejoin`, with the key that `join` sent, takes it back and ends its old connection.
  A key is no use once its player is out or its game has ended.
- A refused command gets a line that begins with "No:". A wrong key, or a line of over 256 bytes,
  ends the connection.
- The server takes 1,000 connections. After a burst of 200 lines, each is slowed to 20 a second. One
  is dropped if it falls 64 KB behind, takes nothing that it's sent for a minute, or stops for ten
  minutes partway through a line. When the server is full, a watcher who has never typed anything
  may be dropped to make room for a newcomer.
- An address may ask for a seat, by `join` or `rejoin`, 100 times in a burst and then 10 times a
  second, however many connections it uses. The rest wait, so a flood can delay a rejoin from the
  flooder's own address.
