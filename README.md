# Which Way the Owl Faces

A word board game for two to eight players, served over TCP. On your turn you place a letter, place
an owl or turn an owl. Each owl reads the letters it faces, from the far end toward its beak, and
earns its owner a point per letter for the longest listed word that ends there. A word pays only
once on the same squares.

## Running it

    stet build
    tmp/main --listen 127.0.0.1:7777 --words words.txt

The word list has a word on each line. words.txt is a small one to try the game with, and a real
dictionary makes a better game. `--size 9` sets the grid's side (3 to 26, or 7 by default), and
`--turn-time 10m` sets the time for a move (3 minutes by default).

A server has one grid, and keeps its game in memory only. Anyone who can reach the port can watch or
take a free seat, and nothing is encrypted.

## Playing

Connect with any line-by-line client, such as `nc 127.0.0.1 7777`. `help` lists the commands.

| Ann types | Bob types |
|-|-|
| `join ann` | `join bob` |
| `start` | |
| `owl d1 down` | `owl a2 right` |
| `letter a1 c` | `letter c1 t` |
| `letter b1 a` | `turn d1 left` |

Bob has turned Ann's owl, which hands her the row:

    bob turns the owl on d1 to face left.
    The owl on d1 reads CAT (a1-c1): 3 points to ann.

         a  b  c  d  e  f  g
      1  C  A  T <1  .  .  .
      2  2> .  .  .  .  .  .

An owl is drawn as its owner's number and a beak. The best score wins when the grid is full or
everyone has passed. NOTES.md has the finer rules.

## What's proved, and what's tested

Proved, for every grid and word list:

- An owl reads exactly the unbroken run of letters in front of it, from the far end to its beak.
- After each move, every owl's longest listed word has been paid for. Each new payment is for such
  a word, and goes to that owl's owner.
- No word is paid for twice on the same squares, no payment is taken back, and a score is the
  number of letters in the words paid to that player.
- While a game is on, a move is accepted just when it's that player's turn and it fits the grid. It
  changes only the square that it names, never covers a tile or changes an owl's owner, and passes
  the turn to the next player who's still in. A refused move changes nothing.
- A typed move is accepted only from the connection that holds the seat whose turn it is.

The proofs don't rule out a panic. One would undo that command and end only its connection.

Only tested: when a game ends and who wins, which owl wins a tie, reading the word list and the
commands, the text that players see, who gets a seat, rejoining, the turn clock, and slow or
flooding clients. Random games are compared with a plain model of the spec, and a script plays the
largest game on the built server, with a million words.
