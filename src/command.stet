// The commands that a client can type.
import ./game { Move }
import ./grid { Coordinate, Facing, Side, Square, max_side }
import ./seat_key { Guess }
import ./words { Letter }

const max_name_size = 16
const max_remark_size = 200

// Everyone is shown a name, so it mustn't be able to pass for a message or hold a control code.
pub type Name = Text where 1 <= it.size <= max_name_size and words.is_spellable(it)

// These would make the news read wrongly, as in "nobody wins".
pub type PlayerName = Name where it != "nobody" and it != "everyone"

// With a control code, a remark could start a new line, or wipe out its speaker's name.
pub type PlainLine = Text
  where 1 <= it.size <= max_remark_size and it.bytes.all(byte => byte is ' '..='~')

// With a run of spaces, it could start one on a screen that wraps.
pub type Remark = PlainLine where not it.contains("     ")

pub type Command =
  | join(PlayerName)
  | rejoin(Guess)
  | start
  | move(Move)
  | leave
  | board
  | owls
  | paid
  | open(Name, Side?)
  | go(Name)
  | tables
  | say(Remark)
  | check(Text)
  | help
  | quit

// The advice never repeats what was typed, which could be anything.
pub data Mistake { advice: Text }

pub const help = """
  An owl reads the letters it faces, from the far end toward its beak, up to
  the first gap or other owl. Both of these owls read CAT:

      C  A  T <1        2> T  A  C

  After every move, each owl earns its owner a point per letter for the longest
  listed word that ends at its beak. A word pays only once on the same squares.
  You may turn anybody's owl, but it stays theirs.

  A turn is idle if it places no tile and pays no word. The game ends once every
  player has three idle turns. A tile or a payment wipes out everyone's.

  Each table has its own seats, game and clock, and you hear only the one that
  you're at. You begin at main. Any other closes once it has nobody and no game.

  On your turn:
    letter c4 t      put a letter on an empty square
    owl d4 left      put your owl on an empty square: up, down, left or right
    turn d4 up       turn an owl
    pass             the game ends when everyone passes, or the grid is full
  At any time:
    join NAME        take a seat
    rejoin KEY       get your seat back, from any table, after being cut off
    start            start the game, once everyone has a seat
    leave            give up your seat, and just watch
    board            show the grid and the scores
    owls             show what each owl sees
    paid             show the words that have been paid for
    tables           list the tables, and who is playing at each
    go NAME          go to a table, once you've left your seat
    open NAME SIZE   open a table and go to it. SIZE is 3 to 26, or leave it out
    say TEXT         talk to your table, in up to 200 characters of plain ASCII
    check WORD       look a word up
    help, quit

  """

pub fn parse(line: [u8]) -> Command fails Mistake {
  text = line.utf8_lossy().lower_ascii()
  match text.words().list() {
    ["letter", square, letter] => :move(:letter(parse_square(square), parse_letter(letter)))
    ["owl", square, facing] => :move(:owl(parse_square(square), parse_facing(facing)))
    ["turn", square, facing] => :move(:turn(parse_square(square), parse_facing(facing)))
    ["pass"] => :move(:pass)
    ["join", name] => :join(parse_player_name(name))
    ["rejoin", key] => :rejoin(Guess(key))
    ["start"] => :start
    ["leave"] => :leave
    ["board"] => :board
    ["owls"] => :owls
    ["paid"] => :paid
    ["open", name] => :open(parse_name(name), none)
    ["open", name, size] => :open(parse_name(name), parse_side(size))
    ["go", name] => :go(parse_name(name))
    ["tables"] => :tables
    ["say", _, ..] => :say(parse_remark(line.trim()["say".size..].trim()))
    ["check", word] if words.is_spellable(word) => :check(word)
    ["help"] => :help
    ["quit"] => :quit
    [verb, ..] => fail Mistake { advice: usage(verb) }
    [] => fail Mistake { advice: usage("") }
  }
}

table usage(verb: Str) -> Str {
  "letter" => "give a square and a letter, as in: letter c4 t"
  "owl"    => "give a square and a direction, as in: owl d4 left"
  "turn"   => "give a square and a direction, as in: turn d4 up"
  "join"   => "give one name, as in: join ann"
  "rejoin" => "give the key that you were sent when you joined."
  "open"   => "give a name, and a size if you like, as in: open den 5"
  "go"     => "give one table's name, as in: go main"
  "say"    => "give something to say, as in: say good game"
  "check"  => "give one word, in the letters A to Z."
  else     => "that isn't a command. Type help to see them."
}

fn parse_square(text: Str) -> Square {
  if text.get(0) is some(letter)
      and Coordinate.of(Int(letter) - 'a') is some(column)
      and text.bytes[1..].parse_digits(10) is some(number)
      and Coordinate.of(number - 1) is some(row) {
    return Square { column, row }
  }

  fail Mistake { advice: "a square is a column and a row on the grid, such as c4." }
}

fn parse_letter(text: Str) -> Letter {
  if text.size == 1 and Letter.of(text[0]) is some(letter) { return letter }
  fail Mistake { advice: "a tile has one letter, from A to Z." }
}

fn parse_facing(text: Str) -> Facing {
  Facing.from_name(text) else fail Mistake { advice: "an owl faces up, down, left or right." }
}

fn parse_name(text: Str) -> Name {
  Name.of(text) else fail Mistake { advice: "a name is 1 to {max_name_size} letters, from A to Z." }
}

fn parse_player_name(text: Str) -> PlayerName {
  PlayerName.of(parse_name(text))
    else fail Mistake { advice: "that name would be confusing. Choose another." }
}

fn parse_side(text: Str) -> Side {
  if text.parse_digits(10) is some(number) and Side.of(number) is some(side) { return side }
  fail Mistake { advice: "a grid's size is a number from 3 to {max_side}." }
}

fn parse_remark(typed: [u8]) -> Remark {
  text = PlainLine.of(typed.utf8_lossy())
    else fail Mistake { advice: "a remark is up to {max_remark_size} characters of plain ASCII." }
  Remark.of(text)
    else fail Mistake { advice: "a remark can't have more than four spaces in a row." }
}
