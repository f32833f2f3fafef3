// Which word each owl finds, and which of those words get paid.
import ./grid { Grid, Square, max_side }
import ./words { WordList }

// A word that an owl reads. Its first letter is on `first`, and `last` is next to the beak.
pub data Find { owl: Square, owner: Size, word: List<u8>, first: Square, last: Square }

pub fn Find.points(self) -> Size { @word.size }

// Returns the longest listed word that ends at the beak of the owl on this square.
pub fn find_word(grid: Grid, list: WordList, owl: Square) -> Find? {
  claim if result is some(find) {
    grid.tiles.get(owl) is some(:owl(owner, facing))
      and find.owl == owl
      and find.owner == owner
      and list.has(find.word)
      and grid.reading(owl, facing).ends_with(find.word)
      and owl.ahead(facing, find.word.size) == find.first
      and owl.ahead(facing, 1) == find.last
  }

  claim if grid.tiles.get(owl) is some(:owl(_, facing)) {
    letters = grid.reading(owl, facing)
    every start in 0..letters.size {
      if list.has(letters[start..]) {
        result is some(find) and find.word.size >= letters.size - start
      }
    }
  }

  claim never panics

  some(:owl(owner, facing)) = grid.tiles.get(owl) else return none
  letters = grid.reading(owl, facing)
  size = try list.longest_ending(letters)
  Find {
    owl,
    owner,
    word: letters[letters.size - size..],
    first: owl.ahead(facing, size) else panic("a letter that was read is on the grid"),
    last: owl.ahead(facing, 1) else panic("a letter that was read is on the grid"),
  }
}

// A word lies in a straight line, so its two ends say which squares it's on.
pub spec fn is_repeat(a: Find, b: Find) -> Bool {
  a.word == b.word
    and ((a.first == b.first and a.last == b.last) or (a.first == b.last and a.last == b.first))
}

// Every word that has been paid for in one game, oldest first.
pub type Ledger { pub readonly paid: List<Find> = [] }
  claim every find in @paid { find.word.size < max_side }
  claim every later, find in @paid {
    every earlier in 0..later { not is_repeat(@paid[earlier], find) }
  }

pub fn Ledger.new() -> Ledger { Ledger {} }

pub fn Ledger.has_paid(self, find: Find) -> Bool {
  claim result == any earlier in @paid { is_repeat(earlier, find) }

  @paid.any(earlier => {
    ends = (earlier.first, earlier.last)
    (ends == (find.first, find.last) or ends == (find.last, find.first))
      and earlier.word == find.word
  })
}

// Pays for each owl's word, unless it has been paid for already. Owls take their turns in the order
// in which they were placed, which decides a tie.
pub fn Ledger.settle(edit self, grid: Grid, list: WordList) {
  claim is_settled(old self, self, grid, list)
  claim pays_oldest_owls(old self, self, grid, list)

  for square, _ in grid.tiles {
    find = find_word(grid, list, square) else continue
    if not @has_paid(find) { @paid.push(find) }
  }
}

// Says that nothing was taken back, that each new payment is for an owl's word, and that no owl's
// word is left unpaid.
pub spec fn is_settled(before: Ledger, after: Ledger, grid: Grid, list: WordList) -> Bool {
  after.paid.starts_with(before.paid)
    and (every at in before.paid.size..after.paid.size {
      find_word(grid, list, after.paid[at].owl) == after.paid[at]
    })
    and every square, _ in grid.tiles {
      if find_word(grid, list, square) is some(find) {
        any paid in after.paid { is_repeat(paid, find) }
      }
    }
}

// Says that no new payment went to an owl if an older one finds the same word on the same squares.
pub spec fn pays_oldest_owls(before: Ledger, after: Ledger, grid: Grid, list: WordList) -> Bool {
  squares = grid.tiles.keys()
  every at in before.paid.size..after.paid.size {
    every age, square in squares {
      if square == after.paid[at].owl {
        every older in 0..age {
          if find_word(grid, list, squares[older]) is some(find) {
            not is_repeat(find, after.paid[at])
          }
        }
      }
    }
  }
}

pub fn Ledger.score(self, player: Size) -> Int {
  claim result == @paid.filter(find => find.owner == player).sum(find => find.word.size)
  claim never panics

  @paid.sum(find => if find.owner == player { find.points() } else { 0 })
}
