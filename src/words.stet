// The host's word list.

pub type Letter = u8 where 'a' <= it <= 'z'

pub type WordList {
  words: Set<List<u8>>,
  // How many entries were left out because tiles can't spell them, such as "don't".
  pub readonly skipped: Int,
}

// Reads a list with a word on each line, in either case.
pub fn parse(file: [u8]) -> WordList {
  var words = Set<List<u8>>(), skipped = 0
  for line in (file.strip_prefix("\u{feff}") else file).split('\n') {
    word = line.trim().lower_ascii()
    if word.is_empty() { continue }
    if is_spellable(word) { words.add(word) } else { skipped += 1 }
  }

  WordList { words, skipped }
}

pub fn is_spellable(word: [u8]) -> Bool { word.all(byte => Letter.of(byte) is not none) }

pub fn WordList.size(self) -> Size { @words.size }

pub fn WordList.has(self, word: [u8]) -> Bool { @words.has(word) }

// Returns the length of the longest listed word that `letters` ends with.
pub fn WordList.longest_ending(self, letters: [u8]) -> Size? {
  claim if result is some(size) {
    1 <= size <= letters.size and @has(letters[letters.size - size..])
  }

  claim every start in 0..letters.size {
    if @has(letters[start..]) { result is some(size) and size >= letters.size - start }
  }

  for start in 0..letters.size {
    if @has(letters[start..]) { return letters.size - start }
  }

  none
}
