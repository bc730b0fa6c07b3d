// Splits a line of verse into words, and counts their syllables.
import ./letters

// `text` is the word as it was written, with the punctuation and spaces that follow it.
pub data Word { text: Text, letters: List<Char> }

pub fn Word.syllables(self) -> Int {
  claim result == @letters.count(c => c is 'a' | 'e' | 'i' | 'o' | 'u' | 'ı' | 'ö' | 'ü')

  @letters.count(letter => letters.is_vowel(letter))
}

pub spec fn vowels_in(words: [Word]) -> Int {
  words.sum(word => word.letters.count(c => c is 'a' | 'e' | 'i' | 'o' | 'u' | 'ı' | 'ö' | 'ü'))
}

pub fn syllables(words: [Word]) -> Int {
  claim result == vowels_in(words)

  words.sum(word => word.syllables())
}

// Whatever isn't listed here stays inside its word, as in Ankara'ya and gül-i.
fn ends_word(c: Char) -> Bool {
  c.is_space() or c is ',' | '.' | ';' | ':' | '!' | '?' | '…' | '—' | '/'
}

// Cuts a line after each run of characters that end a word.
fn pieces(line: Str) -> List<Str> {
  var found = List<Str>(), start = 0, at = 0, has_ended = false
  for c in line.chars {
    if has_ended and not ends_word(c) {
      found.push(line[start..at])
      start = at
    }

    has_ended = ends_word(c)
    at += c.utf8_size()
  }

  found.push(line[start..])
  found
}

// Every word has a letter. A piece with none, such as a dash or a number, joins the word before it,
// or the first word if it opens the line.
pub fn split(line: Str) -> List<Word> {
  var words = List<Word>(), opening = ""
  for piece in pieces(line) {
    spelling = letters.of(piece)
    if not spelling.is_empty() {
      words.push(Word { text: replace(edit opening, "") + piece, letters: spelling })
    } else if edit words.last() is some(last) {
      last.text.add(piece)
    } else {
      opening.add(piece)
    }
  }

  words
}
