// Splits a line of verse into words, and counts their syllables.
import ./letters

// `text` is the word as it was written, with the punctuation and spaces that follow it.
pub data Word { text: Text, letters: List<Char> }

pub fn Word.syllables(self) -> Int {
  claim result == @letters.count(c => c is 'a' | 'e' | 'i' | 'o' | 'u' | 'ı' | 'ö' | 'ü')

  @letters.count(letter => letters.is_vowel(letter))
}

pub spec fn vowels_in(words: [Word]) -> Int {
  words.sum(word => word.letters.count(c => c is 'a' | 'e' | 'i' | 'o' | 'u' | 'ı' | 'ö' | 'ü'))
}

pub fn syllables(words: [Word]) -> Int {
  claim result == vowels_in(words)

  words.sum(word => word.syllables())
}

// Whatever isn't listed here stays inside its word, as in Ankara'ya and gül-i.
fn ends_word(c: Char) -> Bool {
  c.is_space() or c is ',' | '.' | ';' | ':' | '!' | '?' | '…' | '—' | '/'
}

// A suffix can follow an abbreviation or a quotation, as in Prof.'un and “ah!”ları, so the word
// goes on if an apostrophe or a closing mark comes right after its stop.
fn resumes_word(previous: Char, c: Char, is_in_quotes: Bool) -> Bool {
  previous is '.' | '!' | '?' | '…'
    and (c is '\'' | '’' | 'ʼ' | '”' | '»' | ')' or c == '"' and is_in_quotes)
}

// Cuts a line after each run of characters that end a word.
fn pieces(line: Str) -> List<Str> {
  var found = List<Str>(), start = 0, at = 0, previous: Char = ' ', is_in_quotes = false
  for c in line.chars {
    has_ended = at > 0 and ends_word(previous)
    if has_ended and not ends_word(c) and not resumes_word(previous, c, is_in_quotes) {
      found.push(line[start..at])
      start = at
    }

    if c == '"' { is_in_quotes = not is_in_quotes }
    previous = c
    at += c.utf8_size()
  }

  found.push(line[start..])
  found
}

// Every word has a letter. A piece with none, such as a dash or a number, joins the word before it,
// or the first word if it opens the line.
pub fn split(line: Str) -> List<Word> {
  var words = List<Word>(), opening = ""
  for piece in pieces(line) {
    spelling = letters.of(piece)
    if not spelling.is_empty() {
      words.push(Word { text: replace(edit opening, "") + piece, letters: spelling })
    } else if edit words.last() is some(last) {
      last.text.add(piece)
    } else {
      opening.add(piece)
    }
  }

  words
}
