// Splits a line of verse into words, and counts their syllables.
import unicode
import ./letters

// `text` is the word as it was written, with the punctuation and spaces that follow it.
pub data Word { text: Text, letters: List<Char> }

pub fn Word.syllables(self) -> Int {
  claim result == @letters.count(c => c is 'a' | 'e' | 'i' | 'o' | 'u' | 'ı' | 'ö' | 'ü')

  @letters.count(letter => letters.is_vowel(letter))
}

pub spec fn vowels_in(words: [Word]) -> Int {
  words.sum(word => word.letters.count(c => c is 'a' | 'e' | 'i' | 'o' | 'u' | 'ı' | 'ö' | 'ü'))
}

pub fn syllables(words: [Word]) -> Int {
  claim result == vowels_in(words)

  words.sum(word => word.syllables())
}

// Whatever isn't listed here stays inside its word, as in Ankara'ya and gül-i.
fn ends_word(c: Char) -> Bool {
  c.is_space() or c is ',' | '.' | ';' | ':' | '!' | '?' | '…' | '—' | '/'
}

// Whether a word goes on at `at`, though the character before it would end one.
fn resumes_word(line: [Char], at: Size, is_in_quotes: Bool) -> Bool {
  if line[..=at] is [.., before, '.' | ',' | ':' | '/', after] {
    if unicode.is_digit(before) and unicode.is_digit(after) { return true }
  }

  // A suffix can follow an abbreviation or a quotation, as in Prof.'un and “ah!”ları. A mark that
  // may also open a quotation needs a small letter after it.
  if line[at - 1] is not '.' | '!' | '?' | '…' { return false }
  match line[at..] {
    ['\'' | '’' | 'ʼ' | '”' | '»' | ')', ..] => true
    ['"', ..] if is_in_quotes => true
    ['"' | '‘' | '´', next, ..] => unicode.is_lower(next)
    else => false
  }
}

// A loose accent or a soft hyphen belongs to the letter before it.
fn is_attached(c: Char) -> Bool { unicode.category(c) is :nonspacing_mark | :format }

// Returns the position of the letter that a text ends with, if it's a single one. The e of İzmir'e
// isn't.
fn last_initial(text: [Char]) -> Size? {
  at = try text.find_last_where(c => not is_attached(c))
  before = text[..at].last_where(c => not is_attached(c) and not letters.is_apostrophe(c)) else ' '
  if letters.is_letter(text[at]) and not letters.is_letter(before) { at } else { none }
}

// Returns the position of the first initial, if a text ends with several, as in A.Ş or A.Ş.
fn start_of_initials(text: [Char]) -> Size? {
  last = try last_initial(if text is [.., '.'] { text[..text.size - 1] } else { text })
  var first = last
  while text[..first] is [.., '.'] and last_initial(text[..first - 1]) is some(at) {
    // The i of gül-i.O'nu ends a word of its own, while the A of Koç-A.Ş.'de is an initial.
    is_joined = text[..at] is [.., before, mark]
      and not before.is_space()
      and (mark == '-' or letters.is_apostrophe(mark))
    if is_joined and unicode.is_lower(text[at]) and unicode.is_upper(text[first]) { break }
    first = at
  }

  if first < last { first } else { none }
}

fn starts_with_suffix(text: [Char]) -> Bool {
  text is [mark, next, ..] and letters.is_apostrophe(mark) and letters.is_letter(next)
}

// Cuts a line after each run of characters that end a word.
fn pieces(text: Str) -> List<Text> {
  line = text.char_list()
  var cuts: List<Size> = [0], is_in_quotes = false
  for at, c in line {
    has_ended = at > 0 and ends_word(line[at - 1])
    if starts_with_suffix(line[at..]) and start_of_initials(line[..at]) is some(start) {
      // It takes the suffix to show that the initials were one word.
      while cuts.last() is some(cut) and cut > start { _ = cuts.pop() }
    } else if has_ended and not ends_word(c) and not resumes_word(line, at, is_in_quotes) {
      cuts.push(at)
    }

    if c == '"' { is_in_quotes = not is_in_quotes }
  }

  cuts.push(line.size)
  List.filled_by(cuts.size - 1, n => letters.to_text(line[cuts[n]..cuts[n + 1]]))
}

// Every word has a letter. A piece with none, such as a dash or a number, joins the word before it,
// or the first word if it opens the line.
pub fn split(line: Str) -> List<Word> {
  var words = List<Word>(), opening = ""
  for piece in pieces(line) {
    spelling = letters.of(piece)
    if not spelling.is_empty() {
      words.push(Word { text: replace(edit opening, "") + piece, letters: spelling })
    } else if edit words.last() is some(last) {
      last.text.add(piece)
    } else {
      opening.add(piece)
    }
  }

  words
}
