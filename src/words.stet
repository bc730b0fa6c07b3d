// Splits a line of verse into words, and counts their syllables.
import unicode
import ./letters

// `text` is the word as it was written, with the punctuation and spaces that follow it.
pub data Word { text: Text, letters: List<Char> }

pub fn Word.syllables(self) -> Int {
  claim result == @letters.count(c => c is 'a' | 'e' | 'i' | 'o' | 'u' | 'ı' | 'ö' | 'ü')

  @letters.count(letter => letters.is_vowel(letter))
}

pub spec fn vowels_in(words: [Word]) -> Int {
  words.sum(word => word.letters.count(c => c is 'a' | 'e' | 'i' | 'o' | 'u' | 'ı' | 'ö' | 'ü'))
}

pub fn syllables(words: [Word]) -> Int {
  claim result == vowels_in(words)

  words.sum(word => word.syllables())
}

// Whatever isn't listed here stays inside its word, as in Ankara'ya and gül-i.
fn is_separator(c: Char) -> Bool {
  c.is_space() or c is ',' | '.' | ';' | ':' | '!' | '?' | '…' | '—' | '/'
}

// Whether `at` is just after a mark between two digits, as in 9.05'te.
fn continues_number(line: [Char], at: Size) -> Bool {
  line[..=at] is [.., before, '.' | ',' | ':' | '/', after]
    and unicode.is_digit(before)
    and unicode.is_digit(after)
}

fn can_close_word(mark: Char) -> Bool {
  letters.is_apostrophe(mark) or mark is '"' | '”' | '»' | ')'
}

fn can_open_quotation(mark: Char, is_in_quotes: Bool) -> Bool {
  mark is '‘' | '´' or mark == '"' and not is_in_quotes
}

// Whether an abbreviation or a quotation goes on at `at`, as in Prof.'un and “ah!”ları. A mark that
// may also open a quotation needs a small letter after it.
fn continues_after_stop(line: [Char], at: Size, is_in_quotes: Bool) -> Bool {
  if line[at - 1] is not '.' | '!' | '?' | '…' or not can_close_word(line[at]) { return false }
  not can_open_quotation(line[at], is_in_quotes)
    or line.get(at + 1) is some(next) and unicode.is_lower(next)
}

// A loose accent or a soft hyphen belongs to the letter before it.
fn is_attached(c: Char) -> Bool { unicode.category(c) is :nonspacing_mark | :format }

// Returns the position of the letter that a text ends with, if it's a single one. The e of İzmir'e
// isn't.
fn last_initial(text: [Char]) -> Size? {
  at = try text.find_last_where(c => not is_attached(c))
  before = text[..at].last_where(c => not is_attached(c) and not letters.is_apostrophe(c)) else ' '
  if letters.is_letter(text[at]) and not letters.is_letter(before) { at } else { none }
}

// Whether a single letter is the end of a compound, and so no initial to the letter at `next`. The
// i of gül-i.O'nu is one, while the A of Koç-A.Ş.'de is an initial.
fn ends_compound(text: [Char], at: Size, next: Size) -> Bool {
  text[..at] is [.., before, mark]
    and not before.is_space()
    and (mark == '-' or letters.is_apostrophe(mark))
    and unicode.is_lower(text[at])
    and unicode.is_upper(text[next])
}

// Returns the position of the initial that comes, with its dot, just before the one at `next`.
fn initial_before(text: [Char], next: Size) -> Size? {
  if text[..next] is not [.., '.'] { return none }
  at = try last_initial(text[..next - 1])
  if ends_compound(text, at, next) { none } else { at }
}

// Returns the position of the first initial, if a text ends with several, as in A.Ş or A.Ş.
fn start_of_initials(text: [Char]) -> Size? {
  last = try last_initial(if text is [.., '.'] { text[..text.size - 1] } else { text })
  var first = try initial_before(text, last)
  while initial_before(text, first) is some(at) { first = at }
  first
}

fn starts_with_suffix(text: [Char]) -> Bool {
  text is [mark, next, ..] and letters.is_apostrophe(mark) and letters.is_letter(next)
}

// Returns, for each character, whether it continues initials that take a suffix, as in A.Ş.'de.
// They're found from the suffix, since it takes that to show that they're one word.
fn continuing_initials(line: [Char]) -> List<Bool> {
  var continues = List.filled(line.size, false)
  for suffix in 0..line.size {
    if starts_with_suffix(line[suffix..]) and start_of_initials(line[..suffix]) is some(first) {
      for at in first + 1..=suffix { continues[at] = true }
    }
  }

  continues
}

// Cuts a line after each run of separators, unless a word continues there.
fn pieces(text: Str) -> List<Text> {
  line = text.char_list()
  continues_initials = continuing_initials(line)
  var cuts: List<Size> = [0], is_in_quotes = false
  for at, c in line {
    is_cut = at > 0
      and is_separator(line[at - 1])
      and not is_separator(c)
      and not continues_number(line, at)
      and not continues_after_stop(line, at, is_in_quotes)
      and not continues_initials[at]
    if is_cut { cuts.push(at) }
    if c == '"' { is_in_quotes = not is_in_quotes }
  }

  cuts.push(line.size)
  List.filled_by(cuts.size - 1, n => letters.to_text(line[cuts[n]..cuts[n + 1]]))
}

// Every word has a letter. A piece with none, such as a dash or a number, joins the word before it,
// or the first word if it opens the line.
pub fn split(line: Str) -> List<Word> {
  var words = List<Word>(), opening = ""
  for piece in pieces(line) {
    spelling = letters.of(piece)
    if not spelling.is_empty() {
      words.push(Word { text: replace(edit opening, "") + piece, letters: spelling })
    } else if edit words.last() is some(last) {
      last.text.add(piece)
    } else {
      opening.add(piece)
    }
  }

  words
}
