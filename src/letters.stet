// The Turkish alphabet. Unicode's default case rules pair I with i, so all text is compared through
// this module and never through `unicode.lower`.
part proofs/letters

import unicode

const alphabet: List<Char> = "abcçdefgğhıijklmnoöpqrsştuüvwxyz".char_list()

// Takes a letter as `plain` returns it.
pub fn is_vowel(letter: Char) -> Bool { letter is 'a' | 'e' | 'ı' | 'i' | 'o' | 'ö' | 'u' | 'ü' }

// Returns the small letter, without any accent that isn't part of the alphabet, so Â becomes a.
// Returns none for what isn't a letter.
fn plain(c: Char) -> Char? {
  claim if c is 'i' | 'İ' { result == 'i' }
  claim if c is 'ı' | 'I' { result == 'ı' }

  if c is 'i' | 'İ' { return 'i' }
  if c is 'ı' | 'I' { return 'ı' }

  // The modifier letters include ʼ, which is typed as an apostrophe.
  if not unicode.is_letter(c) or unicode.category(c) is :modifier_letter { return none }
  small = unicode.lower_char(c)
  if alphabet.has(small) { small } else { unicode.nfd("{small}").char_list()[0] }
}

pub fn is_letter(c: Char) -> Bool { plain(c) is not none }

pub fn is_apostrophe(c: Char) -> Bool { c is '\'' | '’' | 'ʼ' | '‘' | '´' }

// Returns a text's characters, with loose marks joined to their letters, and with shapes such as
// the ligature ﬁ as the usual letters. NFKC is kept from the rest, or it would spell out № and ™.
pub fn characters(text: Str) -> List<Char> {
  claim are_written_in(result, text)

  var usual = ""
  for c in text.chars {
    invariant usual.bytes + spelled_out(_rest.char_list()) == spelled_out(text.char_list())

    if Int(c) > 0x7f and unicode.category(c) is :lowercase_letter | :uppercase_letter {
      usual.add(unicode.nfkc("{c}"))
    } else {
      usual.push_char(c)
    }
  }

  unicode.nfc(usual).char_list()
}

// Returns the plain letters of a text, and leaves out everything else.
pub fn of(text: Str) -> List<Char> { characters(text).filter_map(c => plain(c)) }

// Whether a text has no letters but the capitals I, V and X.
pub fn is_numeral(text: Str) -> Bool {
  characters(text).all(c => c is 'I' | 'V' | 'X' or not is_letter(c))
}

// Whether a text's first letter is a capital.
pub fn is_capitalized(text: Str) -> Bool {
  characters(text).first_where(c => is_letter(c)) is some(first) and unicode.is_upper(first)
}

pub fn to_text(letters: [Char]) -> Text {
  var text = ""
  for letter in letters { text.push_char(letter) }
  text
}

const word_gap = 0

// Symbols, such as + and ~, aren't punctuation.
fn is_punctuation(c: Char) -> Bool { unicode.category(c).label.starts_with("P") }

fn is_word_gap(c: Char) -> Bool { c.is_space() or is_punctuation(c) and not is_apostrophe(c) }

// Digits come before the alphabet, and other scripts after it.
fn rank(c: Char) -> Int? {
  if c.is_digit() { return Int(c) }
  letter = plain(c) else return if is_word_gap(c) { word_gap } else { none }
  Int('9') + 1 + (alphabet.find(letter) else alphabet.size + Int(letter))
}

// The ranks of each word's characters.
pub type CollationKey = List<List<Int>>

// Returns a key that sorts names, titles and rhymes word by word in Turkish order, and that tells
// whether two names are one poet's. Texts have the same key if they differ only in case,
// apostrophes or accents that aren't part of the alphabet. Any other punctuation mark counts as a
// space.
pub fn collation_key(text: Str) -> CollationKey {
  words_of(characters(text).filter_map(c => rank(c)))
}

fn words_of(ranks: [Int]) -> CollationKey {
  claim result.flat_map(word => word) == ranks.filter(n => n != word_gap)

  proof words_keep_ranks(ranks)
  ranks.split_where(n => n == word_gap).filter(word => not word.is_empty()).map(word => copy word)
}

// What `unicode.nfkc` makes of one character.
spec fn usual_shape(c: Char) -> [u8] {
  unicode.nfc_spec(unicode.compat_decompose_spec(utf8_chars("{c}")))
}

// The wide and bold alphabets count as ligatures too.
spec fn is_ligature(c: Char) -> Bool {
  Int(c) > 0x7f
    and unicode.category(c) is :lowercase_letter | :uppercase_letter
    and usual_shape(c) != "{c}"
}

spec fn spelled_out(written: [Char]) -> [u8] {
  written.flat_map(c => if is_ligature(c) { usual_shape(c) } else { "{c}".bytes })
}

// Whether `x` is the text as it's written, with its ligatures spelled out and its loose marks
// joined. The claims on i start here. If they started from `characters`, it could swap ı for i.
pub spec fn are_written_in(x: [Char], text: Str) -> Bool {
  x.map(c => Int(u32(c))) == utf8_chars(unicode.nfc_spec(spelled_out(text.char_list())))
}

// So in a text with no ligature, the claims on i start from nothing but its standard form, NFC.
pub proof fn only_ligatures_are_respelled(text: Str) {
  require every c in text.char_list() { not is_ligature(c) }
  claim are_written_in(unicode.nfc(text).char_list(), text)

  spelled_as_written(text.char_list())
  utf8_back(spelled_out(text.char_list()), text)
}

pub spec fn is_dotted(c: Char) -> Bool { c is 'i' | 'İ' }

pub spec fn is_dotless(c: Char) -> Bool { c is 'ı' | 'I' }

// Whether two texts are the same but for which of i, İ, ı and I stands in each place.
pub spec fn differ_only_in_i(x: [Char], y: [Char]) -> Bool {
  x.size == y.size and every at, c in x {
    c == y[at] or (is_dotted(c) or is_dotless(c)) and (is_dotted(y[at]) or is_dotless(y[at]))
  }
}

pub spec fn dots_agree(x: [Char], y: [Char]) -> Bool {
  x.size == y.size and every at, c in x { is_dotted(c) == is_dotted(y[at]) }
}

// In a word, the dot always matters and the case never does.
pub proof fn only_dots_tell_words_apart(a: Str, b: Str, x: [Char], y: [Char]) {
  require are_written_in(x, a), are_written_in(y, b), differ_only_in_i(x, y)
  claim if of(a) returns p and of(b) returns q { (p == q) == dots_agree(x, y) }

  written_is_read(x, a)
  written_is_read(y, b)  // So x and y are the lists that `of` works on.
  kept_in_step(x, y, c => plain(c))
}

// The same goes for a poet's name.
pub proof fn only_dots_tell_names_apart(a: Str, b: Str, x: [Char], y: [Char]) {
  require are_written_in(x, a), are_written_in(y, b), differ_only_in_i(x, y)
  claim if collation_key(a) returns p and collation_key(b) returns q {
    (p == q) == dots_agree(x, y)
  }

  written_is_read(x, a)
  written_is_read(y, b)
  kept_in_step(x, y, c => rank(c))
  gaps_in_step(x, y, c => rank(c))
}
