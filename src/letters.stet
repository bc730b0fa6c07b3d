// The Turkish alphabet. Unicode's default case rules pair I with i, so all text is compared through
// this module and never through `unicode.lower`.
import unicode

const alphabet: List<Char> = "abcçdefgğhıijklmnoöpqrsştuüvwxyz".char_list()

// Takes a letter as `plain` returns it.
pub fn is_vowel(letter: Char) -> Bool { letter is 'a' | 'e' | 'ı' | 'i' | 'o' | 'ö' | 'u' | 'ü' }

// Returns the small letter, without any accent that isn't part of the alphabet, so Â becomes a.
// Returns none for what isn't a letter.
fn plain(c: Char) -> Char? {
  claim if c is 'i' | 'İ' { result == 'i' }
  claim if c is 'ı' | 'I' { result == 'ı' }

  if c is 'i' | 'İ' { return 'i' }
  if c is 'ı' | 'I' { return 'ı' }

  // The modifier letters include ʼ, which is typed as an apostrophe.
  if not unicode.is_letter(c) or unicode.category(c) is :modifier_letter { return none }
  small = unicode.lower_char(c)
  if alphabet.has(small) { small } else { unicode.nfd("{small}").char_list()[0] }
}

// Returns the plain letters of a text, and leaves out everything else.
pub fn of(text: Str) -> List<Char> { unicode.nfc(text).char_list().filter_map(c => plain(c)) }

pub fn to_text(letters: [Char]) -> Text {
  var text = ""
  for letter in letters { text.push_char(letter) }
  text
}

// Digits come before the alphabet, and other scripts after it.
fn rank(c: Char) -> Int? {
  if c.is_digit() { return Int(c) }
  letter = try plain(c)
  Int('9') + 1 + (alphabet.find(letter) else alphabet.size + Int(letter))
}

// Returns a key that sorts names word by word in Turkish order. Names have the same key if they
// differ only in case, punctuation or accents that aren't part of the alphabet.
pub fn name_key(name: Str) -> List<List<Int>> {
  unicode
    .split_where(unicode.nfc(name), c => c.is_space() or c == '.')
    .map(word => word.char_list().filter_map(c => rank(c)))
    .filter(word => not word.is_empty())
}
