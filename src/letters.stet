// The Turkish alphabet. Unicode's default case rules pair I with i, so all text is compared through
// this module and never through `unicode.lower`.
import unicode

const alphabet: List<Char> = "abcçdefgğhıijklmnoöpqrsştuüvwxyz".char_list()

// Takes a letter as `plain` returns it.
pub fn is_vowel(letter: Char) -> Bool { letter is 'a' | 'e' | 'ı' | 'i' | 'o' | 'ö' | 'u' | 'ü' }

// Returns the small letter, without any accent that isn't part of the alphabet, so Â becomes a.
// Returns none for what isn't a letter.
fn plain(c: Char) -> Char? {
  claim if c is 'i' | 'İ' { result == 'i' }
  claim if c is 'ı' | 'I' { result == 'ı' }

  if c is 'i' | 'İ' { return 'i' }
  if c is 'ı' | 'I' { return 'ı' }

  // The modifier letters include ʼ, which is typed as an apostrophe.
  if not unicode.is_letter(c) or unicode.category(c) is :modifier_letter { return none }
  small = unicode.lower_char(c)
  if alphabet.has(small) { small } else { unicode.nfd("{small}").char_list()[0] }
}

// Returns the plain letters of a text, and leaves out everything else.
pub fn of(text: Str) -> List<Char> { unicode.nfc(text).char_list().filter_map(c => plain(c)) }

pub fn to_text(letters: [Char]) -> Text {
  var text = ""
  for letter in letters { text.push_char(letter) }
  text
}
