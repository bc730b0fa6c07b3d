// The letters ý, þ and ð, which are ı, ş and ğ in an old Windows file that was taken for Western
// European text.
import unicode

pub table meant_by(letter: Char) -> Char? {
  'ý'  => 'ı'
  'þ'  => 'ş'
  'ð'  => 'ğ'
  'Ý'  => 'İ'
  'Þ'  => 'Ş'
  'Ð'  => 'Ğ'
  else => none
}

pub fn appears_in(text: Str) -> Bool { unicode.nfc(text).chars.any(c => meant_by(c) is not none) }

// Only a garbled letter is joined to its loose marks, so the rest are printed as they were written.
pub fn mend(text: Str) -> Text {
  if not appears_in(text) { return text }
  var whole = ""
  for letter in unicode.graphemes(text) {
    if appears_in(letter) {
      for c in unicode.nfc(letter).chars { whole.push_char(meant_by(c) else c) }
    } else {
      whole.add(letter)
    }
  }

  whole
}
