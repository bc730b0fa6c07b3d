// Splits a text into lines, in the same way for poems and for both kinds of list.
import unicode

// The byte order mark, the zero-width space and the two direction marks.
const invisibles: List<Text> = ["\u{feff}", "\u{200b}", "\u{200e}", "\u{200f}"]

pub fn without_invisibles(take text: Text) -> Text {
  for mark in invisibles {
    if text.contains(mark) { text = text.replace(mark, "") }
  }

  text
}

// What a word processor puts between lines that it keeps in one paragraph, and the like.
fn is_soft_break(c: Char) -> Bool { c is '\u{b}' | '\u{85}' | '\u{2028}' | '\u{2029}' }

// Returns the trimmed lines, whichever system ended them. Drop the invisible characters first,
// since one could come between CR and LF.
pub fn split_lines(text: Str) -> List<Text> {
  // A soft break beside a real one is trimmed away first, so that it makes no blank line.
  text.replace("\r\n", "\n").replace("\r", "\n").lines().flat_map(line => {
    unicode.split_where(unicode.trim(line), is_soft_break).map(part => copy unicode.trim(part))
  })
}

// Returns a file's lines without their invisible characters, or none if it isn't UTF-8.
pub fn utf8_lines(bytes: [u8]) -> List<Text>? {
  // UTF-16 can pass for UTF-8, but it has zero bytes.
  if bytes.has(0) { return none }
  split_lines(without_invisibles(try bytes.utf8()))
}

pub const not_utf8_message = "it isn't UTF-8 text, so save it again as UTF-8"
