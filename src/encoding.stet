// Decodes a file in whichever encoding a member's editor saved it.
import ./garbled
import ./plain_text

pub type Problem = damaged_utf8 | damaged_utf16 | unknown_encoding | zero_character

pub Problem is Shown {
  fn text(self) -> Text {
    match self {
      :damaged_utf8 => "it's damaged UTF-8 text"
      :damaged_utf16 => "it's damaged UTF-16 text"
      :unknown_encoding => "it isn't UTF-8, UTF-16 or Windows-1254 text"
      :zero_character => "it has a zero character, so save it again as UTF-8 text"
    }
  }
}

fn from_utf16(bytes: [u8], is_big_endian: Bool) -> Text {
  var units = List<u16>()
  for pair in bytes.chunks(2) {
    unit = if is_big_endian { pair.be16(0) } else { pair.le16(0) }
    units.push(unit else fail Problem.damaged_utf16)
  }

  // Half a surrogate pair is decoded as U+FFFD, so it doesn't come back as it was.
  text = Text.from_utf16(units)
  var again = List<u16>()
  again.extend_utf16(text)
  if again != units { fail Problem.damaged_utf16 }
  text
}

// The bytes 0x80 to 0x9f of Windows-1254, with ? for those that stand for nothing.
const windows_signs: List<Char> = "€?‚ƒ„…†‡ˆ‰Š‹Œ????‘’“”•–—˜™š›œ??Ÿ".char_list()

// The other bytes are as in Latin-1, but for the six Turkish letters.
fn in_windows_1254(byte: u8) -> Char? {
  if byte is not 0x80..=0x9f { return garbled.meant_by(Char(byte)) else Char(byte) }
  sign = windows_signs[byte - 0x80]
  if sign == '?' { none } else { sign }
}

fn from_windows_1254(bytes: [u8]) -> Text {
  // These would be Ã, Ä and Å, and are the bytes that Turkish letters begin with in UTF-8.
  if bytes.any(byte => byte is 0xc3..=0xc5) { fail Problem.damaged_utf8 }
  var text = ""
  for byte in bytes {
    text.push_char(in_windows_1254(byte) else fail Problem.unknown_encoding)
  }

  text
}

// A byte order mark is kept.
fn as_written(bytes: [u8]) -> Text {
  match bytes {
    [0xff, 0xfe, ..] => from_utf16(bytes, is_big_endian: false)
    [0xfe, 0xff, ..] => from_utf16(bytes, is_big_endian: true)
    else => if bytes.utf8() is some(text) { text } else { from_windows_1254(bytes) }
  }
}

// Returns a file's text without its invisible characters, and with ı, ş and ğ for ý, þ and ð.
pub fn decode(bytes: [u8]) -> Text {
  text = as_written(bytes)
  if text.has('\0') { fail Problem.zero_character }

  // An invisible character could hide a garbled letter, by parting a y from its accent.
  garbled.mend(plain_text.without_invisibles(text))
}
