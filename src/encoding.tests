type Encoding = utf8 | utf16_le | utf16_be | windows_1254

table Letter | text: Str | in_windows: u8 {
  dotless    | "ı"       | 0xfd
  dotted     | "İ"       | 0xdd
  small_i    | "i"       | 0x69
  capital_i  | "I"       | 0x49
  s          | "ş"       | 0xfe
  capital_s  | "Ş"       | 0xde
  g          | "ğ"       | 0xf0
  capital_g  | "Ğ"       | 0xd0
  c          | "Ç"       | 0xc7
  u          | "ü"       | 0xfc
  long_a     | "Â"       | 0xc2
  apostrophe | "’"       | 0x92
  question   | "?"       | 0x3f
  euro       | "€"       | 0x80
  dash       | "—"       | 0x97
  last_sign  | "Ÿ"       | 0x9f
  ellipsis   | "…"       | 0x85
  line_end   | "\n"      | 0x0a
}

fn utf16(text: Str, is_big_endian: Bool) -> List<u8> {
  var units = List<u16>(), bytes = List<u8>()
  units.extend_utf16("\u{feff}{text}")
  for unit in units {
    if is_big_endian { bytes.put_be16(unit) } else { bytes.put_le16(unit) }
  }

  bytes
}

// The text begins with "kış", since a few bytes of Windows-1254 can also be UTF-8.
test "a text is the same in each encoding" (rest: List<Letter>, encoding: Encoding) {
  text = "kış" + rest.map(letter => letter.text).join("")
  bytes: List<u8> = match encoding {
    :utf8 => copy text.bytes
    :utf16_le => utf16(text, is_big_endian: false)
    :utf16_be => utf16(text, is_big_endian: true)
    :windows_1254 => concat(["k", [0xfd, 0xfe], rest.map(letter => letter.in_windows)])
  }

  expect decode(bytes).lines() == text.lines()
}

test "UTF-8 and UTF-16 may have any character but zero" {
  text = "Ã Ä Å 🌹 \u{fffd}"
  expect decode(text) == text
  expect decode(utf16(text, each(false, true))).lines() == [text]
}

test "damaged UTF-16 is refused" {
  is_big_endian = each(false, true)
  whole = utf16("gül 🌹", is_big_endian)
  (before, high, low) = (whole[..10], whole[10..12], whole[12..])
  expect decode(whole[..9]) fails Problem.damaged_utf16
  expect decode(concat([before, high])) fails Problem.damaged_utf16
  expect decode(concat([before, low])) fails Problem.damaged_utf16
  expect decode(concat([before, low, high])) fails Problem.damaged_utf16
}

test "damaged UTF-8 isn't taken for Windows-1254" {
  text = each("gül", "kır", "taş", "Şair", "# dağ\ngel")
  expect decode(concat([text, [0xfd]])) fails Problem.damaged_utf8
  expect decode("gel yâr ağ".bytes[..11]) fails Problem.damaged_utf8
}

test "a byte that Windows-1254 doesn't have is refused" {
  byte: u8 = each(0x81, 0x8d, 0x8e, 0x8f, 0x90, 0x9d, 0x9e)
  expect decode([u8('a'), byte]) fails Problem.unknown_encoding
}

test "a zero character is refused in each encoding" {
  expect decode("gel\n# \0") fails Problem.zero_character
  expect decode([u8('k'), 0xfd, 0]) fails Problem.zero_character
  expect decode(utf16("gel\0", each(false, true))) fails Problem.zero_character
  expect decode(utf16("gül", each(false, true))[2..]) fails Problem.zero_character
  expect decode([0xff, 0xfe, 0, 0, 'a', 0, 0, 0]) fails Problem.zero_character  // UTF-32
}

test "garbled letters are mended with their dots, and nothing else changes" {
  (written, read) = each(
    ("ýþð ÝÞÐ", "ışğ İŞĞ"),
    ("ky\u{301}r KY\u{301}R", "kır KİR"),
    ("ya\u{302}r ÿ ŷ đ ﬁ ý\r\n", "ya\u{302}r ÿ ŷ đ ﬁ ı\r\n"),
  )
  expect decode(written) == read
  expect decode(utf16(written, each(false, true))).lines() == read.lines()
}

test "an invisible character doesn't keep a letter from being mended" {
  text = "ky{each("\u{feff}", "\u{200b}", "\u{200e}", "\u{200f}")}\u{301}r"
  expect decode(text) == "kır"
  expect decode(utf16(text, each(false, true))) == "kır"
}

test "the encoding is recognized with the invisible characters still there" {
  expect decode(concat(["\u{feff}k", [0xfd]])) == "ï»¿kı"
  expect decode(concat([[0xc4], "\u{200b}", [0xb1]])) fails Problem.damaged_utf8
}
