test "labels and notes aren't verse, and lines keep their numbers in the file" {
  poem = parse("\u{feff}BAŞLIK: Yol: bir\r\n\r\ngel yâr\r\n# not\rDedim: dur\nŞair :  Ali   Işık\n")
  expect poem.title == "Yol: bir"
  expect poem.poet == "Ali Işık"
  expect poem.lines.map(line => (line.number, line.syllables())) == [(3, 2), (5, 3)]
  expect poem.stanzas.size == 1
}

test "labels are optional, and may be in English" {
  expect parse("Şair:\ngel") is Poem { title: none, poet: none, .. }
  poem = parse("TITLE: Yol\nPoet: Ali\ngel")
  expect (poem.title, poem.poet) == (some("Yol"), some("Ali"))
}

fn stanza_sizes(text: Str) -> List<Int> { parse(text).stanzas.map(stanza => stanza.size()) }

test stanza_sizes {
  "a"                        => [1]
  "\n\na\nb a\n\n\ne\n \no"  => [2, 1, 1]
  "a\ne\n* * *\no\nu\n2.\ni" => [2, 2, 1]
  "a\n\ne\n\n\n\no\n\nu\n"   => [2, 2]
}

// A line made of these is verse if it has both a vowel and a letter that's no Roman digit.
table Sign   | text: Str  | is_vowel: Bool | is_other_letter: Bool {
  one        | "I"        | true           | false
  five       | "V"        | false          | false
  ten        | "X"        | false          | false
  wide_one   | "Ｉ"       | true           | false
  marks      | " - (2). " | false          | false
  dotted     | "İ"        | true           | true
  loose_dot  | "I\u{307}" | true           | true
  accented   | "Î"        | true           | true
  small      | "i"        | true           | true
  dotless    | "ı"        | true           | true
  small_five | "v"        | false          | true
  fifty      | "L"        | false          | true
}

type Signs = List<Sign> where it.size <= 4

test "a line of Roman digits is read as \"2.\" is, and one with any other letter isn't" (
  signs: Signs,
  is_double_spaced: Bool,
) {
  line = signs.map(sign => sign.text).join("")
  end = if is_double_spaced { "\n\n" } else { "\n" }
  found = parse([line[..], "gel", "kal", line, "gül", "tül", line].join(end))
  if signs.any(sign => sign.is_vowel) and signs.any(sign => sign.is_other_letter) {
    expect found.lines.size == 7
  } else {
    expect found == parse(["2.", "gel", "kal", "2.", "gül", "tül", "2."].join(end))
  }
}

test "a numeral may be a title, but it's no poem" {
  expect parse("Başlık: XIV\ngel").title == "XIV"
  expect parse("I.\nII.") fails Problem.no_verse
}

test "a word processor's soft line break ends a line" {
  poem = parse("Bağa girdim üzüme\u{2028}Çubuk battı gözüme\u{b}Çubuk seni keserim\n")
  expect poem.lines.map(line => line.syllables()) == [7, 7, 7]
}

// Pasted text often has a soft break just before the real one, which makes no blank line.
table LineEnd    | text: Str {
  lf             | "\n"
  cr_lf          | "\r\n"
  cr             | "\r"
  vertical_tab   | "\u{b}"
  next_line      | "\u{85}"
  line_mark      | "\u{2028}"
  paragraph_mark | "\u{2029}"
  soft_and_lf    | "\u{2028}\n"
}

test "a poem is the same however its lines are ended" (lines: List<(LineEnd, Bool)>) {
  var text = "Şair: Ali\u{2028}gel", plain = "Şair: Ali\ngel"
  for (end, begins_stanza) in lines {
    breaks = if begins_stanza { 2 } else { 1 }
    text.add(end.text.repeat(breaks) + " kal yâr ")
    plain.add("\n".repeat(breaks) + "kal yâr")
  }

  expect parse(text) == parse(plain)
}

test "a file that isn't one poem is refused" {
  expect parse("") fails Problem.no_verse
  expect parse("Başlık: Yol\n***") fails Problem.no_verse
  expect parse("Başlık: Bir\ngel\nBaşlık: İki\ngit") fails Problem.second_label(3)
  expect parse([u8('k'), 0xfd, 'z']) fails Problem.not_utf8  // "kız" in Windows-1254
  expect parse([u8('a'), 0, 'l', 0]) fails Problem.not_utf8  // "al" in UTF-16
}

// Turkish text that was saved as Windows-1254 and then read as Windows-1252.
table Garbled | text: Str {
  dotless     | "ý"
  s           | "þ"
  g           | "ð"
  dotted      | "Ý"
  capital_s   | "Þ"
  capital_g   | "Ð"
  loose_mark  | "y\u{301}"
}

table Row | text: Str {
  verse   | "Kâğıt ışığı, ÿ ŷ é đ "
  blank   | ""
  title   | "Başlık: Yol"
  poet    | "Şair: Ali"
  note    | " # "
}

test "a garbled letter anywhere but in a note is reported by its line" (
  rows: List<(Row, Garbled?)>,
) {
  text = rows.map(((row, garbled)) => "{row.text}{garbled?.text else ""}\n").join("")
  var reason = ""
  _ = parse(text) catch e { reason = "{e}" }
  if rows.find_where(((row, garbled)) => row is not :note and garbled is not none) is some(at) {
    expect reason.contains("wrongly converted") and reason.contains("line {at + 1} ")
  } else {
    expect not reason.contains("converted")
  }
}
