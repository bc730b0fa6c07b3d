test "labels and notes aren't verse, and lines keep their numbers in the file" {
  poem = parse("\u{feff}BAŞLIK: Yol: bir\r\n\r\ngel yâr\r\n# not\rDedim: dur\nŞair :  Ali   Işık\n")
  expect poem.title == "Yol: bir"
  expect poem.poet == "Ali Işık"
  expect poem.lines.map(line => (line.number, line.syllables())) == [(3, 2), (5, 3)]
  expect poem.stanzas.size == 1
}

test "labels are optional, and may be in English" {
  expect parse("Şair:\ngel") is Poem { title: none, poet: none, .. }
  poem = parse("TITLE: Yol\nPoet: Ali\ngel")
  expect (poem.title, poem.poet) == (some("Yol"), some("Ali"))
}

fn stanza_sizes(text: Str) -> List<Int> { parse(text).stanzas.map(stanza => stanza.size()) }

test stanza_sizes {
  "a"                        => [1]
  "\n\na\nb a\n\n\ne\n \no"  => [2, 1, 1]
  "a\ne\n* * *\no\nu\n2.\ni" => [2, 2, 1]
  "a\n\ne\n\n\n\no\n\nu\n"   => [2, 2]
}

test "a word processor's soft line break ends a line" {
  poem = parse("Bağa girdim üzüme\u{2028}Çubuk battı gözüme\u{b}Çubuk seni keserim\n")
  expect poem.lines.map(line => line.syllables()) == [7, 7, 7]
}

test "a file that isn't one poem is refused" {
  expect parse("") fails Problem.no_verse
  expect parse("Başlık: Yol\n***") fails Problem.no_verse
  expect parse("Başlık: Bir\ngel\nBaşlık: İki\ngit") fails Problem.second_label(3)
  expect parse([u8('k'), 0xfd, 'z']) fails Problem.not_utf8  // "kız" in Windows-1254
  expect parse([u8('a'), 0, 'l', 0]) fails Problem.not_utf8  // "al" in UTF-16
}
