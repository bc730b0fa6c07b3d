fn marked(line: Str) -> Text { split(line).map(word => word.text).join("|") }

test marked {
  "Ankara'ya n’olur gel"      => "Ankara'ya |n’olur |gel"
  "gül-i rânâ"                => "gül-i |rânâ"
  "geldi,gitti...yine\u{a0}o" => "geldi,|gitti...|yine\u{a0}|o"
  "- Dur, - dedi “gel!”"      => "- Dur, - |dedi |“gel!”"
  "gö\u{ad}nül gu\u{308}lü"   => "gö\u{ad}nül |gu\u{308}lü"
  "* * *"                     => ""
}

fn count(line: Str) -> Int { syllables(split(line)) }

test count {
  "İncecikten bir kar yağar" => 8
  "IŞIK IŞIK"                => 4
  "saat şiir"                => 4
  "Kâtip, millî sükûn"       => 6
  "tren 1923"                => 1
  ""                         => 0
}

const vowels: List<Char> = "aeıioöuüâîûAEIİOÖUÜÂÎÛ".char_list()
const others: List<Char> = "bçğşyKĞŞ7'’-,.! \t".char_list()

test "a line has a syllable for each vowel" (picks: List<(Bool, u8)>) {
  var line = ""
  for (is_vowel, pick) in picks {
    choices = if is_vowel { vowels[..] } else { others[..] }
    line.push_char(choices[Int(pick) % choices.size])
  }

  expect count(line) == picks.count(((is_vowel, _)) => is_vowel)
}

test "the words spell out the line" (line: Text) {
  found = split(line)
  expect found.is_empty() or found.map(word => word.text).join("") == line
  expect found.all(word => not word.letters.is_empty())
}
