fn marked(line: Str) -> Text { split(line).map(word => word.text).join("|") }

test marked {
  "Ankara'ya n’olur gel"      => "Ankara'ya |n’olur |gel"
  "gül-i rânâ"                => "gül-i |rânâ"
  "geldi,gitti...yine\u{a0}o" => "geldi,|gitti...|yine\u{a0}|o"
  "- Dur, - dedi “gel!”"      => "- Dur, - |dedi |“gel!”"
  "gö\u{ad}nül gu\u{308}lü"   => "gö\u{ad}nül |gu\u{308}lü"
  "“Gel!” dedi,'dur' dedi"    => "“Gel!” |dedi,|'dur' |dedi"
  "* * *"                     => ""
}

fn count(line: Str) -> Int { syllables(split(line)) }

test count {
  "İncecikten bir kar yağar" => 8
  "IŞIK IŞIK"                => 4
  "saat şiir"                => 4
  "Kâtip, millî sükûn"       => 6
  "tren 1923"                => 1
  ""                         => 0
}

test "the i of a ligature is a syllable" { expect count("Bahçede haﬁf bir ﬁdan") == 8 }

const vowels: List<Char> = "aeıioöuüâîûAEIİOÖUÜÂÎÛ".char_list()
const others: List<Char> = "bçğşyKĞŞ7'’-,.! \t".char_list()

test "a line has a syllable for each vowel" (picks: List<(Bool, u8)>) {
  var line = ""
  for (is_vowel, pick) in picks {
    choices = if is_vowel { vowels[..] } else { others[..] }
    line.push_char(choices[Int(pick) % choices.size])
  }

  expect count(line) == picks.count(((is_vowel, _)) => is_vowel)
}

test "the words spell out the line" (line: Text) {
  found = split(line)
  expect found.is_empty() or found.map(word => word.text).join("") == line
  expect found.all(word => not word.letters.is_empty())
}

// Each of these is one word, whatever it has inside.
table Spelling | text: Str           | letters: Str {
  plain        | "Gel"               | "gel"
  apostrophe   | "İzmir'e"           | "izmire"
  curly        | "N’OLUR"            | "nolur"
  hyphen       | "gül-i"             | "güli"
  soft_hyphen  | "KI\u{ad}RIK"       | "kırık"
  loose_marks  | "I\u{307}s\u{327}e" | "işe"
  quoted       | "(“yâr”)"           | "yar"
  digit        | "3'te"              | "te"
  abbreviated  | "Prof.'un"          | "profun"
  ordinal      | "3.’sü"             | "sü"
  modifier     | "Dr.ʼa"             | "dra"
  exclaimed    | "“ah!”ları"         | "ahları"
  asked        | "«kim?»ler"         | "kimler"
  trailing_off | "(of…)un"           | "ofun"
  straight     | "\"elveda...\"sı"   | "elvedası"
}

const word_ends: List<Char> = " \t\u{a0},.;:!?…—/".char_list()

test "a line is split between its words and nowhere else" (picks: List<(Spelling, u8, Bool)>) {
  texts = picks.map(((word, end, has_space)) => {
    "{word.text}{word_ends[Int(end) % word_ends.size]}{if has_space { " " } else { "" }}"
  })

  found = split(texts.join(""))
  expect found.map(word => copy word.text) == texts
  expect found.map(word => copy word.letters)
    == picks.map(((word, _, _)) => word.letters.char_list())
}
