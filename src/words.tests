fn marked(line: Str) -> Text { split(line).map(word => word.text).join("|") }

test marked {
  "Ankara'ya n’olur gel"      => "Ankara'ya |n’olur |gel"
  "gül-i rânâ"                => "gül-i |rânâ"
  "geldi,gitti...yine\u{a0}o" => "geldi,|gitti...|yine\u{a0}|o"
  "- Dur, - dedi “gel!”"      => "- Dur, - |dedi |“gel!”"
  "gö\u{ad}nül gu\u{308}lü"   => "gö\u{ad}nül |gu\u{308}lü"
  "“Gel!” dedi,'dur' dedi"    => "“Gel!” |dedi,|'dur' |dedi"
  "gel,\"elveda...\"sı"       => "gel,|\"elveda...\"sı"
  "gel.\"elveda...\"sı"       => "gel.\"elveda...\"sı"
  "* * *"                     => ""
}

fn count(line: Str) -> Int { syllables(split(line)) }

test count {
  "İncecikten bir kar yağar" => 8
  "IŞIK IŞIK"                => 4
  "saat şiir"                => 4
  "Kâtip, millî sükûn"       => 6
  "tren 1923"                => 1
  ""                         => 0
}

test "the i of a ligature is a syllable" { expect count("Bahçede haﬁf bir ﬁdan") == 8 }

const vowels: List<Char> = "aeıioöuüâîûAEIİOÖUÜÂÎÛ".char_list()
const others: List<Char> = "bçğşyKĞŞ7'’-,.! \t".char_list()

test "a line has a syllable for each vowel" (picks: List<(Bool, u8)>) {
  var line = ""
  for (is_vowel, pick) in picks {
    choices = if is_vowel { vowels[..] } else { others[..] }
    line.push_char(choices[Int(pick) % choices.size])
  }

  expect count(line) == picks.count(((is_vowel, _)) => is_vowel)
}

test "the words spell out the line" (line: Text) {
  found = split(line)
  expect found.is_empty() or found.map(word => word.text).join("") == line
  expect found.all(word => not word.letters.is_empty())
}

// Each of these is one word, whatever it has inside.
table Spelling | text: Str           | letters: Str {
  plain        | "Gel"               | "gel"
  apostrophe   | "İzmir'e"           | "izmire"
  curly        | "N’OLUR"            | "nolur"
  hyphen       | "gül-i"             | "güli"
  soft_hyphen  | "KI\u{ad}RIK"       | "kırık"
  loose_marks  | "I\u{307}s\u{327}e" | "işe"
  quoted       | "(“yâr”)"           | "yar"
  digit        | "3'te"              | "te"
  abbreviated  | "Prof.'un"          | "profun"
  ordinal      | "3.’sü"             | "sü"
  modifier     | "Dr.ʼa"             | "dra"
  exclaimed    | "“ah!”ları"         | "ahları"
  asked        | "«kim?»ler"         | "kimler"
  trailing_off | "(of…)un"           | "ofun"
  straight     | "\"Elveda...\"sı"   | "elvedası"
}

const word_ends: List<Char> = " \t\u{a0},.;:!?…—/".char_list()

test "a line is split between its words and nowhere else" (picks: List<(Spelling, u8, Bool)>) {
  texts = picks.map(((word, end, has_space)) => {
    "{word.text}{word_ends[Int(end) % word_ends.size]}{if has_space { " " } else { "" }}"
  })

  found = split(texts.join(""))
  expect found.map(word => copy word.text) == texts
  expect found.map(word => copy word.letters)
    == picks.map(((word, _, _)) => word.letters.char_list())
}

// Wherever it stands in a line, the word is in one piece, and so no pause can fall inside it.
fn expect_whole(word: Str) {
  expect marked(word) == word
  expect marked("{word} {word} {word}") == "{word} |{word} |{word}"
  expect marked("Geldi.{word}.Gitti") == "Geldi.|{word}.|Gitti"
  expect marked("\"Gel {word}") == "\"Gel |{word}"
  for opening in ["(", "“", "\"", "'", "‘", "koç(", "koç–"] {
    expect marked("o {opening}{word}, bu") == "o |{opening}{word}, |bu"
  }
}

const apostrophes: List<Text> = ["'", "’", "ʼ", "‘", "´"]

test "a number is one word with its suffix, whatever stands between its digits" {
  (mark, apostrophe) = (each(".", ",", ":", "/"), each(apostrophes))
  for number in ["9_05", "1_000_000", "12_5.2019", "٩_٠٥"] {
    expect_whole("{number.replace("_", mark)}{apostrophe}te")
  }
}

const initials: List<Text> = ["A", "Ş", "I", "ı", "ş", "S\u{327}", "I\u{307}", "a\u{302}"]

test "initials are one word if they take a suffix, and otherwise one each" {
  (apostrophe, dot) = (each(apostrophes), each("", "."))
  for first in initials {
    for last in initials {
      for name in ["{first}.{last}", "{first}.{last}.{first}.{last}"] {
        for suffix in ["de", "E"] { expect_whole("{name}{dot}{apostrophe}{suffix}") }
        for rest in [dot, "{apostrophe},", "şık", "şık{apostrophe}a"] {
          expect marked(name + rest) == name.replace(".", ".|") + rest
        }
      }
    }
  }
}

test "a letter after a hyphen is an initial, unless it's small and the next is a capital" {
  expect_whole(each("Koç-A.Ş.'de", "koç-a.ş.'de", "KOÇ-A.Ş.'DE", "Koç-A.ş'de"))
  expect marked("gül-i.A.Ş.'de") == "gül-i.|A.Ş.'de"
}

test "a suffix stays with its word after any stop and any apostrophe or closing mark" {
  stop = each(".", "!", "?", "…", "...", "?!")
  for mark in apostrophes + ["\"", "”", "»", ")"] {
    for suffix in ["un", "ı", "çı", "u\u{308}"] { expect_whole("Of{stop}{mark}{suffix}") }
  }
}

test "a word still ends at a mark that only looks like one of those" {
  expected = each(
    "a1;|2'de |a1!|2'de |a1?|2'de |a1…|2'de |a1—|2'de",
    "saat 9. |05'te 9..|05'te 9.|gün.|5'te",
    "A. |Ş.'de |A..|Ş'de |A,|Ş'de |A.|(Ş'de) |A.|Ş.' |de",
    "Ali.|O'nu |A.|Işık.|O'nu |gu\u{308}l.|O'nu |gü\u{ad}l.|O'nu",
    "İzmir'e.|O'nu |İZMİR'E.|O'NU |Dr.ʼa.|O'nu |gül-i.|O'nu",
    "of.|\"Gel\" |of!|‘Işık’ |of?|´İz |of…|‘3’te",
    "of,|\"gel\" |of:|‘gel’ |of. |\"gel\" |O.|‘Gel’",
  )
  expect marked(expected.replace("|", "")) == expected
}
