import ./as_sent

// In `text`, a comma ends a line, a slash ends a stanza, and V is four lines of seven syllables.
fn read_sent(text: Str) -> Poem {
  verse = "bağa girdim üzüme,çubuk battı gözüme,çubuk seni keserim,yâr göründü gözüme"
  as_sent.parse(text.replace("V", verse).replace(",", "\n").replace("/", "\n\n"))[0]
}

fn guessed(text: Str) -> Text {
  read_sent(text).set_aside.map(guess => "{guess.line.number} {guess.role.name}").join(", ")
}

test "the first line is the title if it's alone, or with one name or date" {
  expect guessed("bağ/V") == "1 title"
  expect guessed("bağa girdim üzüme/V") == "1 title"
  expect guessed("Ali Can/V") == "1 title"
  expect guessed("bağ,Ali Can/V") == "1 title, 2 poet"
  expect guessed("bağ,mart 2019/V") == "1 title, 2 date"
  expect guessed("bağ,anneme/V") == ""
  expect guessed("bağ,Ali Can,mart 2019/V") == ""
  expect guessed("bağ,V") == ""
  expect guessed("Başlık: Bağ,bağ/V") == ""
}

test "a first or last stanza of one or two names or dates is set aside" {
  expect guessed("bağ/mart 2019,Ali Can/V/Ece Su,Ayşe Gül")
    == "1 title, 3 date, 4 poet, 11 name, 12 name"
  expect guessed("Başlık: Bağ,Ali Can,Ece Su/V") == "2 poet, 3 name"
  expect guessed("Şair: Ece,V/Ali Can") == "7 name"
  expect guessed("bağ,Ali Can/Ece Su/V") == "1 title, 2 poet"
  expect guessed("V/Ece Su/Ali Can") == "8 poet"
  expect guessed("V/Ali Can,elveda") == ""
  expect guessed("V/Ali Can,Ece Su,mart 2019") == ""
  expect guessed("V,Ali Can") == ""
}

test "a name has two to four words, which all begin with capitals" {
  name = each("A.Işık", "— Ali Can", "(İlk Öz)", "ŞU ÇOK ÜN AL", "A\u{302}şık ʼAli", "Ali-can Su")
  expect read_sent("V/{name}").poet == name
  other = each("Ali", "Ali can", "ılık Su", "Al Ak Su Ok Ay", "Ali-Can", "ﬁl Su", "Ali 愛")
  expect guessed("V/{other}") == ""
}

test "a date has a digit, even if it looks like a name" {
  expect guessed("V/{each("Ali Can 2", "19'da", "sene ١٩٩٨")}") == "6 date"
}

test "a line is no name or date if more than half of the others have its syllable count" {
  last = each("Ali Can", "sene 98 yaz")
  expect guessed("gel,kal,gül sarı,tül mavi/{last}") != ""
  expect guessed("gel,kal yine,gül sarı,tül mavi/{last}") == ""

  // The title is one of the other lines.
  expect guessed("bağ/gel,gül sarı,tül mavi/{last}").count(",") == 1
  expect guessed("bağlarım/gel,gül sarı,tül mavi/{last}") == "1 title"
}

test "nothing is set aside from a poem with both labels, or to leave fewer than two lines" {
  expect guessed("Başlık: Bağ,Şair: Ece,Ali Can/V/mart 2019") == ""
  expect guessed("Başlık: Bağ,Şair:,V/mart 2019") == "8 date"
  expect guessed("bağ/gel,kal/Ali Can") == "1 title, 6 poet"
  expect guessed(each("bağ", "bağ,Ali Can", "bağ/gel", "bağ,Ali Can/gel", "bağ/gel/Ali Can")) == ""
}

test "a guess is spaced as a label is, and never replaces one" {
  found = read_sent("  Bağ \t bozumu/V/Ali\u{a0} Can ")
  expect (found.title, found.poet) == (some("Bağ bozumu"), some("Ali Can"))
  expect read_sent("Şair: Ece,V/Ali Can").poet == "Ece"
  expect read_sent("Başlık: Bağ,Ali Can/V").title == "Bağ"
}

test "the stanzas of the remaining lines are found afresh" {
  found = read_sent("bağ,Ali Can/gel/kal//gül/tül/Ece Su,mayıs 2019")
  expect found.stanzas.map(stanza => stanza.size()) == [2, 2]
}
