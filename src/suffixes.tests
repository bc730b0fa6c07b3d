// Other modules' tests use this too, so that the list is parsed just once.
pub const built_in_list = built_in()

fn stems(list: Suffixes, word: Str) -> Text {
  spelling = letters.of(word)
  list.cuts(spelling).map(cut => letters.to_text(spelling[..cut.stem_size])).join(" ")
}

test "a suffix comes off only if it leaves a stem" {
  list = built_in()
  expect stems(list, "dağlar") == "dağ dağl"
  expect stems(list, "güler") == "gül"
  expect stems(list, "sular") == "su sul"
  expect stems(list, "yar") == ""
  expect stems(list, "bahar") == ""
}

test "only -iyor comes off d and y, and only what begins with y comes off di and yi" {
  list = built_in()
  stem = each("d", "y", "di", "yi", "g", "ni", "dı", "yı", "du")
  for spelling, _ in list.forms {
    form = letters.to_text(spelling)
    comes_off = match stem {
      "d" | "y" => form == "iyor"
      "di" | "yi" => form.starts_with("y")
      else => false
    }

    expect stems(list, stem + form).words().has(stem) == comes_off
  }
}

test "a list may have hyphens, commas, capitals and comments" {
  list = parse("-LI, -lu # with\r\n\n= Ali, dolu\n")
  expect stems(list, "allı") == "al"
  expect stems(list, "elli") == ""
  expect stems(list, "yolu") == ""
  expect stems(list, "tozlu") == "toz"
  expect list.are_one_suffix(letters.of("lı"), letters.of("lu"))
  expect not list.are_one_suffix(letters.of("li"), letters.of("le"))
}

test "a mistake in a list is refused by line" {
  expect parse("lar\nler lar") fails Problem.listed_twice(2)
  expect parse("lar/ler") fails Problem.not_letters(1)
  expect parse("\n- lar") fails Problem.not_letters(2)
  expect parse([0xfd]) fails Problem.not_utf8
}

// With so few spellings, lines often have one in common.
table Entry | written: Str | spelling: Str {
  a         | "a"          | "a"
  dotless   | "-I"         | "ı"
  dotted    | "İ"          | "i"
  lar       | "-lâr"       | "lar"
  ligature  | "ﬁ"          | "fi"
  longest   | "LARIMIZDAN" | "larımızdan"
}

data Row { has_roots: Bool, entries: List<Entry>, has_commas: Bool, comment: Entry? }

fn Row.text(self) -> Text {
  entries = @entries.map(entry => entry.written).join(if @has_commas { "," } else { " " })
  comment = if @comment is some(entry) { " # {entry.written}" } else { "" }
  (if @has_roots { "= " } else { "" }) + entries + comment
}

test "a list has just the suffixes and roots that its text gives" (rows: List<Row>) {
  var forms = Map<List<Char>, Int>(), roots = Set<List<Char>>(), text = ""
  for at, row in rows {
    text.add(row.text() + "\n")
    for entry in row.entries {
      spelling = entry.spelling.char_list()
      if row.has_roots {
        roots.add(spelling)
      } else if forms.get(spelling) is some(line) and line < at {
        expect parse(text) fails Problem.listed_twice(at + 1)
        return
      } else {
        forms[spelling] = at
      }
    }

    list = parse(text)
    expect list.forms == forms and list.roots == roots
  }
}

test "the particles are those that README.md names, and the built-in list has them" {
  questions = "mı mısın mıyım mıyız mısınız mıdır mıydı mıydım mıydın mıydık mıydınız mıymış"
    + " mıymışım mıymışsın mıymışız mıymışsınız"
  named = ["ı", "i", "u", "ü"].map(vowel => questions.replace("ı", vowel)).join(" ")
    + " mıydılar miydiler muydular müydüler mıymışlar miymişler muymuşlar müymüşler"
    + " mıysa miyse muysa müyse da de ki"
  expect particles == Set.of(named.words().map(word => word.char_list()))

  list = built_in()
  expect particles.all(word => list.particle(word) is not none)
}
