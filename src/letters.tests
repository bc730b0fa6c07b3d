fn spelled(text: Str) -> Text { to_text(of(text)) }

test spelled {
  "IŞIK"                => "ışık"
  "İPEK"                => "ipek"
  "ÇĞÖŞÜ çğöşü"         => "çğöşüçğöşü"
  "Kâğıt, MİLLÎ, sükût" => "kağıtmillisükut"
  "Ankaraʼya 1923’te"   => "ankarayate"
}

test "a letter may be typed as a base and a mark" {
  expect spelled("I\u{307}s\u{327}i\u{307}") == "işi"
  expect spelled("Gu\u{308}l ha\u{302}l") == "gülhal"
}

test "names are told apart by Turkish case rules" {
  expect collation_key("A. IŞIK") == collation_key("a.ışık")
  expect collation_key("KÂMİL") == collation_key("Kamil")
  expect collation_key("IŞIK") != collation_key("işik")
  expect collation_key("Ali Can") != collation_key("Alican")
  expect collation_key("Ozan 1") != collation_key("Ozan 2")
}

test "names sort in Turkish order" {
  names = [
    "1 Mayıs", "Can", "Can Er", "Cana", "Çam", "Dağ", "Irmak", "İnce", "Oya", "Öz", "Zil", "Ωμ",
  ]
  expect names.reversed().sorted_by(name => collation_key(name)) == names
}

// The proofs take Unicode's tables as given, so this shows that they reach Turkish text.
test "Unicode gives no Turkish letter as a ligature" {
  for c in alphabet + "IİÇĞÖŞÜâîûÂÎÛ".char_list() { expect unicode.nfkc("{c}") == "{c}" }
}

// The proofs say nothing of the other characters. Above these codes, no letter has a case.
test "no other character is read as ı, and only an accented i is read as i" {
  var as_dotless = "", as_dotted = ""
  for code in 0..0x20000 {
    c = Char.of(u32(code)) else continue
    if plain(c) == 'ı' { as_dotless.push_char(c) }
    if plain(c) == 'i' { as_dotted.push_char(c) }
  }

  expect as_dotless == "Iı"
  expect as_dotted == "iÌÍÎÏìíîïĨĩĪīĬĭĮįİǏǐȈȉȊȋḬḭḮḯỈỉỊị"
}

// These include the ligatures, and the wide, bold and slanted alphabets.
test "a letter that's only drawn differently is read as the usual one" {
  for code in 0..0x20000 {
    c = Char.of(u32(code)) else continue
    if unicode.category(c) is not :lowercase_letter | :uppercase_letter { continue }
    usual = unicode.nfkc("{c}")
    if usual.is_ascii() {
      expect of("{c}") == of(usual)
      expect collation_key("{c}") == collation_key(usual)
    }
  }
}

test "a symbol is no letter, even if it's drawn as some" { expect spelled("№ ™ Ⅳ") == "" }

// Unicode has no punctuation above these codes.
test "in a name, each punctuation mark is a space, and an apostrophe or a symbol is nothing" {
  for code in 0..0x20000 {
    c = Char.of(u32(code)) else continue
    kind = unicode.category(c).label
    if "'’ʼ‘´".contains("{c}") or kind.starts_with("S") {
      expect collation_key("{c}Ali{c}can {c}Er{c}") == collation_key("Alican Er")
    } else if kind.starts_with("P") {
      expect collation_key("{c}Ali{c}Can {c}Er{c}") == collation_key("Ali Can Er")
    }
  }
}

test "titles sort word by word, whatever parts their words" {
  titles = ["Gül Ağacı", "Gül-Bahar", "Gül (Can)", "Gül,Dal", "Gül Zar", "Gülay", "Gül'e", "Güliz"]
  expect titles.reversed().sorted_by(title => collation_key(title)) == titles
}
