const members = """
  # Üyeler
  Ali   Işık=Garip Ali, A. Işık
  Ayşe Yılmaz = Dertli

  ALİ IŞIK = Bahrî, garip ali, Ali Işık
  Er, Can = Ozan #1
  """

fn credited(name: Str) -> Text { parse(members).poet_for(name) }

test credited {
  "GARİP ALİ" => "Ali Işık"
  "A.Işık"    => "Ali Işık"
  "ALİ IŞIK"  => "Ali Işık"
  "— Bahri"   => "Ali Işık"
  "dertli"    => "Ayşe Yılmaz"
  "Ozan 1"    => "Er, Can"
  "Garip"     => "Garip"
  "GARIP ALI" => "GARIP ALI"
  "DERTLI"    => "DERTLI"
  "Can"       => "Can"
  "Ozan"      => "Ozan"
  "Üyeler"    => "Üyeler"
  "?"         => "?"
}

test "a list may have no names" {
  expect parse(each("", "\u{feff}", "\n \u{a0}\n", "# Ali = Veli", "  # a = b = c")) == empty
}

test "a list may come from any editor" {
  ending = each("\n", "\r\n", "\r", "\u{2028}")
  list = parse("\u{feff}Ali\u{a0}\tIşık\t= Garip{ending}Ayşe = Dertli{ending}")
  expect (list.poet_for("Garip"), list.poet_for("Dertli")) == ("Ali Işık", "Ayşe")
}

test "a list is UTF-8" {
  expect parse([u8('a'), '=', 0xfd]) fails Problem.not_utf8
  expect parse("a\0=\0b\0") fails Problem.not_utf8
}

test "a line has exactly one =" {
  line = each("Ali", "Ali, Veli", "Ali == Veli", "Ali = Veli = Can", "Ali = Veli =", "---")
  expect parse("# not\n\n{line}\nCan Er =") fails Problem.not_one_equals_sign(3)
}

test "each name has a letter" {
  line = each("=", "Ali =", "= Ali", "Ali = Veli,", "Ali = Veli,, Can", "Ali = 12", "?. = Ali")
  expect parse("Ece = Su\n{line}\nCan Er") fails Problem.no_letter(2)
}

test "a name can't have two poets" {
  line = each("Ayşe = GARİP", "Ayşe = Dertli, ali", "Garip = Dertli", "Garip = Ali")
  expect parse("Ali = Garip\n\n{line}") fails Problem.two_poets(3)
  expect parse("Ali = Garip\n\n{line}\nCan Er") fails Problem.not_one_equals_sign(4)
}

test "names whose dots differ may have two poets" {
  list = parse("Ali = Işık\nAyşe = İşık")
  expect (list.poet_for("ışık"), list.poet_for("işık")) == ("Ali", "Ayşe")
}
