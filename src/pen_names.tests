const members = """
  # Üyeler
  Ali   Işık=Garip Ali, A. Işık
  Ayşe Yılmaz = Dertli

  ALİ IŞIK = Bahrî, garip ali, Ali Işık
  Er, Can = Ozan #1
  """

fn credited(name: Str) -> Text { parse(members).poet_for(name) }

test credited {
  "GARİP ALİ" => "Ali Işık"
  "A.Işık"    => "Ali Işık"
  "ALİ IŞIK"  => "Ali Işık"
  "— Bahri"   => "Ali Işık"
  "dertli"    => "Ayşe Yılmaz"
  "Ozan 1"    => "Er, Can"
  "Garip"     => "Garip"
  "GARIP ALI" => "GARIP ALI"
  "DERTLI"    => "DERTLI"
  "Can"       => "Can"
  "Ozan"      => "Ozan"
  "Üyeler"    => "Üyeler"
  "?"         => "?"
}

test "a list may have no names" {
  expect parse(each("", "\u{feff}", "\n \u{a0}\n", "# Ali = Veli", "  # a = b = c")) == empty
}

test "a list may come from any editor" {
  ending = each("\n", "\r\n", "\r", "\u{2028}")
  list = parse("\u{feff}Ali\u{a0}\tIşık\t= Garip{ending}Ayşe = Dertli{ending}")
  expect (list.poet_for("Garip"), list.poet_for("Dertli")) == ("Ali Işık", "Ayşe")
}

test "a list is UTF-8" {
  expect parse([u8('a'), '=', 0xfd]) fails Problem.not_utf8
  expect parse("a\0=\0b\0") fails Problem.not_utf8
}

test "a line has exactly one =" {
  line = each("Ali", "Ali, Veli", "Ali == Veli", "Ali = Veli = Can", "Ali = Veli =", "---")
  expect parse("# not\n\n{line}\nCan Er =") fails Problem.not_one_equals_sign(3)
}

test "each name has a letter" {
  line = each("=", "Ali =", "= Ali", "Ali = Veli,", "Ali = Veli,, Can", "Ali = 12", "?. = Ali")
  expect parse("Ece = Su\n{line}\nCan Er") fails Problem.no_letter(2)
}

test "a name can't have two poets" {
  line = each("Ayşe = GARİP", "Ayşe = Dertli, ali", "Garip = Dertli", "Garip = Ali")
  expect parse("Ali = Garip\n\n{line}") fails Problem.two_poets(3)
  expect parse("Ali = Garip\n\n{line}\nCan Er") fails Problem.not_one_equals_sign(4)
}

test "names whose dots differ may have two poets" {
  list = parse("Ali = Işık\nAyşe = İşık")
  expect (list.poet_for("ışık"), list.poet_for("işık")) == ("Ali", "Ayşe")
}

// A plain model of the list. Spellings with one number are one name.
table Spelling | text: Str   | number: Int {
  ali          | "Ali Işık"  | 0
  loud_ali     | "ALİ IŞIK." | 0
  dotted_ali   | "Ali İşik"  | 1
  garip        | "Garip"     | 2
  garip_ali    | "Garip Ali" | 3
  bahri        | "Bahri"     | 4
  old_bahri    | "Bahrî"     | 4
}

type Others = List<Spelling> where 1 <= it.size <= 2
data Row { poet: Spelling, others: Others }
type Rows = List<Row> where it.size <= 4

// Returns each poet whose lines have the name, as first spelled.
fn claimants(name: Spelling, rows: [Row]) -> List<Spelling> {
  var found = List<Spelling>()
  for row in rows {
    if (row.others + [row.poet]).all(listed => listed.number != name.number) { continue }
    first = rows.filter(other => other.poet.number == row.poet.number)[0]
    found.push_unique(first.poet)
  }

  found
}

fn expect_as_modeled(rows: [Row]) {
  text =
    rows.map(row => "{row.poet.text} = {row.others.map(one => one.text).join(", ")}").join("\n")
  for number in 1..=rows.size {
    if Spelling.all.any(name => claimants(name, rows[..number]).size > 1) {
      var reason: Problem? = none
      _ = parse(text) catch e { reason = e }
      expect reason == Problem.two_poets(number)
      return
    }
  }

  list = parse(text)
  for name in Spelling.all {
    expect list.poet_for(name.text) == (claimants(name, rows).first() else name).text
  }
}

test "a list is read as the model says" (rows: Rows) { expect_as_modeled(rows) }

test "so is each list of two pen names" {
  for a in Spelling.all {
    for b in Spelling.all {
      for c in Spelling.all {
        for d in Spelling.all {
          expect_as_modeled([Row { poet: a, others: [b] }, Row { poet: c, others: [d] }])
        }
      }
    }
  }
}

test "a listed name is found with a punctuation mark in place of a space" {
  list = parse("Ali Işık = Kul Garip, Ali Işık (Garip)\nYılmaz-Kaya = Yılmazkaya")
  expect list.poet_for(each("Kul-Garip", "Ali Işık(Garip)")) == "Ali Işık"
  expect list.poet_for(each("Yılmaz Kaya", "Yılmazkaya")) == "Yılmaz-Kaya"
  expect list.poet_for("Kulgarip") == "Kulgarip"
}
