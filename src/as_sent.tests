// Each poem's line numbers, with a slash between poems.
fn numbers(text: Str) -> Text {
  parse(text).map(one => one.lines.map(line => "{line.number}").join(" ")).join(" / ")
}

test "a divider begins a part only below an empty line" {
  divider = each("---", "===", "___", "-=_", " \t------ ")
  expect numbers("gel\n\n{divider}\nkal") == "1 / 4"
  expect numbers("gel\r\n \u{a0}\r\n{divider}\r\nkal") == "1 / 4"
  expect numbers("gel\n{divider}\n\nkal") == "1 4"
  expect numbers("gel\n\n{each("# not", "* * *", "II.", "Şair:")}\n{divider}\nkal") == "1 5"
}

test "no other line is a divider" {
  expect numbers("gel\n\n{each("--", "- - -", "***", "———", "--- 2", "~~~")}\nkal") == "1 4"
}

test "a label begins a part only if the part has it already" {
  expect numbers("Başlık: A\ngel\nŞair: B\nkal\nTitle: C\ngül\nŞair: D\ntül") == "2 4 / 6 8"
  expect numbers("Başlık: A\ngel\nBaşlık:\nkal") == "2 4"
  expect numbers("Başlık:\ngel\nBaşlık: A\nkal") == "2 4"
  expect numbers("Başlık: A\ngel\n\n---\nkal\nBaşlık: B\ngül") == "2 / 5 7"
}

test "a part with no verse is passed over, unless it has a label" {
  expect numbers("---\n\n---\n# not\nŞair:\n\n---\ngel\n\n___\n") == "8"
  expect parse(each("", "\n---\n", "Başlık:\n# not")) fails Problem.no_verse
  expect parse("Başlık: A") fails Problem.label_without_verse(1)
  expect parse("Başlık: A\nBaşlık: B\ngel") fails Problem.label_without_verse(1)
  expect parse(
    "gel\n\n---\nBaşlık:\nŞair: A\nBaşlık: B\n\n---\nŞair: C"
  ) fails Problem.label_without_verse(5)
}

test "each poem has its own stanzas" {
  poems = parse("gel\n\nkal\n\ngül\n\n---\ngel\nkal\n\ngül")
  expect poems.map(one => one.stanzas.map(stanza => stanza.size())) == [[3], [2, 1]]
}

// Takes the poet's label of each poem, with slashes between them.
fn poets(labels: Str) -> Text {
  text = labels.split('/').map(label => "Şair: {label}\ngel").join("\n\n---\n")
  parse(text).map(one => one.poet else "").join("/")
}

test poets {
  "/"               => "/"
  "/Işık/"          => "Işık/Işık/Işık"
  "IŞIK//ışık."     => "IŞIK/IŞIK/ışık."
  "Işık//İşık"      => "Işık//İşık"
  "Işık/Işık//Veli" => "Işık/Işık//Veli"
}
