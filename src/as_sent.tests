import ./analysis { Settings }
import ./poem_report
import ./suffixes

// Each poem's line numbers, with a slash between poems.
fn numbers(text: Str) -> Text {
  parse(text).map(one => one.lines.map(line => "{line.number}").join(" ")).join(" / ")
}

test "a divider begins a part only below an empty line" {
  divider = each("---", "===", "___", "-=_", " \t------ ")
  expect numbers("gel\n\n{divider}\nkal") == "1 / 4"
  expect numbers("gel\r\n \u{a0}\r\n{divider}\r\nkal") == "1 / 4"
  expect numbers("gel\n{divider}\n\nkal") == "1 4"
  expect numbers("gel\n\n{each("# not", "* * *", "II.", "Şair:")}\n{divider}\nkal") == "1 5"
}

test "no other line is a divider" {
  expect numbers("gel\n\n{each("--", "- - -", "***", "———", "--- 2", "~~~")}\nkal") == "1 4"
}

test "a label begins a part only if the part has it already" {
  expect numbers("Başlık: A\ngel\nŞair: B\nkal\nTitle: C\ngül\nŞair: D\ntül") == "2 4 / 6 8"
  expect numbers("Başlık: A\ngel\nBaşlık:\nkal") == "2 4"
  expect numbers("Başlık:\ngel\nBaşlık: A\nkal") == "2 4"
  expect numbers("Başlık: A\ngel\n\n---\nkal\nBaşlık: B\ngül") == "2 / 5 7"
}

test "a part with no verse is passed over, unless it has a label" {
  expect numbers("---\n\n---\n# not\nŞair:\n\n---\ngel\n\n___\n") == "8"
  expect parse(each("", "\n---\n", "Başlık:\n# not")) fails Problem.no_verse
  expect parse("Başlık: A") fails Problem.label_without_verse(1)
  expect parse("Başlık: A\nBaşlık: B\ngel") fails Problem.label_without_verse(1)
  expect parse(
    "gel\n\n---\nBaşlık:\nŞair: A\nBaşlık: B\n\n---\nŞair: C"
  ) fails Problem.label_without_verse(5)
}

test "each poem has its own stanzas" {
  poems = parse("gel\n\nkal\n\ngül\n\n---\ngel\nkal\n\ngül")
  expect poems.map(one => one.stanzas.map(stanza => stanza.size())) == [[3], [2, 1]]
}

// Takes the poet's label of each poem, with slashes between them.
fn poets(labels: Str) -> Text {
  text = labels.split('/').map(label => "Şair: {label}\ngel").join("\n\n---\n")
  parse(text).map(one => one.poet else "").join("/")
}

test poets {
  "/"               => "/"
  "/Işık/"          => "Işık/Işık/Işık"
  "IŞIK//ışık."     => "IŞIK/IŞIK/ışık."
  "Işık//İşık"      => "Işık//İşık"
  "Işık/Işık//Veli" => "Işık/Işık//Veli"
}

// What follows is a plain model of the rules. It knows each line from this table, and not by
// reading it.
type Kind = verse | name | date | title_label | poet_label | blank | unread

table Row     | text: Str              | kind: Kind   | syllables: Int {
  grapes      | "Bağa girdim üzüme"    | :verse       | 7
  eye         | "Çubuk battı gözüme"   | :verse       | 7
  short       | "Elveda"               | :verse       | 3
  ali         | "Ali Can"              | :name        | 3
  loud_ali    | "ALİ CAN"              | :name        | 3
  long_name   | "Ayşe Gül Karaoğlu"    | :name        | 7
  may         | "12 Mayıs 2019"        | :date        | 2
  long_date   | "Ankara'da 5 Nisan'da" | :date        | 7
  title       | "Başlık: Bağ"          | :title_label | 0
  poet        | "Şair: Ali Can"        | :poet_label  | 0
  empty_label | "Şair:"                | :unread      | 0
  note        | "# Ece Su"             | :unread      | 0
  numeral     | "II."                  | :blank       | 0
  divider     | "---"                  | :blank       | 0
  empty       | ""                     | :blank       | 0
}

// Returns the positions of each part's rows.
fn model_parts(rows: [Row]) -> List<List<Int>> {
  var parts: List<List<Int>> = [[]]
  for at, row in rows {
    is_repeated = row.kind is :title_label | :poet_label
      and parts[parts.size - 1].any(earlier => rows[earlier].kind == row.kind)
    if is_repeated or row is :divider and rows.get(at - 1) == Row.empty { parts.push([]) }
    parts[parts.size - 1].push(at)
  }

  parts
}

fn model_stanzas(rows: [Row], verse: [Int]) -> List<List<Int>> {
  gaps = List.filled_by(verse.size - 1, n => {
    rows[verse[n]..verse[n + 1]].count(row => row.kind is :blank)
  })

  var stanzas: List<List<Int>> = [[verse[0]]]
  for n, gap in gaps {
    if gaps.any(other => other < gap) { stanzas.push([]) }
    stanzas[stanzas.size - 1].push(verse[n + 1])
  }

  stanzas
}

fn is_name_or_date(at: Int, rows: [Row], verse: [Int]) -> Bool {
  others = verse.filter(other => other != at)
  rows[at].kind is :name | :date
    and 2 * others.count(other => rows[other].syllables == rows[at].syllables) <= others.size
}

// `verse` and `set_aside` have positions in the file.
data Expected { title: Text?, poet: Text?, verse: List<Int>, set_aside: List<(Int, Text)> }

fn model_poem(rows: [Row], part: [Int]) -> Expected {
  verse = part.filter(at => rows[at].syllables > 0)
  var plain = Expected { title: none, poet: none, verse, set_aside: [] }
  if part.any(at => rows[at] is :title) { plain.title = "Bağ" }
  if part.any(at => rows[at] is :poet) { plain.poet = "Ali Can" }
  if plain.title is not none and plain.poet is not none { return plain }

  var found = copy plain, stanzas = model_stanzas(rows, verse)
  beside = copy stanzas[0][1..]
  if found.title is none
      and beside.size <= 1
      and beside.all(at => is_name_or_date(at, rows, verse)) {
    found.title = rows[verse[0]].text
    found.set_aside.push((verse[0], "title"))
    stanzas[0] = beside
    stanzas.retain(stanza => not stanza.is_empty())
  }

  for n, stanza in stanzas {
    if 0 < n < stanzas.size - 1 or stanza.size > 2 { continue }
    if not stanza.all(at => is_name_or_date(at, rows, verse)) { continue }
    for at in stanza {
      is_poet = rows[at].kind is :name and found.poet is none
      if is_poet { found.poet = rows[at].text }
      found.set_aside.push((at, if is_poet { "poet" } else { rows[at].kind.name }))
    }
  }

  found.verse = verse.filter(at => found.set_aside.all(((other, _)) => other != at))
  if found.verse.size < 2 { plain } else { found }
}

// A list of names, with the poet that it gives for each of the two names above.
table Members | text: Str                               | ali: Str? | ayse: Str? {
  nobody      | ""                                      | none      | none
  one_name    | "Ece Su = Ali Can"                      | "Ece Su"  | none
  one_poet    | "ali can = Ayşe Gül Karaoğlu"           | "ali can" | "ali can"
  two_poets   | "Ece = Ali Can\nSu = Ayşe Gül Karaoğlu" | "Ece"     | "Su"
}

fn Members.credited(self, name: Str) -> Text {
  if name == Row.long_name.text { @ayse else name } else { @ali else name }
}

fn model(rows: [Row], members: Members) -> List<Expected> {
  var poems = List<Expected>()
  for part in model_parts(rows) {
    if part.any(at => rows[at].syllables > 0) {
      poems.push(model_poem(rows, part))
    } else if part.first_where(at => rows[at] is :title | :poet) is some(at) {
      fail Problem.label_without_verse(at + 1)
    }
  }

  if poems.is_empty() { fail Problem.no_verse }
  for edit one in poems { one.poet = one.poet.map(name => members.credited(name)) }
  named = poems.filter_map(one => one.poet)
  if Set.of(named.map(name => name.replace("ALİ CAN", "Ali Can"))).size == 1 {
    for edit one in poems {
      if one.poet is none { one.poet = named[0] }
    }
  }

  poems
}

// Each poem that's sent is a few short stanzas, so that headings and signatures are common.
type Rows = List<Row> where 1 <= it.size <= 3
type Stanzas = List<Rows> where it.size <= 5
type Sent = List<Stanzas> where it.size <= 3

fn rows_of(sent: Sent) -> List<Row> {
  sent.map(stanzas => stanzas.flat_map(rows => rows + [Row.empty])).join([Row.divider])
}

fn text_of(rows: [Row]) -> Text { rows.map(row => row.text).join("\n") }

const settings = Settings { share: 80, suffixes: suffixes.built_in() }

fn report_of(one: Poem) -> Text { poem_report.render(analysis.analyze("a.txt", one, settings)) }

fn expect_as_modeled(rows: [Row], members: Members = :nobody) {
  names = pen_names.parse(members.text)
  expected = model(rows, members) catch problem {
    var reason: Problem? = none
    _ = parse(text_of(rows), names) catch Problem(e) { reason = e }
    expect reason == problem
    return
  }

  poems = parse(text_of(rows), names)
  expect expected == poems.map(one => Expected {
    title: one.title,
    poet: one.poet,
    verse: one.lines.map(line => line.number - 1),
    set_aside: one.set_aside.map(taken => (taken.line.number - 1, copy taken.role.name)),
  })

  // The verse is alone in a file once all that isn't it, or a blank line within it, is a note.
  for one in poems {
    (first, last) = (one.lines[0].number - 1, one.lines[one.lines.size - 1].number - 1)
    alone = List.filled_by(rows.size, at => {
      if first <= at <= last and rows[at] is not :title | :poet { rows[at] } else { Row.note }
    })

    expect report_of(one)
      == report_of(Poem { ..poem.parse(text_of(alone)), title: one.title, poet: one.poet })
  }
}

test "a file is read as the model says, and each poem as it would be alone" (sent: Sent) {
  for members in Members.all { expect_as_modeled(rows_of(sent), members) }
}

test "so is each arrangement of lines around a couplet" {
  edges: List<Row> = [:short, :ali, :long_name, :may, :poet, :empty]
  for a in edges + [Row.title] {
    for b in edges {
      for c in edges {
        for d in edges {
          expect_as_modeled([a, b, c, :empty, :grapes, :eye, :empty, d, c])
        }
      }
    }
  }
}

test "so is each choice of signatures for three poems" {
  var rows = List<Row>()
  for _ in 0..3 {
    signature = each(Row.empty, Row.ali, Row.loud_ali, Row.long_name, Row.poet)
    rows.append([:grapes, :short, :short, :grapes, :empty, signature, :empty, :divider])
  }

  for members in Members.all { expect_as_modeled(rows, members) }
}
