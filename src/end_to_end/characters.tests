// Old encodings, garbled letters and invisible characters.
import server/scenarios { CommandResult, run_command, write_file }
import ../main { with_tool }
import ./helpers { headings }
import ./poems { baga_girdim }

test "--as-sent reads the old encodings, and says why a file can't be read" with scenarios {
  stderr = """
    hece: left out sent/cut.txt: it's damaged UTF-8 text
    hece: left out sent/dos.txt: it isn't UTF-8, UTF-16 or Windows-1254 text
    hece: left out sent/odd.txt: it's damaged UTF-16 text
    hece: left out sent/zero.txt: it has a zero character, so save it again as UTF-8 text

    """
  sent: List<u8> = each(
    concat(["k", [0xfd], "r\r\nK", [0xdd], "R"]),
    [0xff, 0xfe, 'k', 0, 0x31, 1, 'r', 0, '\n', 0, 'K', 0, 0x30, 1, 'R', 0],
    [0xfe, 0xff, 0, 'k', 1, 0x31, 0, 'r', 0, '\n', 0, 'K', 1, 0x30, 0, 'R'],
    concat(["kýr\nKÝR"]),
  )
  command = each("poem", "index", "poets")
  with_tool(() => {
    write_file("sent/a.txt", "kır\nKİR")
    stdout = run_command("{command} sent").stdout
    write_file("sent/a.txt", sent)
    expect run_command("{command} sent").exit_code == 1

    write_file("sent/cut.txt", "dağ".bytes[..3])
    write_file("sent/dos.txt", [u8('g'), 0x81, 'l'])
    write_file("sent/odd.txt", [0xff, 0xfe, 'a'])
    write_file("sent/zero.txt", [u8('a'), 0, 'l', 0])
    expect run_command("{command} sent --as-sent") == CommandResult { exit_code: 1, stdout, stderr }
  })
}

test "a wrongly converted file is left out, but a note may have its letters" with scenarios {
  verse = """
    # Þór'a
    {baga_girdim}
    """
  stdout = """
    (untitled), by (unknown poet) [b.txt]
      Meter:   7 syllables (4 of 4 lines)
      Pauses:  4+3 (4 of 4 lines)
      Scheme:  aaba
      Form:    mani (aaxa, 7 syllables)

      Line  Syllables  Verse                    Rhyme      Redif
         2          7  Bağa girdim | üzüme   a  -z (half)  -üme
         3          7  Çubuk battı | gözüme  a  -z (half)  -üme
         4          7  Çubuk seni | keserim  b
         5          7  Yâr göründü | gözüme  a  -z (half)  -üme

    """
  stderr =
    "hece: left out a.txt: it was wrongly converted, since line 1 has ý, þ or ð for ı, ş or ğ\n"
  with_tool(() => {
    write_file("a.txt", "Baða girdim üzüme\nÇubuk battý gözüme\n")
    write_file("b.txt", verse)
    expect run_command("poem a.txt b.txt") == CommandResult { exit_code: 1, stdout, stderr }
  })
}

test "a note stays a note after a byte order mark or a direction mark" with scenarios {
  a = """
    \u{feff}# Anneme
    Başlık: Bağ
    {baga_girdim}
    \u{feff}# Babama
    Başlık: Üzüm
    \u{200e}# Sivas
    {baga_girdim.replace("seni", "se\u{200b}ni")}

    """
  stdout = """
    Bağ, by (unknown poet) [a.txt:3]
      Meter:   7 syllables (4 of 4 lines)
      Pauses:  4+3 (4 of 4 lines)
      Scheme:  aaba
      Form:    mani (aaxa, 7 syllables)

      Line  Syllables  Verse                    Rhyme      Redif
         3          7  Bağa girdim | üzüme   a  -z (half)  -üme
         4          7  Çubuk battı | gözüme  a  -z (half)  -üme
         5          7  Çubuk seni | keserim  b
         6          7  Yâr göründü | gözüme  a  -z (half)  -üme

    Üzüm, by (unknown poet) [a.txt:10]
      Meter:   7 syllables (4 of 4 lines)
      Pauses:  4+3 (4 of 4 lines)
      Scheme:  aaba
      Form:    mani (aaxa, 7 syllables)

      Line  Syllables  Verse                    Rhyme      Redif
        10          7  Bağa girdim | üzüme   a  -z (half)  -üme
        11          7  Çubuk battı | gözüme  a  -z (half)  -üme
        12          7  Çubuk seni | keserim  b
        13          7  Yâr göründü | gözüme  a  -z (half)  -üme

    """
  with_tool(() => {
    write_file("a.txt", a)
    expect run_command("poem a.txt --as-sent") == CommandResult { stdout }
  })
}

test "a second title is noticed after a byte order mark" with scenarios {
  stderr = """
    hece: left out a.txt: line 6 gives a second title or poet, but a file holds one poem
    hece: no poems were found

    """
  with_tool(() => {
    write_file("a.txt", "\u{feff}Title: Bağ\n{baga_girdim}\n\u{feff}Title: Ay\n{baga_girdim}\n")
    expect run_command("poem a.txt") == CommandResult { exit_code: 1, stderr }
    expect headings(run_command("poem a.txt --as-sent").stdout)
      == ["Bağ, by (unknown poet) [a.txt:2]", "Ay, by (unknown poet) [a.txt:7]"]
  })
}

test "a note in joined lists of names isn't obeyed" with scenarios {
  adlar = """
    \u{feff}Ali Işık = Kul Garip, Ali Işık (Garip)
    \u{feff}# Ayşe Yılmaz = Dertli
    Can Er = Nefi

    """
  stdout = """
    INDEX OF FORMS (4 poems)

    mani (aaxa, 7 syllables): 4 poems
      Title       Poet      Meter    Scheme  File     Lines off the meter
      (untitled)  Ali Işık  7 (4+3)  aaba    aaa.txt
      (untitled)  Ali Işık  7 (4+3)  aaba    bbb.txt
      (untitled)  Can Er    7 (4+3)  aaba    ccc.txt
      (untitled)  Dertli    7 (4+3)  aaba    ddd.txt

    FAVORITE RHYMES

      Rhyme  Poems  Pairs  Words
      -z         4      8  gözüme, üzüme

    """
  with_tool(() => {
    write_file("aaa.txt", "Şair: Kul-Garip\n{baga_girdim}\n")
    write_file("bbb.txt", "Şair: Ali Işık(Garip)\n{baga_girdim}\n")
    write_file("ccc.txt", "Şair: Nef'î\n{baga_girdim}\n")
    write_file("ddd.txt", "Şair: Dertli\n{baga_girdim}\n")
    write_file("adlar.txt", adlar)
    expect run_command("index aaa.txt bbb.txt ccc.txt ddd.txt --names adlar.txt")
      == CommandResult { stdout }
  })
}

table Unseen    | text: Str {
  nothing       | ""
  order_mark    | "\u{feff}"
  zero_width    | "\u{200b}"
  left_to_right | "\u{200e}"
  right_to_left | "\u{200f}"
  several       | "\u{200f}\u{feff}\u{feff}\u{200b}\u{200e}"
}

type Sprinkling = List<Unseen> where 1 <= it.size <= 7

// Puts the marks in turn before each character, and at the end.
fn sprinkled(text: Str, marks: Sprinkling) -> Text {
  var marked = ""
  for at, c in text.char_list() { marked.add("{marks[at % marks.size].text}{c}") }
  marked + marks[0].text
}

// These have each thing that a mark could hide or come between, such as CR LF and a loose accent.
const fragile: List<(Text, Text)> = [
  (
    "in/a.txt",
    "# Anneme\r\nTitle: Bag\u{306}\r\n Şair: Kul Garip \r\nPoet:\r\n\r\n{baga_girdim}\n",
  ),
  (
    "in/b.txt",
    "Ay\n\nSabah saat 9.05'te durdu\nÇalıştı A.Ş.‘de oğlum\n\nAli Can\n \n---\nII.\ngel",
  ),
  ("in/c.txt", "sarý ky\u{301}r\u{2028}\neski kir"),
  ("in/d.txt", ""),
  ("ekler", "# ekler\r\n-üm, -ım\r\n\r\n-e # -a\r\n= üzüm"),
  ("adlar", "# Ece = Ali Can\r\n\r\nAli Işık = Kul Garip"),
  ("wrong", "# not\r\n\r\nlar/ler"),
]

test "invisible characters never change an answer" (marks: Sprinkling) with scenarios {
  lists = "--suffixes ekler --names adlar"
  commands: List<Text> = [
    "poem in {lists}",
    "poem in {lists} --as-sent",
    "index in {lists} --as-sent",
    "poets in {lists} --as-sent",
    "guesses in",
    "poem in --suffixes wrong",
    "poem in --names wrong",
  ]
  with_tool(() => {
    for (name, text) in fragile { write_file(name, text) }
    expected = commands.map(command => run_command(command))
    expect expected.map(result => result.exit_code) == [1, 1, 1, 1, 1, 2, 2]
    expect headings(expected[1].stdout).size == 4

    for (name, text) in fragile { write_file(name, sprinkled(text, marks)) }
    expect commands.map(command => run_command(command)) == expected
  })
}
