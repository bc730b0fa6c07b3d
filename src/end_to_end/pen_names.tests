// A list of names, with --names.
import server/scenarios { CommandResult, run_command, write_file }
import ../main { with_tool }
import ./helpers { write_poems_folder }
import ./poems { Verse, ay_dogdu, baga_girdim, dere_boyu, kaslarin }

const members = """
  # Üyeler
  Ali Işık = Garip Ali, A. Işık
  Ayşe Yılmaz = Dertli

  """

const notebook = "Kaşların\n\n{kaslarin}\n\nGarip Ali\n\n---\n\n"
  + "Dere Boyu\n\n{dere_boyu}\n\n---\n\n"
  + "Ay Doğdu\n\n{ay_dogdu}\n\nA. Işık\n"

test "--names shows a poem under its pen name's poet" with scenarios {
  stdout = """
    Dere Boyu, by Ali Işık [aaa.txt]
      Meter:   7 syllables (4 of 4 lines)
      Pauses:  4+3 (4 of 4 lines)
      Scheme:  aaba
      Form:    mani (aaxa, 7 syllables)

      Line  Syllables  Verse                      Rhyme       Redif
         4          7  Dere boyu | saz olur    a  -az (full)  olur
         5          7  Gül açılır | yaz olur   a  -az (full)  olur
         6          7  Ben yarime | gül demem  b
         7          7  Gülün ömrü | az olur    a  -az (full)  olur

    """
  with_tool(() => {
    write_file("aaa.txt", "Başlık: Dere Boyu\nŞair: GARİP ALİ\n\n{dere_boyu}\n")
    write_file("adlar.txt", members)
    expect run_command("poem aaa.txt --names adlar.txt") == CommandResult { stdout }
  })
}

test "a poet's names share one profile" with scenarios {
  stdout = """
    Ali Işık: 3 poems, 12 lines
      Meters:         7 syllables in 3 poems
      Off the meter:  0 of 12 lines in metered poems
      Pauses:         4+3 in 2 poems
      Forms:          mani (aaxa, 7 syllables) in 3 poems
      Rhyming pairs:  6 (0 half, 6 full, 0 rich), 6 with a redif
      Redifs:         dedikçe in 1 poem, -madı mı in 1 poem, olur in 1 poem

      Rhyme  Poems  Pairs  Words
      -at        1      2  yatmadı, batmadı, yaratmadı
      -az        1      2  yaz, az, saz
      -ok        1      2  çok, ok, yok

    """
  with_tool(() => {
    write_file("aaa.txt", "Başlık: Kaşların\nŞair: ALİ IŞIK\n\n{kaslarin}\n")
    write_file("bbb.txt", "Başlık: Dere Boyu\nŞair: Garip Ali\n\n{dere_boyu}\n")
    write_file("ccc.txt", "Başlık: Ay Doğdu\nŞair: A.Işık\n\n{ay_dogdu}\n")
    write_file("adlar.txt", members)
    expect run_command("poets aaa.txt bbb.txt ccc.txt --names adlar.txt")
      == CommandResult { stdout }
  })
}

test "the index leaves a name that isn't listed as it is" with scenarios {
  stdout = """
    INDEX OF FORMS (3 poems)

    mani (aaxa, 7 syllables): 3 poems
      Title      Poet            Meter    Scheme  File     Lines off the meter
      Ay Doğdu   (unknown poet)  7        aaba    ccc.txt
      Dere Boyu  Garip           7 (4+3)  aaba    bbb.txt
      Kaşların   Ayşe Yılmaz     7 (4+3)  aaba    aaa.txt

    FAVORITE RHYMES

      Rhyme  Poems  Pairs  Words
      -at        1      2  yatmadı, batmadı, yaratmadı
      -az        1      2  yaz, az, saz
      -ok        1      2  çok, ok, yok

    """
  with_tool(() => {
    write_file("aaa.txt", "Başlık: Kaşların\nŞair: Dertli\n\n{kaslarin}\n")
    write_file("bbb.txt", "Başlık: Dere Boyu\nŞair: Garip\n\n{dere_boyu}\n")
    write_file("ccc.txt", "Başlık: Ay Doğdu\n\n{ay_dogdu}\n")
    write_file("adlar.txt", members)
    expect run_command("index aaa.txt bbb.txt ccc.txt --names adlar.txt")
      == CommandResult { stdout }
  })
}

test "a profile is named and placed as the list first spells its poet" with scenarios {
  stdout = """
    Mehmet Can: 1 poem, 4 lines
      Meters:         7 syllables in 1 poem
      Off the meter:  0 of 4 lines in metered poems
      Pauses:         4+3 in 1 poem
      Forms:          mani (aaxa, 7 syllables) in 1 poem
      Rhyming pairs:  2 (0 half, 2 full, 0 rich), 2 with a redif
      Redifs:         olur in 1 poem

      Rhyme  Poems  Pairs  Words
      -az        1      2  yaz, az, saz

    Zeynep Ak: 2 poems, 8 lines
      Meters:         7 syllables in 2 poems
      Off the meter:  0 of 8 lines in metered poems
      Pauses:         4+3 in 1 poem
      Forms:          mani (aaxa, 7 syllables) in 2 poems
      Rhyming pairs:  4 (0 half, 4 full, 0 rich), 4 with a redif
      Redifs:         dedikçe in 1 poem, -madı mı in 1 poem

      Rhyme  Poems  Pairs  Words
      -at        1      2  yatmadı, batmadı, yaratmadı
      -ok        1      2  çok, ok, yok

    """
  with_tool(() => {
    write_file("aaa.txt", "Başlık: Kaşların\nŞair: Âşık Zeynep\n\n{kaslarin}\n")
    write_file("bbb.txt", "Başlık: Dere Boyu\nŞair: Mehmet Can\n\n{dere_boyu}\n")
    write_file("ccc.txt", "Başlık: Ay Doğdu\nŞair: Bahri\n\n{ay_dogdu}\n")
    write_file("adlar.txt", "Zeynep   Ak=Aşık Zeynep\n\nZEYNEP AK = Bahrî\n")
    expect run_command("poets aaa.txt bbb.txt ccc.txt --names adlar.txt")
      == CommandResult { stdout }
  })
}

test "an unsigned poem takes its file's poet, who signs with two names" with scenarios {
  stdout = """
    INDEX OF FORMS (3 poems)

    mani (aaxa, 7 syllables): 3 poems
      Title      Poet      Meter    Scheme  File        Lines off the meter
      Ay Doğdu   Ali Işık  7        aaba    aaa.txt:23
      Dere Boyu  Ali Işık  7 (4+3)  aaba    aaa.txt:14
      Kaşların   Ali Işık  7 (4+3)  aaba    aaa.txt:3

    FAVORITE RHYMES

      Rhyme  Poems  Pairs  Words
      -at        1      2  yatmadı, batmadı, yaratmadı
      -az        1      2  yaz, az, saz
      -ok        1      2  çok, ok, yok

    """
  with_tool(() => {
    write_file("aaa.txt", notebook)
    write_file("adlar.txt", members)
    expect run_command("index aaa.txt --as-sent --names adlar.txt") == CommandResult { stdout }
  })
}

test "guesses prints a pen name as it was written" with scenarios {
  stdout = """
    SET ASIDE (5 lines)

      File        Line  Taken as  Text
      aaa.txt:3      1  title     Kaşların
      aaa.txt:3      8  poet      Garip Ali
      aaa.txt:14    12  title     Dere Boyu
      aaa.txt:23    21  title     Ay Doğdu
      aaa.txt:23    28  poet      A. Işık

    """
  with_tool(() => {
    write_file("aaa.txt", notebook)
    write_file("adlar.txt", members)
    expect run_command("guesses aaa.txt --names adlar.txt") == CommandResult { stdout }
  })
}

test "a listed name isn't guessed any more than another is" with scenarios {
  with_tool(() => {
    write_file("aaa.txt", each("{dere_boyu}\n\nDertli", "Garip Ali\n\n{dere_boyu}\n"))
    write_file("adlar.txt", members)
    report = run_command("poem aaa.txt --as-sent --names adlar.txt")
    expect report == run_command("poem aaa.txt --as-sent")
    expect report.stdout.contains(", by (unknown poet) [")
  })
}

test "a list with none of the poems' names changes nothing" with scenarios {
  command = each("poem", "index", "poets", "guesses")
  with_tool(() => {
    write_poems_folder()
    write_file("adlar.txt", each("", "# Üyeler\n", members))
    expect run_command("{command} poems --names adlar.txt") == run_command("{command} poems")
  })
}

test "a wrong list of names stops the report, and is named with its first wrong line"
    with scenarios {
  (list, reason) = each(
    (
      "# Üyeler\nAli Işık = Garip Ali\nAyşe Yılmaz, Dertli\nCan Er =\n",
      "line 3 needs exactly one =, after the poet's name",
    ),
    ("\nAli Işık = Garip Ali,\n", "line 2 has a name that's empty or has no letter"),
    ("Ali = Dertli\nAyşe = Dertli", "line 2 has a name that an earlier line gives to another poet"),
    ("a\0=\0b\0", "it isn't UTF-8 text, so save it again as UTF-8"),
  )
  command = each("poem", "index", "poets", "guesses")
  with_tool(() => {
    write_file("aaa.txt", "Başlık: Dere Boyu\nŞair: Garip Ali\n\n{dere_boyu}\n")
    expect run_command("{command} aaa.txt --names adlar.txt")
      == CommandResult { exit_code: 2, stderr: "hece: adlar.txt: no such file or folder\n" }

    write_file("adlar.txt", list)
    expect run_command("{command} aaa.txt --names adlar.txt")
      == CommandResult { exit_code: 2, stderr: "hece: adlar.txt: {reason}\n" }
  })
}

test "a name can't have two poets, however it's spelled" with scenarios {
  stderr = "hece: adlar: line 3 has a name that an earlier line gives to another poet\n"
  with_tool(() => {
    write_file("a.txt", "{baga_girdim}\n")
    write_file("adlar", "Ali Işık = Kul Garip\n# not\nAyşe Yılmaz = KUL-GARİP\n")
    expect run_command("poets a.txt --names adlar") == CommandResult { exit_code: 2, stderr }
  })
}

test "a list of names can't send control characters to the terminal" with scenarios {
  with_tool(() => {
    write_poems_folder()
    write_file("adlar.txt", "Ali\u{1b}[2J = Karacaoğlan")
    report = run_command("{each("poem", "index", "poets")} poems --names adlar.txt").stdout
    expect report.contains("[2J") and not report.contains("\u{1b}")
  })
}

// `tidied` is what the editor would have changed the label to, without a list.
table Label  | signed: Str | tidied: Str {
  own_name   | "ALİ IŞIK"  | "Ali Işık"
  pen_name   | "garip ali" | "Ali Işık"
  short_name | "A.Işık"    | "Ali Işık"
  other_poet | "Dertli"    | "Ayşe Yılmaz"
  unlisted   | "Garip"     | "Garip"
  other_dots | "GARIP ALI" | "GARIP ALI"
  empty      | ""          | ""
}

type Labeled = List<(Label, Verse)> where 1 <= it.size <= 5

fn write_poems(poems: [Text], in_one_file: Bool) {
  if in_one_file { return write_file("circle/all.txt", poems.join("\n\n---\n")) }
  for at, text in poems { write_file("circle/{at}.txt", text) }
}

test "a list gives the reports that changing the files would" (poems: Labeled, as_sent: Bool)
    with scenarios {
  option = if as_sent { " --as-sent" } else { "" }
  reports = ["poem", "index", "poets"].map(command => "{command} circle{option}")
  with_tool(() => {
    write_poems(poems.map(((label, verse)) => "Şair: {label.tidied}\n{verse.text}"), as_sent)
    expected = reports.map(report => run_command(report))
    expect expected.all(result => result.exit_code == 0)

    write_poems(poems.map(((label, verse)) => "Şair: {label.signed}\n{verse.text}"), as_sent)
    write_file("adlar.txt", members)
    expect reports.map(report => run_command("{report} --names adlar.txt")) == expected
  })
}
