// These tests run the real main on a simulated machine.
import server/scenarios { CommandResult, run_command, start_command, write_file }
import ./end_to_end/helpers { headings, write_poems_folder }
import ./end_to_end/poems {
  Verse, annem, ay_dogdu, baga_girdim, dere_boyu, kara_tas, kaslarin, su_daglar, with_escapes,
}

// The machine's disk starts empty.
pub fn with_tool(scene: fn()) { scenarios.run(main, autostart: false, scene) }

test "a poem can't send control characters to the terminal" with scenarios {
  with_tool(() => {
    write_file("escape.txt", with_escapes)
    report = run_command("poem escape.txt").stdout
    expect report.contains("[2J") and not report.contains("\u{1b}")
  })
}

test "a folder's text files are each read once" with scenarios {
  with_tool(() => {
    write_poems_folder()
    write_file("poems/more/LOUD.TXT", "gel")
    write_file("poems/photo.jpg", "gel")
    write_file("poems/._elif.txt", "gel")
    write_file("poems/.trash/old.txt", "gel")
    result = run_command("poem poems/uneven.txt poems ./poems/elif.txt")
    expect (result.exit_code, result.stderr) == (0, "")
    expect headings(result.stdout) == [
      "(untitled), by (unknown poet) [poems/uneven.txt]",
      "Elif, by Karacaoğlan [poems/elif.txt]",
      "(untitled), by (unknown poet) [poems/more/LOUD.TXT]",
    ]
  })
}

test "a file that's left out is named, and the rest are reported" with scenarios {
  with_tool(() => {
    write_poems_folder()
    whole = run_command("poem poems").stdout
    write_file("poems/blank.txt", "\n")
    write_file("poems/old.txt", [u8('k'), 0xfd, 'z'])
    stderr = """
      hece: left out poems/blank.txt: it has no lines of verse
      hece: left out poems/old.txt: it isn't UTF-8 text, so save it again as UTF-8
      hece: left out gone: no such file or folder

      """
    expect run_command("poem poems gone") == CommandResult { exit_code: 1, stdout: whole, stderr }
  })
}

test "a folder with no poems is an error" with scenarios {
  with_tool(() => {
    write_file("photos/a.jpg", "")
    expect run_command("poem photos")
      == CommandResult { exit_code: 1, stderr: "hece: no poems were found\n" }
    expect run_command("poem").exit_code == 2
  })
}

test "a reader that goes away ends the tool with 141" with scenarios {
  with_tool(() => {
    write_poems_folder()
    process = start_command("poem poems")
    process.close_output()
    expect process.wait_for_exit(1m) == 141
  })
}

test "a name that begins with three dots isn't hidden" with scenarios {
  verse = "{baga_girdim}\n"
  stdout = """
    INDEX OF FORMS (1 poem)

    mani (aaxa, 7 syllables): 1 poem
      Title       Poet            Meter    Scheme  File                   Lines off the meter
      (untitled)  (unknown poet)  7 (4+3)  aaba    siirler/...ve aşk.txt

    FAVORITE RHYMES

      Rhyme  Poems  Pairs  Words
      -z         1      2  gözüme, üzüme

    """
  with_tool(() => {
    write_file("siirler/...ve aşk.txt", verse)
    write_file("siirler/.taslak.txt", verse)
    expect run_command("index siirler") == CommandResult { stdout }
  })
}

test "poems that share a file are shown by their lines, and keep their order" with scenarios {
  with_tool(() => {
    write_file("a.txt", "\n" + "gel\nkal\n\n---\n".repeat(4))
    write_file("a.txt.old", "gel\nkal\n\n---\n")
    index = run_command("index a.txt.old a.txt ./a.txt --as-sent").stdout
    expect index.words().filter(word => word.contains("a.txt"))
      == ["a.txt:2", "a.txt:6", "a.txt:10", "a.txt:14", "a.txt.old"]
    expect headings(run_command("poem a.txt --as-sent").stdout)
      == [2, 6, 10, 14].map(number => "(untitled), by (unknown poet) [a.txt:{number}]")
    expect headings(run_command("poem a.txt").stdout) == ["(untitled), by (unknown poet) [a.txt]"]
  })
}

test "a bare title, name and date don't cost a koşma its meter" with scenarios {
  stdout = """
    Annem, by Ayşe Yılmaz [annem.txt]
      Meter:   11 syllables (8 of 8 lines)
      Pauses:  6+5 (8 of 8 lines)
      Scheme:  aaab cccb
      Form:    koşma (abab cccb, 11 syllables)

      Line  Syllables  Verse                                 Rhyme         Redif
         4         11  Sabah erken kalkar | yakar ocağı   a  -cağ (rich)   -ı
         5         11  Sıcacıktır benim | annem kucağı    a  -cağ (rich)   -ı
         6         11  Dolaşır durmadan | köşe bucağı     a  -ucağ (rich)  -ı
         7         11  Ellerin öpeyim | canım annemin     b

         9         11  Saçına ak düşmüş | yüzü çizgili    c  -zg (full)    -ili
        10         11  Dilinde türküsü | hep dert ezgili  c  -zg (full)    -ili
        11         11  Her şeyi bilirdi | ince sezgili    c  -ezg (rich)   -ili
        12         11  Ellerin öpeyim | canım annemin     b  refrain

    """
  with_tool(() => {
    write_file("annem.txt", annem)
    expect run_command("poem annem.txt --as-sent") == CommandResult { stdout }
  })
}

test "a file's manis are indexed apart, under the one poet that it names" with scenarios {
  maniler = """
    {baga_girdim}

    ---

    {su_daglar}

    =====
    Kara Taş
    --------
    {kara_tas}

    Ali Işık

    ___
    """
  stdout = """
    INDEX OF FORMS (3 poems)

    mani (aaxa, 7 syllables): 3 poems
      Title       Poet      Meter    Scheme  File            Lines off the meter
      Kara Taş    Ali Işık  7 (5+2)  aaba    maniler.txt:16
      (untitled)  Ali Işık  7 (4+3)  aaba    maniler.txt:1
      (untitled)  Ali Işık  7        aaba    maniler.txt:8

    FAVORITE RHYMES

      Rhyme  Poems  Pairs  Words
      -ara       1      2  yara, bahara, kara
      -ol        1      2  olmasaydı, solmasaydı
      -z         1      2  gözüme, üzüme

    """
  with_tool(() => {
    write_file("maniler.txt", maniler)
    expect run_command("index maniler.txt --as-sent") == CommandResult { stdout }
  })
}

test "a garbled label and a bare name are one poet, unless their dots differ" with scenarios {
  eski = """
    Þair: ALÝ IÞIK
    Baþlýk: Bað
    {baga_girdim.replace("ğ", "ð").replace("ı", "ý")}
    Başlık: Dağlar
    {su_daglar}
    """
  yeni = """
    {kara_tas}

    Ali Işık

    ---
    {baga_girdim}

    Ali İşık

    ---
    {su_daglar}
    """
  stdout = """
    ALİ IŞIK: 3 poems, 12 lines
      Meters:         7 syllables in 3 poems
      Off the meter:  0 of 12 lines in metered poems
      Pauses:         4+3 in 1 poem, 5+2 in 1 poem
      Forms:          mani (aaxa, 7 syllables) in 3 poems
      Rhyming pairs:  6 (2 half, 2 full, 2 rich), 6 with a redif
      Redifs:         kaldı in 1 poem, -masaydı in 1 poem, -üme in 1 poem

      Rhyme  Poems  Pairs  Words
      -ara       1      2  yara, bahara, kara
      -ol        1      2  olmasaydı, solmasaydı
      -z         1      2  gözüme, üzüme

    Ali İşık: 1 poem, 4 lines
      Meters:         7 syllables in 1 poem
      Off the meter:  0 of 4 lines in metered poems
      Pauses:         4+3 in 1 poem
      Forms:          mani (aaxa, 7 syllables) in 1 poem
      Rhyming pairs:  2 (2 half, 0 full, 0 rich), 2 with a redif
      Redifs:         -üme in 1 poem

      Rhyme  Poems  Pairs  Words
      -z         1      2  gözüme, üzüme

    (unknown poet): 1 poem, 4 lines
      Meters:         7 syllables in 1 poem
      Off the meter:  0 of 4 lines in metered poems
      Pauses:         none
      Forms:          mani (aaxa, 7 syllables) in 1 poem
      Rhyming pairs:  2 (0 half, 2 full, 0 rich), 2 with a redif
      Redifs:         -masaydı in 1 poem

      Rhyme  Poems  Pairs  Words
      -ol        1      2  olmasaydı, solmasaydı

    """
  with_tool(() => {
    write_file("eski.txt", eski)
    write_file("yeni.txt", yeni)
    expect run_command("poets eski.txt yeni.txt --as-sent") == CommandResult { stdout }
  })
}

test "a double-spaced poem and its neighbor each keep their stanzas" with scenarios {
  defter = """
    Bağ
    Ali Işık

    {baga_girdim.replace("\n", "\n\n")}

    ====
    Dağlar

    {su_daglar}

    Kara taş kara kaldı
    Yüreğim yara kaldı
    Geçti o güzelim yazlar
    Vuslat bahara kaldı
    """
  stdout = """
    Bağ, by Ali Işık [defter.txt:4]
      Meter:   7 syllables (4 of 4 lines)
      Pauses:  4+3 (4 of 4 lines)
      Scheme:  aaba
      Form:    mani (aaxa, 7 syllables)

      Line  Syllables  Verse                    Rhyme      Redif
         4          7  Bağa girdim | üzüme   a  -z (half)  -üme
         6          7  Çubuk battı | gözüme  a  -z (half)  -üme
         8          7  Çubuk seni | keserim  b
        10          7  Yâr göründü | gözüme  a  -z (half)  -üme

    Dağlar, by Ali Işık [defter.txt:15]
      Meter:   7 syllables (7 of 8 lines)
      Pauses:  none (too few lines agree)
      Scheme:  aaba ccdc
      Form:    mani (aaxa, 7 syllables)

      Line  Syllables  Verse                      Rhyme        Redif
        15          7  Şu dağlar olmasaydı     a  -ol (full)   -masaydı
        16          7  Çiçeği solmasaydı       a  -ol (full)   -masaydı
        17          7  Ölüm Allah'ın emri      b
        18          7  Ayrılık olmasaydı       a  -ol (full)   -masaydı

        20          7  Kara taş kara kaldı     c  -ara (rich)  kaldı
        21          7  Yüreğim yara kaldı      c  -ara (rich)  kaldı
        22          8  Geçti o güzelim yazlar  d
        23          7  Vuslat bahara kaldı     c  -ara (rich)  kaldı

      Exceptions
      line 22:  8 syllables, not 7

    """
  with_tool(() => {
    write_file("defter.txt", defter)
    expect run_command("poem defter.txt --as-sent") == CommandResult { stdout }
  })
}

test "a label with no verse leaves its whole file out" with scenarios {
  a = """
    Başlık: Bağ
    {baga_girdim}

    Başlık: Dağlar

    ---
    {su_daglar}
    """
  b = """
    Yara

    {kara_tas}
    """
  stdout = """
    INDEX OF FORMS (1 poem)

    mani (aaxa, 7 syllables): 1 poem
      Title  Poet            Meter    Scheme  File   Lines off the meter
      Yara   (unknown poet)  7 (5+2)  aaba    b.txt

    FAVORITE RHYMES

      Rhyme  Poems  Pairs  Words
      -ara       1      2  yara, bahara, kara

    """
  stderr = "hece: left out a.txt: line 7 has a label, but its part has no lines of verse\n"
  with_tool(() => {
    write_file("a.txt", a)
    write_file("b.txt", b)
    expect run_command("index a.txt b.txt --as-sent")
      == CommandResult { exit_code: 1, stdout, stderr }
  })
}

test "guesses lists each line that was set aside, under its poem" with scenarios {
  bag = """
    Başlık: Bağ
    Şair:
    M. Ali   Işık

    {baga_girdim}

    Ankara 1998
    Ali Işık
    """
  iki = """
    DAĞLAR

    {su_daglar}

    ---
    Şair: Veli Can
    # bir not
    Yara

    {kara_tas}

    Âşık Sefilî
    """
  stdout = """
    SET ASIDE (9 lines)

      File              Line  Taken as  Text
      gelen/annem.txt      1  title     Annem
      gelen/annem.txt      2  poet      Ayşe Yılmaz
      gelen/annem.txt     14  date      12 Mayıs 2019, Sivas
      gelen/bag.txt        3  poet      M. Ali Işık
      gelen/bag.txt       10  date      Ankara 1998
      gelen/bag.txt       11  name      Ali Işık
      gelen/iki.txt:3      1  title     DAĞLAR
      gelen/iki.txt:13    11  title     Yara
      gelen/iki.txt:13    18  name      Âşık Sefilî

    """
  with_tool(() => {
    write_file("gelen/annem.txt", annem)
    write_file("gelen/bag.txt", bag)
    write_file("gelen/iki.txt", iki)
    expect run_command("guesses gelen/annem.txt gelen/bag.txt gelen/iki.txt")
      == CommandResult { stdout }
  })
}

test "guesses may have nothing to list" with scenarios {
  buyuk = """
    BAĞA GİRDİM ÜZÜME
    ÇUBUK BATTI GÖZÜME

    KARA TAŞ KARA KALDI
    YÜREĞİM YARA KALDI
    """
  etiketli = """
    Başlık: Bağ
    Şair: Ali Işık
    {baga_girdim}

    Sivas 2019
    """
  kisa = """
    Annem
    Ayşe Yılmaz

    Seni özledim
    """
  serbest = """
    Akşam oldu yine
    ve sokaklar bomboş
    kimse yok

    Elveda
    """
  stdout = "SET ASIDE (0 lines)\n"
  with_tool(() => {
    write_file("buyuk.txt", buyuk)
    write_file("etiketli.txt", etiketli)
    write_file("kisa.txt", kisa)
    write_file("serbest.txt", serbest)
    expect run_command("guesses buyuk.txt etiketli.txt kisa.txt serbest.txt")
      == CommandResult { stdout }
  })
}

test "guesses has the other commands' exit codes, and prints no control characters" with scenarios {
  with_tool(() => {
    write_file("a.txt", "bağ\u{1b}[2J\n\ngel\nkal")
    whole = run_command("guesses a.txt")
    expect whole.exit_code == 0 and whole.stdout.starts_with("SET ASIDE (1 line)\n")
    expect whole.stdout.contains("[2J") and not whole.stdout.contains("\u{1b}")
    expect run_command("guesses a.txt ./a.txt --as-sent") == whole

    stderr = "hece: left out gone: no such file or folder\n"
    expect run_command("guesses gone a.txt")
      == CommandResult { exit_code: 1, stdout: whole.stdout, stderr }
    expect run_command("guesses gone")
      == CommandResult { exit_code: 1, stderr: stderr + "hece: no poems were found\n" }
    expect run_command(each("guesses", "guesses a.txt --suffixes gone")).exit_code == 2
  })
}

table Passage     | text: Str {
  couplet         | "gül\nbülbül"
  bare_title      | "Bağ\n"
  signature       | "\nIşık Can"
  other_signature | "\nİşık Can\n3 Mayıs"
  title_label     | "Başlık: Yol\ngel"
  poet_label      | "Şair: Işık Can"
  divider         | "\n---"
}

type Letter = List<Passage> where it.size <= 10

// The numbers in one column of a report's tables.
fn numbers_in(report: Str, column: Int) -> List<Int> {
  report.lines().filter_map(line => line.words().get(column)?.to_int())
}

test "no line or poem that's sent is lost or counted twice" (letter: Letter) with scenarios {
  text = letter.map(passage => passage.text).join("\n")
  verse = List.filled_by(text.lines().size, at => at + 1).filter(number => {
    line = text.lines()[number - 1]
    not (line.is_empty() or line == "---" or line.has(':'))
  })

  with_tool(() => {
    write_file("a.txt", text)
    poems = run_command("poem a.txt --as-sent")
    guesses = run_command("guesses a.txt")
    expect (guesses.exit_code, guesses.stderr) == (poems.exit_code, poems.stderr)
    if poems.exit_code != 0 {
      expect poems.stderr.starts_with("hece: left out a.txt: ")
      expect poems.stdout == "" and guesses.stdout == ""
      return
    }

    in_poems = numbers_in(poems.stdout, 0)
    expect (in_poems + numbers_in(guesses.stdout, 1)).sorted() == verse

    places = headings(poems.stdout).map(line => copy line.cut('[').1?.trim_suffix("]") else "")
    indexed = run_command("index a.txt --as-sent").stdout
      .words()
      .filter(word => word.starts_with("a.txt"))
      .map(word => copy word)
    expect indexed.sorted() == places.sorted() and Set.of(places).size == places.size

    profiles = run_command("poets a.txt --as-sent").stdout
      .lines()
      .filter(line => not line.starts_with(" "))
      .filter_map(line => line.cut(':').1)
      .join("\n")
    expect numbers_in(profiles, 0).sum() == places.size
    expect numbers_in(profiles, 2).sum() == in_poems.size
  })
}

const members = """
  # Üyeler
  Ali Işık = Garip Ali, A. Işık
  Ayşe Yılmaz = Dertli

  """

test "--names shows a poem under its pen name's poet" with scenarios {
  stdout = """
    Dere Boyu, by Ali Işık [aaa.txt]
      Meter:   7 syllables (4 of 4 lines)
      Pauses:  4+3 (4 of 4 lines)
      Scheme:  aaba
      Form:    mani (aaxa, 7 syllables)

      Line  Syllables  Verse                      Rhyme       Redif
         4          7  Dere boyu | saz olur    a  -az (full)  olur
         5          7  Gül açılır | yaz olur   a  -az (full)  olur
         6          7  Ben yarime | gül demem  b
         7          7  Gülün ömrü | az olur    a  -az (full)  olur

    """
  with_tool(() => {
    write_file("aaa.txt", "Başlık: Dere Boyu\nŞair: GARİP ALİ\n\n{dere_boyu}\n")
    write_file("adlar.txt", members)
    expect run_command("poem aaa.txt --names adlar.txt") == CommandResult { stdout }
  })
}

test "a poet's names share one profile" with scenarios {
  stdout = """
    Ali Işık: 3 poems, 12 lines
      Meters:         7 syllables in 3 poems
      Off the meter:  0 of 12 lines in metered poems
      Pauses:         4+3 in 2 poems
      Forms:          mani (aaxa, 7 syllables) in 3 poems
      Rhyming pairs:  6 (0 half, 6 full, 0 rich), 6 with a redif
      Redifs:         dedikçe in 1 poem, -madı mı in 1 poem, olur in 1 poem

      Rhyme  Poems  Pairs  Words
      -at        1      2  yatmadı, batmadı, yaratmadı
      -az        1      2  yaz, az, saz
      -ok        1      2  çok, ok, yok

    """
  with_tool(() => {
    write_file("aaa.txt", "Başlık: Kaşların\nŞair: ALİ IŞIK\n\n{kaslarin}\n")
    write_file("bbb.txt", "Başlık: Dere Boyu\nŞair: Garip Ali\n\n{dere_boyu}\n")
    write_file("ccc.txt", "Başlık: Ay Doğdu\nŞair: A.Işık\n\n{ay_dogdu}\n")
    write_file("adlar.txt", members)
    expect run_command("poets aaa.txt bbb.txt ccc.txt --names adlar.txt")
      == CommandResult { stdout }
  })
}

test "the index leaves a name that isn't listed as it is" with scenarios {
  stdout = """
    INDEX OF FORMS (3 poems)

    mani (aaxa, 7 syllables): 3 poems
      Title      Poet            Meter    Scheme  File     Lines off the meter
      Ay Doğdu   (unknown poet)  7        aaba    ccc.txt
      Dere Boyu  Garip           7 (4+3)  aaba    bbb.txt
      Kaşların   Ayşe Yılmaz     7 (4+3)  aaba    aaa.txt

    FAVORITE RHYMES

      Rhyme  Poems  Pairs  Words
      -at        1      2  yatmadı, batmadı, yaratmadı
      -az        1      2  yaz, az, saz
      -ok        1      2  çok, ok, yok

    """
  with_tool(() => {
    write_file("aaa.txt", "Başlık: Kaşların\nŞair: Dertli\n\n{kaslarin}\n")
    write_file("bbb.txt", "Başlık: Dere Boyu\nŞair: Garip\n\n{dere_boyu}\n")
    write_file("ccc.txt", "Başlık: Ay Doğdu\n\n{ay_dogdu}\n")
    write_file("adlar.txt", members)
    expect run_command("index aaa.txt bbb.txt ccc.txt --names adlar.txt")
      == CommandResult { stdout }
  })
}

test "a profile is named and placed as the list first spells its poet" with scenarios {
  stdout = """
    Mehmet Can: 1 poem, 4 lines
      Meters:         7 syllables in 1 poem
      Off the meter:  0 of 4 lines in metered poems
      Pauses:         4+3 in 1 poem
      Forms:          mani (aaxa, 7 syllables) in 1 poem
      Rhyming pairs:  2 (0 half, 2 full, 0 rich), 2 with a redif
      Redifs:         olur in 1 poem

      Rhyme  Poems  Pairs  Words
      -az        1      2  yaz, az, saz

    Zeynep Ak: 2 poems, 8 lines
      Meters:         7 syllables in 2 poems
      Off the meter:  0 of 8 lines in metered poems
      Pauses:         4+3 in 1 poem
      Forms:          mani (aaxa, 7 syllables) in 2 poems
      Rhyming pairs:  4 (0 half, 4 full, 0 rich), 4 with a redif
      Redifs:         dedikçe in 1 poem, -madı mı in 1 poem

      Rhyme  Poems  Pairs  Words
      -at        1      2  yatmadı, batmadı, yaratmadı
      -ok        1      2  çok, ok, yok

    """
  with_tool(() => {
    write_file("aaa.txt", "Başlık: Kaşların\nŞair: Âşık Zeynep\n\n{kaslarin}\n")
    write_file("bbb.txt", "Başlık: Dere Boyu\nŞair: Mehmet Can\n\n{dere_boyu}\n")
    write_file("ccc.txt", "Başlık: Ay Doğdu\nŞair: Bahri\n\n{ay_dogdu}\n")
    write_file("adlar.txt", "Zeynep   Ak=Aşık Zeynep\n\nZEYNEP AK = Bahrî\n")
    expect run_command("poets aaa.txt bbb.txt ccc.txt --names adlar.txt")
      == CommandResult { stdout }
  })
}

test "a wrong list of names stops the report, and is named with its first wrong line"
    with scenarios {
  (list, reason) = each(
    (
      "# Üyeler\nAli Işık = Garip Ali\nAyşe Yılmaz, Dertli\nCan Er =\n",
      "line 3 needs exactly one =, after the poet's name",
    ),
    ("\nAli Işık = Garip Ali,\n", "line 2 has a name that's empty or has no letter"),
    ("Ali = Dertli\nAyşe = Dertli", "line 2 has a name that an earlier line gives to another poet"),
    ("a\0=\0b\0", "it isn't UTF-8 text, so save it again as UTF-8"),
  )
  command = each("poem", "index", "poets", "guesses")
  with_tool(() => {
    write_file("aaa.txt", "Başlık: Dere Boyu\nŞair: Garip Ali\n\n{dere_boyu}\n")
    expect run_command("{command} aaa.txt --names adlar.txt")
      == CommandResult { exit_code: 2, stderr: "hece: adlar.txt: no such file or folder\n" }

    write_file("adlar.txt", list)
    expect run_command("{command} aaa.txt --names adlar.txt")
      == CommandResult { exit_code: 2, stderr: "hece: adlar.txt: {reason}\n" }
  })
}

test "a list with none of the poems' names changes nothing" with scenarios {
  command = each("poem", "index", "poets", "guesses")
  with_tool(() => {
    write_poems_folder()
    write_file("adlar.txt", each("", "# Üyeler\n", members))
    expect run_command("{command} poems --names adlar.txt") == run_command("{command} poems")
  })
}

test "a list of names can't send control characters to the terminal" with scenarios {
  with_tool(() => {
    write_poems_folder()
    write_file("adlar.txt", "Ali\u{1b}[2J = Karacaoğlan")
    report = run_command("{each("poem", "index", "poets")} poems --names adlar.txt").stdout
    expect report.contains("[2J") and not report.contains("\u{1b}")
  })
}

const notebook = "Kaşların\n\n{kaslarin}\n\nGarip Ali\n\n---\n\n"
  + "Dere Boyu\n\n{dere_boyu}\n\n---\n\n"
  + "Ay Doğdu\n\n{ay_dogdu}\n\nA. Işık\n"

test "an unsigned poem takes its file's poet, who signs with two names" with scenarios {
  stdout = """
    INDEX OF FORMS (3 poems)

    mani (aaxa, 7 syllables): 3 poems
      Title      Poet      Meter    Scheme  File        Lines off the meter
      Ay Doğdu   Ali Işık  7        aaba    aaa.txt:23
      Dere Boyu  Ali Işık  7 (4+3)  aaba    aaa.txt:14
      Kaşların   Ali Işık  7 (4+3)  aaba    aaa.txt:3

    FAVORITE RHYMES

      Rhyme  Poems  Pairs  Words
      -at        1      2  yatmadı, batmadı, yaratmadı
      -az        1      2  yaz, az, saz
      -ok        1      2  çok, ok, yok

    """
  with_tool(() => {
    write_file("aaa.txt", notebook)
    write_file("adlar.txt", members)
    expect run_command("index aaa.txt --as-sent --names adlar.txt") == CommandResult { stdout }
  })
}

test "guesses prints a pen name as it was written" with scenarios {
  stdout = """
    SET ASIDE (5 lines)

      File        Line  Taken as  Text
      aaa.txt:3      1  title     Kaşların
      aaa.txt:3      8  poet      Garip Ali
      aaa.txt:14    12  title     Dere Boyu
      aaa.txt:23    21  title     Ay Doğdu
      aaa.txt:23    28  poet      A. Işık

    """
  with_tool(() => {
    write_file("aaa.txt", notebook)
    write_file("adlar.txt", members)
    expect run_command("guesses aaa.txt --names adlar.txt") == CommandResult { stdout }
  })
}

test "a listed name isn't guessed any more than another is" with scenarios {
  with_tool(() => {
    write_file("aaa.txt", each("{dere_boyu}\n\nDertli", "Garip Ali\n\n{dere_boyu}\n"))
    write_file("adlar.txt", members)
    report = run_command("poem aaa.txt --as-sent --names adlar.txt")
    expect report == run_command("poem aaa.txt --as-sent")
    expect report.stdout.contains(", by (unknown poet) [")
  })
}

// `tidied` is what the editor would have changed the label to, without a list.
table Label  | signed: Str | tidied: Str {
  own_name   | "ALİ IŞIK"  | "Ali Işık"
  pen_name   | "garip ali" | "Ali Işık"
  short_name | "A.Işık"    | "Ali Işık"
  other_poet | "Dertli"    | "Ayşe Yılmaz"
  unlisted   | "Garip"     | "Garip"
  other_dots | "GARIP ALI" | "GARIP ALI"
  empty      | ""          | ""
}

type Labeled = List<(Label, Verse)> where 1 <= it.size <= 5

test "a list gives the reports that changing the files would" (poems: Labeled, as_sent: Bool)
    with scenarios {
  option = if as_sent { " --as-sent" } else { "" }
  reports = ["poem", "index", "poets"].map(command => "{command} circle{option}")
  with_tool(() => {
    write_poems(poems.map(((label, verse)) => "Şair: {label.tidied}\n{verse.text}"), as_sent)
    expected = reports.map(report => run_command(report))
    expect expected.all(result => result.exit_code == 0)

    write_poems(poems.map(((label, verse)) => "Şair: {label.signed}\n{verse.text}"), as_sent)
    write_file("adlar.txt", members)
    expect reports.map(report => run_command("{report} --names adlar.txt")) == expected
  })
}

fn write_poems(poems: [Text], in_one_file: Bool) {
  if in_one_file { return write_file("circle/all.txt", poems.join("\n\n---\n")) }
  for at, text in poems { write_file("circle/{at}.txt", text) }
}
