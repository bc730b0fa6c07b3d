// Several poems in a file, and bare headings and signatures, with --as-sent.
import server/scenarios { CommandResult, run_command, write_file }
import ../main { with_tool }
import ./helpers { headings }
import ./poems { annem, baga_girdim, kara_tas, su_daglar }

test "poems that share a file are shown by their lines, and keep their order" with scenarios {
  with_tool(() => {
    write_file("a.txt", "\n" + "gel\nkal\n\n---\n".repeat(4))
    write_file("a.txt.old", "gel\nkal\n\n---\n")
    index = run_command("index a.txt.old a.txt ./a.txt --as-sent").stdout
    expect index.words().filter(word => word.contains("a.txt"))
      == ["a.txt:2", "a.txt:6", "a.txt:10", "a.txt:14", "a.txt.old"]
    expect headings(run_command("poem a.txt --as-sent").stdout)
      == [2, 6, 10, 14].map(number => "(untitled), by (unknown poet) [a.txt:{number}]")
    expect headings(run_command("poem a.txt").stdout) == ["(untitled), by (unknown poet) [a.txt]"]
  })
}

test "a file's manis are indexed apart, under the one poet that it names" with scenarios {
  maniler = """
    {baga_girdim}

    ---

    {su_daglar}

    =====
    Kara Taş
    --------
    {kara_tas}

    Ali Işık

    ___
    """
  stdout = """
    INDEX OF FORMS (3 poems)

    mani (aaxa, 7 syllables): 3 poems
      Title       Poet      Meter    Scheme  File            Lines off the meter
      Kara Taş    Ali Işık  7 (5+2)  aaba    maniler.txt:16
      (untitled)  Ali Işık  7 (4+3)  aaba    maniler.txt:1
      (untitled)  Ali Işık  7        aaba    maniler.txt:8

    FAVORITE RHYMES

      Rhyme  Poems  Pairs  Words
      -ara       1      2  yara, bahara, kara
      -ol        1      2  olmasaydı, solmasaydı
      -z         1      2  gözüme, üzüme

    """
  with_tool(() => {
    write_file("maniler.txt", maniler)
    expect run_command("index maniler.txt --as-sent") == CommandResult { stdout }
  })
}

test "a double-spaced poem and its neighbor each keep their stanzas" with scenarios {
  defter = """
    Bağ
    Ali Işık

    {baga_girdim.replace("\n", "\n\n")}

    ====
    Dağlar

    {su_daglar}

    Kara taş kara kaldı
    Yüreğim yara kaldı
    Geçti o güzelim yazlar
    Vuslat bahara kaldı
    """
  stdout = """
    Bağ, by Ali Işık [defter.txt:4]
      Meter:   7 syllables (4 of 4 lines)
      Pauses:  4+3 (4 of 4 lines)
      Scheme:  aaba
      Form:    mani (aaxa, 7 syllables)

      Line  Syllables  Verse                    Rhyme      Redif
         4          7  Bağa girdim | üzüme   a  -z (half)  -üme
         6          7  Çubuk battı | gözüme  a  -z (half)  -üme
         8          7  Çubuk seni | keserim  b
        10          7  Yâr göründü | gözüme  a  -z (half)  -üme

    Dağlar, by Ali Işık [defter.txt:15]
      Meter:   7 syllables (7 of 8 lines)
      Pauses:  none (too few lines agree)
      Scheme:  aaba ccdc
      Form:    mani (aaxa, 7 syllables)

      Line  Syllables  Verse                      Rhyme        Redif
        15          7  Şu dağlar olmasaydı     a  -ol (full)   -masaydı
        16          7  Çiçeği solmasaydı       a  -ol (full)   -masaydı
        17          7  Ölüm Allah'ın emri      b
        18          7  Ayrılık olmasaydı       a  -ol (full)   -masaydı

        20          7  Kara taş kara kaldı     c  -ara (rich)  kaldı
        21          7  Yüreğim yara kaldı      c  -ara (rich)  kaldı
        22          8  Geçti o güzelim yazlar  d
        23          7  Vuslat bahara kaldı     c  -ara (rich)  kaldı

      Exceptions
      line 22:  8 syllables, not 7

    """
  with_tool(() => {
    write_file("defter.txt", defter)
    expect run_command("poem defter.txt --as-sent") == CommandResult { stdout }
  })
}

test "a label with no verse leaves its whole file out" with scenarios {
  a = """
    Başlık: Bağ
    {baga_girdim}

    Başlık: Dağlar

    ---
    {su_daglar}
    """
  b = """
    Yara

    {kara_tas}
    """
  stdout = """
    INDEX OF FORMS (1 poem)

    mani (aaxa, 7 syllables): 1 poem
      Title  Poet            Meter    Scheme  File   Lines off the meter
      Yara   (unknown poet)  7 (5+2)  aaba    b.txt

    FAVORITE RHYMES

      Rhyme  Poems  Pairs  Words
      -ara       1      2  yara, bahara, kara

    """
  stderr = "hece: left out a.txt: line 7 has a label, but its part has no lines of verse\n"
  with_tool(() => {
    write_file("a.txt", a)
    write_file("b.txt", b)
    expect run_command("index a.txt b.txt --as-sent")
      == CommandResult { exit_code: 1, stdout, stderr }
  })
}

test "a bare title, name and date don't cost a koşma its meter" with scenarios {
  stdout = """
    Annem, by Ayşe Yılmaz [annem.txt]
      Meter:   11 syllables (8 of 8 lines)
      Pauses:  6+5 (8 of 8 lines)
      Scheme:  aaab cccb
      Form:    koşma (abab cccb, 11 syllables)

      Line  Syllables  Verse                                 Rhyme         Redif
         4         11  Sabah erken kalkar | yakar ocağı   a  -cağ (rich)   -ı
         5         11  Sıcacıktır benim | annem kucağı    a  -cağ (rich)   -ı
         6         11  Dolaşır durmadan | köşe bucağı     a  -ucağ (rich)  -ı
         7         11  Ellerin öpeyim | canım annemin     b

         9         11  Saçına ak düşmüş | yüzü çizgili    c  -zg (full)    -ili
        10         11  Dilinde türküsü | hep dert ezgili  c  -zg (full)    -ili
        11         11  Her şeyi bilirdi | ince sezgili    c  -ezg (rich)   -ili
        12         11  Ellerin öpeyim | canım annemin     b  refrain

    """
  with_tool(() => {
    write_file("annem.txt", annem)
    expect run_command("poem annem.txt --as-sent") == CommandResult { stdout }
  })
}

test "a garbled label and a bare name are one poet, unless their dots differ" with scenarios {
  eski = """
    Þair: ALÝ IÞIK
    Baþlýk: Bað
    {baga_girdim.replace("ğ", "ð").replace("ı", "ý")}
    Başlık: Dağlar
    {su_daglar}
    """
  yeni = """
    {kara_tas}

    Ali Işık

    ---
    {baga_girdim}

    Ali İşık

    ---
    {su_daglar}
    """
  stdout = """
    ALİ IŞIK: 3 poems, 12 lines
      Meters:         7 syllables in 3 poems
      Off the meter:  0 of 12 lines in metered poems
      Pauses:         4+3 in 1 poem, 5+2 in 1 poem
      Forms:          mani (aaxa, 7 syllables) in 3 poems
      Rhyming pairs:  6 (2 half, 2 full, 2 rich), 6 with a redif
      Redifs:         kaldı in 1 poem, -masaydı in 1 poem, -üme in 1 poem

      Rhyme  Poems  Pairs  Words
      -ara       1      2  yara, bahara, kara
      -ol        1      2  olmasaydı, solmasaydı
      -z         1      2  gözüme, üzüme

    Ali İşık: 1 poem, 4 lines
      Meters:         7 syllables in 1 poem
      Off the meter:  0 of 4 lines in metered poems
      Pauses:         4+3 in 1 poem
      Forms:          mani (aaxa, 7 syllables) in 1 poem
      Rhyming pairs:  2 (2 half, 0 full, 0 rich), 2 with a redif
      Redifs:         -üme in 1 poem

      Rhyme  Poems  Pairs  Words
      -z         1      2  gözüme, üzüme

    (unknown poet): 1 poem, 4 lines
      Meters:         7 syllables in 1 poem
      Off the meter:  0 of 4 lines in metered poems
      Pauses:         none
      Forms:          mani (aaxa, 7 syllables) in 1 poem
      Rhyming pairs:  2 (0 half, 2 full, 0 rich), 2 with a redif
      Redifs:         -masaydı in 1 poem

      Rhyme  Poems  Pairs  Words
      -ol        1      2  olmasaydı, solmasaydı

    """
  with_tool(() => {
    write_file("eski.txt", eski)
    write_file("yeni.txt", yeni)
    expect run_command("poets eski.txt yeni.txt --as-sent") == CommandResult { stdout }
  })
}

table Passage     | text: Str {
  couplet         | "gül\nbülbül"
  bare_title      | "Bağ\n"
  signature       | "\nIşık Can"
  other_signature | "\nİşık Can\n3 Mayıs"
  title_label     | "Başlık: Yol\ngel"
  poet_label      | "Şair: Işık Can"
  divider         | "\n---"
}

type Letter = List<Passage> where it.size <= 10

// The numbers in one column of a report's tables.
fn numbers_in(report: Str, column: Int) -> List<Int> {
  report.lines().filter_map(line => line.words().get(column)?.to_int())
}

test "no line or poem that's sent is lost or counted twice" (letter: Letter) with scenarios {
  text = letter.map(passage => passage.text).join("\n")
  verse = List.filled_by(text.lines().size, at => at + 1).filter(number => {
    line = text.lines()[number - 1]
    not (line.is_empty() or line == "---" or line.has(':'))
  })

  with_tool(() => {
    write_file("a.txt", text)
    poems = run_command("poem a.txt --as-sent")
    guesses = run_command("guesses a.txt")
    expect (guesses.exit_code, guesses.stderr) == (poems.exit_code, poems.stderr)
    if poems.exit_code != 0 {
      expect poems.stderr.starts_with("hece: left out a.txt: ")
      expect poems.stdout == "" and guesses.stdout == ""
      return
    }

    in_poems = numbers_in(poems.stdout, 0)
    expect (in_poems + numbers_in(guesses.stdout, 1)).sorted() == verse

    places = headings(poems.stdout).map(line => copy line.cut('[').1?.trim_suffix("]") else "")
    indexed = run_command("index a.txt --as-sent").stdout
      .words()
      .filter(word => word.starts_with("a.txt"))
      .map(word => copy word)
    expect indexed.sorted() == places.sorted() and Set.of(places).size == places.size

    profiles = run_command("poets a.txt --as-sent").stdout
      .lines()
      .filter(line => not line.starts_with(" "))
      .filter_map(line => line.cut(':').1)
      .join("\n")
    expect numbers_in(profiles, 0).sum() == places.size
    expect numbers_in(profiles, 2).sum() == in_poems.size
  })
}
