// The reports of `index` and `poets`.
import server/scenarios { CommandResult, run_command, write_file }
import ../main { with_tool }
import ./helpers { write_poems_folder }
import ./poems { Verse, baga_girdim, uneven, with_escapes }

test "the index lists the poems by form, and then the favorite rhymes" with scenarios {
  expected = """
    INDEX OF FORMS (4 poems)

    semai (abab cccb, 8 syllables): 1 poem
      Title  Poet         Meter           Scheme     File            Lines off the meter
      Elif   Karacaoğlan  8 (4+4 or 5+3)  abcb ddde  poems/elif.txt

    rhymed couplets (aa bb): 3 poems
      Title       Poet            Meter    Scheme  File              Lines off the meter
      Zil         (unknown poet)  1        aa      poems/z.txt
      (untitled)  (unknown poet)  8 (4+4)  aabcdd  poems/uneven.txt  3
      Ay          (unknown poet)  none     aa      poems/a.txt

    FAVORITE RHYMES

      Rhyme  Poems  Pairs  Words
      -l         2      2  dallarında, gel, kal, yollarında
      -z         2      2  buz, gezer, niyaz, tozar

    """
  with_tool(() => {
    write_poems_folder()
    write_file("escape.txt", with_escapes)
    write_file("poems/a.txt", "Başlık: Ay\nbuz\nniyaz")
    write_file("poems/z.txt", "Başlık: Zil\ngel\nkal")
    expect run_command("index poems --top 2") == CommandResult { stdout: expected }
    expect run_command("index escape.txt").stdout
      .ends_with("FAVORITE RHYMES\n\n  No rhymes were found.\n")
    expect run_command("index poems --top 0").exit_code == 2
  })
}

test "the index keeps its order of forms, and sorts numbers digit by digit" with scenarios {
  ggg = """
    Başlık: Sone
    dağ
    saz
    yaz
    bağ

    çağ
    naz
    kaz
    sağ

    taş
    baş
    ok

    gül
    kül
    çok

    """
  stdout = """
    INDEX OF FORMS (7 poems)

    mani (aaxa, 7 syllables): 2 poems
      Title    Poet            Meter    Scheme  File     Lines off the meter
      Mani 10  (unknown poet)  7 (4+3)  aaba    bbb.txt
      Mani 2   (unknown poet)  7 (4+3)  aaba    aaa.txt

    gazel rhyme (aa xa xa): 1 poem
      Title  Poet            Meter  Scheme    File     Lines off the meter
      Gazel  (unknown poet)  1      aa ba ca  ccc.txt

    crossed rhyme (abab): 1 poem
      Title   Poet            Meter  Scheme  File     Lines off the meter
      Çapraz  (unknown poet)  1      abab    ddd.txt

    enclosed rhyme (abba): 1 poem
      Title  Poet            Meter  Scheme  File     Lines off the meter
      Sarma  (unknown poet)  1      abba    eee.txt

    alternate rhyme (xaxa): 1 poem
      Title  Poet            Meter  Scheme  File     Lines off the meter
      Aralı  (unknown poet)  1      abcb    fff.txt

    sonnet (4+4+3+3 lines): 1 poem
      Title  Poet            Meter  Scheme             File     Lines off the meter
      Sone   (unknown poet)  1      abba abba ccd eed  ggg.txt

    FAVORITE RHYMES

      Rhyme  Poems  Pairs  Words
      -az        4      6  yaz, saz, naz, kaz

    """
  with_tool(() => {
    write_file("aaa.txt", "Başlık: Mani 2\n{baga_girdim}\n")
    write_file("bbb.txt", "Başlık: Mani 10\n{baga_girdim}\n")
    write_file("ccc.txt", "Başlık: Gazel\ngül\ntül\n\ntaş\nkül\n\nsaz\ngül\n")
    write_file("ddd.txt", "Başlık: Çapraz\nsaz\ntaş\nyaz\nbaş\n")
    write_file("eee.txt", "Başlık: Sarma\ndağ\nsaz\nyaz\nbağ\n")
    write_file("fff.txt", "Başlık: Aralı\nok\nsaz\nev\nyaz\n")
    write_file("ggg.txt", ggg)
    expect run_command("index aaa.txt bbb.txt ccc.txt ddd.txt eee.txt fff.txt ggg.txt --top 1")
      == CommandResult { stdout }
  })
}

test "a profile gathers a poet's poems, however the name is capitalized" with scenarios {
  expected = """
    Işık: 3 poems, 10 lines
      Meters:         1 syllable in 1 poem, 8 syllables in 1 poem, no meter in 1 poem
      Off the meter:  1 of 8 lines in metered poems
      Pauses:         4+4 in 1 poem
      Forms:          rhymed couplets (aa bb) in 3 poems
      Rhyming pairs:  4 (2 half, 1 full, 1 rich), 2 with a redif
      Redifs:         -e in 1 poem

      Rhyme  Poems  Pairs  Words
      -l         2      2  dallarında, gel, kal, yollarında

    İşik: 1 poem, 1 line
      Meters:         no meter in 1 poem
      Off the meter:  no metered poems
      Pauses:         none
      Forms:          free verse in 1 poem
      Rhyming pairs:  0 (0 half, 0 full, 0 rich), 0 with a redif
      Redifs:         none

      No rhymes were found.

    """
  with_tool(() => {
    write_file("circle/a.txt", "Şair: İşik\ngel")
    write_file("circle/b.txt", "Şair: IŞIK\n" + uneven)
    write_file("circle/c.txt", "Şair: Işık\ngel\nkal")
    write_file("circle/d.txt", "Şair: Işık\nyar\ndiyar")
    expect run_command("poets circle --top 1") == CommandResult { stdout: expected }
  })
}

test "a hyphen in a name counts as a space" with scenarios {
  stdout = """
    Ayşe Yılmaz Kaya: 3 poems, 12 lines
      Meters:         7 syllables in 3 poems
      Off the meter:  0 of 12 lines in metered poems
      Pauses:         4+3 in 3 poems
      Forms:          mani (aaxa, 7 syllables) in 3 poems
      Rhyming pairs:  6 (6 half, 0 full, 0 rich), 6 with a redif
      Redifs:         -üme in 3 poems

      Rhyme  Poems  Pairs  Words
      -z         3      6  gözüme, üzüme

    Ayşe Yılmazkaya: 1 poem, 4 lines
      Meters:         7 syllables in 1 poem
      Off the meter:  0 of 4 lines in metered poems
      Pauses:         4+3 in 1 poem
      Forms:          mani (aaxa, 7 syllables) in 1 poem
      Rhyming pairs:  2 (2 half, 0 full, 0 rich), 2 with a redif
      Redifs:         -üme in 1 poem

      Rhyme  Poems  Pairs  Words
      -z         1      2  gözüme, üzüme

    """
  with_tool(() => {
    write_file("aaa.txt", "Şair: Ayşe Yılmaz-Kaya\n{baga_girdim}\n")
    write_file("bbb.txt", "Şair: Ayşe Yılmaz Kaya\n{baga_girdim}\n")
    write_file("ccc.txt", "Şair: Ayşe Yılmaz Kaya\n{baga_girdim}\n")
    write_file("ddd.txt", "Şair: Ayşe Yılmazkaya\n{baga_girdim}\n")
    expect run_command("poets aaa.txt bbb.txt ccc.txt ddd.txt") == CommandResult { stdout }
  })
}

// `number` is the poet's place in the profiles.
table Signature | line: Str       | number: Size {
  dotless       | "Şair: Irmak\n" | 0
  dotless_small | "şair: ırmak\n" | 0
  dotted        | "Şair: İRMAK\n" | 1
  unsigned      | ""              | 2
}

type Circle = List<(Signature, Verse)> where 1 <= it.size <= 8

test "each poem is in the index once, and in its own poet's profile" (circle: Circle)
    with scenarios {
  with_tool(() => {
    for at, (signature, verse) in circle {
      write_file("circle/{at}.txt", signature.line + verse.text)
    }

    index = run_command("index circle").stdout
    for at in 0..circle.size { expect index.count("circle/{at}.txt") == 1 }

    var expected = List<Text>()
    for number in 0..3 {
      own = circle.filter(((signature, _)) => signature.number == number)
      lines = own.sum(((_, verse)) => verse.text.lines().size)
      if lines > 0 {
        expected.push(" {own.size.with_noun("poem")}, {lines} lines")
      }
    }

    profiles = run_command("poets circle").stdout
    totals =
      profiles.lines().filter(line => not line.starts_with(" ")).filter_map(line => line.cut(':').1)
    expect totals.join(";") == expected.join(";")
  })
}
