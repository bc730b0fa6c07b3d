// Rhymes and redifs in a poem's report. Particles are in particles.tests.
import server/scenarios { CommandResult, run_command, write_file }
import ../main { with_tool }
import ./helpers { poem_report_of, write_poems_folder }
import ./poems { elif }

// Letters and whole words

test "dotted and dotless i make no full rhyme, in capitals or in a ligature" with scenarios {
  (verse, rows) = each(
    ("Önümde uzar sarı KIR\nElimde kalmış eski KİR\n", ["sarı KIR    a  -r", "eski KİR  a  -r"]),
    ("Önümde uzar sarı kır\nElimde kalmış eski kir\n", ["sarı kır    a  -r", "eski kir  a  -r"]),
    ("Gölde yüzen koca ﬁl\nYere düşen ince kıl\n", ["koca ﬁl  a  -l", "ince kıl  a  -l"]),
  )
  with_tool(() => {
    report = poem_report_of(verse)
    for row in rows { expect report.contains("| {row} (half)\n") }
  })
}

test "repeated words are shown apart from the rhyme" with scenarios {
  with_tool(() => {
    write_file("poems/elif.txt", elif)
    report = run_command("poem poems/elif.txt").stdout
    expect report.starts_with("Elif, by Karacaoğlan [poems/elif.txt]\n")
    expect report.contains("Pauses:  4+4 or 5+3 (8 of 8 lines)\n")
    expect report.contains("Scheme:  abcb ddde\n  Form:    semai")
    expect report.contains("b  -z (half)   -er elif elif diye\n")
  })
}

test "sen and san are two words, and rhyme" with scenarios {
  verse = "Gönlümdeki tek güzel sen\nBeni artık sen bir el san\n"
  expected = """
    (untitled), by (unknown poet) [a.txt]
      Meter:   8 syllables (2 of 2 lines)
      Pauses:  4+4 (2 of 2 lines)
      Scheme:  aa
      Form:    rhymed couplets (aa bb)

      Line  Syllables  Verse                           Rhyme      Redif
         1          8  Gönlümdeki | tek güzel sen   a  -n (half)
         2          8  Beni artık | sen bir el san  a  -n (half)

    """
  with_tool(() => { expect poem_report_of(verse) == expected })
}

// Suffixes

test "suffixes in a row don't reach the scheme" with scenarios {
  verse = "Bu gece dağlardayım\nYarın hep yollardayım\n"
  expected = """
    (untitled), by (unknown poet) [a.txt]
      Meter:   7 syllables (2 of 2 lines)
      Pauses:  3+4 (2 of 2 lines)
      Scheme:  ab
      Form:    other metered verse

      Line  Syllables  Verse                       Rhyme  Redif
         1          7  Bu gece | dağlardayım    a
         2          7  Yarın hep | yollardayım  b

    """
  with_tool(() => { expect poem_report_of(verse) == expected })
}

test "the redif is every suffix that's shared" with scenarios {
  verse = "Sonu gelmez bir yoldayım\nSorma bana ne haldeyim\nBekliyorum kapısında\nGüller açmış bahçesinde\n"
  expected = """
    (untitled), by (unknown poet) [a.txt]
      Meter:   8 syllables (4 of 4 lines)
      Pauses:  4+4 (4 of 4 lines)
      Scheme:  aabc
      Form:    other metered verse

      Line  Syllables  Verse                          Rhyme      Redif
         1          8  Sonu gelmez | bir yoldayım  a  -l (half)  -dayım
         2          8  Sorma bana | ne haldeyim    a  -l (half)  -deyim
         3          8  Bekliyorum | kapısında      b
         4          8  Güller açmış | bahçesinde   c

    """
  with_tool(() => { expect poem_report_of(verse) == expected })
}

test "the negative doesn't rhyme, but a word like a suffix does" with scenarios {
  verse = "Artık mektup gelmiyor\nYüzüme hiç bakmıyor\nAteşimde sen de yan\nDayan yüreğim dayan\n"
  expected = """
    (untitled), by (unknown poet) [a.txt]
      Meter:   7 syllables (4 of 4 lines)
      Pauses:  none (too few lines agree)
      Scheme:  abcc
      Form:    other metered verse

      Line  Syllables  Verse                     Rhyme        Redif
         1          7  Artık mektup gelmiyor  a
         2          7  Yüzüme hiç bakmıyor    b
         3          7  Ateşimde sen de yan    c  -yan (rich)
         4          7  Dayan yüreğim dayan    c  -yan (rich)

    """
  with_tool(() => { expect poem_report_of(verse) == expected })
}

test "the conditional and the past of a wish don't rhyme" with scenarios {
  verse =
    "Keşke seni sevseydim\nYüzüne bir baksaydım\nBir gün çıkıp da gelsen\nHep yanımda sen kalsan\n"
  expected = """
    (untitled), by (unknown poet) [a.txt]
      Meter:   7 syllables (4 of 4 lines)
      Pauses:  4+3 (4 of 4 lines)
      Scheme:  abcc
      Form:    other metered verse

      Line  Syllables  Verse                         Rhyme      Redif
         1          7  Keşke seni | sevseydim     a
         2          7  Yüzüne bir | baksaydım     b
         3          7  Bir gün çıkıp | da gelsen  c  -l (half)  -sen
         4          7  Hep yanımda | sen kalsan   c  -l (half)  -san

    """
  with_tool(() => { expect poem_report_of(verse) == expected })
}

test "-ysa doesn't reach the scheme" with scenarios {
  verse = "Haber verin yâr hastaysa\nKoşup gelsin o yoldaysa\n"
  expected = """
    (untitled), by (unknown poet) [a.txt]
      Meter:   8 syllables (2 of 2 lines)
      Pauses:  4+4 (2 of 2 lines)
      Scheme:  ab
      Form:    other metered verse

      Line  Syllables  Verse                          Rhyme  Redif
         1          8  Haber verin | yâr hastaysa  a
         2          8  Koşup gelsin | o yoldaysa   b

    """
  with_tool(() => { expect poem_report_of(verse) == expected })
}

test "-ysan, -yelim and -yabil don't reach the scheme, and a bare name is verse" with scenarios {
  verse = """
    Bugün hastaysan
    Yarın yoldaysan

    Bir söz diyelim
    Biz söyleyelim

    Başlayabilir
    Bekleyebilir

    Ali Işık
    """
  expected = """
    (untitled), by (unknown poet) [a.txt]
      Meter:   5 syllables (6 of 7 lines)
      Pauses:  none (too few lines agree)
      Scheme:  ab cd ef g
      Form:    other metered verse

      Line  Syllables  Verse               Rhyme  Redif
         1          5  Bugün hastaysan  a
         2          5  Yarın yoldaysan  b

         4          5  Bir söz diyelim  c
         5          5  Biz söyleyelim   d

         7          5  Başlayabilir     e
         8          5  Bekleyebilir     f

        10          4  Ali Işık         g

      Exceptions
      line 10:  4 syllables, not 5

    """
  with_tool(() => { expect poem_report_of(verse) == expected })
}

// Roots

test "a listed root is shown whole" with scenarios {
  verse = "Geçti gülün mevsimi\nUnutmadım zalimi\nKandım bir hevesine\nHasretim nefesine\n"
  expected = """
    (untitled), by (unknown poet) [a.txt]
      Meter:   7 syllables (4 of 4 lines)
      Pauses:  4+3 or 3+4 (4 of 4 lines)
      Scheme:  aabb
      Form:    rhymed couplets (aa bb)

      Line  Syllables  Verse                     Rhyme       Redif
         1          7  Geçti gülün | mevsimi  a  -im (full)  -i
         2          7  Unutmadım | zalimi     a  -im (full)  -i
         3          7  Kandım bir | hevesine  b  -es (full)  -ine
         4          7  Hasretim | nefesine    b  -es (full)  -ine

    """
  with_tool(() => { expect poem_report_of(verse) == expected })
}

test "-ki is set aside, and a root that ends like -san is kept" with scenarios {
  verse = "Bir ateştir gözündeki\nBir hançerdir sözündeki\nMevlam eyler bize ihsan\nSensiz her bir günüm noksan\n"
  expected = """
    (untitled), by (unknown poet) [a.txt]
      Meter:   8 syllables (4 of 4 lines)
      Pauses:  4+4 (4 of 4 lines)
      Scheme:  aabb
      Form:    rhymed couplets (aa bb)

      Line  Syllables  Verse                             Rhyme        Redif
         1          8  Bir ateştir | gözündeki        a  -öz (full)   -ündeki
         2          8  Bir hançerdir | sözündeki      a  -öz (full)   -ündeki
         3          8  Mevlam eyler | bize ihsan      b  -san (rich)
         4          8  Sensiz her bir | günüm noksan  b  -san (rich)

    """
  with_tool(() => { expect poem_report_of(verse) == expected })
}

test "the -iyor of diyor doesn't reach the scheme" with scenarios {
  verse = "Dağdan bir atlı geliyor\nAnam bana sabret diyor\n"
  expected = """
    (untitled), by (unknown poet) [a.txt]
      Meter:   8 syllables (2 of 2 lines)
      Pauses:  4+4 or 5+3 (2 of 2 lines)
      Scheme:  ab
      Form:    other metered verse

      Line  Syllables  Verse                         Rhyme  Redif
         1          8  Dağdan bir atlı | geliyor  a
         2          8  Anam bana | sabret diyor   b

    """
  with_tool(() => { expect poem_report_of(verse) == expected })
}

test "the d of diyor is a stem, and can rhyme" with scenarios {
  verse = "Kervan gurbete gidiyor\nAnam bana sabret diyor\n"
  expected = """
    (untitled), by (unknown poet) [a.txt]
      Meter:   8 syllables (2 of 2 lines)
      Pauses:  4+4 or 5+3 (2 of 2 lines)
      Scheme:  aa
      Form:    rhymed couplets (aa bb)

      Line  Syllables  Verse                        Rhyme      Redif
         1          8  Kervan gurbete | gidiyor  a  -d (half)  -iyor
         2          8  Anam bana | sabret diyor  a  -d (half)  -iyor

    """
  with_tool(() => { expect poem_report_of(verse) == expected })
}

test "the -yen of diyen doesn't reach the scheme" with scenarios {
  verse = "Bir ben miyim yeter diyen\nHani türküler söyleyen\n"
  expected = """
    (untitled), by (unknown poet) [a.txt]
      Meter:   8 syllables (2 of 2 lines)
      Pauses:  4+4 or 5+3 (2 of 2 lines)
      Scheme:  ab
      Form:    other metered verse

      Line  Syllables  Verse                           Rhyme  Redif
         1          8  Bir ben miyim | yeter diyen  a
         2          8  Hani türküler | söyleyen     b

    """
  with_tool(() => { expect poem_report_of(verse) == expected })
}

// A list of one's own

test "--suffixes replaces the built-in list" with scenarios {
  with_tool(() => {
    write_poems_folder()
    write_file("a.txt", "dağlar\nyollar")
    write_file("copy", run_command("suffixes").stdout)
    write_file("short", "da de")
    write_file("wrong", "da de\nd4")
    expect run_command("poem a.txt").stdout.contains("Scheme:  ab\n")
    expect run_command("poem poems --suffixes copy") == run_command("poem poems")
    expect run_command("poem a.txt --suffixes short").stdout.contains("Scheme:  aa\n")
    expect run_command("poem a.txt --suffixes wrong") == CommandResult {
      exit_code: 2,
      stderr: "hece: wrong: line 2 isn't letters separated by spaces or commas\n",
    }

    write_file("old", [u8('l'), 0xfd])
    expect run_command("poem a.txt --suffixes old") == CommandResult {
      exit_code: 2,
      stderr: "hece: old: it isn't UTF-8 text, so save it again as UTF-8\n",
    }

    expect run_command("poem a.txt --suffixes gone")
      == CommandResult { exit_code: 2, stderr: "hece: gone: no such file or folder\n" }
  })
}

test "a root in the circle's own list is kept" with scenarios {
  verse = "Eremedim muradına\nYenik düştüm inadına\n"
  expected = """
    (untitled), by (unknown poet) [a.txt]
      Meter:   8 syllables (2 of 2 lines)
      Pauses:  4+4 (2 of 2 lines)
      Scheme:  aa
      Form:    rhymed couplets (aa bb)

      Line  Syllables  Verse                      Rhyme       Redif
         1          8  Eremedim | muradına     a  -ad (full)  -ına
         2          8  Yenik düştüm | inadına  a  -ad (full)  -ına

    """
  with_tool(() => {
    write_file("ekler", "a e\nın in\nına ine\ndın din\n= murad\n")
    expect poem_report_of(verse, " --suffixes ekler") == expected
  })
}
