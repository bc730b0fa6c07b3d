// The meter and the pauses in a poem's report.
import server/scenarios { CommandResult, run_command, write_file }
import ../main { with_tool }
import ./helpers { poem_report_of }
import ./poems { uneven }

test "a poem's report marks its pauses and lists its exceptions" with scenarios {
  expected = """
    (untitled), by (unknown poet) [poems/uneven.txt]
      Meter:   8 syllables (5 of 6 lines)
      Pauses:  4+4 (4 of 5 lines)
      Scheme:  aabcdd
      Form:    rhymed couplets (aa bb)

      Line  Syllables  Verse                           Rhyme       Redif
         1          8  Akşam oldu | döndüm eve      a  -ev (full)  -e
         2          8  Selam verdim | yaşlı deve    a  -ev (full)  -e
         3         10  Kapıları açtım sessizce yâr  b
         4          8  Geldim Ankara'ya bugün       c
         5          8  Açmış güller | dallarında    d  -l (half)   -larında
         6          8  Bülbül öter | yollarında     d  -l (half)   -larında

      Exceptions
      line 3:  10 syllables, not 8
      line 4:  no word break for 4+4

    """
  with_tool(() => {
    write_file("poems/uneven.txt", uneven)
    expect run_command("poem poems/uneven.txt") == CommandResult { stdout: expected }
  })
}

test "--share sets how many lines must agree" with scenarios {
  with_tool(() => {
    write_file("poems/uneven.txt", uneven)
    expect run_command("poem poems/uneven.txt --share 83").stdout.contains("8 syllables (5 of 6")
    strict = run_command("poem poems/uneven.txt --share 84").stdout
    expect strict.contains("none (too few lines agree)")
    expect not strict.contains("|") and not strict.contains("Exceptions")
    expect run_command("poem poems/uneven.txt --share {each("0", "101", "most")}").exit_code == 2
  })
}

test "a mani with one long line is still a mani at a share of 75" with scenarios {
  a = """
    Bağa girdim üzüme
    Çubuk battı gözüme
    Ey çubuk seni keserim
    Yâr göründü gözüme

    """
  stdout = """
    (untitled), by (unknown poet) [a.txt]
      Meter:   7 syllables (3 of 4 lines)
      Pauses:  4+3 (3 of 3 lines)
      Scheme:  aaba
      Form:    mani (aaxa, 7 syllables)

      Line  Syllables  Verse                     Rhyme      Redif
         1          7  Bağa girdim | üzüme    a  -z (half)  -üme
         2          7  Çubuk battı | gözüme   a  -z (half)  -üme
         3          8  Ey çubuk seni keserim  b
         4          7  Yâr göründü | gözüme   a  -z (half)  -üme

      Exceptions
      line 3:  8 syllables, not 7

    """
  with_tool(() => {
    write_file("a.txt", a)
    expect run_command("poem a.txt --share 75") == CommandResult { stdout }
  })
}

test "lines that all break in threes get 3+3+3" with scenarios {
  verse = "Akşamın rengini taşıyan\nGönlümde sessizce yaşayan\n"
  expected = """
    (untitled), by (unknown poet) [a.txt]
      Meter:   9 syllables (2 of 2 lines)
      Pauses:  3+3+3 (2 of 2 lines)
      Scheme:  ab
      Form:    other metered verse

      Line  Syllables  Verse                             Rhyme  Redif
         1          9  Akşamın | rengini | taşıyan    a
         2          9  Gönlümde | sessizce | yaşayan  b

    """
  with_tool(() => { expect poem_report_of(verse) == expected })
}

test "6+3 is kept where more lines fit it" with scenarios {
  verse = "Akşamın rengini taşıyan\nBu gönlümde hâlâ yaşayan\n"
  expected = """
    (untitled), by (unknown poet) [a.txt]
      Meter:   9 syllables (2 of 2 lines)
      Pauses:  6+3 (2 of 2 lines)
      Scheme:  ab
      Form:    other metered verse

      Line  Syllables  Verse                          Rhyme  Redif
         1          9  Akşamın rengini | taşıyan   a
         2          9  Bu gönlümde hâlâ | yaşayan  b

    """
  with_tool(() => { expect poem_report_of(verse) == expected })
}

test "lines that all fit 4+4+5 get it, and not 8+5" with scenarios {
  verse = "Akşam olur sular durur susar yüce dağ\nGüneş batar kuşlar uçar ıssız kalır bağ\n"
  expected = """
    (untitled), by (unknown poet) [a.txt]
      Meter:   13 syllables (2 of 2 lines)
      Pauses:  4+4+5 (2 of 2 lines)
      Scheme:  aa
      Form:    rhymed couplets (aa bb)

      Line  Syllables  Verse                                           Rhyme       Redif
         1         13  Akşam olur | sular durur | susar yüce dağ    a  -ağ (full)
         2         13  Güneş batar | kuşlar uçar | ıssız kalır bağ  a  -ağ (full)

    """
  with_tool(() => { expect poem_report_of(verse) == expected })
}

test "no pause comes between a quoted word and its suffix" with scenarios {
  with_tool(() => {
    report = poem_report_of("Onun “ah!”ları bitmez\nBenim “of!”larım dinmez\n")
    expect report.contains("Onun “ah!”ları | bitmez")
    expect report.contains("Benim “of!”larım | dinmez")
  })
}

test "no pause falls inside a time, an abbreviation or a quoted word" with scenarios {
  stdout = """
    (untitled), by (unknown poet) [a.txt]
      Meter:   7 syllables (2 of 2 lines)
      Pauses:  4+3 (2 of 2 lines)
      Scheme:  ab
      Form:    other metered verse

      Line  Syllables  Verse                          Rhyme  Redif
         1          7  Sabah saat | 9.05'te durdu  a
         2          7  Bütün millet | ağlıyor      b

    (untitled), by (unknown poet) [b.txt]
      Meter:   7 syllables (2 of 2 lines)
      Pauses:  4+3 or 3+4 (2 of 2 lines)
      Scheme:  ab
      Form:    other metered verse

      Line  Syllables  Verse                       Rhyme  Redif
         1          7  Çalıştı | A.Ş.'de oğlum  a
         2          7  Bütün millet | ağlıyor   b

    (untitled), by (unknown poet) [c.txt]
      Meter:   7 syllables (2 of 2 lines)
      Pauses:  4+3 or 3+4 (2 of 2 lines)
      Scheme:  ab
      Form:    other metered verse

      Line  Syllables  Verse                       Rhyme  Redif
         1          7  Gelmedi | Prof.‘un kızı  a
         2          7  Bütün millet | ağlıyor   b

    (untitled), by (unknown poet) [d.txt]
      Meter:   7 syllables (2 of 2 lines)
      Pauses:  4+3 or 3+4 (2 of 2 lines)
      Scheme:  ab
      Form:    other metered verse

      Line  Syllables  Verse                        Rhyme  Redif
         1          7  Dedi bana | "Yandım of,   a
         2          7  Bittim of, | ah!"larıyla  b

    (untitled), by (unknown poet) [e.txt]
      Meter:   7 syllables (2 of 2 lines)
      Pauses:  4+3 (2 of 2 lines)
      Scheme:  ab
      Form:    other metered verse

      Line  Syllables  Verse                        Rhyme  Redif
         1          7  Dedi bana. | "Gel artık"  a
         2          7  Bütün millet | ağlıyor    b

    """
  with_tool(() => {
    write_file("a.txt", "Sabah saat 9.05'te durdu\nBütün millet ağlıyor\n")
    write_file("b.txt", "Çalıştı A.Ş.'de oğlum\nBütün millet ağlıyor\n")
    write_file("c.txt", "Gelmedi Prof.‘un kızı\nBütün millet ağlıyor\n")
    write_file("d.txt", "Dedi bana \"Yandım of,\nBittim of, ah!\"larıyla\n")
    write_file("e.txt", "Dedi bana.\"Gel artık\"\nBütün millet ağlıyor\n")
    expect run_command("poem a.txt b.txt c.txt d.txt e.txt") == CommandResult { stdout }
  })
}
