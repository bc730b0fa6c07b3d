// Particles, such as de, ki and mi, in a poem's report.
import server/scenarios { CommandResult, run_command, write_file }
import ../main { with_tool }
import ./helpers { poem_report_of }

test "a particle and a suffix don't reach the scheme" with scenarios {
  verse = "Yıllarca bekledim seni\nGiden bir daha gelir mi\nYalnız kaldım koca evde\nAğlıyorum artık ben de\n"
  expected = """
    (untitled), by (unknown poet) [a.txt]
      Meter:   8 syllables (4 of 4 lines)
      Pauses:  none (too few lines agree)
      Scheme:  abcd
      Form:    other metered verse

      Line  Syllables  Verse                       Rhyme  Redif
         1          8  Yıllarca bekledim seni   a
         2          8  Giden bir daha gelir mi  b
         3          8  Yalnız kaldım koca evde  c
         4          8  Ağlıyorum artık ben de   d

    """
  with_tool(() => { expect poem_report_of(verse) == expected })
}

test "a particle isn't cut to make a rhyme" with scenarios {
  verse = "Beni koyup gidersin\nBir daha gelir misin\n"
  expected = """
    (untitled), by (unknown poet) [a.txt]
      Meter:   7 syllables (2 of 2 lines)
      Pauses:  4+3 or 3+4 (2 of 2 lines)
      Scheme:  ab
      Form:    other metered verse

      Line  Syllables  Verse                      Rhyme  Redif
         1          7  Beni koyup | gidersin   a
         2          7  Bir daha | gelir misin  b

    """
  with_tool(() => { expect poem_report_of(verse) == expected })
}

test "each line's redif is shown as it's written" with scenarios {
  verse = "Bu dert bende kalırmı\nGiden geri gelir mi\nAteş yanar gönülde\nSolar bir gün o gül de\n"
  expected = """
    (untitled), by (unknown poet) [a.txt]
      Meter:   7 syllables (4 of 4 lines)
      Pauses:  4+3 (4 of 4 lines)
      Scheme:  aabb
      Form:    rhymed couplets (aa bb)

      Line  Syllables  Verse                        Rhyme       Redif
         1          7  Bu dert bende | kalırmı   a  -l (half)   -ırmı
         2          7  Giden geri | gelir mi     a  -l (half)   -ir mi
         3          7  Ateş yanar | gönülde      b  -ül (full)  -de
         4          7  Solar bir gün | o gül de  b  -ül (full)  de

    """
  with_tool(() => { expect poem_report_of(verse) == expected })
}

test "a misspelled particle still repeats the particle" with scenarios {
  verse = "Kurur gider şu ağaç ta\nAğarır bir gün bu saç da\n"
  expected = """
    (untitled), by (unknown poet) [a.txt]
      Meter:   8 syllables (2 of 2 lines)
      Pauses:  4+4 (2 of 2 lines)
      Scheme:  aa
      Form:    rhymed couplets (aa bb)

      Line  Syllables  Verse                          Rhyme       Redif
         1          8  Kurur gider | şu ağaç ta    a  -aç (full)  ta
         2          8  Ağarır bir | gün bu saç da  a  -aç (full)  da

    """
  with_tool(() => { expect poem_report_of(verse) == expected })
}

test "a particle and suffixes in a row don't reach the scheme" with scenarios {
  verse = "Bu dünyada dost var mıdır\nYarin dili ne tatlıdır\nArtık geri gelmelisin\nÇağırsam da döner misin\n"
  expected = """
    (untitled), by (unknown poet) [a.txt]
      Meter:   8 syllables (4 of 4 lines)
      Pauses:  4+4 (4 of 4 lines)
      Scheme:  abcd
      Form:    other metered verse

      Line  Syllables  Verse                           Rhyme  Redif
         1          8  Bu dünyada | dost var mıdır  a
         2          8  Yarin dili | ne tatlıdır     b
         3          8  Artık geri | gelmelisin      c
         4          8  Çağırsam da | döner misin    d

    """
  with_tool(() => { expect poem_report_of(verse) == expected })
}

test "a likeness that reaches past the suffixes rhymes with a particle" with scenarios {
  verse = "Yola çıkıp gider miyim\nEski püskü bütün giyim\n"
  expected = """
    (untitled), by (unknown poet) [a.txt]
      Meter:   8 syllables (2 of 2 lines)
      Pauses:  4+4 (2 of 2 lines)
      Scheme:  aa
      Form:    rhymed couplets (aa bb)

      Line  Syllables  Verse                        Rhyme         Redif
         1          8  Yola çıkıp | gider miyim  a  -iyim (rich)
         2          8  Eski püskü | bütün giyim  a  -iyim (rich)

    """
  with_tool(() => { expect poem_report_of(verse) == expected })
}

test "a question with an ending doesn't reach the scheme" with scenarios {
  verse = "Beni yine sever miydin\nGece gündüz arar mıydın\n"
  expected = """
    (untitled), by (unknown poet) [a.txt]
      Meter:   8 syllables (2 of 2 lines)
      Pauses:  4+4 (2 of 2 lines)
      Scheme:  ab
      Form:    other metered verse

      Line  Syllables  Verse                         Rhyme  Redif
         1          8  Beni yine | sever miydin   a
         2          8  Gece gündüz | arar mıydın  b

    """
  with_tool(() => { expect poem_report_of(verse) == expected })
}

test "a question with an ending is shown as the redif" with scenarios {
  verse = "Bahçede açan gül müdür\nTatlı söyleyen dil midir\n"
  expected = """
    (untitled), by (unknown poet) [a.txt]
      Meter:   8 syllables (2 of 2 lines)
      Pauses:  5+3 (2 of 2 lines)
      Scheme:  aa
      Form:    rhymed couplets (aa bb)

      Line  Syllables  Verse                          Rhyme      Redif
         1          8  Bahçede açan | gül müdür    a  -l (half)  müdür
         2          8  Tatlı söyleyen | dil midir  a  -l (half)  midir

    """
  with_tool(() => { expect poem_report_of(verse) == expected })
}

test "a question with an ending may be joined in one line" with scenarios {
  verse = "Bu dert bende kalırmıydı\nGiden geri gelir miydi\n"
  expected = """
    (untitled), by (unknown poet) [a.txt]
      Meter:   8 syllables (2 of 2 lines)
      Pauses:  4+4 (2 of 2 lines)
      Scheme:  aa
      Form:    rhymed couplets (aa bb)

      Line  Syllables  Verse                          Rhyme      Redif
         1          8  Bu dert bende | kalırmıydı  a  -l (half)  -ırmıydı
         2          8  Giden geri | gelir miydi    a  -l (half)  -ir miydi

    """
  with_tool(() => { expect poem_report_of(verse) == expected })
}

test "mıydılar doesn't reach the scheme" with scenarios {
  verse = "Onlar bana dağ mıydılar\nSıcak birer ev miydiler\n"
  expected = """
    (untitled), by (unknown poet) [a.txt]
      Meter:   8 syllables (2 of 2 lines)
      Pauses:  4+4 (2 of 2 lines)
      Scheme:  ab
      Form:    other metered verse

      Line  Syllables  Verse                         Rhyme  Redif
         1          8  Onlar bana | dağ mıydılar  a
         2          8  Sıcak birer | ev miydiler  b

    """
  with_tool(() => { expect poem_report_of(verse) == expected })
}

test "ki, -yış and the questions mıysa and mıymışım make no rhyme" with scenarios {
  stdout = """
    (untitled), by (unknown poet) [a.txt]
      Meter:   7 syllables (2 of 2 lines)
      Pauses:  4+3 (2 of 2 lines)
      Scheme:  aa
      Form:    rhymed couplets (aa bb)

      Line  Syllables  Verse                     Rhyme       Redif
         1          7  Bir rüyaydı | o sanki  a  -an (full)  -ki
         2          7  Seni sevdim | inan ki  a  -an (full)  ki

    (untitled), by (unknown poet) [b.txt]
      Meter:   7 syllables (2 of 2 lines)
      Pauses:  4+3 (2 of 2 lines)
      Scheme:  ab
      Form:    other metered verse

      Line  Syllables  Verse                    Rhyme  Redif
         1          7  Bitmez oldu | arayış  a
         2          7  Yordu bizi | yürüyüş  b

    (untitled), by (unknown poet) [c.txt]
      Meter:   7 syllables (2 of 2 lines)
      Pauses:  4+3 (2 of 2 lines)
      Scheme:  ab
      Form:    other metered verse

      Line  Syllables  Verse                     Rhyme  Redif
         1          7  Gördüğümüz | ev miyse  a
         2          7  Aştığımız | dağ mıysa  b

    (untitled), by (unknown poet) [d.txt]
      Meter:   8 syllables (2 of 2 lines)
      Pauses:  4+4 (2 of 2 lines)
      Scheme:  aa
      Form:    rhymed couplets (aa bb)

      Line  Syllables  Verse                          Rhyme       Redif
         1          8  Ben bahçede | gül müymüşüm  a  -ül (full)  müymüşüm
         2          8  Bir ocakta | kül müymüşüm   a  -ül (full)  müymüşüm

    """
  with_tool(() => {
    write_file("a.txt", "Bir rüyaydı o sanki\nSeni sevdim inan ki\n")
    write_file("b.txt", "Bitmez oldu arayış\nYordu bizi yürüyüş\n")
    write_file("c.txt", "Gördüğümüz ev miyse\nAştığımız dağ mıysa\n")
    write_file("d.txt", "Ben bahçede gül müymüşüm\nBir ocakta kül müymüşüm\n")
    expect run_command("poem a.txt b.txt c.txt d.txt") == CommandResult { stdout }
  })
}

test "mıysam is no particle, and eski doesn't rhyme with dedim ki" with scenarios {
  stdout = """
    (untitled), by (unknown poet) [a.txt]
      Meter:   7 syllables (2 of 2 lines)
      Pauses:  4+3 (2 of 2 lines)
      Scheme:  aa
      Form:    rhymed couplets (aa bb)

      Line  Syllables  Verse                         Rhyme      Redif
         1          7  Ben bir ıssız | ev miysem  a  -y (half)  -sem
         2          7  Ben bir yüce | dağ mıysam  a  -y (half)  -sam

    (untitled), by (unknown poet) [b.txt]
      Meter:   7 syllables (2 of 2 lines)
      Pauses:  4+3 (2 of 2 lines)
      Scheme:  ab
      Form:    other metered verse

      Line  Syllables  Verse                       Rhyme  Redif
         1          7  Giydiğim hep | çok eski  a
         2          7  Sana bir gün | dedim ki  b

    """
  with_tool(() => {
    write_file("a.txt", "Ben bir ıssız ev miysem\nBen bir yüce dağ mıysam\n")
    write_file("b.txt", "Giydiğim hep çok eski\nSana bir gün dedim ki\n")
    expect run_command("poem a.txt b.txt") == CommandResult { stdout }
  })
}
