// The scheme and the form in a poem's report.
import server/scenarios { CommandResult, run_command, write_file }
import ../main { with_tool }
import ./helpers { poem_report_of }
import ./poems { baga_girdim, dinmez_oldu, gurbet_elden }

test "a chance half rhyme doesn't cost a semai its form" with scenarios {
  a = """
    Yine aştı gurbet yolum
    Geldi geçti yine bahar
    Kırıldı kanadım kolum
    Duman duman oldu dağlar

    {gurbet_elden}

    {dinmez_oldu}

    """
  stdout = """
    (untitled), by (unknown poet) [a.txt]
      Meter:   8 syllables (12 of 12 lines)
      Pauses:  4+4 (10 of 12 lines)
      Scheme:  abab cccb dddb
      Form:    semai (abab cccb, 8 syllables)

      Line  Syllables  Verse                          Rhyme       Redif
         1          8  Yine aştı | gurbet yolum    a  -ol (full)  -um
         2          8  Geldi geçti | yine bahar    b  -ar (full)
         3          8  Kırıldı kanadım kolum       a  -ol (full)  -um
         4          8  Duman duman | oldu dağlar   b  -ar (full)

         6          8  Gurbet elden | haber gelir  c  -l (half)   -ir
         7          8  Halimi bir | Mevla bilir    c  -l (half)   -ir
         8          8  Gözüm yollarında kalır      c  -l (half)   -ır
         9          8  Yüreğimde | bir yara var    b  -ar (full)

        11          8  Dinmez oldu | gözüm yaşım   d  -aş (full)  -ım
        12          8  Dumanlıdır | garip başım    d  -aş (full)  -ım
        13          8  Yastığımdır | kara taşım    d  -aş (full)  -ım
        14          8  Yollarıma | yağıyor kar     b  -ar (full)

      Exceptions
      line 3:  no word break for 4+4
      line 8:  no word break for 4+4

    """
  with_tool(() => {
    write_file("a.txt", a)
    expect run_command("poem a.txt") == CommandResult { stdout }
  })
}

test "a quatrain keeps its weak rhyme unless a strong one closes its neighbor" with scenarios {
  stdout = """
    (untitled), by (unknown poet) [a.txt]
      Meter:   8 syllables (8 of 8 lines)
      Pauses:  4+4 (7 of 8 lines)
      Scheme:  aaab cccb
      Form:    semai (abab cccb, 8 syllables)

      Line  Syllables  Verse                          Rhyme       Redif
         1          8  Gurbet elden | haber gelir  a  -l (half)   -ir
         2          8  Halimi bir | Mevla bilir    a  -l (half)   -ir
         3          8  Gözüm yollarında kalır      a  -l (half)   -ır
         4          8  Yüreğimde | bir yara var    b  -ar (full)

         6          8  Dinmez oldu | gözüm yaşım   c  -aş (full)  -ım
         7          8  Dumanlıdır | garip başım    c  -aş (full)  -ım
         8          8  Yastığımdır | kara taşım    c  -aş (full)  -ım
         9          8  Yollarıma | yağıyor kar     b  -ar (full)

      Exceptions
      line 3:  no word break for 4+4

    (untitled), by (unknown poet) [b.txt]
      Meter:   8 syllables (4 of 4 lines)
      Pauses:  none (too few lines agree)
      Scheme:  aaaa
      Form:    monorhyme (aaaa)

      Line  Syllables  Verse                        Rhyme      Redif
         1          8  Gurbet elden haber gelir  a  -l (half)  -ir
         2          8  Halimi bir Mevla bilir    a  -l (half)  -ir
         3          8  Gözüm yollarında kalır    a  -l (half)  -ır
         4          8  Yüreğimde bir yara var    a  -r (half)

    (untitled), by (unknown poet) [c.txt]
      Meter:   1 syllable (8 of 8 lines)
      Pauses:  none (too few lines agree)
      Scheme:  aaaa aaaa
      Form:    monorhyme (aaaa)

      Line  Syllables  Verse     Rhyme       Redif
         1          1  gül    a  -ül (full)
         2          1  kül    a  -ül (full)
         3          1  tül    a  -ül (full)
         4          1  çöl    a  -l (half)

         6          1  dil    a  -l (half)
         7          1  yol    a  -l (half)
         8          1  el     a  -l (half)
         9          1  bal    a  -l (half)

    """
  with_tool(() => {
    write_file("a.txt", "{gurbet_elden}\n\n{dinmez_oldu}\n")
    write_file("b.txt", "{gurbet_elden}\n")
    write_file("c.txt", "gül\nkül\ntül\nçöl\n\ndil\nyol\nel\nbal\n")
    expect run_command("poem a.txt b.txt c.txt") == CommandResult { stdout }
  })
}

test "a quatrain whose third line only has a weak match keeps its last line" with scenarios {
  a = """
    Bu dünyanın yolu dar
    Dağ başına yağdı kar
    Ayrılığın derdi zor
    Kalmadı hiç bana yer

    Bahçemizde açtı gül
    Ocağımda kaldı kül
    Pencerede beyaz tül
    Yollarıma halı ser

    """
  stdout = """
    (untitled), by (unknown poet) [a.txt]
      Meter:   7 syllables (8 of 8 lines)
      Pauses:  4+3 (8 of 8 lines)
      Scheme:  aaaa bbba
      Form:    koşma rhyme in another meter or none (abab cccb)

      Line  Syllables  Verse                      Rhyme       Redif
         1          7  Bu dünyanın | yolu dar  a  -ar (full)
         2          7  Dağ başına | yağdı kar  a  -ar (full)
         3          7  Ayrılığın | derdi zor   a  -r (half)
         4          7  Kalmadı hiç | bana yer  a  -r (half)

         6          7  Bahçemizde | açtı gül   b  -ül (full)
         7          7  Ocağımda | kaldı kül    b  -ül (full)
         8          7  Pencerede | beyaz tül   b  -ül (full)
         9          7  Yollarıma | halı ser    a  -er (full)

    """
  with_tool(() => {
    write_file("a.txt", a)
    expect run_command("poem a.txt") == CommandResult { stdout }
  })
}

test "a couplet that comes again keeps its letter" with scenarios {
  a = """
    Aman aman kara taş
    Gözlerimde dinmez yaş

    Bahçemizde açtı gül
    Ocağımda kaldı kül

    Elimdeki kırık saz
    Gelip geçti yine yaz

    Aman aman kara taş
    Gözlerimde dinmez yaş

    """
  stdout = """
    (untitled), by (unknown poet) [a.txt]
      Meter:   7 syllables (8 of 8 lines)
      Pauses:  4+3 (8 of 8 lines)
      Scheme:  aa bb cc aa
      Form:    rhymed couplets (aa bb)

      Line  Syllables  Verse                       Rhyme       Redif
         1          7  Aman aman | kara taş     a  -aş (full)
         2          7  Gözlerimde | dinmez yaş  a  -aş (full)

         4          7  Bahçemizde | açtı gül    b  -ül (full)
         5          7  Ocağımda | kaldı kül     b  -ül (full)

         7          7  Elimdeki | kırık saz     c  -az (full)
         8          7  Gelip geçti | yine yaz   c  -az (full)

        10          7  Aman aman | kara taş     a  refrain
        11          7  Gözlerimde | dinmez yaş  a  -aş (full)

    """
  with_tool(() => {
    write_file("a.txt", a)
    expect run_command("poem a.txt") == CommandResult { stdout }
  })
}

test "two manis keep their form under Roman numerals" with scenarios {
  verse = """
    I.
    {baga_girdim}
    - II -
    Karanfil oylum oylum
    Geliyor selvi boylum
    Selvi boylum gelince
    Şen olur benim gönlüm
    """
  expected = """
    (untitled), by (unknown poet) [a.txt]
      Meter:   7 syllables (8 of 8 lines)
      Pauses:  4+3 or 3+4 (8 of 8 lines)
      Scheme:  aaba ccdc
      Form:    mani (aaxa, 7 syllables)

      Line  Syllables  Verse                       Rhyme        Redif
         2          7  Bağa girdim | üzüme      a  -z (half)    -üme
         3          7  Çubuk battı | gözüme     a  -z (half)    -üme
         4          7  Çubuk seni | keserim     b
         5          7  Yâr göründü | gözüme     a  -z (half)    -üme

         7          7  Karanfil | oylum oylum   c  -oyl (rich)  -um
         8          7  Geliyor | selvi boylum   c  -oyl (rich)  -um
         9          7  Selvi boylum | gelince   d
        10          7  Şen olur | benim gönlüm  c  -l (half)    -üm

    """
  with_tool(() => { expect poem_report_of(verse) == expected })
}

test "stanzas of five lines aren't filed as couplets" with scenarios {
  verse = """
    Başı duman yüce dağ
    Eteğinde yeşil bağ
    Geçip gitti güzel çağ
    Kandilimde bitti yağ
    Dostlar olsun yine sağ

    Uzar gider ince yol
    Yorgun düştü iki kol
    Gözlerimde hüzün bol
    Kadehime yine dol
    Örülüyor kara ağ
    """
  expected = """
    (untitled), by (unknown poet) [a.txt]
      Meter:   7 syllables (10 of 10 lines)
      Pauses:  4+3 (10 of 10 lines)
      Scheme:  aaaaa bbbba
      Form:    other metered verse

      Line  Syllables  Verse                        Rhyme       Redif
         1          7  Başı duman | yüce dağ     a  -ağ (full)
         2          7  Eteğinde | yeşil bağ      a  -ağ (full)
         3          7  Geçip gitti | güzel çağ   a  -ağ (full)
         4          7  Kandilimde | bitti yağ    a  -ağ (full)
         5          7  Dostlar olsun | yine sağ  a  -ağ (full)

         7          7  Uzar gider | ince yol     b  -ol (full)
         8          7  Yorgun düştü | iki kol    b  -ol (full)
         9          7  Gözlerimde | hüzün bol    b  -ol (full)
        10          7  Kadehime | yine dol       b  -ol (full)
        11          7  Örülüyor | kara ağ        a  -ağ (full)

    """
  with_tool(() => { expect poem_report_of(verse) == expected })
}
