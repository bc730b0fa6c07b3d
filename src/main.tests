// These tests run the real main on a simulated machine.
import server/scenarios { CommandResult, run_command }

const elif = """
  Başlık: Elif
  Şair: Karacaoğlan

  İncecikten bir kar yağar
  Tozar Elif Elif diye
  Deli gönül abdal olmuş
  Gezer Elif Elif diye

  Elif'in uğru nakışlı
  Yavru balaban bakışlı
  Yayla çiçeği kokuşlu
  Kokar Elif Elif diye
  """

const uneven = """
  Akşam oldu döndüm eve
  Selam verdim yaşlı deve
  Kapıları açtım seve seve
  Geldim Ankara'ya bugün
  Köyde varmış büyük düğün
  Oynar gençler bütün o gün
  """

fn with_tool(scene: fn()) {
  files: [(Str, [u8])] = [
    ("poems/elif.txt", elif),
    ("poems/uneven.txt", uneven),
    ("escape.txt", "Başlık: a\u{1b}[2J\nbir\u{1b}[2J"),
  ]
  scenarios.run(main, autostart: false, files: files, scene)
}

test "a poem's report marks its pauses and lists its exceptions" with scenarios {
  expected = """
    (untitled), by (unknown poet) [poems/uneven.txt]
      Meter:   8 syllables (5 of 6 lines)
      Pauses:  4+4 (4 of 5 lines)

      Line  Syllables  Verse
         1          8  Akşam oldu | döndüm eve
         2          8  Selam verdim | yaşlı deve
         3         10  Kapıları açtım seve seve
         4          8  Geldim Ankara'ya bugün
         5          8  Köyde varmış | büyük düğün
         6          8  Oynar gençler | bütün o gün

      Exceptions
      line 3:  10 syllables, not 8
      line 4:  no word break for 4+4

    """
  with_tool(() => {
    expect run_command("poems/uneven.txt") == CommandResult { stdout: expected }
  })
}

test "--share sets how many lines must agree" with scenarios {
  with_tool(() => {
    expect run_command("poems/uneven.txt --share 83").stdout.contains("8 syllables (5 of 6")
    strict = run_command("poems/uneven.txt --share 84").stdout
    expect strict.contains("none (too few lines agree)")
    expect not strict.contains("|") and not strict.contains("Exceptions")
    expect run_command("poems/uneven.txt --share {each("0", "101", "most")}").exit_code == 2
  })
}

test "a poem can't send control characters to the terminal" with scenarios {
  with_tool(() => {
    report = run_command("escape.txt").stdout
    expect report.contains("[2J") and not report.contains("\u{1b}")
  })
}
