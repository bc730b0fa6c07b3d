// These tests run the real main on a simulated machine.
import server/scenarios { CommandResult, run_command }

const elif: [u8] = embed "../samples/karacaoglan/elif.txt"

const uneven = """
  Akşam oldu döndüm eve
  Selam verdim yaşlı deve
  Kapıları açtım sessizce yâr
  Geldim Ankara'ya bugün
  Açmış güller dallarında
  Bülbül öter yollarında
  """

fn with_tool(scene: fn()) {
  files: [(Str, [u8])] = [
    ("poems/elif.txt", elif),
    ("poems/uneven.txt", uneven),
    ("escape.txt", "Başlık: a\u{1b}[2J\nbir\u{1b}[2J"),
  ]
  scenarios.run(main, autostart: false, files: files, scene)
}

test "a poem's report marks its pauses and lists its exceptions" with scenarios {
  expected = """
    (untitled), by (unknown poet) [poems/uneven.txt]
      Meter:   8 syllables (5 of 6 lines)
      Pauses:  4+4 (4 of 5 lines)
      Scheme:  aabcdd
      Form:    rhymed couplets (aa bb)

      Line  Syllables  Verse                           Rhyme       Redif
         1          8  Akşam oldu | döndüm eve      a  -ev (full)  -e
         2          8  Selam verdim | yaşlı deve    a  -ev (full)  -e
         3         10  Kapıları açtım sessizce yâr  b
         4          8  Geldim Ankara'ya bugün       c
         5          8  Açmış güller | dallarında    d  -l (half)   -larında
         6          8  Bülbül öter | yollarında     d  -l (half)   -larında

      Exceptions
      line 3:  10 syllables, not 8
      line 4:  no word break for 4+4

    """
  with_tool(() => {
    expect run_command("poems/uneven.txt") == CommandResult { stdout: expected }
  })
}

test "repeated words are shown apart from the rhyme" with scenarios {
  with_tool(() => {
    report = run_command("poems/elif.txt").stdout
    expect report.starts_with("Elif, by Karacaoğlan [poems/elif.txt]\n")
    expect report.contains("Pauses:  4+4 or 5+3 (8 of 8 lines)\n")
    expect report.contains("Scheme:  abcb ddde\n  Form:    semai")
    expect report.contains("b  -z (half)   -er elif elif diye\n")
  })
}

test "--share sets how many lines must agree" with scenarios {
  with_tool(() => {
    expect run_command("poems/uneven.txt --share 83").stdout.contains("8 syllables (5 of 6")
    strict = run_command("poems/uneven.txt --share 84").stdout
    expect strict.contains("none (too few lines agree)")
    expect not strict.contains("|") and not strict.contains("Exceptions")
    expect run_command("poems/uneven.txt --share {each("0", "101", "most")}").exit_code == 2
  })
}

test "a poem can't send control characters to the terminal" with scenarios {
  with_tool(() => {
    report = run_command("escape.txt").stdout
    expect report.contains("[2J") and not report.contains("\u{1b}")
  })
}
