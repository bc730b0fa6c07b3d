// The report of `guesses`.
import server/scenarios { CommandResult, run_command, write_file }
import ../main { with_tool }
import ./poems { annem, baga_girdim, kara_tas, su_daglar }

test "guesses lists each line that was set aside, under its poem" with scenarios {
  bag = """
    Başlık: Bağ
    Şair:
    M. Ali   Işık

    {baga_girdim}

    Ankara 1998
    Ali Işık
    """
  iki = """
    DAĞLAR

    {su_daglar}

    ---
    Şair: Veli Can
    # bir not
    Yara

    {kara_tas}

    Âşık Sefilî
    """
  stdout = """
    SET ASIDE (9 lines)

      File              Line  Taken as  Text
      gelen/annem.txt      1  title     Annem
      gelen/annem.txt      2  poet      Ayşe Yılmaz
      gelen/annem.txt     14  date      12 Mayıs 2019, Sivas
      gelen/bag.txt        3  poet      M. Ali Işık
      gelen/bag.txt       10  date      Ankara 1998
      gelen/bag.txt       11  name      Ali Işık
      gelen/iki.txt:3      1  title     DAĞLAR
      gelen/iki.txt:13    11  title     Yara
      gelen/iki.txt:13    18  name      Âşık Sefilî

    """
  with_tool(() => {
    write_file("gelen/annem.txt", annem)
    write_file("gelen/bag.txt", bag)
    write_file("gelen/iki.txt", iki)
    expect run_command("guesses gelen/annem.txt gelen/bag.txt gelen/iki.txt")
      == CommandResult { stdout }
  })
}

test "Yazan: is no label, but Şair: after a dash is one" with scenarios {
  stdout = """
    SET ASIDE (4 lines)

      File   Line  Taken as  Text
      a.txt     1  title     Bağ
      a.txt     8  poet      Yazan: Ali Işık
      b.txt     1  title     Üzüm
      b.txt     9  name      Ayşe Gül

    """
  with_tool(() => {
    write_file("a.txt", "Bağ\n\n{baga_girdim}\n\nYazan: Ali Işık\n")
    write_file("b.txt", "Üzüm\n\n{baga_girdim}\n— Şair: Ali Işık\n\nAyşe Gül\n")
    expect run_command("guesses a.txt b.txt") == CommandResult { stdout }
  })
}

test "guesses may have nothing to list" with scenarios {
  buyuk = """
    BAĞA GİRDİM ÜZÜME
    ÇUBUK BATTI GÖZÜME

    KARA TAŞ KARA KALDI
    YÜREĞİM YARA KALDI
    """
  etiketli = """
    Başlık: Bağ
    Şair: Ali Işık
    {baga_girdim}

    Sivas 2019
    """
  kisa = """
    Annem
    Ayşe Yılmaz

    Seni özledim
    """
  serbest = """
    Akşam oldu yine
    ve sokaklar bomboş
    kimse yok

    Elveda
    """
  stdout = "SET ASIDE (0 lines)\n"
  with_tool(() => {
    write_file("buyuk.txt", buyuk)
    write_file("etiketli.txt", etiketli)
    write_file("kisa.txt", kisa)
    write_file("serbest.txt", serbest)
    expect run_command("guesses buyuk.txt etiketli.txt kisa.txt serbest.txt")
      == CommandResult { stdout }
  })
}

test "guesses has the other commands' exit codes, and prints no control characters" with scenarios {
  with_tool(() => {
    write_file("a.txt", "bağ\u{1b}[2J\n\ngel\nkal")
    whole = run_command("guesses a.txt")
    expect whole.exit_code == 0 and whole.stdout.starts_with("SET ASIDE (1 line)\n")
    expect whole.stdout.contains("[2J") and not whole.stdout.contains("\u{1b}")
    expect run_command("guesses a.txt ./a.txt --as-sent") == whole

    stderr = "hece: left out gone: no such file or folder\n"
    expect run_command("guesses gone a.txt")
      == CommandResult { exit_code: 1, stdout: whole.stdout, stderr }
    expect run_command("guesses gone")
      == CommandResult { exit_code: 1, stderr: stderr + "hece: no poems were found\n" }
    expect run_command(each("guesses", "guesses a.txt --suffixes gone")).exit_code == 2
  })
}
