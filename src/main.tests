// These tests run the real main on a simulated machine. This file has what the commands have in
// common, and end_to_end/ has a file for each other subject.
import server/scenarios { CommandResult, run_command, start_command, write_file }
import ./end_to_end/helpers { headings, write_poems_folder }
import ./end_to_end/poems { baga_girdim, with_escapes }

// The machine's disk starts empty.
pub fn with_tool(scene: fn()) { scenarios.run(main, autostart: false, scene) }

// Finding the files

test "a folder's text files are each read once" with scenarios {
  with_tool(() => {
    write_poems_folder()
    write_file("poems/more/LOUD.TXT", "gel")
    write_file("poems/photo.jpg", "gel")
    write_file("poems/._elif.txt", "gel")
    write_file("poems/.trash/old.txt", "gel")
    result = run_command("poem poems/uneven.txt poems ./poems/elif.txt")
    expect (result.exit_code, result.stderr) == (0, "")
    expect headings(result.stdout) == [
      "(untitled), by (unknown poet) [poems/uneven.txt]",
      "Elif, by Karacaoğlan [poems/elif.txt]",
      "(untitled), by (unknown poet) [poems/more/LOUD.TXT]",
    ]
  })
}

test "a name that begins with three dots isn't hidden" with scenarios {
  verse = "{baga_girdim}\n"
  stdout = """
    INDEX OF FORMS (1 poem)

    mani (aaxa, 7 syllables): 1 poem
      Title       Poet            Meter    Scheme  File                   Lines off the meter
      (untitled)  (unknown poet)  7 (4+3)  aaba    siirler/...ve aşk.txt

    FAVORITE RHYMES

      Rhyme  Poems  Pairs  Words
      -z         1      2  gözüme, üzüme

    """
  with_tool(() => {
    write_file("siirler/...ve aşk.txt", verse)
    write_file("siirler/.taslak.txt", verse)
    expect run_command("index siirler") == CommandResult { stdout }
  })
}

test "a file that's left out is named, and the rest are reported" with scenarios {
  with_tool(() => {
    write_poems_folder()
    whole = run_command("poem poems").stdout
    write_file("poems/blank.txt", "\n")
    write_file("poems/old.txt", [u8('k'), 0xfd, 'z'])
    stderr = """
      hece: left out poems/blank.txt: it has no lines of verse
      hece: left out poems/old.txt: it isn't UTF-8 text, so save it again as UTF-8
      hece: left out gone: no such file or folder

      """
    expect run_command("poem poems gone") == CommandResult { exit_code: 1, stdout: whole, stderr }
  })
}

test "a folder with no poems is an error" with scenarios {
  with_tool(() => {
    write_file("photos/a.jpg", "")
    expect run_command("poem photos")
      == CommandResult { exit_code: 1, stderr: "hece: no poems were found\n" }
    expect run_command("poem").exit_code == 2
  })
}

// Reading the lists

test "if both lists are wrong, only the suffix list is reported" with scenarios {
  stderr = "hece: ekler: line 3 has a form that's already on an earlier line\n"
  with_tool(() => {
    write_file("a.txt", "{baga_girdim}\n")
    write_file("adlar", "Ali Işık\n")
    write_file("ekler", "lar ler\nda de\nler\n")
    expect run_command("index a.txt --names adlar --suffixes ekler")
      == CommandResult { exit_code: 2, stderr }
  })
}

// Printing

test "a poem can't send control characters to the terminal" with scenarios {
  with_tool(() => {
    write_file("escape.txt", with_escapes)
    report = run_command("poem escape.txt").stdout
    expect report.contains("[2J") and not report.contains("\u{1b}")
  })
}

test "a reader that goes away ends the tool with 141" with scenarios {
  with_tool(() => {
    write_poems_folder()
    process = start_command("poem poems")
    process.close_output()
    expect process.wait_for_exit(1m) == 141
  })
}
