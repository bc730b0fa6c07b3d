// What the end-to-end tests share. `with_tool` is in main.tests, since only that can name main.
import server/scenarios { run_command, write_file }
import ./poems { elif, uneven }

pub fn write_poems_folder() {
  write_file("poems/elif.txt", elif)
  write_file("poems/uneven.txt", uneven)
}

// Saves a poem as a.txt, and returns the report on it.
pub fn poem_report_of(verse: Str, options: Str = "") -> Text {
  write_file("a.txt", verse)
  result = run_command("poem a.txt{options}")
  expect (result.exit_code, result.stderr) == (0, "")
  result.stdout
}

// Returns the first line of each poem's report.
pub fn headings(report: Str) -> List<Text> {
  report.lines().filter(line => line.ends_with("]")).map(line => copy line)
}
