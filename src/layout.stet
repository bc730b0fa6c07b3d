// What the reports share. Text from a poem's file is only printed through these functions, which
// make its control characters harmless.
import printf
import unicode { Align }

pub fn line(text: Str) -> Text { printf.replace_control_chars(text) + "\n" }

// An empty row is a blank line.
pub fn columns(rows: [List<Text>], alignments: [Align] = []) -> Text {
  unicode.format_table(rows, alignments)
    .lines()
    .map(row => if row.is_blank() { "\n" } else { "  {row.trim_end()}\n" })
    .join("")
}
