// The lines that were set aside as headings and signatures, for the editor to check.
import ./analysis { Analysis }
import ./layout

fn rows_of(analysis: Analysis) -> List<List<Text>> {
  analysis.poem.set_aside.map(guess => {
    [analysis.place(), "{guess.line.number}", guess.role.name, guess.line.text()]
  })
}

pub fn render(poems: [Analysis]) -> Text {
  rows = poems.flat_map(rows_of)
  heading = "SET ASIDE ({rows.size.with_noun("line")})\n"
  if rows.is_empty() { return heading }
  header: List<List<Text>> = [["File", "Line", "Taken as", "Text"]]
  heading + "\n" + layout.columns(header + rows, [:left, :right])
}
