// The report on one poem, line by line.
import unicode
import ./analysis { Analysis, Meter }
import ./layout
import ./pauses
import ./poem { Line }
import ./scheme

// Pauses are written between whole words, so none can land inside one.
fn with_pauses(line: Line, found: Meter?) -> Text {
  places = found?.pauses_in(line) else []
  var text = ""
  for at, word in line.words {
    if places.has(at) { text.add(" | ") }
    text.add(word.text)
  }

  unicode.words(text).join(" ")
}

fn meter_rows(analysis: Analysis) -> List<List<Text>> {
  found = analysis.meter else return [["Meter:", "none (too few lines agree)"]]
  lines = analysis.poem.lines
  regular = lines.size - found.exceptions.size
  paused = regular - found.pause_exceptions(lines).size
  pattern = if found.patterns.is_empty() {
    "none (too few lines agree)"
  } else {
    "{pauses.describe(found.patterns)} ({paused} of {regular} lines)"
  }

  [
    ["Meter:", "{found.syllables.with_noun("syllable")} ({regular} of {lines.size} lines)"],
    ["Pauses:", pattern],
  ]
}

// Returns each line's rhyme and redif. A line is shown against the earlier one that it rhymes with,
// or else against the first that rhymes with it.
fn rhyme_cells(analysis: Analysis) -> List<List<Text>> {
  var cells = List.filled(analysis.poem.lines.size, List<Text>())
  for link in analysis.scheme.links {
    if link.echo is :refrain { cells[link.later] = ["refrain"] }
  }

  for pair in analysis.pairs() {
    for (at, ending) in [(pair.lines.0, pair.earlier), (pair.lines.1, pair.later)] {
      if cells[at].is_empty() {
        cells[at] = ["{ending.sound} ({pair.kind.name})", ending.redif]
      }
    }
  }

  cells
}

fn verse_rows(analysis: Analysis) -> List<List<Text>> {
  rhymes = rhyme_cells(analysis)
  var rows: List<List<Text>> = [["Line", "Syllables", "Verse", "", "Rhyme", "Redif"]]
  for stanza in analysis.poem.stanzas {
    if stanza.start > 0 { rows.push([]) }
    for at in stanza.start..stanza.end {
      line = analysis.poem.lines[at]
      verse = with_pauses(line, analysis.meter)
      letter = scheme.letter_name(analysis.scheme.letters[at])
      rows.push(["{line.number}", "{line.syllables()}", verse, letter] + rhymes[at])
    }
  }

  rows
}

fn exception_rows(lines: [Line], found: Meter) -> List<List<Text>> {
  off_meter = found.exceptions.map(at => {
    line = lines[at]
    (line.number, "{line.syllables().with_noun("syllable")}, not {found.syllables}")
  })

  off_pause = found.pause_exceptions(lines)
    .map(line => (line.number, "no word break for {pauses.describe(found.patterns)}"))
  (off_meter + off_pause).sorted().map(((number, why)) => ["line {number}:", why])
}

pub fn render(analysis: Analysis) -> Text {
  var text = layout.line("{analysis.title()}, by {analysis.poet()} [{analysis.place()}]")
  var summary = meter_rows(analysis)
  summary.push(["Scheme:", analysis.scheme.by_stanza(analysis.poem.stanzas).join(" ")])
  summary.push(["Form:", analysis.form.title])
  text.add(layout.columns(summary))
  text.add("\n" + layout.columns(verse_rows(analysis), [:right, :right]))
  if analysis.meter is some(found) {
    rows = exception_rows(analysis.poem.lines, found)
    if not rows.is_empty() { text.add("\n  Exceptions\n" + layout.columns(rows)) }
  }

  text
}
