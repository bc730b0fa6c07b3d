import ./analysis { Settings }
import ./meter { Share }
import ./poem
import ./suffixes

const usual = suffixes.built_in()

// The first three have four syllables in all, and break in different places.
table Phrase | text: Str        | syllables: Size {
  two_two    | "IŞIK için"      | 4
  whole      | "Ankara'ya"      | 4
  one_three  | "gel, gül-i nâz" | 4
  short      | "İzmir'e"        | 3
}

type Verse = List<(Phrase, Phrase)> where 1 <= it.size <= 12

fn vowels_in(text: Str) -> Int { text.char_list().count(c => "aAâeiIİü".char_list().has(c)) }

test "the printed meter, exceptions and pauses match a plain model" (verse: Verse, share: Share) {
  texts = verse.map(((a, b)) => "{a.text} {b.text}")
  counts = verse.map(((a, b)) => a.syllables + b.syllables)
  parsed = poem.parse("Şair: Ali\n\n" + texts.join("\n"))
  report = render(analysis.analyze("a.txt", parsed, Settings { share, suffixes: usual }))

  // With its marks taken out, each line is as it was written, so no word was cut.
  for text in texts { expect report.replace(" | ", " ").contains(text) }

  tally = [6, 7, 8].map(size => counts.count(count => count == size))
  most = tally.max() else panic("there are three sizes")
  if most < 2 or most * 100 < share * verse.size or tally.count(lines => lines == most) > 1 {
    expect report.contains("Meter:   none") and not report.contains("|")
    return
  }

  size = 6 + (tally.find(most) else panic("it came from this list"))
  expect report.contains("Meter:   {size} syllables ({most} of {verse.size} lines)")
  rows = report.lines().map(row => row.words().list().join(" "))
  expect rows.count(row => row.contains("syllables, not")) == verse.size - most
  for at, count in counts {
    expect rows.has("line {at + 3}: {count} syllables, not {size}") == (count != size)
  }

  // Each mark comes after as many syllables as one of the stated patterns begins with.
  for row in rows {
    (before, some(_)) = row.cut('|') else continue
    expect rows[2].starts_with("Pauses:") and rows[2].contains(" {vowels_in(before)}+")
  }
}
