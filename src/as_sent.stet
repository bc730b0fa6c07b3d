// Reads a file as a member sent it, which may hold several poems.
import ./encoding
import ./guess
import ./letters
import ./poem { Part, Poem, Problem }

// Without an empty line above it, such a line only underlines a title or parts two stanzas.
fn is_divider(texts: [Text], at: Size) -> Bool {
  at > 0
    and texts[at - 1].is_empty()
    and texts[at].size >= 3
    and texts[at].chars.all(c => c is '-' | '=' | '_')
}

// Returns the parts that have verse.
fn parts_of(texts: [Text]) -> List<Part> {
  var parts = List<Part>(), start: Size = 0
  while start < texts.size {
    part = poem.read_part(texts, start, at => is_divider(texts, at))
    start = part.end
    if not part.lines.is_empty() {
      parts.push(part)
    } else if part.first_label is some(number) {
      fail Problem.label_without_verse(number)
    }
  }

  parts
}

// Returns the poet as first spelled, if the poems that have one all have the same.
fn only_poet(poems: [Poem]) -> Text? {
  names = poems.filter_map(one => one.poet)
  first = try names.first()
  key = letters.name_key(first)
  if names.all(name => letters.name_key(name) == key) { first } else { none }
}

pub fn parse(bytes: [u8]) -> List<Poem> {
  texts = poem.text_lines(encoding.decode(bytes)) else panic("decoded text is UTF-8 with no zero")
  poems = parts_of(texts).map(guess.poem_in)
  if poems.is_empty() { fail Problem.no_verse }
  shared_poet = only_poet(poems)
  poems.map(one => Poem { ..one, poet: one.poet else shared_poet })
}
