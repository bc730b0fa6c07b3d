// Reads a file as a member sent it, which may hold several poems.
import ./encoding
import ./guess
import ./letters
import ./pen_names { PenNames }
import ./plain_text
import ./poem { Part, Poem, Problem }

// Without an empty line above it, such a line only underlines a title or parts two stanzas.
fn is_divider(texts: [Text], at: Size) -> Bool {
  at > 0
    and texts[at - 1].is_empty()
    and texts[at].size >= 3
    and texts[at].chars.all(c => c is '-' | '=' | '_')
}

// Returns the parts that have verse.
fn parts_of(texts: [Text]) -> List<Part> {
  claim if succeeds {
    every part in result {
      every line in part.lines { line.is_from(texts) }
    }
  }

  claim if succeeds {
    every at, text in texts {
      result.sum(part => poem.times_in(part.lines, at + 1))
        == if poem.is_verse(text) { 1 } else { 0 }
    }
  }

  var parts = List<Part>(), start: Size = 0
  while start < texts.size {
    invariant every at, text in texts {
      parts.sum(part => poem.times_in(part.lines, at + 1))
        == if at < start and poem.is_verse(text) { 1 } else { 0 }
    }

    part = poem.read_part(texts, start, at => is_divider(texts, at))
    start = part.end
    if not part.lines.is_empty() {
      parts.push(part)
    } else if part.first_label is some(number) {
      fail Problem.label_without_verse(number)
    }
  }

  parts
}

// Returns the poet as first spelled, if the poems that have one all have the same. A listed poet's
// names count as one.
fn only_poet(poems: [Poem], list: PenNames) -> Text? {
  names = poems.filter_map(one => one.poet).map(name => list.poet_for(name))
  first = try names.first()
  key = letters.collation_key(first)
  if names.all(name => letters.collation_key(name) == key) { first } else { none }
}

// Credits each poem to the poet who signed it, or else to the file's only one.
fn with_poets(poems: [Poem], names: PenNames) -> List<Poem> {
  claim result.size == poems.size
  claim every at, one in poems { result[at] == Poem { ..one, poet: result[at].poet } }
  claim every number: Int {
    result.sum(one => one.times_taken(number)) == poems.sum(one => one.times_taken(number))
  }

  shared_poet = only_poet(poems, names)
  poems.map(one => names.credit(Poem { ..one, poet: one.poet else shared_poet }))
}

fn decoded_lines(bytes: [u8]) -> List<Text> { plain_text.split_lines(encoding.decode(bytes)) }

pub fn parse(bytes: [u8], names: PenNames = pen_names.empty) -> List<Poem> {
  // No line vanishes: each that would be verse is in one poem or set aside once, and no other is.
  claim if succeeds and decoded_lines(bytes) returns sent {
    every at, text in sent {
      result.sum(one => one.times_taken(at + 1)) == if poem.is_verse(text) { 1 } else { 0 }
    }
  }

  // Line numbers are those of the file as it was sent.
  claim if succeeds and decoded_lines(bytes) returns sent {
    every one in result {
      one.lines.all(line => line.is_from(sent))
        and one.set_aside.all(taken => taken.line.is_from(sent))
    }
  }

  claim if succeeds {
    result.size > 0 and every one in result { poem.divide(one.stanzas, one.lines.size) }
  }

  texts = decoded_lines(bytes)
  poems = parts_of(texts).map(guess.poem_in)
  if poems.is_empty() { fail Problem.no_verse }
  prove every at, text in texts {
    poems.sum(one => one.times_taken(at + 1)) == if poem.is_verse(text) { 1 } else { 0 }
  }

  found = with_poets(poems, names)
  prove every at, text in texts {
    found.sum(one => one.times_taken(at + 1)) == if poem.is_verse(text) { 1 } else { 0 }
  }

  found
}
