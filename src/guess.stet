// Guesses which of a poem's first and last lines are its heading and its signature.
import unicode
import ./letters
import ./poem { Guess, Line, Part, Poem, Role }

// Whether more than half of the other lines have this one's syllable count.
fn blends_in(line: Line, lines: [Line]) -> Bool {
  syllables = line.syllables()
  alike = lines.count(other => other.syllables() == syllables)
  (alike - 1) * 2 > lines.size - 1
}

// `line` is one of `lines`, which are all that would be verse in its poem.
fn name_or_date(line: Line, lines: [Line]) -> Role? {
  if blends_in(line, lines) { return none }
  if line.text().chars.any(c => unicode.is_digit(c)) { return :date }
  is_name = 2 <= line.words.size <= 4 and line.words.all(word => letters.is_capitalized(word.text))
  if is_name { :name } else { none }
}

// Returns a guess for each line if there are one or two, all names or dates, and otherwise nothing.
fn credits(stanza: [Line], lines: [Line]) -> List<Guess> {
  claim result.size <= 2 and (result.is_empty() or result.map(guess => guess.line) == stanza)

  if stanza.size > 2 { return [] }
  var found = List<Guess>()
  for line in stanza {
    role = name_or_date(line, lines) else return []
    found.push(Guess { line, role })
  }

  found
}

// Returns the title, and the names and dates in the first stanza that it leaves.
fn heading_of(whole: Poem) -> List<Guess> {
  claim result.size <= 3 and result.map(guess => guess.line).is_prefix_of(whole.lines)

  lines = whole.lines
  first = whole.stanzas[0]
  has_bare_title = whole.title is none
    and (first.size() == 1 or first.size() == 2 and name_or_date(lines[1], lines) is not none)
  if not has_bare_title { return credits(lines[..first.end], lines) }

  end = whole.stanzas.first_where(stanza => stanza.end > 1)?.end else 1
  [Guess { line: lines[0], role: :title }] + credits(lines[1..end], lines)
}

fn signature_of(whole: Poem) -> List<Guess> {
  claim result.size <= 2 and result.size <= whole.lines.size
  claim result.map(guess => guess.line) == whole.lines[whole.lines.size - result.size..]

  credits(whole.lines[whole.stanzas[whole.stanzas.size - 1].start..], whole.lines)
}

fn text_taken_as(role: Role, guesses: [Guess]) -> Text? {
  guesses.first_where(guess => guess.role == role)?.line.text()
}

// Returns a part's poem, with its heading and its signature set aside.
pub fn poem_in(part: Part) -> Poem {
  require part.gaps.size == part.lines.size

  // Each line is kept or set aside, and not both.
  claim every number: Int {
    result.times_taken(number) == poem.times_in(part.lines, number)
  }

  claim every line in result.lines { part.lines.has(line) }
  claim every guess in result.set_aside { part.lines.has(guess.line) }
  claim poem.divide(result.stanzas, result.lines.size)

  // A wrong guess costs a few lines at most, and never the poem or a label.
  claim result.set_aside.size <= 5 and (result.set_aside.is_empty() or result.lines.size >= 2)
  claim if part.title is not none { result.title == part.title }
  claim if part.poet is not none { result.poet == part.poet }
  claim if part.title is not none and part.poet is not none { result.set_aside.is_empty() }

  whole = part.whole()
  if whole.title is not none and whole.poet is not none { return whole }

  heading = heading_of(whole)
  signature = signature_of(whole)
  (start, end) = (heading.size, whole.lines.size - signature.size)
  if end - start < 2 { return whole }

  var set_aside = heading + signature
  if whole.poet is none and set_aside.find_where(guess => guess.role is :name) is some(at) {
    set_aside[at].role = :poet
  }

  prove set_aside.map(guess => guess.line) == part.lines[..start] + part.lines[end..]
  prove part.lines == part.lines[..start] + part.lines[start..end] + part.lines[end..]
  Poem {
    title: whole.title else text_taken_as(:title, set_aside),
    poet: whole.poet else text_taken_as(:poet, set_aside),
    lines: whole.lines[start..end],
    stanzas: poem.stanzas_of(part.gaps[start..end]),
    set_aside,
  }
}
