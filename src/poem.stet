// Reads a poem's file: its labels, its lines of verse and its stanzas.
import unicode
import ./garbled
import ./letters
import ./plain_text
import ./words { Word }

// `number` is the line's number in its file.
pub data Line { number: Int, words: List<Word> }

pub fn Line.syllables(self) -> Int {
  claim result == words.vowels_in(@words)

  words.syllables(@words)
}

// The line as it was written, but with single spaces.
pub fn Line.text(self) -> Text { single_spaced(@words.map(word => word.text).join("")) }

pub fn single_spaced(text: Str) -> Text { unicode.words(text).join(" ") }

// The positions of a stanza's lines in `Poem.lines`, up to but not including `end`.
pub data Stanza { start: Size, end: Size } where start < end

pub fn Stanza.size(self) -> Int { @end - @start }

pub type Role = title | poet | name | date

// A line that would be verse, but was taken for part of a heading or a signature.
pub data Guess { line: Line, role: Role }

pub data Poem {
  title: Text?,
  poet: Text?,
  lines: List<Line>,
  stanzas: List<Stanza>,
  set_aside: List<Guess> = [],
}

pub type Problem =
  | not_utf8
  | wrongly_converted(line_number: Int)
  | no_verse
  | second_label(line_number: Int)
  | label_without_verse(line_number: Int)

pub Problem is Shown {
  fn text(self) -> Text {
    match self {
      :not_utf8 => plain_text.not_utf8_message
      :wrongly_converted(number) =>
        "it was wrongly converted, since line {number} has ý, þ or ð for ı, ş or ğ"
      :no_verse => "it has no lines of verse"
      :second_label(number) =>
        "line {number} gives a second title or poet, but a file holds one poem"
      :label_without_verse(number) =>
        "line {number} has a label, but its part has no lines of verse"
    }
  }
}

type Label = title | poet

fn label_named(name: Str) -> Label? {
  // The English labels follow English case rules, in which TITLE is title.
  if name.equals_no_case_ascii("title") { return :title }
  match letters.to_text(letters.of(name))[..] {
    "başlık" | "baslik" | "baslık" => :title
    "şair" | "sair" | "poet" => :poet
    else => none
  }
}

fn labeled(line: Str) -> (Label, Str)? {
  (name, value) = line.cut(':')
  (try label_named(unicode.trim(name)), unicode.trim(try value))
}

// A note may have garbled letters, since it isn't read.
fn is_wrongly_converted(text: Str) -> Bool {
  not text.starts_with("#") and garbled.appears_in(text)
}

// Whether each of this many lines is in one stanza. The reports print a poem by its stanzas.
pub spec fn divide(stanzas: [Stanza], lines: Int) -> Bool {
  stanzas.size > 0
    and stanzas[0].start == 0
    and stanzas[stanzas.size - 1].end == lines
    and every at in 1..stanzas.size { stanzas[at - 1].end == stanzas[at].start }
}

// `gaps` has the number of blank lines before each line of verse. A stanza begins after a gap
// that's wider than the narrowest one, so a double-spaced poem keeps its stanzas.
pub fn stanzas_of(gaps: [Int]) -> List<Stanza> {
  claim divide(result, gaps.size)

  narrowest = gaps[1..].min()
  var stanzas = List<Stanza>(), start = 0
  for at in 1..gaps.size {
    if gaps[at] != narrowest {
      stanzas.push(Stanza { start, end: at })
      start = at
    }
  }

  stanzas.push(Stanza { start, end: gaps.size })
  stanzas
}

pub spec fn is_verse(text: Str) -> Bool {
  not text.starts_with("#")
    and labeled(text) is none
    and not letters.is_numeral(text)
    and words.vowels_in(words.split(text)) > 0
}

// Whether a line's number is where its words are in the file.
pub spec fn Line.is_from(self, texts: [Text]) -> Bool {
  1 <= @number <= texts.size and @words == words.split(texts[@number - 1])
}

pub spec fn times_in(lines: [Line], number: Int) -> Int {
  lines.count(line => line.number == number)
}

// How often a line of the file is in the poem or is set aside from it.
pub spec fn Poem.times_taken(self, number: Int) -> Int {
  times_in(@lines, number) + @set_aside.count(guess => guess.line.number == number)
}

// A stretch of a file in which no label comes twice.
pub data Part {
  title: Text?,
  poet: Text?,
  first_label: Int?,  // its line's number
  lines: List<Line>,
  gaps: List<Int>,  // the number of blank lines before each line of verse
  end: Size,        // the position in the file of the line after the part
}

pub fn Part.whole(self) -> Poem {
  Poem { title: @title, poet: @poet, lines: @lines, stanzas: stanzas_of(@gaps) }
}

// Reads from `start` until a label comes again, a later line is a divider or the file ends.
pub fn read_part(texts: [Text], start: Size, is_divider: fn(Size) -> Bool) -> Part {
  require start <= texts.size
  claim start <= result.end <= texts.size and result.gaps.size == result.lines.size
  claim every line in result.lines { line.is_from(texts) }
  claim every at in 1..result.lines.size { result.lines[at - 1].number < result.lines[at].number }
  claim every at, text in texts {
    times_in(result.lines, at + 1)
      == if start <= at < result.end and is_verse(text) { 1 } else { 0 }
  }

  var labels = Map<Label, Text>(), lines = List<Line>(), gaps = List<Int>(), gap = 0
  var first_label: Int? = none, end = texts.size
  for at in start..texts.size {
    invariant every done, text in texts {
      times_in(lines, done + 1) == if start <= done < at and is_verse(text) { 1 } else { 0 }
    }

    if at > start and is_divider(at) {
      end = at
      break
    }

    text = texts[at]
    if text.starts_with("#") { continue }
    if labeled(text) is some((label, value)) {
      if value.is_empty() { continue }
      if labels.has(label) {
        end = at
        break
      }

      if labels.is_empty() { first_label = at + 1 }
      labels[label] = single_spaced(value)
      continue
    }

    line = Line { number: at + 1, words: words.split(text) }
    if line.syllables() == 0 or letters.is_numeral(text) {
      gap += 1
    } else {
      lines.push(line)
      gaps.push(replace(edit gap, 0))
    }
  }

  Part { title: labels.get(:title), poet: labels.get(:poet), first_label, lines, gaps, end }
}

pub fn parse(bytes: [u8]) -> Poem {
  // A line's number is where its words are in the file, and no line is taken twice.
  claim if succeeds {
    plain_text.utf8_lines(bytes) is some(texts)
      and every line in result.lines { line.is_from(texts) }
  }

  claim if succeeds {
    every at in 1..result.lines.size { result.lines[at - 1].number < result.lines[at].number }
  }

  // Only notes, labels, numerals and lines with no vowel are left out.
  claim if succeeds and plain_text.utf8_lines(bytes) is some(texts) {
    every at, text in texts {
      is_verse(text) == result.lines.any(line => line.number == at + 1)
    }
  }

  claim if succeeds { divide(result.stanzas, result.lines.size) }

  texts = plain_text.utf8_lines(bytes) else fail Problem.not_utf8
  if texts.find_where(is_wrongly_converted) is some(at) { fail Problem.wrongly_converted(at + 1) }

  part = read_part(texts, 0, _ => false)
  if part.end < texts.size { fail Problem.second_label(part.end + 1) }
  if part.lines.is_empty() { fail Problem.no_verse }
  part.whole()
}
