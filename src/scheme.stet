// Finds a poem's rhyme scheme. A line that echoes an earlier one is linked to it, and takes its
// letter.
import ./poem { Line, Poem, Stanza }
import ./redif
import ./rhyme { Echo }
import ./suffixes { Suffixes }

// How many lines back a rhyme is still heard. Any two lines often share a sound by chance.
const reach = 6

// `earlier` and `later` are positions in the poem's lines.
pub data Link { earlier: Size, later: Size, echo: Echo }

// `letters` has a number for each line, where 0 is a. `links` are in the order of their later
// lines.
pub data Scheme { letters: List<Int>, links: List<Link> }

fn link_between(lines: [Line], earlier: Size, later: Size, list: Suffixes) -> Link? {
  Link { earlier, later, echo: try rhyme.compare(lines[earlier].words, lines[later].words, list) }
}

// Returns the links that a line could make to the last lines of `from..to`.
fn offers(lines: [Line], from: Size, to: Size, later: Size, list: Suffixes) -> List<Link> {
  var found = List<Link>()
  for earlier in max(from, to - reach)..to {
    if link_between(lines, earlier, later, list) is some(link) { found.push(link) }
  }

  found
}

// Ranks the links that one line could make. A refrain comes first, then the longest likeness,
// counting the redif, and then the nearest line.
fn Link.preference(self) -> (Bool, Int, Int, Int) {
  :rhyme(found) = @echo else return (true, 0, 0, @earlier)
  redif = found.reading.second
  (false, redif.words, redif.letters + found.size, @earlier)
}

fn Link.is_half_rhyme(self) -> Bool { @echo is :rhyme(found) and found.kind() is :half }

// A half rhyme with no redif is often mere chance. Any other rhyme, or a refrain, is strong.
fn Link.is_weak(self) -> Bool {
  @echo is :rhyme(found) and found.kind() is :half and found.reading == redif.start
}

fn is_strong(link: Link?) -> Bool { link is some(found) and not found.is_weak() }

// `incoming` has each line's link to an earlier one.
fn link_within(edit incoming: [Link?], lines: [Line], stanza: Stanza, list: Suffixes) {
  for at in stanza.start..stanza.end {
    incoming[at] = offers(lines, stanza.start, at, at, list).max_by(link => link.preference())
  }
}

// Drops the weak link that ties a quatrain's last line to three that rhyme strongly, if that line
// strongly matches the close of a stanza beside it. A strong link outranks a weak one, so a line
// with a weak link has no strong match above it.
fn free_closing_line(edit incoming: [Link?], poem: Poem, stanza_at: Size, list: Suffixes) {
  stanza = poem.stanzas[stanza_at]
  [_, second, third, some(fourth)] = incoming[stanza.start..stanza.end] else return
  if not (is_strong(second) and is_strong(third) and fourth.is_weak()) { return }

  last = stanza.end - 1
  for beside in [stanza_at - 1, stanza_at + 1] {
    other = poem.stanzas.get(beside) else continue
    if is_strong(link_between(poem.lines, other.end - 1, last, list)) { incoming[last] = none }
  }
}

// The rhyme that closes each stanza (ayak) runs through a folk poem, so it comes first, and is the
// only one for which a half rhyme is enough.
fn link_across(
  edit incoming: [Link?],
  lines: [Line],
  previous: Stanza,
  stanza: Stanza,
  list: Suffixes,
) {
  var closing: Size = stanza.end - 1
  while incoming[closing] is some(link) { closing = link.earlier }
  incoming[closing] = link_between(lines, previous.end - 1, closing, list)
  for at in stanza.start..min(stanza.start + reach, stanza.end) {
    if incoming[at] is none {
      incoming[at] = offers(lines, previous.start, previous.end, at, list)
        .filter(link => not link.is_half_rhyme())
        .max_by(link => link.preference())
    }
  }
}

// Returns, for each line, the position of the first one that has the same words.
fn first_copies(lines: [Line]) -> List<Size> {
  var seen = Map<List<List<Char>>, Size>(), firsts = List<Size>()
  for at, line in lines {
    firsts.push(seen.get_or_insert(line.words.map(word => copy word.letters), at))
  }

  firsts
}

// The first line that has this line's letter. `origins` has that for the lines before it.
fn origin_of(incoming: Link?, at: Size, origins: [Size]) -> Size {
  if incoming is some(link) { origins[link.earlier] } else { at }
}

// If a rhyme took a new letter since a line in it first came, the whole rhyme goes back to the old
// one. The line that began it has to rhyme with that first copy.
fn relink_repeated_rhymes(edit incoming: [Link?], firsts: [Size], lines: [Line], list: Suffixes) {
  var origins = List<Size>()
  for at, link in incoming { origins.push(origin_of(link, at, origins)) }
  for at, origin in origins {
    if firsts[at] < origin and incoming[origin] is none {
      incoming[origin] = link_between(lines, firsts[at], origin, list)
    }
  }
}

// A line that still lacks the letter of its first copy goes back to it alone.
fn relink_repeated_lines(edit incoming: [Link?], firsts: [Size]) {
  var origins = List<Size>()
  for at, first in firsts {
    if first < at and origin_of(incoming[at], at, origins) != origins[first] {
      incoming[at] = Link { earlier: first, later: at, echo: :refrain }
    }

    origins.push(origin_of(incoming[at], at, origins))
  }
}

// Gives a line that comes again the letter that it had, however far back that was.
fn link_refrains(edit incoming: [Link?], lines: [Line], list: Suffixes) {
  firsts = first_copies(lines)
  relink_repeated_rhymes(edit incoming, firsts, lines, list)
  relink_repeated_lines(edit incoming, firsts)
}

fn letters_for(incoming: [Link?]) -> List<Int> {
  var letters = List<Int>(), unused = 0
  for link in incoming {
    if link is some(found) {
      letters.push(letters[found.earlier])
    } else {
      letters.push(unused)
      unused += 1
    }
  }

  letters
}

pub fn find(poem: Poem, list: Suffixes) -> Scheme {
  var incoming: List<Link?> = List.filled(poem.lines.size, none)
  for stanza_at, stanza in poem.stanzas {
    link_within(edit incoming, poem.lines, stanza, list)
    free_closing_line(edit incoming, poem, stanza_at, list)
    if stanza_at > 0 {
      link_across(edit incoming, poem.lines, poem.stanzas[stanza_at - 1], stanza, list)
    }
  }

  link_refrains(edit incoming, poem.lines, list)
  Scheme { letters: letters_for(incoming), links: incoming.filter_map(link => link) }
}

// After z come a2 to z2, then a3, and so on.
pub fn letter_name(letter: Int) -> Text {
  name = Char(u8(Int('a') + letter % 26))
  if letter < 26 { "{name}" } else { "{name}{letter / 26 + 1}" }
}

// Returns each stanza's letters, such as "abab" and "cccb".
pub fn Scheme.by_stanza(self, stanzas: [Stanza]) -> List<Text> {
  stanzas.map(stanza => @letters[stanza.start..stanza.end].map(n => letter_name(n)).join(""))
}
