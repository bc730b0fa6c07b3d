// Compares the ends of two lines. What they repeat (redif) is set aside, first whole words and then
// suffixes, and the rhyme is the letters that the remaining stems end with.
part proofs/rhyme

import ./letters
import ./redif { Reading, Redif }
import ./suffixes { Suffixes }
import ./words { Word }

// The rhyme is the last `size` letters of the stems that `reading` leaves.
pub data Rhyme { reading: Reading, size: Size }

// A refrain is a whole line that comes again. It has no rhyme, but it keeps its place in a scheme.
pub type Echo = refrain | rhyme(Rhyme)

// In Turkish: yarım, tam and zengin.
pub type Kind = half | full | rich

table kind_of(size: Size) -> Kind {
  1    => :half
  2    => :full
  else => :rich
}

pub fn Rhyme.kind(self) -> Kind { kind_of(@size) }

// Whether two stems end in the same `size` letters, and no more.
pub spec fn end_alike(x: [Char], y: [Char], size: Int) -> Bool {
  0 <= size <= min(x.size, y.size)
    and (every back in 1..=size { x[x.size - back] == y[y.size - back] })
    and (size == min(x.size, y.size) or x[x.size - 1 - size] != y[y.size - 1 - size])
}

// Whether the likeness lies within one suffix of `stem`, or within several if `other` is a
// particle.
pub spec fn Rhyme.is_only_suffixes(self, stem: [Char], other: [Char], list: Suffixes) -> Bool {
  Reading { first, second } = @reading
  (any kept in 0..=stem.size - @size { @reading.suffix_after(stem, kept, list) is not none })
    or (first.letters == 0 or second.letters == 0)
      and list.listed_particle(other) is not none
      and list.ends_in_suffixes(stem, @size)
}

// The whole rule for a rhyme.
pub spec fn Rhyme.is_heard_in(self, a: [Word], b: [Word], list: Suffixes) -> Bool {
  Reading { first, second } = @reading
  (x, y) = (first.leaves(a), second.leaves(b))
  @reading.is_best(a, b, list)
    and @size >= 1
    and end_alike(x, y, @size)
    and a[a.size - 1 - first.words].letters != b[b.size - 1 - second.words].letters
    and not (@is_only_suffixes(x, y, list) and @is_only_suffixes(y, x, list))
}

// Whether the best reading sets aside all of both lines.
pub spec fn is_refrain(a: [Word], b: [Word], list: Suffixes) -> Bool {
  any reading: Reading {
    reading.is_best(a, b, list)
      and reading.first.leaves(a).size == 0
      and reading.second.leaves(b).size == 0
  }
}

// Counts the letters at the end of `a` that match those at the end of `b`.
fn common_tail(a: [Char], b: [Char]) -> Size {
  claim end_alike(a, b, result)

  var size = 0
  while size < min(a.size, b.size) and a[a.size - 1 - size] == b[b.size - 1 - size] { size += 1 }
  size
}

fn Rhyme.lies_in_suffixes(self, stem: [Char], other: [Char], list: Suffixes) -> Bool {
  claim result == @is_only_suffixes(stem, other, list)

  @reading.cuts(stem, list).any(cut => stem.size - cut.stem_size >= @size)
    or @reading.particle(other, list) is not none and list.cover(stem, @size)
}

pub fn compare(a: [Word], b: [Word], list: Suffixes) -> Echo? {
  // No rhyme or refrain is missed, and none is made up.
  claim every found: Rhyme { (result == :rhyme(found)) == found.is_heard_in(a, b, list) }
  claim (result == :refrain) == is_refrain(a, b, list)

  // A word never rhymes by being repeated, and the rhyme is really there in both lines.
  claim if result is some(:rhyme(found)) {
    Reading { first, second } = found.reading
    x = first.word(a).letters
    y = second.word(b).letters
    (m, n) = (x.size - first.letters, y.size - second.letters)
    x != y and found.size >= 1 and x[m - found.size..m] == y[n - found.size..n]
  }

  // No suffix that the two have in common is left on the stems that rhyme.
  claim if result is some(:rhyme(Rhyme { reading, .. })) {
    x = reading.cuts(reading.first.stem(a), list)
    y = reading.cuts(reading.second.stem(b), list)
    if reading.next(a, b, list) returns more { more.is_empty() and not redif.share_a_suffix(x, y) }
  }

  // A particle is never cut.
  claim if result is some(:rhyme(found)) { found.reading.spares_particles(a, b, list) }

  // No rhyme is between two particles, or between one and letters that suffixes cover.
  claim if result is some(:rhyme(Rhyme { reading, size })) {
    (x, y) = (reading.first.stem(a), reading.second.stem(b))
    x_is_particle = list.particle(reading.first.word(a).letters) is not none
    y_is_particle = list.particle(reading.second.word(b).letters) is not none
    not (x_is_particle and (y_is_particle or list.cover(y, size)))
      and not (y_is_particle and list.cover(x, size))
  }

  // So what's claimed of `redif.find` holds of every rhyme.
  claim if result is some(:rhyme(found)) { redif.find(a, b, list) == found.reading }

  reading = try redif.find(a, b, list)
  first = reading.first.stem(a)
  second = reading.second.stem(b)
  if first.is_empty() and second.is_empty() { return :refrain }

  found = Rhyme { reading, size: common_tail(first, second) }
  if found.size == 0 { return none }

  // A particle can leave one word with two stems, as in "bahçe-de" and "bahçede de".
  if reading.first.word(a).letters == reading.second.word(b).letters { return none }

  // Different suffixes may end alike, as in dağ-lar and gel-ir, or tat-lı-dır and the particle
  // mıdır. That's no rhyme either.
  if found.lies_in_suffixes(first, second, list) and found.lies_in_suffixes(second, first, list) {
    return none
  }

  :rhyme(found)
}

// The rule is never so strict that it loses a plain rhyme. Two different last words that end in the
// same letter rhyme, if the first doesn't end in a listed suffix.
pub proof fn bare_words_rhyme(a: [Word], b: [Word], x: [Char], y: [Char], list: Suffixes) {
  require a.last()?.letters == x, b.last()?.letters == y
  require x != y, x.size > 0, x.last() == y.last()
  require every kept in 0..x.size { list.listed_suffix(x[kept..]) is none }
  claim if compare(a, b, list) returns echo {
    echo is some(:rhyme(found)) and found.reading == redif.start
  }

  redif.nothing_to_set_aside(a, b, list)
}

// Whether two lines rhyme, and on what, doesn't depend on which comes first.
pub proof fn order_is_ignored(a: [Word], b: [Word], list: Suffixes) {
  claim if compare(a, b, list) returns echo and compare(b, a, list) returns swapped {
    match echo {
      none => swapped is none
      some(:refrain) => swapped == :refrain
      some(:rhyme(found)) => swapped == :rhyme(found.mirrored())
    }
  }

  echoes_mirror(a, b, list)
  echoes_mirror(b, a, list)
}

spec fn Rhyme.mirrored(self) -> Rhyme { Rhyme { reading: @reading.mirrored(), size: @size } }

// One line's side of a rhyme: the word that carries it, its sound and what was set aside after it.
pub data Ending { word: Text, sound: Text, redif: Text }

fn Rhyme.ending(self, line: [Word], aside: Redif) -> Ending {
  spelling = aside.word(line).letters
  stem = aside.stem(line)
  var parts = line.last_items(aside.words).map(word => letters.to_text(word.letters))
  if aside.letters > 0 {
    parts.insert(0, "-" + letters.to_text(spelling[stem.size..]))
  }

  Ending {
    word: letters.to_text(spelling),
    sound: "-" + letters.to_text(stem[stem.size - @size..]),
    redif: parts.join(" "),
  }
}

// Takes the lines that `compare` was given.
pub fn Rhyme.endings(self, a: [Word], b: [Word]) -> (Ending, Ending) {
  (@ending(a, @reading.first), @ending(b, @reading.second))
}
