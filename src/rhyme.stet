// Compares the ends of two lines. What they repeat (redif) is set aside, first whole words and then
// suffixes, and the rhyme is the letters that the remaining stems end with.
import ./letters
import ./redif { Reading, Redif }
import ./suffixes { Suffixes }
import ./words { Word }

// The rhyme is the last `size` letters of the stems that `reading` leaves.
pub data Rhyme { reading: Reading, size: Size }

// A refrain is a whole line that comes again. It has no rhyme, but it keeps its place in a scheme.
pub type Echo = refrain | rhyme(Rhyme)

// In Turkish: yarım, tam and zengin.
pub type Kind = half | full | rich

table kind_of(size: Size) -> Kind {
  1    => :half
  2    => :full
  else => :rich
}

pub fn Rhyme.kind(self) -> Kind { kind_of(@size) }

// Counts the letters at the end of `a` that match those at the end of `b`.
fn common_tail(a: [Char], b: [Char]) -> Size {
  var size = 0
  while size < min(a.size, b.size) and a[a.size - 1 - size] == b[b.size - 1 - size] { size += 1 }
  size
}

// Whether the likeness lies within one suffix of `stem`, or within several if `other` is a
// particle.
fn Rhyme.lies_in_suffixes(self, stem: [Char], other: [Char], list: Suffixes) -> Bool {
  @reading.cuts(stem, list).any(cut => stem.size - cut.stem_size >= @size)
    or @reading.particle(other, list) is not none and list.cover(stem, @size)
}

pub fn compare(a: [Word], b: [Word], list: Suffixes) -> Echo? {
  // A word never rhymes by being repeated, and the rhyme is really there in both lines.
  claim if result is some(:rhyme(found)) {
    Reading { first, second } = found.reading
    x = first.word(a).letters
    y = second.word(b).letters
    (m, n) = (x.size - first.letters, y.size - second.letters)
    x != y and found.size >= 1 and x[m - found.size..m] == y[n - found.size..n]
  }

  // No suffix that the two have in common is left on the stems that rhyme.
  claim if result is some(:rhyme(Rhyme { reading, .. })) {
    x = reading.cuts(reading.first.stem(a), list)
    y = reading.cuts(reading.second.stem(b), list)
    if reading.next(a, b, list) returns more { more.is_empty() and not redif.share_a_suffix(x, y) }
  }

  // A particle is never cut.
  claim if result is some(:rhyme(found)) { found.reading.spares_particles(a, b, list) }

  // No rhyme is between two particles, or between one and letters that suffixes cover.
  claim if result is some(:rhyme(Rhyme { reading, size })) {
    (x, y) = (reading.first.stem(a), reading.second.stem(b))
    x_is_particle = list.particle(reading.first.word(a).letters) is not none
    y_is_particle = list.particle(reading.second.word(b).letters) is not none
    not (x_is_particle and (y_is_particle or list.cover(y, size)))
      and not (y_is_particle and list.cover(x, size))
  }

  // So what's claimed of `redif.find` holds of every rhyme.
  claim if result is some(:rhyme(found)) { redif.find(a, b, list) == found.reading }

  reading = try redif.find(a, b, list)
  first = reading.first.stem(a)
  second = reading.second.stem(b)
  if first.is_empty() and second.is_empty() { return :refrain }

  found = Rhyme { reading, size: common_tail(first, second) }
  if found.size == 0 { return none }

  // A particle can leave one word with two stems, as in "bahçe-de" and "bahçede de".
  if reading.first.word(a).letters == reading.second.word(b).letters { return none }

  // Different suffixes may end alike, as in dağ-lar and gel-ir, or tat-lı-dır and the particle
  // mıdır. That's no rhyme either.
  if found.lies_in_suffixes(first, second, list) and found.lies_in_suffixes(second, first, list) {
    return none
  }

  :rhyme(found)
}

// One line's side of a rhyme: the word that carries it, its sound and what was set aside after it.
pub data Ending { word: Text, sound: Text, redif: Text }

fn Rhyme.ending(self, line: [Word], aside: Redif) -> Ending {
  spelling = aside.word(line).letters
  stem = aside.stem(line)
  var parts = line.last_items(aside.words).map(word => letters.to_text(word.letters))
  if aside.letters > 0 {
    parts.insert(0, "-" + letters.to_text(spelling[stem.size..]))
  }

  Ending {
    word: letters.to_text(spelling),
    sound: "-" + letters.to_text(stem[stem.size - @size..]),
    redif: parts.join(" "),
  }
}

// Takes the lines that `compare` was given.
pub fn Rhyme.endings(self, a: [Word], b: [Word]) -> (Ending, Ending) {
  (@ending(a, @reading.first), @ending(b, @reading.second))
}
