// Compares the ends of two lines. What they repeat (redif) is set aside, first whole words and then
// suffixes, and the rhyme is the letters that the remaining stems end with.
import graph
import ./letters
import ./suffixes { Suffixes }
import ./words { Word }

// `repeated` counts the words that were set aside. The word before them carries the rhyme, in the
// last `size` letters of its stem. `stem_sizes` has that stem's size in each of the two lines.
pub data Rhyme { repeated: Size, stem_sizes: (Size, Size), size: Size }

// A refrain is a whole line that comes again. It has no rhyme, but it keeps its place in a scheme.
pub type Echo = refrain | rhyme(Rhyme)

// In Turkish: yarım, tam and zengin.
pub type Kind = half | full | rich

table kind_of(size: Size) -> Kind {
  1    => :half
  2    => :full
  else => :rich
}

pub fn Rhyme.kind(self) -> Kind { kind_of(@size) }

// Counts the items at the end of `a` that match those at the end of `b`.
fn common_tail<T>(a: [T], b: [T], matches: fn(T, T) -> Bool) -> Size {
  var size = 0
  while size < min(a.size, b.size) and matches(a[a.size - 1 - size], b[b.size - 1 - size]) {
    size += 1
  }

  size
}

// One way to read two words' ends as suffixes that they share: the sizes of the stems that are
// left.
type Reading = (Size, Size)

// Returns each way to set aside one more suffix.
fn next_readings(a: [Char], b: [Char], from: Reading, list: Suffixes) -> List<Reading> {
  others = list.cuts(b[..from.1])
  var found = List<Reading>()
  for cut in list.cuts(a[..from.0]) {
    for other in others {
      if other.suffix == cut.suffix { found.push((cut.stem_size, other.stem_size)) }
    }
  }

  found
}

spec fn share_a_suffix(a: [Char], b: [Char], list: Suffixes) -> Bool {
  any x in list.cuts(a) {
    any y in list.cuts(b) { x.suffix == y.suffix }
  }
}

// Every reading is tried, since the longest suffix may lead nowhere: -ayım hides -lar-da-yım. Of
// those that leave a listed root, the one that sets aside the fewest letters is taken, and without
// any, the one that sets aside the most.
//
// If a suffix's forms differ in length, the readings may disagree about the two words, and then
// there's none to take.
fn without_suffixes(a: [Char], b: [Char], list: Suffixes) -> Reading? {
  whole: Reading = (a.size, b.size)
  readings = graph.reachable([whole], from => next_readings(a, b, from, list)).into_list()
  rooted = readings.filter(((m, n)) => list.is_root(a[..m]) or list.is_root(b[..n]))
  if rooted.max_by(((m, n)) => m + n) is some(best) {
    is_tied = rooted.count(((m, n)) => m + n == best.0 + best.1) > 1
    cuts_a_root = rooted.any(((m, n)) => {
      m > best.0 and list.is_root(a[..m]) or n > best.1 and list.is_root(b[..n])
    })

    return if is_tied or cuts_a_root { none } else { best }
  }

  best = readings.min_by(((m, n)) => m + n) else panic("the whole words are a reading")
  if readings.any(((m, n)) => m < best.0 or n < best.1) { none } else { best }
}

fn ends_in_suffix(stem: [Char], size: Size, list: Suffixes) -> Bool {
  list.cuts(stem).any(cut => stem.size - cut.stem_size >= size)
}

// The word that comes before a line's repeated words.
pub fn Rhyme.word(self, line: [Word]) -> read Word { line[line.size - 1 - @repeated] }

pub fn compare(a: [Word], b: [Word], list: Suffixes) -> Echo? {
  // A word never rhymes by being repeated, and the rhyme is really there in both lines.
  claim if result is some(:rhyme(found)) {
    x = found.word(a).letters
    y = found.word(b).letters
    (m, n) = found.stem_sizes
    x != y and found.size >= 1 and x[m - found.size..m] == y[n - found.size..n]
  }

  // No suffix that the two have in common is left on the stems that rhyme.
  claim if result is some(:rhyme(found)) {
    not share_a_suffix(
      found.word(a).letters[..found.stem_sizes.0],
      found.word(b).letters[..found.stem_sizes.1],
      list,
    )
  }

  repeated = common_tail(a, b, (x, y) => {
    x.letters == y.letters or list.are_one_suffix(x.letters, y.letters)
  })

  if repeated == a.size == b.size { return :refrain }
  if repeated == min(a.size, b.size) { return none }

  first = a[a.size - 1 - repeated].letters
  second = b[b.size - 1 - repeated].letters
  stem_sizes = try without_suffixes(first, second, list)
  first_stem = first[..stem_sizes.0]
  second_stem = second[..stem_sizes.1]
  size = common_tail(first_stem, second_stem, (x, y) => x == y)
  if size == 0 { return none }

  // Two different suffixes may end alike, as in dağ-lar and gel-ir. That's no rhyme either.
  if ends_in_suffix(first_stem, size, list) and ends_in_suffix(second_stem, size, list) {
    return none
  }

  :rhyme(Rhyme { repeated, stem_sizes, size })
}

// One line's side of a rhyme: the word that carries it, its sound and what was set aside after it.
pub data Ending { word: Text, sound: Text, redif: Text }

fn Rhyme.ending(self, line: [Word], stem_size: Size) -> Ending {
  spelling = @word(line).letters
  var redif = line.last_items(@repeated).map(word => letters.to_text(word.letters))
  if stem_size < spelling.size {
    redif.insert(0, "-" + letters.to_text(spelling[stem_size..]))
  }

  Ending {
    word: letters.to_text(spelling),
    sound: "-" + letters.to_text(spelling[stem_size - @size..stem_size]),
    redif: redif.join(" "),
  }
}

// Takes the lines that `compare` was given.
pub fn Rhyme.endings(self, a: [Word], b: [Word]) -> (Ending, Ending) {
  (@ending(a, @stem_sizes.0), @ending(b, @stem_sizes.1))
}
