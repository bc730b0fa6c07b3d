// Finds what two lines repeat at their ends (redif): first whole words, and then suffixes.
part reading_rules, proofs/redif

import ./suffixes { Cut, Suffixes }
import ./words { Word }

// What's set aside from one line: its last `words` words, and `letters` of the word before them.
// The two lines' redifs may differ in both, as gönül-de and gül de do.
pub data Redif { words: Size, letters: Size }

pub fn Redif.word(self, line: [Word]) -> read Word { line[line.size - 1 - @words] }

// What's left of that word. It's empty if the whole line is set aside.
pub fn Redif.stem(self, line: [Word]) -> [Char] {
  claim result == @leaves(line)

  if @words == line.size { return [] }
  spelling = @word(line).letters
  spelling[..spelling.size - @letters]
}

// Sets aside all but the first `kept` letters of the stem.
fn Redif.keeping(self, stem: [Char], kept: Size) -> Redif {
  claim if kept < stem.size { @kept_by(result, stem) == kept }

  if kept == 0 { return Redif { words: @words + 1, letters: 0 } }
  Redif { words: @words, letters: @letters + stem.size - kept }
}

// One way to read the ends of two lines as words and suffixes that they share.
pub data Reading { first: Redif, second: Redif }

fn Reading.words(self) -> Int { @first.words + @second.words }

fn Reading.letters(self) -> Int { @first.letters + @second.letters }

// If just one word is cut, it has lost a suffix that the other line writes apart, as a particle.
// What's left of it then counts as a whole word.
fn Reading.leaves_whole_words(self) -> Bool { @first.letters == 0 or @second.letters == 0 }

// Returns the suffix that one of the two stems is, if it's a whole word and a particle.
pub fn Reading.particle(self, stem: [Char], list: Suffixes) -> Int? {
  if @leaves_whole_words() { list.particle(stem) } else { none }
}

// Returns each way to take a suffix off one of the two stems. A particle only comes off whole.
pub fn Reading.cuts(self, stem: [Char], list: Suffixes) -> List<Cut> {
  claim every cut in result { @suffix_after(stem, cut.stem_size, list) == cut.suffix }
  claim every kept in 0..=stem.size {
    if @suffix_after(stem, kept, list) is some(suffix) {
      result.has(Cut { suffix, stem_size: kept })
    }
  }

  if @particle(stem, list) is some(suffix) { return [Cut { suffix, stem_size: 0 }] }
  list.cuts(stem)
}

pub spec fn share_a_suffix(a: [Cut], b: [Cut]) -> Bool {
  any x in a {
    any y in b { x.suffix == y.suffix }
  }
}

// Whether no letters are set aside from a word that's a particle, unless all of it is.
pub spec fn Redif.spares_particle(self, line: [Word], list: Suffixes) -> Bool {
  @letters == 0
    or @words < line.size and list.particle(line[line.size - 1 - @words].letters) is none
}

pub spec fn Reading.spares_particles(self, a: [Word], b: [Word], list: Suffixes) -> Bool {
  @first.spares_particle(a, list) and @second.spares_particle(b, list)
}

// One particle is enough, since the other may be misspelled, as in "ağaç ta" and "saç da".
fn are_one_word(x: [Char], y: [Char], list: Suffixes) -> Bool {
  if x == y { return true }
  list.are_one_suffix(x, y) and (list.particle(x) is not none or list.particle(y) is not none)
}

// Returns each way to set aside one more word or suffix.
pub fn Reading.next(self, a: [Word], b: [Word], list: Suffixes) -> List<Reading> {
  claim if result.is_empty() {
    not share_a_suffix(@cuts(@first.stem(a), list), @cuts(@second.stem(b), list))
  }

  // Each step sets more aside, and none cuts a root.
  claim every next in result {
    next.words() > @words()
      or next.words() == @words() and next.letters() > @letters() and not @leaves_root(a, b, list)
  }

  claim if @spares_particles(a, b, list) {
    every next in result { next.spares_particles(a, b, list) }
  }

  claim every next in result { @leads_to(next, a, b, list) }
  claim every next: Reading {
    if @leads_to(next, a, b, list) { result.has(next) }
  }

  x = @first.stem(a)
  y = @second.stem(b)
  if x.is_empty() or y.is_empty() { return [] }
  if @leaves_whole_words() and are_one_word(x, y, list) {
    return [Reading { first: @first.keeping(x, 0), second: @second.keeping(y, 0) }]
  }

  shared_cuts(@cuts(x, list), @cuts(y, list))
    .map(((m, n)) => Reading { first: @first.keeping(x, m), second: @second.keeping(y, n) })
}

// Returns the sizes of the two stems, for each way to cut the same suffix from both words.
fn shared_cuts(cuts: [Cut], others: [Cut]) -> List<(Size, Size)> {
  claim every (m, n) in result {
    any cut in cuts {
      any other in others {
        cut.suffix == other.suffix and (m, n) == (cut.stem_size, other.stem_size)
      }
    }
  }

  claim every cut in cuts {
    every other in others {
      if cut.suffix == other.suffix { result.has((cut.stem_size, other.stem_size)) }
    }
  }

  var found = List<(Size, Size)>()
  for cut in cuts {
    for other in others {
      if other.suffix == cut.suffix { found.push((cut.stem_size, other.stem_size)) }
    }
  }

  found
}

const nothing = Redif { words: 0, letters: 0 }
pub const start = Reading { first: nothing, second: nothing }

// Every reading is needed, since the longest suffix may lead nowhere: -ayım hides -lar-da-yım.
fn readings(a: [Word], b: [Word], list: Suffixes) -> List<Reading> {
  claim every reading in result { reading.spares_particles(a, b, list) }
  claim every reading in result {
    every next in reading.next(a, b, list) { result.has(next) }
  }

  claim every reading: Reading { result.has(reading) == reading.is_possible(a, b, list) }

  var seen = Set.of([start]), done = 0
  while done < seen.size {
    invariant done <= seen.size and seen.has(start)
    invariant every reading in seen {
      reading.is_possible(a, b, list) and reading.spares_particles(a, b, list)
    }

    invariant every at in 0..done {
      every next: Reading {
        if seen.keys()[at].leads_to(next, a, b, list) { seen.has(next) }
      }
    }

    last = seen.key_at(done)
    more = last.next(a, b, list)
    prove every next in more { next.is_possible(a, b, list) } by {
      proof one_step_further(last, next, a, b, list)
    }

    seen.extend(more)
    done += 1
  }

  found = seen.into_list()
  prove is_closed(found, a, b, list)
  prove every reading: Reading {
    if reading.is_possible(a, b, list) { found.has(reading) }
  } by {
    proof possible_is_found(found, reading, a, b, list)
  }

  found
}

fn Reading.leaves_root(self, a: [Word], b: [Word], list: Suffixes) -> Bool {
  list.is_root(@first.stem(a)) or list.is_root(@second.stem(b))
}

// Whole words come first. Then the best reading leaves a listed root and sets aside the fewest
// letters, or if none leaves a root, sets aside the most.
fn Reading.rank(self, a: [Word], b: [Word], list: Suffixes) -> (Int, Bool, Int) {
  has_root = @leaves_root(a, b, list)
  (@words(), has_root, if has_root { -@letters() } else { @letters() })
}

// Whether this reading ties with the best, leaves a root that the best cuts, or sets aside a letter
// that the best would rhyme on. That takes a list in which one suffix's forms differ in length.
fn Reading.disputes(self, best: Reading, a: [Word], b: [Word], list: Suffixes) -> Bool {
  if self == best or @words() < best.words() { return false }
  if @letters() == best.letters() and @rank(a, b, list) == best.rank(a, b, list) { return true }
  if @first.letters < best.first.letters and list.is_root(@first.stem(a)) { return true }
  if @second.letters < best.second.letters and list.is_root(@second.stem(b)) { return true }

  goes_further = @first.letters > best.first.letters or @second.letters > best.second.letters
  goes_further and not best.leaves_root(a, b, list)
}

// Returns the best reading, unless another disputes it.
pub fn find(a: [Word], b: [Word], list: Suffixes) -> Reading? {
  claim every reading: Reading { (result == reading) == reading.is_best(a, b, list) }

  // It takes an unusual list for readings to dispute each other.
  claim if list.is_even() { result is not none }

  claim if result is some(best) { readings(a, b, list).has(best) }
  claim if result is some(best) { best.next(a, b, list).is_empty() }

  // No other reading sets aside a letter of either stem, unless one of the stems is a listed root.
  claim if result is some(best) and not best.leaves_root(a, b, list) {
    every other in readings(a, b, list) {
      if other.words() >= best.words() {
        other.first.letters <= best.first.letters and other.second.letters <= best.second.letters
      }
    }
  }

  // If any reading leaves a root, so does this one, and it sets aside no more letters.
  claim if result is some(best) {
    every other in readings(a, b, list) {
      if other.words() >= best.words() and other.leaves_root(a, b, list) {
        best.leaves_root(a, b, list) and best.letters() <= other.letters()
      }
    }
  }

  // A root that another reading leaves is never cut.
  claim if result is some(best) {
    every other in readings(a, b, list) {
      if other.words() >= best.words() {
        (best.first.letters <= other.first.letters or not list.is_root(other.first.stem(a)))
          and (best.second.letters <= other.second.letters
            or not list.is_root(other.second.stem(b)))
      }
    }
  }

  all = readings(a, b, list)
  best = all.max_by(reading => reading.rank(a, b, list)) else panic("the start is a reading")
  prove if list.is_even() {
    every other in all { other.is_in_step_with(best) }
  } by {
    prove every other in all { other.is_in_step_with(best) } by {
      proof even_list_keeps_step(other, best, a, b, list)
    }
  }

  if all.any(other => other.disputes(best, a, b, list)) { none } else { best }
}
