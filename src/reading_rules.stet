// What the claims mean by a reading, in terms of the list alone. None of this is run.
part of redif

// The letters that come before the redif, in the word where it begins.
pub spec fn Redif.leaves(self, line: [Word]) -> [Char] {
  if @words >= line.size { return [] }
  spelling = line[line.size - 1 - @words].letters
  spelling[..max(spelling.size - @letters, 0)]
}

// How many letters of the stem are left by a longer redif. It's none unless that redif ends in the
// stem or just before it.
pub spec fn Redif.kept_by(self, next: Redif, stem: [Char]) -> Int? {
  if next.words == @words + 1 and next.letters == 0 { return 0 }
  kept = stem.size - (next.letters - @letters)
  if next.words == @words and 0 < kept < stem.size { kept } else { none }
}

// The suffix that can come off one of the two stems to leave `kept` letters.
pub spec fn Reading.suffix_after(self, stem: [Char], kept: Int, list: Suffixes) -> Int? {
  if @first.letters == 0 or @second.letters == 0 {
    if list.listed_particle(stem) is some(suffix) {
      return if kept == 0 { suffix } else { none }
    }
  }

  if not (0 < kept < stem.size) { return none }
  if list.listed_suffix(stem[kept..]) is some(suffix) and list.allows(stem, suffix, kept) {
    suffix
  } else {
    none
  }
}

// Whether the stems are whole words, and are the same word, or a particle and a form of its suffix.
pub spec fn Reading.repeats(self, x: [Char], y: [Char], list: Suffixes) -> Bool {
  (@first.letters == 0 or @second.letters == 0)
    and (x == y
      or list.listed_suffix(x) == list.listed_suffix(y)
        and (list.listed_particle(x) is not none or list.listed_particle(y) is not none))
}

// Whether `next` sets aside one more thing that both lines have: a word, or else a suffix.
pub spec fn Reading.leads_to(self, next: Reading, a: [Word], b: [Word], list: Suffixes) -> Bool {
  opaque
  (x, y) = (@first.leaves(a), @second.leaves(b))
  if x.size == 0 or y.size == 0 { return false }
  m = @first.kept_by(next.first, x) else return false
  n = @second.kept_by(next.second, y) else return false
  if @repeats(x, y, list) { return m == 0 and n == 0 }
  @suffix_after(x, m, list) is not none and @suffix_after(x, m, list) == @suffix_after(y, n, list)
}

// Whether the lines can be read this way, by setting aside one shared thing after another.
pub spec fn Reading.is_possible(self, a: [Word], b: [Word], list: Suffixes) -> Bool {
  decreases (@first.words, @first.letters)

  self == start or any last: Reading {
    (last.first.words < @first.words
        or last.first.words == @first.words and last.first.letters < @first.letters)
      and last.is_possible(a, b, list)
      and last.leads_to(self, a, b, list)
  }
}

// Whether this reading is preferred to another, and keeps what the other would protect.
pub spec fn Reading.beats(self, other: Reading, a: [Word], b: [Word], list: Suffixes) -> Bool {
  more_words = @first.words + @second.words - other.first.words - other.second.words
  if more_words != 0 { return more_words > 0 }

  more_in_a = @first.letters - other.first.letters
  more_in_b = @second.letters - other.second.letters
  root_in_a = list.lists_root(other.first.leaves(a))
  root_in_b = list.lists_root(other.second.leaves(b))
  if list.lists_root(@first.leaves(a)) or list.lists_root(@second.leaves(b)) {
    cuts_root = root_in_a and more_in_a > 0 or root_in_b and more_in_b > 0
    not cuts_root and (more_in_a + more_in_b < 0 or not (root_in_a or root_in_b))
  } else {
    not (root_in_a or root_in_b) and more_in_a >= 0 and more_in_b >= 0 and more_in_a + more_in_b > 0
  }
}

// At most one reading is the best. If they dispute each other, none is.
pub spec fn Reading.is_best(self, a: [Word], b: [Word], list: Suffixes) -> Bool {
  @is_possible(a, b, list) and every other: Reading {
    if other != self and other.is_possible(a, b, list) { @beats(other, a, b, list) }
  }
}

// The same reading, of the lines in the other order.
pub spec fn Reading.mirrored(self) -> Reading { Reading { first: @second, second: @first } }
