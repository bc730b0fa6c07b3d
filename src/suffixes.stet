// The list of suffixes that are set aside at line ends. suffixes.txt describes its format.
import unicode
import ./letters
import ./plain_text

pub const built_in_text: [u8] = embed "suffixes.txt"

// `forms` gives the line of the list that each form is on, which identifies its suffix.
pub type Suffixes { forms: Map<List<Char>, Int>, roots: Set<List<Char>>, longest_entry: Size }
  // So a lookup that's skipped for a longer word misses nothing.
  claim every form, _ in @forms { form.size <= @longest_entry }
  claim every root in @roots { root.size <= @longest_entry }

// The claims read the list through these two, which take no shortcuts.
pub spec fn Suffixes.lists_root(self, word: [Char]) -> Bool { @roots.has(word) }

pub spec fn Suffixes.listed_suffix(self, form: [Char]) -> Int? { @forms.get(form) }

// Whether each suffix's forms are all of one length, as in the built-in list.
pub spec fn Suffixes.is_even(self) -> Bool {
  every x, suffix in @forms {
    every y, other in @forms {
      if suffix == other { x.size == y.size }
    }
  }
}

pub type Problem = not_utf8 | not_letters(line_number: Int) | listed_twice(line_number: Int)

pub Problem is Shown {
  fn text(self) -> Text {
    match self {
      :not_utf8 => plain_text.not_utf8_message
      :not_letters(number) => "line {number} isn't letters separated by spaces or commas"
      :listed_twice(number) => "line {number} has a form that's already on an earlier line"
    }
  }
}

// A suffix is often written with a hyphen before it.
fn spelling_of(entry: Str) -> List<Char>? {
  bare = entry.trim_prefix("-")
  spelling = letters.of(bare)
  if not spelling.is_empty() and spelling.size == letters.characters(bare).size {
    spelling
  } else {
    none
  }
}

pub fn parse(bytes: [u8]) -> Suffixes {
  lines = plain_text.utf8_lines(bytes) else fail Problem.not_utf8
  var list = Suffixes { forms: Map(), roots: Set(), longest_entry: 0 }
  for at, line in lines {
    entries = line.cut('#').0.trim_prefix("=").replace(",", " ")
    for entry in unicode.words(entries) {
      spelling = spelling_of(entry) else fail Problem.not_letters(at + 1)
      list.longest_entry = max(list.longest_entry, spelling.size)
      if line.starts_with("=") {
        list.roots.add(spelling)
      } else if list.forms.get_or_insert(spelling, at) != at {
        fail Problem.listed_twice(at + 1)
      }
    }
  }

  list
}

pub fn built_in() -> Suffixes {
  parse(built_in_text) catch e { panic("the built-in list is wrong: {e}") }
}

pub fn Suffixes.is_root(self, word: [Char]) -> Bool {
  claim result == @lists_root(word)

  word.size <= @longest_entry and @roots.has(word)
}

fn has_vowel(spelling: [Char]) -> Bool { spelling.any(letter => letters.is_vowel(letter)) }

// Very few Turkish roots end at their first vowel, so "güler" is gül-er and not gü-ler.
pub spec fn Suffixes.is_stem(self, stem: [Char]) -> Bool {
  @lists_root(stem)
    or any at in 0..stem.size - 1 { stem[at] is 'a' | 'e' | 'ı' | 'i' | 'o' | 'ö' | 'u' | 'ü' }
}

fn Suffixes.can_be_stem(self, stem: [Char]) -> Bool {
  require not stem.is_empty()
  claim result == @is_stem(stem)

  // The end is searched first, so that a very long word isn't read from its start at every cut.
  before = stem[..stem.size - 1]
  @is_root(stem) or has_vowel(before.last_items(@longest_entry)) or has_vowel(before)
}

// Whether the word is diyor or yiyor cut after one letter, or diy… or yiy… cut after two.
pub spec fn cuts_after_de_or_ye(word: [Char], stem_size: Int) -> Bool {
  stem_size == 1 and word is ['d' | 'y', 'i', 'y', 'o', 'r']
    or stem_size == 2 and word is ['d' | 'y', 'i', 'y', ..]
}

// The verbs de and ye are spelled di and yi before a y, and -iyor takes that i for its own. As
// listed roots, they would lose other suffixes too, and "dile" would be read as di-le.
fn is_de_or_ye(stem: [Char], ending: [Char]) -> Bool {
  match stem {
    ['d' | 'y'] => ending is ['i', 'y', 'o', 'r']
    ['d' | 'y', 'i'] => ending is ['y', ..]
    else => false
  }
}

// One way to take a suffix off a word, which leaves the first `stem_size` letters.
pub data Cut { suffix: Int, stem_size: Size }

// Whether the word is a stem and then a listed form of this suffix, and is no listed root itself.
pub spec fn Suffixes.allows(self, word: [Char], suffix: Int, stem_size: Int) -> Bool {
  0 < stem_size < word.size
    and @listed_suffix(word[stem_size..]) == suffix
    and (@is_stem(word[..stem_size]) or cuts_after_de_or_ye(word, stem_size))
    and not @lists_root(word)
}

// Returns each way to take one listed suffix off a word, longest suffix first.
pub fn Suffixes.cuts(self, word: [Char]) -> List<Cut> {
  claim every cut in result { @allows(word, cut.suffix, cut.stem_size) }
  claim every kept in 1..word.size {
    if @listed_suffix(word[kept..]) is some(suffix) and @allows(word, suffix, kept) {
      result.has(Cut { suffix, stem_size: kept })
    }
  }

  var found = List<Cut>()
  if @is_root(word) { return found }
  for stem_size in max(word.size - @longest_entry, 1)..word.size {
    (stem, ending) = (word[..stem_size], word[stem_size..])
    if @forms.get(ending) is some(suffix) and (@can_be_stem(stem) or is_de_or_ye(stem, ending)) {
      found.push(Cut { suffix, stem_size })
    }
  }

  found
}

// Whether a word's last `count` letters lie within suffixes that could come off it, one or several
// in a row.
pub spec fn Suffixes.ends_in_suffixes(self, word: [Char], count: Int) -> Bool {
  decreases word.size

  count <= 0 or any kept in 1..word.size {
    @listed_suffix(word[kept..]) is some(suffix)
      and @allows(word, suffix, kept)
      and @ends_in_suffixes(word[..kept], count - (word.size - kept))
  }
}

// Every row of suffixes is tried, so `count` should be small.
pub fn Suffixes.cover(self, word: [Char], count: Int) -> Bool {
  claim result == @ends_in_suffixes(word, count)

  if count <= 0 { return true }
  for cut in @cuts(word) {
    if @cover(word[..cut.stem_size], count - (word.size - cut.stem_size)) { return true }
  }

  false
}

// The size is tested first, so that a very long word isn't hashed again after each cut.
fn Suffixes.spelled_as(self, word: [Char]) -> Int? {
  if word.size <= @longest_entry { @forms.get(word) } else { none }
}

// Whether two whole words are forms of one suffix, as the particles "mı" and "mi" are.
pub fn Suffixes.are_one_suffix(self, a: [Char], b: [Char]) -> Bool {
  claim result == (@listed_suffix(a) is not none and @listed_suffix(a) == @listed_suffix(b))

  @spelled_as(a) is some(suffix) and @spelled_as(b) == suffix
}

// The suffixes that Turkish writes apart. Other words, such as "yan", are only spelled like one.
const particle_text = """
  da de
  ki
  mı mi mu mü
  mısın misin musun müsün
  mıyım miyim muyum müyüm
  mıyız miyiz muyuz müyüz
  mısınız misiniz musunuz müsünüz
  mıdır midir mudur müdür
  mıydı miydi muydu müydü
  mıydım miydim muydum müydüm
  mıydın miydin muydun müydün
  mıydık miydik muyduk müydük
  mıydınız miydiniz muydunuz müydünüz
  mıydılar miydiler muydular müydüler
  mıymış miymiş muymuş müymüş
  mıymışım miymişim muymuşum müymüşüm
  mıymışsın miymişsin muymuşsun müymüşsün
  mıymışız miymişiz muymuşuz müymüşüz
  mıymışsınız miymişsiniz muymuşsunuz müymüşsünüz
  mıymışlar miymişler muymuşlar müymüşler
  mıysa miyse muysa müyse
  """

const particles: Set<List<Char>> = Set.of(particle_text.words().map(word => word.char_list()))

// The suffix that a whole word is, if it's a particle and the list has it.
pub spec fn Suffixes.listed_particle(self, word: [Char]) -> Int? {
  if particles.has(word) { @listed_suffix(word) } else { none }
}

pub fn Suffixes.particle(self, word: [Char]) -> Int? {
  claim result == @listed_particle(word)

  suffix = try @spelled_as(word)
  if particles.has(word) { suffix } else { none }
}
