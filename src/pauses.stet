// Finds where the lines of a meter pause (durak).
import ./meter { Share }
import ./words { Word }

// The syllables in each part of a line, such as [6, 5].
pub type Pattern = List<Int> where it.size >= 2

// The patterns of folk verse, in order of preference. Any other split in two is tried after these.
const customary: List<Pattern> = [
  [4, 3],
  [3, 4],
  [4, 4],
  [5, 3],
  [3, 5],
  [5, 4],
  [4, 5],
  [6, 3],
  [3, 3, 3],
  [5, 5],
  [6, 4],
  [6, 5],
  [4, 4, 3],
  [6, 6],
  [7, 5],
  [4, 4, 4],
  [8, 5],
  [4, 4, 5],
  [7, 7],
  [8, 7],
  [8, 8],
]

// Folk poets move freely between the two patterns of a pair within one poem.
const mixed: List<List<Pattern>> = [[[4, 3], [3, 4]], [[4, 4], [5, 3]], [[6, 5], [4, 4, 3]]]

// Whether one word ends and another begins after this many syllables.
pub spec fn has_break(line: [Word], syllables: Int) -> Bool {
  any at in 1..line.size { words.vowels_in(line[..at]) == syllables }
}

pub spec fn fits(line: [Word], pattern: [Int]) -> Bool {
  every parts in 1..pattern.size { has_break(line, pattern[..parts].sum()) }
}

pub spec fn fits_one_of(line: [Word], patterns: [Pattern]) -> Bool {
  any pattern in patterns { fits(line, pattern) }
}

pub spec fn fitting(lines: [List<Word>], patterns: [Pattern]) -> Int {
  lines.count(line => fits_one_of(line, patterns))
}

// Whether each of the pattern's pauses is between two words, and `found` says before which.
pub spec fn are_places(found: [Int], line: [Word], pattern: [Int]) -> Bool {
  found.size == pattern.size - 1 and every i, at in found {
    0 < at < line.size and words.vowels_in(line[..at]) == pattern[..i + 1].sum()
  }
}

// Returns how many words come before a pause after this many syllables, if a word ends there.
fn word_break(line: [Word], syllables: Int) -> Int? {
  claim if result is some(at) {
    0 < at < line.size and words.vowels_in(line[..at]) == syllables
  }

  claim if result is none {
    every at in 1..line.size { words.vowels_in(line[..at]) != syllables }
  }

  claim (result is not none) == has_break(line, syllables)

  var total = 0
  for at, word in line {
    if at > 0 and total == syllables { return at }
    total += word.syllables()
  }

  none
}

// Returns the position of the word that follows each pause, or none if a pause would cut a word.
pub fn places(line: [Word], pattern: Pattern) -> List<Int>? {
  claim (result is not none) == fits(line, pattern)
  claim if result is some(found) { are_places(found, line, pattern) }

  var found = List<Int>(), total = 0
  for i in 0..pattern.size - 1 {
    total += pattern[i]
    found.push(try word_break(line, total))
  }

  found
}

// Returns the places of the first of these patterns that the line allows.
pub fn first_places(line: [Word], patterns: [Pattern]) -> List<Int>? {
  claim (result is not none) == fits_one_of(line, patterns)
  claim if result is some(found) {
    any pattern in patterns {
      places(line, pattern) == found and are_places(found, line, pattern)
    }
  }

  for pattern in patterns {
    if places(line, pattern) is some(found) { return found }
  }

  none
}

fn lines_that_fit(lines: [List<Word>], patterns: [Pattern]) -> Size {
  claim result == fitting(lines, patterns)

  lines.count(line => first_places(line, patterns) is not none)
}

// Returns the split in two that most lines allow, and of equals the most even. A part of one
// syllable is too short to be heard as one.
fn commonest_split(lines: [List<Word>], syllables: Int) -> Pattern? {
  var breaks = Map<Int, Int>()
  for line in lines {
    var total = 0
    for word in line {
      total += word.syllables()
      if word.syllables() > 0 and 2 <= total <= syllables - 2 { breaks.increment(total) }
    }
  }

  first = try breaks.keys().max_by(at => (breaks[at], -(2 * at - syllables).abs(), at))
  [first, syllables - first]
}

// Returns the poem's pattern, or two if it mixes them, or none if its pauses aren't regular.
// `lines` are those that keep the meter, which has this many syllables.
pub fn find(lines: [List<Word>], syllables: Int, share: Share) -> List<Pattern> {
  claim result.is_empty() or lines_that_fit(lines, result) * 100 >= lines.size * share

  var choices = List<List<Pattern>>()
  usual = customary.filter(pattern => pattern.sum() == syllables)
  if usual.max_by(pattern => lines_that_fit(lines, [pattern])) is some(best) {
    choices.push([best])
  }

  choices.append(mixed.filter(pair => pair[0].sum() == syllables))
  if commonest_split(lines, syllables) is some(split) { choices.push([split]) }
  for choice in choices {
    if share.is_met(lines_that_fit(lines, choice), lines.size) { return choice }
  }

  []
}

// Such as "6+5", or "6+5 or 4+4+3".
pub fn describe(patterns: [Pattern]) -> Text {
  patterns.map(pattern => pattern.map(part => "{part}").join("+")).join(" or ")
}
