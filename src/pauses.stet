// Finds where the lines of a meter pause (durak).
import ./meter { Share }
import ./words { Word }

// The syllables in each part of a line, such as [6, 5].
pub type Pattern = List<Int> where it.size >= 2

// The patterns of folk verse, in order of preference. Any other split in two is tried after these.
// A line that fits 3+3+3 also fits 6+3, so the finer pattern has to come first, or it never wins.
const customary: List<Pattern> = [
  [4, 3],
  [3, 4],
  [4, 4],
  [5, 3],
  [3, 5],
  [5, 4],
  [4, 5],
  [3, 3, 3],
  [6, 3],
  [5, 5],
  [6, 4],
  [6, 5],
  [4, 4, 3],
  [6, 6],
  [7, 5],
  [4, 4, 4],
  [4, 4, 5],
  [8, 5],
  [7, 7],
  [8, 7],
  [8, 8],
]

// Folk poets move freely between the two patterns of a pair within one poem.
const mixed: List<List<Pattern>> = [[[4, 3], [3, 4]], [[4, 4], [5, 3]], [[6, 5], [4, 4, 3]]]

// Whether one word ends and another begins after this many syllables.
pub spec fn has_break(line: [Word], syllables: Int) -> Bool {
  any at in 1..line.size { words.vowels_in(line[..at]) == syllables }
}

pub spec fn fits(line: [Word], pattern: [Int]) -> Bool {
  every parts in 1..pattern.size { has_break(line, pattern[..parts].sum()) }
}

pub spec fn fits_one_of(line: [Word], patterns: [Pattern]) -> Bool {
  any pattern in patterns { fits(line, pattern) }
}

pub spec fn fitting(lines: [List<Word>], patterns: [Pattern]) -> Int {
  lines.count(line => fits_one_of(line, patterns))
}

pub spec fn splitting(lines: [List<Word>], first: Int) -> Int {
  lines.count(line => has_break(line, first))
}

pub spec fn all_keep(lines: [List<Word>], syllables: Int) -> Bool {
  every line in lines { words.vowels_in(line) == syllables }
}

// Whether each of the pattern's pauses is between two words, and `found` says before which.
pub spec fn are_places(found: [Int], line: [Word], pattern: [Int]) -> Bool {
  found.size == pattern.size - 1 and every i, at in found {
    0 < at < line.size and words.vowels_in(line[..at]) == pattern[..i + 1].sum()
  }
}

// Returns how many words come before a pause after this many syllables, if a word ends there.
fn word_break(line: [Word], syllables: Int) -> Int? {
  claim if result is some(at) {
    0 < at < line.size and words.vowels_in(line[..at]) == syllables
  }

  claim (result is not none) == has_break(line, syllables)

  var total = 0
  for at, word in line {
    if at > 0 and total == syllables { return at }
    total += word.syllables()
  }

  none
}

// Returns the position of the word that follows each pause, or none if a pause would cut a word.
pub fn places(line: [Word], pattern: Pattern) -> List<Int>? {
  claim (result is not none) == fits(line, pattern)
  claim if result is some(found) { are_places(found, line, pattern) }

  var found = List<Int>(), total = 0
  for i in 0..pattern.size - 1 {
    total += pattern[i]
    found.push(try word_break(line, total))
  }

  found
}

// Returns the places of the first of these patterns that the line allows.
pub fn first_places(line: [Word], patterns: [Pattern]) -> List<Int>? {
  claim (result is not none) == fits_one_of(line, patterns)
  claim if result is some(found) {
    any pattern in patterns {
      places(line, pattern) == found and are_places(found, line, pattern)
    }
  }

  for pattern in patterns {
    if places(line, pattern) is some(found) { return found }
  }

  none
}

fn lines_that_fit(lines: [List<Word>], patterns: [Pattern]) -> Size {
  claim result == fitting(lines, patterns)

  lines.count(line => first_places(line, patterns) is not none)
}

// Adds one for each number of syllables after which the line could be split.
fn count_breaks(edit breaks: Map<Int, Int>, line: [Word], syllables: Int) {
  claim every first, _ in breaks { (old breaks).has(first) or 2 <= first <= syllables - 2 }
  claim if words.vowels_in(line) == syllables {
    every first in 2..syllables - 1 {
      (breaks.get(first) else 0)
        == ((old breaks).get(first) else 0) + if has_break(line, first) { 1 } else { 0 }
    }
  }

  var total = 0
  for at, word in line {
    invariant total == words.vowels_in(line[..at])
    invariant every first in 2..syllables - 1 {
      (breaks.get(first) else 0)
        == ((old breaks).get(first) else 0)
          + if any end in 1..=at { words.vowels_in(line[..end]) == first } { 1 } else { 0 }
    }

    total += word.syllables()
    if word.syllables() > 0 and 2 <= total <= syllables - 2 { breaks.get_or_insert(total, 0) += 1 }
  }
}

// Returns the split in two that most lines allow, and of equals the most even. A part of one
// syllable is too short to be heard as one.
fn commonest_split(lines: [List<Word>], syllables: Int) -> Pattern? {
  claim if result is some(split) {
    split.size == 2 and split[0] >= 2 and split[1] >= 2 and split[0] + split[1] == syllables
  }

  claim if all_keep(lines, syllables) {
    every first in 2..syllables - 1 {
      splitting(lines, first) <= if result is some(split) { splitting(lines, split[0]) } else { 0 }
    }
  }

  var breaks = Map<Int, Int>()
  for done, line in lines {
    invariant every first, _ in breaks { 2 <= first <= syllables - 2 }
    invariant if all_keep(lines, syllables) {
      every first in 2..syllables - 1 {
        (breaks.get(first) else 0) == splitting(lines[..done], first)
      }
    }

    count_breaks(edit breaks, line, syllables)
  }

  first = try breaks.keys().max_by(at => (breaks[at], -(2 * at - syllables).abs(), at))
  [first, syllables - first]
}

// Whether enough lines fit a customary pattern, a customary mix, or a split in two.
pub spec fn have_regular_pause(lines: [List<Word>], syllables: Int, share: Int) -> Bool {
  needed = lines.size * share
  (any pattern in customary {
    pattern.sum() == syllables and fitting(lines, [pattern]) * 100 >= needed
  })
    or (any pair in mixed {
      pair[0].sum() == syllables and fitting(lines, pair) * 100 >= needed
    })
    or any first in 2..syllables - 1 { splitting(lines, first) * 100 >= needed }
}

proof fn split_fits(lines: [List<Word>], split: Pattern) {
  require split.size == 2
  claim fitting(lines, [split]) == splitting(lines, split[0])
}

// Returns the poem's pattern, or two if it mixes them, or none if its pauses aren't regular.
// `lines` are those that keep the meter, which has this many syllables.
pub fn find(lines: [List<Word>], syllables: Int, share: Share) -> List<Pattern> {
  claim result.is_empty() or fitting(lines, result) * 100 >= lines.size * share
  claim every pattern in result { pattern.sum() == syllables }
  claim if lines.size > 0 and all_keep(lines, syllables) {
    result.is_empty() == not have_regular_pause(lines, syllables, share)
  }

  // If enough lines fit a customary pattern, the one that most of them fit is taken.
  claim every pattern in customary {
    if pattern.sum() == syllables and fitting(lines, [pattern]) * 100 >= lines.size * share {
      result.size == 1
        and customary.has(result[0])
        and fitting(lines, result) >= fitting(lines, [pattern])
    }
  }

  var choices = List<List<Pattern>>()
  usual = customary.filter(pattern => pattern.sum() == syllables)
  if usual.max_by(pattern => lines_that_fit(lines, [pattern])) is some(best) {
    choices.push([best])
  }

  choices.append(mixed.filter(pair => pair[0].sum() == syllables))
  if commonest_split(lines, syllables) is some(split) {
    proof split_fits(lines, split)
    choices.push([split])
  }

  // The code only tests a mix's first pattern. Without this step, the proof takes minutes.
  prove every pair in mixed {
    every pattern in pair { pattern.sum() == pair[0].sum() }
  }

  for choice in choices {
    if share.is_met(lines_that_fit(lines, choice), lines.size) { return choice }
  }

  []
}

// Such as "6+5", or "6+5 or 4+4+3".
pub fn describe(patterns: [Pattern]) -> Text {
  patterns.map(pattern => pattern.map(part => "{part}").join("+")).join(" or ")
}
