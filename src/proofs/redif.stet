// Lemmas for the claims on readings.
part of redif

proof fn one_step_further(last: Reading, next: Reading, a: [Word], b: [Word], list: Suffixes) {
  require last.is_possible(a, b, list), last.leads_to(next, a, b, list)
  claim next.is_possible(a, b, list)
}

spec fn is_closed(found: [Reading], a: [Word], b: [Word], list: Suffixes) -> Bool {
  found.has(start) and every last in found {
    every next: Reading {
      if last.leads_to(next, a, b, list) { found.has(next) }
    }
  }
}

proof fn possible_is_found(
  found: [Reading],
  reading: Reading,
  a: [Word],
  b: [Word],
  list: Suffixes,
) {
  require is_closed(found, a, b, list), reading.is_possible(a, b, list)
  claim found.has(reading)
  decreases (reading.first.words, reading.first.letters)

  prove every last: Reading {
    if last.is_possible(a, b, list) and last.leads_to(reading, a, b, list) { found.has(reading) }
  } by {
    possible_is_found(found, last, a, b, list)
  }
}

// With an even list, each step takes as many letters from one line as from the other. So readings
// that set aside as many words differ only in how far they go, and the rank tells them apart.
spec fn Reading.is_in_step_with(self, other: Reading) -> Bool {
  @first.words + @second.words != other.first.words + other.second.words
    or @first.words == other.first.words
      and @first.letters - other.first.letters == @second.letters - other.second.letters
}

// How many letters a line's last `count` words have.
spec fn letters_in_last(line: [Word], count: Int) -> Int {
  if count <= 0 or count > line.size { return 0 }
  letters_in_last(line, count - 1) + line[line.size - count].letters.size
}

spec fn Redif.length(self, line: [Word]) -> Int { letters_in_last(line, @words) + @letters }

// Whether the redif is within the line, and every word that it reaches has letters.
spec fn Redif.fits(self, line: [Word]) -> Bool {
  @words <= line.size
    and (@letters == 0
      or @words < line.size and @letters < line[line.size - 1 - @words].letters.size)
    and every at in line.size - @words..line.size { line[at].letters.size > 0 }
}

// Whether as many letters are set aside from one line as from the other.
spec fn Reading.is_level(self, a: [Word], b: [Word]) -> Bool {
  @first.fits(a) and @second.fits(b) and @first.length(a) == @second.length(b)
}

proof fn possible_is_level(reading: Reading, a: [Word], b: [Word], list: Suffixes) {
  require list.is_even(), reading.is_possible(a, b, list)
  claim reading.is_level(a, b)
  decreases (reading.first.words, reading.first.letters)

  prove every last: Reading {
    if last.is_possible(a, b, list) and last.leads_to(reading, a, b, list) {
      reading.is_level(a, b)
    }
  } by {
    possible_is_level(last, a, b, list)
  }
}

proof fn more_words_have_more_letters(line: [Word], few: Int, many: Int) {
  require 0 <= few <= many <= line.size
  claim letters_in_last(line, few) <= letters_in_last(line, many)
}

proof fn more_words_are_longer(x: Redif, y: Redif, line: [Word]) {
  require x.fits(line), y.fits(line)
  claim if x.words < y.words { x.length(line) < y.length(line) }

  if x.words < y.words { more_words_have_more_letters(line, x.words + 1, y.words) }
}

proof fn even_list_keeps_step(x: Reading, y: Reading, a: [Word], b: [Word], list: Suffixes) {
  require list.is_even(), x.is_possible(a, b, list), y.is_possible(a, b, list)
  claim x.is_in_step_with(y)

  possible_is_level(x, a, b, list)
  possible_is_level(y, a, b, list)
  more_words_are_longer(x.first, y.first, a)
  more_words_are_longer(y.first, x.first, a)
  more_words_are_longer(x.second, y.second, b)
  more_words_are_longer(y.second, x.second, b)
}

pub proof fn nothing_to_set_aside(a: [Word], b: [Word], list: Suffixes) {
  require every next: Reading { not start.leads_to(next, a, b, list) }
  claim start.is_best(a, b, list)

  prove every other: Reading {
    if other.is_possible(a, b, list) { other == start }
  } by {
    possible_is_found([start], other, a, b, list)
  }
}

proof fn possible_mirrors(reading: Reading, a: [Word], b: [Word], list: Suffixes) {
  require reading.is_possible(a, b, list)
  claim reading.mirrored().is_possible(b, a, list)
  decreases (reading.first.words, reading.first.letters)

  prove every last: Reading {
    if last.is_possible(a, b, list) and last.leads_to(reading, a, b, list) {
      reading.mirrored().is_possible(b, a, list)
    }
  } by {
    possible_mirrors(last, a, b, list)
  }
}

pub proof fn best_mirrors(best: Reading, a: [Word], b: [Word], list: Suffixes) {
  require best.is_best(a, b, list)
  claim best.mirrored().is_best(b, a, list)

  possible_mirrors(best, a, b, list)
  prove every other: Reading {
    if other != best.mirrored() and other.is_possible(b, a, list) {
      best.mirrored().beats(other, b, a, list)
    }
  } by {
    // A rival in the other order would be a rival in this one.
    possible_mirrors(other, b, a, list)
  }
}
