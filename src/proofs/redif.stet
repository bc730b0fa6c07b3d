// Lemmas for the claims on readings.
part of redif

proof fn one_step_further(last: Reading, next: Reading, a: [Word], b: [Word], list: Suffixes) {
  require last.is_possible(a, b, list), last.leads_to(next, a, b, list)
  claim next.is_possible(a, b, list)
}

spec fn is_closed(found: [Reading], a: [Word], b: [Word], list: Suffixes) -> Bool {
  found.has(start) and every last in found {
    every next: Reading {
      if last.leads_to(next, a, b, list) { found.has(next) }
    }
  }
}

proof fn possible_is_found(
  found: [Reading],
  reading: Reading,
  a: [Word],
  b: [Word],
  list: Suffixes,
) {
  require is_closed(found, a, b, list), reading.is_possible(a, b, list)
  claim found.has(reading)
  decreases (reading.first.words, reading.first.letters)

  prove every last: Reading {
    if last.is_possible(a, b, list) and last.leads_to(reading, a, b, list) { found.has(reading) }
  } by {
    possible_is_found(found, last, a, b, list)
  }
}
