// A lemma for the claim on the order of two lines.
part of rhyme

proof fn echoes_mirror(a: [Word], b: [Word], list: Suffixes) {
  claim every found: Rhyme {
    if found.is_heard_in(a, b, list) { found.mirrored().is_heard_in(b, a, list) }
  }

  claim if is_refrain(a, b, list) { is_refrain(b, a, list) }

  // The rest of the rule treats the two lines alike, so it all rests on the best reading.
  prove every reading: Reading {
    if reading.is_best(a, b, list) { reading.mirrored().is_best(b, a, list) }
  } by {
    redif.best_mirrors(reading, a, b, list)
  }
}
