// Lemmas for the claims on dotted and dotless i.
part of letters

// A text has only one list of characters, so it's the one that the code finds.
proof fn written_is_read(x: [Char], text: Str) {
  require are_written_in(x, text)
  claim if characters(text) returns found { found == x }
}

// With no ligature, spelling out only encodes the characters again.
proof fn spelled_as_written(written: [Char]) {
  require every c in written { not is_ligature(c) }
  claim is_utf8(spelled_out(written))
  claim utf8_chars(spelled_out(written)) == written.map(c => Int(u32(c)))
  decreases written.size

  if written.size > 0 {
    before = written[..written.size - 1]
    spelled_as_written(before)
    utf8_push(spelled_out(before), Int(u32(written[written.size - 1])))
  }
}

// If `f` leaves out the same places of two lists, any difference in what it keeps shows.
proof fn kept_in_step<T: Exact>(x: [Char], y: [Char], f: fn(Char) -> T?) {
  require x.size == y.size, every at, c in x { (f(c) is none) == (f(y[at]) is none) }
  claim x.filter_map(f).size == y.filter_map(f).size
  claim identical(x.filter_map(f), y.filter_map(f))
    == every at, c in x { identical(f(c), f(y[at])) }
  decreases x.size

  if x.size > 0 { kept_in_step(x[..x.size - 1], y[..y.size - 1], f) }
}

// The same, once the gaps between words are taken out too.
proof fn gaps_in_step(x: [Char], y: [Char], f: fn(Char) -> Int?) {
  require x.size == y.size
  require every at, c in x {
    (f(c) is none) == (f(y[at]) is none) and (f(c) == word_gap) == (f(y[at]) == word_gap)
  }

  claim x.filter_map(f).filter(n => n != word_gap).size
    == y.filter_map(f).filter(n => n != word_gap).size
  claim if x.filter_map(f).filter(n => n != word_gap)
      == y.filter_map(f).filter(n => n != word_gap) {
    every at, c in x { f(c) == f(y[at]) }
  }

  decreases x.size

  if x.size > 0 { gaps_in_step(x[..x.size - 1], y[..y.size - 1], f) }
}

// Splitting at the gaps loses nothing else, and keeps the order.
proof fn words_keep_ranks(ranks: [Int]) {
  claim ranks.split_where(n => n == word_gap).flat_map(word => word)
    == ranks.filter(n => n != word_gap)
  claim ranks.split_where(n => n == word_gap).filter(word => word.size > 0).flat_map(word => word)
    == ranks.filter(n => n != word_gap)
  decreases ranks.size

  filter_flat_map(ranks.split_where(n => n == word_gap), word => word.size > 0, word => word)
  if ranks.find_where(n => n == word_gap) is some(end) {
    words_keep_ranks(ranks[end + 1..])
    flat_map_join([ranks[..end]], ranks[end + 1..].split_where(n => n == word_gap), word => word)
    prove ranks == ranks[..end] + [word_gap] + ranks[end + 1..]
  }
}
