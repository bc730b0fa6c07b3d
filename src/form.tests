// Takes a scheme such as "abab cccb". The lines all end in different words, apart from those whose
// letter is a capital.
fn form_for(scheme: Str, syllables: Int?) -> Form {
  var verse = "", letters = List<Int>()
  for at, c in scheme.bytes {
    if c != ' ' {
      letters.push(c)
      verse.add(if c is 'A'..='Z' { "yine" } else { "la".repeat(at + 1) })
    }

    verse.add("\n")
  }

  classify(poem.parse(verse), letters, syllables)
}

test form_for {
  "abab cccb dddb", 11      => :kosma
  "xaya bbba", 8            => :semai
  "aaab cccb", none         => :kosma_rhymed
  "ababcccb", 11            => :kosma
  "abaB cccD eeeF", 11      => :kosma
  "abab cccd eeef", 11      => :other_metered
  "aaxa", 7                 => :mani
  "aaxa bbyb", 11           => :mani_rhymed
  "aa xa ya", 14            => :gazel_rhymed
  "aa bb cc", 14            => :couplets
  "aaaa bbbb", 11           => :couplets
  "abab cdcd", none         => :crossed
  "abba", 7                 => :enclosed
  "xaya zbwb", 8            => :alternate
  "aaaa aaaa", 11           => :monorhyme
  "aaa", 11                 => :monorhyme
  "abba abba ccd eed", 14   => :sonnet
  "abcd efgh ijk lmn", none => :free
  "a", none                 => :free
}

test "more than half of the groups must follow the arrangement" {
  expect form_for("aaab cdeb fffb", 11) == :kosma
  expect form_for("abab cdcd efe", 8) == :crossed
  expect form_for("abab cdef", 8) == :other_metered
  expect form_for("abab cdcd efgh ijk", 8) == :other_metered
  expect form_for("aaxa bcbc dede", 7) == :crossed
}

test "tercets that only close on one rhyme are no monorhyme" {
  expect form_for("aaa bba cca", 11) == :other_metered
}

test "in stanzas of any length, one rhyme is a monorhyme, and a new one in each is not" {
  lines = each(2..=7)
  stanzas = each(2..=5)
  first = "a".repeat(lines)
  expect form_for(List.filled(stanzas, first).join(" "), 11) == :monorhyme

  // The later stanzas may close on the first one's rhyme.
  closing = each("", "a")
  later = ["b", "c", "d", "e"].map(own => own.repeat(lines - closing.size) + closing)
  expect form_for("{first} {later[..stanzas - 1].join(" ")}", 11) != :monorhyme
}

type Rhyme = a | b | c
type Fives = List<[Rhyme; 5]> where 1 <= it.size <= 4

test "however stanzas of five lines rhyme, they aren't couplets" (stanzas: Fives) {
  scheme = stanzas.map(stanza => stanza.map(rhyme => rhyme.name).join("")).join(" ")
  expect form_for(scheme, 11) != :couplets
}

// Every two lines have a rhyme of their own, so no other form can fit.
test "a five-line stanza's three parts count against couplets, and no other's pairs do" {
  sizes = [each(2..=7), each(2..=7), each(2..=7)]
  scheme = [
    "aabbccd".first_bytes(sizes[0]),
    "eeffggh".first_bytes(sizes[1]),
    "iijjkkl".first_bytes(sizes[2]),
  ].join(" ")
  couplets = sizes.filter(size => size != 5).sum(size => size / 2)
  parts = sizes.sum(size => size.ceil_div(2))
  expect form_for(scheme, 11) == if 2 * couplets > parts { :couplets } else { :other_metered }
}
