import ./suffixes { built_in_list }

// Takes a poem with a comma between lines and a slash between stanzas.
fn scheme_of(verse: Str) -> Text {
  parsed = poem.parse(verse.replace(",", "\n").replace("/", "\n\n"))
  find(parsed, built_in_list).by_stanza(parsed.stanzas).join(" ")
}

test scheme_of {
  "gül, taş, bülbül, baş"                      => "abab"
  "gül, taş, baş, bülbül"                      => "abba"
  "dağlar, bağlar, yollar, çağlar"             => "aaba"
  "dağlar, gelir, bağlar, ölür"                => "abab"
  "gül, taş, bülbül, kuş / saz, naz, yaz, diş" => "abab cccb"
  "gül, taş, sümbül / baş, saz, yaş"           => "aba bcb"
  "saz, naz, gel bana / gül, tül, gel bana"    => "aab ccb"
}

test "across stanzas, a half rhyme only links the closing lines" {
  expect scheme_of("gül, taş / yol, kuş") == "ab cb"
}

test "a word that comes again can still rhyme with a third line" {
  expect scheme_of("girdim üzüme, battı gözüme, keserim, göründü gözüme") == "aaba"
  expect scheme_of("battı gözüme, keserim, göründü gözüme") == "abc"
}

test "a line takes the stronger of two rhymes" { expect scheme_of("dağlar, gelir, bahar") == "aba" }

test "a rhyme is heard six lines away and no further" {
  expect scheme_of("gül, taş, saz, dağ, ok, at, tül") == "abcdefa"
  expect scheme_of("gül, taş, saz, dağ, ok, at, ev, tül") == "abcdefgh"
}

test "a line that comes again keeps its letter" {
  // A chorus comes back after a verse, and a refrain happens to rhyme with the line before it.
  expect scheme_of("gül, tül / şu taş, bu baş / saz, naz / şu taş, bu baş") == "aa bb cc bb"
  expect scheme_of("gül, tül, kül, o dağlar / yollar, bahar, pınar, o dağlar") == "aaab cccb"
}

test "a line that comes again doesn't leave behind the lines that rhyme with it" {
  expect scheme_of("şu taş, bu baş / saz, naz / o yaş, bu baş") == "aa bb aa"
  expect scheme_of("gül, tül, ok, kül / saz, naz, ev, yaz / yol, dal, at, kül") == "aaba ccdc aaea"
}

expect [0, 25, 26, 53].map(n => letter_name(n)) == ["a", "z", "a2", "b3"]

table End | text: Str {
  daglar  | "dağlar"
  baglar  | "bağlar"
  yollar  | "yollar"
  bahar   | "bahar"
  gul     | "gül"
  bulbul  | "bülbül"
  gul_var | "gül var"
  yol_var | "yol var"
}

test "a line only takes a letter from a line that it echoes" (ends: List<(End, Bool)>) {
  verse = ends.map(((end, closes)) => end.text + if closes { "\n\n" } else { "\n" }).join("")
  parsed = poem.parse("gel\n" + verse)
  found = find(parsed, built_in_list)
  expect found.letters.size == parsed.lines.size
  for later, letter in found.letters {
    links = found.links.filter(link => link.later == later)
    if found.letters[..later].has(letter) {
      [link] = links else panic("a line that shares a letter has one link")
      expect link.earlier < later and found.letters[link.earlier] == letter
      earlier = parsed.lines[link.earlier]
      expect rhyme.compare(earlier.words, parsed.lines[later].words, built_in_list) == link.echo
    } else {
      expect links.is_empty() and letter == Set.of(found.letters[..later]).size
    }
  }
}

test "the same line has the same letter, wherever it is" (ends: List<(End, Bool)>) {
  verse = ends.map(((end, closes)) => end.text + if closes { "\n\n" } else { "\n" }).join("")
  letters = find(poem.parse("gel\n" + verse), built_in_list).letters
  var first_letters = Map<End, Int>()
  for at, (end, _) in ends {
    expect first_letters.get_or_insert(end, letters[at + 1]) == letters[at + 1]
  }
}

// Each line that ends in r has a weak match with all the others that do.
test "quatrains that close on one strong rhyme keep it, whatever else ends in its letter" {
  bodies = ["gelir, bilir, kalır", "mor, kor, zor", "o yer, o yer, bu ser", "gül, kül, tül"]
  closings = each(
    ["var", "kar", "dar"],
    ["diyar", "ayar", "yar"],
    ["yol dur", "gel dur", "kal dur"],
    ["yine var", "yine var", "yine var"],
  )
  (first, count) = (each(0..bodies.size), each(2, 3))
  stanzas = List.filled_by(count, at => "{bodies[(first + at) % bodies.size]}, {closings[at]}")
  expect scheme_of(stanzas.join("/")) == ["aaab", "cccb", "dddb"][..count].join(" ")
}

// Lines of one sound have a strong match, and -ar has a weak one with -or.
const sounds: List<Text> = ["ar", "or", "ül"]

// A plain model of which line above it a stanza's line is linked to. `closings` are the last
// sounds of the stanzas beside it.
fn model_link(stanza: [Text], at: Int, closings: [Text]) -> Int? {
  if stanza[..at].find_last_where(sound => sound == stanza[at]) is some(strong) { return strong }
  if at == 3 and stanza is [a, b, c, d] and a == b == c and closings.has(d) { return none }
  stanza[..at].find_last_where(sound => sound.last_bytes(1) == stanza[at].last_bytes(1))
}

fn expect_as_modeled(before: [Text], stanza: [Text], after: [Text]) {
  // No word comes twice, and the stanzas that are two away have rhymes that mustn't count.
  var verse = "", consonants = "bcçdfghjklmnprsştvyz".char_list()
  for part in [sounds[..2], before, stanza, after, sounds[..1]] {
    for sound in part { verse.add("{consonants.remove(0)}{sound}\n") }
    verse.add("\n")
  }

  start = 2 + before.size
  links = find(poem.parse(verse), built_in_list).links.filter(link => link.earlier >= start)
  closings = [before[before.size - 1], after[after.size - 1]]
  for at in 0..stanza.size {
    found = links.first_where(link => link.later == start + at).map(link => link.earlier - start)
    expect found == model_link(stanza, at, closings)
  }
}

test "each stanza of three to five lines is linked as the model says" {
  var stanzas: List<List<Text>> = [[]]
  for _ in 0..each(3, 4, 5) {
    stanzas = stanzas.flat_map(stanza => sounds.map(sound => stanza + [sound]))
  }

  before: List<Text> = ["ar", each(sounds)]
  after: List<Text> = ["or", each(sounds)]
  for stanza in stanzas { expect_as_modeled(before, stanza, after) }
}
