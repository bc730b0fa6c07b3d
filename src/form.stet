// Names a poem's form, from its rhyme scheme and its meter.
import ./poem { Poem, Stanza }

// The index lists the forms in this order.
pub table Form  | title: Str {
  kosma         | "koşma (abab cccb, 11 syllables)"
  semai         | "semai (abab cccb, 8 syllables)"
  kosma_rhymed  | "koşma rhyme in another meter or none (abab cccb)"
  mani          | "mani (aaxa, 7 syllables)"
  mani_rhymed   | "mani rhyme in another meter or none (aaxa)"
  gazel_rhymed  | "gazel rhyme (aa xa xa)"
  couplets      | "rhymed couplets (aa bb)"
  crossed       | "crossed rhyme (abab)"
  enclosed      | "enclosed rhyme (abba)"
  alternate     | "alternate rhyme (xaxa)"
  monorhyme     | "monorhyme (aaaa)"
  sonnet        | "sonnet (4+4+3+3 lines)"
  other_metered | "other metered verse"
  free          | "free verse"
}

// A way to rhyme groups of `size` lines, which takes `fewest` groups to recognize. Where two fit
// equally well, the earlier wins.
table Arrangement | size: Size | fewest: Size {
  monorhyme       | 2          | 2
  kosma           | 4          | 2
  gazel           | 2          | 3
  mani            | 4          | 1
  crossed         | 4          | 1
  enclosed        | 4          | 1
  couplets        | 2          | 1
  alternate       | 4          | 1
}

data Group { letters: List<Int>, last_word: List<Char>, stanza: Stanza }

// Folk poets often carry a poem's closing lines by the repeated word alone, so that's enough here,
// though the scheme gives such lines different letters.
fn Group.closes_like(self, other: Group) -> Bool {
  @letters.last() == other.letters.last() or @last_word == other.last_word
}

// Cuts each stanza into groups, so that a poem typed with no blank lines still has a form. What's
// left over is a short group, which can only fit a monorhyme.
fn groups_of(poem: Poem, letters: [Int], size: Size) -> List<Group> {
  var groups = List<Group>()
  for stanza in poem.stanzas {
    for start in stanza.start..stanza.end by size {
      end = min(start + size, stanza.end)
      words = poem.lines[end - 1].words
      last_word = words[words.size - 1].letters
      groups.push(Group { letters: letters[start..end], last_word, stanza })
    }
  }

  groups
}

// The first group has no closing line before it, so it's compared with the second.
fn first_two_close_alike(groups: [Group]) -> Bool {
  groups is [first, second, ..] and first.closes_like(second)
}

// The first quatrain may rhyme in any way. Each later one is cccb, and closes like the one before.
fn fits_kosma(groups: [Group], at: Size) -> Bool {
  [a, b, c, _] = groups[at].letters else return false
  if at == 0 { return first_two_close_alike(groups) }
  a == b == c and groups[at].closes_like(groups[at - 1])
}

// The first couplet is aa. Each later one is xa, and closes like the first.
fn fits_gazel(groups: [Group], at: Size) -> Bool {
  [a, b] = groups[at].letters else return false
  if at == 0 { return a == b and first_two_close_alike(groups) }
  a != b and groups[at].closes_like(groups[0])
}

// A line that's left over makes a couplet with the line before it.
fn fits_monorhyme(groups: [Group], at: Size) -> Bool {
  opening = groups[0].letters[0]
  is_paired = groups[at].letters.size == 2 or at == 0 or groups[at - 1].letters.last() == opening
  is_paired and groups[at].letters.all(letter => letter == opening)
}

// Five-line stanzas such as aaaaa bbbba aren't couplets. Cut into twos they would pass for them,
// since two of each one's three parts rhyme.
fn can_hold_couplets(stanza: Stanza) -> Bool { stanza.size() != 5 }

fn Arrangement.fits(self, groups: [Group], at: Size) -> Bool {
  group = groups[at]
  match self {
    :monorhyme => fits_monorhyme(groups, at)
    :kosma => fits_kosma(groups, at)
    :gazel => fits_gazel(groups, at)
    :mani => group.letters is [a, b, c, d] and a == b == d and a != c
    :crossed => group.letters is [a, b, c, d] and a == c and b == d and a != b
    :enclosed => group.letters is [a, b, c, d] and a == d and b == c and a != b
    :couplets => group.letters is [a, b] and a == b and can_hold_couplets(group.stanza)
    :alternate => group.letters is [a, b, _, d] and b == d and a != b
  }
}

// Returns the arrangement that the largest share of groups follow, if that's more than half.
fn best_arrangement(poem: Poem, letters: [Int]) -> Arrangement? {
  var best: Arrangement? = none, best_fitting = 0, best_total = 1
  for arrangement in Arrangement.all {
    groups = groups_of(poem, letters, arrangement.size)
    var fitting: Size = 0
    for at in 0..groups.size {
      if arrangement.fits(groups, at) { fitting += 1 }
    }

    is_enough = fitting >= arrangement.fewest and 2 * fitting > groups.size
    if is_enough and fitting * best_total > best_fitting * groups.size {
      best = arrangement
      best_fitting = fitting
      best_total = groups.size
    }
  }

  best
}

table form_of(arrangement: Arrangement?, syllables: Int?) -> Form {
  some(:kosma)     | some(11) => :kosma
  some(:kosma)     | some(8)  => :semai
  some(:kosma)     | _        => :kosma_rhymed
  some(:mani)      | some(7)  => :mani
  some(:mani)      | _        => :mani_rhymed
  some(:gazel)     | _        => :gazel_rhymed
  some(:couplets)  | _        => :couplets
  some(:crossed)   | _        => :crossed
  some(:enclosed)  | _        => :enclosed
  some(:alternate) | _        => :alternate
  some(:monorhyme) | _        => :monorhyme
  none             | some(_)  => :other_metered
  none             | none     => :free
}

// A sonnet's rhymes vary, so it's enough that most of its lines have a partner.
fn is_sonnet(poem: Poem, letters: [Int]) -> Bool {
  if poem.stanzas.map(stanza => stanza.size()) != [4, 4, 3, 3] { return false }
  2 * letters.count(letter => letters.count(other => other == letter) > 1) > letters.size
}

// `letters` is the poem's rhyme scheme, and `syllables` is its meter.
pub fn classify(poem: Poem, letters: [Int], syllables: Int?) -> Form {
  // A poem with no meter is never filed under a form that promises one.
  claim if result is :kosma | :semai | :mani | :other_metered { syllables is not none }
  claim if result is :free { syllables is none }

  if is_sonnet(poem, letters) { return :sonnet }
  form_of(best_arrangement(poem, letters), syllables)
}
