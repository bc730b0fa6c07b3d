// A profile of each poet's habits.
import ./analysis { Analysis, Pair }
import ./favorites { Top }
import ./layout
import ./letters { CollationKey }
import ./pauses
import ./rhyme { Kind }

// Takes what each poem uses, and returns a list such as "11 in 2 poems, 8 in 1 poem".
fn habits(uses_by_poem: [List<Text>], top: Top = Int.max_value()) -> Text {
  ranked = favorites.rank(uses_by_poem)
  if ranked.is_empty() { return "none" }
  ranked.first_items(top).map(habit => "{habit.text} in {habit.poems.with_noun("poem")}").join(", ")
}

fn meter_name(poem: Analysis) -> Text {
  if poem.meter is some(found) { found.syllables.with_noun("syllable") } else { "no meter" }
}

fn pause_names(poem: Analysis) -> List<Text> {
  (poem.meter?.patterns else []).map(pattern => pauses.describe([pattern]))
}

fn regularity(poems: [Analysis]) -> Text {
  var lines = 0, exceptions = 0
  for poem in poems {
    found = poem.meter else continue
    lines += poem.poem.lines.size
    exceptions += found.exceptions.size
  }

  if lines == 0 { "no metered poems" } else { "{exceptions} of {lines} lines in metered poems" }
}

fn rhyme_kinds(pairs: [Pair]) -> Text {
  kinds = Kind.all.map(kind => "{pairs.count(pair => pair.kind == kind)} {kind.name}").join(", ")
  with_redif = pairs.count(pair => not pair.later.redif.is_empty())
  "{pairs.size} ({kinds}), {with_redif} with a redif"
}

// A poet whose name is written in several ways is shown by the commonest.
fn profile(poems: [Analysis], top: Top) -> Text {
  name = favorites.rank(poems.map(poem => [copy poem.poet()]))[0].text
  lines = poems.sum(poem => poem.poem.lines.size)
  pairs = poems.map(poem => poem.pairs())
  redifs =
    pairs.map(in_poem => in_poem.map(pair => pair.later.redif).filter(it => not it.is_empty()))
  rows: List<List<Text>> = [
    ["Meters:", habits(poems.map(poem => [meter_name(poem)]))],
    ["Off the meter:", regularity(poems)],
    ["Pauses:", habits(poems.map(pause_names))],
    ["Forms:", habits(poems.map(poem => [copy poem.form.title]))],
    ["Rhyming pairs:", rhyme_kinds(pairs.flat_map(in_poem => in_poem))],
    ["Redifs:", habits(redifs, top)],
  ]
  heading = layout.line("{name}: {poems.size.with_noun("poem")}, {lines.with_noun("line")}")
  heading + layout.columns(rows) + "\n" + favorites.rhymes(poems, top)
}

// Poems have one poet if they have one key. Those that name no poet come last.
type PoetKey = (Bool, CollationKey)

fn poet_key(poem: Analysis) -> PoetKey {
  claim result.0 == (poem.poem.poet is none)
  claim result.1 == if poem.poem.poet is some(name) { letters.collation_key(name) } else { [] }

  name = poem.poem.poet else return (true, [])
  (false, letters.collation_key(name))
}

// Returns the poems of each profile.
fn by_poet(poems: [Analysis]) -> List<(PoetKey, List<Analysis>)> {
  // No poem is lost or counted twice.
  claim every poem in poems {
    result.sum(((_, own)) => own.count_of(poem)) == poems.count_of(poem)
  }

  // A profile has all of one poet's poems, and nobody else's.
  claim every (key, own) in result {
    own.size > 0 and own == poems.filter(poem => poet_key(poem) == key)
  }

  groups = poems.group_by(poem => poet_key(poem))
  spec entries = groups.entry_list()
  prove every poem in poems {
    entries.sum(entry => entry.value.count_of(poem)) == poems.count_of(poem)
  } by {
    // Counting a poem is a sum, which can be taken group by group.
    proof sum_by_groups(poems, one => poet_key(one), groups, one => if one == poem { 1 } else { 0 })
  }

  var found = groups.into_list()
  prove found == entries.map(entry => (entry.key, entry.value))
  found.sort_by(((key, _)) => copy key)
  found
}

pub fn render(poems: [Analysis], top: Top) -> Text {
  by_poet(poems).map(((_, own)) => profile(own, top)).join("\n")
}
