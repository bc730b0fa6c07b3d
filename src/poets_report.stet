// A profile of each poet's habits.
import ./analysis { Analysis, Pair }
import ./favorites { Top }
import ./layout
import ./letters
import ./pauses
import ./rhyme { Kind }

// Takes what each poem uses, and returns a list such as "11 in 2 poems, 8 in 1 poem".
fn habits(uses_by_poem: [List<Text>], top: Top = Int.max_value()) -> Text {
  ranked = favorites.rank(uses_by_poem)
  if ranked.is_empty() { return "none" }
  ranked.first_items(top).map(habit => "{habit.text} in {habit.poems.with_noun("poem")}").join(", ")
}

fn meter_name(poem: Analysis) -> Text {
  if poem.meter is some(found) { found.syllables.with_noun("syllable") } else { "no meter" }
}

fn pause_names(poem: Analysis) -> List<Text> {
  (poem.meter?.patterns else []).map(pattern => pauses.describe([pattern]))
}

fn regularity(poems: [Analysis]) -> Text {
  var lines = 0, exceptions = 0
  for poem in poems {
    found = poem.meter else continue
    lines += poem.poem.lines.size
    exceptions += found.exceptions.size
  }

  if lines == 0 { "no metered poems" } else { "{exceptions} of {lines} lines in metered poems" }
}

fn rhyme_kinds(pairs: [Pair]) -> Text {
  kinds = Kind.all.map(kind => "{pairs.count(pair => pair.kind == kind)} {kind.name}").join(", ")
  with_redif = pairs.count(pair => not pair.later.redif.is_empty())
  "{pairs.size} ({kinds}), {with_redif} with a redif"
}

// A poet whose name is written in several ways is shown by the commonest.
fn profile(poems: [Analysis], top: Top) -> Text {
  name = favorites.rank(poems.map(poem => [copy poem.poet()]))[0].text
  lines = poems.sum(poem => poem.poem.lines.size)
  pairs = poems.map(poem => poem.pairs())
  redifs =
    pairs.map(in_poem => in_poem.map(pair => pair.later.redif).filter(it => not it.is_empty()))
  rows: List<List<Text>> = [
    ["Meters:", habits(poems.map(poem => [meter_name(poem)]))],
    ["Off the meter:", regularity(poems)],
    ["Pauses:", habits(poems.map(pause_names))],
    ["Forms:", habits(poems.map(poem => [copy poem.form.title]))],
    ["Rhyming pairs:", rhyme_kinds(pairs.flat_map(in_poem => in_poem))],
    ["Redifs:", habits(redifs, top)],
  ]
  heading = layout.line("{name}: {poems.size.with_noun("poem")}, {lines.with_noun("line")}")
  heading + layout.columns(rows) + "\n" + favorites.rhymes(poems, top)
}

// The poems that name no poet come last.
pub fn render(poems: [Analysis], top: Top) -> Text {
  by_poet = poems.group_by(poem => (poem.poem.poet is none, letters.name_key(poem.poet())))
  by_poet.keys().sorted().map(key => profile(by_poet[key], top)).join("\n")
}
