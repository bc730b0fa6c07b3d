// Ranks what poems use most, such as rhymes.
import ./analysis { Analysis }
import ./layout
import ./letters

pub type Top = Int where it >= 1

pub data Favorite { text: Text, poems: Int, uses: Int }

// Takes what each poem uses. What's in more poems comes first, so that one long poem can't decide.
pub fn rank(uses_by_poem: [List<Text>]) -> List<Favorite> {
  var found = Map<Text, Favorite>()
  for used in uses_by_poem {
    for text, uses in used.group_by(text => copy text) {
      edit favorite = found.get_or_insert(text, Favorite { text, poems: 0, uses: 0 })
      favorite.poems += 1
      favorite.uses += uses.size
    }
  }

  found.values()
    .sorted_by(one => (-one.poems, -one.uses, letters.collation_key(one.text), copy one.text))
}

const example_words = 5

// A table of the commonest rhymes, each with the words that most often carry it.
pub fn rhymes(poems: [Analysis], top: Top) -> Text {
  pairs = poems.map(poem => poem.pairs())
  ranked = rank(pairs.map(in_poem => in_poem.map(pair => pair.later.sound)))
  if ranked.is_empty() { return "  No rhymes were found.\n" }

  var words = Map<Text, List<List<Text>>>()
  for in_poem in pairs {
    for sound, alike in in_poem.group_by(pair => pair.later.sound) {
      words.get_or_insert(sound, [])
        .push(alike.flat_map(pair => [pair.earlier.word, pair.later.word]))
    }
  }

  var rows: List<List<Text>> = [["Rhyme", "Poems", "Pairs", "Words"]]
  for rhyme in ranked.first_items(top) {
    examples = rank(words[rhyme.text]).first_items(example_words).map(word => word.text)
    rows.push([rhyme.text, "{rhyme.poems}", "{rhyme.uses}", examples.join(", ")])
  }

  layout.columns(rows, [:left, :right, :right])
}
