// The anthology's index of forms and favorite rhymes.
import unicode
import ./analysis { Analysis }
import ./favorites { Top }
import ./form { Form }
import ./layout
import ./letters

const scheme_columns = 20

fn row(poem: Analysis) -> List<Text> {
  scheme = poem.scheme.by_stanza(poem.poem.stanzas).join(" ")
  exceptions = poem.meter?.exceptions else []
  [
    poem.title(),
    poem.poet(),
    poem.measure(),
    unicode.truncate(scheme, scheme_columns),
    poem.place(),
    exceptions.map(at => "{poem.poem.lines[at].number}").join(", "),
  ]
}

// Within a form, poems are listed by meter, with those that have none last, and then by title.
// The sort is stable, so poems that tie keep their order in a file, which `place` wouldn't.
fn in_order(poems: [Analysis]) -> List<Analysis> {
  claim is_permutation(result, poems)

  poems.sorted_by(
    poem => (
      poem.meter is none,
      poem.meter?.syllables else 0,
      letters.collation_key(poem.title()),
      copy poem.file,
    )
  )
}

data Section { form: Form, poems: List<Analysis> }

fn sections(poems: [Analysis]) -> List<Section> {
  // No poem is lost or listed twice, and each is under its own form.
  claim every poem: Analysis {
    result.sum(section => section.poems.count_of(poem)) == poems.count_of(poem)
  }

  claim every section in result {
    section.poems.size > 0 and every poem in section.poems { poem.form == section.form }
  }

  var found = List<Section>()
  for done, form in Form.all {
    invariant every poem: Analysis {
      found.sum(section => section.poems.count_of(poem))
        == if Int(poem.form) < done { poems.count_of(poem) } else { 0 }
    }

    members = in_order(poems.filter(poem => poem.form == form))
    if not members.is_empty() { found.push(Section { form, poems: members }) }
  }

  found
}

fn Section.text(self) -> Text {
  var rows: List<List<Text>> = [["Title", "Poet", "Meter", "Scheme", "File", "Lines off the meter"]]
  rows.append(@poems.map(row))
  "\n{@form.title}: {@poems.size.with_noun("poem")}\n" + layout.columns(rows)
}

pub fn render(poems: [Analysis], top: Top) -> Text {
  var text = "INDEX OF FORMS ({poems.size.with_noun("poem")})\n"
  for section in sections(poems) { text.add(section.text()) }
  text + "\nFAVORITE RHYMES\n\n" + favorites.rhymes(poems, top)
}
