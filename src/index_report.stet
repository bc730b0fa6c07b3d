// The anthology's index of forms and favorite rhymes.
import unicode
import ./analysis { Analysis }
import ./favorites { Top }
import ./form { Form }
import ./layout
import ./letters

const scheme_columns = 20

fn row(poem: Analysis) -> List<Text> {
  scheme = poem.scheme.by_stanza(poem.poem.stanzas).join(" ")
  exceptions = poem.meter?.exceptions else []
  [
    poem.title(),
    poem.poet(),
    poem.measure(),
    unicode.truncate(scheme, scheme_columns),
    poem.file,
    exceptions.map(at => "{poem.poem.lines[at].number}").join(", "),
  ]
}

// Within a form, poems are listed by meter, with those that have none last, and then by title.
fn section(form: Form, poems: [Analysis]) -> Text {
  ordered = poems.sorted_by(
    poem => (
      poem.meter is none,
      poem.meter?.syllables else 0,
      letters.name_key(poem.title()),
      copy poem.file,
    )
  )
  var rows: List<List<Text>> = [["Title", "Poet", "Meter", "Scheme", "File", "Lines off the meter"]]
  rows.append(ordered.map(row))
  "\n{form.title}: {poems.size.with_noun("poem")}\n" + layout.columns(rows)
}

pub fn render(poems: [Analysis], top: Top) -> Text {
  var text = "INDEX OF FORMS ({poems.size.with_noun("poem")})\n"
  by_form = poems.group_by(poem => poem.form)
  for form in Form.all {
    if by_form.get(form) is some(members) { text.add(section(form, members)) }
  }

  text + "\nFAVORITE RHYMES\n\n" + favorites.rhymes(poems, top)
}
