// The editor's list of who is who, with lines such as "Ali Işık = Garip Ali, A. Işık".
import ./letters
import ./poem { Poem }

type NameKey = List<List<Int>>

// `poets` gives the poet that each listed name stands for, as that poet is to be shown.
pub type PenNames { poets: Map<NameKey, Text> }

pub const empty = PenNames { poets: Map() }

pub type Problem =
  | not_utf8
  | not_one_equals_sign(line_number: Int)
  | no_letter(line_number: Int)
  | two_poets(line_number: Int)

pub fn Problem.message(self) -> Text {
  match self {
    :not_utf8 => poem.Problem.not_utf8.message()
    :not_one_equals_sign(number) => "line {number} needs exactly one =, after the poet's name"
    :no_letter(number) => "line {number} has a name that's empty or has no letter"
    :two_poets(number) => "line {number} has a name that an earlier line gives to another poet"
  }
}

// One name on a line of the list. The poet's own name is one of them.
data Entry { line_number: Int, poet: Text, name: Text }

fn entries_on(line: Str, line_number: Int) -> List<Entry> {
  [poet, others] = line.split('=').list() else fail Problem.not_one_equals_sign(line_number)
  names = [poet] + others.split(',').list()
  if names.any(name => letters.of(name).is_empty()) { fail Problem.no_letter(line_number) }
  names.map(name => Entry { line_number, poet: poem.single_spaced(poet), name })
}

fn gather(entries: [Entry]) -> PenNames {
  var poets = Map<NameKey, Text>()
  for entry in entries {
    key = letters.name_key(entry.poet)
    first_spelling = copy poets.get_or_insert(key, entry.poet)
    owner = poets.get_or_insert(letters.name_key(entry.name), first_spelling)
    if owner != first_spelling or letters.name_key(owner) != key {
      fail Problem.two_poets(entry.line_number)
    }
  }

  PenNames { poets }
}

pub fn parse(bytes: [u8]) -> PenNames {
  lines = poem.text_lines(bytes) else fail Problem.not_utf8
  var entries = List<Entry>()
  for at, line in lines {
    if line.is_empty() or line.starts_with("#") { continue }
    entries.append(entries_on(line, at + 1))
  }

  gather(entries)
}

// A name that isn't listed stays as it is.
pub fn PenNames.poet_for(self, name: Str) -> Text { @poets.get(letters.name_key(name)) else name }

pub fn PenNames.credit(self, take signed: Poem) -> Poem {
  Poem { ..signed, poet: signed.poet.map(name => @poet_for(name)) }
}
