// The editor's list of who is who, with lines such as "Ali Işık = Garip Ali, A. Işık".
import ./letters { CollationKey, collation_key }
import ./plain_text
import ./poem { Poem }

// `poets` gives the poet that each listed name stands for, as that poet is to be shown.
pub type PenNames { poets: Map<CollationKey, Text> }

pub const empty = PenNames { poets: Map() }

pub type Problem =
  | not_utf8
  | not_one_equals_sign(line_number: Int)
  | no_letter(line_number: Int)
  | two_poets(line_number: Int)

pub Problem is Shown {
  fn text(self) -> Text {
    match self {
      :not_utf8 => plain_text.not_utf8_message
      :not_one_equals_sign(number) => "line {number} needs exactly one =, after the poet's name"
      :no_letter(number) => "line {number} has a name that's empty or has no letter"
      :two_poets(number) => "line {number} has a name that an earlier line gives to another poet"
    }
  }
}

// One name on a line of the list. The poet's own name is one of them.
data Entry { line_number: Int, poet: Text, name: Text }

spec fn Entry.has(self, key: CollationKey) -> Bool {
  collation_key(@name) == key or collation_key(@poet) == key
}

fn entries_on(line: Str, line_number: Int) -> List<Entry> {
  [poet, others] = line.split('=').list() else fail Problem.not_one_equals_sign(line_number)
  names = [poet] + others.split(',').list()
  if names.any(name => letters.of(name).is_empty()) { fail Problem.no_letter(line_number) }
  names.map(name => Entry { line_number, poet: poem.single_spaced(poet), name })
}

spec fn is_first_of_poet(entries: [Entry], at: Int) -> Bool {
  0 <= at < entries.size and every earlier in 0..at {
    collation_key(entries[earlier].poet) != collation_key(entries[at].poet)
  }
}

fn gather(entries: [Entry]) -> PenNames {
  // Each name on a poet's lines stands for that poet, and so never for anybody else.
  claim if succeeds {
    every entry in entries {
      collation_key(result.poet_for(entry.name)) == collation_key(entry.poet)
    }
  }

  // The poet is spelled as on the first of those lines.
  claim if succeeds {
    every entry in entries { result.poet_for(entry.name) == result.poet_for(entry.poet) }
  }

  claim if succeeds {
    every at, entry in entries {
      if is_first_of_poet(entries, at) { result.poet_for(entry.poet) == entry.poet }
    }
  }

  // No other name is changed.
  claim if succeeds {
    every name: Text {
      if result.poet_for(name) returns shown {
        shown == name or entries.any(entry => entry.has(collation_key(name)))
      }
    }
  }

  var poets = Map<CollationKey, Text>()
  for at, entry in entries {
    invariant every _, shown in poets {
      any done in 0..at { collation_key(entries[done].poet) == collation_key(shown) }
    }

    invariant every done in 0..at {
      if is_first_of_poet(entries, done) {
        poets.get(collation_key(entries[done].poet)) == entries[done].poet
      }
    }

    key = collation_key(entry.poet)
    first_spelling = copy poets.get_or_insert(key, entry.poet)
    owner = poets.get_or_insert(collation_key(entry.name), first_spelling)
    if owner != first_spelling or collation_key(owner) != key {
      fail Problem.two_poets(entry.line_number)
    }
  }

  PenNames { poets }
}

pub fn parse(bytes: [u8]) -> PenNames {
  lines = plain_text.utf8_lines(bytes) else fail Problem.not_utf8
  var entries = List<Entry>()
  for at, line in lines {
    if line.is_empty() or line.starts_with("#") { continue }
    entries.append(entries_on(line, at + 1))
  }

  gather(entries)
}

// A name that isn't listed stays as it is.
pub fn PenNames.poet_for(self, name: Str) -> Text { @poets.get(collation_key(name)) else name }

pub fn PenNames.credit(self, take signed: Poem) -> Poem {
  claim result == Poem { ..signed, poet: result.poet }
  claim (result.poet is none) == (signed.poet is none)

  Poem { ..signed, poet: signed.poet.map(name => @poet_for(name)) }
}
