// Compares `find` with a plain model, on every pair of short words.
import ./letters

// `suffixes` has each suffix's forms. These lists are tangled, so that most words read in many
// ways.
data Model { suffixes: List<List<Text>>, roots: List<Text> }

fn Model.parsed(self) -> Suffixes {
  lines = @suffixes.map(forms => forms.join(" ")) + ["= " + @roots.join(" ")]
  suffixes.parse(lines.join("\n")) catch _ { panic("the list is well formed") }
}

fn Model.without(self, word: Str, form: Str) -> Text? {
  stem = try word.strip_suffix(form)
  if @roots.has(stem) or stem.first_bytes(max(stem.size - 1, 0)).has('a') { stem } else { none }
}

// Returns the stems that each reading leaves, some of them more than once.
fn Model.readings(self, x: Str, y: Str) -> List<(Text, Text)> {
  var found: List<(Text, Text)> = [(x, y)]
  for forms in @suffixes {
    for x_stem in forms.filter_map(form => @without(x, form)) {
      for y_stem in forms.filter_map(form => @without(y, form)) {
        found.append(@readings(x_stem, y_stem))
      }
    }
  }

  found
}

fn Model.best(self, x: Str, y: Str) -> (Text, Text)? {
  all = Set.of(@readings(x, y)).keys().sorted_by(((m, n)) => m.size + n.size)
  rooted = all.filter(((m, n)) => @roots.has(m) or @roots.has(n))
  if rooted.is_empty() {
    // No letter that's left may be a shared suffix in any reading.
    return all.first_where(((m, n)) => all.all(((p, q)) => m.size <= p.size and n.size <= q.size))
  }

  (m, n) = rooted[rooted.size - 1]
  is_tied = rooted.count(((p, q)) => p.size + q.size == m.size + n.size) > 1
  cuts_root = rooted.any(((p, _)) => @roots.has(p) and p.size > m.size)
    or rooted.any(((_, q)) => @roots.has(q) and q.size > n.size)
  if is_tied or cuts_root { none } else { (m, n) }
}

fn stems(x: Str, y: Str, list: Suffixes) -> (Text, Text)? {
  a = words.split(x)
  b = words.split(y)
  found = try find(a, b, list)
  (letters.to_text(found.first.stem(a)), letters.to_text(found.second.stem(b)))
}

fn endings(longest: Size) -> List<Text> {
  if longest == 0 { return [""] }
  [""] + endings(longest - 1).flat_map(rest => ["a{rest}", "l{rest}"])
}

test "the reading that's taken is the model's, in either order" {
  even: List<List<Text>> = [["a"], ["la", "al"], ["lal"]]
  uneven: List<List<Text>> = [["a", "ll"], ["l", "ala"], ["la"]]
  roots: List<Text> = ["ba", "bala", "kal", "kaall"]
  model = Model { suffixes: each(even, uneven), roots: roots.first_items(each(0, 2, 4)) }
  list = model.parsed()
  for x in endings(4) {
    for y in endings(4) {
      expected = model.best("ba{x}", "ka{y}")
      expect stems("ba{x}", "ka{y}", list) == expected
      expect stems("ka{y}", "ba{x}", list) == expected.map(((m, n)) => (copy n, copy m))
    }
  }
}
