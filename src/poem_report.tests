import ./analysis { Settings }
import ./index_report
import ./meter { Share }
import ./poem
import ./suffixes { built_in_list }

// The first three have four syllables in all, and break in different places.
table Phrase | text: Str        | syllables: Size {
  two_two    | "IŞIK için"      | 4
  whole      | "Ankara'ya"      | 4
  one_three  | "gel, gül-i nâz" | 4
  short      | "İzmir'e"        | 3
}

type Verse = List<(Phrase, Phrase)> where 1 <= it.size <= 12

fn vowels_in(text: Str) -> Int { text.char_list().count(c => "aAâeiIİü".char_list().has(c)) }

test "the printed meter, exceptions and pauses match a plain model" (verse: Verse, share: Share) {
  texts = verse.map(((a, b)) => "{a.text} {b.text}")
  counts = verse.map(((a, b)) => a.syllables + b.syllables)
  parsed = poem.parse("Şair: Ali\n\n" + texts.join("\n"))
  report = render(analysis.analyze("a.txt", parsed, Settings { share, suffixes: built_in_list }))

  // With its marks taken out, each line is as it was written, so no word was cut.
  for text in texts { expect report.replace(" | ", " ").contains(text) }

  tally = [6, 7, 8].map(size => counts.count(count => count == size))
  most = tally.max() else panic("there are three sizes")
  if most < 2 or most * 100 < share * verse.size or tally.count(lines => lines == most) > 1 {
    expect report.contains("Meter:   none") and not report.contains("|")
    return
  }

  size = 6 + (tally.find(most) else panic("it came from this list"))
  expect report.contains("Meter:   {size} syllables ({most} of {verse.size} lines)")
  rows = report.lines().map(row => row.words().list().join(" "))
  expect rows.count(row => row.contains("syllables, not")) == verse.size - most
  for at, count in counts {
    expect rows.has("line {at + 3}: {count} syllables, not {size}") == (count != size)
  }

  // Each mark comes after as many syllables as one of the stated patterns begins with.
  for row in rows {
    (before, some(_)) = row.cut('|') else continue
    expect rows[2].starts_with("Pauses:") and rows[2].contains(" {vowels_in(before)}+")
  }
}

// What follows is a model of the pauses, which knows a line only by where its words break.

// A poem leans to one or two patterns, since lines that broke at random would seldom agree.
table Habit     | usual: Str | other: Str {
  six           | "2+4"      | "3+3"
  seven         | "4+3"      | "3+4"
  eight         | "4+4"      | "5+3"
  nine          | "3+3+3"    | "7+2"
  eleven        | "6+5"      | "4+4+3"
  eleven_thirds | "4+4+3"    | "1+10"
  twelve        | "4+4+4"    | "4+8"
  thirteen      | "4+4+5"    | "8+5"
}

type Plan = usual | usual_too | other | no_pause | one_short | one_long
type Place = Int where 1 <= it <= 12
type Places = List<Place> where it.size <= 2
data Sketch { plan: Plan, more_breaks: Places, follows_note: Bool }
type Sketches = List<Sketch> where 1 <= it.size <= 8

// `breaks` has the number of syllables before each word but the first.
data Drawn { number: Int, syllables: Int, breaks: List<Int> }

// The running totals of a pattern, so "4+4+3" gives 4, 8 and 11.
fn totals(pattern: Str) -> List<Int> {
  parts = pattern.split('+').map(part => part.to_int() else panic("a part is a number"))
  List.filled_by(parts.size, at => parts[..at + 1].sum())
}

fn length(pattern: Str) -> Int { totals(pattern).last() else panic("a pattern has parts") }

fn stops(pattern: Str) -> List<Int> { totals(pattern).filter(total => total < length(pattern)) }

fn Sketch.drawn(self, habit: Habit, number: Int) -> Drawn {
  (breaks, extra) = match @plan {
    :usual | :usual_too => (stops(habit.usual), 0)
    :other => (stops(habit.other), 0)
    :no_pause => (List<Int>(), 0)
    :one_short => (stops(habit.usual), -1)
    :one_long => (stops(habit.usual), 1)
  }

  syllables = length(habit.usual) + extra
  Drawn { number, syllables, breaks: breaks + @more_breaks.map(place => Int(place)) }
}

fn Drawn.text(self, marks: [Int] = []) -> Text {
  sounds = ["kIR", "la", "İ", "a'y", "gül-", "nâz"]
  var text = ""
  for at in 0..@syllables {
    if @breaks.has(at) {
      text.add(if at % 3 == 0 { ", " } else { " " })
    }

    if marks.has(at) { text.add("| ") }
    text.add(sounds[(at + @number) % sounds.size])
  }

  text
}

// Returns the stops of the first pattern that fits, in a choice such as "6+5 or 4+4+3".
fn Drawn.marks(self, choice: Str) -> List<Int>? {
  for pattern in choice.split_text(" or ") {
    if stops(pattern).all(stop => @breaks.has(stop)) { return stops(pattern) }
  }

  none
}

// Of the choices that enough lines fit, returns the first that no other outdoes.
fn likeliest(choices: [Text], lines: [Drawn], share: Share) -> Text? {
  counts = choices.map(choice => lines.count(line => line.marks(choice) is not none))
  most = try counts.max()
  if most * 100 >= share * lines.size { choices[try counts.find(most)] } else { none }
}

fn expected_pauses(lines: [Drawn], size: Int, share: Share) -> Text? {
  customary = "4+3 3+4 4+4 5+3 3+5 5+4 4+5 3+3+3 6+3 5+5 6+4 6+5 4+4+3 6+6 7+5 4+4+4 4+4+5 8+5 7+7"
  singles = customary.words().map(one => copy one).filter(one => length(one) == size)
  all_mixes: List<Text> = ["4+3 or 3+4", "4+4 or 5+3", "6+5 or 4+4+3"]
  mixes = all_mixes.filter(mix => length(mix.cut(' ').0) == size)
  splits = List
    .filled_by(size - 3, at => size - 2 - at)
    .sorted_by(first => (size - 2 * first).abs())
    .map(first => "{first}+{size - first}")
  likeliest(singles, lines, share)
    else likeliest(mixes, lines, share)
    else likeliest(splits, lines, share)
}

fn rows_of(report: Str) -> List<Text> { report.lines().map(row => row.words().list().join(" ")) }

// Returns the pauses that the reports rightly gave.
fn checked_pauses(habit: Habit, sketches: [Sketch], share: Share) -> Text? {
  var text = "Şair: Ali\n", lines = List<Drawn>()
  for sketch in sketches {
    if sketch.follows_note { text.add("\n# not\n") }
    line = sketch.drawn(habit, text.count("\n") + 1)
    text.add(line.text() + "\n")
    lines.push(line)
  }

  found = analysis.analyze("a.txt", poem.parse(text), Settings { share, suffixes: built_in_list })
  rows = rows_of(render(found))

  // The meter is proved, and the test above checks how it's printed.
  size = try found.meter?.syllables
  keeping = lines.filter(line => line.syllables == size)
  choice = expected_pauses(keeping, size, share)
  var exceptions = List<Text>(), marked = 0
  for line in lines {
    var marks = List<Int>()
    if line.syllables != size {
      exceptions.push("line {line.number}: {line.syllables} syllables, not {size}")
    } else if choice is some(patterns) {
      marks = line.marks(patterns) else []
      if marks.is_empty() {
        exceptions.push("line {line.number}: no word break for {patterns}")
      } else {
        marked += 1
      }
    }

    row = rows.first_where(row => row.starts_with("{line.number} ")) else ""
    expect row.starts_with("{line.number} {line.syllables} {line.text(marks)} ")
    expect row.count("|") == marks.size
  }

  expect rows.filter(row => row.starts_with("line ")) == exceptions
  summary = choice.map(patterns => "{patterns} ({marked} of {keeping.size} lines)")
  expect rows[2] == "Pauses: {summary else "none (too few lines agree)"}"

  // The index gives the same meter, and the numbers of the lines that break it.
  entry = rows_of(index_report.render([found], 1))[4]
  measure = if choice is some(patterns) { "{size} ({patterns})" } else { "{size}" }
  off_meter = lines.filter(line => line.syllables != size).map(line => " {line.number}")
  expect entry.starts_with("(untitled) Ali {measure} a")
  expect entry.ends_with(" a.txt{off_meter.join(",")}")
  choice
}

test "every pause mark and exception is the model's" (
  habit: Habit,
  sketches: Sketches,
  share: Share,
) {
  _ = checked_pauses(habit, sketches, share)
}

test "each habit's pattern is marked in full, beside lines that break it" {
  habit = each(Habit.all)
  plans: List<Plan> = [:usual, :no_pause, :usual, :one_long, :usual]
  sketches = plans.map(plan => Sketch { plan, more_breaks: [], follows_note: plan is :one_long })
  expect checked_pauses(habit, sketches, 75) == habit.usual
}

test "in a mix, a line is marked by the first pattern that it fits" {
  sketches = [
    Sketch { plan: :usual, more_breaks: [], follows_note: false },
    Sketch { plan: :other, more_breaks: [], follows_note: false },
    Sketch { plan: :other, more_breaks: [6], follows_note: false },
  ]
  expect checked_pauses(:eleven, sketches, 100) == "6+5 or 4+4+3"
}
