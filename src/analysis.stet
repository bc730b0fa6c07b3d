// Everything that's found out about one poem.
import ./form { Form }
import ./meter { Share }
import ./pauses { Pattern }
import ./pen_names { PenNames }
import ./poem { Line, Poem }
import ./rhyme { Ending, Kind }
import ./scheme { Scheme }
import ./suffixes { Suffixes }
import ./words

pub data Settings {
  share: Share,
  suffixes: Suffixes,
  as_sent: Bool = false,
  names: PenNames = pen_names.empty,
}

// `exceptions` are positions in the poem's lines. `patterns` is empty without regular pauses.
pub data Meter { syllables: Int, exceptions: List<Int>, patterns: List<Pattern> }

// `shares_file` is whether other poems are in the same file.
pub data Analysis {
  file: Text,
  shares_file: Bool,
  poem: Poem,
  meter: Meter?,
  scheme: Scheme,
  form: Form,
}

fn meter_of(lines: [Line], share: Share) -> Meter? {
  claim result?.syllables == meter.find(lines.map(line => line.syllables()), share)
  claim if result is some(found) {
    lines.count(line => line.syllables() == found.syllables) * 100 >= lines.size * share
  }

  claim if result is some(found) {
    every at, line in lines {
      found.exceptions.has(at) == (line.syllables() != found.syllables)
    }
  }

  // The pauses are judged on the lines that keep the meter, and on no others.
  claim if result is some(found) {
    keeping =
      lines.filter(line => words.vowels_in(line.words) == found.syllables).map(line => line.words)
    if found.patterns.is_empty() {
      not pauses.have_regular_pause(keeping, found.syllables, share)
    } else {
      pauses.have_regular_pause(keeping, found.syllables, share)
        and pauses.fitting(keeping, found.patterns) * 100 >= keeping.size * share
    }
  }

  // So the rest of what's claimed of `pauses.find` holds of the poem.
  claim if result is some(found) {
    keeping = lines.filter(line => line.syllables() == found.syllables).map(line => line.words)
    found.patterns == pauses.find(keeping, found.syllables, share)
  }

  counts = lines.map(line => line.syllables())
  syllables = try meter.find(counts, share)
  regular = lines.filter(line => line.syllables() == syllables).map(line => line.words)
  Meter {
    syllables,
    exceptions: meter.exceptions(counts, syllables),
    patterns: pauses.find(regular, syllables, share),
  }
}

pub fn analyze(
  file: Str,
  take poem: Poem,
  settings: Settings,
  shares_file: Bool = false,
) -> Analysis {
  claim result.file == file and result.shares_file == shares_file and result.poem == poem
  claim result.meter == meter_of(poem.lines, settings.share)

  measured = meter_of(poem.lines, settings.share)
  rhymed = scheme.find(poem, settings.suffixes)
  named = form.classify(poem, rhymed.letters, measured?.syllables)
  Analysis { file, shares_file, poem, meter: measured, scheme: rhymed, form: named }
}

// Two lines that rhyme. `lines` are their positions in the poem.
pub data Pair { lines: (Size, Size), kind: Kind, earlier: Ending, later: Ending }

// Pairs each line with the earlier one that it rhymes with.
pub fn Analysis.pairs(self) -> List<Pair> {
  @scheme.links.filter_map(link => {
    :rhyme(found) = link.echo else return none
    (earlier, later) = found.endings(@poem.lines[link.earlier].words, @poem.lines[link.later].words)
    Pair { lines: (link.earlier, link.later), kind: found.kind(), earlier, later }
  })
}

// A line that breaks the meter has no pauses, since its syllables don't line up with the others'.
pub fn Meter.pauses_in(self, line: Line) -> List<Int>? {
  claim (result is not none)
    == (words.vowels_in(line.words) == @syllables and pauses.fits_one_of(line.words, @patterns))

  // Each pause is between two words, where one of the poem's patterns has it.
  claim if result is some(found) {
    any pattern in @patterns { pauses.are_places(found, line.words, pattern) }
  }

  if line.syllables() == @syllables { pauses.first_places(line.words, @patterns) } else { none }
}

// Returns the lines that keep the meter, but have a word across one of its pauses.
pub fn Meter.pause_exceptions(self, lines: [Line]) -> List<Line> {
  claim result == lines.filter(
    line => @patterns.size > 0
      and words.vowels_in(line.words) == @syllables
      and not pauses.fits_one_of(line.words, @patterns)
  )

  if @patterns.is_empty() { return [] }
  lines.filter(line => line.syllables() == @syllables and @pauses_in(line) is none)
}

// The file, and the poem's first line if the file has several poems.
pub fn Analysis.place(self) -> Text {
  if @shares_file { "{@file}:{@poem.lines[0].number}" } else { @file }
}

pub fn Analysis.title(self) -> Str { @poem.title else "(untitled)" }

pub fn Analysis.poet(self) -> Str { @poem.poet else "(unknown poet)" }

// The meter and its pauses, such as "11 (6+5)".
pub fn Analysis.measure(self) -> Text {
  found = @meter else return "none"
  if found.patterns.is_empty() { return "{found.syllables}" }
  "{found.syllables} ({pauses.describe(found.patterns)})"
}

// Whom a poem is credited to has no bearing on its meter, pauses, rhymes or form.
pub proof fn poet_is_ignored(file: Str, a: Poem, b: Poem, x: Settings, y: Settings) {
  require b == Poem { ..a, poet: b.poet }, identical(y, Settings { ..x, names: y.names })
  claim if analyze(file, a, x) returns p and analyze(file, b, y) returns q {
    p.meter == q.meter and p.scheme == q.scheme and p.form == q.form
  }
}
