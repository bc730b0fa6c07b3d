// Finds a poem's syllabic meter, from the syllable counts of its lines.

// A percentage.
pub type Share = Int where 1 <= it <= 100

pub fn Share.is_met(self, part: Size, whole: Size) -> Bool { part * 100 >= whole * self }

// Enough lines have this count, at least two do, and no other count is as common.
spec fn is_meter(counts: [Int], share: Int, syllables: Int) -> Bool {
  agreeing = counts.count(count => count == syllables)
  agreeing >= 2 and agreeing * 100 >= counts.size * share and every other in counts {
    other == syllables or counts.count(count => count == other) < agreeing
  }
}

pub fn find(counts: [Int], share: Share) -> Int? {
  claim every syllables: Int { (result == syllables) == is_meter(counts, share, syllables) }

  // A poem is never given a meter that too many of its lines break.
  claim if result is some(syllables) {
    counts.count(count => count != syllables) * 100 <= counts.size * (100 - share)
  }

  candidates = Set.of(counts).keys()
  commonest = try candidates.max_by(count => lines_with(counts, count))
  agreeing = lines_with(counts, commonest)
  if agreeing < 2 or not share.is_met(agreeing, counts.size) { return none }
  if candidates.any(count => count != commonest and lines_with(counts, count) == agreeing) {
    return none
  }

  commonest
}

fn lines_with(counts: [Int], syllables: Int) -> Size { counts.count(count => count == syllables) }

// Returns the positions of the lines that break the meter.
pub fn exceptions(counts: [Int], syllables: Int) -> List<Int> {
  claim every at in result { 0 <= at < counts.size }
  claim every at, count in counts { result.has(at) == (count != syllables) }
  claim result.size == counts.count(count => count != syllables)

  var found = List<Int>()
  for at, count in counts {
    if count != syllables { found.push(at) }
  }

  found
}
