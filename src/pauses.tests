// Makes a line whose words have these numbers of syllables.
fn line_of(sizes: [Int]) -> List<Word> { words.split(sizes.map(n => "la".repeat(n)).join(" ")) }

fn found(lines: [List<Int>], share: Share = 80) -> Text {
  describe(find(lines.map(sizes => line_of(sizes)), lines[0].sum(), share))
}

test "a pause falls between words or not at all" {
  expect places(words.split("Uzun ince bir yoldayım"), [5, 3]) == [3]
  expect places(words.split("Uzun ince bir yoldayım"), [6, 2]) is none
  expect places(words.split("Geldim Ankara'ya bugün"), [5, 3]) is none
  expect places(line_of([2, 2, 4, 3]), [4, 4, 3]) == [2, 3]
}

test "the customary pattern that most lines fit wins, and then the likelier" {
  expect found([[3, 3, 5], [2, 4, 2, 3]]) == "6+5"
  expect found([[4, 2, 2, 3], [4, 4, 3]], 50) == "4+4+3"
  expect found([[4, 2, 2, 3], [4, 2, 2, 3]]) == "6+5"
}

test "no customary pattern is hidden by another" {
  pattern = each(customary)
  expect found([pattern, pattern]) == describe([pattern])
}

test "3+3+3 and 4+4+5 only win a tie with 6+3 and 8+5" {
  expect found([[3, 3, 3], [3, 3, 3], [6, 3]], 50) == "6+3"
  expect found([[4, 4, 5], [4, 4, 5], [8, 5]], 50) == "8+5"
  expect found([[3, 2, 1, 3], [3, 2, 1, 3]]) == "5+4"
  expect found([[3, 1, 2, 3], [3, 1, 2, 3]]) == "4+5"
}

test "the common meters may mix two patterns" {
  expect found([[6, 5], [4, 4, 3]]) == "6+5 or 4+4+3"
  expect found([[4, 3], [3, 4]]) == "4+3 or 3+4"
  expect found([[4, 4], [5, 3]]) == "4+4 or 5+3"
  expect found([[4, 4], [3, 5]]) == ""
}

test "an unusual split is found if it's regular" {
  expect found([[2, 5, 4], [2, 5, 4]]) == "7+4"
  expect found([[3, 3], [3, 3]]) == "3+3"
  expect found([[1, 6], [1, 6]]) == ""
}

test "the required share of lines must allow the pause" {
  lines: List<List<Int>> = [[4, 4], [4, 4], [4, 4], [4, 4], [2, 6]]
  expect found(lines, 80) == "4+4"
  expect found(lines, 81) == ""
}
