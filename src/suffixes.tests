fn stems(list: Suffixes, word: Str) -> Text {
  spelling = letters.of(word)
  list.cuts(spelling).map(cut => letters.to_text(spelling[..cut.stem_size])).join(" ")
}

test "a suffix comes off only if it leaves a stem" {
  list = built_in()
  expect stems(list, "dağlar") == "dağ dağl"
  expect stems(list, "güler") == "gül"
  expect stems(list, "sular") == "su sul"
  expect stems(list, "yar") == ""
  expect stems(list, "bahar") == ""
}

test "a list may have hyphens, commas, capitals and comments" {
  list = parse("-LI, -lu # with\r\n\n= Ali, dolu\n")
  expect stems(list, "allı") == "al"
  expect stems(list, "elli") == ""
  expect stems(list, "yolu") == ""
  expect stems(list, "tozlu") == "toz"
  expect list.are_one_suffix(letters.of("lı"), letters.of("lu"))
  expect not list.are_one_suffix(letters.of("li"), letters.of("le"))
}

test "a mistake in a list is refused by line" {
  expect parse("lar\nler lar") fails Problem.listed_twice(2)
  expect parse("lar/ler") fails Problem.not_letters(1)
  expect parse("\n- lar") fails Problem.not_letters(2)
  expect parse([0xfd]) fails Problem.not_utf8
}
