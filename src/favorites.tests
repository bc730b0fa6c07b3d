test "more poems come first, then more uses, then the alphabet" {
  ranked = rank([["ül", "ül", "ül", "ül", "il", "ıl", "z"], [], ["z", "il", "ıl", "z"]])
  expect ranked.map(one => "{one.text} {one.poems} {one.uses}").join(", ")
    == "z 2 3, ıl 2 2, il 2 2, ül 1 4"
}

expect rank([]).is_empty()
