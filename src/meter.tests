test find {
  [11, 11, 12, 11, 11], 80 => 11
  [11, 11, 12, 11, 11], 81 => none
  [8, 8, 8, 9], 80         => none
  [8, 8, 8, 9], 75         => 8
  [7, 7], 100              => 7
  [7, 8, 8, 9, 10], 40     => 8
}

test "a tie, a lone line and no lines have no meter" {
  expect find([7, 8, 7, 8], 50) is none
  expect find([7], 80) is none
  expect find([], 1) is none
}

expect exceptions([7, 8, 7, 6], 7) == [1, 3]
