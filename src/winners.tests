test "personal votes outweigh the party's order, which only settles ties" {
  expect rank([5, 9, 0, 9, 5]) == [1, 3, 0, 4, 2]
  expect rank([0, 0, 0]) == [0, 1, 2]
}
