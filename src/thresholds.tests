test "exactly the threshold is enough, and one vote less isn't" {
  expect Threshold { share: 5, of: 100 }.is_reached(50, 1_000)
  expect not Threshold { share: 5, of: 100 }.is_reached(50, 1_001)
  expect Threshold { share: 1, of: 150 }.is_reached(6_000_000_000_000, 900_000_000_000_000)
  expect not Threshold { share: 1, of: 150 }.is_reached(5_999_999_999_999, 900_000_000_000_000)
}
