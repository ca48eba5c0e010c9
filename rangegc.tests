test "a reference to a key contains only that key" {
  reference = Reference.to(5)
  expect reference.contains(5) and not reference.contains(4) and not reference.contains(6)
}

test "a range contains both of its bounds, and nothing outside them" {
  range = Reference.between(3, 5)
  expect [2, 3, 4, 5, 6].filter(key => range.contains(key)) == [3, 4, 5]
}

test "a range of texts contains keys of any length" {
  range = Reference<Text>.between("2027-01", "2027-02")
  expect range.contains("2027-01-31") and not range.contains("2027-02-01")
}

test "reversed bounds are refused, and equal ones aren't" {
  expect Reference.between(5, 4) fails ReversedRange {}
  expect Reference.between(5, 5) == Reference.to(5)
}
