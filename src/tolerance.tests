test "a tolerance is any number above 0 and below 1/p!, and prints as it was typed" {
  text = each("1e-8", "1.D-8", "+.0010", "1/25", "0.04166666666666666666666666", "1e-999")
  expect "{Tolerance.parse(text, [3, 4])}" == text
}

test "any other tolerance is refused" {
  expect Tolerance.parse(each("", "small", "1e-8?", "1e-1000"), [4]) fails Refusal.not_a_number
  expect Tolerance.parse(each("0", "-1e-8", "1/24", "0.1"), [3, 4]) fails Refusal.out_of_range(4)
  expect Tolerance.parse("1", [1]) fails Refusal.out_of_range(1)
  expect Tolerance.parse("1e-999", [Int.max_value()]) fails Refusal.out_of_range(_)
  expect Tolerance.parse("1e-8", []) fails Refusal.no_order_claimed
}

test "a solved value gets ten places past the tolerance's first digit" {
  (text, places) = each(("1e-8", 18), ("2.5e-8", 18), ("99e-10", 19), ("0.5", 11), ("1/300", 13))
  expect Tolerance.parse(text, [1]).places() == places
}
