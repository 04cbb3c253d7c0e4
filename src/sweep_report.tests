fn described(values: [Int]) -> Text { describe(values.map(value => Number(value))) }

test "values are given as runs, and those after the sixth are left out" {
  expect described([]) == "none"
  expect described([-4, -3, -1, 0, 1]) == "-4 to -3, -1 to 1 (5 in all)"
  expect described([1, 3, 5, 7, 9, 11, 12, 13]) == "1, 3, 5, 7, 9, 11 to 13 (8 in all)"
  expect described([1, 3, 5, 7, 9, 11, 13]) == "1, 3, 5, 7, 9, 11, ... (7 in all)"
  expect described([1, 3, 5, 7, 9, 11, 12, 14, 16, 17])
    == "1, 3, 5, 7, 9, 11 to 12, ... (10 in all)"
}
