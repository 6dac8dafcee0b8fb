test "both sides of a sign have to match" {
  expect parentheses.matches(['('], [')'])
  expect not parentheses.matches(['('], [])
  expect not parentheses.matches([], [')'])
  expect not minus.looks_like(trailing_minus)
}

test "spaces and direction marks don't count" {
  expect Sign { after: " CR" }.looks_like(Sign { before: "\u{feff}", after: "CR\r\n" })
  expect minus.looks_like(Sign { before: "\u{200e}-\u{a0}" })
}
