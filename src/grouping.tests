fn grouped(grouping: Grouping, digits: Str) -> Text {
  Text.from_chars(grouping.insert_marks(digits.char_list(), ','))
}

test "groups are counted from the right" {
  expect grouped(Grouping {}, "") == ""
  expect grouped(Grouping {}, "123") == "123"
  expect grouped(Grouping {}, "1234") == "1,234"
  expect grouped(Grouping {}, "123456789") == "123,456,789"
  expect grouped(Grouping { last_size: 4, other_size: 4 }, "123456789") == "1,2345,6789"
}

test "the last group may have a size of its own" {
  expect grouped(Grouping { other_size: 2 }, "123456789") == "12,34,56,789"
  expect grouped(Grouping { other_size: Int.max_value() }, "123456789") == "123456,789"
}
