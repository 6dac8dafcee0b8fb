// Shows that `insert_marks`, which works from the left, makes groups that are counted from the
// right.

part of grouping

// What's written before a group that follows these digits.
spec fn before_group(grouping: Grouping, digits: [Char], mark: Char) -> [Char] {
  if digits.size == 0 { return [] }
  in_groups(digits, mark, grouping.other_size, grouping.other_size) + [mark]
}

// Whether the group that runs from `start` to `at` will have the right size when the next mark or
// the end comes. Only the first group may fall short.
spec fn is_in_step(grouping: Grouping, size: Int, start: Int, at: Int) -> Bool {
  until_last = size - grouping.last_size - at
  end = if until_last >= 0 { at + until_last % grouping.other_size } else { size }
  full_size = if until_last >= 0 { grouping.other_size } else { grouping.last_size }
  end - start == full_size or (start == 0 and end <= full_size)
}
