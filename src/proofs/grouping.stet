// Shows that `insert_marks`, which works from the left, makes groups that are counted from the
// right.

part of grouping

// What's written before a group that follows these digits.
spec fn before_group(grouping: Grouping, digits: [Char], mark: Char) -> [Char] {
  if digits.size == 0 { return [] }
  in_groups(digits, mark, grouping.other_size, grouping.other_size) + [mark]
}

// Whether the group that runs from `start` to `at` will have the right size when the next mark or
// the end comes. Only the first group may fall short.
spec fn is_in_step(grouping: Grouping, size: Int, start: Int, at: Int) -> Bool {
  until_last = size - grouping.last_size - at
  end = if until_last >= 0 { at + until_last % grouping.other_size } else { size }
  full_size = if until_last >= 0 { grouping.other_size } else { grouping.last_size }
  end - start == full_size or (start == 0 and end <= full_size)
}

proof fn next_digit(grouping: Grouping, size: Size, start: Int, at: Int) {
  require 0 <= at < size
  require if at == 0 { start == 0 } else { is_in_step(grouping, size, start, at) }

  claim if at > 0 and grouping.starts_group(size - at) {
    is_in_step(grouping, size, at, at + 1)
  } else {
    is_in_step(grouping, size, start, at + 1)
  }

  until_last = size - grouping.last_size - at
  if until_last > 0 { remainder_counts_down(until_last, grouping.other_size) }
}

proof fn remainder_counts_down(n: Int, divisor: Int) {
  require n > 0, divisor > 0

  claim (n - 1) % divisor == if n % divisor == 0 { divisor - 1 } else { n % divisor - 1 }
}

proof fn ends_group(
  grouping: Grouping,
  digits: [Char],
  mark: Char,
  start: Int,
  full_size: GroupSize,
) {
  require start >= 0
  require digits.size - start == full_size or (start == 0 and digits.size <= full_size)

  claim before_group(grouping, digits[..start], mark) + digits[start..]
    == in_groups(digits, mark, full_size, grouping.other_size)
}
