// Where the group marks go in the whole part of a number.

part proofs/grouping

import ./definitions/grammar { in_groups }

pub type GroupSize = Int where it >= 1

pub data Grouping {
  // The size of the group next to the decimal mark.
  last_size: GroupSize = 3,
  // The size of each group before that, though the first may be shorter.
  other_size: GroupSize = 3,
  // A whole part with fewer digits is written with no marks. Spanish has 5, for 1234 but 12.345.
  min_digits: Size = 0,
  // Whether an entry contradicts the notation if it lacks marks that would have been written.
  is_required: Bool = false,
}

// Whether a mark goes before a digit, given the number of digits from that one to the end.
fn Grouping.starts_group(self, remaining: Size) -> Bool {
  remaining >= @last_size and (remaining - @last_size) % @other_size == 0
}

internal fn Grouping.insert_marks(self, digits: [Char], mark: Char) -> List<Char> {
  claim result == in_groups(digits, mark, @last_size, @other_size)

  // Only marks are added, and only between digits.
  claim result.filter(char => char != mark) == digits.filter(char => char != mark)
  claim every char in result { char == mark or digits.has(char) }
  claim result.first() == digits.first() and result.last() == digits.last()
  claim if digits.size > @last_size { result.size > digits.size }

  var grouped = List<Char>()
  spec var group_start = 0
  for at, digit in digits {
    invariant if 0 < digits.size - @last_size < at { grouped.size > at }
    invariant grouped == before_group(self, digits[..group_start], mark) + digits[group_start..at]
    invariant at == 0 or is_in_step(self, digits.size, group_start, at)

    if at > 0 and @starts_group(digits.size - at) {
      spec group_start = at
      grouped.push(mark)
    }

    grouped.push(digit)
  }

  grouped
}
