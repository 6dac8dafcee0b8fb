// Weighing many candidates together should take about as long as trying each by itself. Comparing
// the two times keeps this test apart from the machine's speed.

import digit_detective { rewrite }
import digit_detective/notations { Notation, english, plain }

const row_count = 600
const max_slowdown = 10

data TooSlow { shape: Text, together: Duration, apart: Duration }

fn main() {
  expect_quick("one each", (row, candidate) => candidate == row)
  expect_quick("scattered", (row, candidate) => (row + 1) * (candidate + 1) % 601 > 590)
  expect_quick("shrinking", (row, candidate) => candidate > row)

  // Every clue is needed, but most of what it says is known from the others.
  half = row_count / 2
  expect_quick("overlapping", (row, candidate) => candidate < half or candidate == half + row / 2)
  expect_quick(
    "nested, with no survivor",
    (row, candidate) => candidate <= row or (row == 0 and candidate == row_count),
  )
  expect_quick("nested", (row, candidate) => candidate <= row)
}

// Each row has a group mark of its own, so a candidate can be made to read any choice of rows.
fn expect_quick(shape: Str, rules_out: fn(Int, Int) -> Bool) {
  column = List.filled_by(row_count, row => "1{mark_of(row)}234").join("\n")
  rows = column.lines()
  places = List.filled_by(row_count, row => row)
  candidates = List.filled_by(row_count + 1, candidate => Notation {
    ..english,
    name: "{candidate}",
    group_marks: places.filter(row => not rules_out(row, candidate)).map(mark_of),
  })

  var apart = 0s
  for candidate in candidates { apart += time_of(rows, [candidate]) }
  together = time_of(rows, candidates)
  Console.print("{shape}: {together} together, {apart} apart")
  if together > apart * max_slowdown { fail TooSlow { shape, together, apart } }
}

fn mark_of(row: Int) -> Char {
  Char.of(u32(0x4e00 + row)) else panic("that's a Chinese character")
}

fn time_of(rows: [Str], candidates: [Notation]) -> Duration {
  start = Clock.monotonic()
  _ = rewrite(rows, candidates, plain) catch :conflict(_) {}
  Clock.monotonic() - start
}
