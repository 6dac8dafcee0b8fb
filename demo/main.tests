import system { FakeStdout }

test "the demo shows a settled column, a doubtful one and a refused one" {
  var stdout = FakeStdout.new()
  with Console = edit stdout { main() }
  expect stdout.out.utf8_lossy().lines() == [
    `Column: 1.234 | 12,50 |  | (1.000.000)`,
    `  "1.234" is 1,234`,
    `  "12,50" is 12.50`,
    `  "" is blank`,
    `  "(1.000.000)" is -1,000,000`,
    `  Clue: "1.234" rules out French`,
    `  Clue: "12,50" rules out English`,
    `  Still possible: German`,
    `Column: 1.234 | 56`,
    `  "1.234" could be 1.234 (English) or 1,234 (German)`,
    `  "56" is 56`,
    `  Clue: "1.234" rules out French`,
    `  Still possible: English, German`,
    `Column: 1.5 | 2,5 | 3,5 | N/A`,
    `  Refused: no candidate reads "N/A" (index 3); `
      + `no one candidate reads "1.5" (index 0) and "2,5" (index 1); `
      + `German comes closest, but doesn't read "1.5" (index 0)`,
  ]
}
