import ../notations { common, english, french, german, swiss }

test "the first entry that settles the question is the clue" {
  expect find_clues(["1.234", "", "5,6", "7,8"], [english, german])
    == [Clue { index: 2, text: "5,6", rules_out: [english] }]
}

test "a clue is dropped when another says all that it does" {
  expect find_clues(["1.5", "1'234"], [german, english, swiss])
    == [Clue { index: 1, text: "1'234", rules_out: [german, english] }]
}

test "it may take several clues, and they come in the batch's order" {
  expect find_clues(["1.234", "9", "5,6"], [english, german, french]) == [
    Clue { index: 0, text: "1.234", rules_out: [french] },
    Clue { index: 2, text: "5,6", rules_out: [english] },
  ]
}

test "there are no clues when nothing is ruled out" {
  expect find_clues(["1.234", "12"], [english, german]).is_empty()
  expect find_clues([], common).is_empty()
}
