test "a set's characters needn't be neighbors in Unicode" {
  chinese = DigitSet.from_text("〇一二三四五六七八九") else panic("those are ten characters")
  expect chinese.values_in("二〇,二七".char_list()) == [2, 0, 2, 7]
  expect Text.from_chars(chinese.spell([0, 9, 0])) == "〇九〇"
  expect chinese.value_of('2') is none
}

test "a set has exactly ten characters" {
  expect DigitSet.from_text("0123456789") == latin
  expect DigitSet.from_text(each("", "012345678", "0123456789A")) is none
}
