// Digits, and the characters that a script writes them with.

import ./definitions/grammar { has_no_repeat }

pub type Digit = u8 where it <= 9

// The characters for 0 to 9, in that order. They needn't be neighbors in Unicode.
pub data DigitSet { chars: [Char; 10] }

pub const latin = DigitSet { chars: ['0', '1', '2', '3', '4', '5', '6', '7', '8', '9'] }

// Makes a set from a text such as "〇一二三四五六七八九". Returns none unless it has ten
// characters.
pub fn DigitSet.from_text(zero_to_nine: Str) -> DigitSet? {
  [a, b, c, d, e, f, g, h, i, j] = zero_to_nine.char_list() else return none
  DigitSet { chars: [a, b, c, d, e, f, g, h, i, j] }
}

internal fn DigitSet.has(self, char: Char) -> Bool { @chars.has(char) }

internal fn DigitSet.is_distinct(self) -> Bool {
  claim result == has_no_repeat(self)

  every i in 0..10 {
    every j in 0..i { @chars[i] != @chars[j] }
  }
}

internal fn DigitSet.value_of(self, char: Char) -> Digit? {
  claim (result is not none) == @has(char)
  claim if result is some(digit) { @chars[digit] == char }

  u8(try @chars.find(char))
}

// Returns the value of each digit in chars, and passes over every other character.
internal fn DigitSet.values_in(self, chars: [Char]) -> List<Digit> {
  claim result == @digits_of(chars)

  chars.filter_map(char => @value_of(char))
}

internal fn DigitSet.spell(self, digits: [Digit]) -> List<Char> {
  claim every char in result { @has(char) }
  claim if @is_distinct() { @digits_of(result) == digits }

  digits.map(digit => @chars[digit])
}

// What `values_in` returns, for claims to use.
internal spec fn DigitSet.digits_of(self, chars: [Char]) -> [Digit] {
  chars.filter_map(char => @value_of(char))
}
